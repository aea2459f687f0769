import ./client {
  all_listed, isaiah, listed, set_base, sign_up, team_with, transcribe, with_server,
}

import server/scenarios

test "a word or an omission that stands alone is listed as the whole collation shows it"
    with scenarios {
  with_server(() => {
    (_, bo, id) = team_with(["a b c d e", "a b x d e", "a b c e"])
    whole = bo.get("/texts/{id}/collation")
    for (siglum, places) in [
      ("A", ""),
      ("B", whole.json_at("places.2")),
      ("C", whole.json_at("places.3")),
    ] {
      expect bo.get("/texts/{id}/collation?alone={siglum}").body
        == `{"manuscripts":["A","B","C"],"places":[` + places + `]}`
    }
  })
}

test "a manuscript stands alone only if there's another, and none agrees" with scenarios {
  with_server(() => {
    (_, bo, id) = team_with(["a b c"])
    expect all_listed(bo, id, "alone=A") == []
    _ = transcribe(bo, id, "B", "a x c")
    expect all_listed(bo, id, "alone=A") == [1] and all_listed(bo, id, "alone=B") == [1]
    _ = transcribe(bo, id, "C", "a x c")
    expect all_listed(bo, id, "alone=A") == [1]
    expect all_listed(bo, id, "alone=B") == [] and all_listed(bo, id, "alone=C") == []
  })
}

test "damage never stands alone, and keeps no reading company" with scenarios {
  with_server(() => {
    (_, bo, id) = team_with(["a x c y", "a [x] c d"], "BF")
    expect all_listed(bo, id, "alone=B") == [3] and all_listed(bo, id, "alone=F") == [3]

    _ = transcribe(bo, id, "A", "a b c d")
    for ignore in ["", "&ignore=points", "&ignore=spelling"] {
      expect all_listed(bo, id, "alone=B{ignore}") == [1, 3]
      expect all_listed(bo, id, "alone=A{ignore}") == [1]
      expect all_listed(bo, id, "alone=F{ignore}") == []
    }
  })
}

test "a manuscript doesn't stand alone by what's ignored" with scenarios {
  with_server(() => {
    (_, bo, id) = team_with(isaiah, "LQA")
    expect all_listed(bo, id, "alone=L") == [0, 1, 2, 3, 4, 5, 6, 7, 8]
    expect all_listed(bo, id, "alone=L&ignore=points") == []
    expect all_listed(bo, id, "alone=Q") == [1, 3, 6]
    expect all_listed(bo, id, "alone=Q&ignore=points") == [1, 3, 6]
    expect all_listed(bo, id, "alone=Q&ignore=spelling") == [3]
  })
}

test "the editor's lone readings ignore what the base does, and a scholar's don't" with scenarios {
  with_server(() => {
    (ann, bo, id) = team_with(isaiah, "LQA")
    _ = set_base(ann, id, ["L"], "spelling")
    expect all_listed(ann, id, "alone=Q") == [3]
    expect all_listed(ann, id, "alone=Q&ignore=nothing") == [1, 3, 6]
    expect all_listed(bo, id, "alone=Q") == [1, 3, 6]

    _ = ann.delete("/texts/{id}/base")
    expect all_listed(ann, id, "alone=Q") == [1, 3, 6]
  })
}

test "lone readings follow a base whose manuscript is damaged, but not one that has none left"
    with scenarios {
  with_server(() => {
    (ann, _, id) = team_with(["a [b] c", "a b, c", "a b c"])
    _ = set_base(ann, id, ["A"])
    expect all_listed(ann, id, "alone=B") == []
    _ = ann.delete("/texts/{id}/manuscripts/A")
    expect all_listed(ann, id, "alone=B") == [1]
  })
}

test "a paseq stands alone against an omission only if nothing is ignored" with scenarios {
  with_server(() => {
    (_, bo, id) = team_with(["אֱלֹהִים ׀ לָאוֹר", "אלהים לאור"], "LQ")
    for siglum in ["L", "Q"] {
      expect all_listed(bo, id, "alone={siglum}") == [0, 1, 2]
      expect all_listed(bo, id, "alone={siglum}&ignore=points") == []
    }
  })
}

test "the places where a manuscript stands alone come in pages" with scenarios {
  with_server(() => {
    (_, bo, id) = team_with(["a b c d e f", "a x c y e z"])
    expect listed(bo, id, "alone=B&limit=2") == ([1, 3], 5)
    expect all_listed(bo, id, "alone=B&limit=2&from=5") == [5]
    expect all_listed(bo, id, "alone=B&limit=2&from=2") == [3, 5]
    expect all_listed(bo, id, "alone=B&limit=3") == [1, 3, 5]
    expect bo.get("/texts/{id}/collation?alone=B&from=6").status() == 404
  })
}

test "a bad alone or ignore gets 400, but an outsider gets 404" with scenarios {
  with_server(() => {
    (_, bo, id) = team_with(["a b c d e f", "a x c y e z"])
    (cy, path) = (sign_up("cy"), "/texts/{id}/collation")
    expect cy.get(path).status() == 404 and cy.get("{path}?alone=B").status() == 404
    for query in ["alone=Z", "alone=b", "alone=", "alone=B&ignore=vowels", "alone=B&ignore="] {
      expect bo.get("{path}?{query}").status() == 400
      expect cy.get("{path}?{query}").status() == 404
    }
  })
}

test "without alone, the collation takes no notice of ignore" with scenarios {
  with_server(() => {
    (_, bo, id) = team_with(["a b", "a b,"])
    whole = bo.get("/texts/{id}/collation")
    for query in ["ignore=points", "ignore=vowels", "ignore=&from=", "ignore=a&ignore=%ff"] {
      expect bo.get("/texts/{id}/collation?{query}").body == whole.body
    }
  })
}
