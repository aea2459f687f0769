import ./client {
  choose, comment, isaiah, naming_preview, open_places, release, set_base, sign_up, text_with,
  transcribe, with_server,
}

import server/scenarios { anonymous, kill, start }

// Setting a base, and what that does to the draft and to an edition.

test "the draft needs a choice only for what the base doesn't ignore" with scenarios {
  with_server(() => {
    ann = sign_up("ann")
    id = text_with(ann, isaiah, "LQA")
    without = ann.get("/texts/{id}/draft")
    expect without.int_at("choices_needed") == 7 and not without.body.contains("base")

    expect set_base(ann, id, ["L"], "spelling").status() == 204
    kill()
    start([])
    draft = ann.get("/texts/{id}/draft")
    expect draft.json_at("base") == `{"manuscripts":["L"],"ignore":"spelling"}`
    expect open_places(ann, id) == [3] and draft.int_at("passages.size") == 1

    _ = set_base(ann, id, ["L"], "points")
    expect open_places(ann, id) == [1, 3, 6]
    for _ in 0..2 { expect ann.delete("/texts/{id}/base").status() == 204 }
    expect ann.get("/texts/{id}/draft").body == without.body
  })
}

test "an edition has its base's spelling, and its page has only the real variant" with scenarios {
  with_server(() => {
    (ann, reader) = (sign_up("ann"), anonymous())
    id = text_with(ann, isaiah, "LQA")
    _ = set_base(ann, id, ["L"], "spelling")
    _ = choose(ann, id, `{"first":3,"last":3,"follow":"L"}`)
    _ = comment(ann, id, "כול הבשר")
    _ = release(ann, id)
    _ = set_base(ann, id, ["Q"])

    released = reader.get("/editions/{id}/1")
    expect released.text_at("text") == isaiah[0] and released.int_at("apparatus.size") == 9
    expect released.json_at("base") == `{"manuscripts":["L"],"ignore":"spelling"}`
    for at in 0..9 {
      expect released.int_at("apparatus.{at}.from") == at
      expect released.int_at("apparatus.{at}.to") == at + 1
    }

    expect released.json_at("apparatus.3")
      == `{"from":3,"to":4,"support":["L"],"variants":[{"kind":"spells","words":["ואמר"],"manuscripts":["A"]},`
        + `{"kind":"reads","words":["ואומרה"],"manuscripts":["Q"]}]}`
    expect released.text_at("comments.0.explanation.text").contains("the reading of Q.")
    expect reader.get("/editions/{id}/1/page").body.contains(
      "\nQ\nBase: L, ignoring spelling\n\nApparatus\n1 וְאָמַר] L (A); ואומרה Q\n\nCommentary\n"
    )
    for at, siglum in ["L", "Q", "A"] {
      expect reader.get("/editions/{id}/1/manuscripts/{siglum}").body == isaiah[at]
    }
  })
}

test "a choice puts a variant on the page that the base had hidden" with scenarios {
  with_server(() => {
    (ann, reader) = (sign_up("ann"), anonymous())
    id = text_with(ann, ["דבר הוא עמו", "ודבר היא עמי"], "LS")
    _ = set_base(ann, id, ["L"], "spelling")
    expect open_places(ann, id) == [0, 2]
    _ = choose(ann, id, `{"first":0,"last":0,"follow":"L"},{"first":2,"last":2,"follow":"L"}`)
    hiding = naming_preview(ann, id)
    _ = ann.post("/texts/{id}/editions", hiding)

    _ = choose(ann, id, `{"first":1,"last":1,"follow":"L"}`)
    expect ann.post("/texts/{id}/editions", hiding).text_at("error") == "changed"
    _ = release(ann, id)
    kill()
    start([])

    expect reader.get("/editions/{id}/1/page").body
      .ends_with("Apparatus\n1 דבר] L; ודבר S\n1 עמו] L; עמי S\n")
    expect reader.get("/editions/{id}/2/page").body
      .ends_with("ודבר S\n1 הוא] L; היא S\n1 עמו] L; עמי S\n")
    expect reader.get("/editions/{id}/2").text_at("apparatus.1.variants.0.kind") == "spells"
  })
}

test "a release is refused if a base has been set since the preview that it names" with scenarios {
  with_server(() => {
    ann = sign_up("ann")
    id = text_with(ann, ["a b c"])
    stale = naming_preview(ann, id)
    _ = set_base(ann, id, ["A"])
    refusal = ann.post("/texts/{id}/editions", stale)
    expect refusal.status() == 409 and refusal.text_at("error") == "changed"

    _ = ann.delete("/texts/{id}/base")
    expect ann.post("/texts/{id}/editions", stale).status() == 201
  })
}

test "a bad base is refused, and the last one stays" with scenarios {
  with_server(() => {
    ann = sign_up("ann")
    id = text_with(ann, ["a", "a"])
    _ = set_base(ann, id, ["B", "A"])
    bad: List<List<Text>> = [[], ["Z"], ["A", "Z"], ["A", "B", "A"], [""], ["Z".repeat(100_000)]]
    for sigla in bad { expect set_base(ann, id, sigla).status() == 400 }
    expect set_base(ann, id, ["A"], "accents").status() == 400
    expect ann.put("/texts/{id}/base", `{"manuscripts":["A"]}`).status() == 400
    expect ann.get("/texts/{id}/draft").json_at("base.manuscripts") == `["B","A"]`
  })
}

test "a base manuscript is passed over while it's removed" with scenarios {
  with_server(() => {
    ann = sign_up("ann")
    id = text_with(ann, ["a,", "a!", "a", "a?"])
    _ = set_base(ann, id, ["B", "A"])
    _ = ann.delete("/texts/{id}/manuscripts/B")
    preview = ann.get("/texts/{id}/preview")
    expect preview.text_at("text") == "a," and preview.json_at("base.manuscripts") == `["A"]`

    _ = ann.delete("/texts/{id}/manuscripts/A")
    expect open_places(ann, id) == [0] and not ann.get("/texts/{id}/draft").body.contains("base")

    _ = transcribe(ann, id, "B", "a;")
    expect ann.get("/texts/{id}/preview").text_at("text") == "a;"
  })
}

test "a choice is judged by the base as it stands now" with scenarios {
  with_server(() => {
    ann = sign_up("ann")
    id = text_with(ann, ["a, b, c,", "a x c"], "LA")
    _ = set_base(ann, id, ["L"])
    _ = choose(ann, id, `{"first":1,"last":1,"follow":"L"}`)
    _ = transcribe(ann, id, "B", "a b c")
    draft = ann.get("/texts/{id}/draft")
    expect draft.text_at("passages.0.status") == "chosen" and not draft.contains("spells")

    _ = ann.delete("/texts/{id}/base")
    expect ann.get("/texts/{id}/draft").text_at("passages.1.status") == "outdated"
    _ = set_base(ann, id, ["L"])
    expect ann.get("/texts/{id}/draft").body == draft.body
    _ = transcribe(ann, id, "L", "a, b! c,")
    expect ann.get("/texts/{id}/draft").text_at("passages.0.status") == "outdated"
  })
}
