import ./client {
  add_scholar, all_listed, choose, comment, release, set_base, sign_up, text_with, transcribe,
  with_server,
}

import server/scenarios { anonymous }
import server/two_worlds

// Each of these runs twice, with and without what the editor does in private, and nobody else may
// be able to tell the two runs apart.

test "not even the text's scholars can tell what the editor has chosen" with scenarios {
  set_time_limit(5m)
  two_worlds.run(with_server, worlds => {
    (ann, bo) = (sign_up("ann"), sign_up("bo"))
    id = text_with(ann, ["a b", "a x"])
    _ = add_scholar(ann, id, "bo")
    _ = worlds.secretly(
      owner: ann,
      outsiders: [bo, anonymous()],
      () => choose(ann, id, `{"first":1,"last":1,"own":"secret"}`),
    )

    for outsider in [bo, anonymous()] {
      _ = comment(outsider, id, "secret", (1, 1))
      _ = outsider.post("/texts/{id}/editions", `{"version":"a guess"}`)
    }
  })
}

test "after a release, nobody else can tell a withdrawn choice from one that's made again"
    with scenarios {
  set_time_limit(5m)
  two_worlds.run(with_server, worlds => {
    (ann, bo, cy) = (sign_up("ann"), sign_up("bo"), sign_up("cy"))
    id = text_with(ann, ["a b c", "a x c"])
    _ = add_scholar(ann, id, "bo")
    _ = choose(ann, id, `{"first":1,"last":1,"follow":"A"}`)
    _ = release(ann, id)
    _ = worlds.secretly_either(
      owner: ann,
      outsiders: [bo, cy, anonymous()],
      () => ann.delete("/texts/{id}/choices/1"),
      () => choose(ann, id, `{"first":0,"last":2,"own":"secret"}`),
    )

    // Bo changes the manuscripts under the choice, and Cy edits a text of her own.
    _ = comment(bo, id, "x")
    _ = transcribe(bo, id, "C", "a secret c")
    _ = bo.delete("/texts/{id}/manuscripts/C")
    hers = text_with(cy, ["a b c", "a x c"])
    _ = choose(cy, hers, `{"first":1,"last":1,"follow":"B"}`)
    _ = (cy.get("/texts/{hers}/draft"), release(cy, hers), bo.delete("/texts/{id}/choices/0"))
  })
}

test "a scholar can't set, clear or notice the base" with scenarios {
  set_time_limit(5m)
  two_worlds.run(with_server, worlds => {
    (ann, bo) = (sign_up("ann"), sign_up("bo"))
    id = text_with(ann, ["a b", "a b,"])
    _ = add_scholar(ann, id, "bo")
    _ = worlds.secretly(owner: ann, outsiders: [bo, anonymous()], () => set_base(ann, id, ["B"]))

    expect all_listed(bo, id, "alone=B") == [1]
    expect set_base(bo, id, ["A"]).status() == 403 and set_base(bo, id, ["Z"]).status() == 403
    expect bo.delete("/texts/{id}/base").status() == 403
    _ = transcribe(bo, id, "C", "a b!")
    for outsider in [bo, anonymous()] {
      _ = choose(outsider, id, `{"first":1,"last":1,"follow":"B"}`)
      _ = (
        comment(outsider, id, "b"),
        outsider.post("/texts/{id}/editions", `{"version":"a guess"}`),
      )
    }
  })
}
