import server/scenarios { anonymous, kill, start }
import ./client { add_scholar, comment, sign_up, start_text, text_with, transcribe, with_server }

import server/scenarios { anonymous, kill, start }

// Who may see a text, and change what's in it.

test "a text survives a crash, and outsiders can't see it" with scenarios {
  with_server(() => {
    ann = sign_up("ann")
    id = start_text(ann)
    kill()
    start([])
    expect ann.get("/texts").text_at("texts.0.title") == "Genesis"
    expect ann.get("/texts/{id}").status() == 200
    expect sign_up("bo").get("/texts/{id}").status() == 404
    expect anonymous().get("/texts/{id}").status() == 401
  })
}

test "only the editor adds and removes scholars" with scenarios {
  with_server(() => {
    (ann, bo) = (sign_up("ann"), sign_up("bo"))
    id = start_text(ann)
    bo_id = add_scholar(ann, id, "bo")
    expect ann.post("/texts/{id}/scholars", `{"name":"bo"}`).int_at("scholars.size") == 1
    expect ann.post("/texts/{id}/scholars", `{"name":"nobody"}`).status() == 400
    expect bo.get("/texts").int_at("texts.size") == 1
    expect bo.post("/texts/{id}/scholars", `{"name":"ann"}`).status() == 403
    expect bo.delete("/texts/{id}/scholars/{bo_id}").status() == 403

    expect ann.delete("/texts/{id}/scholars/{bo_id}").status() == 204
    expect bo.get("/texts/{id}").status() == 404
    expect bo.get("/texts").int_at("texts.size") == 0
  })
}

test "a manuscript is changed only by its transcriber or the editor" with scenarios {
  with_server(() => {
    (ann, bo, cy) = (sign_up("ann"), sign_up("bo"), sign_up("cy"))
    id = start_text(ann)
    for name in ["bo", "cy"] { _ = add_scholar(ann, id, name) }
    expect transcribe(bo, id, "L", "a b").status() == 201
    expect transcribe(cy, id, "L", "a c").status() == 403
    expect cy.delete("/texts/{id}/manuscripts/L").status() == 403
    expect transcribe(ann, id, "L", "a d").status() == 200
    expect transcribe(bo, id, "L", "a\ne ").status() == 200
    expect cy.get("/texts/{id}/manuscripts/L").text_at("transcription") == "a\ne "

    expect bo.delete("/texts/{id}/manuscripts/L").status() == 204
    expect ann.get("/texts/{id}/manuscripts").int_at("manuscripts.size") == 0
  })
}

test "a comment is removed only by the scholar who entered it or the editor" with scenarios {
  with_server(() => {
    (ann, bo) = (sign_up("ann"), sign_up("bo"))
    id = text_with(ann, ["a b"])
    _ = add_scholar(ann, id, "bo")
    (hers, his) = (comment(ann, id, "a").text_at("id"), comment(bo, id, "b").text_at("id"))
    expect bo.delete("/texts/{id}/comments/{hers}").status() == 403
    expect ann.delete("/texts/{id}/comments/{his}").status() == 204
    expect bo.get("/texts/{id}/comments").int_at("comments.size") == 1
  })
}

test "what a scholar entered stays theirs after they're removed, but they can't change it"
    with scenarios {
  with_server(() => {
    (ann, bo) = (sign_up("ann"), sign_up("bo"))
    id = start_text(ann)
    bo_id = add_scholar(ann, id, "bo")
    expect transcribe(bo, id, "A", "a b c").status() == 201 and comment(bo, id, "b").status() == 201
    expect ann.delete("/texts/{id}/scholars/{bo_id}").status() == 204
    expect transcribe(bo, id, "A", "a x c").status() == 404

    preview = ann.get("/texts/{id}/preview")
    expect preview.text_at("text") == "a b c" and preview.text_at("comments.0.quote") == "b"
    expect (preview.int_at("comments.0.from"), preview.int_at("comments.0.to")) == (1, 2)

    corrected = transcribe(ann, id, "A", "a x c")
    expect corrected.status() == 200 and corrected.text_at("transcriber") == bo_id
  })
}
