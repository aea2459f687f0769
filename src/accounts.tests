import ./client { sign_up, start_text, with_server }

import server/scenarios { anonymous, as_user }

test "logging out ends a token, and only the right password gets another" with scenarios {
  with_server(() => {
    ann = sign_up("ann")
    id = start_text(ann)
    expect ann.post("/logout", "").status() == 204
    expect ann.get("/texts").status() == 401
    expect anonymous().post("/login", `{"name":"ann","password":"bo password"}`).status() == 401

    login = anonymous().post("/login", `{"name":"ann","password":"ann password"}`)
    expect as_user("ann").with_login(login).get("/texts").text_at("texts.0.id") == id
    expect ann.get("/texts").status() == 401
  })
}
