// These tests run the real server on a simulated network, disk and clock.
import json
import server/access_test { Customer }
import server/request_search
import server/scenarios { Reply, TestClient, anonymous, as_user, kill, start }

fn with_server(scenario: fn()) { scenarios.run(main, scenario) }

fn sign_up(name: Str) -> TestClient {
  as_user(name).with_login(anonymous().post("/join", "name={name}&password={name}+password", :form))
}

// Returns the new text's id.
fn start_text(editor: TestClient, title: Str = "Genesis") -> Text {
  editor.post("/texts", json.object().put("title", title).finish()).text_at("id")
}

test "a text survives a crash, and outsiders can't see it" with scenarios {
  with_server(() => {
    ann = sign_up("ann")
    id = start_text(ann)
    kill()
    start([])
    expect ann.get("/texts").text_at("texts.0.title") == "Genesis"
    expect ann.get("/texts/{id}").status() == 200
    expect sign_up("bo").get("/texts/{id}").status() == 404
    expect anonymous().get("/texts/{id}").status() == 401
  })
}

// Returns the scholar's id.
fn add_scholar(editor: TestClient, text: Str, name: Str) -> Text {
  reply = editor.post("/texts/{text}/scholars", json.object().put("name", name).finish())
  reply.text_at("scholars.{reply.int_at("scholars.size") - 1}.id")
}

test "only the editor adds and removes scholars" with scenarios {
  with_server(() => {
    (ann, bo) = (sign_up("ann"), sign_up("bo"))
    id = start_text(ann)
    bo_id = add_scholar(ann, id, "bo")
    expect ann.post("/texts/{id}/scholars", `{"name":"bo"}`).int_at("scholars.size") == 1
    expect ann.post("/texts/{id}/scholars", `{"name":"nobody"}`).status() == 400
    expect bo.get("/texts").int_at("texts.size") == 1
    expect bo.post("/texts/{id}/scholars", `{"name":"ann"}`).status() == 403
    expect bo.delete("/texts/{id}/scholars/{bo_id}").status() == 403

    expect ann.delete("/texts/{id}/scholars/{bo_id}").status() == 204
    expect bo.get("/texts/{id}").status() == 404
    expect bo.get("/texts").int_at("texts.size") == 0
  })
}

// The tests below find each route by themselves, starting from what this sends.
fn set_up_customer(name: Str) -> Customer {
  (editor, scholar, leaver) = (sign_up(name), sign_up("{name}_scholar"), sign_up("{name}_leaver"))
  id = start_text(editor, "{name}'s text")
  _ = add_scholar(editor, id, scholar.name)
  leaver_id = add_scholar(editor, id, leaver.name)
  Customer {
    people: [editor, scholar],
    leavers: [(leaver, editor.new_request("DELETE", "/texts/{id}/scholars/{leaver_id}", ""))],
  }
}

test "each route keeps one text's team from another's" with scenarios {
  set_time_limit(5m)
  access_test.run(with_server, set_up_customer, [
    :shared_input("POST /texts/:text/scholars", "name"),  // An editor may add any member.
  ])
}

test "no sequence of requests breaks a rule" (seed: request_search.Seed) with scenarios {
  request_search.run(with_server, seed, set_up_customer)
}
