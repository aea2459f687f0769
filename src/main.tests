// These tests run the real server on a simulated network, disk and clock.
import json
import server/access_test { Customer }
import server/request_search
import server/scenarios { Reply, TestClient, anonymous, as_user, kill, start }

fn with_server(scenario: fn()) { scenarios.run(main, scenario) }

fn sign_up(name: Str) -> TestClient {
  as_user(name).with_login(anonymous().post("/join", "name={name}&password={name}+password", :form))
}

fn log_in(name: Str) -> TestClient {
  as_user(name)
    .with_login(anonymous().post("/login", "name={name}&password={name}+password", :form))
}

// Returns the new text's id.
fn start_text(editor: TestClient, title: Str = "Genesis") -> Text {
  editor.post("/texts", json.object().put("title", title).finish()).text_at("id")
}

test "a text survives a crash, and outsiders can't see it" with scenarios {
  with_server(() => {
    ann = sign_up("ann")
    id = start_text(ann)
    kill()
    start([])
    expect ann.get("/texts").text_at("texts.0.title") == "Genesis"
    expect ann.get("/texts/{id}").status() == 200
    expect sign_up("bo").get("/texts/{id}").status() == 404
    expect anonymous().get("/texts/{id}").status() == 401
  })
}

// The tests below find each route by themselves, starting from what this sends.
fn set_up_customer(name: Str) -> Customer {
  (editor, spare) = (sign_up(name), log_in(name))
  _ = start_text(editor, "{name}'s text")
  Customer { people: [editor], leavers: [(spare, spare.new_request("POST", "/logout", ""))] }
}

test "each route keeps one text's team from another's" with scenarios {
  set_time_limit(5m)
  access_test.run(with_server, set_up_customer)
}

test "no sequence of requests breaks a rule" (seed: request_search.Seed) with scenarios {
  request_search.run(with_server, seed, set_up_customer)
}
