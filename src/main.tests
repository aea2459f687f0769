// What has to hold of every route. Each subject's own tests are in a file with its name.
import server/access_test { Customer }
import server/request_search
import server/scenarios { Reply, TestClient }
import ./client {
  add_scholar, choose, comment, release, set_base, sign_up, start_text, text_with, transcribe,
  with_server,
}

type Write = add_scholar | transcribe | remove | choose | withdraw | comment | release | set_base

fn send(editor: TestClient, text: Str, write: Write) -> Reply {
  match write {
    :add_scholar => editor.post("/texts/{text}/scholars", `{"name":"ann"}`)
    :transcribe => transcribe(editor, text, "C", "a x c")
    :remove => editor.delete("/texts/{text}/manuscripts/B")
    :choose => choose(editor, text, `{"first":1,"last":1,"follow":"A"}`)
    :withdraw => editor.delete("/texts/{text}/choices/1")
    :comment => comment(editor, text, "b")
    :release => release(editor, text)
    :set_base => set_base(editor, text, ["B"])
  }
}

test "a retry of any write gets its first reply, whatever has become of the manuscripts"
    with scenarios {
  (write, later) = (each(Write.all), each("b b b", "[...]", "full"))
  with_server(() => {
    ann = sign_up("ann")
    id = text_with(ann, ["a b c", "a b c"])
    _ = choose(ann, id, `{"first":1,"last":1,"follow":"B"}`)
    keyed = ann.with_header("idempotency-key", "once")
    first = send(keyed, id, write)
    expect first.status() < 300

    for siglum in ["A", "B", "C"] { _ = ann.delete("/texts/{id}/manuscripts/{siglum}") }
    if later == "full" {
      for n in 0..30 { _ = transcribe(ann, id, "M{n}", "z") }
    } else {
      _ = transcribe(ann, id, "A", later)
    }

    retry = send(keyed, id, write)
    expect (retry.status(), retry.body) == (first.status(), first.body)
  })
}

// The tests below find each route by themselves, starting from what this sends.
fn set_up_customer(name: Str) -> Customer {
  (editor, scholar, leaver) = (sign_up(name), sign_up("{name}_scholar"), sign_up("{name}_leaver"))
  id = start_text(editor, "{name}'s text")
  _ = add_scholar(editor, id, scholar.name)
  leaver_id = add_scholar(editor, id, leaver.name)
  _ = transcribe(editor, id, "A", "in the {name} beginning")
  _ = transcribe(scholar, id, "B", "in a {name} [...]")
  _ = editor.post(
    "/texts/{id}/choices",
    `{"revision":2,"choices":[{"first":1,"last":1,"own":"a"}]}`,
  )
  _ = choose(editor, id, `{"first":1,"last":1,"follow":"B"}`)
  _ = set_base(editor, id, ["A", "B"])
  _ = comment(scholar, id, name, (2, 2))
  _ = scholar.get("/texts/{id}/search?quote=in")
  _ = scholar.get("/texts/{id}/collation?alone=B&ignore=points")
  _ = release(editor, id)
  Customer {
    people: [editor, scholar],
    refused: [
      (scholar, "/texts/:text/draft"),
      (scholar, "/texts/:text/preview"),
      (scholar, "/texts/:text/editions"),
      (scholar, "/texts/:text/choices/*"),
      (scholar, "/texts/:text/base"),
      (scholar, "/texts/:text/scholars/*"),
    ],
    leavers: [(leaver, editor.new_request("DELETE", "/texts/{id}/scholars/{leaver_id}", ""))],
  }
}

test "each route keeps one text's team from another's" with scenarios {
  set_time_limit(5m)
  access_test.run(with_server, set_up_customer, [
    :shared_input("POST /texts/:text/scholars", "name"),  // An editor may add any member.
    :shared("/editions/*"),                               // What has been released is public.
  ])
}

test "no sequence of requests breaks a rule" (seed: request_search.Seed) with scenarios {
  request_search.run(with_server, seed, set_up_customer)
}
