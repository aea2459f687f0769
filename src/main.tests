// These tests run the real server on a simulated network, disk and clock.
import tasks
import server/access_test { Customer }
import server/request_search
import server/scenarios { anonymous, Reply, TestClient }
import ./client {
  add_scholar, choose, comment, legible_places, release, set_base, sign_up, start_text, text_with,
  transcribe, with_server,
}
import ./model { source_of, Tokens }

type Write = add_scholar | transcribe | remove | choose | withdraw | comment | release | set_base

fn send(editor: TestClient, text: Str, write: Write) -> Reply {
  match write {
    :add_scholar => editor.post("/texts/{text}/scholars", `{"name":"ann"}`)
    :transcribe => transcribe(editor, text, "C", "a x c")
    :remove => editor.delete("/texts/{text}/manuscripts/B")
    :choose => choose(editor, text, `{"first":1,"last":1,"follow":"A"}`)
    :withdraw => editor.delete("/texts/{text}/choices/1")
    :comment => comment(editor, text, "b")
    :release => release(editor, text)
    :set_base => set_base(editor, text, ["B"])
  }
}

test "a retry of any write gets its first reply, whatever has become of the manuscripts"
    with scenarios {
  (write, later) = (each(Write.all), each("b b b", "[...]", "full"))
  with_server(() => {
    ann = sign_up("ann")
    id = text_with(ann, ["a b c", "a b c"])
    _ = choose(ann, id, `{"first":1,"last":1,"follow":"B"}`)
    keyed = ann.with_header("idempotency-key", "once")
    first = send(keyed, id, write)
    expect first.status() < 300

    for siglum in ["A", "B", "C"] { _ = ann.delete("/texts/{id}/manuscripts/{siglum}") }
    if later == "full" {
      for n in 0..30 { _ = transcribe(ann, id, "M{n}", "z") }
    } else {
      _ = transcribe(ann, id, "A", later)
    }

    retry = send(keyed, id, write)
    expect (retry.status(), retry.body) == (first.status(), first.body)
  })
}

test "a comment follows its words from one edition to the next" with scenarios {
  with_server(() => {
    ann = sign_up("ann")
    id = text_with(ann, ["ביום השביעי מלאכתו", "ביום הששי מלאכתו"])
    _ = choose(ann, id, `{"first":1,"last":1,"follow":"A"}`)
    expect comment(ann, id, "השביעי").status() == 201
    _ = release(ann, id)

    _ = transcribe(ann, id, "A", "ויכל אלהים ביום השביעי מלאכתו")
    _ = choose(ann, id, `{"first":3,"last":4,"follow":"A"},{"first":1,"last":1,"follow":"B"}`)
    _ = release(ann, id)

    (first, second) = (anonymous().get("/editions/{id}/1"), anonymous().get("/editions/{id}/2"))
    expect first.int_at("comments.0.from") == 1 and not first.contains("explanation")
    expect second.int_at("comments.0.from") == 3 and second.text_at("words.3.word") == "הששי"
    expect second.json_at("comments.0.explanation.manuscripts") == `["A"]`
  })
}

test "a comment goes with its fragment, when that's sent again and moves" with scenarios {
  with_server(() => {
    ann = sign_up("ann")
    id = text_with(ann, ["[...] b c [...]", "[...] x y [...]"])
    for quote in ["b c", "x y"] { expect comment(ann, id, quote).status() == 201 }
    _ = transcribe(ann, id, "C", "a b c d e f x y z")
    _ = transcribe(ann, id, "A", "[...] b c [...]")
    _ = transcribe(ann, id, "B", "[...] x y [...]")

    preview = ann.get("/texts/{id}/preview")
    expect preview.text_at("text") == "a b c d e f x y z"
    expect [0, 1].map(at => preview.int_at("comments.{at}.from")) == [1, 6]
    expect not preview.contains("explanation")
  })
}

test "a comment goes with its line, when a correction puts the lines in another order"
    with scenarios {
  with_server(() => {
    ann = sign_up("ann")
    id = text_with(ann, ["a b c d e f"])
    _ = comment(ann, id, "b c")
    _ = transcribe(ann, id, "A", "a d e f b c")

    preview = ann.get("/texts/{id}/preview")
    expect (preview.int_at("comments.0.from"), preview.int_at("comments.0.to")) == (4, 6)
    expect not preview.contains("explanation")
  })
}

test "a comment that arrives as its fragment moves is on the fragment's word" with scenarios {
  with_server(() => {
    ann = sign_up("ann")
    fragment = "[...] b c d e f q g h i j k [...]"
    id = text_with(ann, [fragment, "[...] m n o p r s t u v w x y [...]"])
    _ = transcribe(ann, id, "C", "a b c d e f z g h i j k l m n o p r s t u v w x y z")
    before = ann.get("/texts/{id}/search?quote=q").int_at("occurrences.0.first")
    statuses = simulate(only: [], () => {
      tasks.map_index(2, i => {
        if i == 0 {
          transcribe(ann, id, "A", fragment).status()
        } else {
          comment(ann, id, "q").status()
        }
      })
    })

    after = ann.get("/texts/{id}/search?quote=q").int_at("occurrences.0.first")
    expect statuses == [200, 201] and after != before
    expect ann.get("/texts/{id}/comments").int_at("comments.0.at.first") == after
  })
}

test "sending a manuscript again leaves no comment without the word that it quotes" (
  drawn: [Tokens; 3],
) with scenarios {
  set_time_limit(5m)
  with_server(() => {
    ann = sign_up("ann")
    (first, second) = (source_of(drawn[0]), "[...] {source_of(drawn[1])} [...]")
    id = text_with(ann, [first, second])
    for (place, word) in legible_places(ann, id, 0) + legible_places(ann, id, 1) {
      _ = comment(ann, id, word, (place, place))
    }

    _ = transcribe(ann, id, "C", source_of(drawn[2]))
    _ = transcribe(ann, id, "A", "new {first}")
    _ = transcribe(ann, id, "B", second)

    words = [0, 1, 2].flat_map(column => legible_places(ann, id, column))
    listed = ann.get("/texts/{id}/comments")
    for at in 0..listed.int_at("comments.size") {
      expect words.has(
        (listed.int_at("comments.{at}.at.first"), listed.text_at("comments.{at}.quote"))
      )
    }
  })
}

type Rank = Int where 0 <= it <= 5

test "however a correction reorders its lines, each comment is on just its own line" (
  ranks: [Rank; 6],
  begin_alike: Bool,
) with scenarios {
  set_time_limit(5m)
  with_server(() => {
    ann = sign_up("ann")
    lines = List.filled_by<Text>(6, at => if begin_alike { "not w{at}" } else { "v{at} w{at}" })
    id = text_with(ann, [lines.join("\n")])
    for line in lines { _ = comment(ann, id, line) }
    reordered = List.filled_by(6, at => at).sorted_by(at => ranks[at]).map(at => lines[at])
    _ = transcribe(ann, id, "A", reordered.join("\n"))

    preview = ann.get("/texts/{id}/preview")
    for at, line in reordered {
      expect preview.text_at("comments.{at}.quote") == line
      expect preview.int_at("comments.{at}.from") == at * 2
      expect preview.int_at("comments.{at}.to") == at * 2 + 2
    }

    expect not preview.contains("explanation")
  })
}

test "a quote that's in no place or in several needs to be told where it goes" with scenarios {
  with_server(() => {
    ann = sign_up("ann")
    id = text_with(ann, ["a b a " + "c ".repeat(200)])
    expect comment(ann, id, "a").text_at("error") == "quote_ambiguous"
    expect comment(ann, id, "z").text_at("error") == "quote_not_found"
    expect ann.get("/texts/{id}/search?quote=a").int_at("occurrences.1.first") == 2
    expect ann.get("/texts/{id}/search?quote=a&skip=1").int_at("occurrences.size") == 1
    expect sign_up("bo").get("/texts/{id}/search?quote=a").status() == 404
    expect comment(ann, id, "a", (2, 2)).status() == 201
    expect comment(ann, id, "z", (1, 1)).status() == 201
    for at in [(2, 1), (0, 203), (0, 200)] { expect comment(ann, id, "a", at).status() == 400 }
    expect comment(ann, id, "?", (0, 0)).status() == 400
    expect ann.get("/texts/{id}/comments").int_at("comments.size") == 2
  })
}

// The tests below find each route by themselves, starting from what this sends.
fn set_up_customer(name: Str) -> Customer {
  (editor, scholar, leaver) = (sign_up(name), sign_up("{name}_scholar"), sign_up("{name}_leaver"))
  id = start_text(editor, "{name}'s text")
  _ = add_scholar(editor, id, scholar.name)
  leaver_id = add_scholar(editor, id, leaver.name)
  _ = transcribe(editor, id, "A", "in the {name} beginning")
  _ = transcribe(scholar, id, "B", "in a {name} [...]")
  _ = editor.post(
    "/texts/{id}/choices",
    `{"revision":2,"choices":[{"first":1,"last":1,"own":"a"}]}`,
  )
  _ = choose(editor, id, `{"first":1,"last":1,"follow":"B"}`)
  _ = set_base(editor, id, ["A", "B"])
  _ = comment(scholar, id, name, (2, 2))
  _ = scholar.get("/texts/{id}/search?quote=in")
  _ = scholar.get("/texts/{id}/collation?alone=B&ignore=points")
  _ = release(editor, id)
  Customer {
    people: [editor, scholar],
    refused: [
      (scholar, "/texts/:text/draft"),
      (scholar, "/texts/:text/preview"),
      (scholar, "/texts/:text/editions"),
      (scholar, "/texts/:text/choices/*"),
      (scholar, "/texts/:text/base"),
      (scholar, "/texts/:text/scholars/*"),
    ],
    leavers: [(leaver, editor.new_request("DELETE", "/texts/{id}/scholars/{leaver_id}", ""))],
  }
}

test "each route keeps one text's team from another's" with scenarios {
  set_time_limit(5m)
  access_test.run(with_server, set_up_customer, [
    :shared_input("POST /texts/:text/scholars", "name"),  // An editor may add any member.
    :shared("/editions/*"),                               // What has been released is public.
  ])
}

test "no sequence of requests breaks a rule" (seed: request_search.Seed) with scenarios {
  request_search.run(with_server, seed, set_up_customer)
}
