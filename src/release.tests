import tasks
import server/scenarios { anonymous, kill, start, wait, TestClient }
import ./client {
  add_scholar, choose, comment, content, describe, naming_preview, release, set_base, sign_up,
  start_text, text_with, transcribe, with_server,
}

import tasks
import server/scenarios { anonymous, kill, start, wait, TestClient }

// Previews and releases, through the routes.

test "a released edition is public, gives back its manuscripts and never changes" with scenarios {
  with_server(() => {
    ann = sign_up("ann")
    sources = [
      "ויכל אלהים ביום השביעי מלאכתו\n",
      "ויכל אלהים\nביום  הששי מלאכתו",
      "ויכל אל[הים ...]",
    ]
    id = text_with(ann, sources)
    expect release(ann, id).text_at("error") == "undecided"

    _ = choose(ann, id, `{"first":3,"last":3,"follow":"B"},{"first":4,"last":4,"own":"כל מלאכתו"}`)
    preview = ann.get("/texts/{id}/preview")
    expect preview.text_at("text") == "ויכל אלהים ביום הששי ⟨כל⟩ מלאכתו"
    expect anonymous().get("/editions/{id}/1").status() == 404
    expect release(ann, id).int_at("number") == 1

    _ = transcribe(ann, id, "A", "ויכל אלהים ביום הששי מלאכתו")
    _ = ann.delete("/texts/{id}/choices/4")
    expect release(ann, id).int_at("number") == 2
    kill()
    start([])

    reader = anonymous()
    expect reader.get("/editions?text={id}").int_at("editions.size") == 2
    expect reader.get("/editions/{id}/1").body == content(preview)
    expect reader.get("/editions/{id}/2").text_at("text") == "ויכל אלהים ביום הששי מלאכתו"
    for at, siglum in ["A", "B", "C"] {
      expect reader.get("/editions/{id}/1/manuscripts/{siglum}").body == sources[at]
    }

    expect reader.get("/editions/{id}/1/page").body.contains("1 הששי] B; השביעי A; damaged in C")
    expect reader.get("/editions/{id}/1/manuscripts/Z").status() == 404
  })
}

test "whatever fails, an acknowledged release is kept and a retry doesn't repeat it"
    with scenarios {
  with_server(() => {
    ann = sign_up("ann")
    id = text_with(ann, ["a b"])
    keyed = ann.with_header("idempotency-key", "release")
    reply = simulate(() => release(keyed, id))
    if reply.end is :status(201) { expect anonymous().get("/editions/{id}/1").status() == 200 }

    expect release(keyed, id).int_at("number") == 1
    expect anonymous().get("/editions").int_at("editions.size") == 1
  })
}

test "a release that's retried after a new manuscript isn't reported as refused" with scenarios {
  with_server(() => {
    ann = sign_up("ann")
    id = text_with(ann, ["a b"])
    keyed = ann.with_header("idempotency-key", "release")
    expect release(keyed, id).status() == 201
    _ = transcribe(ann, id, "B", "a x")
    expect release(keyed, id).status() == 201
  })
}

test "releases that arrive together don't share a number" with scenarios {
  with_server(() => {
    ann = sign_up("ann")
    id = text_with(ann, ["a b"])
    statuses = simulate(only: [], () => tasks.map_index(2, _ => release(ann, id).status()))
    expect statuses.sorted() is [201, 201] | [201, 409]
    expect anonymous().get("/editions").int_at("editions.size") == statuses.count(it => it == 201)
  })
}

test "a release is refused if a scholar has changed anything since the preview that it names"
    with scenarios {
  change = each("comment", "word", "description")
  with_server(() => {
    (ann, bo) = (sign_up("ann"), sign_up("bo"))
    id = start_text(ann)
    _ = add_scholar(ann, id, "bo")
    _ = transcribe(bo, id, "A", "a b c")
    stale = naming_preview(ann, id)
    _ = match change {
      "comment" => comment(bo, id, "b")
      "word" => transcribe(bo, id, "A", "a x c")
      else => describe(bo, id, "a b c", "L")
    }

    refusal = ann.post("/texts/{id}/editions", stale)
    expect refusal.status() == 409 and refusal.text_at("error") == "changed"
    expect anonymous().get("/editions?text={id}").int_at("editions.size") == 0

    fresh = naming_preview(ann, id)
    _ = release(ann, text_with(ann, ["another text"]))
    kill()
    start([])
    released = ann.post("/texts/{id}/editions", fresh)
    expect released.status() == 201 and released.int_at("number") == 1
  })
}

test "a release that names an old preview keeps any other reason to refuse it" with scenarios {
  with_server(() => {
    ann = sign_up("ann")
    id = text_with(ann, ["a b"])
    (path, stale) = ("/texts/{id}/editions", naming_preview(ann, id))
    _ = transcribe(ann, id, "B", "a x")
    expect ann.post(path, stale).text_at("error") == "undecided"

    for siglum in ["A", "B"] { _ = ann.delete("/texts/{id}/manuscripts/{siglum}") }
    expect ann.post(path, stale).text_at("error") == "no_manuscripts"

    _ = transcribe(ann, id, "A", "a y")
    for _ in 0..100 { _ = release(ann, id) }
    expect ann.post(path, stale).text_at("error") == "limit"
  })
}

test "a release needs no version, but isn't made if its version can't be read" with scenarios {
  with_server(() => {
    ann = sign_up("ann")
    id = text_with(ann, ["a b"])
    path = "/texts/{id}/editions"
    for bad in [`{"version":1}`, `{"version":"a`, "version=a"] {
      expect ann.post(path, bad).status() == 400
    }

    expect ann.post(path, `{"version":""}`).text_at("error") == "changed"
    for at, body in ["", `{}`, `{"version":null}`, `{"note":"a"}`] {
      expect ann.post(path, body).int_at("number") == at + 1
    }
  })
}

test "a retry of a release isn't refused because its preview has since passed" with scenarios {
  with_server(() => {
    ann = sign_up("ann")
    id = text_with(ann, ["a b"])
    (keyed, named) = (ann.with_header("idempotency-key", "release"), naming_preview(ann, id))
    expect keyed.post("/texts/{id}/editions", named).status() == 201
    _ = comment(ann, id, "b")
    expect keyed.post("/texts/{id}/editions", named).int_at("number") == 1
  })
}

// Some of these change the edition, some undo another, and some change only what isn't published.
type Edit =
  | restore
  | respace
  | describe
  | agree
  | remove
  | comment
  | uncomment
  | follow
  | supply
  | set_base
  | clear_base

fn make(editor: TestClient, text: Str, change: Edit) {
  _ = match change {
    :restore => transcribe(editor, text, "A", "a b c")
    :respace => transcribe(editor, text, "A", "a b\nc")
    :describe => describe(editor, text, "a b c", "L")
    :agree => transcribe(editor, text, "B", "a b c")
    :remove => editor.delete("/texts/{text}/manuscripts/B")
    :comment => comment(editor, text, "b")
    :uncomment => {
      listed = editor.get("/texts/{text}/comments")
      if listed.int_at("comments.size") == 0 { return }
      editor.delete("/texts/{text}/comments/{listed.text_at("comments.0.id")}")
    }
    :follow => choose(editor, text, `{"first":1,"last":1,"follow":"A"}`)
    :supply => choose(editor, text, `{"first":1,"last":1,"own":"x"}`)
    :set_base => set_base(editor, text, ["A"])
    :clear_base => editor.delete("/texts/{text}/base")
  }
}

type Edits = List<Edit> where it.size <= 4

test "a release that names a preview publishes just that, and is refused only if it would differ" (
  before: Edits,
  after: Edits,
) with scenarios {
  set_time_limit(5m)
  with_server(() => {
    ann = sign_up("ann")
    id = text_with(ann, ["a b c"])
    for change in before { make(ann, id, change) }
    (read_then, named) = (content(ann.get("/texts/{id}/preview")), naming_preview(ann, id))
    for change in after { make(ann, id, change) }

    reply = ann.post("/texts/{id}/editions", named)
    if content(ann.get("/texts/{id}/preview")) == read_then {
      expect reply.status() == 201 and anonymous().get("/editions/{id}/1").body == read_then
    } else {
      expect reply.text_at("error") == "changed"
      expect anonymous().get("/editions").int_at("editions.size") == 0
    }
  })
}

test "a change that arrives with a release isn't published under an earlier preview"
    with scenarios {
  change: Edit = each(:describe, :comment, :supply, :set_base)
  delay = each(0ms, 1ms, 1s)
  with_server(() => {
    ann = sign_up("ann")
    id = text_with(ann, ["a b c"])
    (read_then, named) = (content(ann.get("/texts/{id}/preview")), naming_preview(ann, id))
    (reply, _) = simulate(only: [], () => {
      tasks.all(
        () => {
          wait(delay)
          ann.post("/texts/{id}/editions", named)
        },
        () => make(ann, id, change),
      )
    })

    released = anonymous().get("/editions/{id}/1")
    if reply.status() == 201 {
      expect released.body == read_then
    } else {
      expect reply.text_at("error") == "changed" and released.status() == 404
    }
  })
}

test "one preview can be released twice" with scenarios {
  with_server(() => {
    ann = sign_up("ann")
    id = text_with(ann, ["a b c"])
    named = naming_preview(ann, id)
    for number in [1, 2] {
      released = ann.post("/texts/{id}/editions", named)
      expect released.status() == 201 and released.int_at("number") == number
    }

    for form in ["", "/page"] {
      [first, second] = [1, 2].map(number => anonymous().get("/editions/{id}/{number}{form}"))
        else panic("there are two")
      expect first.status() == 200 and second.body == first.body
    }
  })
}
