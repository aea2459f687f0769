// Drawn histories of a text, which are sent to the server and compared with the plain model in
// model.tests. desk.tests draws more of them, without a server.
import json
import server/scenarios { anonymous, TestClient }
import ./choices { Pick }
import ./client {
  choose, listed, release, set_base, sign_up, start_text, team_with, transcribe, with_server,
}
import ./likeness { Ignored }
import ./model {
  base_opening, opening, own, source_in, source_of, BaseStep, BaseSteps, Few, Model, Offset, Step,
  Steps,
}

// Sends a choice for some columns, which the server has to accept just if the model does.
fn choose_in_both(
  editor: TestClient,
  text: Str,
  edit plain: Model,
  columns: (Int, Int),
  pick: Pick,
) {
  (first, last) = columns
  places = json.object().put("first", plain.id(first)).put("last", plain.id(last))
  body = match pick {
    :follow(siglum) => places.put("follow", siglum)
    :own(words) => places.put("own", words.join(" "))
  }

  status = choose(editor, text, body.finish()).status()
  expect status == if plain.choose(first, last, pick) { 204 } else { 400 }
}

fn step_in_both(editor: TestClient, text: Str, edit plain: Model, step: Step) {
  match step {
    :put(n, tokens) => {
      plain.shelf.put("M{n}", source_of(tokens))
      expect transcribe(editor, text, "M{n}", source_of(tokens)).status() is 200 | 201
    }
    :remove(n) => if plain.sigla().size > 1 and plain.sigla().has("M{n}") {
      plain.shelf.remove("M{n}")
      expect editor.delete("/texts/{text}/manuscripts/M{n}").status() == 204
    }
    :follow(offset, more, n) =>
      choose_in_both(editor, text, edit plain, plain.columns(offset, more), :follow("M{n}"))
    :supply(offset, more, words) =>
      choose_in_both(editor, text, edit plain, plain.columns(offset, more), own(words))
    :withdraw(n) => if n < plain.decisions.size {
      expect editor.delete("/texts/{text}/choices/{plain.decisions.remove(n).first}").status()
        == 204
    }
  }
}

// Settles whatever needs a choice, and compares a release with the model.
fn release_in_both(editor: TestClient, text: Str, edit plain: Model) {
  while plain.verdict() is :undecided(first, last) {
    expect release(editor, text).text_at("error") == "undecided"
    choose_in_both(editor, text, edit plain, (first, last), plain.some_pick(first, last))
  }

  :prints(words) = plain.verdict() else panic("the text is settled")
  released = anonymous().get("/editions/{text}/{release(editor, text).int_at("number")}")
  expect released.json_at("words") == json.encode(words.map(each => each.printed))
}

test "whatever is sent, a release prints what the model does" (steps: Steps) with scenarios {
  set_time_limit(5m)
  with_server(() => {
    ann = sign_up("ann")
    id = start_text(ann)
    var plain = Model {}
    for step in opening + steps {
      step_in_both(ann, id, edit plain, step)
      release_in_both(ann, id, edit plain)
    }
  })
}

fn base_step_in_both(editor: TestClient, text: Str, edit plain: Model, step: BaseStep) {
  match step {
    :plain(other) => step_in_both(editor, text, edit plain, other)
    :copy_out(n, spellings) => {
      plain.shelf.put("M{n}", source_in(spellings))
      expect transcribe(editor, text, "M{n}", source_in(spellings)).status() is 200 | 201
    }
    :set_base(best, next, ignore) => if plain.set_base(best, next, ignore) is some(base) {
      expect set_base(editor, text, base.manuscripts, ignore.name).status() == 204
    }
    :clear_base => {
      plain.base = none
      expect editor.delete("/texts/{text}/base").status() == 204
    }
  }
}

test "whatever becomes of the base, a release prints what the model does" (steps: BaseSteps)
    with scenarios {
  set_time_limit(5m)
  with_server(() => {
    ann = sign_up("ann")
    id = start_text(ann)
    var plain = Model {}
    for step in base_opening + steps {
      base_step_in_both(ann, id, edit plain, step)
      release_in_both(ann, id, edit plain)
    }
  })
}

// Follows `next` from the place `from`, and expects each page to have the next of these places.
fn expect_pages(scholar: TestClient, text: Str, query: Str, from: Int, limit: Int, places: [Int]) {
  var start = from, done = 0
  loop {
    (page, next) = listed(scholar, text, "{query}&from={start}&limit={limit}")
    expect page == places[done..].first_items(limit) and next == places.get(done + limit)
    start = next else return
    done += limit
  }
}

test "however they're paged, a manuscript's lone readings are the model's" (
  steps: BaseSteps,
  ignore: Ignored?,
  offset: Offset,
  more: Few,
) with scenarios {
  set_time_limit(5m)
  with_server(() => {
    (ann, bo, id) = team_with([])
    var plain = Model {}
    for step in base_opening + steps { base_step_in_both(ann, id, edit plain, step) }

    (start, given) = (offset % plain.size(), "&ignore={ignore?.name else "nothing"}")
    askings: List<(TestClient, Text, Ignored?)> = [
      (ann, "", plain.standing_base()?.ignore),
      (bo, "", none),
      (ann, given, ignore),
      (bo, given, ignore),
    ]

    for siglum in plain.sigla() {
      for (member, query, ignored) in askings {
        places = plain.lone_places(siglum, ignored, start)
        expect_pages(member, id, "alone={siglum}{query}", plain.id(start), 1 + more, places)
      }
    }
  })
}
