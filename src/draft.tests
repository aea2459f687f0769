import json
import tasks
import server/scenarios
import ./client {
  choose, describe, open_places, set_base, sign_up, text_with, transcribe, with_server,
}

import tasks
import server/scenarios

// Reading the draft and making choices, through the routes.

test "the editor settles the draft, and a wider choice replaces those inside it" with scenarios {
  with_server(() => {
    ann = sign_up("ann")
    id = text_with(ann, ["a b c d", "x b c y", "[...] b c d"])
    draft = ann.get("/texts/{id}/draft?limit=1")
    expect draft.int_at("choices_needed") == 2 and draft.int_at("next") == 3
    expect draft.json_at("passages.0.variants.1")
      == `{"kind":"reads","words":["x"],"manuscripts":["B"]}`

    expect choose(ann, id, `{"first":0,"last":0,"follow":"B"}`).status() == 204
    expect ann.get("/texts/{id}/draft").text_at("passages.0.reading.0") == "x"
    expect ann.get("/texts/{id}/draft?open=true").int_at("passages.0.first") == 3

    expect choose(ann, id, `{"first":0,"last":3,"own":""}`).status() == 204
    expect ann.get("/texts/{id}/draft").int_at("passages.size") == 1
    expect ann.delete("/texts/{id}/choices/0").status() == 204
    expect ann.get("/texts/{id}/draft").int_at("choices_needed") == 2
  })
}

test "a batch with a bad choice saves nothing" with scenarios {
  with_server(() => {
    ann = sign_up("ann")
    id = text_with(ann, ["a b c", "x b [c]"])
    for bad in [
      `{"first":2,"last":2,"follow":"B"}`,
      `{"first":2,"last":2,"follow":"A","own":"c"}`,
      `{"first":2,"last":2}`,
      `{"first":2,"last":3,"own":"c"}`,
      `{"first":2,"last":2,"own":"[c]"}`,
      `{"first":0,"last":1,"own":"c"}`,
    ] {
      expect choose(ann, id, `{"first":0,"last":0,"follow":"A"},` + bad).status() == 400
    }

    late = `{"revision":1,"choices":[{"first":0,"last":0,"follow":"A"}]}`
    expect ann.post("/texts/{id}/choices", late).status() == 409
    expect ann.get("/texts/{id}/draft").int_at("choices_needed") == 1
  })
}

test "of two overlapping choices that arrive together, one is kept" with scenarios {
  with_server(() => {
    ann = sign_up("ann")
    id = text_with(ann, ["a b c"])
    sent = [`{"first":0,"last":1,"own":"x"}`, `{"first":1,"last":2,"own":"y"}`]
    statuses = simulate(only: [], () => tasks.map_index(2, i => choose(ann, id, sent[i]).status()))
    expect statuses == [204, 204]
    expect [0, 1].map(first => ann.delete("/texts/{id}/choices/{first}").status()).sorted()
      == [204, 404]
  })
}

test "a new description leaves the draft's revision, and new spacing doesn't" with scenarios {
  with_server(() => {
    ann = sign_up("ann")
    id = text_with(ann, ["a b c", "a x c"])
    expect ann.get("/texts/{id}/draft").int_at("revision") == 2
    choice = `{"revision":2,"choices":[{"first":1,"last":1,"follow":"A"}]}`
    expect describe(ann, id, "a b c", "Leningrad").status() == 200
    expect ann.post("/texts/{id}/choices", choice).status() == 204

    expect transcribe(ann, id, "A", "a b\nc").status() == 200
    refusal = ann.post("/texts/{id}/choices", choice)
    expect refusal.status() == 409 and refusal.text_at("error") == "changed"
    draft = ann.get("/texts/{id}/draft")
    expect draft.int_at("revision") == 3 and draft.int_at("passages.0.first") == 1
    expect draft.text_at("passages.0.status") == "chosen"
  })
}

test "a page of the draft starts at any place, and counts the choices of the whole text"
    with scenarios {
  with_server(() => {
    ann = sign_up("ann")
    id = text_with(ann, ["a b c d e", "x b y d z"])
    draft = ann.get("/texts/{id}/draft?from=1&limit=1")
    expect draft.int_at("passages.size") == 1
    expect (draft.int_at("passages.0.first"), draft.int_at("passages.0.last")) == (2, 2)
    expect draft.int_at("next") == 4 and draft.int_at("choices_needed") == 3
    expect ann.get("/texts/{id}/draft?from=5").status() == 404
  })
}

test "points in another order are a variant unless the base ignores them, and white space isn't"
    with scenarios {
  with_server(() => {
    ann = sign_up("ann")
    (word, reordered) = ("\u{5d3}\u{5bc}\u{5b8}", "\u{5d3}\u{5b8}\u{5bc}")
    id = text_with(ann, ["a {word} c", "a {reordered} c", "a\n{word}  c"])
    expect open_places(ann, id) == [1]
    variants = json.parse(ann.get("/texts/{id}/draft").body).at("passages").item(0).at("variants")
    expect variants.items().map(each => each.at("manuscripts").json()) == [`["A","C"]`, `["B"]`]

    _ = set_base(ann, id, ["A"], "points")
    expect ann.get("/texts/{id}/draft").int_at("passages.size") == 0
  })
}
