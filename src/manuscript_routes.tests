import ./client { describe, sign_up, start_text, text_with, transcribe, with_server }

import tasks
import server/scenarios

test "a correction keeps the description, unless it gives another" with scenarios {
  with_server(() => {
    ann = sign_up("ann")
    id = start_text(ann)
    _ = describe(ann, id, "a b", "Leningrad, 1008")
    expect transcribe(ann, id, "A", "a c").text_at("description") == "Leningrad, 1008"
    expect ann.get("/texts/{id}/manuscripts/A").text_at("description") == "Leningrad, 1008"

    _ = describe(ann, id, "a c", "")
    expect ann.get("/texts/{id}/manuscripts/A").text_at("description") == ""
  })
}

type Sending = alone | described | cleared | removed

test "a manuscript has the last description that was sent since it was entered" (
  sendings: [Sending; 5],
) with scenarios {
  set_time_limit(5m)
  with_server(() => {
    ann = sign_up("ann")
    id = start_text(ann)
    var expected = ""
    for at, sending in sendings {
      if sending is not :alone {
        expected = if sending is :described { "d{at}" } else { "" }
      }

      match sending {
        :alone => _ = transcribe(ann, id, "A", "a w{at}")
        :described | :cleared => _ = describe(ann, id, "a w{at}", expected)
        :removed => {
          _ = ann.delete("/texts/{id}/manuscripts/A")
          continue
        }
      }

      expect ann.get("/texts/{id}/preview").text_at("manuscripts.0.description") == expected
    }
  })
}

test "a correction doesn't undo a description that arrives with it" with scenarios {
  with_server(() => {
    ann = sign_up("ann")
    id = start_text(ann)
    _ = describe(ann, id, "a b", "old")
    _ = simulate(only: [], () => {
      tasks.all(() => transcribe(ann, id, "A", "a c"), () => describe(ann, id, "a b", "new"))
    })

    expect ann.get("/texts/{id}/manuscripts/A").text_at("description") == "new"
  })
}

test "a malformed transcription, a bad siglum and a 31st manuscript are refused" with scenarios {
  with_server(() => {
    ann = sign_up("ann")
    id = start_text(ann)
    refusal = transcribe(ann, id, "L", "a b] c")
    expect refusal.status() == 400 and refusal.contains("word 2 closes a bracket that isn't open")
    expect transcribe(ann, id, "L%20M", "a").status() == 400

    for i in 0..30 { expect transcribe(ann, id, "M{i}", "a").status() == 201 }
    expect transcribe(ann, id, "L", "a").status() == 409
    expect transcribe(ann, id, "M0", "b").status() == 200
  })
}

test "the collation shows each manuscript at each place, in pages" with scenarios {
  with_server(() => {
    ann = sign_up("ann")
    id = text_with(ann, ["a b c d", "a d", "a [...] d"])
    first = ann.get("/texts/{id}/collation?limit=2")
    expect first.json_at("places.1")
      == `{"place":1,"cells":[{"state":"legible","word":"b"},{"state":"omitted"},{"state":"damaged","word":"[...]"}]}`

    second = ann.get("/texts/{id}/collation?limit=2&from={first.int_at("next")}")
    expect second.json_at("places.0.cells.2") == `{"state":"damaged"}`
    expect not second.contains("next")
  })
}

test "manuscripts that arrive together are aligned with each other" with scenarios {
  with_server(() => {
    ann = sign_up("ann")
    id = text_with(ann, ["a c"])
    statuses = simulate(only: [], () => {
      tasks.map_index(3, i => transcribe(ann, id, "M{i}", "a b c").status())
    })

    expect statuses == [201, 201, 201]
    expect ann.get("/texts/{id}/collation").int_at("places.size") == 3
  })
}
