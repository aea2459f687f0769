// Most of these tests break a rule in `State.rules` on purpose. The routes never do, so nothing
// else would notice if a rule were weakened or removed.
import ./edition_routes
import ./shelf { by_points, comment_on, published, Shelf }

// Returns whether the rules let `user_id` make this edit to a State in which Ann edits text "t"
// and Bo is her scholar.
fn is_allowed(user_id: Str, make_edit: fn(edit State)) -> Bool {
  var before = State {}
  before.works.insert("t", Work {
    title: "Genesis",
    editor: "ann",
    scholars: [Person { id: "bo", name: "bo" }],
  })

  before.releases.insert(("t", 1), Release { title: "Genesis", at: Moment.epoch() })
  before.editions.insert(("t", 1), blank())
  var after = copy before, tx = saved_state.fake_tx(user_id, Moment.epoch())
  make_edit(edit after)
  saved_state.run_rules(before, after, edit tx)
  tx.broken_rule is none
}

fn blank() -> Edition {
  Edition { words: [], apparatus: [], manuscripts: [], comments: [] }
}

test "only its editor changes a text" {
  expect is_allowed("ann", state => state.works.put("t", Work { title: "Ruth", editor: "ann" }))
  expect not is_allowed("bo", state => state.works.put("t", Work { title: "Ruth", editor: "bo" }))
  expect not is_allowed("bo", state => state.works.put("u", Work { title: "Ruth", editor: "ann" }))
}

test "only a text's team changes its manuscripts and comments" {
  comment = Comment { ..comment_on("a", 0, 0), entered_by: "bo" }

  manuscript = Manuscript { description: "", transcriber: "bo", source: "a", places: [0] }
  for member in ["ann", "bo", "cy"] {
    expect is_allowed(member, state => state.manuscripts.put(("t", "L"), Private("t", manuscript)))
      == (member != "cy")
    expect is_allowed(member, state => state.comments.put(("t", "1"), Private("t", comment)))
      == (member != "cy")
    expect is_allowed(member, state => state.layouts.put("t", Private("t", Layout {})))
      == (member != "cy")
  }
}

test "a text's choices are its editor's alone" {
  choice = Choice { first: 0, last: 0, words: [], is_own: true, seen: [] }
  expect is_allowed("ann", state => state.choices.put(("t", 0), Private("ann", choice)))
  expect not is_allowed("bo", state => state.choices.put(("t", 0), Private("bo", choice)))
  expect not is_allowed("ann", state => state.choices.put(("t", 0), Private("t", choice)))
}

test "a change to the choices changes nothing else" {
  choice = Choice { first: 0, last: 0, words: [], is_own: true, seen: [] }
  expect not is_allowed("ann", state => {
    state.choices.put(("t", 0), Private("ann", choice))
    state.layouts.put("t", Private("t", Layout { revision: 1 }))
  })
}

test "a text's base is its editor's alone, and a change to it changes nothing else" {
  base = Base { manuscripts: ["L"], ignore: :points }
  expect is_allowed("ann", state => state.bases.put("t", Private("ann", base)))
  expect not is_allowed("bo", state => state.bases.put("t", Private("bo", base)))
  expect not is_allowed("ann", state => state.bases.put("t", Private("t", base)))
  expect not is_allowed("ann", state => {
    state.bases.put("t", Private("ann", base))
    state.layouts.put("t", Private("t", Layout { revision: 1 }))
  })
}

test "only its editor releases a text, and a released edition never changes" {
  expect is_allowed("ann", state => state.editions.insert(("t", 2), blank()))
  expect not is_allowed("bo", state => state.editions.insert(("t", 2), blank()))
  release = Release { title: "Genesis", at: Moment.epoch() }
  expect is_allowed("ann", state => state.releases.insert(("t", 2), release))
  expect not is_allowed("bo", state => state.releases.insert(("t", 2), release))
  expect not is_allowed("ann", state => state.editions.remove(("t", 1)))
  expect not is_allowed("ann", state => state.releases.remove(("t", 1)))
}

test "the page of an edition that an earlier program released stays as it was" {
  var shelf = Shelf.of(["a b a c", "a b x c"])
  shelf.manuscripts[0].1.description = "Leningrad,\n1008"
  comment = Comment { ..comment_on("b", 1, 1), commentator: "R", text: "one\n1 c] A; z B" }

  // Its row has only these two fields, and is read with the default for any other.
  var state = State {}
  state.releases.insert(("t", 1), Release { title: "Two\nlines", at: Moment.epoch() })
  state.editions.insert(("t", 1), published(shelf, [(2, 2, :follow("A"))], [comment]))
  expect edition_routes.page_reply(state, "t", 1).bytes()?.utf8() == """
    Two
    lines

    1 a b a c

    Manuscripts
    A Leningrad,
    1008
    B

    Apparatus
    1 a] A; x B

    Commentary
    1 R, “b”: one
    1 c] A; z B

    """
}

test "a page that was released with just the sigla of an emended word's spellings still has them" {
  emended = published(Shelf.of(["a b c", "a x c"]), [(1, 1, :own(["b?"]))], base: by_points(["A"]))
  release = Release { title: "T", at: Moment.epoch(), page_style: each(:original, :unambiguous) }
  var state = State {}
  state.releases.insert(("t", 1), release)
  state.editions.insert(("t", 1), emended)
  shown = edition_routes.page_reply(state, "t", 1)
  expect shown.bytes()?.utf8()?.ends_with("\n1 ⟨b?⟩] editor (A); x B\n") == true
}
