// These tests break each rule in `State.rules` on purpose. The routes never do, so nothing else
// would notice if a rule were weakened or removed.

// Returns whether the rules let `user_id` make this edit to a State in which Ann edits text "t".
fn is_allowed(user_id: Str, make_edit: fn(edit State)) -> Bool {
  var before = State {}
  before.works.insert("t", Work { title: "Genesis", editor: "ann" })
  var after = copy before, tx = saved_state.fake_tx(user_id, Moment.epoch())
  make_edit(edit after)
  saved_state.run_rules(before, after, edit tx)
  tx.broken_rule is none
}

test "only its editor changes a text" {
  expect is_allowed("ann", state => state.works.put("t", Work { title: "Ruth", editor: "ann" }))
  expect not is_allowed("bo", state => state.works.put("t", Work { title: "Ruth", editor: "bo" }))
  expect not is_allowed("bo", state => state.works.put("u", Work { title: "Ruth", editor: "ann" }))
}
