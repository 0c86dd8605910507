// These tests break each rule in `State.rules` on purpose. The routes never do, so nothing else
// would notice if a rule were weakened or removed.
import ./meet { Caps }

const gala = Meet {
  name: "Gala",
  lanes: 2,
  points: [5, 3],
  caps: Caps { events_per_swimmer: 2, entries_per_team: 3, entries_per_team_per_event: 2 },
}

// Returns whether the rules let `user_id` make this edit to a State that has the meet "m".
fn is_allowed(user_id: Str, make_edit: fn(edit State)) -> Bool {
  var before = State {}
  before.meets.insert("m", Private("m", gala))
  var after = copy before, tx = saved_state.fake_tx(user_id, Moment.epoch())
  make_edit(edit after)
  saved_state.run_rules(before, after, edit tx)
  tx.broken_rule is none
}

test "a meet's settings never change" {
  expect is_allowed("host", state => state.meets.insert("n", Private("n", gala)))
  wider = Private("m", Meet { ..gala, lanes: 8 })
  expect not is_allowed("host", state => state.meets.put("m", wider))
  expect not is_allowed("host", state => state.meets.remove("m"))
}
