// These tests break each rule in `State.rules` on purpose. The mutations never do, so nothing else
// would notice if a rule were weakened or removed.

fn day(text: Str) -> Date { Date.parse(text) else panic("not a date") }

// Returns the name of the rule that this edit breaks, if it breaks one.
fn broken_rule(user_id: Str, role: Role, make_edit: fn(edit State)) -> Text? {
  before = State {}
  var after = copy before, tx = saved_state.fake_tx(user_id, Moment.epoch(), role.rank())
  make_edit(edit after)
  saved_state.run_rules(before, after, edit tx)
  tx.broken_rule.map(rule => "{rule.text()}")
}

test "only the secretary sets someone else's name" {
  expect broken_rule("ann", :member, db => db.names.put("ann", "Ann")) is none
  expect broken_rule("sue", :secretary, db => db.names.put("ann", "Ann")) is none
  expect broken_rule("bo", :member, db => db.names.put("ann", "Ann")) is not none
}

test "only the secretary changes a meeting" {
  june = Meeting { date: day("2027-06-10"), theme: "", judge_id: none, prints_each: 3 }
  expect broken_rule("sue", :secretary, db => db.meetings.put("june", june)) is none
  expect broken_rule("ann", each(:member, :judge), db => db.meetings.put("june", june)) is not none
}
