// Breaks each rule about guests on purpose, with the helpers in src/state.tests.

test "only the secretary changes a guest" {
  expect broken_rule("sue", db => db.guests.put("pat", "Pat")) == ""
  expect broken_rule(each("ann", "jo"), db => db.guests.put("pat", "Pat")).contains("a guest")
}

test "a guest is never given someone else's name" {
  var before = sample_state()
  before.names.put("ann", "Ann")
  before.guests.put("pat", "Pat Lee")
  var after = copy before
  name: UserName = each("ANN", "pat  lee")
  after.guests.put("max", name)
  expect broken_between(before, after, "sue") == "a guest is never given someone else's name"
}

test "a meeting's judge isn't removed" {
  id = each("jo", "kit", "max")
  var before = sample_state()
  before.guests.put(id, "A Guest")
  expect broken_between(before, sample_state(), "sue")
    == if id == "max" { "" } else { "a meeting's judge isn't removed" }
}
