// Breaks each rule about grades on purpose, with the helpers in src/state.tests.

// The same as `broken_rule`, for an edit that the secretary makes as April closes.
fn broken_at_close(make_edit: fn(edit State)) -> Text {
  broken_rule("sue", db => {
    close_april(edit db)
    make_edit(edit db)
  })
}

test "only the secretary changes grades, and not during the judging" {
  expect broken_rule("ann", db => promote(edit db, "ann")) == "only the secretary changes grades"
  expect broken_rule("ann", db => { db.ladder.steps[0].points = 1 }).contains("only the secretary")
  expect broken_rule("sue", db => { db.ladder.steps[0].points = 1 }).contains("during the judging")
  started_higher = Career { starting_grade: 1 }
  expect broken_rule("sue", db => db.careers.put("bo", started_higher))
    .contains("during the judging")
}

fn change_a_grade(edit db: State, is_target: Bool) {
  if is_target {
    db.ladder.steps[3].points = 1
  } else {
    db.careers.put("bo", Career { starting_grade: 1 })
  }
}

test "no grade changes while a past meeting awaits its judging" {
  var before = sample_state()
  close_april(edit before)
  var after = copy before
  change_a_grade(edit after, is_target: each(true, false))
  expect broken_between(before, after, "sue", now: after_may - 1s) == ""
  expect broken_between(before, after, "sue", now: after_may).contains("awaits its judging")
}

test "closing an earlier meeting promotes even then, but can't change a grade in any other way" {
  before = sample_state()
  var after = copy before
  close_april(edit after)
  expect broken_between(before, after, "sue", now: after_may) == ""
  change_a_grade(edit after, is_target: each(true, false))
  expect broken_between(before, after, "sue", now: after_may).contains("awaits its judging")
}

test "a promotion has the date of its meeting" {
  misdated = Promotion { date: time.date(after_may), meeting_id: "april" }
  expect broken_at_close(db => db.careers.put("ann", Career { promotions: [misdated] }))
    .contains("the date of its meeting")
}

test "a promotion is earned, and is never taken back" {
  expect broken_at_close(db => promote(edit db, "ann")) == ""
  expect broken_at_close(db => promote(edit db, "ann", times: 2)).contains("is earned")
  expect broken_at_close(db => promote(edit db, "bo")).contains("is earned")

  expect broken_at_close(db => db.careers.put("bo", Career { starting_grade: 2 })) == ""
  expect broken_at_close(db => db.careers.put("ann", Career { starting_grade: 2 }))
    .contains("is earned")

  var promoted = sample_state()
  promote(edit promoted, "ann")
  expect not has_moved_fairly(promoted, sample_state(), "ann")
}

test "whoever has earned a promotion gets it, at a meeting or when a target is lowered" {
  expect broken_at_close(db => db.careers.remove("ann")).contains("gets it")

  // With 7 points to get, Ann stays a Novice as April closes.
  var before = sample_state()
  before.ladder.steps[0].points = 7
  before.close_meeting(saved_state.fake_tx("sue", april_night), "april", time.date(april_night))
  is_promoted = each(true, false)
  var after = copy before
  after.ladder.steps[0].points = 6
  if is_promoted { promote(edit after, "ann") }
  expect broken_between(before, after, "sue")
    == if is_promoted { "" } else { "whoever has earned a promotion gets it" }
}

test "every grade that's in use is one of the club's" {
  expect broken_at_close(db => db.careers.put("bo", Career { starting_grade: 4 })) == ""
  expect broken_at_close(db => db.careers.put("bo", Career { starting_grade: 5 }))
    .contains("the club's")
}

test "no name moves to or from a settled grade" {
  // Ann is then an Intermediate.
  var before = sample_state()
  close_april(edit before)
  (position, name, is_allowed) = each(
    (0, "Senior", true),
    (0, "INTERMEDIATE", true),
    (1, "Salon", true),
    (0, "Advanced", false),
    (1, "intermediate", false),
    (3, "Novice", false),
  )
  var after = copy before
  after.ladder.steps[position].name = ladder.GradeName.of(name) else never
  expect broken_between(before, after, "sue")
    == if is_allowed { "" } else { "no name moves to or from a settled grade" }
}
