// Breaks each rule about meetings on purpose, with the helpers in src/state.tests.

test "only the secretary changes a meeting" {
  june = meeting_on("2027-06-09", "jo", :entering)
  expect broken_rule("sue", db => db.meetings.put("june", june)) == ""
  expect broken_rule(each("ann", "jo"), db => db.meetings.put("june", june)).contains("secretary")
}

test "a meeting is fixed while it's judged, and for good once it closes" {
  expect broken_rule("sue", db => reopen_april(edit db)) == ""
  for id in ["march", "april"] {
    expect broken_rule("sue", db => db.meetings.remove(id)).contains("is fixed")
    new_judge = broken_rule("sue", db => {
      _ = db.meetings.update(id, it => { it.judge_id = "lee" })
    })

    expect new_judge.contains("is fixed")
  }

  expect broken_rule("sue", db => set_stage(edit db, "march", :judging)).contains("is fixed")
  expect broken_rule("sue", db => set_stage(edit db, "may", :closed)).contains("is fixed")
}

test "a meeting gets a new round when it's reopened, and only then" {
  expect broken_rule("sue", db => set_stage(edit db, "april", :entering)).contains("is fixed")
  (id, round) = (each("april", "may"), each(-1, 1))
  renumbered = broken_rule("sue", db => {
    _ = db.meetings.update(id, meeting => { meeting.round = round })
  })

  expect renumbered.contains("is fixed")
}

test "no meeting closes under a date that's still to come" {
  var after = sample_state()
  close_april(edit after)

  // April 14 begins somewhere at 10:00 UTC on the day before.
  expect broken_between(sample_state(), after, "sue", now: april_night - 34h) == ""
  expect broken_between(sample_state(), after, "sue", now: april_night - 34h - 1s)
    .contains("closes under its date")
}

// Returns the rule that's broken if April closes under this date and turn, on March's night.
fn broken_by_closing_as(date: Str, turn: Int) -> Text {
  var after = sample_state()
  close_april(edit after)
  closed = Meeting { ..meeting_on(date, "kit", :closed), turn }
  after.meetings.put("april", closed)
  after.careers.put("ann", Career {
    promotions: [Promotion { date: closed.date, meeting_id: "april" }],
  })

  march_night = time.parse("2027-03-10T20:00:00Z") else panic("not a time")
  broken_between(sample_state(), after, "sue", now: march_night)
}

test "a meeting that closes early takes that day, after any that closed under it before" {
  expect broken_by_closing_as("2027-03-10", 1) == ""
  expect broken_by_closing_as(each("2027-03-09", "2027-03-12"), 1).contains("closes under its date")
  expect broken_by_closing_as("2027-03-10", each(0, -1)).contains("the order that they closed")
}

test "no meeting closes on a day that it isn't anywhere" {
  var db = sample_state()
  day = time.date(april_night + each(-24h, 48h))
  expect db.close_meeting(saved_state.fake_tx("sue", april_night), "april", day) fails e
    and e.message.contains("time zone")
}

test "only closed meetings share a date" {
  var db = sample_state()
  db.meetings.put("extra", Meeting { ..meeting_on("2027-03-10", "jo", :closed), turn: 1 })
  expect db.is_calendar_in_order()
  db.meetings.put("extra", each(meeting_on("2027-03-10", "jo", :closed), Meeting {
    ..meeting_on("2027-03-10", "jo", :entering),
    turn: 1,
  }))

  expect not db.is_calendar_in_order()
}

test "meetings are judged one at a time, in date order" {
  expect broken_rule("sue", db => set_stage(edit db, "may", :judging)).contains("date order")
  extra = meeting_on(each("2027-02-10", "2027-04-01", "2027-05-12"), "jo", :entering)
  expect broken_rule("sue", db => db.meetings.put("extra", extra)).contains("date order")
}

test "a start refuses a saved calendar that's out of order" {
  var db = sample_state()
  expect db.is_calendar_in_order()
  db.meetings.put(
    "extra",
    each(
      meeting_on("2027-04-01", "jo", :entering),
      meeting_on("2027-05-12", "jo", :entering),
      meeting_on("2027-04-20", "jo", :judging),
    ),
  )
  expect not db.is_calendar_in_order()
}

test "no print is left waiting for a meeting that's over" {
  expect broken_rule("sue", db => db.meetings.remove("may")).contains("left waiting")
  expect broken_rule("sue", db => set_stage(edit db, "april", :closed)).contains("left waiting")
}
