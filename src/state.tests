// These tests break each rule in `State.rules` on purpose. The mutations never do, so nothing else
// would notice if a rule were weakened or removed.
import ../share/awards { Award, Mark }

fn meeting_on(date: Str, judge_id: Str, stage: Stage) -> Meeting {
  day = Date.parse(date) else panic("not a date")
  Meeting { date: day, theme: "", judge_id: judge_id, prints_each: 3, stage }
}

fn anns(title: prints.Title, showings: List<Showing> = [], entry: Entry? = none) -> Print {
  Print { maker_id: "ann", title, showings, entry }
}

fn in_march(award: Award) -> Showing {
  Showing { meeting_id: "march", judge_id: "jo", grade: 0, award }
}

const in_april = Showing { meeting_id: "april", judge_id: "kit", grade: 0, award: :gold }
const in_may = Entry { meeting_id: "may" }

const april_night: Moment = time.parse("2027-04-14T20:00:00Z") else panic("not a time")

// May 12 is over everywhere by then.
const after_may: Moment = time.parse("2027-05-13T12:00:00Z") else panic("not a time")

// March has closed, Kit is judging April, and May is taking entries. Ann has two golds from Jo, and
// Kit has marked a third.
fn sample_state() -> State {
  var db = State {}
  db.meetings.put("march", meeting_on("2027-03-10", "jo", :closed))
  db.meetings.put("april", meeting_on("2027-04-14", "kit", :judging))
  db.meetings.put("may", meeting_on("2027-05-12", "jo", :entering))
  db.prints.put("owl", anns("Owl", [in_march(:gold)]))
  db.prints.put("fox", anns("Fox", [in_march(:gold)]))
  db.prints.put("fog", anns("Fog", [in_march(:nothing)]))
  db.prints.put("pier", anns("Pier", entry: Entry { meeting_id: "april", mark: :gold }))
  db.prints.put("barn", anns("Barn", entry: in_may))
  db
}

// Returns the name of the rule that this edit breaks, or "" if it breaks none.
fn broken_rule(user_id: Str, make_edit: fn(edit State)) -> Text {
  before = sample_state()
  var after = copy before
  make_edit(edit after)
  broken_between(before, after, user_id)
}

fn broken_between(before: State, after: State, user_id: Str, now: Moment = april_night) -> Text {
  role: Role = match user_id {
    "sue" | "tom" => :secretary
    "jo" | "kit" => :judge
    else => :member
  }

  var tx = saved_state.fake_tx(user_id, now, role.rank())
  saved_state.run_rules(before, after, edit tx)
  tx.broken_rule.map(rule => "{rule.text()}") else ""
}

fn set_stage(edit db: State, id: Str, stage: Stage) {
  _ = db.meetings.update(id, meeting => { meeting.stage = stage })
}

// The third gold earns Ann her promotion.
fn close_april(edit db: State, showing: Showing = in_april) {
  set_stage(edit db, "april", :closed)
  db.prints.put("pier", anns("Pier", [showing]))
  promote(edit db, "ann")
}

fn reopen_april(edit db: State) {
  set_stage(edit db, "april", :entering)
  _ = db.meetings.update("april", meeting => { meeting.round += 1 })
  mark(edit db, "pier", none)
}

fn mark(edit db: State, id: Str, given: Mark?) {
  _ = db.prints.update(id, print => {
    print.entry = print.entry.map(entry => Entry { ..entry, mark: given })
  })
}

test "only the secretary sets someone else's name" {
  expect broken_rule(each("ann", "sue"), db => db.names.put("ann", "Ann")) == ""
  expect broken_rule("bo", db => db.names.put("ann", "Ann")).contains("someone else's name")
}

// ## Guests

test "only the secretary changes a guest" {
  expect broken_rule("sue", db => db.guests.put("pat", "Pat")) == ""
  expect broken_rule(each("ann", "jo"), db => db.guests.put("pat", "Pat")).contains("a guest")
}

test "a guest is never given someone else's name" {
  var before = sample_state()
  before.names.put("ann", "Ann")
  before.guests.put("pat", "Pat Lee")
  var after = copy before
  name: UserName = each("ANN", "pat  lee")
  after.guests.put("max", name)
  expect broken_between(before, after, "sue") == "a guest is never given someone else's name"
}

test "a meeting's judge isn't removed" {
  id = each("jo", "kit", "max")
  var before = sample_state()
  before.guests.put(id, "A Guest")
  expect broken_between(before, sample_state(), "sue")
    == if id == "max" { "" } else { "a meeting's judge isn't removed" }
}

// ## Meetings

test "only the secretary changes a meeting" {
  june = meeting_on("2027-06-09", "jo", :entering)
  expect broken_rule("sue", db => db.meetings.put("june", june)) == ""
  expect broken_rule(each("ann", "jo"), db => db.meetings.put("june", june)).contains("secretary")
}

test "a meeting is fixed while it's judged, and for good once it closes" {
  expect broken_rule("sue", db => reopen_april(edit db)) == ""
  for id in ["march", "april"] {
    expect broken_rule("sue", db => db.meetings.remove(id)).contains("is fixed")
    new_judge = broken_rule("sue", db => {
      _ = db.meetings.update(id, it => { it.judge_id = "lee" })
    })

    expect new_judge.contains("is fixed")
  }

  expect broken_rule("sue", db => set_stage(edit db, "march", :judging)).contains("is fixed")
  expect broken_rule("sue", db => set_stage(edit db, "may", :closed)).contains("is fixed")
}

test "a meeting gets a new round when it's reopened, and only then" {
  expect broken_rule("sue", db => set_stage(edit db, "april", :entering)).contains("is fixed")
  (id, round) = (each("april", "may"), each(-1, 1))
  renumbered = broken_rule("sue", db => {
    _ = db.meetings.update(id, meeting => { meeting.round = round })
  })

  expect renumbered.contains("is fixed")
}

test "no meeting closes under a date that's still to come" {
  var after = sample_state()
  close_april(edit after)

  // April 14 begins somewhere at 10:00 UTC on the day before.
  expect broken_between(sample_state(), after, "sue", now: april_night - 34h) == ""
  expect broken_between(sample_state(), after, "sue", now: april_night - 34h - 1s)
    .contains("closes under its date")
}

// Returns the rule that's broken if April closes under this date and turn, on March's night.
fn broken_by_closing_as(date: Str, turn: Int) -> Text {
  var after = sample_state()
  close_april(edit after)
  closed = Meeting { ..meeting_on(date, "kit", :closed), turn }
  after.meetings.put("april", closed)
  after.careers.put("ann", Career {
    promotions: [Promotion { date: closed.date, meeting_id: "april" }],
  })

  march_night = time.parse("2027-03-10T20:00:00Z") else panic("not a time")
  broken_between(sample_state(), after, "sue", now: march_night)
}

test "a meeting that closes early takes that day, after any that closed under it before" {
  expect broken_by_closing_as("2027-03-10", 1) == ""
  expect broken_by_closing_as(each("2027-03-09", "2027-03-12"), 1).contains("closes under its date")
  expect broken_by_closing_as("2027-03-10", each(0, -1)).contains("the order that they closed")
}

test "no meeting closes on a day that it isn't anywhere" {
  var db = sample_state()
  day = time.date(april_night + each(-24h, 48h))
  expect db.close_meeting(saved_state.fake_tx("sue", april_night), "april", day) fails e
    and e.message.contains("time zone")
}

test "only closed meetings share a date" {
  var db = sample_state()
  db.meetings.put("extra", Meeting { ..meeting_on("2027-03-10", "jo", :closed), turn: 1 })
  expect db.is_calendar_in_order()
  db.meetings.put("extra", each(meeting_on("2027-03-10", "jo", :closed), Meeting {
    ..meeting_on("2027-03-10", "jo", :entering),
    turn: 1,
  }))

  expect not db.is_calendar_in_order()
}

test "meetings are judged one at a time, in date order" {
  expect broken_rule("sue", db => set_stage(edit db, "may", :judging)).contains("date order")
  extra = meeting_on(each("2027-02-10", "2027-04-01", "2027-05-12"), "jo", :entering)
  expect broken_rule("sue", db => db.meetings.put("extra", extra)).contains("date order")
}

test "a start refuses a saved calendar that's out of order" {
  var db = sample_state()
  expect db.is_calendar_in_order()
  db.meetings.put(
    "extra",
    each(
      meeting_on("2027-04-01", "jo", :entering),
      meeting_on("2027-05-12", "jo", :entering),
      meeting_on("2027-04-20", "jo", :judging),
    ),
  )
  expect not db.is_calendar_in_order()
}

test "no print is left waiting for a meeting that's over" {
  expect broken_rule("sue", db => db.meetings.remove("may")).contains("left waiting")
  expect broken_rule("sue", db => set_stage(edit db, "april", :closed)).contains("left waiting")
}

// ## Prints

test "a result never changes" {
  changed = each(anns("Owl", [in_march(:silver)]), anns("Owl"), Print {
    ..anns("Owl", [in_march(:gold)]),
    maker_id: "sue",
  })

  expect broken_rule("sue", db => db.prints.put("owl", changed)) == "a result never changes"
  expect broken_rule("ann", db => db.prints.remove("fog")) == "a result never changes"
}

fn retitle(edit db: State, id: Str, title: prints.Title) {
  _ = db.prints.update(id, print => { print = print.retitled(title) })
}

test "only its maker corrects a title, while they're a member" {
  id = each("owl", "barn")
  expect broken_rule("ann", db => retitle(edit db, id, "Barn owl")) == ""
  expect broken_rule(each("sue", "bo", "jo"), db => retitle(edit db, id, "Barn owl"))
    .contains("its maker corrects")

  var before = sample_state()
  before.prints.put("hare", Print { ..anns("Hair", [in_march(:gold)]), maker_id: "kit" })
  var after = copy before
  retitle(edit after, "hare", "Hare")
  expect broken_between(before, after, "kit").contains("its maker corrects")
}

test "a correction changes nothing else about its print" {
  entered_too = broken_rule("ann", db => {
    db.prints.put("fog", anns("Fog", [in_march(:nothing)], entry: in_may))
    retitle(edit db, "fog", "Mist")
  })

  expect entered_too.contains("and nothing else")
}

test "no title changes while the judge may have it" {
  expect broken_rule("ann", db => retitle(edit db, "pier", "PIER")).contains("judge may have it")
  var after = sample_state()
  retitle(edit after, "barn", "Shed")
  expect broken_between(sample_state(), after, "ann", now: after_may - 1s) == ""
  expect broken_between(sample_state(), after, "ann", now: after_may).contains("judge may have it")
}

test "a correction doesn't give a print the title of another" {
  expect broken_rule("ann", db => retitle(edit db, "owl", "OWL")) == ""
  expect broken_rule("ann", db => retitle(edit db, each("fog", "barn"), "OWL"))
    .contains("a second print")
  both_at_once = broken_rule("ann", db => {
    for id in ["fog", "barn"] { retitle(edit db, id, "Hare") }
  })

  expect both_at_once.contains("a second print")
}

test "a print that has been shown keeps its old titles, and no other is given one" {
  forgetful = anns("Barn owl", [in_march(:gold)])
  expect broken_rule("ann", db => db.prints.put("owl", forgetful)).contains("its old titles")
  made_up = Print { ..anns("Hare", entry: in_may), old_titles: ["Owl"] }
  expect broken_rule("ann", db => db.prints.put("hare", made_up)).contains("its old titles")

  var before = sample_state()
  retitle(edit before, "owl", "Barn owl")
  expect broken_between(before, sample_state(), "ann").contains("its old titles")
  var after = copy before
  if each(true, false) {
    after.prints.put("namesake", anns("Owl", entry: in_may))
  } else {
    retitle(edit after, "fog", "Owl")
  }

  expect broken_between(before, after, "ann").contains("a second print")
}

test "a maker's title is never given to a second print" {
  namesake = anns(each("Owl", " OWL", "Fog"), entry: in_may)
  expect broken_rule("ann", db => db.prints.put("namesake", namesake)).contains("a second print")
  expect broken_rule("bo", db => db.prints.put("namesake", Print { ..namesake, maker_id: "bo" }))
    == ""
  both_at_once = broken_rule("ann", db => {
    for id in ["hare", "namesake"] { db.prints.put(id, anns("Hare", entry: in_may)) }
  })

  expect both_at_once.contains("a second print")
}

test "a start accepts two titles that an earlier build told apart" {
  namesake = anns("Owl\u{200b}", [in_march(:silver)])
  expect not sample_state().prints.has_conflict("namesake", namesake)
}

// However title_key changes, the rows that it comes to call one picture must load, and share its
// tries.
test "saved rows with one title are all loaded, and have two tries between them" (
  pasts: List<Award>,
) {
  var db = sample_state()
  for i, award in pasts {
    row = anns("Heron", [in_march(award)])
    expect not db.prints.has_conflict("heron {i}", row)
    db.prints.put("heron {i}", row)
  }

  var tx = saved_state.fake_tx("ann", Moment.epoch(), Role.member.rank())
  is_accepted = {
    db.enter(edit tx, "may", "Heron")
    true
  } catch _ {
    false
  }

  expect is_accepted == (pasts.size < 2 and pasts.all(award => award is :nothing))
}

test "a result is the judge's mark, in the grade held that night" {
  expect broken_rule("sue", db => close_april(edit db)) == ""
  wrong = each(
    Showing { ..in_april, award: :silver },
    Showing { ..in_april, judge_id: "jo" },
    Showing { ..in_april, grade: 1 },
    Showing { ..in_april, meeting_id: "may" },
    Showing { ..in_april, remark: "The secretary's words." },
  )
  expect broken_rule("sue", db => close_april(edit db, wrong)).contains("the judge's mark")
  too_soon = anns("Pier", [in_april])
  expect broken_rule("sue", db => db.prints.put("pier", too_soon)).contains("the judge's mark")
  made_up = anns("Hare", [in_april])
  expect broken_rule("ann", db => db.prints.put("hare", made_up)).contains("the judge's mark")
}

test "only its maker enters a print, before the judging" {
  hare = anns("Hare", entry: in_may)
  expect broken_rule("ann", db => db.prints.put("hare", hare)) == ""
  expect broken_rule(each("bo", "sue"), db => db.prints.put("hare", hare)).contains("maker enters")

  entry = each(
    Entry { meeting_id: "march" },
    Entry { meeting_id: "april" },
    Entry { meeting_id: "nowhere" },
    Entry { meeting_id: "may", mark: :gold },
    Entry { meeting_id: "may", remark: "The maker's words." },
  )
  expect broken_rule("ann", db => db.prints.put("hare", anns("Hare", entry: entry)))
    .contains("maker enters")
}

test "only its maker withdraws a print, before the judging" {
  expect broken_rule("ann", db => db.prints.remove("barn")) == ""
  expect broken_rule("sue", db => db.prints.remove("barn")).contains("maker withdraws")
  expect broken_rule("ann", db => db.prints.remove("pier")).contains("maker withdraws")
  loses_a_gold = broken_rule("sue", db => {
    set_stage(edit db, "april", :closed)
    db.prints.remove("pier")
  })

  expect loses_a_gold.contains("maker withdraws")
}

test "a past meeting keeps the prints that it had on the night" {
  before = sample_state()
  var after = copy before
  if each(true, false) {
    after.prints.remove("barn")
  } else {
    after.prints.put("hare", anns("Hare", entry: in_may))
  }

  expect broken_between(before, after, "ann", now: after_may - 1s) == ""
  expect broken_between(before, after, "ann", now: after_may).contains("on the night")
}

test "only the judge marks a print, during the judging" {
  expect broken_rule("kit", db => mark(edit db, "pier", :silver)) == ""
  expect broken_rule(
    each("jo", "ann", "sue"),
    db => mark(edit db, "pier", each(some(Mark.silver), none)),
  ).contains("only the judge")
  expect broken_rule("jo", db => mark(edit db, "barn", :gold)).contains("only the judge")
}

test "no mark or remark outlasts a reopening" {
  left = each(
    Entry { meeting_id: "april", mark: :gold },
    Entry { meeting_id: "april", remark: "Sharp." },
  )
  var before = sample_state()
  before.prints.put("pier", anns("Pier", entry: left))
  var after = copy before
  reopen_april(edit after)
  after.prints.put("pier", anns("Pier", entry: left))
  expect broken_between(before, after, "sue").contains("outlasts a reopening")
}

test "nobody judges their own print" {
  expect is_not_self_judged(anns("Owl", [in_march(:gold)]))
  expect not is_not_self_judged(Print { ..anns("Owl", [in_march(:gold)]), maker_id: "jo" })
}

test "a start refuses a saved print that's stranded, or is before its own maker as judge" {
  var db = sample_state()
  expect db.are_prints_sound()
  db.prints.put(
    "hare",
    each(
      anns("Hare", entry: Entry { meeting_id: "march" }),
      anns("Hare", entry: Entry { meeting_id: "nowhere" }),
      Print { ..anns("Hare", entry: in_may), maker_id: "jo" },
      Print { ..anns("Hare", [in_march(:gold)]), maker_id: "jo" },
    ),
  )
  expect not db.are_prints_sound()
}

// ## Paper

const sues_copy = Paper { copier_id: "sue" }
const bo_asked = Paper { copier_id: "sue", checker_id: "bo" }
const bo_checked = Paper { copier_id: "sue", checker_id: "bo", is_checked: true }

// The same as `broken_rule`, if April is being judged on paper.
fn broken_on_paper(paper: Paper, user_id: Str, make_edit: fn(edit State)) -> Text {
  var before = sample_state()
  before.papers.put("april", paper)
  var after = copy before
  make_edit(edit after)
  broken_between(before, after, user_id)
}

test "whoever starts on paper is the copier, until a reopening" {
  var before = sample_state()
  reopen_april(edit before)
  var after = copy before
  set_stage(edit after, "april", :judging)
  paper = each(sues_copy, bo_asked, bo_checked, Paper { copier_id: "tom" })
  after.papers.put("april", paper)
  expect broken_between(before, after, "sue").contains("is the copier") == (paper != sues_copy)

  for id in ["march", "april", "may"] {
    expect broken_rule("sue", db => db.papers.put(id, sues_copy)).contains("is the copier")
  }

  expect broken_on_paper(sues_copy, "sue", db => db.papers.remove("april"))
    .contains("is the copier")
  expect broken_on_paper(sues_copy, "tom", db => db.papers.put("april", Paper { copier_id: "tom" }))
    .contains("is the copier")
}

test "a guest judges on paper" {
  var before = sample_state()
  reopen_april(edit before)
  before.guests.put("kit", "Kit")
  var after = copy before
  set_stage(edit after, "april", :judging)
  expect broken_between(before, after, "sue") == "a guest judges on paper"
  after.papers.put("april", sues_copy)
  expect broken_between(before, after, "sue") == ""
}

test "no copier, checker or check outlasts a reopening" {
  expect broken_on_paper(bo_checked, "tom", db => reopen_april(edit db)).contains("outlasts")
}

test "on paper only the copier marks, while they're a secretary, and nobody remarks" {
  expect broken_on_paper(bo_asked, "sue", db => mark(edit db, "pier", :silver)) == ""
  expect broken_on_paper(bo_asked, each("kit", "tom", "bo"), db => mark(edit db, "pier", :silver))
    .contains("its copier")
  expect broken_on_paper(Paper { copier_id: "ann" }, "ann", db => mark(edit db, "pier", :silver))
    .contains("its copier")
  remarked = anns("Pier", entry: Entry { meeting_id: "april", mark: :gold, remark: "Sharp." })
  expect broken_on_paper(bo_asked, "sue", db => db.prints.put("pier", remarked))
    .contains("its copier")
}

test "only the copier names a checker, of a full copy" {
  ann_asked = Paper { ..bo_asked, checker_id: "ann" }
  was = each(sues_copy, bo_checked)
  expect broken_on_paper(was, "sue", db => db.papers.put("april", ann_asked)) == ""
  expect broken_on_paper(was, each("tom", "ann"), db => db.papers.put("april", ann_asked))
    .contains("names a checker")
  with_the_check = Paper { ..ann_asked, is_checked: true }
  expect broken_on_paper(was, "sue", db => db.papers.put("april", with_the_check))
    .contains("names a checker")
  too_soon = broken_on_paper(was, "sue", db => {
    mark(edit db, "pier", none)
    db.papers.put("april", ann_asked)
  })

  expect too_soon.contains("names a checker")
}

test "only the checker confirms, a full copy" {
  expect broken_on_paper(bo_asked, "bo", db => db.papers.put("april", bo_checked)) == ""
  expect broken_on_paper(
    bo_asked,
    each("sue", "tom", "kit"),
    db => db.papers.put("april", bo_checked),
  ).contains("checker confirms")

  // Jo is no longer a member, and Bo's copy lacks a mark.
  (checker_id, given) = each(("jo", some(Mark.gold)), ("bo", none))
  var before = sample_state()
  mark(edit before, "pier", given)
  before.papers.put("april", Paper { ..bo_asked, checker_id })
  var after = copy before
  after.papers.put("april", Paper { ..bo_checked, checker_id })
  expect broken_between(before, after, checker_id).contains("checker confirms")
}

test "any change to a mark undoes the check" {
  given = each(some(Mark.silver), none)
  expect broken_on_paper(bo_checked, "sue", db => mark(edit db, "pier", given))
    .contains("undoes the check")
}

test "a meeting on paper closes only once it's checked" {
  expect broken_on_paper(bo_checked, "tom", db => close_april(edit db)) == ""
  expect broken_on_paper(each(sues_copy, bo_asked), "sue", db => close_april(edit db))
    .contains("once it's checked")
}

// ## Grades

fn promote(edit db: State, member_id: Str, times: Size = 1) {
  promotion = Promotion { date: time.date(april_night), meeting_id: "april" }
  db.careers.put(member_id, Career { promotions: List.filled(times, promotion) })
}

// The same as `broken_rule`, for an edit that the secretary makes as April closes.
fn broken_at_close(make_edit: fn(edit State)) -> Text {
  broken_rule("sue", db => {
    close_april(edit db)
    make_edit(edit db)
  })
}

test "only the secretary changes grades, and not during the judging" {
  expect broken_rule("ann", db => promote(edit db, "ann")) == "only the secretary changes grades"
  expect broken_rule("ann", db => { db.ladder.steps[0].points = 1 }).contains("only the secretary")
  expect broken_rule("sue", db => { db.ladder.steps[0].points = 1 }).contains("during the judging")
  started_higher = Career { starting_grade: 1 }
  expect broken_rule("sue", db => db.careers.put("bo", started_higher))
    .contains("during the judging")
}

fn change_a_grade(edit db: State, is_target: Bool) {
  if is_target {
    db.ladder.steps[3].points = 1
  } else {
    db.careers.put("bo", Career { starting_grade: 1 })
  }
}

test "no grade changes while a past meeting awaits its judging" {
  var before = sample_state()
  close_april(edit before)
  var after = copy before
  change_a_grade(edit after, is_target: each(true, false))
  expect broken_between(before, after, "sue", now: after_may - 1s) == ""
  expect broken_between(before, after, "sue", now: after_may).contains("awaits its judging")
}

test "closing an earlier meeting promotes even then, but can't change a grade in any other way" {
  before = sample_state()
  var after = copy before
  close_april(edit after)
  expect broken_between(before, after, "sue", now: after_may) == ""
  change_a_grade(edit after, is_target: each(true, false))
  expect broken_between(before, after, "sue", now: after_may).contains("awaits its judging")
}

test "a promotion has the date of its meeting" {
  misdated = Promotion { date: time.date(after_may), meeting_id: "april" }
  expect broken_at_close(db => db.careers.put("ann", Career { promotions: [misdated] }))
    .contains("the date of its meeting")
}

test "a promotion is earned, and is never taken back" {
  expect broken_at_close(db => promote(edit db, "ann")) == ""
  expect broken_at_close(db => promote(edit db, "ann", times: 2)).contains("is earned")
  expect broken_at_close(db => promote(edit db, "bo")).contains("is earned")

  expect broken_at_close(db => db.careers.put("bo", Career { starting_grade: 2 })) == ""
  expect broken_at_close(db => db.careers.put("ann", Career { starting_grade: 2 }))
    .contains("is earned")

  var promoted = sample_state()
  promote(edit promoted, "ann")
  expect not has_moved_fairly(promoted, sample_state(), "ann")
}

test "whoever has earned a promotion gets it, at a meeting or when a target is lowered" {
  expect broken_at_close(db => db.careers.remove("ann")).contains("gets it")

  // With 7 points to get, Ann stays a Novice as April closes.
  var before = sample_state()
  before.ladder.steps[0].points = 7
  before.close_meeting(saved_state.fake_tx("sue", april_night), "april", time.date(april_night))
  is_promoted = each(true, false)
  var after = copy before
  after.ladder.steps[0].points = 6
  if is_promoted { promote(edit after, "ann") }
  expect broken_between(before, after, "sue")
    == if is_promoted { "" } else { "whoever has earned a promotion gets it" }
}

test "every grade that's in use is one of the club's" {
  expect broken_at_close(db => db.careers.put("bo", Career { starting_grade: 4 })) == ""
  expect broken_at_close(db => db.careers.put("bo", Career { starting_grade: 5 }))
    .contains("the club's")
}

test "no name moves to or from a settled grade" {
  // Ann is then an Intermediate.
  var before = sample_state()
  close_april(edit before)
  (position, name, is_allowed) = each(
    (0, "Senior", true),
    (0, "INTERMEDIATE", true),
    (1, "Salon", true),
    (0, "Advanced", false),
    (1, "intermediate", false),
    (3, "Novice", false),
  )
  var after = copy before
  after.ladder.steps[position].name = ladder.GradeName.of(name) else never
  expect broken_between(before, after, "sue")
    == if is_allowed { "" } else { "no name moves to or from a settled grade" }
}
