// A small club, and the means to break a rule of `State.rules` in it on purpose. The mutations
// never do, so nothing else would notice if a rule were weakened or removed. Each file of rules in
// state/ has its tests beside it.
import ../share/awards { Award, Mark }

fn meeting_on(date: Str, judge_id: Str, stage: Stage) -> Meeting {
  day = Date.parse(date) else panic("not a date")
  Meeting { date: day, theme: "", judge_id: judge_id, prints_each: 3, stage }
}

fn anns(title: prints.Title, showings: List<Showing> = [], entry: Entry? = none) -> Print {
  Print { maker_id: "ann", title, showings, entry }
}

fn in_march(award: Award) -> Showing {
  Showing { meeting_id: "march", judge_id: "jo", grade: 0, award }
}

const in_april = Showing { meeting_id: "april", judge_id: "kit", grade: 0, award: :gold }
const in_may = Entry { meeting_id: "may" }

const april_night: Moment = time.parse("2027-04-14T20:00:00Z") else panic("not a time")

// May 12 is over everywhere by then.
const after_may: Moment = time.parse("2027-05-13T12:00:00Z") else panic("not a time")

// March has closed, Kit is judging April, and May is taking entries. Ann has two golds from Jo, and
// Kit has marked a third.
fn sample_state() -> State {
  var db = State {}
  db.meetings.put("march", meeting_on("2027-03-10", "jo", :closed))
  db.meetings.put("april", meeting_on("2027-04-14", "kit", :judging))
  db.meetings.put("may", meeting_on("2027-05-12", "jo", :entering))
  db.prints.put("owl", anns("Owl", [in_march(:gold)]))
  db.prints.put("fox", anns("Fox", [in_march(:gold)]))
  db.prints.put("fog", anns("Fog", [in_march(:nothing)]))
  db.prints.put("pier", anns("Pier", entry: Entry { meeting_id: "april", mark: :gold }))
  db.prints.put("barn", anns("Barn", entry: in_may))
  db
}

// Returns the name of the rule that this edit breaks, or "" if it breaks none.
fn broken_rule(user_id: Str, make_edit: fn(edit State)) -> Text {
  before = sample_state()
  var after = copy before
  make_edit(edit after)
  broken_between(before, after, user_id)
}

fn broken_between(before: State, after: State, user_id: Str, now: Moment = april_night) -> Text {
  role: Role = match user_id {
    "sue" | "tom" => :secretary
    "jo" | "kit" => :judge
    else => :member
  }

  var tx = saved_state.fake_tx(user_id, now, role.rank())
  saved_state.run_rules(before, after, edit tx)
  tx.broken_rule.map(rule => "{rule.text()}") else ""
}

fn set_stage(edit db: State, id: Str, stage: Stage) {
  _ = db.meetings.update(id, meeting => { meeting.stage = stage })
}

fn promote(edit db: State, member_id: Str, times: Size = 1) {
  promotion = Promotion { date: time.date(april_night), meeting_id: "april" }
  db.careers.put(member_id, Career { promotions: List.filled(times, promotion) })
}

// The third gold earns Ann her promotion.
fn close_april(edit db: State, showing: Showing = in_april) {
  set_stage(edit db, "april", :closed)
  db.prints.put("pier", anns("Pier", [showing]))
  promote(edit db, "ann")
}

fn reopen_april(edit db: State) {
  set_stage(edit db, "april", :entering)
  _ = db.meetings.update("april", meeting => { meeting.round += 1 })
  mark(edit db, "pier", none)
}

fn mark(edit db: State, id: Str, given: Mark?) {
  _ = db.prints.update(id, print => {
    print.entry = print.entry.map(entry => Entry { ..entry, mark: given })
  })
}

test "only the secretary sets someone else's name" {
  expect broken_rule(each("ann", "sue"), db => db.names.put("ann", "Ann")) == ""
  expect broken_rule("bo", db => db.names.put("ann", "Ann")).contains("someone else's name")
}
