// A small club for scenes to use. A helper's name says what it does with a call:
// - `close` sends it, and the test fails if it's refused.
// - `try_close` sends it, and returns the refusal, or "" if there's none.
// - `closing` only makes it, for a test to send later or as someone else.
// Each is made as a screen that's up to date would make it, and Sue sends a Club's.
import calls { Edit, Seen }
import time { Date }
import server/scenarios { anonymous, checkpoint, move_clock, TestClient }
import ../share/awards { Mark }
import ./account { signed_in }
import ./careers
import ./entries
import ./grades
import ./guests { GuestName }
import ./judging { Place, Unmarked }
import ./meetings { Heading }
import ./night { Medium }
import ./paper { Copied }
import ./people { id_of, invited }
import ./planning { Plan }
import ./results
import ./roles { Role }
import ./standings

pub data Someone { client: TestClient, id: Text }

// Sue is the secretary, Ann and Bo are members, and Jo and Kit are judges.
pub data Club { sue: Someone, ann: Someone, bo: Someone, jo: Someone, kit: Someone }

pub fn someone(name: Str, role: Role = :member) -> Someone {
  (client, id) = invited(name, role)
  Someone { client, id }
}

pub fn secretary() -> Someone {
  client = signed_in("admin")
  Someone { id: id_of(client, "admin"), client }
}

pub fn new_club() -> Club {
  Club {
    sue: secretary(),
    ann: someone("Ann"),
    bo: someone("Bo"),
    jo: someone("Jo", :judge),
    kit: someone("Kit", :judge),
  }
}

pub fn Someone.send<T: Owned>(self, call: calls.ExportCall<T>) -> T { @client.send(call) }

// Returns what they're told when a call is refused, or "" if it isn't.
pub fn Someone.refusal<T: Owned>(self, call: calls.ExportCall<T>) -> Text {
  _ = @client.send(call) catch e { return e.message }
  ""
}

// A scene starts on 2027-03-01.
pub fn in_2027(month: Int, day: Int = 10) -> Date {
  Date.of(2027, month, day) else panic("no such date")
}

// Sets the clock to that long after the date begins in UTC. A session lasts 30 days, so everyone
// signs in again.
pub fn Club.skip_to(edit self, date: Date, time_of_day: Duration = 9h) {
  move_clock(
    date.start_of_day() + time_of_day - (Moment.epoch() + Duration.from_ms(checkpoint().at))
  )
  @sue.client = signed_in("admin")
  @ann.client = signed_in("Ann")
  @bo.client = signed_in("Bo")
  @jo.client = signed_in("Jo")
  @kit.client = signed_in("Kit")
}

// A guest can't sign in, so their client is a stranger's.
pub fn Club.add_guest(self, name: GuestName) -> Someone {
  Someone { client: anonymous(), id: @sue.send(Server.guests.add(name)) }
}

// Plans a meeting on the tenth of that month, and returns its id.
pub fn Club.plan(self, month: Int, judge: Someone) -> Text { @plan_on(in_2027(month), judge) }

pub fn Club.plan_on(self, date: Date, judge: Someone) -> Text {
  @sue.send(Server.planning.schedule(Plan { date, judge_id: judge.id }))
}

pub fn Club.seen(self, meeting_id: Str) -> Seen<Heading> {
  Seen.of(@sue.send(Server.meetings.one(meeting_id)).heading)
}

pub fn Someone.setting_starting_grade(
  self,
  member_id: Str,
  from: Int,
  to: Int,
) -> calls.ExportCall<Int> {
  offered = Seen.of(@send(Server.grades.all()).names())
  Server.grades.set_starting_grade(member_id, offered, Edit.of(from, to))
}

pub fn Someone.enter(self, meeting_id: Str, titles: [entries.Title]) {
  for title in titles { @send(Server.entries.enter(meeting_id, title)) }
}

// The id of a print of their own that's on their page, or entered in any meeting.
pub fn Someone.print_id(self, title: Str) -> Text {
  outings = @send(Server.careers.of_member(@id)).outings
  if outings.first_where(it => it.title == title)?.print_id is some(id) { return id }
  entered = @send(Server.meetings.list())
    .flat_map(meeting => @send(Server.entries.mine(meeting.heading.id)).entered)
  copy (entered.first_where(it => it.title == title) else panic("they have no such print")).id
}

pub fn Someone.try_correct(self, was: entries.Title, title: entries.Title) -> Text {
  @refusal(Server.entries.correct_title(@print_id(was), Edit.of(was, title)))
}

pub fn Club.start(self, meeting_id: Str) {
  @sue.send(Server.night.start_judging(@seen(meeting_id), :screen))
}

pub fn Someone.start_on_paper(self, meeting_id: Str) {
  seen = Seen.of(@send(Server.meetings.one(meeting_id)).heading)
  @send(Server.night.start_judging(seen, :paper))
}

pub fn Club.reopen(self, meeting_id: Str) { @sue.send(Server.night.reopen(@seen(meeting_id))) }

pub fn Club.closing(self, meeting_id: Str) -> calls.ExportCall<()> {
  Server.night.close(@seen(meeting_id))
}

pub fn Club.close(self, meeting_id: Str) { @sue.send(@closing(meeting_id)) }

pub fn Club.try_close(self, meeting_id: Str) -> Text { @sue.refusal(@closing(meeting_id)) }

pub fn Someone.place_of(self, meeting_id: Str, title: Str) -> Place {
  wall = @send(Server.judging.wall(meeting_id))
  print = wall.first_where(it => it.title == title) else panic("that isn't on the wall")
  Place { meeting_id, round: print.round, number: print.number, title }
}

pub fn Someone.mark(self, meeting_id: Str, title: Str, given: Mark) {
  @send(Server.judging.mark(@place_of(meeting_id, title), given))
}

// The marks that they can see, in the order of the wall.
pub fn Someone.marks(self, meeting_id: Str) -> List<Mark?> {
  @send(Server.judging.wall(meeting_id)).map(print => print.mark)
}

// What they'd be asked about, if they pressed for the rest now.
pub fn Someone.unmarked(self, meeting_id: Str) -> Seen<Unmarked> {
  wall = @send(Server.judging.wall(meeting_id))
  numbers = wall.filter(print => print.mark is none).map(print => print.number)
  Seen.of(Unmarked { meeting_id, round: wall[0].round, numbers })
}

pub fn Someone.try_name_checker(self, meeting_id: Str, checker: Someone) -> Text {
  round = @send(Server.meetings.one(meeting_id)).heading.round
  @refusal(Server.paper.name_checker(meeting_id, round, checker.id))
}

// The marks that their screen would show now.
pub fn Someone.copied(self, meeting_id: Str) -> Seen<Copied> {
  round = @send(Server.meetings.one(meeting_id)).heading.round
  Seen.of(Copied { meeting_id, round, marks: @marks(meeting_id) })
}

pub fn Someone.try_confirm(self, meeting_id: Str) -> Text {
  @refusal(Server.paper.confirm(@copied(meeting_id)))
}

pub type Marks = [(entries.Title, Mark)]

pub fn Someone.mark_all(self, meeting_id: Str, marks: Marks) {
  for (title, given) in marks { @mark(meeting_id, title, given) }
}

// Takes a meeting whose prints have been entered from the start of its judging to its close.
pub fn Club.judge(self, meeting_id: Str, judge: Someone, marks: Marks) {
  @start(meeting_id)
  judge.mark_all(meeting_id, marks)
  @close(meeting_id)
}

// The same on paper, where Sue copies the marks and Bo checks them.
pub fn Club.judge_on_paper(self, meeting_id: Str, marks: Marks) {
  @sue.start_on_paper(meeting_id)
  @sue.mark_all(meeting_id, marks)
  expect @sue.try_name_checker(meeting_id, @bo) == "" and @bo.try_confirm(meeting_id) == ""
  @close(meeting_id)
}

// Holds a whole meeting at which one member shows these prints, and returns its id.
pub fn Club.hold(
  self,
  month: Int,
  judge: Someone,
  maker: Someone,
  marks: Marks,
  medium: Medium = :screen,
) -> Text {
  id = @plan(month, judge)
  maker.enter(id, marks.map(((title, _)) => title))
  if medium is :paper { @judge_on_paper(id, marks) } else { @judge(id, judge, marks) }
  id
}

// Jo is judging these prints of Ann's and Bo's on screen. Returns the meeting's id.
pub fn Club.march_under_way(self, anns: [entries.Title], bos: [entries.Title] = []) -> Text {
  march = @plan(3, @jo)
  @ann.enter(march, anns)
  @bo.enter(march, bos)
  @start(march)
  march
}

// Their grade, their points in it, and the judges who gave those.
pub fn Someone.score(self) -> (Text, Int, List<Text>) {
  standing = @send(Server.standings.mine())
  (standing.grade_name, standing.points, standing.judges)
}

// A meeting's results as they see them, such as "Owl, Ann, gold", or with a remark "Owl, Ann, gold:
// Sharp."
pub fn Someone.placings(self, meeting_id: Str) -> List<Text> {
  @send(Server.results.of_meeting(meeting_id)).placings.map(it => {
    line: Text = "{it.title}, {it.maker?.name else "unnamed"}, {it.award.name}"
    if it.remark == "" { line } else { "{line}: {it.remark}" }
  })
}
