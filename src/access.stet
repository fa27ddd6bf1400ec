// Who may see and do what. Queries and mutations get their rows from these functions, and don't
// test the user themselves. What's only for the secretary takes `Staff` instead. state/wall.stet
// and state/shown.stet arrange what these allow.
part of state

// Someone who has been let in, as a member or as a judge. Only this module can make one, so a query
// can't skip the check, or ask as someone else.
pub check Viewer { pub readonly id: Text, is_member: Bool, is_secretary: Bool }

pub fn viewer(user: User) -> Viewer {
  claim succeeds == (user.role > Role.waiting.rank())
  claim if succeeds {
    result.id == user.id
      and result.is_member == (user.role > Role.judge.rank())
      and result.is_secretary == (user.role >= Role.secretary.rank())
  }

  if not roles.is_member(user.role) and not roles.is_judge(user.role) {
    fail calls.forbidden("The secretary hasn't let you in yet.")
  }

  Viewer {
    id: user.id,
    is_member: roles.is_member(user.role),
    is_secretary: roles.is_secretary(user.role),
  }
}

pub fn Viewer.check_is_member(self) {
  if not @is_member { fail calls.forbidden("That's only for the club's members.") }
}

// ## Meetings

// A judge sees only their own.
fn Viewer.may_see(self, meeting: Meeting) -> Bool { @is_member or @judges(meeting) }

fn Viewer.judges(self, meeting: Meeting) -> Bool { not @is_member and meeting.judge_id == @id }

// What someone does in a judging. Only those who have a part see the marks.
pub type Part = judge_on_screen | judge_on_paper | copier | checker

pub fn State.part_in(self, who: Viewer, meeting_id: Str, meeting: Meeting) -> Part? {
  paper = @papers.get(meeting_id)
  if who.judges(meeting) {
    return if paper is none { :judge_on_screen } else { :judge_on_paper }
  }

  if who.is_secretary and paper?.copier_id == who.id { return :copier }
  if who.is_member and paper?.checker_id == who.id { return :checker }
  none
}

// By id, in date order. Those that share a date are in the order that they closed.
pub fn State.meetings_for(self, who: Viewer) -> List<(Text, Meeting)> {
  claim every (_, meeting) in result { who.is_member or meeting.judge_id == who.id }
  claim every i in 1..result.size {
    (earlier, later) = (result[i - 1].1, result[i].1)
    earlier.date < later.date or (earlier.date == later.date and earlier.turn <= later.turn)
  }

  visible = @meetings.all().to_list().filter(((_, meeting)) => who.may_see(meeting))
  visible.sorted_by(((_, meeting)) => (meeting.date, meeting.turn))
}

pub fn State.meeting_for(self, who: Viewer, id: Str) -> Meeting {
  claim succeeds == (@meetings.row(id) is some(it) and (who.is_member or it.judge_id == who.id))
  claim if succeeds { identical(@meetings.row(id), some(result)) }

  if @meetings.get(id) is some(meeting) and who.may_see(meeting) { return meeting }
  fail no_such_meeting()
}

pub fn State.meeting_to_enter(self, who: Viewer, id: Str) -> Meeting {
  who.check_is_member()
  @meeting_for(who, id)
}

pub fn State.meeting_to_mark(self, who: Viewer, id: Str) -> Meeting {
  meeting = @meeting_for(who, id)
  if @part_in(who, id, meeting) is not some(:judge_on_screen | :copier) {
    if @papers.has(id) {
      fail calls.forbidden("Only this meeting's copier can put in its marks.")
    }

    fail calls.forbidden("Only this meeting's judge can mark its prints.")
  }

  meeting.check_is_being_judged()
  meeting
}

pub fn State.meeting_to_copy(self, staff: Staff, tx: saved_state.Tx, id: Str) -> (Meeting, Paper) {
  meeting = @meeting_to_run(staff, id)
  meeting.check_is_being_judged()
  if @papers.get(id) is some(paper) and paper.copier_id == tx.user_id { return (meeting, paper) }
  fail calls.forbidden("Only this meeting's copier can name its checker.")
}

pub fn State.meeting_to_check(self, who: Viewer, id: Str) -> (Meeting, Paper) {
  meeting = @meeting_for(who, id)
  meeting.check_is_being_judged()
  if @part_in(who, id, meeting) == :checker and @papers.get(id) is some(paper) {
    return (meeting, paper)
  }

  fail calls.forbidden("Only this meeting's checker can confirm its marks.")
}

fn Meeting.check_is_being_judged(self) {
  if @stage is not :judging { fail calls.invalid("This meeting isn't being judged now.") }
}

// Secretaries and the checker are told who is copying and checking, and everyone once it has
// closed.
pub fn State.paper_for(self, who: Viewer, id: Str, meeting: Meeting) -> Paper? {
  may_know = meeting.stage is :closed or who.is_secretary or @part_in(who, id, meeting) == :checker
  if may_know { @papers.get(id) } else { none }
}

pub fn State.meeting_to_run(self, _staff: Staff, id: Str) -> Meeting {
  @meetings.get(id) else fail no_such_meeting()
}

fn no_such_meeting() -> calls.CallError {
  calls.not_found("That meeting isn't on your calendar. It may have been canceled.")
}

// ## Prints

// A second try has the same title as the first, so the first one's result would give it away.
fn Viewer.may_know_maker(self, print: Print) -> Bool {
  print.entry is none or print.maker_id == @id
}

// This is for a result. Before the meeting closes, a remark goes with the marks.
fn Viewer.may_read_remark(self, print: Print, judge_id: Str) -> Bool {
  @id == print.maker_id or @id == judge_id
}

// ## Prints that are entered

// All that a viewer may know of a print that's entered, and its id.
data Glimpse { id: Text, title: Text, is_mine: Bool, mark: Mark?, remark: Remark }

fn State.glimpses(self, who: Viewer, meeting_id: Str, meeting: Meeting) -> List<Glimpse> {
  claim identical(result[..], @rows_glimpsed(who, meeting_id, meeting))

  sees_marks = @part_in(who, meeting_id, meeting) is not none
  @entered_in(meeting_id).map(((id, print)) => who.glimpse(sees_marks, id, print))
}

spec fn State.rows_glimpsed(self, who: Viewer, meeting_id: Str, meeting: Meeting) -> [Glimpse] {
  sees_marks = @part_in(who, meeting_id, meeting) is not none
  @rows_entered_in(meeting_id).map(((id, print)) => who.glimpse(sees_marks, id, print))
}

fn Viewer.glimpse(self, sees_marks: Bool, id: Str, print: Print) -> Glimpse {
  claim result.title == print.title and result.is_mine == (print.maker_id == @id)
  claim if result.mark is not none or result.remark != "" { sees_marks }

  entry = if sees_marks { print.entry } else { none }
  Glimpse {
    id,
    title: print.title,
    is_mine: print.maker_id == @id,
    mark: entry?.mark,
    remark: entry?.remark else "",
  }
}

// The sheet is handed around, so it has no more than this, whoever prints it.
fn title_only(id: Str, print: Print) -> Glimpse {
  Glimpse { id, title: print.title, is_mine: false, mark: none, remark: "" }
}

// ## A member's prints

// The viewer's own prints, by id, in the order of their titles.
pub fn State.own_prints(self, who: Viewer) -> List<(Text, Print)> {
  claim every (_, print) in result {
    if print.may_try_again(result.map(((_, it)) => it)) { @title_has_a_try(who.id, print.title) }
  }

  own = by_title(@known_prints(who, who.id))
  proof own_list_shows_the_tries(self, who, own)
  own
}

// A secretary has no more say in someone else's print than any member has.
fn State.print_to_correct(self, who: Viewer, id: Str) -> Print {
  who.check_is_member()
  if @prints.get(id) is some(print) and print.maker_id == who.id { return print }
  fail calls.not_found("That print isn't one of yours. It may have been withdrawn.")
}

// A member's prints in the order of their titles, apart from any whose maker the viewer mustn't
// know. Only the maker gets their ids and remarks.
pub fn State.prints_on_record(self, who: Viewer, member_id: Str) -> List<(Text?, Print)> {
  claim if succeeds {
    every (id, print) in result {
      (id is none and print.entry is none) or print.maker_id == who.id
    }
  }

  who.check_is_member()
  if not @names.has(member_id) { fail calls.not_found("There's no such member.") }
  by_title(@known_prints(who, member_id))
    .map(((id, print)) => (if member_id == who.id { some(id) } else { none }, print))
}

// A member's prints, by id, as far as the viewer may know them.
fn State.known_prints(self, who: Viewer, member_id: Str) -> List<(Text, Print)> {
  claim identical(result[..], @rows_known_to(who, member_id))

  rows = @made_by(member_id).filter(((_, print)) => who.may_know_maker(print))
  proof same_rows(
    rows,
    @prints.entries(),
    print => print.maker_id == member_id and who.may_know_maker(print),
  )
  rows.map(((id, print)) => (id, who.known(print)))
}

spec fn State.rows_known_to(self, who: Viewer, member_id: Str) -> [(Text, Print)] {
  @prints.entries()
    .filter(((_, print)) => print.maker_id == member_id and who.may_know_maker(print))
    .map(((id, print)) => (id, who.known(print)))
}

// Not even its maker gets a mark or a remark before the meeting closes.
fn Viewer.known(self, print: Print) -> Print {
  unmarked = Print {
    ..print,
    entry: print.entry.map(entry => Entry { meeting_id: entry.meeting_id }),
  }

  if print.maker_id == @id { unmarked } else { unmarked.without_remarks() }
}
