// Who may see and do what. Queries and mutations get their rows from these functions, and don't
// test the user themselves. What's only for the secretary takes `Staff` instead.
part of state

// Someone who has been let in, as a member or as a judge. Only this module can make one, so a query
// can't skip the check, or ask as someone else.
pub check Viewer { pub readonly id: Text, is_member: Bool }

pub fn viewer(user: User) -> Viewer {
  if not roles.is_member(user.role) and not roles.is_judge(user.role) {
    fail calls.forbidden("The secretary hasn't let you in yet.")
  }

  Viewer { id: user.id, is_member: roles.is_member(user.role) }
}

// ## Meetings

// A judge sees only their own.
fn Viewer.may_see(self, meeting: Meeting) -> Bool { @is_member or meeting.judge_id == @id }

// By id, in date order.
pub fn State.meetings_for(self, who: Viewer) -> List<(Text, Meeting)> {
  visible = @meetings.all().to_list().filter(((_, meeting)) => who.may_see(meeting))
  visible.sorted_by(((_, meeting)) => meeting.date)
}

pub fn State.meeting_for(self, who: Viewer, id: Str) -> Meeting {
  if @meetings.get(id) is some(meeting) and who.may_see(meeting) { return meeting }
  fail no_such_meeting()
}

pub fn State.meeting_to_enter(self, who: Viewer, id: Str) -> Meeting {
  if not who.is_member { fail calls.forbidden("Only members enter prints.") }
  @meeting_for(who, id)
}

pub fn State.meeting_to_run(self, _staff: Staff, id: Str) -> Meeting {
  @meetings.get(id) else fail no_such_meeting()
}

fn no_such_meeting() -> calls.CallError {
  calls.not_found("That meeting isn't on your calendar. It may have been canceled.")
}

// ## Prints

// The viewer's own prints, by id, in the order of their titles.
pub fn State.own_prints(self, who: Viewer) -> List<(Text, Print)> {
  by_title(@prints.all_with_key(it => it.maker, who.id).to_list())
}

fn by_title(rows: [(Text, Print)]) -> List<(Text, Print)> {
  rows.sorted_by(((_, print)) => text_order.sort_key(print.title))
}
