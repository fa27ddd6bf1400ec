// Starting and reopening a judging, and who copies and checks one that's on paper.
part of state

pub type Medium = screen | paper

// `is_checked` says that the checker has confirmed the marks as they now are.
pub data Paper { copier_id: Text, checker_id: Text? = none, is_checked: Bool = false }
  where checker_id != copier_id and (checker_id is not none or not is_checked)

pub fn State.start_judging(
  edit self,
  tx: saved_state.Tx,
  id: Str,
  meeting: Meeting,
  medium: Medium,
) {
  @meetings.put(id, Meeting { ..meeting, stage: :judging })
  if medium is :paper { @papers.insert(id, Paper { copier_id: tx.user_id }) }
}

pub fn State.reopen(edit self, id: Str, meeting: Meeting) {
  @wipe_marks(id)
  @papers.remove(id)
  @meetings.put(id, Meeting { ..meeting, stage: :entering, round: meeting.round + 1 })
}

pub fn State.name_checker(edit self, meeting_id: Str, paper: Paper, checker_id: Str) {
  @check_is_all_marked(meeting_id)
  if paper.checker_id == checker_id { return }
  @papers.put(meeting_id, Paper { ..paper, checker_id, is_checked: false })
}

pub fn State.confirm_marks(edit self, meeting_id: Str, paper: Paper) {
  @check_is_all_marked(meeting_id)
  @papers.put(meeting_id, Paper { ..paper, is_checked: true })
}

fn State.undo_check(edit self, meeting_id: Str) {
  if @papers.get(meeting_id) is some(paper) and paper.is_checked {
    @papers.put(meeting_id, Paper { ..paper, is_checked: false })
  }
}

fn State.check_is_all_marked(self, meeting_id: Str) {
  if not @is_all_marked(meeting_id) { fail calls.invalid("Every print needs a mark first.") }
}

fn State.is_all_marked(self, meeting_id: Str) -> Bool {
  claim result == every id: Text {
    if entry_in(@prints.row(id)) is some(entry) and entry.meeting_id == meeting_id {
      entry.mark is not none
    }
  }

  @entered_in(meeting_id).all(((_, print)) => print.entry?.mark is not none)
}
