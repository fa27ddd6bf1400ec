// Starting and reopening a judging, and who copies and checks one that's on paper.
part of state

pub type Medium = screen | paper

// `is_checked` says that the checker has confirmed the marks as they now are.
pub data Paper { copier_id: Text, checker_id: Text? = none, is_checked: Bool = false }
  where checker_id != copier_id and (checker_id is not none or not is_checked)

pub fn State.start_judging(
  edit self,
  tx: saved_state.Tx,
  id: Str,
  meeting: Meeting,
  medium: Medium,
) {
  @meetings.put(id, Meeting { ..meeting, stage: :judging })
  if medium is :paper { @papers.put(id, Paper { copier_id: tx.user_id }) }
}

pub fn State.reopen(edit self, id: Str, meeting: Meeting) {
  @wipe_marks(id)
  @papers.remove(id)
  @meetings.put(id, Meeting { ..meeting, stage: :entering, round: meeting.round + 1 })
}
