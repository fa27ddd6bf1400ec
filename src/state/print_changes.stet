// Every change to the table of prints. Each function refuses what it may not do, in a user's words.
part of state

pub fn State.enter(edit self, edit tx: saved_state.Tx, meeting_id: Str, title: Title) {
  meeting = @meetings.get(meeting_id) else fail no_such_meeting()
  if meeting.stage is not :entering { fail calls.invalid("Entries for this meeting have closed.") }
  if meeting.judge_id == tx.user_id {
    fail calls.forbidden("You're booked to judge this meeting, so you can't enter it.")
  }

  found = @prints.find(it => it.title, (tx.user_id, prints.title_key(title)))
  if found is some((_, print)) { check_can_try_again(print, meeting_id) }
  if @entries_by(tx.user_id, meeting_id) >= meeting.prints_each {
    fail calls.invalid("You've entered as many prints as this meeting allows.")
  }

  entry = Entry { meeting_id }
  match found {
    some((id, print)) => @prints.put(id, Print { ..print, entry })
    none => @prints.insert(tx.new_id(), Print { maker_id: tx.user_id, title, entry })
  }
}

fn check_can_try_again(print: Print, meeting_id: Str) {
  // The rules would all hold if every second try were refused, so this says when one is accepted.
  claim succeeds == (print.entry is none and prints.has_a_try_left(print.showings))

  reason: Text = if print.is_entered_in(meeting_id) {
    "You've already entered “{print.title}” in this meeting."
  } else if print.entry is not none {
    "“{print.title}” is entered in another meeting."
  } else if prints.has_a_try_left(print.showings) {
    return
  } else if print.showings.any(showing => showing.award is not :nothing) {
    "“{print.title}” has already won an award, so it can't be entered again."
  } else {
    "“{print.title}” has been shown twice, so it can't be entered again."
  }

  fail calls.invalid(reason, field: "title")
}

pub fn State.withdraw(edit self, tx: saved_state.Tx, meeting_id: Str, id: Str) {
  if @stage_of(meeting_id) != :entering {
    fail calls.invalid("The judging has started, so it's too late to withdraw a print.")
  }

  if @prints.get(id) is some(print)
      and print.maker_id == tx.user_id
      and print.is_entered_in(meeting_id) {
    return @drop_entry(id, print)
  }

  fail calls.not_found("That print isn't one of your entries for this meeting.")
}

// Takes a print out of its meeting, untried. One that was never shown leaves no trace.
fn State.drop_entry(edit self, id: Str, take print: Print) {
  if print.showings.is_empty() {
    @prints.remove(id)
  } else {
    @prints.put(id, Print { ..print, entry: none })
  }
}

pub fn State.cancel_meeting(edit self, meeting_id: Str) {
  for id in @prints.all_with_key(it => it.entered_in, meeting_id).keys() {
    if @prints.get(id) is some(print) { @drop_entry(id, print) }
  }

  @meetings.remove(meeting_id)
}

pub fn State.set_mark(edit self, id: Str, given: Mark?) {
  (print, entry) = @entered_print(id)
  @prints.put(id, Print { ..print, entry: Entry { ..entry, mark: given } })
}

// Returns the remark as it's saved.
pub fn State.set_remark(edit self, id: Str, change: calls.Edit<Remark>) -> Remark {
  (print, entry) = @entered_print(id)
  remark = change.over(entry.remark)
  @prints.put(id, Print { ..print, entry: Entry { ..entry, remark } })
  remark
}

fn State.entered_print(self, id: Str) -> (Print, Entry) {
  print = @prints.get(id) else fail calls.not_found()
  (print, print.entry else fail calls.not_found())
}

pub fn State.wipe_marks(edit self, meeting_id: Str) {
  for id in @prints.all_with_key(it => it.entered_in, meeting_id).keys() {
    if @prints.get(id) is some(print) and print.is_entered_in(meeting_id) {
      @prints.put(id, Print { ..print, entry: Entry { meeting_id } })
    }
  }
}
