// Every change to the table of prints. Each function refuses what it may not do, in a user's words.
part of state

// Takes a print out of its meeting, untried. One that was never shown leaves no trace.
fn State.drop_entry(edit self, id: Str, take print: Print) {
  if print.showings.is_empty() {
    @prints.remove(id)
  } else {
    @prints.put(id, Print { ..print, entry: none })
  }
}

pub fn State.cancel_meeting(edit self, meeting_id: Str) {
  for id in @prints.all_with_key(it => it.entered_in, meeting_id).keys() {
    if @prints.get(id) is some(print) { @drop_entry(id, print) }
  }

  @meetings.remove(meeting_id)
}
