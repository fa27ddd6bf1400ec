// Entering a print in a meeting, and withdrawing it.
part of state

// Its prints have been shown by then, though their marks may still be on paper.
pub fn Meeting.check_not_overdue(self, tx: saved_state.Tx, day: Date) {
  claim fails == (@stage is :entering and (@date < day or @date < earliest_date(tx.now)))

  if @stage is :entering and @date < first_date_not_past(day, tx.now) {
    fail calls.invalid("That meeting's date has passed, so its entries can't change.")
  }
}

pub fn State.enter(edit self, edit tx: saved_state.Tx, meeting_id: Str, title: Title) {
  // The rules would all hold if every entry were refused, so this says when one is accepted.
  claim succeeds == (old self).takes_entry(tx.user_id, meeting_id, title)

  // The entry goes on the row that has the print's past, if there is one.
  claim if succeeds {
    every id: Text {
      if (old @prints).row(id) is some(print) and print.is_titled(tx.user_id, title) {
        @prints.row(id) == Print { ..print, entry: Entry { meeting_id } }
      }
    }
  }

  claim if succeeds {
    any id: Text {
      @prints.row(id) is some(print)
        and print.is_titled(tx.user_id, title)
        and print.is_entered_in(meeting_id)
    }
  }

  meeting = @meetings.get(meeting_id) else fail no_such_meeting()
  if meeting.stage is not :entering { fail calls.invalid("Entries for this meeting have closed.") }
  if meeting.judge_id == tx.user_id {
    fail calls.forbidden("You're booked to judge this meeting, so you can't enter it.")
  }

  found = @print_to_enter(tx.user_id, meeting_id, title)
  if @entries_by(tx.user_id, meeting_id) >= meeting.prints_each {
    fail calls.invalid("You've entered as many prints as this meeting allows.")
  }

  entry = Entry { meeting_id }
  match found {
    some((id, print)) => @prints.put(id, Print { ..print, entry })
    none => @prints.insert(tx.new_id(), Print { maker_id: tx.user_id, title, entry })
  }
}

// The print that has this title and a try left, or none if the title is a new one.
fn State.print_to_enter(self, member_id: Str, meeting_id: Str, title: Title) -> (Text, Print)? {
  claim succeeds == @title_has_a_try(member_id, title)
  claim if succeeds {
    (result is none) == @rows_titled(member_id, title).is_empty()
  }

  claim if succeeds and result is some((id, print)) {
    identical(@prints.row(id), some(print))
      and print.is_titled(member_id, title)
      and print.entry is none
      and prints.has_a_try_left(print.showings)
      and every other: Text {
        if @prints.row(other) is some(it) and it.is_titled(member_id, title) { other == id }
      }
  }

  check_can_be_seen(title)
  (id, print) = try @print_titled(member_id, title)
  check_can_try_again(print, title, meeting_id)
  if @has_namesake(print) {
    fail calls.invalid(
      "“{title}” has had its two tries, so it can't be entered again.",
      field: "title",
    )
  }

  proof has_a_try_if_alone(self, id, print, title)
  (id, print)
}

spec fn State.takes_entry(self, member_id: Str, meeting_id: Str, title: Title) -> Bool {
  meeting = @meetings.row(meeting_id) else return false
  meeting.stage is :entering
    and meeting.judge_id != member_id
    and @entries_of(member_id, meeting_id) < meeting.prints_each
    and @title_has_a_try(member_id, title)
}

fn check_can_try_again(print: Print, typed: Title, meeting_id: Str) {
  claim succeeds == (print.entry is none and prints.has_a_try_left(print.showings))

  name = name_for(print, typed)
  reason: Text = if print.is_entered_in(meeting_id) {
    "You've already entered {name} in this meeting."
  } else if print.entry is not none {
    "{name} is entered in another meeting."
  } else if prints.has_a_try_left(print.showings) {
    return
  } else if print.showings.any(showing => showing.award is not :nothing) {
    "{name} has already won an award, so it can't be entered again."
  } else {
    "{name} has been shown twice, so it can't be entered again."
  }

  fail calls.invalid(reason, field: "title")
}

pub fn State.withdraw(edit self, tx: saved_state.Tx, meeting_id: Str, id: Str) {
  if @stage_of(meeting_id) != :entering {
    fail calls.invalid("The judging has started, so it's too late to withdraw a print.")
  }

  if @prints.get(id) is some(print)
      and print.maker_id == tx.user_id
      and print.is_entered_in(meeting_id) {
    return @drop_entry(id, print)
  }

  fail calls.not_found("That print isn't one of your entries for this meeting.")
}

// Takes a print out of its meeting, untried. One that was never shown leaves no trace.
fn State.drop_entry(edit self, id: Str, take print: Print) {
  if print.showings.is_empty() {
    @prints.remove(id)
  } else {
    @prints.put(id, Print { ..print, entry: none })
  }
}
