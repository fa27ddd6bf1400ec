// Every change to the table of prints. Each function refuses what it may not do, in a user's words.
part of state

// Its prints have been shown by then, though their marks may still be on paper.
pub fn Meeting.check_not_overdue(self, tx: saved_state.Tx, day: Date) {
  claim fails == (@stage is :entering and (@date < day or @date < earliest_date(tx.now)))

  if @stage is :entering and @date < max(day, earliest_date(tx.now)) {
    fail calls.invalid("That meeting's date has passed, so its entries can't change.")
  }
}

pub fn State.enter(edit self, edit tx: saved_state.Tx, meeting_id: Str, title: Title) {
  // The rules would all hold if every entry were refused, so this says when one is accepted.
  claim succeeds == (old self).takes_entry(tx.user_id, meeting_id, title)

  // The entry goes on the row that has the print's past, if there is one.
  claim if succeeds {
    every id: Text {
      if (old @prints).row(id) is some(print) and print.is_titled(tx.user_id, title) {
        @prints.row(id) == Print { ..print, entry: Entry { meeting_id } }
      }
    }
  }

  claim if succeeds {
    any id: Text {
      @prints.row(id) is some(print)
        and print.is_titled(tx.user_id, title)
        and print.is_entered_in(meeting_id)
    }
  }

  meeting = @meetings.get(meeting_id) else fail no_such_meeting()
  if meeting.stage is not :entering { fail calls.invalid("Entries for this meeting have closed.") }
  if meeting.judge_id == tx.user_id {
    fail calls.forbidden("You're booked to judge this meeting, so you can't enter it.")
  }

  check_can_be_seen(title)
  found = @titled(tx.user_id, title)
  if found.first() is some((_, print)) { check_can_try_again(print, title, meeting_id) }

  // Each of them has had a try, or is having one.
  if found.first() is some((id, print)) and @shares_a_title(id, print) {
    fail calls.invalid(
      "“{title}” has had its two tries, so it can't be entered again.",
      field: "title",
    )
  }

  if @entries_by(tx.user_id, meeting_id) >= meeting.prints_each {
    fail calls.invalid("You've entered as many prints as this meeting allows.")
  }

  entry = Entry { meeting_id }
  match found.first() {
    some((id, print)) => @prints.put(id, Print { ..print, entry })
    none => @prints.insert(tx.new_id(), Print { maker_id: tx.user_id, title, entry })
  }
}

spec fn State.takes_entry(self, member_id: Str, meeting_id: Str, title: Title) -> Bool {
  meeting = @meetings.row(meeting_id) else return false
  meeting.stage is :entering
    and meeting.judge_id != member_id
    and @entries_of(member_id, meeting_id) < meeting.prints_each
    and @title_has_a_try(member_id, title)
}

// Whether the member could enter this title, in a meeting that has room for it.
pub spec fn State.title_has_a_try(self, member_id: Str, title: Title) -> Bool {
  opaque

  prints.title_key(title) != "" and @rows_titled(member_id, title).size <= 1 and every id: Text {
    if @prints.row(id) is some(print) and print.is_titled(member_id, title) {
      print.entry is none
        and print.showings.size < 2
        and every it in print.showings { it.award is :nothing }
    }
  }
}

// Title's own `where` can't say this, since saved titles have to go on passing it.
fn check_can_be_seen(title: Title) {
  if prints.title_key(title) == "" {
    fail calls.invalid("Enter a title that can be seen.", field: "title")
  }
}

fn check_can_try_again(print: Print, typed: Title, meeting_id: Str) {
  claim succeeds == (print.entry is none and prints.has_a_try_left(print.showings))

  name = name_for(print, typed)
  reason: Text = if print.is_entered_in(meeting_id) {
    "You've already entered {name} in this meeting."
  } else if print.entry is not none {
    "{name} is entered in another meeting."
  } else if prints.has_a_try_left(print.showings) {
    return
  } else if print.showings.any(showing => showing.award is not :nothing) {
    "{name} has already won an award, so it can't be entered again."
  } else {
    "{name} has been shown twice, so it can't be entered again."
  }

  fail calls.invalid(reason, field: "title")
}

// How a refusal names the print that a typed title means.
fn name_for(print: Print, typed: Title) -> Text {
  if prints.title_key(typed) == prints.title_key(print.title) { return "“{print.title}”" }
  "“{typed}” (now “{print.title}”)"
}

// Returns the title as it's saved.
pub fn State.correct_title(
  edit self,
  who: Viewer,
  now: Moment,
  day: Date,
  id: Str,
  change: calls.Edit<Title>,
) -> Title {
  print = @print_to_correct(who, id)
  @check_is_not_with_judge(print, max(day, earliest_date(now)))
  title = prints.tidy(change.over(print.title))
  check_can_be_seen(title)

  // A print can keep a title that an earlier build let it share.
  if not print.goes_by(prints.title_key(title))
      and @titled(who.id, title).first() is some((_, other)) {
    fail calls.invalid("You already have a print called {name_for(other, title)}.", field: "title")
  }

  @prints.put(id, print.retitled(title))
  title
}

// The judge may have its title on paper.
fn State.check_is_not_with_judge(self, print: Print, day: Date) {
  entry = print.entry else return
  reason: Str = if @stage_of(entry.meeting_id) == :judging {
    "that's being judged"
  } else if @is_overdue(entry.meeting_id, day) {
    "whose date is over"
  } else {
    return
  }

  fail calls.invalid(
    "“{print.title}” is in a meeting {reason}. You can correct it once that meeting has closed."
  )
}

pub fn State.withdraw(edit self, tx: saved_state.Tx, meeting_id: Str, id: Str) {
  if @stage_of(meeting_id) != :entering {
    fail calls.invalid("The judging has started, so it's too late to withdraw a print.")
  }

  if @prints.get(id) is some(print)
      and print.maker_id == tx.user_id
      and print.is_entered_in(meeting_id) {
    return @drop_entry(id, print)
  }

  fail calls.not_found("That print isn't one of your entries for this meeting.")
}

// Takes a print out of its meeting, untried. One that was never shown leaves no trace.
fn State.drop_entry(edit self, id: Str, take print: Print) {
  if print.showings.is_empty() {
    @prints.remove(id)
  } else {
    @prints.put(id, Print { ..print, entry: none })
  }
}

// No print has joined a meeting since then, or left any but this one.
spec fn State.only_empties(self, before: State, meeting_id: Str) -> Bool {
  every id: Text {
    (was, now) = (meeting_in(before.prints.row(id)), meeting_in(@prints.row(id)))
    now == was or (was == meeting_id and now is none)
  }
}

pub fn State.cancel_meeting(edit self, meeting_id: Str) {
  claim if (old self).has_sound_prints() { @has_sound_prints() }
  claim @only_empties(old self, meeting_id)

  ids = @prints.all_with_key(it => it.entered_in, meeting_id).keys()
  for done, id in ids {
    invariant if (old self).has_sound_prints() { @has_sound_prints() }
    invariant @only_empties(old self, meeting_id)
    invariant every other: Text {
      if meeting_in(@prints.row(other)) == meeting_id { ids[done..].has(other) }
    }

    if @prints.get(id) is some(print) { @drop_entry(id, print) }
  }

  @meetings.remove(meeting_id)
}

pub fn State.set_mark(edit self, id: Str, given: Mark?) {
  (print, entry) = @entered_print(id)
  if given != entry.mark { @undo_check(entry.meeting_id) }
  @prints.put(id, Print { ..print, entry: Entry { ..entry, mark: given } })
}

// Gives no award to each of the meeting's prints that has no mark.
pub fn State.mark_the_rest(edit self, meeting_id: Str) {
  claim every id: Text {
    identical(@prints.row(id), with_the_rest_marked((old @prints).row(id), meeting_id))
  }

  if @is_all_marked(meeting_id) { return }
  @undo_check(meeting_id)
  ids = @prints.all_with_key(it => it.entered_in, meeting_id).keys()
  for done, id in ids {
    invariant every other: Text {
      was = (old @prints).row(other)
      identical(
        @prints.row(other),
        if ids[..done].has(other) { with_the_rest_marked(was, meeting_id) } else { was },
      )
    }

    if @prints.get(id) is some(print) and print.entry is some(entry) and entry.mark is none {
      @prints.put(id, Print { ..print, entry: Entry { ..entry, mark: :nothing } })
    }
  }
}

spec fn with_the_rest_marked(row: Print?, meeting_id: Str) -> Print? {
  print = try row
  entry = print.entry else return row
  if entry.meeting_id != meeting_id or entry.mark is not none { return row }
  Print { ..print, entry: Entry { ..entry, mark: :nothing } }
}

// Returns the remark as it's saved.
pub fn State.set_remark(edit self, id: Str, change: calls.Edit<Remark>) -> Remark {
  (print, entry) = @entered_print(id)
  remark = change.over(entry.remark)
  @prints.put(id, Print { ..print, entry: Entry { ..entry, remark } })
  remark
}

fn State.entered_print(self, id: Str) -> (Print, Entry) {
  print = @prints.get(id) else fail calls.not_found()
  (print, print.entry else fail calls.not_found())
}

fn State.wipe_marks(edit self, meeting_id: Str) {
  claim every id: Text {
    meeting_in(@prints.row(id)) == meeting_in((old @prints).row(id))
  }

  claim every id: Text { is_blank_if_in(@prints.row(id), meeting_id) }

  ids = @prints.all_with_key(it => it.entered_in, meeting_id).keys()
  for done, id in ids {
    invariant every other: Text {
      is_blank_if_in(@prints.row(other), meeting_id) or ids[done..].has(other)
    }

    invariant every other: Text {
      meeting_in(@prints.row(other)) == meeting_in((old @prints).row(other))
    }

    if @prints.get(id) is some(print) and print.is_entered_in(meeting_id) {
      @prints.put(id, Print { ..print, entry: Entry { meeting_id } })
    }
  }
}
