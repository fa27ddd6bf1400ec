// Every change to the table of prints. Each function refuses what it may not do, in a user's words.
part of state

// Its prints have been shown by then, though their marks may still be on paper.
pub fn Meeting.check_not_overdue(self, tx: saved_state.Tx, day: Date) {
  claim fails == (@stage is :entering and (@date < day or @date < earliest_date(tx.now)))

  if @stage is :entering and @date < max(day, earliest_date(tx.now)) {
    fail calls.invalid("That meeting's date has passed, so its entries can't change.")
  }
}

pub fn State.enter(edit self, edit tx: saved_state.Tx, meeting_id: Str, title: Title) {
  // The rules would all hold if every entry were refused, so this says when one is accepted.
  claim succeeds == (old self).takes_entry(tx.user_id, meeting_id, title)

  // The entry goes on the row that has the print's past, if there is one.
  claim if succeeds {
    every id: Text {
      if (old @prints).row(id) is some(print) and print.is_titled(tx.user_id, title) {
        @prints.row(id) == Print { ..print, entry: Entry { meeting_id } }
      }
    }
  }

  claim if succeeds {
    any id: Text {
      @prints.row(id) is some(print)
        and print.is_titled(tx.user_id, title)
        and print.is_entered_in(meeting_id)
    }
  }

  meeting = @meetings.get(meeting_id) else fail no_such_meeting()
  if meeting.stage is not :entering { fail calls.invalid("Entries for this meeting have closed.") }
  if meeting.judge_id == tx.user_id {
    fail calls.forbidden("You're booked to judge this meeting, so you can't enter it.")
  }

  found = @print_to_enter(tx.user_id, meeting_id, title)
  if @entries_by(tx.user_id, meeting_id) >= meeting.prints_each {
    fail calls.invalid("You've entered as many prints as this meeting allows.")
  }

  entry = Entry { meeting_id }
  match found {
    some((id, print)) => @prints.put(id, Print { ..print, entry })
    none => @prints.insert(tx.new_id(), Print { maker_id: tx.user_id, title, entry })
  }
}

// The print that has this title and a try left, or none if the title is a new one.
fn State.print_to_enter(self, member_id: Str, meeting_id: Str, title: Title) -> (Text, Print)? {
  claim succeeds == @title_has_a_try(member_id, title)
  claim if succeeds {
    (result is none) == @rows_titled(member_id, title).is_empty()
  }

  claim if succeeds and result is some((id, print)) {
    identical(@prints.row(id), some(print))
      and print.is_titled(member_id, title)
      and print.entry is none
      and prints.has_a_try_left(print.showings)
      and every other: Text {
        if @prints.row(other) is some(it) and it.is_titled(member_id, title) { other == id }
      }
  }

  check_can_be_seen(title)
  found = @titled(member_id, title)
  (id, print) = try found.first()
  prove identical(@prints.row(id), some(print)) and print.is_titled(member_id, title)
  check_can_try_again(print, title, meeting_id)

  // Each of them has had a try, or is having one.
  if not @is_only_one(print) {
    fail calls.invalid(
      "“{title}” has had its two tries, so it can't be entered again.",
      field: "title",
    )
  }

  proof has_a_try_if_alone(self, id, print, title)
  prove @rows_titled(member_id, title).size == 1
  prove every other: Text {
    if @prints.row(other) is some(it) and it.is_titled(member_id, title) { other == id }
  } by {
    only_row_titled(self, other, member_id, title)
  }

  (id, print)
}

spec fn State.takes_entry(self, member_id: Str, meeting_id: Str, title: Title) -> Bool {
  meeting = @meetings.row(meeting_id) else return false
  meeting.stage is :entering
    and meeting.judge_id != member_id
    and @entries_of(member_id, meeting_id) < meeting.prints_each
    and @title_has_a_try(member_id, title)
}

// Whether the member could enter this title, in a meeting that has room for it.
pub spec fn State.title_has_a_try(self, member_id: Str, title: Title) -> Bool {
  opaque

  prints.title_key(title) != "" and @rows_titled(member_id, title).size <= 1 and every id: Text {
    if @prints.row(id) is some(print) and print.is_titled(member_id, title) {
      print.entry is none
        and @has_no_namesake(print)
        and print.showings.size < 2
        and every it in print.showings { it.award is :nothing }
    }
  }
}

// Title's own `where` can't say this, since saved titles have to go on passing it.
fn check_can_be_seen(title: Title) {
  if prints.title_key(title) == "" {
    fail calls.invalid("Enter a title that can be seen.", field: "title")
  }
}

fn check_can_try_again(print: Print, typed: Title, meeting_id: Str) {
  claim succeeds == (print.entry is none and prints.has_a_try_left(print.showings))

  name = name_for(print, typed)
  reason: Text = if print.is_entered_in(meeting_id) {
    "You've already entered {name} in this meeting."
  } else if print.entry is not none {
    "{name} is entered in another meeting."
  } else if prints.has_a_try_left(print.showings) {
    return
  } else if print.showings.any(showing => showing.award is not :nothing) {
    "{name} has already won an award, so it can't be entered again."
  } else {
    "{name} has been shown twice, so it can't be entered again."
  }

  fail calls.invalid(reason, field: "title")
}

// How a refusal names the print that a typed title means.
fn name_for(print: Print, typed: Title) -> Text {
  if prints.title_key(typed) == prints.title_key(print.title) { return "“{print.title}”" }
  "“{typed}” (now “{print.title}”)"
}

// Returns the title as it's saved.
pub fn State.correct_title(
  edit self,
  who: Viewer,
  now: Moment,
  day: Date,
  id: Str,
  change: calls.Edit<Title>,
) -> Title {
  // The rules would all hold if every correction were refused, so this says when one is accepted.
  claim succeeds
    == ((old @prints).row(id) is some(was)
      and who.is_member
      and (old self).is_with_maker(id, who.id, max(day, earliest_date(now)))
      and change.over(was.title) returns typed
      and (old self).is_free_for(was, prints.tidy(typed)))

  claim if succeeds {
    (old @prints).row(id) is some(was)
      and change.over(was.title) returns typed
      and result == prints.tidy(typed)
      and @prints.row(id) is some(it)
      and it == Print { ..was, title: result, old_titles: it.old_titles }
  }

  claim @prints.differs_only_at(old @prints, id)

  // These are the harms: that a score would change, or a picture get another try.
  claim identical(self, State { ..old self, prints: @prints })
  claim every member_id: Text {
    identical(@results_of(member_id), (old self).results_of(member_id))
  }

  claim every title: Title {
    if (old self).has_had_its_tries(who.id, title) { not @title_has_a_try(who.id, title) }
  }

  print = @print_to_correct(who, id)
  @check_is_not_with_judge(print, max(day, earliest_date(now)))
  title = prints.tidy(change.over(print.title))
  check_can_be_seen(title)

  // A print can keep a title that an earlier build let it share.
  if not print.title_keys().has(prints.title_key(title))
      and @titled(who.id, title).first() is some((_, other)) {
    fail calls.invalid("You already have a print called {name_for(other, title)}.", field: "title")
  }

  spec earlier = @prints.entries()
  @prints.put(id, print.retitled(title))
  spec later = @prints.entries()
  prove earlier.size == later.size
  prove every i in 0..later.size { earlier[i].0 == later[i].0 }
  prove every member_id: Text {
    identical(@results_of(member_id), (old self).results_of(member_id))
  } by {
    same_showings(earlier, later, member_id)
  }

  prove every other: Title {
    if (old self).has_had_its_tries(who.id, other) { @has_had_its_tries(who.id, other) }
  }

  prove every other: Title {
    if @has_had_its_tries(who.id, other) { not @title_has_a_try(who.id, other) }
  } by {
    has_no_try_left(self, who.id, other)
  }

  title
}

// Whether the print is theirs, and isn't waiting in a meeting that's being judged or is past.
pub spec fn State.is_with_maker(self, id: Str, member_id: Str, day: Date) -> Bool {
  @prints.row(id) is some(print)
    and print.maker_id == member_id
    and if print.entry is some(entry) and @meetings.row(entry.meeting_id) is some(meeting) {
      meeting.stage is not :judging and (meeting.stage is :closed or meeting.date >= day)
    }
}

spec fn State.is_free_for(self, print: Print, title: Title) -> Bool {
  prints.title_key(title) != ""
    and (print.is_titled(print.maker_id, title) or @rows_titled(print.maker_id, title).is_empty())
}

spec fn State.has_had_its_tries(self, member_id: Str, title: Title) -> Bool {
  any id: Text {
    @prints.row(id) is some(print)
      and print.is_titled(member_id, title)
      and (print.showings.size == 2 or any it in print.showings { it.award is :gold | :silver })
  }
}

// The judge may have its title on paper.
fn State.check_is_not_with_judge(self, print: Print, day: Date) {
  entry = print.entry else return
  reason: Str = if @stage_of(entry.meeting_id) == :judging {
    "that's being judged"
  } else if @is_overdue(entry.meeting_id, day) {
    "whose date is over"
  } else {
    return
  }

  fail calls.invalid(
    "“{print.title}” is in a meeting {reason}. You can correct it once that meeting has closed."
  )
}

pub fn State.withdraw(edit self, tx: saved_state.Tx, meeting_id: Str, id: Str) {
  if @stage_of(meeting_id) != :entering {
    fail calls.invalid("The judging has started, so it's too late to withdraw a print.")
  }

  if @prints.get(id) is some(print)
      and print.maker_id == tx.user_id
      and print.is_entered_in(meeting_id) {
    return @drop_entry(id, print)
  }

  fail calls.not_found("That print isn't one of your entries for this meeting.")
}

// Takes a print out of its meeting, untried. One that was never shown leaves no trace.
fn State.drop_entry(edit self, id: Str, take print: Print) {
  if print.showings.is_empty() {
    @prints.remove(id)
  } else {
    @prints.put(id, Print { ..print, entry: none })
  }
}

// No print has joined a meeting since then, or left any but this one.
spec fn State.only_empties(self, before: State, meeting_id: Str) -> Bool {
  every id: Text {
    (was, now) = (meeting_in(before.prints.row(id)), meeting_in(@prints.row(id)))
    now == was or (was == meeting_id and now is none)
  }
}

pub fn State.cancel_meeting(edit self, meeting_id: Str) {
  claim if (old self).has_sound_prints() { @has_sound_prints() }
  claim @only_empties(old self, meeting_id)

  ids = @prints.all_with_key(it => it.entered_in, meeting_id).keys()
  for done, id in ids {
    invariant if (old self).has_sound_prints() { @has_sound_prints() }
    invariant @only_empties(old self, meeting_id)
    invariant every other: Text {
      if meeting_in(@prints.row(other)) == meeting_id { ids[done..].has(other) }
    }

    if @prints.get(id) is some(print) { @drop_entry(id, print) }
  }

  @meetings.remove(meeting_id)
}

pub fn State.set_mark(edit self, id: Str, given: Mark?) {
  (print, entry) = @entered_print(id)
  if given != entry.mark { @undo_check(entry.meeting_id) }
  @prints.put(id, Print { ..print, entry: Entry { ..entry, mark: given } })
}

// Whether that print now has this mark, whichever it had before, and no other print has changed.
pub spec fn State.gives_only(self, before: State, id: Str, given: Mark?) -> Bool {
  entry_in(@prints.row(id)) is some(entry)
    and entry.mark == given
    and @prints.differs_only_at(before.prints, id)
}

// Gives no award to each of the meeting's prints that has no mark.
pub fn State.mark_the_rest(edit self, meeting_id: Str) {
  claim every id: Text {
    identical(@prints.row(id), with_the_rest_marked((old @prints).row(id), meeting_id))
  }

  if @is_all_marked(meeting_id) { return }
  @undo_check(meeting_id)
  ids = @prints.all_with_key(it => it.entered_in, meeting_id).keys()
  for done, id in ids {
    invariant every other: Text {
      was = (old @prints).row(other)
      identical(
        @prints.row(other),
        if ids[..done].has(other) { with_the_rest_marked(was, meeting_id) } else { was },
      )
    }

    if @prints.get(id) is some(print) and print.entry is some(entry) and entry.mark is none {
      @prints.put(id, Print { ..print, entry: Entry { ..entry, mark: :nothing } })
    }
  }
}

spec fn with_the_rest_marked(row: Print?, meeting_id: Str) -> Print? {
  print = try row
  entry = print.entry else return row
  if entry.meeting_id != meeting_id or entry.mark is not none { return row }
  Print { ..print, entry: Entry { ..entry, mark: :nothing } }
}

// Returns the remark as it's saved.
pub fn State.set_remark(edit self, id: Str, change: calls.Edit<Remark>) -> Remark {
  (print, entry) = @entered_print(id)
  remark = change.over(entry.remark)
  @prints.put(id, Print { ..print, entry: Entry { ..entry, remark } })
  remark
}

fn State.entered_print(self, id: Str) -> (Print, Entry) {
  print = @prints.get(id) else fail calls.not_found()
  (print, print.entry else fail calls.not_found())
}

fn State.wipe_marks(edit self, meeting_id: Str) {
  claim every id: Text {
    meeting_in(@prints.row(id)) == meeting_in((old @prints).row(id))
  }

  claim every id: Text { is_blank_if_in(@prints.row(id), meeting_id) }

  ids = @prints.all_with_key(it => it.entered_in, meeting_id).keys()
  for done, id in ids {
    invariant every other: Text {
      is_blank_if_in(@prints.row(other), meeting_id) or ids[done..].has(other)
    }

    invariant every other: Text {
      meeting_in(@prints.row(other)) == meeting_in((old @prints).row(other))
    }

    if @prints.get(id) is some(print) and print.is_entered_in(meeting_id) {
      @prints.put(id, Print { ..print, entry: Entry { meeting_id } })
    }
  }
}
