// Correcting a print's title.
part of state

// `day` is today in the club's time zone. Returns the title as it's saved.
pub fn State.correct_title(
  edit self,
  who: Viewer,
  now: Moment,
  day: Date,
  id: Str,
  change: calls.Edit<Title>,
) -> Title {
  // The rules would all hold if every correction were refused, so this says when one is accepted.
  claim succeeds
    == ((old @prints).row(id) is some(was)
      and who.is_member
      and (old self).is_with_maker(id, who.id, max(day, earliest_date(now)))
      and change.over(was.title) returns typed
      and (old self).is_free_for(was, prints.tidy(typed)))

  claim if succeeds {
    (old @prints).row(id) is some(was)
      and change.over(was.title) returns typed
      and result == prints.tidy(typed)
      and @prints.row(id) is some(it)
      and it == Print { ..was, title: result, old_titles: it.old_titles }
  }

  claim @prints.differs_only_at(old @prints, id)

  // These are the harms: that a score would change, or a picture get another try.
  claim identical(self, State { ..old self, prints: @prints })
  claim every member_id: Text {
    identical(@results_of(member_id), (old self).results_of(member_id))
  }

  claim every title: Title {
    if (old self).has_had_its_tries(who.id, title) { not @title_has_a_try(who.id, title) }
  }

  print = @print_to_correct(who, id)
  @check_is_not_with_judge(print, first_date_not_past(day, now))
  title = prints.tidy(change.over(print.title))
  @check_is_free_for(print, title)
  @prints.put(id, print.retitled(title))
  proof retitling_keeps_results(old self, self, id)
  proof retitling_gives_no_try(old self, self, who.id)
  title
}

// Whether the print is theirs, and isn't waiting in a meeting that's being judged or is past.
pub spec fn State.is_with_maker(self, id: Str, member_id: Str, day: Date) -> Bool {
  @prints.row(id) is some(print)
    and print.maker_id == member_id
    and if print.entry is some(entry) and @meetings.row(entry.meeting_id) is some(meeting) {
      meeting.stage is not :judging and (meeting.stage is :closed or meeting.date >= day)
    }
}

spec fn State.is_free_for(self, print: Print, title: Title) -> Bool {
  prints.title_key(title) != ""
    and (print.is_titled(print.maker_id, title) or @rows_titled(print.maker_id, title).is_empty())
}

spec fn State.has_had_its_tries(self, member_id: Str, title: Title) -> Bool {
  any id: Text {
    @prints.row(id) is some(print)
      and print.is_titled(member_id, title)
      and (print.showings.size == 2 or any it in print.showings { it.award is :gold | :silver })
  }
}

// The judge may have its title on paper.
fn State.check_is_not_with_judge(self, print: Print, day: Date) {
  entry = print.entry else return
  reason: Str = if @stage_of(entry.meeting_id) == :judging {
    "that's being judged"
  } else if @is_overdue(entry.meeting_id, day) {
    "whose date is over"
  } else {
    return
  }

  fail calls.invalid(
    "“{print.title}” is in a meeting {reason}. You can correct it once that meeting has closed."
  )
}

// A title that the print goes by already is free for it, even if a namesake goes by that too.
fn State.check_is_free_for(self, print: Print, title: Title) {
  check_can_be_seen(title)
  if print.title_keys().has(prints.title_key(title)) { return }
  if @print_titled(print.maker_id, title) is some((_, other)) {
    fail calls.invalid("You already have a print called {name_for(other, title)}.", field: "title")
  }
}
