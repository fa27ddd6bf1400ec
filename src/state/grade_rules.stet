// How the club's grades, and each member's, may change.
part of state

fn check_grade_rules(before: State, after: State, edit tx: saved_state.Tx) {
  is_untouched =
    after.ladder == before.ladder and after.careers.all_changes(before.careers, (_, _, _) => false)
  kept_by_secretary =
    tx.keeps_rule("only the secretary changes grades", roles.is_secretary(tx.role) or is_untouched)
  proved require kept_by_secretary

  // By these two, the grade that someone holds as a meeting closes is the one that they held on the
  // night.
  not_mid_judging = is_untouched or not after.is_judging()
  tx.guard_rule("no grade changes during the judging", not_mid_judging)

  // That guard never fails on an orderly calendar. `State.rules` explains the `if`.
  if not tx.skips_proof {
    proved require if before.has_orderly_calendar() { not_mid_judging }
  }

  not_overdue = is_untouched
    or not after.has_overdue_meeting(earliest_date(tx.now))
    or only_promotes_at_close(before, after)
  kept_not_overdue =
    tx.keeps_rule("no grade changes while a past meeting awaits its judging", not_overdue)
  proved require kept_not_overdue

  earned =
    after.careers.all_changes(before.careers, (id, _, _) => has_moved_fairly(before, after, id))
  kept_earned = tx.keeps_rule("a promotion is earned, and is never taken back", earned)
  proved require kept_earned

  dated_alike = after.careers.all_changes(before.careers, (id, _, _) => {
    has_its_meetings_date(before, after, id)
  })

  kept_dated_alike = tx.keeps_rule("a promotion has the date of its meeting", dated_alike)
  proved require kept_dated_alike

  // Only these give a member new results, or a new target.
  is_reckoning = closes_a_meeting(before, after) or after.ladder != before.ladder
  none_passed_over = not is_reckoning or passes_nobody_over(before, after)
  kept_none_passed_over = tx.keeps_rule("whoever has earned a promotion gets it", none_passed_over)
  proved require kept_none_passed_over

  names_stay = after.ladder == before.ladder or before.settled_move(after.ladder) is none
  kept_names_stay = tx.keeps_rule("no name moves to or from a settled grade", names_stay)
  proved require kept_names_stay

  grades_exist = is_untouched or after.highest_grade_used() <= after.ladder.top()
  tx.guard_rule("every grade that's in use is one of the club's", grades_exist)
}

// A name that would go from one position to another.
pub data Move { from: Size, to: Size }

// The lowest name that these grades would move to or from a settled one.
pub fn State.settled_move(self, proposed: Ladder) -> Move? {
  claim (result is none) == every from in 0..=@ladder.top() {
    every to in 0..=proposed.top() {
      if unicode.name_key(@ladder.name_of(from)) == unicode.name_key(proposed.name_of(to)) {
        from == to or not (@is_settled(from) or @is_settled(to))
      }
    }
  }

  settled = @settled_count()
  for from in 0..=@ladder.top() {
    key = unicode.name_key(@ladder.name_of(from))
    for to in 0..=proposed.top() {
      if from != to and min(from, to) < settled and unicode.name_key(proposed.name_of(to)) == key {
        return Move { from, to }
      }
    }
  }

  none
}

fn has_moved_fairly(before: State, after: State, member_id: Str) -> Bool {
  (was, now) = (before.career_of(member_id), after.career_of(member_id))
  if now.starting_grade != was.starting_grade {
    return was.promotions.is_empty() and now.promotions.is_empty() and not after.has_won(member_id)
  }

  if now.promotions.size != was.promotions.size + 1 { return now == was }
  now.promotions[..was.promotions.size] == was.promotions
    and promotion.is_earned(after.ladder, was.grade(), after.showings_by(member_id))
}

fn has_its_meetings_date(before: State, after: State, member_id: Str) -> Bool {
  earlier = before.career_of(member_id).promotions.size
  promotion = after.career_of(member_id).promotions.get(earlier) else return true
  meeting_id = promotion.meeting_id else return true
  after.meetings.get(meeting_id)?.date == promotion.date
}

fn closes_a_meeting(before: State, after: State) -> Bool {
  not after.meetings.all_changes(before.meetings, (_, _, now) => now?.stage != :closed)
}

// If several meetings are overdue, what was won at the first counts from its own night.
fn only_promotes_at_close(before: State, after: State) -> Bool {
  closes_a_meeting(before, after)
    and after.ladder == before.ladder
    and after.careers.all_changes(
      before.careers,
      (_, was, now) => (was?.starting_grade else 0) == (now?.starting_grade else 0),
    )
}

fn State.has_overdue_meeting(self, day: Date) -> Bool {
  claim result == any id: Text {
    @meetings.row(id) is some(it) and it.stage is :entering and it.date < day
  }

  @meetings.all().values().any(meeting => meeting.stage is :entering and meeting.date < day)
}

// Whether a meeting has had its night, and has still to close.
pub spec fn State.awaits_results(self, day: Date) -> Bool {
  any id: Text {
    @meetings.row(id) is some(it)
      and (it.stage is :judging or (it.stage is :entering and it.date < day))
  }
}

// A change now would make that night's awards count toward a grade that wasn't held then. This goes
// for every member alike, or a refusal would tell the secretary who has a print in the meeting.
pub fn State.check_grades_may_change(self, tx: saved_state.Tx, day: Date) {
  claim fails == (@awaits_results(day) or @awaits_results(earliest_date(tx.now)))

  if @is_judging() {
    fail calls.invalid("Grades can't change while a meeting is being judged. Close it first.")
  }

  if @has_overdue_meeting(first_date_not_past(day, tx.now)) {
    fail calls.invalid("A past meeting hasn't been judged. Close, move or cancel it first.")
  }
}

fn passes_nobody_over(before: State, after: State) -> Bool {
  claim result == every id: Text {
    if promotion.has_earned(after.ladder, before.grade_of(id), after.results_of(id)) {
      after.grade_of(id) == before.grade_of(id) + 1
    }
  }

  after.maker_ids().all(id => {
    held = before.grade_of(id)
    after.grade_of(id) == held + 1
      or not promotion.is_earned(after.ladder, held, after.showings_by(id))
  })
}
