// Closing a meeting, which turns its marks into results and promotes whoever has earned it.
part of state

// The date that it has for good, if it's closed on this day.
pub fn Meeting.date_if_closed(self, day: Date) -> Date { min(@date, day) }

pub fn State.close_meeting(edit self, tx: saved_state.Tx, meeting_id: Str, day: Date) {
  claim if succeeds and (old self).has_sound_prints() { @has_sound_prints() }
  claim if succeeds { @only_empties(old self, meeting_id) }

  meeting = @meetings.get(meeting_id) else fail no_such_meeting()
  if meeting.stage is not :judging { fail calls.invalid("This meeting isn't being judged.") }
  judge_id = meeting.judge_id else panic("the judging doesn't start without a judge")

  if @papers.get(meeting_id)?.is_checked == false {
    fail calls.invalid("The marks haven't been checked against the paper yet.")
  }

  // TZ can name any offset, and a wrong date could never be corrected.
  if not (earliest_date(tx.now) <= day <= latest_date(tx.now)) {
    fail calls.invalid("The server's time zone isn't a real one. Have its TZ setting corrected.")
  }

  // Every result is recorded before anyone is promoted, so that all of tonight's awards count
  // toward tonight's grade.
  rows = @entered_in(meeting_id)
  for done, (id, print) in rows {
    invariant if (old self).has_sound_prints() { @has_sound_prints() }
    invariant @only_empties(old self, meeting_id)
    invariant every other: Text {
      if meeting_in(@prints.row(other)) == meeting_id {
        any row in rows[done..] { row.0 == other }
      }
    }

    @record_result(id, print, meeting_id, judge_id)
  }

  date = meeting.date_if_closed(day)
  @meetings.put(meeting_id, Meeting { ..meeting, date, turn: @next_turn(date), stage: :closed })
  @promote_all(Promotion { date, meeting_id })
}

fn State.next_turn(self, date: Date) -> Int {
  closed = @meetings.all().values().filter(it => it.date == date and it.stage is :closed)
  closed.map(it => it.turn + 1).max() else 0
}

fn State.record_result(edit self, id: Str, print: Print, meeting_id: Str, judge_id: Str) {
  entry = print.entry else return
  if entry.meeting_id != meeting_id { return }
  mark = entry.mark else fail calls.invalid("The judge hasn't marked every print yet.")
  award = mark.award() else return @drop_entry(id, print)
  showing = Showing {
    meeting_id,
    judge_id,
    grade: @grade_of(print.maker_id),
    award,
    remark: entry.remark,
  }

  @prints.put(id, Print { ..print, showings: print.showings + [showing], entry: none })
}

pub fn State.set_ladder(edit self, take grades: Ladder, day: Date) {
  @ladder = grades
  @promote_all(Promotion { date: day, meeting_id: none })
}

// The ids of the members who have earned their next grade, if the club's grades are these.
pub fn State.due_promotion(self, grades: Ladder) -> List<Text> {
  claim every id: Text {
    result.has(id) == promotion.has_earned(grades, @grade_of(id), @results_of(id))
  }

  @maker_ids().filter(id => promotion.is_earned(grades, @grade_of(id), @showings_by(id)))
}

fn State.promote_all(edit self, occasion: Promotion) {
  claim every id: Text { has_moved_fairly(old self, self, id) }
  claim every id: Text {
    @career_of(id).starting_grade == (old self).career_of(id).starting_grade
  }

  claim every id: Text {
    if promotion.has_earned(@ladder, (old self).grade_of(id), @results_of(id)) {
      @grade_of(id) == (old self).grade_of(id) + 1
    }
  }

  // Starting from a copy means that nobody can go up twice.
  earlier = copy @careers
  due = @due_promotion(@ladder)
  for done, id in due {
    invariant every other: Text { has_moved_fairly(old self, self, other) }
    invariant every other: Text {
      @career_of(other).starting_grade == (old self).career_of(other).starting_grade
    }

    invariant every other in due[..done] { @grade_of(other) == (old self).grade_of(other) + 1 }

    career = earlier.get(id) else Career {}
    @careers.put(id, Career { ..career, promotions: career.promotions + [occasion] })
  }
}
