// How a print may change. Each rule is given one print's row as it was and as it's about to be
// saved, which is none if it didn't exist or no longer will.
part of state

fn check_print_rules(before: State, after: State, edit tx: saved_state.Tx) {
  is_fixed = after.prints.all_changes(before.prints, (_, was, now) => keeps_its_record(was, now))
  kept_fixed = tx.keeps_rule("a result never changes", is_fixed)
  proved require kept_fixed

  day = earliest_date(tx.now)
  by_its_maker = after.prints.all_changes(before.prints, (_, was, now) => {
    is_corrected_by_maker(tx.user_id, tx.role, was, now)
  })

  kept_by_its_maker =
    tx.keeps_rule("only its maker corrects a title, and nothing else", by_its_maker)
  proved require kept_by_its_maker

  not_with_judge = after.prints.all_changes(before.prints, (_, was, now) => {
    not is_retitled(was, now)
      or (before.is_correctable(was, day) and after.is_correctable(now, day))
  })

  kept_not_with_judge =
    tx.keeps_rule("no title changes while the judge may have it", not_with_judge)
  proved require kept_not_with_judge

  remembered = after.prints.all_changes(before.prints, (_, was, now) => keeps_its_titles(was, now))
  kept_remembered = tx.keeps_rule("a print that has been shown keeps its old titles", remembered)
  proved require kept_remembered

  // A second row would start with no past, and so give a picture two more tries.
  no_namesake =
    after.prints.all_changes(before.prints, (_, was, now) => has_a_new_title(before, was, now))
  kept_no_namesake = tx.keeps_rule("a maker's title is never given to a second print", no_namesake)
  proved require kept_no_namesake

  one_each = after.prints.all_changes(before.prints, (_, was, now) => {
    print = now else return true
    not gains_a_title(was, print) or after.titled(print.maker_id, print.title).size == 1
  })

  tx.guard_rule("one change doesn't give a title to a print and to a second print", one_each)

  true_results = after.prints.all_changes(
    before.prints,
    (_, was, now) => has_only_true_results(before, after, was, now),
  )
  kept_true_results =
    tx.keeps_rule("a result is the judge's mark, in the grade held that night", true_results)
  proved require kept_true_results

  by_maker = after.prints.all_changes(
    before.prints,
    (_, was, now) => is_entered_by_maker(before, tx.user_id, was, now),
  )
  kept_by_maker = tx.keeps_rule("only its maker enters a print, before the judging", by_maker)
  proved require kept_by_maker

  stays_in = after.prints.all_changes(
    before.prints,
    (_, was, now) => leaves_properly(after, tx.user_id, was, now),
  )
  kept_stays_in = tx.keeps_rule("only its maker withdraws a print, before the judging", stays_in)
  proved require kept_stays_in

  // Otherwise a print that won nothing on the night could be taken out before its mark is put in.
  in_time =
    after.prints.all_changes(before.prints, (_, was, now) => moves_in_time(after, day, was, now))
  kept_in_time = tx.keeps_rule("a past meeting keeps the prints that it had on the night", in_time)
  proved require kept_in_time

  by_judge = after.prints.all_changes(
    before.prints,
    (_, was, now) => is_marked_by_judge(after, tx.user_id, tx.role, was, now),
  )
  kept_by_judge = tx.keeps_rule(
    "only the judge marks a print, or on paper its copier, during the judging",
    by_judge,
  )
  proved require kept_by_judge

  // Another judge may be booked then, and would be credited with the first one's marks.
  starts_afresh = after.meetings.all_changes(before.meetings, (id, was, now) => {
    was?.stage != :judging or now?.stage != :entering or after.is_unmarked(id)
  })

  kept_afresh = tx.keeps_rule("no mark or remark outlasts a reopening", starts_afresh)
  proved require kept_afresh

  impartial = after.prints.all_changes(before.prints, (_, _, now) => is_not_self_judged(now))
  tx.guard_rule("nobody judges their own print", impartial)

  // The prints stay sound. `State.rules` explains the `if`.
  if not tx.skips_proof {
    proved require if before.has_sound_prints() { after.has_sound_prints() }
  }
}

// No print has been judged by its maker, and each one that's entered is in a meeting that's still
// to close, under some other judge.
spec fn State.has_sound_prints(self) -> Bool {
  every id: Text {
    if @prints.row(id) is some(print) {
      (every it in print.showings { it.judge_id != print.maker_id })
        and if print.entry is some(entry) {
          @meetings.row(entry.meeting_id) is some(meeting)
            and meeting.stage is not :closed
            and meeting.judge_id != print.maker_id
        }
    }
  }
}

pub proof fn new_prints_are_sound() { claim State {}.has_sound_prints() }

fn State.are_prints_sound(self) -> Bool {
  claim if result { @has_sound_prints() }

  @prints.all().values().all(print => is_not_self_judged(print) and @may_wait(print))
}

fn State.may_wait(self, print: Print) -> Bool {
  entry = print.entry else return true
  meeting = @meetings.get(entry.meeting_id) else return false
  meeting.stage is not :closed and meeting.judge_id != print.maker_id
}

fn showings_in(print: Print?) -> List<Showing> { print?.showings else [] }
fn entry_in(print: Print?) -> Entry? { (try print).entry }
fn meeting_in(print: Print?) -> Text? { entry_in(print)?.meeting_id }

// A print keeps its maker and its results. One that was never shown may be removed.
fn keeps_its_record(old_print: Print?, new_print: Print?) -> Bool {
  was = old_print else return true
  now = new_print else return was.showings.is_empty()
  now.maker_id == was.maker_id
    and now.showings.size >= was.showings.size
    and now.showings[..was.showings.size] == was.showings
}

fn is_retitled(old_print: Print?, new_print: Print?) -> Bool {
  old_print is some(was) and new_print is some(now) and was.title != now.title
}

fn is_corrected_by_maker(user_id: Str, role: Int, old_print: Print?, new_print: Print?) -> Bool {
  not is_retitled(old_print, new_print)
    or (old_print?.maker_id == user_id
      and roles.is_member(role)
      and showings_in(new_print) == showings_in(old_print)
      and entry_in(new_print) == entry_in(old_print))
}

// Whether the print is in no meeting that's being judged, or whose date is over.
fn State.is_correctable(self, print: Print?, day: Date) -> Bool {
  id = meeting_in(print) else return true
  @stage_of(id) != :judging and not @is_overdue(id, day)
}

fn keeps_its_titles(old_print: Print?, new_print: Print?) -> Bool {
  now = new_print else return true
  was = old_print else return now.old_titles.is_empty()
  if now.title == was.title or was.showings.is_empty() { return now.old_titles == was.old_titles }
  now.old_titles == was.old_titles + [was.title]
}

fn gains_a_title(old_print: Print?, now: Print) -> Bool {
  was = old_print else return true
  was.title != now.title and not was.title_keys().has(prints.title_key(now.title))
}

fn has_a_new_title(before: State, old_print: Print?, new_print: Print?) -> Bool {
  now = new_print else return true
  not gains_a_title(old_print, now) or before.titled(now.maker_id, now.title).is_empty()
}

// A new result is the mark and remark that the print had as its meeting closed, under that
// meeting's judge and the grade that its maker held before any promotion that night.
fn has_only_true_results(
  before: State,
  after: State,
  old_print: Print?,
  new_print: Print?,
) -> Bool {
  (earlier, showings) = (showings_in(old_print), showings_in(new_print))
  if showings.size <= earlier.size { return true }
  was = old_print else return false
  entry = was.entry else return false
  meeting = before.meetings.get(entry.meeting_id) else return false
  showing = showings[earlier.size]
  showings.size == earlier.size + 1
    and meeting.stage is :judging
    and after.stage_of(entry.meeting_id) == :closed
    and showing.meeting_id == entry.meeting_id
    and meeting.judge_id == showing.judge_id
    and entry.mark is some(mark)
    and mark.award() == showing.award
    and entry.remark == showing.remark
    and showing.grade == before.grade_of(was.maker_id)
}

fn is_entered_by_maker(before: State, user_id: Str, old_print: Print?, new_print: Print?) -> Bool {
  now = new_print else return true
  entry = now.entry else return old_print is not none
  if meeting_in(old_print) == entry.meeting_id { return true }
  now.maker_id == user_id
    and meeting_in(old_print) is none
    and entry == Entry { meeting_id: entry.meeting_id }
    and before.stage_of(entry.meeting_id) == :entering
}

// Its maker can withdraw a print until the judging starts. Otherwise it stays in until the meeting
// is canceled, or closes with its mark.
fn leaves_properly(after: State, user_id: Str, old_print: Print?, new_print: Print?) -> Bool {
  was = old_print else return true
  entry = was.entry else return true
  if meeting_in(new_print) == entry.meeting_id { return true }
  match after.stage_of(entry.meeting_id) {
    none => true
    some(:entering) => was.maker_id == user_id
    some(:judging) => false
    some(:closed) => entry.mark == :absent or showings_in(new_print).size > was.showings.size
  }
}

fn moves_in_time(after: State, day: Date, old_print: Print?, new_print: Print?) -> Bool {
  (left, joined) = (meeting_in(old_print), meeting_in(new_print))
  left == joined or not (after.is_overdue(left, day) or after.is_overdue(joined, day))
}

fn State.is_overdue(self, meeting_id: Text?, day: Date) -> Bool {
  id = meeting_id else return false
  @meetings.get(id) is some(meeting) and meeting.stage is :entering and meeting.date < day
}

// Marks are wiped if a meeting goes back to taking entries.
fn is_marked_by_judge(
  after: State,
  user_id: Str,
  role: Int,
  old_print: Print?,
  new_print: Print?,
) -> Bool {
  was = entry_in(old_print) else return true
  entry = entry_in(new_print) else return true
  if entry == was { return true }
  meeting = after.meetings.get(entry.meeting_id) else return false
  match meeting.stage {
    :entering => entry == Entry { meeting_id: entry.meeting_id }
    :judging => match after.papers.get(entry.meeting_id) {
      none => meeting.judge_id == user_id
      some(paper) =>
        paper.copier_id == user_id and roles.is_secretary(role) and entry.remark == was.remark
    }
    :closed => false
  }
}

fn State.is_unmarked(self, meeting_id: Str) -> Bool {
  claim result == every id: Text { is_blank_if_in(@prints.row(id), meeting_id) }

  @entered_in(meeting_id).all(((_, print)) => print.entry == Entry { meeting_id })
}

spec fn is_blank_if_in(print: Print?, meeting_id: Str) -> Bool {
  meeting_in(print) != meeting_id or entry_in(print) == Entry { meeting_id }
}

fn is_not_self_judged(print: Print?) -> Bool {
  now = print else return true
  now.showings.all(showing => showing.judge_id != now.maker_id)
}
