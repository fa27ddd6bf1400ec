// How a judging on paper may go.
part of state

fn check_paper_rules(before: State, after: State, edit tx: saved_state.Tx) {
  choice_stands = after.papers.all_changes(before.papers, (id, was, now) => {
    keeps_its_copier(before.stage_of(id), after.stage_of(id), tx.user_id, was, now)
  })

  kept_choice =
    tx.keeps_rule("whoever starts on paper is the copier, until a reopening", choice_stands)
  proved require kept_choice

  guests_on_paper = after.meetings.all_changes(before.meetings, (id, was, now) => {
    starts = was?.stage == :entering and now?.stage == :judging
    is_guests = now?.judge_id is some(judge_id) and after.guests.has(judge_id)
    not (starts and is_guests) or after.papers.has(id)
  })

  kept_on_paper = tx.keeps_rule("a guest judges on paper", guests_on_paper)
  proved require kept_on_paper

  starts_afresh = after.meetings.all_changes(before.meetings, (id, was, now) => {
    was?.stage != :judging or now?.stage != :entering or not after.papers.has(id)
  })

  kept_afresh = tx.keeps_rule("no copier, checker or check outlasts a reopening", starts_afresh)
  proved require kept_afresh

  named_by_copier = after.papers.all_changes(before.papers, (id, was, now) => {
    was?.checker_id == now?.checker_id
      or now is none
      or (is_named_by_copier(tx.user_id, tx.role, now) and after.is_all_marked(id))
  })

  kept_named = tx.keeps_rule("only the copier names a checker, of a full copy", named_by_copier)
  proved require kept_named

  // The next three make the marks at the close just those that the checker confirmed. The type says
  // that the checker isn't the copier.
  by_checker = after.papers.all_changes(before.papers, (id, was, now) => {
    not gains_a_check(was, now)
      or (is_confirmed_by_checker(tx.user_id, tx.role, was, now) and after.is_all_marked(id))
  })

  kept_by_checker = tx.keeps_rule("only the checker confirms, a full copy", by_checker)
  proved require kept_by_checker

  undoes_check = after.prints.all_changes(before.prints, (_, was, now) => {
    entry_in(now) is not some(entry)
      or entry.mark == entry_in(was)?.mark
      or after.papers.get(entry.meeting_id)?.is_checked != true
  })

  kept_undoes = tx.keeps_rule("any change to a mark undoes the check", undoes_check)
  proved require kept_undoes

  closes_checked = after.meetings.all_changes(before.meetings, (id, was, now) => {
    was?.stage == :closed or now?.stage != :closed or before.papers.get(id)?.is_checked != false
  })

  kept_checked = tx.keeps_rule("a meeting on paper closes only once it's checked", closes_checked)
  proved require kept_checked
}

fn keeps_its_copier(from: Stage?, to: Stage?, user_id: Str, was: Paper?, now: Paper?) -> Bool {
  match (from, to) {
    (some(:entering), some(:judging)) => now == Paper { copier_id: user_id }
    (some(:judging), some(:judging)) => now?.copier_id == was?.copier_id
    (some(:judging), some(:entering)) => now is none
    else => now == was
  }
}

fn is_named_by_copier(user_id: Str, role: Int, now: Paper?) -> Bool {
  now is some(paper)
    and paper.copier_id == user_id
    and roles.is_secretary(role)
    and not paper.is_checked
}

fn gains_a_check(was: Paper?, now: Paper?) -> Bool {
  was?.is_checked != true and now?.is_checked == true
}

fn is_confirmed_by_checker(user_id: Str, role: Int, was: Paper?, now: Paper?) -> Bool {
  was?.checker_id == user_id and now?.checker_id == user_id and roles.is_member(role)
}
