// How a judging on paper may go.
part of state

fn check_paper_rules(before: State, after: State, edit tx: saved_state.Tx) {
  choice_stands = after.papers.all_changes(before.papers, (id, was, now) => {
    keeps_its_copier(before.stage_of(id), after.stage_of(id), tx.user_id, was, now)
  })

  kept_choice =
    tx.keeps_rule("whoever starts on paper is the copier, until a reopening", choice_stands)
  proved require kept_choice

  starts_afresh = after.meetings.all_changes(before.meetings, (id, was, now) => {
    was?.stage != :judging or now?.stage != :entering or not after.papers.has(id)
  })

  kept_afresh = tx.keeps_rule("no copier, checker or check outlasts a reopening", starts_afresh)
  proved require kept_afresh

  closes_checked = after.meetings.all_changes(before.meetings, (id, was, now) => {
    was?.stage == :closed or now?.stage != :closed or before.papers.get(id)?.is_checked != false
  })

  kept_checked = tx.keeps_rule("a meeting on paper closes only once it's checked", closes_checked)
  proved require kept_checked
}

fn keeps_its_copier(from: Stage?, to: Stage?, user_id: Str, was: Paper?, now: Paper?) -> Bool {
  match (from, to) {
    (some(:entering), some(:judging)) => now == Paper { copier_id: user_id }
    (some(:judging), some(:judging)) => now?.copier_id == was?.copier_id
    (some(:judging), some(:entering)) => now is none
    else => now == was
  }
}
