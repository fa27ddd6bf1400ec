// How the list of guest judges may change.
part of state

fn check_guest_rules(before: State, after: State, edit tx: saved_state.Tx) {
  by_secretary = after.guests.all_changes(before.guests, (_, _, _) => roles.is_secretary(tx.role))
  kept_by_secretary = tx.keeps_rule("only the secretary changes a guest", by_secretary)
  proved require kept_by_secretary

  // Otherwise one person could give a member awards from two judges.
  own_names = after.guests.all_changes(before.guests, (id, _, now) => {
    now is not some(name) or not after.is_name_taken(name, apart_from: id)
  })

  kept_own_names = tx.keeps_rule("a guest is never given someone else's name", own_names)
  proved require kept_own_names

  judges_stay = after.guests.all_changes(before.guests, (id, _, now) => {
    now is not none or not after.is_a_meetings_judge(id)
  })

  kept_judges_stay = tx.keeps_rule("a meeting's judge isn't removed", judges_stay)
  proved require kept_judges_stay
}

// Whether anyone with an account has this name, or any guest but the one with that id.
pub fn State.is_name_taken(self, name: Str, apart_from: Str) -> Bool {
  claim result == any id: Text {
    (@names.row(id) is some(it) and spelling.key(it) == spelling.key(name))
      or (id != apart_from
        and @guests.row(id) is some(it)
        and spelling.key(it) == spelling.key(name))
  }

  key = spelling.key(name)
  @names.all().values().any(it => spelling.key(it) == key)
    or @guests.all().to_list().any(((id, it)) => id != apart_from and spelling.key(it) == key)
}

pub fn State.is_a_meetings_judge(self, judge_id: Str) -> Bool {
  claim result == any id: Text { @meetings.row(id) is some(it) and it.judge_id == judge_id }

  @meetings.all().values().any(meeting => meeting.judge_id == judge_id)
}
