// How the calendar may change.
part of state

fn check_meeting_rules(before: State, after: State, edit tx: saved_state.Tx) {
  by_secretary =
    after.meetings.all_changes(before.meetings, (_, _, _) => roles.is_secretary(tx.role))
  kept_by_secretary = tx.keeps_rule("only the secretary changes a meeting", by_secretary)
  proved require kept_by_secretary

  by_stages =
    after.meetings.all_changes(before.meetings, (_, was, now) => moves_by_stages(was, now))
  kept_by_stages =
    tx.keeps_rule("a meeting is fixed while it's judged, and for good once it closes", by_stages)
  proved require kept_by_stages

  truly_dated =
    after.meetings.all_changes(before.meetings, (_, was, now) => is_truly_dated(was, now, tx.now))
  kept_dated =
    tx.keeps_rule("a meeting closes under its date, or today's if that's sooner", truly_dated)
  proved require kept_dated

  in_turn =
    after.meetings.all_changes(before.meetings, (_, was, now) => closes_in_turn(before, was, now))
  kept_in_turn = tx.keeps_rule("meetings on one date are in the order that they closed", in_turn)
  proved require kept_in_turn

  in_order = after.meetings.all_changes(before.meetings, (id, _, now) => {
    now is not some(meeting) or is_in_date_order(after.meetings.all().to_list(), id, meeting)
  })

  tx.guard_rule("meetings are judged one at a time, in date order", in_order)

  // The calendar stays orderly. `State.rules` explains the `if`.
  if not tx.skips_proof {
    proved require if before.has_orderly_calendar() { after.has_orderly_calendar() }
  }

  none_stranded = after.meetings.all_changes(before.meetings, (id, _, now) => {
    now?.stage is some(:entering | :judging) or after.entry_count(id) == 0
  })

  tx.guard_rule("no print is left waiting for a meeting that's over", none_stranded)
}

// Only closed meetings share a date, and each has its own turn on it. Every meeting before one
// that's being judged has closed.
spec fn State.has_orderly_calendar(self) -> Bool {
  every one_id: Text {
    every other_id: Text {
      if one_id != other_id
          and @meetings.row(one_id) is some(one)
          and @meetings.row(other_id) is some(other) {
        (one.date != other.date or (one.stage is :closed and one.turn != other.turn))
          and (if one.date < other.date and other.stage is :judging { one.stage is :closed })
      }
    }
  }
}

pub proof fn new_calendar_is_orderly() { claim State {}.has_orderly_calendar() }

fn State.is_calendar_in_order(self) -> Bool {
  claim if result { @has_orderly_calendar() }

  rows = @meetings.all().to_list()
  rows.all(((id, meeting)) => is_in_date_order(rows, id, meeting))
}

fn moves_by_stages(old_meeting: Meeting?, new_meeting: Meeting?) -> Bool {
  was = old_meeting else return new_meeting?.stage == :entering
  now = new_meeting else return was.stage is :entering
  match was.stage {
    :entering => now.stage is not :closed and now.round == was.round
    :judging if now.stage is :entering =>
      now == Meeting { ..was, stage: :entering, round: now.round } and now.round > was.round
    :judging if now.stage is :closed => now
      == Meeting { ..was, stage: :closed, date: now.date, turn: now.turn }
    :judging => now == was
    :closed => now == was
  }
}

fn is_truly_dated(old_meeting: Meeting?, new_meeting: Meeting?, time_of_change: Moment) -> Bool {
  was = old_meeting else return true
  now = new_meeting else return true
  if was.stage is :closed or now.stage is not :closed { return true }
  min(was.date, earliest_date(time_of_change))
    <= now.date
    <= min(was.date, latest_date(time_of_change))
}

fn closes_in_turn(before: State, old_meeting: Meeting?, new_meeting: Meeting?) -> Bool {
  now = new_meeting else return true
  if old_meeting?.stage == :closed or now.stage is not :closed { return true }
  before.meetings.all().values().all(other => {
    other.stage is not :closed or other.date != now.date or other.turn < now.turn
  })
}

// Only closed meetings share a date, and one is only judged once every earlier one has closed.
fn is_in_date_order(calendar: [(Text, Meeting)], id: Str, one: Meeting) -> Bool {
  calendar.all(((other_id, other)) => {
    other_id == id or may_precede(one, other) or may_precede(other, one)
  })
}

fn may_precede(earlier: Meeting, later: Meeting) -> Bool {
  if earlier.date == later.date {
    return earlier.stage is :closed and later.stage is :closed and earlier.turn < later.turn
  }

  earlier.date < later.date and (earlier.stage is :closed or later.stage is not :judging)
}
