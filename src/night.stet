// How the secretary runs a meeting on the night.
import calls { Seen }
import time
import server/backend { Now, ServerZone, Staff, Tx }
import ./meetings { Heading, today }
import ./planning
import ./state { Meeting, State }

pub type Medium = state.Medium

// Returns the meeting, if it's still as the secretary saw it.
fn as_seen(db: State, staff: Staff, seen: Seen<Heading>, day: time.Date) -> Meeting {
  meeting = db.meeting_to_run(staff, seen.value.id)
  seen.check_unchanged(meetings.heading(db, seen.value.id, meeting, day))
  meeting
}

// On paper, the secretary who starts it is the copier.
export mutation start_judging(
  staff: Staff,
  edit db: State,
  edit tx: Tx,
  now: Now,
  zone: ServerZone,
  seen: Seen<Heading>,
  medium: Medium,
) {
  id = seen.value.id
  meeting = as_seen(db, staff, seen, today(now, zone))
  if meeting.stage is not :entering { fail calls.invalid("The judging has already started.") }
  if db.meetings.all().values().any(it => it.date < meeting.date and it.stage is not :closed) {
    fail calls.invalid("Meetings are judged in date order. Close or cancel the earlier ones first.")
  }

  judge_id = meeting.judge_id else fail calls.invalid("Book a judge first.")
  if not planning.can_judge(db, tx, judge_id) {
    fail calls.invalid("The person who is booked is no longer a judge. Book another.")
  }

  if db.guests.has(judge_id) and medium is :screen {
    fail calls.invalid("A guest always judges on paper.")
  }

  if db.entry_count(id) == 0 { fail calls.invalid("Nobody has entered a print yet.") }
  db.start_judging(tx, id, meeting, medium)
}

// This is the way out if the judging was started by mistake, or the judge can't finish.
export mutation reopen(
  staff: Staff,
  edit db: State,
  now: Now,
  zone: ServerZone,
  seen: Seen<Heading>,
) {
  meeting = as_seen(db, staff, seen, today(now, zone))
  if meeting.stage is not :judging { fail calls.invalid("This meeting isn't being judged.") }
  db.reopen(seen.value.id, meeting)
}

// The date that the meeting would have if it were closed now.
export query closing_date(
  staff: Staff,
  db: State,
  now: Now,
  zone: ServerZone,
  id: Text,
) -> time.Date {
  db.meeting_to_run(staff, id).date_if_closed(today(now, zone))
}

export mutation close(
  staff: Staff,
  edit db: State,
  edit tx: Tx,
  now: Now,
  zone: ServerZone,
  seen: Seen<Heading>,
) {
  claim if succeeds {
    (old db).meetings.row(seen.value.id) is some(was)
      and db.meetings.row(seen.value.id) is some(closed)
      and closed.stage is :closed
      and closed.date == min(was.date, zone.to_local(now).date)
  }

  _ = as_seen(db, staff, seen, today(now, zone))
  db.close_meeting(tx, seen.value.id, today(now, zone))
}
