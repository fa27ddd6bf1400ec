// How the secretary plans meetings, and books their judges.
import calls { Edit, Seen }
import time { Date }
import extra/text_order
import server/backend { Now, ServerZone, Staff, Tx }
import server/members { Member }
import ./account
import ./meetings { Heading, today }
import ./roles
import ./state { database, Meeting, PrintLimit, State, Theme }

pub data Plan { date: Date, theme: Theme = "", judge_id: Text? = none, prints_each: PrintLimit = 3 }
pub data Judge { key id: Text, name: Text, is_guest: Bool = false }

fn Plan.new(meeting: Meeting) -> Plan {
  Meeting { date, theme, judge_id, prints_each, .. } = meeting
  Plan { date, theme, judge_id, prints_each }
}

fn Plan.to_meeting(self, round: Int = 0) -> Meeting {
  Meeting { date: @date, theme: @theme, judge_id: @judge_id, prints_each: @prints_each, round }
}

pub fn can_judge(db: State, tx: Tx, id: Str) -> Bool {
  db.guests.has(id) or is_judges_account(tx.members.get(id))
}

fn is_judges_account(person: Member?) -> Bool {
  person is some(found) and roles.is_judge(found.role) and not found.disabled
}

export query judges(_: Staff) -> List<Judge> {
  var found = database.members()
    .list().items
    .filter(person => is_judges_account(person))
    .map(person => Judge { id: person.id, name: account.name_of(database.state(), person.id) })
  found += database.state().guests
    .all()
    .to_list()
    .map(((id, name)) => Judge { id, name, is_guest: true })
  text_order.sort_by(edit found, judge => judge.name)
  found
}

export query plan(staff: Staff, db: State, id: Text) -> Plan { Plan(db.meeting_to_run(staff, id)) }

// Returns the new meeting's id.
export mutation schedule(
  _: Staff,
  edit db: State,
  edit tx: Tx,
  now: Now,
  zone: ServerZone,
  plan: Plan,
) -> Text {
  id = tx.new_id()
  check_date(db, plan.date, today(now, zone))
  check_judge(db, tx, id, plan.judge_id)
  db.meetings.insert(id, plan.to_meeting())
  id
}

export mutation change(
  staff: Staff,
  edit db: State,
  edit tx: Tx,
  now: Now,
  zone: ServerZone,
  id: Text,
  plan: Edit<Plan>,
) -> Plan {
  saved = db.meeting_to_run(staff, id)
  check_not_started(saved)
  changed = plan.over(Plan(saved))
  if changed.date != saved.date { check_date(db, changed.date, today(now, zone)) }
  if changed.judge_id != saved.judge_id { check_judge(db, tx, id, changed.judge_id) }
  db.meetings.put(id, changed.to_meeting(round: saved.round))
  changed
}

export mutation cancel(
  staff: Staff,
  edit db: State,
  now: Now,
  zone: ServerZone,
  seen: Seen<Heading>,
) {
  id = seen.value.id
  saved = db.meeting_to_run(staff, id)
  check_not_started(saved)
  seen.check_unchanged(meetings.heading(db, id, saved, today(now, zone)))
  db.cancel_meeting(id)
}

fn check_not_started(meeting: Meeting) {
  match meeting.stage {
    :entering => {}
    :judging => fail calls.invalid("This meeting is being judged. Reopen its entries first.")
    :closed => fail calls.invalid("This meeting has closed, so it can't be changed.")
  }
}

fn check_date(db: State, date: Date, day: Date) {
  claim if succeeds {
    every id: Text {
      if db.meetings.row(id) is some(other) {
        other.date < date or (other.date > date and other.stage is not :judging)
      }
    }
  }

  if date < day {
    fail calls.invalid("That date has already passed.", field: "date")
  }

  for other in db.meetings.all().values() {
    if other.date == date {
      fail calls.invalid("There's already a meeting on that date.", field: "date")
    }

    if other.date > date and other.stage is :judging {
      fail calls.invalid("Choose a date after the meeting that's being judged.", field: "date")
    }
  }
}

fn check_judge(db: State, tx: Tx, meeting_id: Str, chosen: Text?) {
  judge_id = chosen else return
  if not can_judge(db, tx, judge_id) {
    fail calls.invalid("That person isn't one of the club's judges.", field: "judge_id")
  }

  // This can happen to a member who has since been made a judge.
  if db.entries_by(judge_id, meeting_id) > 0 {
    fail calls.invalid(
      "They have a print in this meeting, so they can't judge it.",
      field: "judge_id",
    )
  }
}
