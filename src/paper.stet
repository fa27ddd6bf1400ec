// Judging on paper: the judge's sheet, and the check that the copier's marks are those on it.
import calls { Seen }
import extra/text_order
import server/backend { Now, ServerZone, Staff, Tx, User }
import server/members { Member }
import ../share/awards { Mark }
import ./account
import ./meetings { Heading, today }
import ./roles
import ./state { database, Hung, State, viewer }

pub data Sheet { heading: Heading, prints: List<Hung> }

export query sheet(staff: Staff, db: State, now: Now, zone: ServerZone, meeting_id: Text) -> Sheet {
  meeting = db.meeting_to_run(staff, meeting_id)
  Sheet {
    heading: meetings.heading(db, meeting_id, meeting, today(now, zone)),
    prints: db.sheet_for(staff, meeting_id),
  }
}

pub data Checker { key id: Text, name: Text }

// Who has entered mustn't matter, or the copier could tell.
fn can_check(person: Member?) -> Bool {
  person is some(found) and roles.is_member(found.role) and not found.disabled
}

// Those whom this secretary could name.
export query checkers(staff: Staff) -> List<Checker> {
  var found = database.members()
    .list().items
    .filter(person => can_check(person) and person.id != staff.id)
    .map(person => Checker { id: person.id, name: account.name_of(database.state(), person.id) })
  text_order.sort_by(edit found, checker => checker.name)
  found
}

export mutation name_checker(
  staff: Staff,
  edit db: State,
  edit tx: Tx,
  meeting_id: Text,
  round: Int,
  checker_id: Text,
) {
  claim if succeeds { db.meetings.row(meeting_id)?.round == round }

  (meeting, paper) = db.meeting_to_copy(staff, tx, meeting_id)
  if round != meeting.round {
    fail calls.invalid("The entries have been reopened since then.")
  }

  if checker_id == paper.copier_id or not can_check(tx.members.get(checker_id)) {
    fail calls.invalid("Choose another of the club's members.", field: "checker_id")
  }

  db.name_checker(meeting_id, paper, checker_id)
}

// The marks in the order of their numbers, in one judging of a meeting.
pub data Copied { meeting_id: Text, round: Int, marks: List<Mark?> }

export mutation confirm(user: User, edit db: State, seen: Seen<Copied>) {
  claim if succeeds {
    db.meetings.row(seen.value.meeting_id)?.round == seen.value.round
      and viewer(user) returns asker
      and (old db).wall_for(asker, seen.value.meeting_id) returns wall
      and seen.value.marks == wall.map(print => print.mark)
  }

  (who, meeting_id) = (viewer(user), seen.value.meeting_id)
  (meeting, paper) = db.meeting_to_check(who, meeting_id)
  marks = db.wall_for(who, meeting_id).map(print => print.mark)
  seen.check_unchanged(
    Copied { meeting_id, round: meeting.round, marks },
    message: "The marks have changed since you saw them. Check them again.",
  )
  db.confirm_marks(meeting_id, paper)
}
