// The club's grades, and the points that each of them takes.
import calls { Edit, Seen }
import time { Date }
import unicode
import server/backend { Now, ServerZone, Staff, Tx, User }
import ../share/ladder { GradeName, Ladder }
import ./account
import ./meetings { today }
import ./roles
import ./state { Career, Move, State, viewer }

export query all(user: User, db: State) -> Ladder {
  viewer(user).check_is_member()
  db.ladder
}

// Someone whom a change to the grades would promote.
pub data Mover { id: Text, name: Text, grade_name: Text }

// It refuses bad names, so that the secretary isn't first asked about promotions to them.
// allow(mass-assignment): this only tries the ladder out.
export query would_promote(_: Staff, db: State, proposed: Ladder) -> List<Mover> {
  check_names(db, proposed)
  movers(db, proposed)
}

fn movers(db: State, proposed: Ladder) -> List<Mover> {
  db.due_promotion(proposed).map(id => Mover {
    id,
    name: account.name_of(db, id),
    grade_name: proposed.name_of(db.grade_of(id) + 1),
  })
}

// A promotion can't be undone, so this is refused unless the secretary has seen who it promotes.
// allow(mass-assignment): the secretary sets the whole ladder.
export mutation set(
  _: Staff,
  edit db: State,
  edit tx: Tx,
  now: Now,
  zone: ServerZone,
  promoting: Seen<List<Mover>>,
  change: Edit<Ladder>,
) -> Ladder {
  claim if succeeds { not (old db).awaits_results(zone.to_local(now).date) }

  db.check_grades_may_change(tx, today(now, zone))
  proposed = change.over(db.ladder)
  check_names(db, proposed)
  check_removals(db, proposed)
  promoting.check_unchanged(
    movers(db, proposed),
    message: "Who this would promote has changed. Save again to see.",
  )
  db.set_ladder(proposed, today(now, zone))
  proposed
}

// For a member who earned a grade before the club used this app. `grade` is a position among the
// names that were `offered`.
export mutation set_starting_grade(
  _: Staff,
  edit db: State,
  edit tx: Tx,
  now: Now,
  zone: ServerZone,
  member_id: Text,
  offered: Seen<List<GradeName>>,
  grade: Edit<Int>,
) -> Int {
  claim if succeeds { not (old db).awaits_results(zone.to_local(now).date) }

  // The member is then in the grade whose name was chosen.
  claim if succeeds {
    grade.over((old db).career_of(member_id).starting_grade) returns position
      and offered.value.get(position) == db.ladder.name_of(db.grade_of(member_id))
  }

  db.check_grades_may_change(tx, today(now, zone))
  if not roles.is_member(tx.members.get(member_id)?.role else 0) {
    fail calls.not_found("There's no such member.")
  }

  if not is_just_starting(db, member_id) {
    fail calls.invalid("They've won an award, so their grade now changes only by promotion.")
  }

  offered.check_unchanged(
    db.ladder.names(),
    message: "The grades have changed since you opened this. Cancel, and choose again.",
  )
  career = db.career_of(member_id)
  chosen = grade.over(career.starting_grade)
  if not (0 <= chosen <= db.ladder.top()) {
    fail calls.invalid("That isn't one of the club's grades.")
  }

  db.careers.put(member_id, Career { ..career, starting_grade: chosen })
  chosen
}

// For someone whose invitation is withdrawn.
pub fn forget_starting_grade(edit db: State, tx: Tx, member_id: Str, day: Date) {
  if db.careers.has(member_id) and is_just_starting(db, member_id) {
    db.check_grades_may_change(tx, day)
    db.careers.remove(member_id)
  }
}

fn is_just_starting(db: State, member_id: Str) -> Bool {
  not db.has_won(member_id) and db.career_of(member_id).promotions.is_empty()
}

fn check_names(db: State, proposed: Ladder) {
  var names = Set<Text>()
  for grade in 0..=proposed.top() {
    name = proposed.name_of(grade)
    if not names.add(unicode.name_key(name)) {
      fail calls.invalid("Two grades are called “{name}”.")
    }
  }

  Move { from, to } = db.settled_move(proposed) else return
  name = db.ladder.name_of(from)
  why = "Someone holds that grade or a higher one, or has shown a print in one."
  if from < db.settled_count() { fail calls.invalid("“{name}” can't be moved. {why}") }
  fail calls.invalid("“{name}” can't take the place of “{db.ladder.name_of(to)}”. {why}")
}

fn check_removals(db: State, proposed: Ladder) {
  used = db.highest_grade_used()
  if used > proposed.top() {
    name = db.ladder.name_of(used)
    fail calls.invalid("“{name}” can't be removed. Someone holds it, or has shown a print in it.")
  }
}
