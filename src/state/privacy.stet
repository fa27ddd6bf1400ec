// Proves that what a user is sent doesn't depend on anything that's kept from them. Each proof asks
// the same question of the club and of a twin, in which a print has other secrets, and compares the
// replies or the refusals. Nothing calls this code. Add a proof for each new query that reads
// prints.
part of state

import server/backend { Now, ServerZone }
import ../careers
import ../entries
import ../judging
import ../meetings
import ../paper
import ../results
import ../standings

// Whether the user is its judge, its copier and still a secretary, or its checker and still a
// member.
spec fn State.may_know_marks(self, user: User, meeting_id: Str) -> Bool {
  @meetings.row(meeting_id)?.judge_id == user.id
    or (@papers.row(meeting_id)?.copier_id == user.id and user.role >= Role.secretary.rank())
    or (@papers.row(meeting_id)?.checker_id == user.id and user.role >= Role.member.rank())
}

// Whether two versions of a print differ only in what's kept from this user. While it's entered,
// that's its maker, and the grade that they held at its first try. Others may know that it has a
// mark, but not which.
spec fn State.differ_in_secret(self, user: User, one: Print, other: Print) -> Bool {
  is_anonymous = one.entry is not none and one.maker_id != user.id and other.maker_id != user.id
  one.title == other.title
    and one.old_titles == other.old_titles
    and (is_anonymous or one.maker_id == other.maker_id)
    and match (one.entry, other.entry) {
      (some(a), some(b)) => a.meeting_id == b.meeting_id
        and (a.mark is none) == (b.mark is none)
        and (not @may_know_marks(user, a.meeting_id) or a == b)
      (a, b) => a == b
    }
    and one.showings.size == other.showings.size
    and every i, a in one.showings {
      b = other.showings[i]
      a.meeting_id == b.meeting_id
        and a.judge_id == b.judge_id
        and a.award == b.award
        and (is_anonymous or a.grade == b.grade)
        and (a.remark == b.remark or (user.id != one.maker_id and user.id != a.judge_id))
    }
}

// A definition that let nothing differ would make every proof below pass.
pub proof fn makers_marks_and_remarks_are_secret(db: State, user: User, one: Print, other: Print) {
  spec is_secret = db.differ_in_secret(user, one, other)
  spec is_outsider = user.id != one.maker_id and user.id != other.maker_id
  claim if is_outsider
      and one.entry is not none
      and other == Print { ..one, maker_id: other.maker_id } {
    is_secret
  }

  claim if one.entry is some(a) and other.entry is some(b) and other == Print { ..one, entry: b } {
    if a.meeting_id == b.meeting_id and a.mark is not none and b.mark is not none {
      is_secret or db.may_know_marks(user, a.meeting_id)
    }
  }

  claim if is_outsider and other == one.without_remarks() {
    is_secret or any it in one.showings { it.judge_id == user.id }
  }
}

// Another version of the print that has this id.
pub data Swap { id: Text, print: Print }

spec fn State.hides(self, user: User, swap: Swap) -> Bool {
  @prints.row(swap.id) is some(print) and @differ_in_secret(user, print, swap.print)
}

type Outcome<T, E> = replied(T) | refused(E)

fn outcome<T, E>(ask: fn() -> T fails E) -> Outcome<T, E> {
  :replied(ask() catch failure { return :refused(failure) })
}

pub fn wall_keeps_secrets(db: State, user: User, swap: Swap, meeting_id: Text) -> ProofOnly<Bool>
    fails nothing {
  proved require db.hides(user, swap)
  claim result

  twin = db.twin(user, swap)
  proof same_glimpses(db, twin, user, meeting_id)
  real = outcome(() => judging.wall(user, db, meeting_id))
  other = outcome(() => judging.wall(user, twin, meeting_id))
  proof_only(identical(real, other))
}

pub fn marking_keeps_secrets(
  db: State,
  user: User,
  swap: Swap,
  place: Place,
  given: Mark?,
) -> ProofOnly<Bool> fails nothing {
  proved require db.hides(user, swap)
  claim result

  var club = copy db, twin = db.twin(user, swap)
  proof same_glimpses(db, twin, user, place.meeting_id)

  // allow(lost-edit): only the reply is compared.
  real = outcome(() => judging.mark(user, edit club, place, given))

  // allow(lost-edit): only the reply is compared.
  other = outcome(() => judging.mark(user, edit twin, place, given))
  proof_only(identical(real, other))
}

pub fn remarking_keeps_secrets(
  db: State,
  user: User,
  swap: Swap,
  place: Place,
  change: calls.Edit<Remark>,
) -> ProofOnly<Bool> fails nothing {
  proved require db.hides(user, swap)
  claim result

  var club = copy db, twin = db.twin(user, swap)
  proof same_glimpses(db, twin, user, place.meeting_id)

  // allow(lost-edit): only the reply is compared.
  real = outcome(() => judging.remark(user, edit club, place, change))

  // allow(lost-edit): only the reply is compared.
  other = outcome(() => judging.remark(user, edit twin, place, change))
  proof_only(identical(real, other))
}

pub fn marking_the_rest_keeps_secrets(
  db: State,
  user: User,
  swap: Swap,
  seen: calls.Seen<judging.Unmarked>,
) -> ProofOnly<Bool> fails nothing {
  proved require db.hides(user, swap)
  claim result

  var club = copy db, twin = db.twin(user, swap)
  proof same_glimpses(db, twin, user, seen.value.meeting_id)

  // allow(lost-edit): only the reply is compared.
  real = outcome(() => judging.mark_the_rest(user, edit club, seen))

  // allow(lost-edit): only the reply is compared.
  other = outcome(() => judging.mark_the_rest(user, edit twin, seen))
  proof_only(identical(real, other))
}

pub fn confirming_keeps_secrets(
  db: State,
  user: User,
  swap: Swap,
  seen: calls.Seen<paper.Copied>,
) -> ProofOnly<Bool> fails nothing {
  proved require db.hides(user, swap)
  claim result

  var club = copy db, twin = db.twin(user, swap)
  proof same_glimpses(db, twin, user, seen.value.meeting_id)

  // allow(lost-edit): only the reply is compared.
  real = outcome(() => paper.confirm(user, edit club, seen))

  // allow(lost-edit): only the reply is compared.
  other = outcome(() => paper.confirm(user, edit twin, seen))
  proof_only(identical(real, other))
}

pub fn correcting_keeps_secrets(
  db: State,
  user: User,
  swap: Swap,
  now: Now,
  zone: ServerZone,
  print_id: Text,
  title: calls.Edit<Title>,
) -> ProofOnly<Bool> fails nothing {
  proved require db.hides(user, swap)
  claim result

  var club = copy db, twin = db.twin(user, swap)
  prove every key: Text {
    db.first_title_by(user.id, key) == twin.first_title_by(user.id, key)
  } by {
    same_first_title(db, twin, user, key)
  }

  // allow(lost-edit): only the reply is compared.
  real = outcome(() => entries.correct_title(user, edit club, now, zone, print_id, title))

  // allow(lost-edit): only the reply is compared.
  other = outcome(() => entries.correct_title(user, edit twin, now, zone, print_id, title))
  proof_only(identical(real, other))
}

// The sheet is handed around, so whoever prints it, it keeps what's secret from any reader at all.
pub fn sheet_keeps_secrets(
  db: State,
  staff: Staff,
  reader: User,
  swap: Swap,
  now: Now,
  zone: ServerZone,
  meeting_id: Text,
) -> ProofOnly<Bool> fails nothing {
  proved require db.hides(reader, swap)
  claim result

  twin = db.twin(reader, swap)
  proof same_view(
    db.prints.entries(),
    twin.prints.entries(),
    print => print.entry?.meeting_id == meeting_id,
    (id, print) => title_only(id, print),
  )
  real = outcome(() => paper.sheet(staff, db, now, zone, meeting_id))
  other = outcome(() => paper.sheet(staff, twin, now, zone, meeting_id))
  proof_only(identical(real, other))
}

pub fn results_keep_secrets(db: State, user: User, swap: Swap, meeting_id: Text) -> ProofOnly<Bool>
    fails nothing {
  proved require db.hides(user, swap)
  claim result

  twin = db.twin(user, swap)
  proof same_results(db, twin, user, meeting_id)
  shown = outcome(() => db.results_for(viewer(user), meeting_id))
  shown_in_twin = outcome(() => twin.results_for(viewer(user), meeting_id))
  prove identical(shown, shown_in_twin)
  real = outcome(() => results.of_meeting(user, db, meeting_id))
  other = outcome(() => results.of_meeting(user, twin, meeting_id))
  proof_only(identical(real, other))
}

pub fn meeting_keeps_secrets(
  db: State,
  user: User,
  swap: Swap,
  now: Now,
  zone: ServerZone,
  meeting_id: Text,
) -> ProofOnly<Bool> fails nothing {
  proved require db.hides(user, swap)
  claim result

  twin = db.twin(user, swap)
  proof same_marks_given(db, twin, user, meeting_id)
  real = outcome(() => meetings.one(user, db, now, zone, meeting_id))
  other = outcome(() => meetings.one(user, twin, now, zone, meeting_id))
  proof_only(identical(real, other))
}

pub fn calendar_keeps_secrets(
  db: State,
  user: User,
  swap: Swap,
  now: Now,
  zone: ServerZone,
) -> ProofOnly<Bool> fails nothing {
  proved require db.hides(user, swap)
  claim result

  twin = db.twin(user, swap)
  prove every id: Text { db.marks_given(id) == twin.marks_given(id) } by {
    same_marks_given(db, twin, user, id)
  }

  real = outcome(() => meetings.list(user, db, now, zone))
  other = outcome(() => meetings.list(user, twin, now, zone))
  proof_only(identical(real, other))
}

pub fn own_entries_keep_secrets(
  db: State,
  user: User,
  swap: Swap,
  meeting_id: Text,
) -> ProofOnly<Bool> fails nothing {
  proved require db.hides(user, swap)
  claim result

  twin = db.twin(user, swap)
  proof same_known_prints(db, twin, user, user.id)
  real = outcome(() => entries.mine(user, db, meeting_id))
  other = outcome(() => entries.mine(user, twin, meeting_id))
  proof_only(identical(real, other))
}

pub fn member_page_keeps_secrets(
  db: State,
  user: User,
  swap: Swap,
  member_id: Text,
) -> ProofOnly<Bool> fails nothing {
  proved require db.hides(user, swap)
  claim result

  twin = db.twin(user, swap)
  proof same_known_prints(db, twin, user, member_id)
  proof same_awards(db, twin, user, member_id)
  shown = outcome(() => db.prints_on_record(viewer(user), member_id))
  shown_in_twin = outcome(() => twin.prints_on_record(viewer(user), member_id))
  prove identical(shown, shown_in_twin)
  (s1, s2) = (standings.standing(db, member_id), standings.standing(twin, member_id))
  prove identical(s1, s2)
  real = outcome(() => careers.of_member(user, db, member_id))
  other = outcome(() => careers.of_member(user, twin, member_id))
  proof_only(identical(real, other))
}

// This is a row of the standings, which are made from nothing else but the list of members.
pub fn standing_keeps_secrets(db: State, user: User, swap: Swap, member_id: Text) -> ProofOnly<Bool>
    fails nothing {
  proved require db.hides(user, swap)
  claim result

  twin = db.twin(user, swap)
  proof same_awards(db, twin, user, member_id)
  real = standings.standing(db, member_id)
  other = standings.standing(twin, member_id)
  proof_only(identical(real, other))
}
