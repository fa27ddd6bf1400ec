// The steps that the proofs in privacy.stet share.
part of state

// A copy of the club, with the other version of the print.
fn State.twin(self, user: User, swap: Swap) -> State {
  proved require @hides(user, swap)
  claim identical(result, State { ..self, prints: result.prints })
  claim result.prints.row(swap.id) == swap.print and result.prints.differs_only_at(@prints, swap.id)
  claim @looks_like(result, user)
  claim every id: Text {
    if @entry_count(id) returns a and result.entry_count(id) returns b { a == b }
  }

  claim every id: Text {
    if @shown_count(id) returns a and result.shown_count(id) returns b { a == b }
  }

  print = @prints.get(swap.id) else never
  prove print.entry?.meeting_id == swap.print.entry?.meeting_id
  prove print.showings.get(0)?.meeting_id == swap.print.showings.get(0)?.meeting_id
  prove print.showings.get(1)?.meeting_id == swap.print.showings.get(1)?.meeting_id
  var twin = copy self
  twin.prints.put(swap.id, swap.print)
  spec a = @prints.entries()
  spec b = twin.prints.entries()
  prove a.size == b.size
  prove every i in 0..a.size { a[i].0 == b[i].0 }
  twin
}

spec fn State.looks_like(self, twin: State, user: User) -> Bool {
  (a, b) = (@prints.entries(), twin.prints.entries())
  a.size == b.size
    and every i in 0..a.size { a[i].0 == b[i].0 and @differ_in_secret(user, a[i].1, b[i].1) }
}

spec fn as_viewer(user: User) -> Viewer {
  Viewer {
    id: user.id,
    is_member: roles.is_member(user.role),
    is_secretary: roles.is_secretary(user.role),
  }
}

proof fn same_glimpses(db: State, twin: State, user: User, meeting_id: Str) {
  require db.looks_like(twin, user) and identical(db.papers, twin.papers)
  claim if db.meetings.row(meeting_id) is some(meeting) {
    identical(
      db.rows_glimpsed(as_viewer(user), meeting_id, meeting),
      twin.rows_glimpsed(as_viewer(user), meeting_id, meeting),
    )
  }

  if db.meetings.row(meeting_id) is some(meeting) {
    sees_marks = db.part_in(as_viewer(user), meeting_id, meeting) is not none
    same_view(
      db.prints.entries(),
      twin.prints.entries(),
      print => print.entry?.meeting_id == meeting_id,
      (id, print) => as_viewer(user).glimpse(sees_marks, id, print),
    )
  }
}

proof fn same_results(db: State, twin: State, user: User, meeting_id: Str) {
  require db.looks_like(twin, user)
  claim identical(
    db.rows_shown_in(meeting_id)
      .map(((id, print)) => (id, as_viewer(user).shown(print, meeting_id))),
    twin.rows_shown_in(meeting_id)
      .map(((id, print)) => (id, as_viewer(user).shown(print, meeting_id))),
  )

  same_view(
    db.prints.entries(),
    twin.prints.entries(),
    print => print.showings.any(it => it.meeting_id == meeting_id),
    (id, print) => (id, as_viewer(user).shown(print, meeting_id)),
  )
}

proof fn same_marks_given(db: State, twin: State, user: User, meeting_id: Str) {
  require db.looks_like(twin, user)
  claim db.marks_given(meeting_id) == twin.marks_given(meeting_id)

  same_view(
    db.prints.entries(),
    twin.prints.entries(),
    print => print.entry?.meeting_id == meeting_id and print.entry?.mark is not none,
    (id, _) => id,
  )
}

proof fn same_known_prints(db: State, twin: State, user: User, member_id: Str) {
  require db.looks_like(twin, user)
  claim identical(
    db.rows_known_to(as_viewer(user), member_id),
    twin.rows_known_to(as_viewer(user), member_id),
  )

  same_view(
    db.prints.entries(),
    twin.prints.entries(),
    print => print.maker_id == member_id and as_viewer(user).may_know_maker(print),
    (id, print) => (id, as_viewer(user).known(print)),
  )
}

spec fn State.first_title_by(self, member_id: Str, key: Str) -> Title? {
  @rows_going_by(member_id, key).first()?.1.title
}

proof fn same_first_title(db: State, twin: State, user: User, key: Str) {
  require db.looks_like(twin, user)
  claim db.first_title_by(user.id, key) == twin.first_title_by(user.id, key)

  same_view(
    db.prints.entries(),
    twin.prints.entries(),
    print => print.maker_id == user.id and print.goes_by(key),
    (_, print) => Text(print.title),
  )
}

proof fn same_awards(db: State, twin: State, user: User, member_id: Str) {
  require db.looks_like(twin, user)
  claim identical(awards_in(db.results_of(member_id)), awards_in(twin.results_of(member_id)))

  same_awards_in(db, db.prints.entries(), twin.prints.entries(), user, member_id)
}

proof fn same_awards_in(
  db: State,
  a: [(Text, Print)],
  b: [(Text, Print)],
  user: User,
  member_id: Str,
) {
  require a.size == b.size and every i in 0..a.size { db.differ_in_secret(user, a[i].1, b[i].1) }
  claim identical(
    awards_in(
      a.filter(((_, print)) => print.maker_id == member_id).flat_map(((_, print)) => print.showings)
    ),
    awards_in(
      b.filter(((_, print)) => print.maker_id == member_id).flat_map(((_, print)) => print.showings)
    ),
  )

  if a.size > 0 {
    (one, other) = (a[a.size - 1].1, b[a.size - 1].1)
    prove identical(awards_in(one.showings), awards_in(other.showings))
    prove one.maker_id == other.maker_id or awards_in(one.showings).is_empty()
    same_awards_in(db, a[..a.size - 1], b[..b.size - 1], user, member_id)
  }
}

// Two tables give the same list, if row by row the same ones are wanted, and those look the same.
proof fn same_view<T: Exact>(
  a: [(Text, Print)],
  b: [(Text, Print)],
  is_wanted: fn(Print) -> Bool,
  see: fn(Text, Print) -> T,
) {
  require a.size == b.size
  require every i in 0..a.size {
    is_wanted(a[i].1) == is_wanted(b[i].1)
      and if is_wanted(a[i].1) { identical(see(a[i].0, a[i].1), see(b[i].0, b[i].1)) }
  }

  claim identical(
    a.filter(((_, print)) => is_wanted(print)).map(((id, print)) => see(id, print)),
    b.filter(((_, print)) => is_wanted(print)).map(((id, print)) => see(id, print)),
  )

  if a.size > 0 { same_view(a[..a.size - 1], b[..b.size - 1], is_wanted, see) }
}
