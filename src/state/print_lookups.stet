// Finding prints by the table's indexes. The rules and the code both use these, so each is proved
// to give what a search of the whole table would, in the order of the prints' ids.
part of state

fn State.made_by(self, member_id: Str) -> List<(Text, Print)> {
  claim identical(result[..], @rows_made_by(member_id))

  rows = @prints.all_with_key(it => it.maker, member_id).to_list()
  proof same_rows(rows, @prints.entries(), print => print.maker_id == member_id)
  rows
}

spec fn State.rows_made_by(self, member_id: Str) -> [(Text, Print)] {
  @prints.entries().filter(((_, print)) => print.maker_id == member_id)
}

fn State.entered_in(self, meeting_id: Str) -> List<(Text, Print)> {
  claim identical(result[..], @rows_entered_in(meeting_id))

  rows = @prints.all_with_key(it => it.entered_in, meeting_id).to_list()
  proof same_rows(rows, @prints.entries(), print => print.entry?.meeting_id == meeting_id)
  rows
}

spec fn State.rows_entered_in(self, meeting_id: Str) -> [(Text, Print)] {
  @prints.entries().filter(((_, print)) => print.entry?.meeting_id == meeting_id)
}

fn State.shown_in(self, meeting_id: Str) -> List<(Text, Print)> {
  claim identical(result[..], @rows_shown_in(meeting_id))

  rows = @prints.all_with_key(it => it.shown_in, meeting_id).to_list()
  proof same_rows(
    rows,
    @prints.entries(),
    print => print.showings.any(it => it.meeting_id == meeting_id),
  )
  rows
}

spec fn State.rows_shown_in(self, meeting_id: Str) -> [(Text, Print)] {
  @prints.entries().filter(((_, print)) => print.showings.any(it => it.meeting_id == meeting_id))
}

// Those that have this title, or have kept it. There's more than one only if an earlier build told
// their titles apart.
fn State.titled(self, member_id: Str, title: Title) -> List<(Text, Print)> {
  claim identical(result[..], @rows_titled(member_id, title))

  key = prints.title_key(title)
  rows = @made_by(member_id).filter(((_, print)) => print.title_keys().has(key))
  proof same_rows(rows, @prints.entries(), print => print.is_titled(member_id, title))
  rows
}

spec fn State.rows_titled(self, member_id: Str, title: Title) -> [(Text, Print)] {
  @rows_going_by(member_id, prints.title_key(title))
}

spec fn State.rows_going_by(self, member_id: Str, key: Str) -> [(Text, Print)] {
  @prints.entries().filter(((_, print)) => print.maker_id == member_id and print.goes_by(key))
}

// It's false if an earlier build gave one of this print's titles to another of its maker's.
fn State.is_only_one(self, print: Print) -> Bool {
  claim result == @has_no_namesake(print)

  own = @made_by(print.maker_id).map(((_, it)) => it)
  prove every key: Text {
    own.count(it => it.goes_by(key)) == @rows_going_by(print.maker_id, key).size
  }

  print.is_only_one(print.title_keys(), prints.title_uses(own, own.map(it => it.title_keys())))
}

spec fn State.has_no_namesake(self, print: Print) -> Bool {
  opaque

  every key: Text {
    if print.goes_by(key) { @rows_going_by(print.maker_id, key).size == 1 }
  }
}

// Every result that a member has had. Claims may use this, and code can't.
pub spec fn State.results_of(self, member_id: Str) -> [Showing] {
  @rows_made_by(member_id).flat_map(((_, print)) => print.showings)
}

// They have remarks, so other modules get only a tally of them.
fn State.showings_by(self, member_id: Str) -> List<Showing> {
  claim identical(result[..], @results_of(member_id))

  @made_by(member_id).flat_map(((_, print)) => print.showings)
}

// The results that won something, without their remarks. Nothing in these is secret.
fn State.awards_won_by(self, member_id: Str) -> List<Showing> {
  claim identical(result[..], awards_in(@results_of(member_id)))

  @showings_by(member_id)
    .filter(it => it.award is not :nothing)
    .map(it => Showing { ..it, remark: "" })
}

spec fn awards_in(showings: [Showing]) -> [Showing] {
  showings.filter(it => it.award is not :nothing).map(it => Showing { ..it, remark: "" })
}

// Everyone who has a print, in the order of their ids.
fn State.maker_ids(self) -> List<Text> {
  claim every id: Text {
    if not @results_of(id).is_empty() { result.has(id) }
  }

  Set.of(@prints.all().values().map(print => print.maker_id)).keys().sorted()
}

// Two lists in the order of their ids are the same, if they have the same rows.
proof fn same_rows(found: [(Text, Print)], all: [(Text, Print)], is_wanted: fn(Print) -> Bool) {
  require found.strictly_sorted((a, b) => a.0 < b.0) and all.strictly_sorted((a, b) => a.0 < b.0)
  require every row in found { all.has(row) and is_wanted(row.1) }
  require every row in all {
    if is_wanted(row.1) { found.has(row) }
  }

  claim identical(found, all.filter(((_, print)) => is_wanted(print)))

  same_members_sorted(found, all.filter(((_, print)) => is_wanted(print)), (a, b) => a.0 < b.0)
}

// A maker knows all of their own prints, so they can count those that have a title.
proof fn same_title_count(db: State, who: Viewer, own: [(Text, Print)], key: Str) {
  require is_permutation(own, db.rows_known_to(who, who.id))
  claim own.map(((_, it)) => it).count(it => it.goes_by(key)) == db.rows_going_by(who.id, key).size
}

// If only one row has a title, then any that has it is that row.
proof fn only_row_titled(db: State, id: Text, member_id: Str, title: Title) {
  require db.prints.row(id) is some(print) and print.is_titled(member_id, title)
  claim if db.rows_titled(member_id, title).size <= 1 {
    every other: Text {
      if db.prints.row(other) is some(print) and print.is_titled(member_id, title) { other == id }
    }
  }
}

// Two tables give a member the same results, if row by row they have the same makers and results.
proof fn same_showings(a: [(Text, Print)], b: [(Text, Print)], member_id: Str) {
  require a.size == b.size
  require every i in 0..a.size {
    a[i].1.maker_id == b[i].1.maker_id and identical(a[i].1.showings, b[i].1.showings)
  }

  claim identical(
    a.filter(((_, print)) => print.maker_id == member_id).flat_map(((_, print)) => print.showings),
    b.filter(((_, print)) => print.maker_id == member_id).flat_map(((_, print)) => print.showings),
  )

  if a.size > 0 { same_showings(a[..a.size - 1], b[..b.size - 1], member_id) }
}

// A print that has a try left gives it to each of its titles, unless it shares one.
proof fn has_a_try_if_alone(db: State, id: Text, print: Print, title: Title) {
  require identical(db.prints.row(id), some(print)) and print.is_titled(print.maker_id, title)
  require prints.title_key(title) != ""
    and print.entry is none
    and prints.has_a_try_left(print.showings)
  require db.has_no_namesake(print)
  claim db.rows_titled(print.maker_id, title).size == 1
  claim db.title_has_a_try(print.maker_id, title)

  prove db.rows_going_by(print.maker_id, prints.title_key(title)).size == 1

  only_row_titled(db, id, print.maker_id, title)
}

proof fn has_no_try_left(db: State, member_id: Str, title: Title) {
  require db.has_had_its_tries(member_id, title)
  claim not db.title_has_a_try(member_id, title)
}
