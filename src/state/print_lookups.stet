// Finding prints by the table's indexes. The rules and the code both use these, so each is proved
// to give what a search of the whole table would, in the order of the prints' ids.
part of state

fn State.made_by(self, member_id: Str) -> List<(Text, Print)> {
  claim identical(result[..], @rows_made_by(member_id))

  rows = @prints.all_with_key(it => it.maker, member_id).to_list()
  proof same_rows(rows, @prints.entries(), print => print.maker_id == member_id)
  rows
}

spec fn State.rows_made_by(self, member_id: Str) -> [(Text, Print)] {
  @prints.entries().filter(((_, print)) => print.maker_id == member_id)
}

fn State.entered_in(self, meeting_id: Str) -> List<(Text, Print)> {
  claim identical(result[..], @rows_entered_in(meeting_id))

  rows = @prints.all_with_key(it => it.entered_in, meeting_id).to_list()
  proof same_rows(rows, @prints.entries(), print => print.entry?.meeting_id == meeting_id)
  rows
}

spec fn State.rows_entered_in(self, meeting_id: Str) -> [(Text, Print)] {
  @prints.entries().filter(((_, print)) => print.entry?.meeting_id == meeting_id)
}

fn State.shown_in(self, meeting_id: Str) -> List<(Text, Print)> {
  claim identical(result[..], @rows_shown_in(meeting_id))

  rows = @prints.all_with_key(it => it.shown_in, meeting_id).to_list()
  proof same_rows(
    rows,
    @prints.entries(),
    print => print.showings.any(it => it.meeting_id == meeting_id),
  )
  rows
}

spec fn State.rows_shown_in(self, meeting_id: Str) -> [(Text, Print)] {
  @prints.entries().filter(((_, print)) => print.showings.any(it => it.meeting_id == meeting_id))
}

// Those that have this title, or have kept it. There's more than one only if an earlier build told
// their titles apart.
fn State.titled(self, member_id: Str, title: Title) -> List<(Text, Print)> {
  claim identical(result[..], @rows_titled(member_id, title))

  key = prints.title_key(title)
  rows = @made_by(member_id).filter(((_, print)) => print.goes_by(key))
  proof same_rows(rows, @prints.entries(), print => print.is_titled(member_id, title))
  rows
}

spec fn State.rows_titled(self, member_id: Str, title: Title) -> [(Text, Print)] {
  @prints.entries().filter(((_, print)) => print.is_titled(member_id, title))
}

// Whether an earlier build gave another of its maker's prints a title that this one goes by.
fn State.shares_a_title(self, id: Str, print: Print) -> Bool {
  keys = print.title_keys()
  @made_by(print.maker_id).any(((other_id, other)) => {
    other_id != id and other.title_keys().any(key => keys.has(key))
  })
}

// Every result that a member has had. Claims may use this, and code can't.
pub spec fn State.results_of(self, member_id: Str) -> [Showing] {
  @rows_made_by(member_id).flat_map(((_, print)) => print.showings)
}

// They have remarks, so other modules get only a tally of them.
fn State.showings_by(self, member_id: Str) -> List<Showing> {
  claim identical(result[..], @results_of(member_id))

  @made_by(member_id).flat_map(((_, print)) => print.showings)
}

// The results that won something, without their remarks. Nothing in these is secret.
fn State.awards_won_by(self, member_id: Str) -> List<Showing> {
  claim identical(result[..], awards_in(@results_of(member_id)))

  @showings_by(member_id)
    .filter(it => it.award is not :nothing)
    .map(it => Showing { ..it, remark: "" })
}

spec fn awards_in(showings: [Showing]) -> [Showing] {
  showings.filter(it => it.award is not :nothing).map(it => Showing { ..it, remark: "" })
}

// Everyone who has a print, in the order of their ids.
fn State.maker_ids(self) -> List<Text> {
  claim every id: Text {
    if not @results_of(id).is_empty() { result.has(id) }
  }

  Set.of(@prints.all().values().map(print => print.maker_id)).keys().sorted()
}

// Two lists in the order of their ids are the same, if they have the same rows.
proof fn same_rows(found: [(Text, Print)], all: [(Text, Print)], is_wanted: fn(Print) -> Bool) {
  require found.strictly_sorted((a, b) => a.0 < b.0) and all.strictly_sorted((a, b) => a.0 < b.0)
  require every row in found { all.has(row) and is_wanted(row.1) }
  require every row in all {
    if is_wanted(row.1) { found.has(row) }
  }

  claim identical(found, all.filter(((_, print)) => is_wanted(print)))

  same_members_sorted(found, all.filter(((_, print)) => is_wanted(print)), (a, b) => a.0 < b.0)
}

// A maker knows all of their own prints, so they can count those that have a title.
proof fn same_title_count(db: State, who: Viewer, own: [(Text, Print)], title: Title) {
  require is_permutation(own, db.rows_known_to(who, who.id))
  claim own.map(((_, it)) => it).count(it => it.goes_by(prints.title_key(title)))
    == db.rows_titled(who.id, title).size
}

// If only one row has a title, then any that has it is that row.
proof fn only_row_titled(db: State, id: Text, member_id: Str, title: Title) {
  require db.prints.row(id) is some(print) and print.is_titled(member_id, title)
  claim if db.rows_titled(member_id, title).size <= 1 {
    every other: Text {
      if db.prints.row(other) is some(print) and print.is_titled(member_id, title) { other == id }
    }
  }
}
