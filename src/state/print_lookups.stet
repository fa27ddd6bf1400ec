// Finding prints by the table's indexes. The rules and the code both use these, so each is proved
// to give what a search of the whole table would, in the order of the prints' ids.
part of state

fn State.made_by(self, member_id: Str) -> List<(Text, Print)> {
  claim identical(result[..], @rows_made_by(member_id))

  rows = @prints.all_with_key(it => it.maker, member_id).to_list()
  proof same_rows(rows, @prints.entries(), print => print.maker_id == member_id)
  rows
}

spec fn State.rows_made_by(self, member_id: Str) -> [(Text, Print)] {
  @prints.entries().filter(((_, print)) => print.maker_id == member_id)
}

fn State.entered_in(self, meeting_id: Str) -> List<(Text, Print)> {
  claim identical(result[..], @rows_entered_in(meeting_id))

  rows = @prints.all_with_key(it => it.entered_in, meeting_id).to_list()
  proof same_rows(rows, @prints.entries(), print => print.entry?.meeting_id == meeting_id)
  rows
}

spec fn State.rows_entered_in(self, meeting_id: Str) -> [(Text, Print)] {
  @prints.entries().filter(((_, print)) => print.entry?.meeting_id == meeting_id)
}

fn State.shown_in(self, meeting_id: Str) -> List<(Text, Print)> {
  claim identical(result[..], @rows_shown_in(meeting_id))

  rows = @prints.all_with_key(it => it.shown_in, meeting_id).to_list()
  proof same_rows(
    rows,
    @prints.entries(),
    print => print.showings.any(it => it.meeting_id == meeting_id),
  )
  rows
}

spec fn State.rows_shown_in(self, meeting_id: Str) -> [(Text, Print)] {
  @prints.entries().filter(((_, print)) => print.showings.any(it => it.meeting_id == meeting_id))
}

// Every result that a member has had. Claims may use this, and code can't.
pub spec fn State.results_of(self, member_id: Str) -> [Showing] {
  @rows_made_by(member_id).flat_map(((_, print)) => print.showings)
}

// They have remarks, so other modules get only a tally of them.
fn State.showings_by(self, member_id: Str) -> List<Showing> {
  claim identical(result[..], @results_of(member_id))

  @made_by(member_id).flat_map(((_, print)) => print.showings)
}

// The results that won something, without their remarks. Nothing in these is secret.
fn State.awards_won_by(self, member_id: Str) -> List<Showing> {
  claim identical(result[..], awards_in(@results_of(member_id)))

  @showings_by(member_id)
    .filter(it => it.award is not :nothing)
    .map(it => Showing { ..it, remark: "" })
}

spec fn awards_in(showings: [Showing]) -> [Showing] {
  showings.filter(it => it.award is not :nothing).map(it => Showing { ..it, remark: "" })
}

// Everyone who has a print, in the order of their ids.
fn State.maker_ids(self) -> List<Text> {
  claim every id: Text {
    if not @results_of(id).is_empty() { result.has(id) }
  }

  Set.of(@prints.all().values().map(print => print.maker_id)).keys().sorted()
}

// Two lists in the order of their ids are the same, if they have the same rows.
proof fn same_rows(found: [(Text, Print)], all: [(Text, Print)], is_wanted: fn(Print) -> Bool) {
  require found.strictly_sorted((a, b) => a.0 < b.0) and all.strictly_sorted((a, b) => a.0 < b.0)
  require every row in found { all.has(row) and is_wanted(row.1) }
  require every row in all {
    if is_wanted(row.1) { found.has(row) }
  }

  claim identical(found, all.filter(((_, print)) => is_wanted(print)))

  same_members_sorted(found, all.filter(((_, print)) => is_wanted(print)), (a, b) => a.0 < b.0)
}
