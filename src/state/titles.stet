// Which of a maker's saved prints a typed title means. prints.stet says when two titles are the
// same, and what namesakes are.
part of state

// The print that this title means, or none if it's a new title. Of namesakes, it's the first.
fn State.print_titled(self, member_id: Str, title: Title) -> (Text, Print)? {
  claim (result is none) == @rows_titled(member_id, title).is_empty()
  claim if result is some((id, print)) {
    identical(@prints.row(id), some(print)) and print.is_titled(member_id, title)
  }

  try @titled(member_id, title).first()
}

// Those that have this title, or have kept it.
fn State.titled(self, member_id: Str, title: Title) -> List<(Text, Print)> {
  claim identical(result[..], @rows_titled(member_id, title))

  key = prints.title_key(title)
  rows = @made_by(member_id).filter(((_, print)) => print.title_keys().has(key))
  proof same_rows(rows, @prints.entries(), print => print.is_titled(member_id, title))
  rows
}

spec fn State.rows_titled(self, member_id: Str, title: Title) -> [(Text, Print)] {
  @rows_going_by(member_id, prints.title_key(title))
}

spec fn State.rows_going_by(self, member_id: Str, key: Str) -> [(Text, Print)] {
  @prints.entries().filter(((_, print)) => print.maker_id == member_id and print.goes_by(key))
}

fn State.has_namesake(self, print: Print) -> Bool {
  claim result == not @has_no_namesake(print)

  own = @made_by(print.maker_id).map(((_, it)) => it)
  prove every key: Text {
    own.count(it => it.goes_by(key)) == @rows_going_by(print.maker_id, key).size
  }

  not print.has_no_namesake_in(
    print.title_keys(),
    prints.title_uses(own, own.map(it => it.title_keys())),
  )
}

spec fn State.has_no_namesake(self, print: Print) -> Bool {
  opaque

  every key: Text {
    if print.goes_by(key) { @rows_going_by(print.maker_id, key).size == 1 }
  }
}

// Whether the member could enter this title, in a meeting that has room for it.
pub spec fn State.title_has_a_try(self, member_id: Str, title: Title) -> Bool {
  opaque

  prints.title_key(title) != "" and @rows_titled(member_id, title).size <= 1 and every id: Text {
    if @prints.row(id) is some(print) and print.is_titled(member_id, title) {
      print.entry is none
        and @has_no_namesake(print)
        and print.showings.size < 2
        and every it in print.showings { it.award is :nothing }
    }
  }
}

// Title's own `where` can't say this, since saved titles have to go on passing it.
fn check_can_be_seen(title: Title) {
  if prints.title_key(title) == "" {
    fail calls.invalid("Enter a title that can be seen.", field: "title")
  }
}

// How a refusal names the print that a typed title means.
fn name_for(print: Print, typed: Title) -> Text {
  if prints.title_key(typed) == prints.title_key(print.title) { return "“{print.title}”" }
  "“{typed}” (now “{print.title}”)"
}

fn by_title(rows: [(Text, Print)]) -> List<(Text, Print)> {
  rows.sorted_by(((_, print)) => text_order.sort_key(print.title))
}
