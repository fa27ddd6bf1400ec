// The steps of the proofs about titles. None of this is compiled.
part of state

// ## Entering

// A print that has a try left gives it to each of its titles, unless it has a namesake.
proof fn has_a_try_if_alone(db: State, id: Text, print: Print, title: Title) {
  require identical(db.prints.row(id), some(print)) and print.is_titled(print.maker_id, title)
  require prints.title_key(title) != ""
    and print.entry is none
    and prints.has_a_try_left(print.showings)
  require db.has_no_namesake(print)
  claim db.rows_titled(print.maker_id, title).size == 1
  claim db.title_has_a_try(print.maker_id, title)
  claim every other: Text {
    if db.prints.row(other) is some(it) and it.is_titled(print.maker_id, title) { other == id }
  }

  prove db.rows_going_by(print.maker_id, prints.title_key(title)).size == 1

  only_row_titled(db, id, print.maker_id, title)
}

// If only one row has a title, then any that has it is that row.
proof fn only_row_titled(db: State, id: Text, member_id: Str, title: Title) {
  require db.prints.row(id) is some(print) and print.is_titled(member_id, title)
  claim if db.rows_titled(member_id, title).size <= 1 {
    every other: Text {
      if db.prints.row(other) is some(print) and print.is_titled(member_id, title) { other == id }
    }
  }
}

// A maker's own list shows all that decides whether a title of theirs has a try.
proof fn own_list_shows_the_tries(db: State, who: Viewer, own: [(Text, Print)]) {
  require is_permutation(own, db.rows_known_to(who, who.id))
  claim every (_, print) in own {
    if print.may_try_again(own.map(((_, it)) => it)) { db.title_has_a_try(who.id, print.title) }
  }

  prove every (id, print) in own {
    db.prints.row(id) is some(saved)
      and saved.maker_id == who.id
      and identical(print, who.known(saved))
  }

  prove every key: Text {
    own.map(((_, it)) => it).count(it => it.goes_by(key)) == db.rows_going_by(who.id, key).size
  } by {
    same_title_count(db, who, own, key)
  }

  prove every (id, print) in own {
    if print.may_try_again(own.map(((_, it)) => it)) { db.title_has_a_try(who.id, print.title) }
  } by {
    if db.prints.row(id) is some(saved) {
      prove saved.title == print.title and identical(saved.old_titles, print.old_titles)
      prove every key: Text { saved.goes_by(key) == print.goes_by(key) }
      prove db.has_no_namesake(saved)
      has_a_try_if_alone(db, id, saved, print.title)
    }
  }
}

// A maker knows all of their own prints, so they can count those that have a title.
proof fn same_title_count(db: State, who: Viewer, own: [(Text, Print)], key: Str) {
  require is_permutation(own, db.rows_known_to(who, who.id))
  claim own.map(((_, it)) => it).count(it => it.goes_by(key)) == db.rows_going_by(who.id, key).size
}

// ## Correcting

// Whether nothing differs in the table but one print's titles.
spec fn State.only_retitles(self, before: State, id: Str) -> Bool {
  before.prints.row(id) is some(was)
    and @prints.row(id) is some(now)
    and identical(now, Print { ..was, title: now.title, old_titles: now.old_titles })
    and @prints.differs_only_at(before.prints, id)
}

proof fn retitling_keeps_results(before: State, after: State, id: Str) {
  spec earlier = before.prints.entries()
  spec later = after.prints.entries()

  require after.only_retitles(before, id)
  require earlier.size == later.size and every i in 0..later.size { earlier[i].0 == later[i].0 }

  claim every member_id: Text {
    identical(after.results_of(member_id), before.results_of(member_id))
  }

  prove every member_id: Text {
    identical(after.results_of(member_id), before.results_of(member_id))
  } by {
    same_showings(earlier, later, member_id)
  }
}

proof fn retitling_gives_no_try(before: State, after: State, member_id: Str) {
  require every title: Title {
    if before.has_had_its_tries(member_id, title) { after.has_had_its_tries(member_id, title) }
  }

  claim every title: Title {
    if before.has_had_its_tries(member_id, title) { not after.title_has_a_try(member_id, title) }
  }

  prove every title: Title {
    if after.has_had_its_tries(member_id, title) { not after.title_has_a_try(member_id, title) }
  } by {
    has_no_try_left(after, member_id, title)
  }
}

// Two tables give a member the same results, if row by row they have the same makers and results.
proof fn same_showings(a: [(Text, Print)], b: [(Text, Print)], member_id: Str) {
  require a.size == b.size
  require every i in 0..a.size {
    a[i].1.maker_id == b[i].1.maker_id and identical(a[i].1.showings, b[i].1.showings)
  }

  claim identical(
    a.filter(((_, print)) => print.maker_id == member_id).flat_map(((_, print)) => print.showings),
    b.filter(((_, print)) => print.maker_id == member_id).flat_map(((_, print)) => print.showings),
  )

  if a.size > 0 { same_showings(a[..a.size - 1], b[..b.size - 1], member_id) }
}

proof fn has_no_try_left(db: State, member_id: Str, title: Title) {
  require db.has_had_its_tries(member_id, title)
  claim not db.title_has_a_try(member_id, title)
}
