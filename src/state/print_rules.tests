// Breaks each rule about prints on purpose, with the helpers in src/state.tests.

test "a result never changes" {
  changed = each(anns("Owl", [in_march(:silver)]), anns("Owl"), Print {
    ..anns("Owl", [in_march(:gold)]),
    maker_id: "sue",
  })

  expect broken_rule("sue", db => db.prints.put("owl", changed)) == "a result never changes"
  expect broken_rule("ann", db => db.prints.remove("fog")) == "a result never changes"
}

fn retitle(edit db: State, id: Str, title: prints.Title) {
  _ = db.prints.update(id, print => { print = print.retitled(title) })
}

test "only its maker corrects a title, while they're a member" {
  id = each("owl", "barn")
  expect broken_rule("ann", db => retitle(edit db, id, "Barn owl")) == ""
  expect broken_rule(each("sue", "bo", "jo"), db => retitle(edit db, id, "Barn owl"))
    .contains("its maker corrects")

  var before = sample_state()
  before.prints.put("hare", Print { ..anns("Hair", [in_march(:gold)]), maker_id: "kit" })
  var after = copy before
  retitle(edit after, "hare", "Hare")
  expect broken_between(before, after, "kit").contains("its maker corrects")
}

test "a correction changes nothing else about its print" {
  entered_too = broken_rule("ann", db => {
    db.prints.put("fog", anns("Fog", [in_march(:nothing)], entry: in_may))
    retitle(edit db, "fog", "Mist")
  })

  expect entered_too.contains("and nothing else")
}

test "no title changes while the judge may have it" {
  expect broken_rule("ann", db => retitle(edit db, "pier", "PIER")).contains("judge may have it")
  var after = sample_state()
  retitle(edit after, "barn", "Shed")
  expect broken_between(sample_state(), after, "ann", now: after_may - 1s) == ""
  expect broken_between(sample_state(), after, "ann", now: after_may).contains("judge may have it")
}

test "a correction doesn't give a print the title of another" {
  expect broken_rule("ann", db => retitle(edit db, "owl", "OWL")) == ""
  expect broken_rule("ann", db => retitle(edit db, each("fog", "barn"), "OWL"))
    .contains("a second print")
  both_at_once = broken_rule("ann", db => {
    for id in ["fog", "barn"] { retitle(edit db, id, "Hare") }
  })

  expect both_at_once.contains("a second print")
}

test "a print that has been shown keeps its old titles, and no other is given one" {
  forgetful = anns("Barn owl", [in_march(:gold)])
  expect broken_rule("ann", db => db.prints.put("owl", forgetful)).contains("its old titles")
  made_up = Print { ..anns("Hare", entry: in_may), old_titles: ["Owl"] }
  expect broken_rule("ann", db => db.prints.put("hare", made_up)).contains("its old titles")

  var before = sample_state()
  retitle(edit before, "owl", "Barn owl")
  expect broken_between(before, sample_state(), "ann").contains("its old titles")
  var after = copy before
  if each(true, false) {
    after.prints.put("namesake", anns("Owl", entry: in_may))
  } else {
    retitle(edit after, "fog", "Owl")
  }

  expect broken_between(before, after, "ann").contains("a second print")
}

test "a maker's title is never given to a second print" {
  namesake = anns(each("Owl", " OWL", "Fog"), entry: in_may)
  expect broken_rule("ann", db => db.prints.put("namesake", namesake)).contains("a second print")
  expect broken_rule("bo", db => db.prints.put("namesake", Print { ..namesake, maker_id: "bo" }))
    == ""
  both_at_once = broken_rule("ann", db => {
    for id in ["hare", "namesake"] { db.prints.put(id, anns("Hare", entry: in_may)) }
  })

  expect both_at_once.contains("a second print")
}

test "a result is the judge's mark, in the grade held that night" {
  expect broken_rule("sue", db => close_april(edit db)) == ""
  wrong = each(
    Showing { ..in_april, award: :silver },
    Showing { ..in_april, judge_id: "jo" },
    Showing { ..in_april, grade: 1 },
    Showing { ..in_april, meeting_id: "may" },
    Showing { ..in_april, remark: "The secretary's words." },
  )
  expect broken_rule("sue", db => close_april(edit db, wrong)).contains("the judge's mark")
  too_soon = anns("Pier", [in_april])
  expect broken_rule("sue", db => db.prints.put("pier", too_soon)).contains("the judge's mark")
  made_up = anns("Hare", [in_april])
  expect broken_rule("ann", db => db.prints.put("hare", made_up)).contains("the judge's mark")
}

test "only its maker enters a print, before the judging" {
  hare = anns("Hare", entry: in_may)
  expect broken_rule("ann", db => db.prints.put("hare", hare)) == ""
  expect broken_rule(each("bo", "sue"), db => db.prints.put("hare", hare)).contains("maker enters")

  entry = each(
    Entry { meeting_id: "march" },
    Entry { meeting_id: "april" },
    Entry { meeting_id: "nowhere" },
    Entry { meeting_id: "may", mark: :gold },
    Entry { meeting_id: "may", remark: "The maker's words." },
  )
  expect broken_rule("ann", db => db.prints.put("hare", anns("Hare", entry: entry)))
    .contains("maker enters")
}

test "only its maker withdraws a print, before the judging" {
  expect broken_rule("ann", db => db.prints.remove("barn")) == ""
  expect broken_rule("sue", db => db.prints.remove("barn")).contains("maker withdraws")
  expect broken_rule("ann", db => db.prints.remove("pier")).contains("maker withdraws")
  loses_a_gold = broken_rule("sue", db => {
    set_stage(edit db, "april", :closed)
    db.prints.remove("pier")
  })

  expect loses_a_gold.contains("maker withdraws")
}

test "a past meeting keeps the prints that it had on the night" {
  before = sample_state()
  var after = copy before
  if each(true, false) {
    after.prints.remove("barn")
  } else {
    after.prints.put("hare", anns("Hare", entry: in_may))
  }

  expect broken_between(before, after, "ann", now: after_may - 1s) == ""
  expect broken_between(before, after, "ann", now: after_may).contains("on the night")
}

test "only the judge marks a print, during the judging" {
  expect broken_rule("kit", db => mark(edit db, "pier", :silver)) == ""
  expect broken_rule(
    each("jo", "ann", "sue"),
    db => mark(edit db, "pier", each(some(Mark.silver), none)),
  ).contains("only the judge")
  expect broken_rule("jo", db => mark(edit db, "barn", :gold)).contains("only the judge")
}

test "no mark or remark outlasts a reopening" {
  left = each(
    Entry { meeting_id: "april", mark: :gold },
    Entry { meeting_id: "april", remark: "Sharp." },
  )
  var before = sample_state()
  before.prints.put("pier", anns("Pier", entry: left))
  var after = copy before
  reopen_april(edit after)
  after.prints.put("pier", anns("Pier", entry: left))
  expect broken_between(before, after, "sue").contains("outlasts a reopening")
}

test "nobody judges their own print" {
  expect is_not_self_judged(anns("Owl", [in_march(:gold)]))
  expect not is_not_self_judged(Print { ..anns("Owl", [in_march(:gold)]), maker_id: "jo" })
}

test "a start refuses a saved print that's stranded, or is before its own maker as judge" {
  var db = sample_state()
  expect db.are_prints_sound()
  db.prints.put(
    "hare",
    each(
      anns("Hare", entry: Entry { meeting_id: "march" }),
      anns("Hare", entry: Entry { meeting_id: "nowhere" }),
      Print { ..anns("Hare", entry: in_may), maker_id: "jo" },
      Print { ..anns("Hare", [in_march(:gold)]), maker_id: "jo" },
    ),
  )
  expect not db.are_prints_sound()
}
