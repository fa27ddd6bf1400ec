// Breaks each rule about judging on paper on purpose, with the helpers in src/state.tests.

const sues_copy = Paper { copier_id: "sue" }
const bo_asked = Paper { copier_id: "sue", checker_id: "bo" }
const bo_checked = Paper { copier_id: "sue", checker_id: "bo", is_checked: true }

// The same as `broken_rule`, if April is being judged on paper.
fn broken_on_paper(paper: Paper, user_id: Str, make_edit: fn(edit State)) -> Text {
  var before = sample_state()
  before.papers.put("april", paper)
  var after = copy before
  make_edit(edit after)
  broken_between(before, after, user_id)
}

test "whoever starts on paper is the copier, until a reopening" {
  var before = sample_state()
  reopen_april(edit before)
  var after = copy before
  set_stage(edit after, "april", :judging)
  paper = each(sues_copy, bo_asked, bo_checked, Paper { copier_id: "tom" })
  after.papers.put("april", paper)
  expect broken_between(before, after, "sue").contains("is the copier") == (paper != sues_copy)

  for id in ["march", "april", "may"] {
    expect broken_rule("sue", db => db.papers.put(id, sues_copy)).contains("is the copier")
  }

  expect broken_on_paper(sues_copy, "sue", db => db.papers.remove("april"))
    .contains("is the copier")
  expect broken_on_paper(sues_copy, "tom", db => db.papers.put("april", Paper { copier_id: "tom" }))
    .contains("is the copier")
}

test "a guest judges on paper" {
  var before = sample_state()
  reopen_april(edit before)
  before.guests.put("kit", "Kit")
  var after = copy before
  set_stage(edit after, "april", :judging)
  expect broken_between(before, after, "sue") == "a guest judges on paper"
  after.papers.put("april", sues_copy)
  expect broken_between(before, after, "sue") == ""
}

test "no copier, checker or check outlasts a reopening" {
  expect broken_on_paper(bo_checked, "tom", db => reopen_april(edit db)).contains("outlasts")
}

test "on paper only the copier marks, while they're a secretary, and nobody remarks" {
  expect broken_on_paper(bo_asked, "sue", db => mark(edit db, "pier", :silver)) == ""
  expect broken_on_paper(bo_asked, each("kit", "tom", "bo"), db => mark(edit db, "pier", :silver))
    .contains("its copier")
  expect broken_on_paper(Paper { copier_id: "ann" }, "ann", db => mark(edit db, "pier", :silver))
    .contains("its copier")
  remarked = anns("Pier", entry: Entry { meeting_id: "april", mark: :gold, remark: "Sharp." })
  expect broken_on_paper(bo_asked, "sue", db => db.prints.put("pier", remarked))
    .contains("its copier")
}

test "only the copier names a checker, of a full copy" {
  ann_asked = Paper { ..bo_asked, checker_id: "ann" }
  was = each(sues_copy, bo_checked)
  expect broken_on_paper(was, "sue", db => db.papers.put("april", ann_asked)) == ""
  expect broken_on_paper(was, each("tom", "ann"), db => db.papers.put("april", ann_asked))
    .contains("names a checker")
  with_the_check = Paper { ..ann_asked, is_checked: true }
  expect broken_on_paper(was, "sue", db => db.papers.put("april", with_the_check))
    .contains("names a checker")
  too_soon = broken_on_paper(was, "sue", db => {
    mark(edit db, "pier", none)
    db.papers.put("april", ann_asked)
  })

  expect too_soon.contains("names a checker")
}

test "only the checker confirms, a full copy" {
  expect broken_on_paper(bo_asked, "bo", db => db.papers.put("april", bo_checked)) == ""
  expect broken_on_paper(
    bo_asked,
    each("sue", "tom", "kit"),
    db => db.papers.put("april", bo_checked),
  ).contains("checker confirms")

  // Jo is no longer a member, and Bo's copy lacks a mark.
  (checker_id, given) = each(("jo", some(Mark.gold)), ("bo", none))
  var before = sample_state()
  mark(edit before, "pier", given)
  before.papers.put("april", Paper { ..bo_asked, checker_id })
  var after = copy before
  after.papers.put("april", Paper { ..bo_checked, checker_id })
  expect broken_between(before, after, checker_id).contains("checker confirms")
}

test "any change to a mark undoes the check" {
  given = each(some(Mark.silver), none)
  expect broken_on_paper(bo_checked, "sue", db => mark(edit db, "pier", given))
    .contains("undoes the check")
}

test "a meeting on paper closes only once it's checked" {
  expect broken_on_paper(bo_checked, "tom", db => close_april(edit db)) == ""
  expect broken_on_paper(each(sues_copy, bo_asked), "sue", db => close_april(edit db))
    .contains("once it's checked")
}
