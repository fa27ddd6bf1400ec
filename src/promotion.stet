// How awards add up to a promotion. These are plain functions, which know nothing of the store.
import ../share/awards { Award, judges_for_promotion }
import ../share/ladder { Ladder }

// One print's result at one meeting. `grade` is the one that its maker held that night.
pub data Showing { meeting_id: Text, judge_id: Text, grade: Size, award: Award, remark: Text = "" }

// What a member has won in their grade. `judge_ids` has each judge once.
pub data Tally { points: Int, judge_ids: List<Text> }

// What a member still lacks for the next grade.
pub data Needs { points: Int, judges: Int }

// The claims use these words, and the code doesn't, so that one slip can't change both.
spec fn counts(showing: Showing, grade: Size) -> Bool {
  showing.grade == grade and showing.award is :gold | :silver
}

pub spec fn points_in(showings: [Showing], grade: Size) -> Int {
  showings.sum(showing => match showing.award {
    :gold if showing.grade == grade => 2
    :silver if showing.grade == grade => 1
    else => 0
  })
}

spec fn has_two_judges(showings: [Showing], grade: Size) -> Bool {
  any a in showings {
    any b in showings {
      counts(a, grade) and counts(b, grade) and a.judge_id != b.judge_id
    }
  }
}

// How many more judges have to give an award.
pub spec fn judges_lacking(showings: [Showing], grade: Size) -> Int {
  if has_two_judges(showings, grade) { return 0 }
  if any it in showings { counts(it, grade) } { 1 } else { 2 }
}

pub spec fn has_earned(grades: Ladder, grade: Size, showings: [Showing]) -> Bool {
  grade < grades.steps.size
    and points_in(showings, grade) >= grades.steps[grade].points
    and has_two_judges(showings, grade)
}

pub fn tally(showings: [Showing], grade: Size) -> Tally {
  claim result.points == points_in(showings, grade)
  claim (result.judge_ids.size >= 2) == has_two_judges(showings, grade)
  claim every id: Text {
    result.judge_ids.has(id) == any it in showings { counts(it, grade) and it.judge_id == id }
  }

  claim max(0, 2 - result.judge_ids.size) == judges_lacking(showings, grade)

  var points = 0, judge_ids = List<Text>()
  for done, showing in showings {
    // The list has each judge who has given an award that counts, once, and nobody else.
    invariant every it in showings[..done] {
      if counts(it, grade) { judge_ids.has(it.judge_id) }
    }

    invariant every id in judge_ids {
      any it in showings { counts(it, grade) and it.judge_id == id }
    }

    invariant if judge_ids.size >= 2 { judge_ids[0] != judge_ids[1] }

    if showing.grade != grade or showing.award is :nothing { continue }
    points += showing.award.points
    if not judge_ids.has(showing.judge_id) { judge_ids.push(showing.judge_id) }
  }

  Tally { points, judge_ids }
}

// Returns none at the top grade, where there's nothing left to need.
pub fn Tally.needs(self, grades: Ladder, grade: Size) -> Needs? {
  step = try grades.step_from(grade)
  Needs {
    points: max(0, step.points - @points),
    judges: max(0, judges_for_promotion - @judge_ids.size),
  }
}

pub fn is_earned(grades: Ladder, grade: Size, showings: [Showing]) -> Bool {
  claim result == has_earned(grades, grade, showings)

  // However generous one judge is, they can't promote anyone alone.
  claim if result {
    every judge_id: Text {
      any it in showings { it.judge_id != judge_id }
    }
  }

  // However much was won in other grades, it promotes nobody from this one.
  claim if every it in showings { it.grade != grade } { not result }

  tally(showings, grade).needs(grades, grade) == Needs { points: 0, judges: 0 }
}
