import ../share/ladder

fn shown(judge_id: Str, award: Award, grade: Size = 0) -> Showing {
  Showing { meeting_id: "any", judge_id, grade, award }
}

fn needs(showings: [Showing], grade: Size = 0) -> Needs? {
  tally(showings, grade).needs(ladder.usual(), grade)
}

test "a newcomer needs all of the points, and two judges" {
  expect needs([]) == Needs { points: 6, judges: 2 }
}

test "a gold is two points and a silver is one, and exactly enough is enough" {
  five = [shown("jo", :gold), shown("jo", :gold), shown("kit", :silver)]
  expect needs(five) == Needs { points: 1, judges: 0 } and not is_earned(ladder.usual(), 0, five)
  expect is_earned(ladder.usual(), 0, five + [shown("jo", :silver)])
}

test "a judge who gave nothing isn't a second judge" {
  showings = List.filled(4, shown("jo", :gold)) + [shown("kit", :nothing)]
  expect needs(showings) == Needs { points: 0, judges: 1 }
  expect not is_earned(ladder.usual(), 0, showings)
}

test "neither points nor judges carry up from a lower grade" {
  as_novice = List.filled(5, shown("jo", :gold)) + [shown("kit", :gold)]
  expect needs(as_novice, 1) == Needs { points: 8, judges: 2 }
  expect needs(as_novice + [shown("jo", :silver, 1)], 1) == Needs { points: 7, judges: 1 }
}

test "nobody is promoted from the top grade" {
  showings = List.filled(50, shown("jo", :gold, 4)) + [shown("kit", :gold, 4)]
  expect needs(showings, 4) is none and not is_earned(ladder.usual(), 4, showings)
}
