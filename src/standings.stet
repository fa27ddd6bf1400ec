// Everyone's grade, and what they still need for the next one.
import extra/text_order
import server/backend { User }
import ./account
import ./promotion { Needs }
import ./roles
import ./state { database, State, viewer }

// The grade that a member is working toward, and all the points that it takes.
pub data Goal { grade_name: Text, points: Int, needs: Needs }

// `points` and `judges` are from the awards in their present grade. The top grade has no goal.
pub data Standing {
  key id: Text,
  name: Text,
  grade: Size,
  grade_name: Text,
  points: Int,
  judges: List<Text>,
  goal: Goal?,
}

// Whether it has the member's grade, all of their points in it, and just what they still lack.
pub spec fn Standing.is_true_of(self, db: State, member_id: Str) -> Bool {
  (grade, results) = (db.grade_of(member_id), db.results_of(member_id))
  points = promotion.points_in(results, grade)
  is_at_top = grade >= db.ladder.steps.size
  @id == member_id and @grade == grade and @points == points and match @goal {
    none => is_at_top
    some(goal) => not is_at_top
      and goal.grade_name == db.ladder.steps[grade].name
      and goal.points == db.ladder.steps[grade].points
      and goal.needs.points == max(0, goal.points - points)
      and goal.needs.judges == promotion.judges_lacking(results, grade)
  }
}

pub fn standing(db: State, member_id: Str) -> Standing {
  claim result.is_true_of(db, member_id)

  // Nobody is told that they need nothing unless they're due to be promoted, or the other way
  // round.
  claim (result.goal?.needs == Needs { points: 0, judges: 0 })
    == promotion.has_earned(db.ladder, db.grade_of(member_id), db.results_of(member_id))

  grade = db.grade_of(member_id)
  tally = db.tally_of(member_id)
  goal: Goal? = if db.ladder.step_from(grade) is some(step)
      and tally.needs(db.ladder, grade) is some(needs) {
    Goal { grade_name: step.name, points: step.points, needs }
  } else {
    none
  }

  Standing {
    id: member_id,
    name: account.name_of(db, member_id),
    grade,
    grade_name: db.ladder.name_of(grade),
    points: tally.points,
    judges: tally.judge_ids.map(id => account.name_of(db, id)).sorted(),
    goal,
  }
}

export query everyone(user: User) -> List<Standing> {
  viewer(user).check_is_member()
  present = database.members()
    .list().items
    .filter(person => roles.is_member(person.role) and not person.disabled)
  ranked(database.state(), present.map(person => person.id))
}

// The highest grades come first, and within a grade, the most points.
fn ranked(db: State, member_ids: [Text]) -> List<Standing> {
  claim result.size == member_ids.size
  claim every it in result { member_ids.has(it.id) and it.is_true_of(db, it.id) }

  member_ids
    .map(id => standing(db, id))
    .sorted_by(it => (-it.grade, -it.points, text_order.sort_key(it.name)))
}

export query mine(user: User, db: State) -> Standing {
  claim succeeds == roles.is_member(user.role)
  claim if succeeds { result.is_true_of(db, user.id) }

  viewer(user).check_is_member()
  standing(db, user.id)
}
