// Everyone's grade, and what they still need for the next one.
import extra/text_order
import server/backend { User }
import ./account
import ./promotion { Needs }
import ./roles
import ./state { database, State, viewer }

// The grade that a member is working toward, and all the points that it takes.
pub data Goal { grade_name: Text, points: Int, needs: Needs }

// `points` and `judges` are from the awards in their present grade. The top grade has no goal.
pub data Standing {
  key id: Text,
  name: Text,
  grade: Size,
  grade_name: Text,
  points: Int,
  judges: List<Text>,
  goal: Goal?,
}

pub fn standing(db: State, member_id: Str) -> Standing {
  grade = db.grade_of(member_id)
  tally = db.tally_of(member_id)
  goal: Goal? = if db.ladder.step_from(grade) is some(step)
      and tally.needs(db.ladder, grade) is some(needs) {
    Goal { grade_name: step.name, points: step.points, needs }
  } else {
    none
  }

  Standing {
    id: member_id,
    name: account.name_of(db, member_id),
    grade,
    grade_name: db.ladder.name_of(grade),
    points: tally.points,
    judges: tally.judge_ids.map(id => account.name_of(db, id)).sorted(),
    goal,
  }
}

// The highest grades come first, and within a grade, the most points.
export query everyone(user: User) -> List<Standing> {
  viewer(user).check_is_member()
  db = database.state()
  database.members()
    .list().items
    .filter(person => roles.is_member(person.role) and not person.disabled)
    .map(person => standing(db, person.id))
    .sorted_by(it => (-it.grade, -it.points, text_order.sort_key(it.name)))
}

export query mine(user: User, db: State) -> Standing {
  viewer(user).check_is_member()
  standing(db, user.id)
}
