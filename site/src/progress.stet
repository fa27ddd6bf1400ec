// How far a member has got, in words and in pictures.
import ../../share/awards { judges_for_promotion }
import ../../share/ladder { Ladder }
import ../../src/standings { Goal, Standing }

pub fn needs_text(goal: Goal) -> Text {
  points = goal.needs.points.with_noun("more point", "more points")
  match (goal.needs.points, goal.needs.judges) {
    (_, 0) => points
    (0, _) => "An award from a second judge"
    (_, 1) => "{points}, with an award from a second judge"
    else => "{goal.points.with_noun("point", "points")}, with awards from two judges"
  }
}

pub view ProgressCard(standing: Standing, grades: Ladder) {
  <div class="progress-card dark">
    <FilmStrip grades={grades} held={standing.grade}/>
    if standing.goal is some(goal) {
      <div class="goal">
        <div>
          <small>"Still needed for {goal.grade_name}"</small>
          <p class="needs">{needs_text(goal)}</p>
        </div>
        <div>
          <small>"Points as {standing.grade_name}"</small>
          <PointsMeter points={standing.points} target={goal.points}/>
        </div>
        <div>
          <small>"Awards from"</small>
          <JudgeSlots names={standing.judges}/>
        </div>
      </div>
    } else {
      <div class="goal">
        <div>
          <small>"The club's highest grade"</small>
          <p class="needs">
            "{standing.points.with_noun("point", "points")} won as {standing.grade_name}"
          </p>
        </div>
      </div>
    }
  </div>
}

// Each grade is a frame on a roll of film, and those that have been reached are exposed.
view FilmStrip(grades: Ladder, held: Size) {
  <ol class="film" aria-label="Grades">
    for grade in 0..=grades.top() {
      <li class.passed={grade < held} aria-current={if grade == held { "step" }}>
        {grades.name_of(grade)}
      </li>
    }
  </ol>
}

pub view PointsMeter(points: Int, target: Int) {
  <span class="points">
    <span class="bar" aria-hidden="true">
      <span style.width="{min(100, points * 100 / max(1, target))}%"></span>
    </span>
    <span class="number">"{points} of {target}"</span>
  </span>
}

view JudgeSlots(names: List<Text>) {
  <ul class="judge-slots">
    for i, name in names key i { <li>{name}</li> }
    for slot in names.size..max(names.size, judges_for_promotion) {
      <li class="vacant">
        if slot == 0 { "A first judge" } else { "A second judge" }
      </li>
    }
  </ul>
}
