// The club's grades, and how promotion works. The secretary changes them here.
import icons { Icon }
import ../../share/awards { Award }
import ../../share/ladder { Ladder }
import ../../src/account
import ../../src/grades
import ../../src/standings { Standing }
import ./grade_editor { GradeEditor }
import ./layout { Shell }
import ./mount { AwardLabel }

view GradesScreen() at "/grades" in Shell {
  live me = await Server.account.me()
  live club_ladder = await Server.grades.all()
  live everyone = await Server.standings.everyone()
  var is_editing = false

  <title>"Grades"</title>
  <header>
    <hgroup><h1>"Grades"</h1><p>"What it takes to reach each one."</p></hgroup>
    if @me.role is :secretary and not @is_editing {
      <button class="primary" on.click={@is_editing = true}>
        <Icon name={icons.pencil}/> "Change the grades"
      </button>
    }
  </header>
  <div class="columns">
    <section class="wide">
      <h2>"From the first grade up"</h2>
      if @is_editing {
        <GradeEditor saved={@club_ladder} on.close={@is_editing = false}/>
      } else {
        <GradeList grades={@club_ladder} everyone={@everyone}/>
      }
    </section>
    <HowItWorks/>
  </div>
}

view GradeList(grades: Ladder, everyone: List<Standing>) {
  <ol class="list rungs">
    for grade in 0..=grades.top() {
      <li>
        <span class="rung" aria-hidden="true">{grade + 1}</span>
        <div>
          <b>{grades.name_of(grade)}</b>
          <small>{requirement(grades, grade)}</small>
        </div>
        <span class="muted holders">
          {everyone.count(it => it.grade == grade).with_noun("member", "members")}
        </span>
      </li>
    }
  </ol>
}

fn requirement(grades: Ladder, grade: Size) -> Text {
  if grade == 0 { return "Where everyone starts" }
  points = grades.steps[grade - 1].points.with_noun("point", "points")
  "{points} won as {grades.name_of(grade - 1)}, from at least two judges"
}

view HowItWorks() {
  <section>
    <h2>"How it works"</h2>
    <ul class="how">
      for award in [Award.gold, Award.silver] key award {
        <li>
          <b><AwardLabel award={award}/></b>
          " is worth {award.points.with_noun("point", "points")}."
        </li>
      }
      <li>
        "An award counts only toward the grade that you held that night. After a promotion you start again from zero."
      </li>
      <li>
        "A print that won nothing may be tried once more. One that has won, or has been shown twice, is retired."
      </li>
      <li>"Judges see titles without makers until the meeting closes."</li>
    </ul>
  </section>
}
