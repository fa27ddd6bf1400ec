// The secretary's form for a member who came to the app with a grade already.
import editing { Draft }
import widgets/dialog
import ../../share/ladder { Ladder }
import ../../src/grades
import ../../src/standings { Standing }

pub view StartingGradeDialog(member: Standing, club_ladder: Ladder, on.close) {
  var draft = Draft<Int>.of(member.grade)

  <dialog.Dialog aria-label="Starting grade" on.close={on.close()}>
    <form
      edits={edit @draft}
      key={member.id}
      on.submit={
        await Server.grades.set_starting_grade(member.id, form)
        await on.close()
      }
    >
      <h2>"Starting grade"</h2>
      <p class="muted">
        "This is for a grade that was earned before the club used this app. It can be changed until their first award."
      </p>
      <label>
        "{member.name} starts as"
        <select value={edit @draft}>
          for grade in 0..=club_ladder.top() {
            <option value={grade}>{club_ladder.name_of(grade)}</option>
          }
        </select>
      </label>
      <footer>
        <button type="button" on.click={on.close()}>"Cancel"</button>
        <button class="primary">"Save"</button>
      </footer>
    </form>
  </dialog.Dialog>
}
