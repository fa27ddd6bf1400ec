// The secretary's form for a member who came to the app with a grade already.
import calls { Seen }
import editing { Draft }
import widgets/dialog
import ../../share/ladder { Ladder }
import ../../src/grades
import ../../src/standings { Standing }

pub view StartingGradeDialog(member: Standing, club_ladder: Ladder, on.close) {
  var draft = Draft<Int>.of(member.grade)

  // These stay as they were when it opened, so that a choice never turns into another grade.
  var offered = club_ladder.names()

  <dialog.Dialog aria-label="Starting grade" on.close={on.close()}>
    <form
      edits={edit @draft}
      key={member.id}
      on.submit={
        // allow(unchecked-edit): no refresh changes `offered`, which is what the select shows.
        await Server.grades.set_starting_grade(member.id, Seen.of(@offered), form)
        await on.close()
      }
    >
      <h2>"Starting grade"</h2>
      <p class="muted">
        "This is for a grade that was earned before the club used this app. It can be changed until their first award."
      </p>
      <label>
        "{member.name} starts as"
        <select value={edit @draft}>
          for grade, name in @offered key grade {
            <option value={grade}>{name}</option>
          }
        </select>
      </label>
      <footer>
        <button type="button" on.click={on.close()}>"Cancel"</button>
        <button class="primary">"Save"</button>
      </footer>
    </form>
  </dialog.Dialog>
}
