// The secretary's form for the grades' names and points.
import calls { Seen }
import editing { Draft }
import icons { Icon }
import locale
import widgets/dialog
import ../../share/ladder { Ladder, max_steps }
import ../../src/grades { Mover }
import ./layout { Field }

pub view GradeEditor(saved: Ladder, on.close) {
  var draft = Draft.of(saved)

  action save(change: calls.Edit<Ladder>) {
    skip if running

    proposed = @draft.value() else return
    movers = await Server.grades.would_promote(proposed)
    if not movers.is_empty() and not await confirm_promoting(movers) { return }

    // allow(unchecked-edit): no refresh changes `movers`, which is the list that was just shown.
    await Server.grades.set(Seen.of(movers), change)
    await on.close()
  }

  <form class="grade-editor" edits={edit @draft} key={1} on.submit={save(form)}>
    <p class="muted">"A new name also shows for the grade's holders, and in old results."</p>
    <div class="grade-fields"><Field label="Grade 1" value={edit @draft.lowest} required/></div>
    for i, _ in @draft.steps key i {
      <div class="grade-fields">
        <Field label="Grade {i + 2}" value={edit @draft.steps[i].name} required/>
        <Field
          label="Points to reach grade {i + 2}"
          type="number"
          value={edit @draft.steps[i].points}
          required
        />
      </div>
    }
    <div class="row">
      <button
        type="button"
        class="small"
        disabled={@draft.steps.size >= max_steps}
        on.click={_ = @draft.steps.add()}
      >
        <Icon name={icons.plus}/>
        "Add a higher grade"
      </button>
      <button
        type="button"
        class="small ghost"
        disabled={@draft.steps.size <= 1}
        on.click={_ = @draft.steps.pop()}
      >
        "Remove the highest"
      </button>
    </div>
    <footer>
      <button type="button" on.click={on.close()}>"Cancel"</button>
      <button class="primary">"Save"</button>
    </footer>
  </form>
}

fn confirm_promoting(movers: [Mover]) -> Bool {
  moves = locale.list(movers.map(mover => "{mover.name} to {mover.grade_name}").sorted())
  await dialog.confirm(
    "Promote {movers.size.with_noun("member", "members")}?",
    detail: "These points would promote {moves} at once. That can't be undone.",
    accept: "Save and promote",
  )
}
