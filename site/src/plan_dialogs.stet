// The forms in which the secretary plans a meeting, or changes one.
import editing { Draft }
import router
import widgets/dialog
import ../../src/planning { Judge, Plan }
import ./layout { Field }

pub view NewMeetingDialog(on.close) {
  live judges = Server.planning.judges()
  var draft = Draft<Plan>.blank()

  <dialog.Dialog aria-label="New meeting" on.close={on.close()}>
    <form
      edits={edit @draft}
      key={1}
      on.submit={
        id = await Server.planning.schedule(form)
        router.push("/meetings/{id}")
      }
    >
      <h2>"Plan a meeting"</h2>
      <PlanFields plan={edit @draft} judges={@judges else []}/>
      <footer>
        <button type="button" on.click={on.close()}>"Cancel"</button>
        <button class="primary">"Add to the calendar"</button>
      </footer>
    </form>
  </dialog.Dialog>
}

pub view EditMeetingDialog(id: Text, on.close) {
  live saved = Server.planning.plan(id)
  live judges = Server.planning.judges()

  <dialog.Dialog aria-label="Meeting details" on.close={on.close()}>
    if @saved is some(plan) and @judges is some(judges) {
      <PlanEditor id={id} plan={plan} judges={judges} on.close={on.close()}/>
    }
  </dialog.Dialog>
}

view PlanEditor(id: Text, plan: Plan, judges: List<Judge>, on.close) {
  var draft = Draft.of(plan)

  <form
    edits={edit @draft}
    key={id}
    on.submit={
      await Server.planning.change(id, form)
      await on.close()
    }
  >
    <h2>"Edit this meeting"</h2>
    <PlanFields plan={edit @draft} judges={judges} booked_id={plan.judge_id}/>
    <footer>
      <button type="button" on.click={on.close()}>"Cancel"</button>
      <button class="primary">"Save"</button>
    </footer>
  </form>
}

view PlanFields(edit plan: Draft<Plan>, judges: List<Judge>, booked_id: Text? = none) {
  <Field label="Date" type="date" value={edit @plan.date} required/>
  <Field label="Theme (optional)" value={edit @plan.theme} placeholder="Such as Night, or Water"/>
  <div>
    <label>
      "Judge"
      <select value={edit @plan.judge_id}>
        <option value="">"Not booked yet"</option>
        for judge in judges {
          <option value={judge.id}>
            {judge.name} if judge.is_guest { " (guest)" }
          </option>
        }
        if booked_id is some(id) and not judges.any(judge => judge.id == id) {
          <option value={id}>"Someone who is no longer a judge"</option>
        }
      </select>
    </label>
    <small class="muted">"Invite a judge, or add a guest, on the People screen."</small>
  </div>
  <Field label="Prints per member" type="number" value={edit @plan.prints_each} required/>
}
