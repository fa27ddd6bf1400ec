// The secretary's buttons for a meeting that hasn't closed.
import calls
import router
import widgets/dialog
import ../../src/meetings { Summary }
import ../../src/planning
import ./plan_dialogs { EditMeetingDialog }

pub view SecretaryDesk(meeting: Summary) {
  <aside class="desk" aria-label="Secretary's desk"><BeforeJudging meeting={meeting}/></aside>
}

view BeforeJudging(meeting: Summary) {
  live decision = calls.deciding_on(meeting.heading)
  var is_editing = false

  fn cancel() {
    detail = "Every print that's entered goes back to its maker, untried."
    if await dialog.confirm(
      "Cancel this meeting?",
      detail: detail,
      accept: "Cancel it",
      decline: "Keep it",
      is_destructive: true,
    ) {
      await Server.planning.cancel(@decision.seen)
      router.push("/meetings")
    }
  }

  <div class="row">
    <button class="ghost" on.click={await cancel()}>"Cancel meeting"</button>
    <button on.click={@is_editing = true}>"Edit"</button>
  </div>
  if @is_editing {
    <EditMeetingDialog id={meeting.heading.id} on.close={@is_editing = false}/>
  }
}
