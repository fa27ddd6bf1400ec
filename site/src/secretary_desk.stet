// The secretary's buttons for a meeting that hasn't closed.
import calls
import locale
import router
import time
import widgets/dialog
import ../../src/meetings { Copying, Summary }
import ../../src/night
import ../../src/planning
import ./plan_dialogs { EditMeetingDialog }
import ./start_dialog { StartDialog }

pub view SecretaryDesk(meeting: Summary) {
  <aside class="desk" aria-label="Secretary's desk">
    if meeting.heading.status is :judging {
      <DuringJudging meeting={meeting}/>
    } else {
      <BeforeJudging meeting={meeting}/>
    }
  </aside>
}

view BeforeJudging(meeting: Summary) {
  live decision = calls.deciding_on(meeting.heading)
  var is_editing = false
  var is_starting = false

  fn cancel() {
    detail = "Every print that's entered goes back to its maker, untried."
    if await dialog.confirm(
      "Cancel this meeting?",
      detail: detail,
      accept: "Cancel it",
      decline: "Keep it",
      is_destructive: true,
    ) {
      await Server.planning.cancel(@decision.seen)
      router.push("/meetings")
    }
  }

  <p>
    if meeting.heading.judge is none {
      "This meeting needs a judge. Edit it to book one."
    } else {
      "On the night, start the judging to close the entries and number the prints."
    }
  </p>
  <div class="row">
    <button class="ghost" on.click={await cancel()}>"Cancel meeting"</button>
    <button on.click={@is_editing = true}>"Edit"</button>
    <button disabled={meeting.heading.judge is none} on.click={@is_starting = true}>
      "Start the judging"
    </button>
  </div>
  if @is_editing {
    <EditMeetingDialog id={meeting.heading.id} on.close={@is_editing = false}/>
  }
  if @is_starting {
    <StartDialog
      meeting={meeting.heading}
      on.start={await Server.night.start_judging(@decision.seen, value)}
      on.close={@is_starting = false}
    />
  }
}

fn close_warning(planned: time.Date, closing: time.Date) -> Text {
  effect = "Check that the judge has finished. Everyone will see the makers, awards and promotions, and this can't be undone."
  if closing == planned { return effect }
  "This meeting is planned for {locale.date(planned, :long)}. If you close it today, it will be dated {locale.date(closing, :long)} instead. {effect}"
}

fn check_status(copying: Copying) -> Text {
  checker = copying.checker else return "There's no checker yet."
  if copying.is_checked {
    "{checker} has confirmed them."
  } else {
    "{checker} is the checker, and hasn't confirmed them."
  }
}

view DuringJudging(meeting: Summary) {
  live decision = calls.deciding_on(meeting.heading)

  fn close() {
    // This is asked now, since the screen may be days old, and the browser's day may not be the
    // club's.
    closing_date = await Server.night.closing_date(meeting.heading.id)
    detail = close_warning(meeting.heading.date, closing_date)
    if await dialog.confirm("Close the meeting?", detail: detail, accept: "Close it") {
      await Server.night.close(@decision.seen)
    }
  }

  fn reopen() {
    detail = if meeting.copying is none {
      "The judge's marks and remarks will be wiped, and the prints may get new numbers."
    } else {
      "The marks and any check will be wiped. The prints may get new numbers, so this sheet will be out of date."
    }

    if await dialog.confirm(
      "Reopen the entries?",
      detail: detail,
      accept: "Reopen",
      is_destructive: true,
    ) {
      await Server.night.reopen(@decision.seen)
    }
  }

  <p>
    if meeting.copying is some(copying) {
      "{copying.copier} has copied {meeting.marked_count} of {meeting.print_count.with_noun("mark", "marks")}. {check_status(copying)}"
    } else {
      "{meeting.heading.judge else "The judge"} has marked {meeting.marked_count} of {meeting.print_count.with_noun("print", "prints")}."
    }
    <progress
      aria-label="Prints marked"
      value={meeting.marked_count}
      max={meeting.print_count}
    ></progress>
  </p>
  <div class="row">
    <button class="ghost" on.click={await reopen()}>"Reopen entries"</button>
    if meeting.copying is not none {
      <a class="button" href="/meetings/{meeting.heading.id}/sheet">"Print the sheet"</a>
    }
    <button
      class="primary"
      disabled={meeting.marked_count < meeting.print_count or meeting.copying?.is_checked == false}
      on.click={await close()}
    >
      "Close the meeting"
    </button>
  </div>
}
