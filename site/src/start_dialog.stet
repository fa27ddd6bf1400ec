// The question that a secretary answers in starting the judging.
import locale
import time
import widgets/dialog
import ../../src/meetings { Heading }
import ../../src/night { Medium }

pub view StartDialog(meeting: Heading, on.start: Medium, on.close) {
  var today = locale.local_date(Clock.now())

  <dialog.Dialog aria-label="Start the judging?" on.close={on.close()}>
    <form on.submit={await on.start(form)}>
      <h2>"Start the judging?"</h2>
      <p>{start_warning(meeting.date, @today)}</p>
      <fieldset>
        <legend>"Until the entries are reopened, the judging will be"</legend>
        if meeting.has_guest_judge {
          <label>
            <input type="radio" name="value" value="paper" checked/>
            "On paper, as a guest always judges"
          </label>
        } else {
          <label><input type="radio" name="value" value="screen" checked/> "On screen"</label>
          <label><input type="radio" name="value" value="paper"/> "On paper"</label>
        }
      </fieldset>
      <p class="muted">"On paper, you alone copy in the marks, and another member checks them."</p>
      <footer>
        <button type="button" on.click={on.close()}>"Cancel"</button>
        <button class="primary">"Start"</button>
      </footer>
    </form>
  </dialog.Dialog>
}

fn start_warning(date: time.Date, today: time.Date?) -> Text {
  effect = "Members will no longer be able to enter or withdraw prints."
  if today is some(day) and day < date {
    "This meeting isn't until {locale.date(date, :long)}. {effect}"
  } else {
    effect
  }
}
