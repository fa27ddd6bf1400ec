// Where a member enters their prints in a meeting. It's on the meeting's screen, and on their home.
import icons { Icon }
import ../../src/entries { OwnEntries, OwnPrint }
import ../../src/meetings { Summary }

pub view EntryPanel(meeting: Summary) {
  live own = Server.entries.mine(meeting.heading.id)

  if @own is some(own) {
    <div class="stack">
      if not own.entered.is_empty() {
        <ul class="wall" id="own-entries">
          for print in own.entered {
            <EnteredPrint meeting_id={meeting.heading.id} print={print}/>
          }
        </ul>
      }
      if meeting.heading.status is :overdue {
        <p class="muted">"This meeting's date has passed, so it takes no more entries."</p>
      } else if own.places_left == 0 {
        <p class="muted">"You've entered as many prints as this meeting allows."</p>
      } else {
        <EntryForm meeting_id={meeting.heading.id} own={own}/>
      }
    </div>
  }
}

view EnteredPrint(meeting_id: Text, print: OwnPrint) {
  <li tabindex="-1">
    <div class="mount"><cite>{print.title}</cite></div>
    <div class="caption">
      <span class="muted">
        if print.is_second_try { "Second and last try" } else { "First try" }
      </span>
      <button
        class="ghost small"
        aria-label="Withdraw {print.title}"
        on.click={await Server.entries.withdraw(meeting_id, print.id)}
      >
        "Withdraw"
      </button>
    </div>
    <KnownToJudge print={print}/>
  </li>
}

view KnownToJudge(print: OwnPrint) {
  if print.is_known_to_judge {
    <small class="warning">"This judge has seen it before."</small>
  }
}

view EntryForm(meeting_id: Text, own: OwnEntries) {
  <form
    class="entry-form"
    key={meeting_id}
    on.submit={
      await Server.entries.enter(meeting_id, form)
      form.reset()
    }
  >
    <div>
      <input
        name="title"
        aria-label="Title of a print"
        placeholder="Title of a print"
        required
        autocomplete="off"
      />
    </div>
    <button class="primary"><Icon name={icons.plus}/> "Enter"</button>
  </form>
  <small class="muted" id="places-left">
    "You have room for {own.places_left.with_noun("more print", "more prints")}. The judge sees only the title."
  </small>
  if not own.second_tries.is_empty() {
    <h3>"These may be tried once more"</h3>
    <ul class="list" id="second-tries">
      for print in own.second_tries {
        <li tabindex="-1">
          <div><cite>{print.title}</cite> <KnownToJudge print={print}/></div>
          <button
            class="small"
            aria-label="Try {print.title} again"
            on.click={await Server.entries.enter(meeting_id, print.title)}
          >
            "Try again"
          </button>
        </li>
      }
    </ul>
  }
}
