// Where a member enters their prints in a meeting. It's on the meeting's screen, and on their home.
// A button that takes a print off a list asks first, since the next moves up under a second tap.
import icons { Icon }
import widgets/dialog
import ../../src/entries { OwnPrint, Title }
import ../../src/meetings { Heading, Summary }
import ./mount { Mount }
import ./title_dialog { TitleDialog }

pub view EntryPanel(meeting: Summary) {
  live own = Server.entries.mine(meeting.heading.id)

  if @own is some(own) {
    <div class="entry-panel">
      if not own.entered.is_empty() {
        <ul class="wall" id="own-entries">
          for print in own.entered {
            <EnteredPrint meeting={meeting.heading} print={print}/>
          }
        </ul>
      }
      if meeting.heading.status is :overdue {
        <p class="muted">
          "This meeting's date has passed, so its entries can't change. You can correct a title once it has closed."
        </p>
      } else if own.places_left == 0 {
        <p class="muted">"You've entered as many prints as this meeting allows."</p>
      } else {
        <div class="columns">
          <EntryForm meeting_id={meeting.heading.id} places_left={own.places_left}/>
          <SecondTries meeting_id={meeting.heading.id} prints={own.second_tries}/>
        </div>
      }
    </div>
  }
}

view EnteredPrint(meeting: Heading, print: OwnPrint) {
  var is_correcting = false

  fn withdraw() {
    if await dialog.confirm(
      "Withdraw “{print.title}”?",
      accept: "Withdraw it",
      is_destructive: true,
    ) {
      await Server.entries.withdraw(meeting.id, print.id)
    }
  }

  <li tabindex="-1">
    <Mount title={print.title}/>
    <div class="caption">
      <span class="muted">
        if print.is_second_try { "Second try" } else { "First try" }
      </span>
      if meeting.status is :open {
        <button class="ghost small" aria-label="Withdraw {print.title}" on.click={await withdraw()}>
          "Withdraw"
        </button>
      }
    </div>
    <KnownToJudge print={print}/>
    if meeting.status is :open {
      <button
        class="ghost small correct-button"
        aria-label="Correct the title of {print.title}"
        on.click={@is_correcting = true}
      >
        <Icon name={icons.pencil}/> "Correct the title"
      </button>
    }
    if @is_correcting {
      <TitleDialog print_id={print.id} title={print.title} on.close={@is_correcting = false}/>
    }
  </li>
}

view KnownToJudge(print: OwnPrint) {
  if print.is_known_to_judge {
    <small class="warning">"This judge has seen it before."</small>
  }
}

view EntryForm(meeting_id: Text, places_left: Int) {
  <div class="stack">
    <h3>"Enter a print"</h3>
    <form
      class="entry-form"
      key={meeting_id}
      on.submit={
        await Server.entries.enter(meeting_id, form)
        form.reset()
      }
    >
      <div>
        <input
          name="title"
          aria-label="Title of a print"
          placeholder="Title of a print"
          required
          autocomplete="off"
        />
      </div>
      <button class="primary"><Icon name={icons.plus}/> "Enter"</button>
    </form>
    <small class="muted" id="places-left">
      "You have room for {places_left.with_noun("more print", "more prints")}. The judge sees only the title."
    </small>
  </div>
}

view SecondTries(meeting_id: Text, prints: List<OwnPrint>) {
  fn try_again(title: Title) {
    if await dialog.confirm("Give “{title}” its second try?", accept: "Enter it") {
      await Server.entries.enter(meeting_id, title)
    }
  }

  <div class="stack">
    if not prints.is_empty() {
      <h3>"Or give one a second try"</h3>
      <ul class="list" id="second-tries">
        for print in prints {
          <li tabindex="-1">
            <div><cite>{print.title}</cite> <KnownToJudge print={print}/></div>
            <button
              class="small"
              aria-label="Try {print.title} again"
              on.click={await try_again(print.title)}
            >
              "Try again"
            </button>
          </li>
        }
      </ul>
    }
  </div>
}
