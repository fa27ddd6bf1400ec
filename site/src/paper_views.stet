// A judging on paper, as those who have a part in it see it.
import calls
import locale
import ../../src/meetings { Summary }
import ../../src/paper { Copied }
import ../../src/state { Hung }
import ./mark_controls { MarksSoFar }
import ./print_table { PrintTable, sheet_name }

pub view CopyingView(meeting_id: Text, prints: List<Hung>) {
  <section>
    <hgroup>
      <h2>"Copy {sheet_name(prints)}"</h2>
      <p>
        "Make sure that the judge's paper is headed “{sheet_name(prints)}”, and put in its marks."
      </p>
    </hgroup>
    <MarksSoFar
      meeting_id={meeting_id}
      prints={prints}
      when_done="Every print has a mark. Changing one undoes any check."
    />
    if prints.first() is some(first) {
      is_full = prints.all(print => print.mark is not none)
      <CheckerForm meeting_id={meeting_id} round={first.round} is_full={is_full}/>
    }
    <PrintTable prints={prints} marks={:buttons(meeting_id)}/>
  </section>
}

// It's there from the start, so that the last mark doesn't move the rows under the pointer.
view CheckerForm(meeting_id: Text, round: Int, is_full: Bool) {
  live found = Server.paper.checkers()

  choices = @found else return

  <form
    class="checker-form"
    key="{meeting_id} {round}"
    on.submit={await Server.paper.name_checker(meeting_id, round, form)}
  >
    <div>
      <label>
        "Who will compare this with the paper?"
        <select name="checker_id" required disabled={not is_full}>
          <option value="">"Choose a member"</option>
          for choice in choices { <option value={choice.id}>{choice.name}</option> }
        </select>
      </label>
    </div>
    <button disabled={not is_full}>"Ask them to check"</button>
  </form>
}

pub view CheckingView(meeting: Summary, prints: List<Hung>) {
  live copied = as_copied(meeting, prints)
  live decision = calls.deciding_on(@copied)
  live is_checked = meeting.copying?.is_checked == true
  live is_full = prints.all(print => print.mark is not none)

  // The marks as they were when this screen opened, or as they were last confirmed on it.
  var compared = as_copied(meeting, prints)

  // A number stays here if its mark is changed back, since they may have read the other one.
  var changed = Set<Int>()

  task note_changes {
    restart on @copied

    for number in changed_numbers(@compared, @copied) { _ = @changed.add(number) }
  }

  fn confirm() {
    sent = copy @copied
    await Server.paper.confirm(@decision.seen)
    @compared = sent
    @changed = Set.of(changed_numbers(sent, @copied))
  }

  <section>
    <hgroup>
      <h2>"Check {sheet_name(prints)}"</h2>
      <p>
        "Make sure that the judge's paper is headed “{sheet_name(prints)}”, and compare every row with it."
      </p>
    </hgroup>
    <PrintTable prints={prints} marks={:words} changed={@changed}/>
    if not @changed.is_empty() {
      <p class="alert warning" id="changed" role="status">{changes_text(@changed)}</p>
    }
    <aside class="desk" id="check" aria-label="Your check">
      <p role="status">
        if @is_checked {
          "You've confirmed these marks. If one changes, you'll be asked again."
        } else if @is_full {
          "If a mark is wrong, tell {meeting.copying?.copier else "the copier"}. It can't be corrected after the meeting closes."
        } else {
          "You can confirm once every print has a mark."
        }
      </p>
      <button class="primary" disabled={@is_checked or not @is_full} on.click={await confirm()}>
        "Confirm the marks"
      </button>
    </aside>
  </section>
}

// On another sheet, any number may be another print's.
fn changed_numbers(was: Copied, now: Copied) -> List<Int> {
  var numbers = List<Int>()
  for i, mark in now.marks {
    if now.round != was.round or was.marks.get(i) != some(mark) { numbers.push(i + 1) }
  }

  numbers
}

fn changes_text(changed: Set<Int>) -> Text {
  numbers = locale.list(changed.keys().sorted().map(number => "{number}"))
  if changed.size == 1 {
    "The mark of number {numbers} has changed. Compare it with the paper again."
  } else {
    "The marks of numbers {numbers} have changed. Compare them with the paper again."
  }
}

// The round is that of the rows on the screen, which may be fetched later than the meeting is.
fn as_copied(meeting: Summary, prints: [Hung]) -> Copied {
  Copied {
    meeting_id: meeting.heading.id,
    round: prints.first()?.round else meeting.heading.round,
    marks: prints.map(print => print.mark),
  }
}

// For a judge who has an account.
pub view WatchingView(prints: List<Hung>) {
  <section>
    <hgroup>
      <h2>{sheet_name(prints)}</h2>
      <p>"You're judging on paper. Your marks show here as a secretary copies them in."</p>
    </hgroup>
    <PrintTable prints={prints} marks={:words}/>
  </section>
}
