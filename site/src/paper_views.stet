// A judging on paper, as those who have a part in it see it.
import calls
import ../../src/meetings { Summary }
import ../../src/paper { Copied }
import ../../src/state { Hung }
import ./print_table { PrintTable, sheet_name }
import ./wall { MarksSoFar }

pub view CopyingView(meeting_id: Text, prints: List<Hung>) {
  <section>
    <hgroup>
      <h2>"Copy {sheet_name(prints)}"</h2>
      <p>
        "Make sure that the judge's paper is headed “{sheet_name(prints)}”, and put in its marks."
      </p>
    </hgroup>
    <MarksSoFar
      meeting_id={meeting_id}
      prints={prints}
      when_done="Every print has a mark. Changing one undoes any check."
    />
    if prints.first() is some(first) {
      is_full = prints.all(print => print.mark is not none)
      <CheckerForm meeting_id={meeting_id} round={first.round} is_full={is_full}/>
    }
    <PrintTable prints={prints} marks={:buttons(meeting_id)}/>
  </section>
}

// It's there from the start, so that the last mark doesn't move the rows under the pointer.
view CheckerForm(meeting_id: Text, round: Int, is_full: Bool) {
  live found = Server.paper.checkers()

  choices = @found else return

  <form
    class="checker-form"
    key="{meeting_id} {round}"
    on.submit={await Server.paper.name_checker(meeting_id, round, form)}
  >
    <div>
      <label>
        "Who will compare this with the paper?"
        <select name="checker_id" required disabled={not is_full}>
          <option value="">"Choose a member"</option>
          for choice in choices { <option value={choice.id}>{choice.name}</option> }
        </select>
      </label>
    </div>
    <button disabled={not is_full}>"Ask them to check"</button>
  </form>
}

pub view CheckingView(meeting: Summary, prints: List<Hung>) {
  live decision = calls.deciding_on(as_copied(meeting, prints))
  live is_checked = meeting.copying?.is_checked == true
  live is_full = prints.all(print => print.mark is not none)

  <section>
    <hgroup>
      <h2>"Check {sheet_name(prints)}"</h2>
      <p>
        "Make sure that the judge's paper is headed “{sheet_name(prints)}”, and compare every row with it."
      </p>
    </hgroup>
    <PrintTable prints={prints} marks={:words}/>
    <aside class="desk" id="check" aria-label="Your check">
      <p role="status">
        if @is_checked {
          "You've confirmed these marks. If one changes, you'll be asked again."
        } else if @is_full {
          "If a mark is wrong, tell {meeting.copying?.copier else "the copier"}. It can't be corrected after the meeting closes."
        } else {
          "You can confirm once every print has a mark."
        }
      </p>
      <button
        class="primary"
        disabled={@is_checked or not @is_full}
        on.click={await Server.paper.confirm(@decision.seen)}
      >
        "Confirm the marks"
      </button>
    </aside>
  </section>
}

// The round is that of the rows on the screen, which may be fetched later than the meeting is.
fn as_copied(meeting: Summary, prints: [Hung]) -> Copied {
  Copied {
    meeting_id: meeting.heading.id,
    round: prints.first()?.round else meeting.heading.round,
    marks: prints.map(print => print.mark),
  }
}

// For a judge who has an account.
pub view WatchingView(prints: List<Hung>) {
  <section>
    <hgroup>
      <h2>{sheet_name(prints)}</h2>
      <p>"You're judging on paper. Your marks show here as a secretary copies them in."</p>
    </hgroup>
    <PrintTable prints={prints} marks={:words}/>
  </section>
}
