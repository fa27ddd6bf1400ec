// The buttons that give marks, which a judge on screen and a copier both use.
import calls { Seen }
import widgets/dialog
import ../../share/awards { Mark }
import ../../src/judging { Place, Unmarked }
import ../../src/state { Hung }
import ./tap_pause { is_paused }

pub fn place_of(meeting_id: Str, print: Hung) -> Place {
  Place { meeting_id, round: print.round, number: print.number, title: print.title }
}

// A mark shows at once, and goes back if it can't be saved.
pub fn shown_mark(meeting_id: Str, print: Hung) -> Mark? {
  call = Server.judging.mark.pending_for(place_of(meeting_id, print)) else return print.mark
  call.given
}

pub view MarkButtons(meeting_id: Text, print: Hung) {
  live place = place_of(meeting_id, print)
  live shown = shown_mark(meeting_id, print)

  <div class="marks" role="group" aria-label="Mark for number {print.number}">
    for mark in Mark.all key mark {
      <button
        class="small {mark.name}"
        aria-label="{mark.label()}: number {print.number}"
        aria-pressed={@shown == mark}
        disabled={is_paused(print)}
        on.click={Server.judging.mark(@place, some(mark))}
      >
        {mark.label()}
      </button>
    }

    // It's always there, so that giving a mark moves no button.
    <button
      class="small ghost take-back"
      aria-label="Take back the mark: number {print.number}"
      disabled={@shown is none or is_paused(print)}
      on.click={Server.judging.mark(@place, none)}
    >
      "Take back"
    </button>
  </div>
}

pub view MarksSoFar(meeting_id: Text, prints: List<Hung>, when_done: Str) {
  live unmarked = prints.count(print => print.mark is none)

  <aside class="desk" aria-label="Your marks so far">
    // It keeps room for its longest words, so that a mark doesn't move the rows under the pointer.
    <p role="status" class="steady" data-first={left_to_mark(prints.size)} data-last={when_done}>
      <span>
        if @unmarked == 0 { {when_done} } else { {left_to_mark(@unmarked)} }
      </span>
    </p>
    <span class="row" id="given">
      for mark in [Mark.gold, Mark.silver] key mark {
        <span class="award {mark.name}">
          "{prints.count(print => print.mark == mark)} {mark.name}"
        </span>
      }
    </span>
    <MarkTheRest meeting_id={meeting_id} prints={prints}/>
  </aside>
}

fn left_to_mark(count: Int) -> Text {
  "{count.with_noun("print", "prints")} left to mark. Each mark is saved as you give it."
}

view MarkTheRest(meeting_id: Text, prints: List<Hung>) {
  live rest = prints.filter(print => shown_mark(meeting_id, print) is none)

  fn ask() {
    first = @rest.first() else return
    asked = Unmarked { meeting_id, round: first.round, numbers: @rest.map(print => print.number) }
    is_accepted = await dialog.confirm(
      "Give {asked.numbers.size.with_noun("unmarked print", "unmarked prints")} no award?",
      detail: "The marks that are there will stay. If a print didn't come, mark it “Not here” first.",
      accept: "Give no award",
    )
    tap_pause.start()
    if is_accepted {
      // allow(unchecked-edit): this is what the question counted, which no refresh changes.
      await Server.judging.mark_the_rest(Seen.of(asked))
    }
  }

  <button disabled={@rest.is_empty()} on.click={await ask()}>"No award for the rest"</button>
}
