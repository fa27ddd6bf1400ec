// The prints of a meeting that hasn't closed, by title alone.
import calls { Seen }
import widgets/dialog
import ../../share/awards { Mark }
import ../../src/judging { Place, Unmarked }
import ../../src/meetings { Summary }
import ../../src/state { Hung }
import ./mount { Mount }
import ./remark_editor { RemarkEditor }

pub table mark_label(mark: Mark) -> Str {
  :gold    => "Gold"
  :silver  => "Silver"
  :nothing => "No award"
  :absent  => "Not here"
}

// Until the judging starts, the numbers aren't settled, so they aren't shown.
pub view TitlesSoFar(prints: List<Hung>) {
  <section>
    <h2>"Entered so far"</h2>
    if prints.is_empty() { <p class="empty">"Nobody has entered a print yet."</p> }
    <ul class="titles">
      for print in prints { <li><cite>{print.title}</cite></li> }
    </ul>
  </section>
}

pub view RunningOrder(prints: List<Hung>) {
  <section>
    <hgroup>
      <h2>"On the wall"</h2>
      <p>
        "Label each of your prints with its number. Makers and awards are shown once the meeting closes."
      </p>
    </hgroup>
    <ul class="wall" id="wall">
      for print in prints {
        <li>
          <Mount title={print.title}/>
          <div class="caption">
            <b>"No. {print.number}"</b>
            if print.is_mine { <span class="badge primary">"Yours"</span> }
          </div>
        </li>
      }
    </ul>
  </section>
}

pub view JudgingSheet(meeting: Summary, prints: List<Hung>) {
  <MarksSoFar
    meeting_id={meeting.heading.id}
    prints={prints}
    when_done="Every print has a mark. You can change them until the secretary closes the meeting."
  />
  <ul class="wall sheet">
    for print in prints {
      <PrintToJudge meeting_id={meeting.heading.id} print={print}/>
    }
  </ul>
}

pub view MarksSoFar(meeting_id: Text, prints: List<Hung>, when_done: Str) {
  live unmarked = prints.count(print => print.mark is none)

  <aside class="desk" aria-label="Your marks so far">
    // It keeps room for its longest words, so that a mark doesn't move the rows under the pointer.
    <p role="status" class="steady" data-first={left_to_mark(prints.size)} data-last={when_done}>
      <span>
        if @unmarked == 0 { {when_done} } else { {left_to_mark(@unmarked)} }
      </span>
    </p>
    <span class="row" id="given">
      for mark in [Mark.gold, Mark.silver] key mark {
        <span class="award {mark.name}">
          "{prints.count(print => print.mark == mark)} {mark.name}"
        </span>
      }
    </span>
    <MarkTheRest meeting_id={meeting_id} prints={prints}/>
  </aside>
}

fn left_to_mark(count: Int) -> Text {
  "{count.with_noun("print", "prints")} left to mark. Each mark is saved as you give it."
}

fn place_of(meeting_id: Str, print: Hung) -> Place {
  Place { meeting_id, round: print.round, number: print.number, title: print.title }
}

// A mark shows at once, and goes back if it can't be saved.
fn shown_mark(meeting_id: Str, print: Hung) -> Mark? {
  call = Server.judging.mark.pending_for(place_of(meeting_id, print)) else return print.mark
  call.given
}

// As a form or a question closes, a second tap on its button would land on whichever print is now
// there. So for a second the prints take no taps, apart from the one whose form it was.
var unpaused: Int? = none

action pause_prints(apart_from: Int? = none) {
  restart if running

  @unpaused = apart_from
  await sleep(1s)
}

fn is_paused(print: Hung) -> Bool { pause_prints.running and @unpaused != print.number }

view MarkTheRest(meeting_id: Text, prints: List<Hung>) {
  live rest = prints.filter(print => shown_mark(meeting_id, print) is none)

  fn ask() {
    first = @rest.first() else return
    asked = Unmarked { meeting_id, round: first.round, numbers: @rest.map(print => print.number) }
    is_accepted = await dialog.confirm(
      "Give {asked.numbers.size.with_noun("unmarked print", "unmarked prints")} no award?",
      detail: "The marks that are there will stay. If a print didn't come, mark it “Not here” first.",
      accept: "Give no award",
    )
    pause_prints()
    if is_accepted {
      // allow(unchecked-edit): this is what the question counted, which no refresh changes.
      await Server.judging.mark_the_rest(Seen.of(asked))
    }
  }

  <button disabled={@rest.is_empty()} on.click={await ask()}>"No award for the rest"</button>
}

view PrintToJudge(meeting_id: Text, print: Hung) {
  live shown = shown_mark(meeting_id, print)

  <li inert={is_paused(print)}>
    <Mount title={print.title} award={@shown?.award()} number={print.number}/>
    <MarkButtons meeting_id={meeting_id} print={print}/>
    <RemarkEditor
      place={place_of(meeting_id, print)}
      remark={print.remark}
      on.close={pause_prints(apart_from: print.number)}
    />
  </li>
}

pub view MarkButtons(meeting_id: Text, print: Hung) {
  live place = place_of(meeting_id, print)
  live shown = shown_mark(meeting_id, print)

  <div class="marks" role="group" aria-label="Mark for number {print.number}">
    for mark in Mark.all key mark {
      <button
        class="small {mark.name}"
        aria-label="{mark_label(mark)}: number {print.number}"
        aria-pressed={@shown == mark}
        disabled={is_paused(print)}
        on.click={Server.judging.mark(@place, some(mark))}
      >
        {mark_label(mark)}
      </button>
    }

    // It's always there, so that giving a mark moves no button.
    <button
      class="small ghost take-back"
      aria-label="Take back the mark: number {print.number}"
      disabled={@shown is none or is_paused(print)}
      on.click={Server.judging.mark(@place, none)}
    >
      "Take back"
    </button>
  </div>
}
