// A judging on screen, as its judge sees it.
import ../../src/meetings { Summary }
import ../../src/state { Hung }
import ./mark_controls { MarkButtons, MarksSoFar, place_of, shown_mark }
import ./mount { Mount }
import ./remark_editor { RemarkEditor }
import ./tap_pause { is_paused }

pub view JudgingView(meeting: Summary, prints: List<Hung>) {
  <MarksSoFar
    meeting_id={meeting.heading.id}
    prints={prints}
    when_done="Every print has a mark. You can change them until the secretary closes the meeting."
  />
  <ul class="wall judging">
    for print in prints {
      <PrintToJudge meeting_id={meeting.heading.id} print={print}/>
    }
  </ul>
}

view PrintToJudge(meeting_id: Text, print: Hung) {
  live shown = shown_mark(meeting_id, print)

  <li inert={is_paused(print)}>
    <Mount title={print.title} award={@shown?.award()} number={print.number}/>
    <MarkButtons meeting_id={meeting_id} print={print}/>
    <RemarkEditor
      place={place_of(meeting_id, print)}
      remark={print.remark}
      on.close={tap_pause.start(apart_from: print.number)}
    />
  </li>
}
