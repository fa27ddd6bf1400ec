// A judging on paper, as those who have a part in it see it.
import ../../src/state { Hung }
import ./print_table { PrintTable, sheet_name }
import ./wall { mark_label, MarkButtons, MarksSoFar }

pub view CopyingView(meeting_id: Text, prints: List<Hung>) {
  <section>
    <hgroup>
      <h2>"Copy {sheet_name(prints)}"</h2>
      <p>
        "Make sure that the judge's paper is headed “{sheet_name(prints)}”, and put in its marks."
      </p>
    </hgroup>
    <MarksSoFar
      meeting_id={meeting_id}
      prints={prints}
      when_done="Every print has a mark. Changing one undoes any check."
    />
    <PrintTable prints={prints}>
      view mark(print) { <MarkButtons meeting_id={meeting_id} print={print}/> }
    </PrintTable>
  </section>
}

// For a judge who has an account.
pub view WatchingView(prints: List<Hung>) {
  <section>
    <hgroup>
      <h2>{sheet_name(prints)}</h2>
      <p>"You're judging on paper. Your marks show here as a secretary copies them in."</p>
    </hgroup>
    <CopiedMarks prints={prints}/>
  </section>
}

view CopiedMarks(prints: List<Hung>) {
  <PrintTable prints={prints}>
    view mark(print) {
      if print.mark is some(given) {
        <span class="copied award {given.name}">{mark_label(given)}</span>
      } else {
        <span class="copied muted">"Not marked"</span>
      }
    }
  </PrintTable>
}
