// A meeting's prints, one to a row, so that the sheet and its copy can be read side by side.
import extra/data_table
import ../../share/awards { Mark }
import ../../src/state { Hung }
import ./mark_controls { MarkButtons }

// The judge has boxes to tick, the copier has buttons, and the others read what was copied.
pub type MarkColumn = boxes | buttons(meeting_id: Text) | words

pub fn sheet_name(prints: [Hung]) -> Text {
  first = prints.first() else return "Sheet"
  "Sheet {first.round + 1}"
}

// `changed` has the numbers to point out.
pub view PrintTable(prints: List<Hung>, marks: MarkColumn, changed: Set<Int> = Set()) {
  live columns = [
    data_table.column("number", "No.", sortable: false),
    data_table.column("title", "Title", sortable: false, cell_class: "wrap"),
    data_table.column("mark", "Mark", sortable: false),
  ]

  // It has one page with every row, since a table without pages draws only those in view.
  live query = data_table.Query { page_size: max(1, prints.size) }
  live table = data_table.table(prints, print => "{print.number}", @columns, query: @query)

  <data_table.Table table={@table} label={sheet_name(prints)} cards={false} class="print-table">
    view cell(print, field) {
      match field {
        "number" => <b>{print.number}</b>
        "title" => {
          <cite>{print.title}</cite>
          if print.is_mine { <span class="badge primary">"Yours"</span> }
        }
        else => {
          <MarkCell print={print} marks={marks}/>
          if changed.has(print.number) { <span class="badge warning changed">"Changed"</span> }
        }
      }
    }
  </data_table.Table>
}

view MarkCell(print: Hung, marks: MarkColumn) {
  match marks {
    :boxes => <span class="boxes">
      for choice in Mark.all key choice { <span class="box">{choice.label()}</span> }
    </span>
    :buttons(meeting_id) => <MarkButtons meeting_id={meeting_id} print={print}/>
    :words => if print.mark is some(given) {
      <span class="copied award {given.name}">{given.label()}</span>
    } else {
      <span class="copied muted">"Not marked"</span>
    }
  }
}
