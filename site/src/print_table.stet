// A meeting's prints, one to a row, so that the sheet and its copy can be read side by side.
import extra/data_table
import ../../src/state { Hung }

pub fn sheet_name(prints: [Hung]) -> Text {
  first = prints.first() else return "Sheet"
  "Sheet {first.round + 1}"
}

pub view PrintTable(prints: List<Hung>, mark: view(Hung)) {
  live columns = [
    data_table.column("number", "No.", sortable: false),
    data_table.column("title", "Title", sortable: false, cell_class: "wrap"),
    data_table.column("mark", "Mark", sortable: false),
  ]

  // It has one page with every row, since a table without pages draws only those in view.
  live query = data_table.Query { page_size: max(1, prints.size) }
  live table = data_table.table(prints, print => "{print.number}", @columns, query: @query)

  <data_table.Table table={@table} label={sheet_name(prints)} cards={false} class="print-table">
    view cell(print, field) {
      match field {
        "number" => <b>{print.number}</b>
        "title" => {
          <cite>{print.title}</cite>
          if print.is_mine { <span class="badge primary">"Yours"</span> }
        }
        else => mark(print)
      }
    }
  </data_table.Table>
}
