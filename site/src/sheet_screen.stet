// The sheet that a judge marks on paper. It's outside the shell, and so has no menus.
import icons { Icon }
import locale
import page { Window }
import ../../src/paper
import ./layout { Layout }
import ./meeting_parts { judge_line, meeting_name }
import ./print_table { PrintTable, sheet_name }

view SheetScreen(id: Text) at "/meetings/{id}/sheet" in Layout {
  live sheet = await Server.paper.sheet(id)
  live heading = @sheet.heading

  task live { await Server.follow_changes() }

  <title>"{sheet_name(@sheet.prints)} · {meeting_name(@heading)}"</title>
  <main class="flow paper">
    <header>
      <hgroup>
        <h1>{sheet_name(@sheet.prints)}</h1>
        <p>
          "{meeting_name(@heading)} · {locale.date(@heading.date, :full)} · {judge_line(@heading)}"
        </p>
      </hgroup>
      <div class="row screen-only">
        <a class="button ghost" href="/meetings/{id}">"Back to the meeting"</a>
        <button class="primary" on.click={Window.print()}>
          <Icon name={icons.printer}/>"Print"
        </button>
      </div>
    </header>
    <PrintTable prints={@sheet.prints} marks={:boxes}/>
  </main>
}
