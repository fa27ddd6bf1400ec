// One member's progress, promotions and prints.
import icons { Icon }
import locale
import extra/data_table
import ../../src/account
import ../../src/careers { Future, Milestone, Outing }
import ../../src/grades
import ./layout { Shell }
import ./mount { AwardLabel }
import ./progress { ProgressCard }
import ./starting_grade { StartingGradeDialog }
import ./title_dialog { TitleDialog }

view MemberScreen(id: Text) at "/members/{id}" in Shell {
  live record = await Server.careers.of_member(id)
  live ladder = await Server.grades.all()
  live me = await Server.account.me()
  var is_setting_grade = false

  <title>{@record.standing.name}</title>
  <header>
    <hgroup>
      <h1>{@record.standing.name}</h1><p id="milestones">{story(@record.milestones)}</p>
    </hgroup>
    if @me.role is :secretary and not @record.has_won {
      <button on.click={@is_setting_grade = true}>"Set starting grade"</button>
    }
  </header>
  if @is_setting_grade {
    <StartingGradeDialog
      member={@record.standing}
      club_ladder={@ladder}
      on.close={@is_setting_grade = false}
    />
  }
  <ProgressCard standing={@record.standing} grades={@ladder}/>
  <section>
    <h2>"Prints shown"</h2>
    <Outings outings={@record.outings}/>
  </section>
}

fn story(milestones: [Milestone]) -> Text {
  milestones
    .map(it => match it.date {
      none => "Started as {it.grade_name}"
      some(date) => "{it.grade_name} on {locale.date(date)}"
    })
    .join(" → ")
}

table future_text(future: Future?) -> Str {
  some(:may_try_again)    => "Has one try left"
  some(:is_entered_again) => "Entered again"
  some(:is_retired)       => "Retired"
  none                    => "Tried again later"
}

view Outings(outings: List<Outing>) {
  live columns = [
    data_table.column("title", "Print", cell_class: "wrap"),
    data_table.column("meeting_order", "Meeting", width: 130),
    data_table.column("judge", "Judge", width: 170),
    data_table.column("award", "Award", width: 110),
    data_table.column("counts_now", "Points", sortable: false, width: 170),
    data_table.column("future", "Status", sortable: false, width: 140),
  ]
  live table = data_table.table(outings, outing => outing.id, @columns, is_paged: false)

  // The dialog is outside the table, which draws only the rows that are in view.
  var correcting: Text? = none

  <data_table.Table
    table={@table}
    label="Prints shown"
    class="outings"
    empty="No prints have been judged yet."
  >
    view cell(outing, field) {
      match field {
        "title" => <div>
          <cite>{outing.title}</cite>
          if outing.print_id is not none {
            <button
              class="ghost small icon"
              aria-label="Correct the title of {outing.title}"
              on.click={@correcting = outing.print_id}
            >
              <Icon name={icons.pencil}/>
            </button>
          }
          if not outing.remark.is_blank() { <q class="remark">{outing.remark}</q> }
        </div>
        "meeting_order" => <a href="/meetings/{outing.meeting_id}">{locale.date(outing.date)}</a>
        "award" => <AwardLabel award={outing.award}/>
        "counts_now" => <Worth outing={outing}/>
        "future" => <span class="muted future">{future_text(outing.future)}</span>
        else => "{@table.cell_text(outing, field)}"
      }
    }
  </data_table.Table>
  if @correcting is some(id) and outings.first_where(it => it.print_id == id) is some(chosen) {
    <TitleDialog print_id={id} title={chosen.title} on.close={@correcting = none}/>
  }
}

view Worth(outing: Outing) {
  <span class="worth" class.muted={not outing.counts_now}>
    if outing.award is :nothing {
      "0"
    } else if outing.counts_now {
      <b>"+{outing.award.points}"</b>
    } else {
      "{outing.award.points}, as {outing.grade_name}"
    }
  </span>
}
