// One meeting. What it shows depends on how far the meeting has got, and on who is looking.
import locale
import ../../src/account
import ../../src/judging
import ../../src/meetings
import ./entry_panel { EntryPanel }
import ./judging_view { JudgingView }
import ./layout { Shell }
import ./meeting_parts { DateTile, judge_line, meeting_name, StatusBadge }
import ./paper_views { CheckingView, CopyingView, WatchingView }
import ./results_view { ResultsView }
import ./secretary_desk { SecretaryDesk }
import ./wall { RunningOrder, TitlesSoFar }

view MeetingScreen(id: Text) at "/meetings/{id}" in Shell {
  live me = await Server.account.me()
  live meeting = await Server.meetings.one(id)
  live wall = await Server.judging.wall(id)
  live heading = @meeting.heading

  <title>{meeting_name(@heading)}</title>
  if @me.role is :judge { <p><a href="/">"All your meetings"</a></p> }
  <header class="meeting-header">
    <DateTile date={@heading.date}/>
    <hgroup>
      <h1>{meeting_name(@heading)}</h1>
      <p>"{locale.date(@heading.date, :full)} · {judge_line(@heading)}"</p>
    </hgroup>
    <StatusBadge status={@heading.status}/>
  </header>
  if @me.role is :secretary and @heading.status is not :closed {
    <SecretaryDesk meeting={@meeting}/>
  }
  match @heading.status {
    :open | :overdue => {
      if @me.role is :judge {
        <p class="alert">
          "Unless you're judging on paper, you can give your marks here as soon as the secretary starts the judging."
        </p>
      } else {
        <section>
          <h2>"Your prints"</h2>
          <EntryPanel meeting={@meeting}/>
        </section>
      }
      <TitlesSoFar prints={@wall}/>
    }
    :judging => match @meeting.part {
      some(:judge_on_screen) => <JudgingView meeting={@meeting} prints={@wall}/>
      some(:judge_on_paper) => <WatchingView prints={@wall}/>
      some(:copier) => <CopyingView meeting_id={id} prints={@wall}/>
      some(:checker) => <CheckingView meeting={@meeting} prints={@wall}/>
      none => <RunningOrder prints={@wall}/>
    }
    :closed => {
      if @meeting.copying is some(copying) and copying.checker is some(checker) {
        <p class="muted" id="copied-by">
          "Judged on paper. {copying.copier} copied the marks, and {checker} checked them."
        </p>
      }
      <ResultsView meeting_id={id} links_makers={@me.role is not :judge}/>
    }
  }
}
