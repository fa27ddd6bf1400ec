// One meeting. What it shows depends on how far the meeting has got, and on who is looking.
import locale
import ../../src/account
import ../../src/meetings
import ./entry_panel { EntryPanel }
import ./layout { Shell }
import ./meeting_parts { DateTile, judge_line, meeting_name, StatusBadge }
import ./secretary_desk { SecretaryDesk }

view MeetingScreen(id: Text) at "/meetings/{id}" in Shell {
  live me = await Server.account.me()
  live meeting = await Server.meetings.one(id)
  live heading = @meeting.heading

  <title>{meeting_name(@heading)}</title>
  <header class="meeting-header">
    <DateTile date={@heading.date}/>
    <hgroup>
      <h1>{meeting_name(@heading)}</h1>
      <p>"{locale.date(@heading.date, :full)} · {judge_line(@heading)}"</p>
    </hgroup>
    <StatusBadge status={@heading.status}/>
  </header>
  if @me.role is :secretary and @heading.status is not :closed {
    <SecretaryDesk meeting={@meeting}/>
  }
  if @me.role is not :judge and @heading.status is :open | :overdue {
    <section>
      <h2>"Your prints"</h2>
      <EntryPanel meeting={@meeting}/>
    </section>
  }
}
