// The club's calendar.
import locale
import ../../src/meetings
import ./layout { Shell }

view MeetingsScreen() at "/meetings" in Shell {
  live all = await Server.meetings.list()

  <title>"Meetings"</title>
  <h1>"Meetings"</h1>
  if @all.is_empty() { <p class="empty">"No meetings are planned yet."</p> }
  <ul class="list">
    for meeting in @all { <li>{locale.date(meeting.date, :full)}</li> }
  </ul>
}
