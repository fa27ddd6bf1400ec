// The club's calendar. A judge sees just the meetings that they're booked for.
import icons { Icon }
import ../../src/account
import ../../src/meetings
import ./layout { Shell }
import ./meeting_parts { MeetingList }
import ./plan_dialogs { NewMeetingDialog }

view MeetingsScreen() at "/meetings" in Shell {
  live me = await Server.account.me()
  live all = await Server.meetings.list()
  var is_planning = false

  <title>"Meetings"</title>
  <header>
    <hgroup><h1>"Meetings"</h1><p>"Each month's contest, and its results."</p></hgroup>
    if @me.role is :secretary {
      <button class="primary" on.click={@is_planning = true}>
        <Icon name={icons.calendar_plus}/>
        "Plan a meeting"
      </button>
    }
  </header>
  <Calendar all={@all} empty="No meetings are planned yet."/>
  if @is_planning { <NewMeetingDialog on.close={@is_planning = false}/> }
}

pub view Calendar(all: List<meetings.Summary>, empty: Str) {
  live coming = all.filter(it => it.heading.status is not :closed)
  live past = all.filter(it => it.heading.status is :closed).reversed()

  <section>
    <h2>"Coming up"</h2>
    if @coming.is_empty() { <p class="empty">{empty}</p> }
    <MeetingList meetings={@coming} id="coming"/>
  </section>
  if not @past.is_empty() {
    <section>
      <h2>"Results"</h2>
      <MeetingList meetings={@past} id="past"/>
    </section>
  }
}
