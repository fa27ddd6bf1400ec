// A member's first screen: how far they've got, and the next meeting.
import locale
import ../../src/account
import ../../src/grades
import ../../src/meetings { Summary }
import ../../src/standings
import ./entry_panel { EntryPanel }
import ./meeting_parts { DateTile, judge_line, meeting_name, MeetingList }
import ./progress { ProgressCard }
import ./secretary_tasks { SecretaryTasks, Task }

pub view MemberHome(me: account.Me) {
  live standing = Server.standings.mine()
  live ladder = Server.grades.all()
  live calendar = Server.meetings.list()

  if @standing is some(standing) and @ladder is some(ladder) and @calendar is some(calendar) {
    <hgroup><h1>"Hello, {me.name}"</h1><p>"Your grade is {standing.grade_name}."</p></hgroup>
    if calendar.first_where(awaits_my_check) is some(meeting) { <CheckRequest meeting={meeting}/> }
    if me.role is :secretary { <SecretaryTasks calendar={calendar}/> }
    <ProgressCard standing={standing} grades={ladder}/>
    <Meetings calendar={calendar}/>
  }
}

fn awaits_my_check(meeting: Summary) -> Bool {
  meeting.part == :checker and meeting.copying?.is_checked == false
}

view CheckRequest(meeting: Summary) {
  <ul class="tasks" aria-label="For the checker">
    <Task href="/meetings/{meeting.heading.id}" label="Check the marks">
      "You've been asked to check the marks from {locale.date(meeting.heading.date, :month_and_day)} against the judge's paper."
    </Task>
  </ul>
}

view Meetings(calendar: List<Summary>) {
  live under_way = calendar.filter(it => it.heading.status is :judging | :overdue)

  if not @under_way.is_empty() {
    <section>
      <h2>"Awaiting results"</h2><MeetingList meetings={@under_way} id="under-way"/>
    </section>
  }
  <section id="next">
    if calendar.first_where(it => it.heading.status is :open) is some(next) {
      <NextMeeting meeting={next}/>
    } else {
      <h2>"Next meeting"</h2>
      <p class="empty">"No meeting is taking entries."</p>
    }
  </section>
  if calendar.last_where(it => it.heading.status is :closed) is some(latest) {
    <section><h2>"Latest results"</h2><MeetingList meetings={[latest]} id="latest"/></section>
  }
}

view NextMeeting(meeting: Summary) {
  live heading = meeting.heading

  <header class="meeting-header">
    <DateTile date={@heading.date}/>
    <hgroup>
      <h2>"Your prints for " <a href="/meetings/{@heading.id}">{meeting_name(@heading)}</a></h2>
      <p>"{locale.date(@heading.date, :full)} · {judge_line(@heading)}"</p>
    </hgroup>
  </header>
  <EntryPanel meeting={meeting}/>
}
