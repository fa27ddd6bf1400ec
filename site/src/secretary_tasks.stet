// What's waiting for the secretary, at the top of their home.
import locale
import ../../src/guests
import ../../src/meetings { Summary }
import ../../src/people

pub view SecretaryTasks(calendar: List<Summary>) {
  live accounts = Server.people.list()
  live guest_judges = Server.guests.list()

  everyone = @accounts else return
  has_guests = not (@guest_judges else return).is_empty()
  waiting = everyone.count(person => person.role is :waiting and not person.is_disabled)

  <ul class="tasks" aria-label="For the secretary">
    if waiting > 0 {
      <Task href="/people" label="Let them in">
        "{waiting.with_noun("person is", "people are")} waiting to join."
      </Task>
    }
    if not has_guests
        and not everyone.any(person => person.role is :judge and not person.is_disabled) {
      <Task href="/people" label="Add a judge">"The club has no judges yet."</Task>
    }
    match calendar.first_where(it => it.heading.status is not :closed) {
      none => <Task href="/meetings" label="Plan one">"No meeting is planned."</Task>
      some(next) => <MeetingTask meeting={next}/>
    }
  </ul>
}

view MeetingTask(meeting: Summary) {
  heading = meeting.heading
  day = locale.date(heading.date, :month_and_day)
  link: Href = "/meetings/{heading.id}"

  if heading.judge is none {
    <Task href={link} label="Book one">"The meeting on {day} has no judge."</Task>
  } else if heading.status is :overdue {
    <Task href={link} label="Open it">"The meeting on {day} hasn't been judged."</Task>
  } else if heading.status is :judging and meeting.marked_count == meeting.print_count {
    match meeting.copying?.is_checked {
      none => <Task href={link} label="Close it">
        "Every print at the meeting on {day} has a mark."
      </Task>
      some(true) => <Task href={link} label="Close it">
        "The marks from {day} have been checked."
      </Task>
      some(false) => if meeting.part != :checker {
        <Task href={link} label="Open it">"The marks from {day} haven't been checked."</Task>
      }
    }
  }
}

pub view Task(href: Href, label: Str, children: view()) {
  <li class="desk"><p>children()</p><a class="button small" href={href}>{label}</a></li>
}
