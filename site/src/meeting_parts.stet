// The ways in which a meeting is named and listed, on several screens.
import locale
import time { Date }
import ../../src/meetings { Heading, Status, Summary }

table status_look(status: Status) -> (Str, Literal) {
  :open    => ("Taking entries", "success")
  :overdue => ("Waiting to be judged", "warning")
  :judging => ("Being judged", "primary")
  :closed  => ("Closed", "muted")
}

pub fn meeting_name(meeting: Heading) -> Text {
  if meeting.theme.is_blank() {
    "{locale.date(meeting.date, :month)} meeting"
  } else {
    meeting.theme
  }
}

pub fn judge_line(meeting: Heading) -> Text {
  judge = meeting.judge else return "No judge yet"
  if meeting.status is :closed { "Judged by {judge}" } else { "Judge: {judge}" }
}

pub view StatusBadge(status: Status) {
  (label, tone) = status_look(status)

  <span class="badge {tone}">{label}</span>
}

// A leaf from a calendar.
pub view DateTile(date: Date) {
  <span class="date-tile" aria-hidden="true">
    <span>{locale.date(date, :short_month)}</span>
    <b>{date.day}</b>
  </span>
}

pub view MeetingList(meetings: List<Summary>, ...ul) {
  <ul class="list meetings" ...>
    for meeting in meetings key meeting.heading.id {
      heading = meeting.heading
      <li>
        <DateTile date={heading.date}/>
        <div>
          <a href="/meetings/{heading.id}">{meeting_name(heading)}</a>
          <small>
            "{locale.date(heading.date)} · {judge_line(heading)} · {meeting.print_count.with_noun("print", "prints")}"
          </small>
        </div>
        <StatusBadge status={heading.status}/>
      </li>
    }
  </ul>
}
