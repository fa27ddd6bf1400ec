// The club's calendar, as members and judges see it.
import time { Date }
import server/backend { Now, ServerZone, User }
import ./account
import ./state { Meeting, Part, State, Viewer, viewer }

// A meeting is overdue if its date has passed and its judging hasn't started.
pub type Status = open | overdue | judging | closed

// What the secretary goes by in starting, reopening, closing or canceling a meeting.
pub data Heading {
  id: Text,
  date: Date,
  theme: Text,
  judge: Text?,
  has_guest_judge: Bool,
  status: Status,
  round: Int,
}

// Who copies and checks a meeting that's judged on paper.
pub data Copying { copier: Text, checker: Text?, is_checked: Bool }

// `part` is the viewer's own. `copying` is none on screen, and for those who aren't told of it.
pub data Summary {
  heading: Heading,
  prints_each: Int,
  print_count: Int,
  marked_count: Int,
  part: Part?,
  copying: Copying?,
}

pub fn today(now: Moment, zone: ServerZone) -> Date { zone.to_local(now).date }

pub table status_of(stage: state.Stage, is_past: Bool) -> Status {
  :entering | false => :open
  :entering | true  => :overdue
  :judging  | _     => :judging
  :closed   | _     => :closed
}

pub fn heading(db: State, id: Str, meeting: Meeting, day: Date) -> Heading {
  Heading {
    id,
    date: meeting.date,
    theme: meeting.theme,
    judge: meeting.judge_id.map(judge_id => account.name_of(db, judge_id)),
    has_guest_judge: meeting.judge_id is some(judge_id) and db.guests.has(judge_id),
    status: status_of(meeting.stage, is_past: meeting.date < day),
    round: meeting.round,
  }
}

fn summary(db: State, who: Viewer, id: Str, meeting: Meeting, day: Date) -> Summary {
  Summary {
    heading: heading(db, id, meeting, day),
    prints_each: meeting.prints_each,
    print_count: if meeting.stage is :closed { db.shown_count(id) } else { db.entry_count(id) },
    marked_count: db.marked_count(id),
    part: db.part_in(who, id, meeting),
    copying: db.paper_for(who, id, meeting).map(paper => copying(db, paper)),
  }
}

fn copying(db: State, paper: state.Paper) -> Copying {
  // A checker whose invitation has been withdrawn has no name, and counts as none.
  checker: Text? = if paper.checker_id is some(id) { db.names.get(id) } else { none }
  Copying { copier: account.name_of(db, paper.copier_id), checker, is_checked: paper.is_checked }
}

// In date order.
export query list(user: User, db: State, now: Now, zone: ServerZone) -> List<Summary> {
  who = viewer(user)
  db.meetings_for(who).map(((id, meeting)) => summary(db, who, id, meeting, today(now, zone)))
}

export query one(user: User, db: State, now: Now, zone: ServerZone, id: Text) -> Summary {
  who = viewer(user)
  summary(db, who, id, db.meeting_for(who, id), today(now, zone))
}
