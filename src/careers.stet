// One member's way up the grades, and every print that they've shown.
import fields
import time { Date }
import server/backend { User }
import ../share/awards { Award }
import ./account
import ./prints { Print, Title }
import ./promotion { Showing }
import ./standings { Standing }
import ./state { Meeting, State, viewer }

// `date` is none for the grade that they started in.
pub data Milestone { grade_name: Text, date: Date? }

// What can still be done with a print.
pub type Future = may_try_again | is_entered_again | is_retired

// One showing of a print. `future` is none if a later showing has it. `meeting_order` is its
// meeting's place in the calendar, since a date may have several. Only the maker gets `print_id`.
pub data Outing {
  key id: Text,
  print_id: Text?,
  title: Title,
  meeting_id: Text,
  meeting_order: Int,
  date: Date,
  judge: Text,
  award: Award,
  remark: Text,
  grade_name: Text,
  counts_now: Bool,
  future: Future?,
}

pub Outing is fields.Fields

pub data Record {
  standing: Standing,
  has_won: Bool,
  milestones: List<Milestone>,
  outings: List<Outing>,
}

export query of_member(user: User, db: State, member_id: Text) -> Record {
  claim if succeeds { result.standing.is_true_of(db, member_id) }

  who = viewer(user)
  known = db.prints_on_record(who, member_id)
  Record {
    standing: standings.standing(db, member_id),
    has_won: db.has_won(member_id),
    milestones: milestones(db, member_id),
    outings: outings(db, db.meetings_for(who), known),
  }
}

// The latest come first. A waiting print that's hidden from the viewer isn't in `known`, so it
// can't show by retiring a namesake.
fn outings(db: State, calendar: [(Text, Meeting)], known: [(Text?, Print)]) -> List<Outing> {
  open_titles = prints.titles_to_try_again(known.map(((_, print)) => print))
  var all = List<Outing>()
  for i, (id, print) in known {
    future = future_of(print, open_titles)
    for position, _ in print.showings {
      all.push(outing(db, calendar, id else "{i}", id, print, position, future))
    }
  }

  all.sorted_by(it => (-it.meeting_order, -it.award.points))
}

// `row_key` tells prints apart, which their titles may not.
fn outing(
  db: State,
  calendar: [(Text, Meeting)],
  row_key: Str,
  print_id: Text?,
  print: Print,
  position: Size,
  future: Future,
) -> Outing {
  Showing { meeting_id, judge_id, grade, award, remark } = print.showings[position]
  meeting_order = calendar.find_where(((id, _)) => id == meeting_id)
    else panic("a closed meeting is never removed")
  Outing {
    id: "{meeting_id} {row_key}",
    print_id,
    title: print.title,
    meeting_id,
    meeting_order,
    date: calendar[meeting_order].1.date,
    judge: account.name_of(db, judge_id),
    award,
    remark,
    grade_name: db.ladder.name_of(grade),
    counts_now: award is not :nothing and grade == db.grade_of(print.maker_id),
    future: if position == print.showings.size - 1 { some(future) } else { none },
  }
}

fn future_of(print: Print, open_titles: Set<Text>) -> Future {
  if print.entry is not none { return :is_entered_again }
  if open_titles.has(print.title) { :may_try_again } else { :is_retired }
}

fn milestones(db: State, member_id: Str) -> List<Milestone> {
  career = db.career_of(member_id)
  var reached = List<Milestone>()
  reached.push(Milestone { grade_name: db.ladder.name_of(career.starting_grade), date: none })
  for earlier, promotion in career.promotions {
    grade_name = db.ladder.name_of(career.starting_grade + earlier + 1)
    reached.push(Milestone { grade_name, date: promotion.date })
  }

  reached
}
