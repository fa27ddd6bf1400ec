// How members enter their prints in a meeting, withdraw them, and correct their titles.
import calls { Edit }
import server/backend { Now, ServerZone, Tx, User }
import ./meetings { today }
import ./prints { Print }
import ./roles
import ./state { Meeting, State, viewer }

pub type Title = prints.Title

// `is_known_to_judge` says that this meeting's judge saw its first try, and may remember whose it
// is.
pub data OwnPrint { key id: Text, title: Title, is_second_try: Bool, is_known_to_judge: Bool }

// `second_tries` are the prints that won nothing, and may be entered once more.
pub data OwnEntries { entered: List<OwnPrint>, second_tries: List<OwnPrint>, places_left: Int }

fn OwnPrint.new(id: Str, print: Print, meeting: Meeting) -> OwnPrint {
  OwnPrint {
    id,
    title: print.title,
    is_second_try: not print.showings.is_empty(),
    is_known_to_judge: print.showings.any(showing => meeting.judge_id == showing.judge_id),
  }
}

export query mine(user: User, db: State, meeting_id: Text) -> OwnEntries {
  claim if succeeds {
    every offered in result.second_tries { db.title_has_a_try(user.id, offered.title) }
  }

  who = viewer(user)
  meeting = db.meeting_to_enter(who, meeting_id)
  own_entries(db.own_prints(who), meeting_id, meeting)
}

fn own_entries(own: [(Text, Print)], meeting_id: Str, meeting: Meeting) -> OwnEntries {
  claim every offered in result.second_tries {
    any (_, print) in own {
      print.title == offered.title and print.may_try_again(own.map(((_, it)) => it))
    }
  }

  open_titles = prints.titles_to_try_again(own.map(((_, print)) => print))
  var entered = List<OwnPrint>(), second_tries = List<OwnPrint>()
  for (id, print) in own {
    if print.is_entered_in(meeting_id) {
      entered.push(OwnPrint(id, print, meeting))
    } else if open_titles.has(print.title) {
      second_tries.push(OwnPrint(id, print, meeting))
    }
  }

  OwnEntries { places_left: max(0, meeting.prints_each - entered.size), entered, second_tries }
}

// A title that the member has used before is that same print.
export mutation enter(
  user: User,
  edit db: State,
  edit tx: Tx,
  now: Now,
  zone: ServerZone,
  meeting_id: Text,
  title: Title,
) {
  claim if succeeds {
    roles.is_member(user.role)
      and db.meetings.row(meeting_id) is some(it)
      and it.date >= zone.to_local(now).date
  }

  meeting = db.meeting_to_enter(viewer(user), meeting_id)
  meeting.check_not_overdue(tx, today(now, zone))
  db.enter(edit tx, meeting_id, prints.tidy(title))
}

// This names the meeting too, since a screen that's out of date may show the print in an earlier
// one.
export mutation withdraw(
  user: User,
  edit db: State,
  edit tx: Tx,
  now: Now,
  zone: ServerZone,
  meeting_id: Text,
  print_id: Text,
) {
  claim if succeeds {
    db.meetings.row(meeting_id) is some(it) and it.date >= zone.to_local(now).date
  }

  meeting = db.meeting_to_enter(viewer(user), meeting_id)
  meeting.check_not_overdue(tx, today(now, zone))
  db.withdraw(tx, meeting_id, print_id)
}

export mutation correct_title(
  user: User,
  edit db: State,
  now: Now,
  zone: ServerZone,
  print_id: Text,
  title: Edit<Title>,
) -> Title {
  claim if succeeds {
    roles.is_member(user.role) and db.is_with_maker(print_id, user.id, zone.to_local(now).date)
  }

  db.correct_title(viewer(user), now, today(now, zone), print_id, title)
}
