// The prints as they hang on the night, and the marks that the judge gives or the copier copies.
import calls { Edit, Seen }
import server/backend { User }
import ../share/awards { Mark }
import ./prints
import ./state { Hung, State, viewer }

pub type Place = state.Place
pub type Remark = prints.Remark

export query wall(user: User, db: State, meeting_id: Text) -> List<Hung> {
  db.wall_for(viewer(user), meeting_id)
}

// A mark of none takes back the one that was given.
export mutation mark(user: User, edit db: State, place: Place, given: Mark?) {
  claim if succeeds {
    viewer(user) returns who
      and (old db).print_to_judge(who, place) returns print_id
      and db.gives_only(old db, print_id, given)
  }

  id = db.print_to_judge(viewer(user), place)
  db.set_mark(id, given)
}

// The numbers of the prints that have no mark, in one judging of a meeting.
pub data Unmarked { meeting_id: Text, round: Int, numbers: List<Int> }

// Gives them all no award, if they're still the ones that were asked about.
export mutation mark_the_rest(user: User, edit db: State, seen: Seen<Unmarked>) {
  claim if succeeds {
    db.meetings.row(seen.value.meeting_id)?.round == seen.value.round
  }

  (who, meeting_id) = (viewer(user), seen.value.meeting_id)
  round = db.meeting_to_mark(who, meeting_id).round
  numbers = db.wall_for(who, meeting_id).filter(it => it.mark is none).map(it => it.number)
  seen.check_unchanged(
    Unmarked { meeting_id, round, numbers },
    message: "The prints that are left to mark have changed. Check them again.",
  )
  db.mark_the_rest(meeting_id)
}

export mutation remark(user: User, edit db: State, place: Place, change: Edit<Remark>) -> Remark {
  id = db.print_to_remark_on(viewer(user), place)
  db.set_remark(id, change)
}
