// The prints as they hang on the night, and the judge's marks.
import calls { Edit }
import server/backend { User }
import ../share/awards { Mark }
import ./prints
import ./state { Hung, State, viewer }

pub type Place = state.Place
pub type Remark = prints.Remark

export query wall(user: User, db: State, meeting_id: Text) -> List<Hung> {
  db.wall_for(viewer(user), meeting_id)
}

// A mark of none takes back the one that was given.
export mutation mark(user: User, edit db: State, place: Place, given: Mark?) {
  id = db.print_to_judge(viewer(user), place)
  db.set_mark(id, given)
}

export mutation remark(user: User, edit db: State, place: Place, change: Edit<Remark>) -> Remark {
  id = db.print_to_judge(viewer(user), place)
  db.set_remark(id, change)
}
