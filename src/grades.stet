// The club's grades, and the points that each of them takes.
import server/backend { User }
import ../share/ladder { Ladder }
import ./state { State, viewer }

export query all(user: User, db: State) -> Ladder {
  viewer(user).check_is_member()
  db.ladder
}
