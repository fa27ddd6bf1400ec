// Who may see and do what. Queries and mutations get their rows from these functions, and don't
// test the user themselves.
import calls
import server/backend { User }
import ./roles
import ./state { Meeting, State }

fn check_let_in(user: User) {
  if not roles.is_member(user.role) and not roles.is_judge(user.role) {
    fail calls.forbidden("The secretary hasn't let you in yet.")
  }
}

// The meetings that the user may see, by id. A judge sees only their own.
pub fn meetings(db: State, user: User) -> List<(Text, Meeting)> {
  check_let_in(user)
  db.meetings.all()
    .to_list()
    .filter(((_, meeting)) => roles.is_member(user.role) or meeting.judge_id == user.id)
}
