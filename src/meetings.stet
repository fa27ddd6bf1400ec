// The club's calendar.
import time { Date }
import server/backend { User }
import ./access
import ./account
import ./state { Meeting, State }

pub type Stage = state.Stage

pub data Summary { key id: Text, date: Date, theme: Text, judge: Text?, stage: Stage }

fn summary(db: State, id: Str, meeting: Meeting) -> Summary {
  Summary {
    id,
    date: meeting.date,
    theme: meeting.theme,
    judge: meeting.judge_id.map(judge_id => account.name_of(db, judge_id)),
    stage: meeting.stage,
  }
}

// In date order.
export query list(user: User, db: State) -> List<Summary> {
  access.meetings(db, user)
    .map(((id, meeting)) => summary(db, id, meeting))
    .sorted_by(it => it.date)
}
