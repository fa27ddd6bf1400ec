// Plays generated seasons, and compares the club with a model that's kept as on paper: a running
// score for each member, which is rubbed out when they're promoted.
import tasks
import ../../share/ladder { Step }

type Person = ann | bo
type Visitor = jo | kit | lee
type Picture = Int where 0 <= it <= 11
type Points = Int where 1 <= it <= 5

data Try { maker: Person, picture: Picture, mark: Mark }

// Each title is that of a picture's number.
data Correction { maker: Person, from: Picture, to: Picture }

// The corrections are sent during the judging, and again after it. Then the secretary may give
// every grade the same new target.
data Night { judge: Visitor, tries: List<Try>, corrections: List<Correction>, new_target: Points? }

data Score { grade: Size = 0, points: Int = 0, judges: Set<Visitor> = Set() }

data Model {
  target: Int = 3,
  scores: Map<Person, Score> = Map(),
  tries_used: Map<(Person, Int), Int> = Map(),

  // The picture that each title has been given to, if that isn't the one with its number.
  given_to: Map<(Person, Int), Int> = Map(),
}

fn Model.picture_called(self, maker: Person, title: Picture) -> (Person, Int) {
  (maker, @given_to.get((maker, Int(title))) else title)
}

// Returns false if it's to be refused. `on_wall` has the pictures that are being judged.
fn Model.correct(edit self, correction: Correction, on_wall: [(Person, Int)]) -> Bool {
  Correction { maker, from, to } = correction
  (picture, other) = (@picture_called(maker, from), @picture_called(maker, to))
  if on_wall.has(picture) { return false }
  if other != picture and (@tries_used.has(other) or on_wall.has(other)) { return false }
  @given_to[(maker, Int(to))] = picture.1
  true
}

fn Model.record(edit self, judge: Visitor, shown: Try) {
  if shown.mark is :absent { return }
  @tries_used.get_or_insert(@picture_called(shown.maker, shown.picture), 0) += if shown.mark
      is :nothing {
    1
  } else {
    2
  }

  if shown.mark is :nothing { return }
  edit score = @scores.get_or_insert(shown.maker, Score {})
  score.points += if shown.mark is :gold { 2 } else { 1 }
  _ = score.judges.add(judge)
}

fn Model.promote(edit self) {
  for person in Person.all {
    edit score = @scores.get_or_insert(person, Score {})
    if score.grade < 2 and score.points >= @target and score.judges.size >= 2 {
      score = Score { grade: score.grade + 1 }
    }
  }
}

fn three_grades(points: ladder.Target) -> Ladder {
  Ladder { lowest: "C", steps: [Step { name: "B", points }, Step { name: "A", points }] }
}

// Makes one change as the server would. It returns false if that's refused, and expects it to keep
// the rules if it isn't.
fn change(
  edit db: State,
  user_id: Str,
  role: Role,
  make_edit: fn(edit State, edit saved_state.Tx) fails calls.CallError,
) -> Bool {
  _ = tasks.sleep(1s)  // A new id is made from the change's time.
  var after = copy db, tx = saved_state.fake_tx(user_id, Clock.now(), role.rank())
  make_edit(edit after, edit tx) catch _ { return false }
  saved_state.run_rules(db, after, edit tx)
  expect tx.broken_rule is none
  db = after
  true
}

fn hold(edit db: State, edit model: Model, number: Int, night: Night) {
  today = time.date(Clock.now())
  (id, date) = ("meeting {number}", Date.from_day_number(today.day_number() + 7 + number))
  meeting = Meeting { date, theme: "", judge_id: night.judge.name, prints_each: 20 }
  db.meetings.insert(id, meeting)

  var shown = List<Try>(), on_wall = List<(Person, Int)>()
  for attempt in night.tries {
    picture = model.picture_called(attempt.maker, attempt.picture)
    is_allowed = (model.tries_used.get(picture) else 0) < 2 and not on_wall.has(picture)
    expect is_allowed == change(
      edit db,
      attempt.maker.name,
      :member,
      (after, tx) => after.enter(edit tx, id, title_of(attempt.picture)),
    )
    if not is_allowed { continue }
    shown.push(attempt)
    on_wall.push(picture)
  }

  db.meetings.put(id, Meeting { ..meeting, stage: :judging })
  for attempt in shown {
    (print_id, _) = db.titled(attempt.maker.name, title_of(attempt.picture))[0]
    expect change(
      edit db,
      night.judge.name,
      :judge,
      (after, _) => after.set_mark(print_id, attempt.mark),
    )
    model.record(night.judge, attempt)
  }

  correct_all(edit db, edit model, night.corrections, on_wall)
  expect change(edit db, "sue", :secretary, (after, tx) => after.close_meeting(tx, id, today))
  model.promote()
  correct_all(edit db, edit model, night.corrections, [])
  if night.new_target is some(points) {
    expect change(
      edit db,
      "sue",
      :secretary,
      (after, _) => after.set_ladder(three_grades(points), date),
    )
    model.target = points
    model.promote()
  }
}

fn correct_all(
  edit db: State,
  edit model: Model,
  corrections: [Correction],
  on_wall: [(Person, Int)],
) {
  for correction in corrections {
    Correction { maker, from, to } = correction
    picture = model.picture_called(maker, from)
    if not model.tries_used.has(picture) and not on_wall.has(picture) { continue }
    (id, print) = db.titled(maker.name, title_of(from))[0]
    who = Viewer { id: maker.name, is_member: true, is_secretary: false }
    sent = calls.Edit.of(print.title, title_of(to))
    is_accepted = change(edit db, maker.name, :member, (after, tx) => {
      _ = after.correct_title(who, tx.now, time.date(tx.now), id, sent)
    })

    expect is_accepted == model.correct(correction, on_wall)
    expect db.prints.get(id)?.title == if is_accepted { title_of(to) } else { print.title }
  }
}

fn title_of(picture: Picture) -> Title { Title.of("picture {picture}") else never }

test "any season gives the grades, points and tries that the paper model does" (
  nights: List<Night>,
) {
  var db = State { ladder: three_grades(3) }, model = Model {}
  for number, night in nights {
    hold(edit db, edit model, number, night)
    for person, score in model.scores {
      tally = db.tally_of(person.name)
      expect (db.grade_of(person.name), tally.points, tally.judge_ids.size)
        == (score.grade, score.points, score.judges.size)
    }
  }
}
