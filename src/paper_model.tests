// Plays generated evenings on paper, and compares the club with a plain model of the rules
// in NOTES.md about the check.
import calls { Seen }
import server/scenarios
import ../share/awards { Mark }
import ./club { Club, new_club, Someone }
import ./judging
import ./main { play }
import ./paper { Copied }
import ./results
import ./meetings

with scenarios

type Person = ann | bo
type Number = Int where 1 <= it <= 2

// `look` draws their screen afresh, and `confirm` sends whatever it last showed.
type Step =
  | mark(Number, Mark?)
  | mark_the_rest
  | name(Person)
  | look(Person)
  | confirm(Person)
  | look_and_confirm(Person)
  | start_again

type Steps = List<Step> where it.size <= 12

data Screen { sheet: Int, marks: List<Mark?> }

data Model {
  sheet: Int = 1,
  marks: List<Mark?> = [none, none],
  checker: Person? = none,
  confirmed: List<Mark?>? = none,
  screens: Map<Person, Screen> = Map(),
}

fn Model.seen_by(self, person: Person) -> List<Mark?> {
  if @checker == person { @marks } else { [none, none] }
}

fn Model.screen_of(self, person: Person) -> Screen {
  @screens.get(person) else Screen { sheet: 1, marks: [none, none] }
}

// Returns false if the step is to be refused.
fn Model.take_step(edit self, step: Step) -> Bool {
  (earlier, is_full) = (copy @marks, not @marks.has(none))
  match step {
    :mark(number, given) => @marks[number - 1] = given
    :mark_the_rest => @marks = earlier.map(mark => some(mark else :nothing))
    :name(person) => {
      if not is_full { return false }
      if @checker != person { @confirmed = none }
      @checker = person
    }
    :look(person) => @screens[person] = Screen { sheet: @sheet, marks: @seen_by(person) }
    :confirm(person) => {
      is_current = @screen_of(person) == Screen { sheet: @sheet, marks: @marks }
      if @checker != person or not is_full or not is_current { return false }
      @confirmed = @marks
    }
    :look_and_confirm(_) => never
    :start_again => self = Model { sheet: @sheet + 1, screens: @screens }
  }

  if @marks != earlier { @confirmed = none }
  true
}

fn named(club: Club, person: Person) -> Someone {
  if person is :ann { club.ann } else { club.bo }
}

// Returns the refusal, or "".
fn send_step(club: Club, march: Str, model: Model, step: Step) -> Text {
  match step {
    :mark(number, given) => {
      place = club.sue.place_of(march, if number == 1 { "Fog" } else { "Owl" })
      club.sue.refusal(Server.judging.mark(place, given))
    }
    :mark_the_rest => club.sue.refusal(Server.judging.mark_the_rest(club.sue.unmarked(march)))
    :name(person) => club.sue.try_name_checker(march, named(club, person))
    :confirm(person) => {
      Screen { sheet, marks } = model.screen_of(person)
      seen = Seen.of(Copied { meeting_id: march, round: sheet - 1, marks })
      named(club, person).refusal(Server.paper.confirm(seen))
    }
    :start_again => {
      club.reopen(march)
      club.sue.start_on_paper(march)
      ""
    }
    :look(_) | :look_and_confirm(_) => ""
  }
}

fn one_by_one(step: Step) -> List<Step> {
  if step is :look_and_confirm(person) { [:look(person), :confirm(person)] } else { [step] }
}

// Each evening begins with a check, since few generated ones would get that far.
const first_steps: List<Step> = [
  :mark(2, :gold), :mark_the_rest, :name(:bo), :look_and_confirm(:bo),
]

test "any evening closes with just the marks that were confirmed, or doesn't close" (steps: Steps) {
  set_time_limit(5m)
  play(() => {
    club = new_club()
    march = club.plan(3, club.jo)
    club.ann.enter(march, ["Fog"])
    club.sue.enter(march, ["Owl"])
    club.sue.start_on_paper(march)
    var model = Model {}
    for step in (first_steps + steps).flat_map(step => one_by_one(step)) {
      refusal = send_step(club, march, model, step)
      expect (refusal == "") == model.take_step(step)
      expect club.jo.marks(march) == model.marks
      for person in Person.all {
        expect named(club, person).marks(march) == model.seen_by(person)
      }

      expect club.sue.send(Server.meetings.one(march)).copying?.is_checked
        == (model.confirmed is not none)
    }

    expect (club.try_close(march) == "") == (model.confirmed is not none)
    placings = club.ann.send(Server.results.of_meeting(march)).placings.sorted_by(it => it.title)
    expect placings.map(it => it.award.name)
      == (model.confirmed else [])
        .filter_map(mark => mark)
        .filter(it => it != :absent)
        .map(it => it.name)
  })
}
