// The order in which a meeting's prints hang, and their numbers. It's worked out from glimpses, so
// it has only what access.stet lets the viewer know.
part of state

// A print in a meeting that hasn't closed. It has nothing that leads to its maker, and not even an
// id, since ids show the order in which prints were entered.
pub data Hung {
  key number: Int,
  round: Int,
  title: Text,
  is_mine: Bool,
  mark: Mark?,
  remark: Remark,
}

pub Hung is fields.Fields

// Which print a mark is for. A number is only one print's for as long as the round lasts.
pub data Place { meeting_id: Text, round: Int, number: Int, title: Text }

pub fn State.wall_for(self, who: Viewer, meeting_id: Str) -> List<Hung> {
  claim if succeeds { result.size == @rows_entered_in(meeting_id).size }
  claim if succeeds {
    every i, hung in result { hung.number == i + 1 }
  }

  claim if succeeds {
    every hung in result {
      any (_, print) in @rows_entered_in(meeting_id) {
        hung.title == print.title
          and hung.is_mine == (print.maker_id == who.id)
          and (@meetings.row(meeting_id) is not some(it)
            or @part_in(who, meeting_id, it) is none
            or hung.mark == print.entry?.mark)
      }
    }
  }

  meeting = @meeting_for(who, meeting_id)
  numbered(@running_order(who, meeting_id, meeting), meeting.round)
}

// The wall as it's printed for a judge on paper, which is the same whoever prints it.
pub fn State.sheet_for(self, staff: Staff, meeting_id: Str) -> List<Hung> {
  claim if succeeds { result.size == @rows_entered_in(meeting_id).size }
  claim if succeeds {
    every i, it in result {
      it.number == i + 1 and not it.is_mine and it.mark is none and it.remark == ""
    }
  }

  meeting = @meeting_to_run(staff, meeting_id)
  if meeting.stage is not :judging or not @papers.has(meeting_id) {
    fail calls.not_found("This meeting isn't being judged on paper, so it has no sheet.")
  }

  titles = @entered_in(meeting_id).map(((id, print)) => title_only(id, print))
  numbered(as_hung(meeting_id, titles), meeting.round)
}

// Returns the id of the print that's in this place.
pub fn State.print_to_judge(self, who: Viewer, place: Place) -> Text {
  claim if succeeds {
    @prints.row(result) is some(print)
      and print.entry?.meeting_id == place.meeting_id
      and print.title == place.title
      and @meetings.row(place.meeting_id)?.round == place.round
  }

  Place { meeting_id, round, number, title } = place
  meeting = @meeting_to_mark(who, meeting_id)
  order = @running_order(who, meeting_id, meeting)
  if round == meeting.round and 1 <= number <= order.size and order[number - 1].title == title {
    return order[number - 1].id
  }

  fail calls.invalid("The prints have changed since you saw them. Check the numbers again.")
}

pub fn State.print_to_remark_on(self, who: Viewer, place: Place) -> Text {
  id = @print_to_judge(who, place)
  if @papers.has(place.meeting_id) { fail calls.invalid("There are no remarks on paper.") }
  id
}

// The makers are left out before the prints are put in order, so a number can't depend on one.
fn State.running_order(self, who: Viewer, meeting_id: Str, meeting: Meeting) -> List<Glimpse> {
  as_hung(meeting_id, @glimpses(who, meeting_id, meeting))
}

fn as_hung(meeting_id: Str, glimpses: [Glimpse]) -> List<Glimpse> {
  glimpses.sorted_by(print => place_on_wall(meeting_id, print.id, print.title))
}

// Prints hang in the order of their titles, and lots are drawn for a tie, which would otherwise be
// in the order that they were entered. Part of a print's id is random, and only its maker is told
// it, so nobody can work out a draw. Each meeting has a new one, or a first try's result would say
// which of two second tries is whose.
fn place_on_wall(meeting_id: Str, print_id: Str, title: Str) -> (Text, [u8; 32]) {
  (text_order.sort_key(title), sha256.sha256("{meeting_id} {print_id}"))
}

fn numbered(order: [Glimpse], round: Int) -> List<Hung> {
  var wall = List<Hung>()
  for i, print in order {
    Glimpse { title, is_mine, mark, remark, .. } = print
    wall.push(Hung { number: i + 1, round, title, is_mine, mark, remark })
  }

  wall
}
