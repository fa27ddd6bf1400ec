// A closed meeting's results, with the makers and remarks that access.stet lets the viewer know.
part of state

// Whose a print is, and the grade that they held when it was shown.
pub data Credit { maker_id: Text, grade: Size }

// A print's result at one meeting.
pub data Shown { title: Text, award: Award, is_second_try: Bool, credit: Credit?, remark: Text }

// In the order of their titles. There are none until the meeting has closed.
pub fn State.results_for(self, who: Viewer, meeting_id: Str) -> List<Shown> {
  _ = @meeting_for(who, meeting_id)
  as_shown(
    meeting_id,
    @shown_in(meeting_id).map(((id, print)) => (id, who.shown(print, meeting_id))),
  )
}

fn as_shown(meeting_id: Str, rows: [(Text, Shown?)]) -> List<Shown> {
  rows
    .sorted_by(((id, shown)) => place_on_wall(meeting_id, id, shown?.title else ""))
    .filter_map(row => row.1)
}

fn Viewer.shown(self, print: Print, meeting_id: Str) -> Shown? {
  claim if result?.credit is not none { print.entry is none or print.maker_id == @id }
  claim if result is some(seen) and seen.remark != "" {
    print.maker_id == @id
      or any it in print.showings { it.meeting_id == meeting_id and it.judge_id == @id }
  }

  position = try print.showings.find_where(it => it.meeting_id == meeting_id)
  Showing { award, grade, judge_id, remark, .. } = print.showings[position]
  credit = if @may_know_maker(print) {
    some(Credit { maker_id: print.maker_id, grade })
  } else {
    none
  }

  Shown {
    title: print.title,
    award,
    is_second_try: position > 0,
    credit,
    remark: if @may_read_remark(print, judge_id) { remark } else { "" },
  }
}
