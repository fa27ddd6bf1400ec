// What was won at a meeting that has closed.
import extra/text_order
import server/backend { User }
import ../share/awards { Award }
import ./account
import ./state { Shown, State, viewer }

// `grade` is the one that they held that night, or for a promotion, the one that they reached.
pub data Maker { key id: Text, name: Text, grade: Text }

// `maker` is none while the print waits for its second try to be judged.
pub data Placing { title: Text, award: Award, is_second_try: Bool, maker: Maker?, remark: Text }

// The golds come first, and then the silvers.
pub data Results { placings: List<Placing>, promoted: List<Maker> }

export query of_meeting(user: User, db: State, meeting_id: Text) -> Results {
  shown = db.results_for(viewer(user), meeting_id)
  Results {
    placings: shown.map(it => placing(db, it)).sorted_by(it => -it.award.points),
    promoted: promoted_at(db, meeting_id),
  }
}

fn maker(db: State, id: Str, grade: Size) -> Maker {
  Maker { id, name: account.name_of(db, id), grade: db.ladder.name_of(grade) }
}

fn placing(db: State, shown: Shown) -> Placing {
  Placing {
    title: shown.title,
    award: shown.award,
    is_second_try: shown.is_second_try,
    maker: shown.credit.map(credit => maker(db, credit.maker_id, credit.grade)),
    remark: shown.remark,
  }
}

fn promoted_at(db: State, meeting_id: Str) -> List<Maker> {
  var promoted = List<Maker>()
  for (id, career) in db.careers.all().to_list() {
    if career.promotions.find_where(it => it.meeting_id == meeting_id) is some(earlier) {
      promoted.push(maker(db, id, career.starting_grade + earlier + 1))
    }
  }

  text_order.sort_by(edit promoted, it => it.name)
  promoted
}
