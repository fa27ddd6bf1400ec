// Which date a meeting closes under, and the order that the record then reads in.
import calls
import test_tabs { BrowserTab, css }
import time { Date }
import server/scenarios { kill, start, start_build }
import ./careers
import ./club { Club, in_2027, new_club }
import ./main { play, play_in }
import ./meetings
import ./planning { Plan }
import ./entries

with scenarios

// Jo or Kit has marked Ann's one print, and the meeting is ready to close. Returns its id.
fn marked(club: Club, date: Date, judge: club.Someone, title: entries.Title) -> Text {
  id = club.plan_on(date, judge)
  club.ann.enter(id, [title])
  club.start(id)
  judge.mark(id, title, :gold)
  id
}

// Presses the button, and returns the question that comes.
fn ask_to_close(office: BrowserTab) -> Text {
  office.click("Close the meeting")
  office.texts(css("dialog")).join(" ")
}

test "a meeting that's closed under a mistyped year takes the day of its closing" with test_tabs {
  play(() => {
    var club = new_club()
    first = club.plan_on(in_2027(3, 1), club.jo)
    club.ann.enter(first, ["Owl", "Fox"])
    club.judge(first, club.jo, [("Owl", :gold), ("Fox", :gold)])
    club.skip_to(in_2027(4))
    next_year = Date.of(2028, 4, 10) else never
    office = club.sue.client.open_tab("/meetings/{marked(club, next_year, club.kit, "Pier")}")
    question = ask_to_close(office)
    office.click("Close it")
    expect office.texts(css("hgroup > p")) == ["Saturday, April 10, 2027 · Judged by Kit"]
    expect question.contains("April 10, 2028") and question.contains("April 10, 2027")
    office.close()

    club.skip_to(in_2027(5))
    _ = club.hold(5, club.jo, club.ann, [("Wren", :gold)])
    tab = club.ann.client.open_tab("/")
    expect tab.texts(css("#latest a, .points .number")) == ["2 of 8", "May meeting"]
    tab.click("Meetings")
    expect tab.texts(css("#past small")) == [
      "May 10, 2027 · Judged by Jo · 1 print",
      "Apr 10, 2027 · Judged by Kit · 1 print",
      "Mar 1, 2027 · Judged by Jo · 2 prints",
    ]
    tab.click("My prints")
    expect tab.texts(css("#milestones")) == ["Started as Novice → Intermediate on Apr 10, 2027"]
    expect tab.texts(css("td a")) == ["May 10, 2027", "Apr 10, 2027", "Mar 1, 2027", "Mar 1, 2027"]
    expect club.sue.refusal(Server.planning.schedule(Plan { date: next_year })) == ""
  })
}

test "meetings that come to share a date are in the order that they closed" with test_tabs {
  play(() => {
    club = new_club()
    (b, a) = (club.plan(5, club.jo), club.plan(4, club.jo))
    club.ann.enter(a, ["Owl"])
    club.ann.enter(b, ["Barn"])
    club.judge(a, club.jo, [("Owl", :gold)])
    club.judge(b, club.jo, [("Barn", :silver)])
    c = club.hold(3, club.kit, club.ann, [("Fog", :nothing)])
    (later, was) = (club.plan(6, club.jo), Plan { date: in_2027(6), judge_id: club.jo.id })
    if each(false, true) {
      kill()
      start([])
    }

    expect club.ann.send(Server.meetings.list())[..3].map(it => (it.heading.id, it.heading.date))
      == [a, b, c].map(id => (id, in_2027(3, 1)))
    expect club.jo.send(Server.meetings.list()).map(it => it.heading.id) == [a, b, later]
    tonight = Plan { ..was, date: in_2027(3, 1) }
    taken = "There's already a meeting on that date."
    expect club.sue.refusal(Server.planning.schedule(tonight)) == taken
    expect club.sue.refusal(Server.planning.change(later, calls.Edit.of(was, tonight))) == taken

    tab = club.ann.client.open_tab("/")
    expect tab.attribute(css("#latest a"), "href") == "/meetings/{c}"
    tab.click("My prints")
    expect tab.texts(css("td cite")) == ["Fog", "Barn", "Owl"]
    tab.click("Meeting")
    expect tab.texts(css("td cite")) == ["Owl", "Barn", "Fog"]
    tab.click("Meeting")
    expect tab.texts(css("td cite")) == ["Fog", "Barn", "Owl"]
  })
}

// The first zone's day starts 14 hours before Greenwich's, and the last one's 12 hours after.
test "a meeting keeps its date while it's judged, and when it's closed from the club's midnight on"
    with test_tabs {
  (time_zone, midnight) = each(("LINT-14", -14h), ("UTC0", 0h), ("AOE12", 12h))
  (since_midnight, day) = each((-1m, 9), (1m, 10), (60h, 10))
  play_in(time_zone, () => {
    var club = new_club()
    club.skip_to(in_2027(3, 3))
    id = marked(club, in_2027(3, 10), club.jo, "Owl")
    expect club.seen(id).value.date == in_2027(3, 10)
    club.reopen(id)
    expect club.seen(id).value.date == in_2027(3, 10)
    club.start(id)
    club.jo.mark(id, "Owl", :gold)

    // The screen has been open since the judging started.
    office = club.sue.client.open_tab("/meetings/{id}")
    club.skip_to(in_2027(3, 10), time_of_day: midnight + since_midnight)
    question = ask_to_close(office)
    office.click("Close it")
    expect club.seen(id).value.status is :closed and club.seen(id).value.date == in_2027(3, day)
    expect (question.contains("March 10, 2027"), question.contains("March 9, 2027"))
      == (day == 9, day == 9)
  })
}

// Setting the clock back leaves what an earlier build could save: a closed meeting that's to come.
test "a meeting that's closed already keeps its date, and so does its promotion" {
  play(() => {
    var club = new_club()
    _ = club.hold(3, club.jo, club.ann, [("Owl", :gold), ("Fox", :gold)])
    club.skip_to(in_2027(5))
    may = club.hold(5, club.kit, club.ann, [("Pier", :gold)])
    club.skip_to(in_2027(3, 2))
    kill()
    start_build(1, [])

    _ = club.hold(4, club.jo, club.ann, [("Wren", :gold)])
    expect club.seen(may).value.date == in_2027(5)
    expect club.ann.send(Server.careers.of_member(club.ann.id)).milestones.map(it => it.date)
      == [none, in_2027(5)]
  })
}

type DaysAhead = Int where 0 <= it <= 4
type Event = plan(DaysAhead) | plan_a_year_late(DaysAhead) | next_day | hold_the_next
type Events = List<Event> where it.size <= 12

data Planned { id: Text, date: Date }

// The club's diary, as on paper. `held` is only ever added to at its end.
data Diary { today: Date, coming: List<Planned> = [], held: List<Planned> = [] }

fn Diary.plan(edit self, club: Club, days_ahead: Int) {
  date = @today.plus_days(days_ahead) else never
  judge = if days_ahead % 2 == 0 { copy club.jo } else { copy club.kit }
  if (@coming + @held).any(it => it.date == date) {
    expect club.sue.refusal(Server.planning.schedule(Plan { date })).contains("already a meeting")
    return
  }

  id = club.plan_on(date, judge)
  club.ann.enter(id, [entries.Title.of(id) else never])
  @coming.push(Planned { id, date })
  @coming.sort_by(it => it.date)
}

fn Diary.hold_the_next(edit self, club: Club) {
  if @coming.is_empty() { return }
  Planned { id, date } = @coming.remove(0)
  judge = if club.seen(id).value.judge == "Jo" { copy club.jo } else { copy club.kit }
  club.judge(id, judge, [(entries.Title.of(id) else never, :gold)])
  @held.push(Planned { id, date: if @today < date { @today } else { date } })
}

test "whenever meetings are planned and closed, the record reads in the order that they were held" (
  events: Events,
) {
  set_time_limit(5m)
  play(() => {
    var club = new_club(), diary = Diary { today: in_2027(3, 1) }
    for event in events {
      match event {
        :plan(days) => diary.plan(club, days)
        :plan_a_year_late(days) => diary.plan(club, 366 + days)
        :hold_the_next => diary.hold_the_next(club)
        :next_day => {
          diary.today = diary.today.plus_days(1) else never
          club.skip_to(diary.today)
        }
      }
    }

    while not diary.coming.is_empty() { diary.hold_the_next(club) }
    calendar = club.ann.send(Server.meetings.list()).map(it => it.heading)
    expect calendar.map(it => Planned { id: it.id, date: it.date }) == diary.held
    record = club.ann.send(Server.careers.of_member(club.ann.id))
    expect record.outings.reversed().map(it => Planned { id: it.meeting_id, date: it.date })
      == diary.held

    // She's promoted on the date of her last award in the grade below.
    for grade, reached in record.milestones[1..] {
      below = record.milestones[grade].grade_name
      expect reached.date == record.outings.first_where(it => it.grade_name == below)?.date
    }
  })
}
