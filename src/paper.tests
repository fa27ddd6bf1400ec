import calls { Edit }
import tasks
import test_tabs { BrowserTab, css }
import server/scenarios { kill, start, wait }
import ../share/awards { Award, Mark }
import ./club { Club, in_2027, new_club, Someone, someone }
import ./judging
import ./main { play }
import ./night
import ./people { id_of }
import ./planning { Plan }
import ./results
import ./meetings

with scenarios

// Ann has entered Owl and Fog, Bo has Barn and Pier, and Sue has Wren. Returns the meeting's id.
pub fn march_meeting(club: Club, judge: Someone) -> Text {
  march = club.plan(3, judge)
  club.ann.enter(march, ["Owl", "Fog"])
  club.bo.enter(march, ["Barn", "Pier"])
  club.sue.enter(march, ["Wren"])
  march
}

fn march_on_paper(club: Club) -> Text {
  march = march_meeting(club, club.jo)
  club.sue.start_on_paper(march)
  march
}

// Sue marks Owl gold, Wren silver and Pier "Not here", and presses for the rest.
fn copy_marks(club: Club, march: Str) {
  club.sue.mark_all(march, [("Owl", :gold), ("Wren", :silver), ("Pier", :absent)])
  club.sue.send(Server.judging.mark_the_rest(club.sue.unmarked(march)))
}

fn march_checked_by_bo(club: Club) -> Text {
  march = march_on_paper(club)
  copy_marks(club, march)
  expect club.sue.try_name_checker(march, club.bo) == "" and club.bo.try_confirm(march) == ""
  march
}

fn sees_no_mark(person: Someone, march: Str) -> Bool {
  person.marks(march).all(mark => mark is none)
}

fn wrens_award(club: Club, march: Str) -> Award? {
  club.ann.send(Server.results.of_meeting(march)).placings
    .first_where(it => it.title == "Wren")?.award
}

const marks_changed = "The marks have changed since you saw them. Check them again."
const only_the_checker = "Only this meeting's checker can confirm its marks."
const only_the_copier = "Only this meeting's copier can put in its marks."
const not_checked = "The marks haven't been checked against the paper yet."

test "the secretary who starts on paper copies the marks, and the judge can only look"
    with test_tabs {
  play(() => {
    club = new_club()
    march = march_meeting(club, club.jo)
    tab = club.sue.client.open_tab("/meetings/{march}")
    tab.click("Start the judging")
    tab.click("On paper")
    tab.click("Start")
    expect tab.texts(css("main h2")) == ["Copy Sheet 1"] and not tab.screen().contains("remark")
    expect tab.texts(css("td cite")) == ["Barn", "Fog", "Owl", "Pier", "Wren"]
    expect tab.texts(css("td:has(.badge) cite")) == ["Wren"]
    for button in ["Gold: number 3", "Silver: number 5", "Not here: number 4"] { tab.click(button) }

    watching = club.jo.client.open_tab("/meetings/{march}")
    expect watching.texts(css(".copied"))
      == ["Not marked", "Not marked", "Gold", "Not here", "Silver"]
    expect watching.count(css("main button")) == 0

    tab.click("No award for the rest")
    expect tab.has_text(css("dialog"), "Give 2 unmarked prints no award?")
    tab.click("Give no award")
    expect club.sue.marks(march) == [:nothing, :nothing, :gold, :absent, :silver]
    expect club.try_close(march) == not_checked
  })
}

test "on paper, nobody but the copier marks, and nobody remarks" {
  play(() => {
    (club, tom) = (new_club(), someone("Tom", :secretary))
    march = march_on_paper(club)
    club.sue.mark(march, "Owl", :gold)
    place = club.sue.place_of(march, "Fog")
    for other in [copy club.jo, copy tom, copy club.ann] {
      expect other.refusal(Server.judging.mark(place, :gold)) == only_the_copier
      expect other.refusal(Server.judging.mark_the_rest(club.sue.unmarked(march)))
        == only_the_copier
    }

    remarking = Server.judging.remark(place, Edit.of("", "Sharp."))
    expect club.jo.refusal(remarking) == only_the_copier
    expect club.sue.refusal(remarking) == "There are no remarks on paper."
    expect club.jo.marks(march) == [none, none, :gold, none, none]
    expect sees_no_mark(tom, march) and sees_no_mark(club.ann, march)
  })
}

test "a copier has their part only while they're a secretary" {
  play(() => {
    (club, tom) = (new_club(), someone("Tom", :secretary))
    march = march_on_paper(club)
    club.sue.mark(march, "Owl", :gold)
    marking = Server.judging.mark(club.sue.place_of(march, "Fog"), :silver)
    tom.send(Server.people.set_role(club.sue.id, :member))
    expect club.sue.refusal(marking) == only_the_copier
    expect sees_no_mark(club.sue, march)
    tom.send(Server.people.set_role(club.sue.id, :secretary))
    club.sue.send(marking)
    expect club.sue.marks(march) == [none, :silver, :gold, none, none]
  })
}

test "the choice of screen or paper stands until the entries are reopened" {
  play(() => {
    club = new_club()
    march = march_on_paper(club)
    expect club.sue.refusal(Server.night.start_judging(club.seen(march), :screen))
      == "The judging has already started."
    club.reopen(march)
    club.start(march)
    expect club.sue.refusal(Server.night.start_judging(club.seen(march), :paper))
      == "The judging has already started."
    club.jo.send(Server.judging.mark_the_rest(club.jo.unmarked(march)))
    expect sees_no_mark(club.sue, march)
    expect club.try_close(march) == ""
  })
}

test "any change to a mark undoes the check, even if it's changed back" {
  play(() => {
    (club, tom) = (new_club(), someone("Tom", :secretary))
    march = march_checked_by_bo(club)
    closing = club.closing(march)
    club.sue.mark(march, "Wren", :gold)
    expect tom.refusal(closing) == not_checked
    with_the_gold = club.bo.copied(march)
    club.sue.mark(march, "Wren", :silver)
    expect tom.refusal(closing) == not_checked
    kill()
    start([])
    expect tom.refusal(closing) == not_checked
    expect club.bo.refusal(Server.paper.confirm(with_the_gold)) == marks_changed
    expect club.bo.try_confirm(march) == "" and tom.refusal(closing) == ""
    expect wrens_award(club, march) == :silver
    expect club.bo.try_confirm(march) == "This meeting isn't being judged now."
    expect club.sue.try_name_checker(march, club.ann) == "This meeting isn't being judged now."
  })
}

// A mark that's sent with no lag wins every simulated race.
fn refusal_after(lag: Duration, person: Someone, call: calls.ExportCall<()>) -> Text {
  if lag > 0ms { _ = tasks.sleep(lag) }
  person.refusal(call)
}

test "a change that races the closing is refused, or leaves the meeting open and unchecked" {
  lag = each(0ms, 1ms, 50ms)
  play(() => {
    simulate(only: [], () => {
      (club, tom) = (new_club(), someone("Tom", :secretary))
      march = march_checked_by_bo(club)
      marking = Server.judging.mark(club.sue.place_of(march, "Wren"), :gold)
      closing = club.closing(march)
      refusals = tasks.map_index(2, i => if i == 0 {
        refusal_after(lag, club.sue, marking)
      } else {
        tom.refusal(closing)
      })

      meeting = tom.send(Server.meetings.one(march))
      if refusals[0] == "" {
        expect refusals[1] == not_checked and meeting.heading.status is :judging
        expect meeting.copying?.is_checked == false
      } else {
        expect refusals[1] == "" and wrens_award(club, march) == :silver
      }
    })
  })
}

test "a change that races the confirming leaves the marks unchecked" {
  lag = each(0ms, 1ms, 50ms)
  play(() => {
    simulate(only: [], () => {
      club = new_club()
      march = march_on_paper(club)
      copy_marks(club, march)
      expect club.sue.try_name_checker(march, club.bo) == ""
      marking = Server.judging.mark(club.sue.place_of(march, "Wren"), :gold)
      confirming = Server.paper.confirm(club.bo.copied(march))
      _ = tasks.map_index(2, i => if i == 0 {
        refusal_after(lag, club.sue, marking)
      } else {
        club.bo.refusal(confirming)
      })

      expect club.try_close(march) == not_checked
    })
  })
}

test "the copier names any other member as checker, once every print has a mark" {
  play(() => {
    (club, tom) = (new_club(), someone("Tom", :secretary))
    (gone, newcomer) = (someone("Di"), someone("Wyn", :waiting))
    club.sue.send(Server.people.set_disabled(gone.id, true))
    march = march_on_paper(club)
    expect club.sue.try_name_checker(march, club.bo) == "Every print needs a mark first."
    copy_marks(club, march)
    expect club.sue.send(Server.paper.checkers()).map(it => it.name) == ["Ann", "Bo", "Tom"]
    for unfit in [copy club.sue, copy club.jo, gone, newcomer] {
      expect club.sue.try_name_checker(march, unfit) == "Choose another of the club's members."
    }

    expect club.sue.try_name_checker(march, club.bo) == ""
    expect club.bo.marks(march) == [:nothing, :nothing, :gold, :absent, :silver]
    marking = Server.judging.mark(club.sue.place_of(march, "Fog"), :gold)
    confirming = Server.paper.confirm(club.bo.copied(march))
    expect sees_no_mark(club.ann, march) and sees_no_mark(tom, march)
    for other in [copy club.ann, copy tom, copy club.bo] {
      expect other.refusal(marking) == only_the_copier
      expect other.send(Server.paper.name_checker(march, 0, club.ann.id)) fails e
        and e.kind is :forbidden
    }

    for other in [copy club.ann, copy tom, copy club.sue, copy club.jo] {
      expect other.refusal(confirming) == only_the_checker
    }

    club.bo.send(confirming)
    expect club.sue.try_name_checker(march, club.ann) == "" and sees_no_mark(club.bo, march)
    closing = club.closing(march)
    expect club.bo.refusal(confirming) == only_the_checker
      and club.sue.refusal(closing) == not_checked
    expect club.ann.try_confirm(march) == "" and club.sue.refusal(closing) == ""
  })
}

test "a copy that lacks a mark can't be confirmed" {
  play(() => {
    club = new_club()
    march = march_checked_by_bo(club)
    club.sue.send(Server.judging.mark(club.sue.place_of(march, "Fog"), none))
    expect club.bo.try_confirm(march) == "Every print needs a mark first."
    club.sue.send(Server.judging.mark_the_rest(club.sue.unmarked(march)))
    expect club.try_close(march) == not_checked
  })
}

test "a check stands if nothing changes, and whatever becomes of the copier and the checker" {
  role = each(roles.Role.judge, roles.Role.waiting)
  play(() => {
    (club, tom) = (new_club(), someone("Tom", :secretary))
    march = march_checked_by_bo(club)
    (closing, confirming) = (club.closing(march), Server.paper.confirm(club.bo.copied(march)))
    copy_marks(club, march)
    expect club.sue.try_name_checker(march, club.bo) == ""
    tom.send(Server.people.set_role(club.sue.id, :member))
    tom.send(Server.people.set_role(club.bo.id, role))
    expect club.bo.refusal(Server.judging.wall(march)) != "" and club.bo.refusal(confirming) != ""
    expect tom.refusal(closing) == "" and wrens_award(club, march) == :silver
  })
}

test "a checker whose invitation is withdrawn counts as none" {
  play(() => {
    club = new_club()
    march = march_on_paper(club)
    copy_marks(club, march)
    club.sue.send(Server.people.invite("Cy", "cy@example.com", :member))
    cy_id = id_of(club.sue.client, "cy")
    club.sue.send(Server.paper.name_checker(march, 0, cy_id))
    expect club.sue.send(Server.meetings.one(march)).copying?.checker == "Cy"
    club.sue.send(Server.people.withdraw(cy_id))
    expect club.sue.send(Server.meetings.one(march)).copying?.checker is none
    expect club.sue.try_name_checker(march, club.bo) == ""
  })
}

test "nothing that's sent from an earlier judging counts, though the marks are the same" {
  play(() => {
    club = new_club()
    march = march_checked_by_bo(club)
    confirming = Server.paper.confirm(club.bo.copied(march))
    club.reopen(march)
    club.sue.start_on_paper(march)
    copy_marks(club, march)
    expect sees_no_mark(club.bo, march)
    expect club.sue.refusal(Server.paper.name_checker(march, 0, club.bo.id)).contains("reopened")
    expect club.sue.try_name_checker(march, club.bo) == ""
    expect club.bo.refusal(confirming) == marks_changed
    expect club.try_close(march) == not_checked
  })
}

fn tasks_of(person: Someone) -> List<Text> { person.client.open_tab("/").texts(css(".tasks p")) }

fn desk_of(tab: BrowserTab) -> Text {
  tab.reload()
  tab.texts(css(".desk p"))[0]
}

test "the checker is asked on their home screen, and secretaries see how far it has got"
    with test_tabs {
  set_time_limit(2m)
  play(() => {
    (club, tom) = (new_club(), someone("Tom", :secretary))
    march = march_on_paper(club)
    (copying, office) =
      (club.sue.client.open_tab("/meetings/{march}"), tom.client.open_tab("/meetings/{march}"))
    expect copying.is_disabled("Ask them to check")
    copy_marks(club, march)
    expect desk_of(copying) == "Club Secretary has copied 5 of 5 marks. There's no checker yet."
    expect copying.texts(css("option")) == ["Choose a member", "Ann", "Bo", "Tom"]
    copying.type("Who will compare this with the paper?", "Bo")
    copying.click("Ask them to check")
    expect desk_of(office).ends_with("Bo is the checker, and hasn't confirmed them.")
    expect office.is_disabled("Close the meeting") and office.count(css(".marks, .copied")) == 0
    expect tasks_of(tom) == ["The marks from Mar 10 haven't been checked."]
    expect tasks_of(club.ann).is_empty()
    expect club.ann.send(Server.meetings.one(march)).copying is none

    checking = club.bo.client.open_tab("/")
    checking.click("Check the marks")
    expect checking.texts(css("main h2")) == ["Check Sheet 1"]
    expect checking.texts(css("td b")) == ["1", "2", "3", "4", "5"]
    expect checking.texts(css("td cite")) == ["Barn", "Fog", "Owl", "Pier", "Wren"]
    expect checking.texts(css(".copied")) == ["No award", "No award", "Gold", "Not here", "Silver"]
    expect checking.texts(css("main button")) == ["Confirm the marks"]
    checking.click("Confirm the marks")
    expect checking.has_text(css("#check"), "You've confirmed") and tasks_of(club.bo).is_empty()
    expect tasks_of(tom) == ["The marks from Mar 10 have been checked."]
    expect desk_of(office).ends_with("Bo has confirmed them.")
    office.click("Close the meeting")
    office.click("Close it")
    expect club.jo.client.open_tab("/meetings/{march}").texts(css("#copied-by"))
      == ["Judged on paper. Club Secretary copied the marks, and Bo checked them."]
  })
}

test "a checker isn't taken to have read a mark that changed on their screen" with test_tabs {
  play(() => {
    club = new_club()
    march = march_checked_by_bo(club)
    tab = club.bo.client.open_tab("/meetings/{march}")
    club.sue.mark(march, "Wren", :gold)
    wait(10s)
    expect tab.texts(css(".copied")).last() == "Gold" and tasks_of(club.bo).size == 1
    tab.click("Confirm the marks")
    expect club.try_close(march) == not_checked
    tab.click("Confirm the marks")
    expect club.try_close(march) == ""
  })
}

test "the copier's double clicks give their marks, and a later press leaves the check"
    with test_tabs {
  play(() => {
    club = new_club()
    march = club.plan(3, club.jo)
    club.ann.enter(march, ["Heron", "Owl"])
    club.sue.start_on_paper(march)
    tab = club.sue.client.open_tab("/meetings/{march}")
    for button in ["Gold: number 1", "No award: number 2"] { tab.double_click(button) }
    expect club.sue.marks(march) == [:gold, :nothing]
    expect club.sue.try_name_checker(march, club.bo) == "" and club.bo.try_confirm(march) == ""
    wait(10s)
    tab.click("Gold: number 1")
    expect club.sue.marks(march) == [:gold, :nothing] and is_checked(club, march)
    tab.click("Take back the mark: number 2")
    expect club.sue.marks(march) == [:gold, none] and not is_checked(club, march)
  })
}

test "all of the copier's buttons fit on a phone" with test_tabs {
  play(() => {
    club = new_club()
    tab = club.sue.client.open_tab("/meetings/{march_on_paper(club)}")
    tab.resize(360, 800)
    buttons = tab.bounding_boxes(css(".marks button"))
    expect buttons.size == 25 and buttons.all(button => button.x + button.width <= 360.0)
  })
}

// The numbers of the rows that a checker's screen points out.
fn pointed_out(tab: BrowserTab) -> List<Text> { tab.texts(css("tr:has(.changed) td b")) }

fn is_checked(club: Club, march: Str) -> Bool {
  club.sue.send(Server.meetings.one(march)).copying?.is_checked == true
}

// Returns the meeting's id, and Bo's screen, which has been open since before he could see a mark.
fn bo_checking(club: Club) -> (Text, BrowserTab) {
  march = march_on_paper(club)
  tab = club.bo.client.open_tab("/meetings/{march}")
  copy_marks(club, march)
  wait(10s)
  expect club.sue.try_name_checker(march, club.bo) == ""
  wait(10s)
  (march, tab)
}

test "a checker's screen points out the numbers whose marks changed, and no other" with test_tabs {
  has_heard = each(true, false)
  play(() => {
    club = new_club()
    (march, tab) = bo_checking(club)
    expect pointed_out(tab).is_empty() and tab.count(css("#changed")) == 0
    if not has_heard { tab.set_network(:offline) }
    club.sue.mark_all(march, [("Wren", :gold), ("Fog", :silver), ("Owl", :gold)])
    wait(10s)
    tab.click("Confirm the marks")
    tab.set_network(:ok)
    wait(30s)
    expect not is_checked(club, march) and pointed_out(tab) == ["2", "5"]
    expect tab.texts(css("#changed"))
      == ["The marks of numbers 2 and 5 have changed. Compare them with the paper again."]
    tab.click("Confirm the marks")
    expect is_checked(club, march) and pointed_out(tab).is_empty()

    club.sue.mark(march, "Barn", :silver)
    wait(10s)
    expect pointed_out(tab) == ["1"]
    expect tab.texts(css("#changed"))
      == ["The mark of number 1 has changed. Compare it with the paper again."]
  })
}

test "a mark that's changed back is still pointed out, and so is all of a new sheet"
    with test_tabs {
  play(() => {
    club = new_club()
    (march, tab) = bo_checking(club)
    for given in [Mark.silver, Mark.gold] {
      club.sue.mark(march, "Owl", given)
      wait(10s)
      expect pointed_out(tab) == ["3"]
    }

    tab.set_network(:offline)
    club.reopen(march)
    expect club.ann.try_correct("Fog", "Mist") == ""
    club.sue.start_on_paper(march)
    copy_marks(club, march)
    expect club.sue.try_name_checker(march, club.bo) == ""
    tab.set_network(:ok)
    wait(1m)
    expect tab.is_visible("Check Sheet 2") and pointed_out(tab) == ["1", "2", "3", "4", "5"]
  })
}

test "if the copier is demoted, another secretary starts again on Sheet 2" with test_tabs {
  play(() => {
    (club, tom) = (new_club(), someone("Tom", :secretary))
    march = march_on_paper(club)
    copy_marks(club, march)
    expect club.sue.try_name_checker(march, club.bo) == ""
    from_sheet_1 = Server.paper.confirm(club.bo.copied(march))
    tom.send(Server.people.set_role(club.sue.id, :member))
    for person in [copy club.sue, copy tom] {
      expect sees_no_mark(person, march)
      expect person.refusal(Server.judging.mark(tom.place_of(march, "Owl"), :gold))
        == only_the_copier
    }

    tom.send(Server.night.reopen(club.seen(march)))
    club.ann.enter(march, ["Arch"])
    tom.start_on_paper(march)
    tab = tom.client.open_tab("/meetings/{march}")
    expect tab.texts(css("main h2")) == ["Copy Sheet 2"] and tab.texts(css("td cite"))[0] == "Arch"
    expect desk_of(tab) == "Tom has copied 0 of 6 marks. There's no checker yet."
    tom.send(Server.judging.mark_the_rest(tom.unmarked(march)))
    expect tom.try_name_checker(march, club.bo) == ""
      and club.bo.refusal(from_sheet_1) == marks_changed
    expect club.bo.client.open_tab("/meetings/{march}").texts(css("main h2")) == ["Check Sheet 2"]
  })
}

// ## The sheet

test "any secretary prints the same sheet, which has no menus, marks or makers" with test_tabs {
  play(() => {
    (club, tom) = (new_club(), someone("Tom", :secretary))
    march = march_meeting(club, club.jo)
    was = club.sue.send(Server.planning.plan(march))
    _ = club.sue.send(Server.planning.change(march, Edit.of(was, Plan { ..was, theme: "Water" })))
    club.sue.start_on_paper(march)
    tab = tom.client.open_tab("/meetings/{march}")
    tab.click("Print the sheet")
    expect tab.texts(css("hgroup > *"))
      == ["Sheet 1", "Water · Wednesday, March 10, 2027 · Judge: Jo"]
    expect tab.texts(css("td b")) == ["1", "2", "3", "4", "5"]
    expect tab.texts(css("td cite")) == ["Barn", "Fog", "Owl", "Pier", "Wren"]
    expect tab.texts(css(".box")).chunks(4).list().map(row => row.join(", "))
      == List.filled(5, Text("Gold, Silver, No award, Not here"))
    expect tab.count(css("nav, .shell")) == 0

    blank = tab.screen()
    copy_marks(club, march)
    expect club.sue.client.open_tab("/meetings/{march}/sheet").screen() == blank
    tab.set_printing(true)
    expect not tab.is_visible("Print") and not tab.is_visible("Back to the meeting")
  })
}

test "only a secretary gets a sheet, only on paper, and each reopening gives it the next number"
    with test_tabs {
  play(() => {
    club = new_club()
    march = march_meeting(club, club.jo)
    asking = Server.paper.sheet(march)
    expect club.sue.refusal(asking).contains("has no sheet")
    club.start(march)
    expect club.sue.refusal(asking).contains("has no sheet")
    club.reopen(march)
    club.ann.enter(march, ["Arch"])
    club.sue.start_on_paper(march)
    tab = club.sue.client.open_tab("/meetings/{march}/sheet")
    expect tab.texts(css("h1")) == ["Sheet 2"] and tab.texts(css("td cite"))[0] == "Arch"
    for other in [copy club.ann, copy club.jo] {
      expect other.send(asking) fails e and e.kind is :forbidden
    }
  })
}

test "the sheet has the wall's numbers, even for titles that tie" {
  play(() => {
    club = new_club()
    id = club.plan_on(in_2027(3), club.jo)
    club.ann.enter(id, ["Fog", "owl", "Été"])
    club.bo.enter(id, ["FOG", "Owl", "ete"])
    club.sue.enter(id, ["fóg", "OWL", "été"])
    club.sue.start_on_paper(id)
    expect club.sue.send(Server.paper.sheet(id)).prints.map(it => (it.number, it.title))
      == club.ann.send(Server.judging.wall(id)).map(it => (it.number, it.title))
  })
}
