// The grade that a member starts in, if they earned it before the club used this app.
import calls { Edit, Seen }
import test_tabs { BrowserTab, css }
import server/scenarios { wait }
import ../share/ladder { Ladder }
import ./club { Club, in_2027, new_club, Someone, someone }
import ./grades { named }
import ./main { play }
import ./results
import ./standings

with scenarios

test "the secretary sets a member's starting grade, until their first award" with test_tabs {
  play(() => {
    club = new_club()
    tab = club.sue.client.open_tab("/members/{club.ann.id}")
    tab.click("Set starting grade")
    tab.type("Ann starts as", "Advanced")
    tab.click("Save")
    expect tab.texts(css("#milestones, .points .number")) == ["Started as Advanced", "0 of 12"]

    _ = club.hold(3, club.jo, club.ann, [("Owl", :silver)])
    tab.reload()
    expect tab.texts(css(".points .number")) == ["1 of 12"]
      and not tab.is_visible("Set starting grade")
    expect club.sue.refusal(club.sue.setting_starting_grade(club.ann.id, 2, 3))
      .contains("only by promotion")
  })
}

test "a starting grade is one of the club's, for a member, and isn't set during the judging" {
  play(() => {
    club = new_club()
    for grade in [-1, 5] {
      expect club.sue.refusal(club.sue.setting_starting_grade(club.ann.id, 0, grade))
        == "That isn't one of the club's grades."
    }

    expect club.sue.refusal(club.sue.setting_starting_grade(club.jo.id, 0, 1))
      == "There's no such member."
    as_master = club.sue.setting_starting_grade(club.ann.id, 0, 4)
    expect club.ann.send(as_master) fails e and e.kind is :forbidden
    _ = club.march_under_way(["Owl"])
    expect club.sue.refusal(as_master).contains("while a meeting is being judged")
  })
}

test "a starting grade doesn't change between a meeting's night and its results" {
  play(() => {
    club = new_club()
    tonight = club.plan_on(in_2027(3, 1), club.jo)
    club.ann.enter(tonight, ["Owl"])
    wait(16h)

    // Bo has no print in it, but to treat him differently would tell the secretary who has.
    for member_id in [club.ann.id, club.bo.id] {
      expect club.sue.refusal(club.sue.setting_starting_grade(member_id, 0, 2))
        == "A past meeting hasn't been judged. Close, move or cancel it first."
    }

    club.judge(tonight, club.jo, [("Owl", :gold)])
    expect club.bo.send(Server.results.of_meeting(tonight)).placings[0].maker?.grade == "Novice"
    expect club.sue.refusal(club.sue.setting_starting_grade(club.bo.id, 0, 2)) == ""
  })
}

// ## While Dee, another secretary, changes the grades

const grades_changed = "The grades have changed"

const usual_names: List<ladder.GradeName> = [
  "Novice", "Intermediate", "Advanced", "Salon", "Master",
]

fn with_improver() -> Ladder {
  named(["Novice", "Improver", "Intermediate", "Advanced", "Salon", "Master"])
}

fn save_grades(secretary: Someone, proposed: Ladder) {
  change = Edit.of(secretary.send(Server.grades.all()), proposed)
  _ = secretary.send(Server.grades.set(Seen.of([]), change))
}

fn choose(tab: BrowserTab, grade_name: Str) {
  tab.click("Set starting grade")
  tab.type("Bo starts as", grade_name)
}

fn bos_grade(club: Club) -> Text { club.bo.send(Server.standings.mine()).grade_name }

type Timing = while_it_is_open | while_it_is_on_its_way

// Sue presses Save in the dialog that she has open, and Dee's grades get there first.
fn save_after(tab: BrowserTab, dee: Someone, proposed: Ladder, timing: Timing) {
  if timing is :while_it_is_open {
    save_grades(dee, proposed)
    wait(1m)
    tab.click("Save")
  } else {
    tab.set_network(:late_request(5s))
    tab.click("Save")
    save_grades(dee, proposed)
    wait(10s)
    tab.set_network(:ok)
  }
}

test "a starting grade is refused if a grade was added meanwhile, and can be chosen again"
    with test_tabs {
  timing = each(Timing.all)
  play(() => {
    (club, dee) = (new_club(), someone("Dee", :secretary))
    tab = club.sue.client.open_tab("/members/{club.bo.id}")
    choose(tab, "Advanced")
    save_after(tab, dee, with_improver(), timing)
    expect bos_grade(club) == "Novice" and tab.has_text(css("dialog"), grades_changed)
    tab.click("Save")
    expect bos_grade(club) == "Novice" and tab.has_text(css("dialog"), grades_changed)

    tab.click("Cancel")
    choose(tab, "Advanced")
    tab.click("Save")
    expect tab.texts(css("#milestones")) == ["Started as Advanced"]
  })
}

test "a starting grade is accepted if the grades were changed meanwhile, and changed back"
    with test_tabs {
  play(() => {
    (club, dee) = (new_club(), someone("Dee", :secretary))
    tab = club.sue.client.open_tab("/members/{club.bo.id}")
    choose(tab, "Advanced")
    save_grades(dee, with_improver())
    wait(1m)
    save_after(tab, dee, ladder.usual(), :while_it_is_open)
    expect tab.texts(css("#milestones")) == ["Started as Advanced"]
  })
}

type Position = Int where 0 <= it <= 3
type Change = add_below(Position) | remove(Position) | swap_up(Position) | rename(Position) | points

fn names_after(change: Change) -> List<ladder.GradeName> {
  var names = usual_names
  match change {
    :add_below(at) => names.insert(at, "Improver")
    :remove(at) => _ = names.remove(at)
    :swap_up(at) => names.swap(at, at + 1)
    :rename(at) => names[at] = "Improver"
    :points => {}
  }

  names
}

test "whatever is done to the grades meanwhile, Bo starts in the one that was chosen or in none" (
  change: Change,
  chosen: Position,
  timing: Timing,
) with test_tabs {
  set_time_limit(5m)
  play(() => {
    (club, dee) = (new_club(), someone("Dee", :secretary))
    tab = club.sue.client.open_tab("/members/{club.bo.id}")
    choose(tab, usual_names[chosen + 1])
    names = names_after(change)
    save_after(tab, dee, named(names), timing)
    if names == usual_names {
      expect bos_grade(club) == usual_names[chosen + 1] and tab.count(css("dialog")) == 0
    } else {
      expect bos_grade(club) == names[0] and tab.has_text(css("dialog"), grades_changed)
    }
  })
}
