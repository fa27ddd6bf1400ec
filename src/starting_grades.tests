// Sue sets Bo's starting grade while Dee, another secretary, changes the grades.
import calls { Edit, Seen }
import test_tabs { BrowserTab, css }
import server/scenarios { wait }
import ../share/ladder { Ladder, Step }
import ./club { Club, new_club, Someone, someone }
import ./grades
import ./main { play }
import ./standings

with scenarios

const grades_changed = "The grades have changed"

fn with_improver() -> Ladder {
  var proposed = ladder.usual()
  proposed.steps.insert(0, Step { name: "Improver", points: 4 })
  proposed
}

fn save_grades(secretary: Someone, proposed: Ladder) {
  _ = secretary.send(Server.grades.set(Seen.of([]), Edit.of(ladder.usual(), proposed)))
}

fn choose(tab: BrowserTab, grade_name: Str) {
  tab.click("Set starting grade")
  tab.type("Bo starts as", grade_name)
}

fn bos_grade(club: Club) -> Text { club.bo.send(Server.standings.mine()).grade_name }

type Timing = while_it_is_open | while_it_is_on_its_way

// Sue presses Save in the dialog that she has open, and Dee's grades get there first.
fn save_after(tab: BrowserTab, dee: Someone, proposed: Ladder, timing: Timing) {
  if timing is :while_it_is_open {
    save_grades(dee, proposed)
    wait(1m)
    tab.click("Save")
  } else {
    tab.set_network(:late_request(5s))
    tab.click("Save")
    save_grades(dee, proposed)
    wait(10s)
    tab.set_network(:ok)
  }
}

test "a starting grade is refused if a grade was added meanwhile, and can be chosen again"
    with test_tabs {
  timing = each(Timing.all)
  play(() => {
    (club, dee) = (new_club(), someone("Dee", :secretary))
    tab = club.sue.client.open_tab("/members/{club.bo.id}")
    choose(tab, "Advanced")
    save_after(tab, dee, with_improver(), timing)
    expect bos_grade(club) == "Novice" and tab.has_text(css("dialog"), grades_changed)
    tab.click("Save")
    expect bos_grade(club) == "Novice" and tab.has_text(css("dialog"), grades_changed)

    tab.click("Cancel")
    choose(tab, "Advanced")
    tab.click("Save")
    expect tab.texts(css("#milestones")) == ["Started as Advanced"]
  })
}
