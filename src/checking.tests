// The checker's screen, and what the secretaries are shown of the check.
import test_tabs { BrowserTab, css }
import server/scenarios { wait }
import ../share/awards { Mark }
import ./club { Club, new_club, Someone, someone }
import ./main { play }
import ./meetings
import ./paper_night {
  copy_marks, desk_of, is_checked, march_checked_by_bo, march_on_paper, not_checked,
}

with scenarios

fn tasks_of(person: Someone) -> List<Text> { person.client.open_tab("/").texts(css(".tasks p")) }

test "the checker is asked on their home screen, and secretaries see how far it has got"
    with test_tabs {
  set_time_limit(2m)
  play(() => {
    (club, tom) = (new_club(), someone("Tom", :secretary))
    march = march_on_paper(club)
    (copying, office) =
      (club.sue.client.open_tab("/meetings/{march}"), tom.client.open_tab("/meetings/{march}"))
    expect copying.is_disabled("Ask them to check")
    copy_marks(club, march)
    expect desk_of(copying) == "Club Secretary has copied 5 of 5 marks. There's no checker yet."
    expect copying.texts(css("option")) == ["Choose a member", "Ann", "Bo", "Tom"]
    copying.type("Who will compare this with the paper?", "Bo")
    copying.click("Ask them to check")
    expect desk_of(office).ends_with("Bo is the checker, and hasn't confirmed them.")
    expect office.is_disabled("Close the meeting") and office.count(css(".marks, .copied")) == 0
    expect tasks_of(tom) == ["The marks from Mar 10 haven't been checked."]
    expect tasks_of(club.ann).is_empty()
    expect club.ann.send(Server.meetings.one(march)).copying is none

    checking = club.bo.client.open_tab("/")
    checking.click("Check the marks")
    expect checking.texts(css("main h2")) == ["Check Sheet 1"]
    expect checking.texts(css("td b")) == ["1", "2", "3", "4", "5"]
    expect checking.texts(css("td cite")) == ["Barn", "Fog", "Owl", "Pier", "Wren"]
    expect checking.texts(css(".copied")) == ["No award", "No award", "Gold", "Not here", "Silver"]
    expect checking.texts(css("main button")) == ["Confirm the marks"]
    checking.click("Confirm the marks")
    expect checking.has_text(css("#check"), "You've confirmed") and tasks_of(club.bo).is_empty()
    expect tasks_of(tom) == ["The marks from Mar 10 have been checked."]
    expect desk_of(office).ends_with("Bo has confirmed them.")
    office.click("Close the meeting")
    office.click("Close it")
    expect club.jo.client.open_tab("/meetings/{march}").texts(css("#copied-by"))
      == ["Judged on paper. Club Secretary copied the marks, and Bo checked them."]
  })
}

test "a checker isn't taken to have read a mark that changed on their screen" with test_tabs {
  play(() => {
    club = new_club()
    march = march_checked_by_bo(club)
    tab = club.bo.client.open_tab("/meetings/{march}")
    club.sue.mark(march, "Wren", :gold)
    wait(10s)
    expect tab.texts(css(".copied")).last() == "Gold" and tasks_of(club.bo).size == 1
    tab.click("Confirm the marks")
    expect club.try_close(march) == not_checked
    tab.click("Confirm the marks")
    expect club.try_close(march) == ""
  })
}

// The numbers of the rows that a checker's screen points out.
fn pointed_out(tab: BrowserTab) -> List<Text> { tab.texts(css("tr:has(.changed) td b")) }

// Returns the meeting's id, and Bo's screen, which has been open since before he could see a mark.
fn bo_checking(club: Club) -> (Text, BrowserTab) {
  march = march_on_paper(club)
  tab = club.bo.client.open_tab("/meetings/{march}")
  copy_marks(club, march)
  wait(10s)
  expect club.sue.try_name_checker(march, club.bo) == ""
  wait(10s)
  (march, tab)
}

test "a checker's screen points out the numbers whose marks changed, and no other" with test_tabs {
  has_heard = each(true, false)
  play(() => {
    club = new_club()
    (march, tab) = bo_checking(club)
    expect pointed_out(tab).is_empty() and tab.count(css("#changed")) == 0
    if not has_heard { tab.set_network(:offline) }
    club.sue.mark_all(march, [("Wren", :gold), ("Fog", :silver), ("Owl", :gold)])
    wait(10s)
    tab.click("Confirm the marks")
    tab.set_network(:ok)
    wait(30s)
    expect not is_checked(club, march) and pointed_out(tab) == ["2", "5"]
    expect tab.texts(css("#changed"))
      == ["The marks of numbers 2 and 5 have changed. Compare them with the paper again."]
    tab.click("Confirm the marks")
    expect is_checked(club, march) and pointed_out(tab).is_empty()

    club.sue.mark(march, "Barn", :silver)
    wait(10s)
    expect pointed_out(tab) == ["1"]
    expect tab.texts(css("#changed"))
      == ["The mark of number 1 has changed. Compare it with the paper again."]
  })
}

test "a mark that's changed back is still pointed out, and so is all of a new sheet"
    with test_tabs {
  play(() => {
    club = new_club()
    (march, tab) = bo_checking(club)
    for given in [Mark.silver, Mark.gold] {
      club.sue.mark(march, "Owl", given)
      wait(10s)
      expect pointed_out(tab) == ["3"]
    }

    tab.set_network(:offline)
    club.reopen(march)
    expect club.ann.try_correct("Fog", "Mist") == ""
    club.sue.start_on_paper(march)
    copy_marks(club, march)
    expect club.sue.try_name_checker(march, club.bo) == ""
    tab.set_network(:ok)
    wait(1m)
    expect tab.is_visible("Check Sheet 2") and pointed_out(tab) == ["1", "2", "3", "4", "5"]
  })
}
