// The copier's screen, and the judge's while the marks are copied.
import test_tabs { css }
import server/scenarios { wait }
import ./club { new_club, someone }
import ./judging
import ./main { play }
import ./night
import ./paper
import ./paper_night {
  copy_marks, desk_of, is_checked, march_meeting, march_on_paper, marks_changed, not_checked,
  only_the_copier, sees_no_mark,
}
import ./people

with scenarios

test "the secretary who starts on paper copies the marks, and the judge can only look"
    with test_tabs {
  play(() => {
    club = new_club()
    march = march_meeting(club, club.jo)
    tab = club.sue.client.open_tab("/meetings/{march}")
    tab.click("Start the judging")
    tab.click("On paper")
    tab.click("Start")
    expect tab.texts(css("main h2")) == ["Copy Sheet 1"] and not tab.screen().contains("remark")
    expect tab.texts(css("td cite")) == ["Barn", "Fog", "Owl", "Pier", "Wren"]
    expect tab.texts(css("td:has(.badge) cite")) == ["Wren"]
    for button in ["Gold: number 3", "Silver: number 5", "Not here: number 4"] { tab.click(button) }

    watching = club.jo.client.open_tab("/meetings/{march}")
    expect watching.texts(css(".copied"))
      == ["Not marked", "Not marked", "Gold", "Not here", "Silver"]
    expect watching.count(css("main button")) == 0

    tab.click("No award for the rest")
    expect tab.has_text(css("dialog"), "Give 2 unmarked prints no award?")
    tab.click("Give no award")
    expect club.sue.marks(march) == [:nothing, :nothing, :gold, :absent, :silver]
    expect club.try_close(march) == not_checked
  })
}

test "the copier's double clicks give their marks, and a later press leaves the check"
    with test_tabs {
  play(() => {
    club = new_club()
    march = club.plan(3, club.jo)
    club.ann.enter(march, ["Heron", "Owl"])
    club.sue.start_on_paper(march)
    tab = club.sue.client.open_tab("/meetings/{march}")
    for button in ["Gold: number 1", "No award: number 2"] { tab.double_click(button) }
    expect club.sue.marks(march) == [:gold, :nothing]
    expect club.sue.try_name_checker(march, club.bo) == "" and club.bo.try_confirm(march) == ""
    wait(10s)
    tab.click("Gold: number 1")
    expect club.sue.marks(march) == [:gold, :nothing] and is_checked(club, march)
    tab.click("Take back the mark: number 2")
    expect club.sue.marks(march) == [:gold, none] and not is_checked(club, march)
  })
}

test "all of the copier's buttons fit on a phone" with test_tabs {
  play(() => {
    club = new_club()
    tab = club.sue.client.open_tab("/meetings/{march_on_paper(club)}")
    tab.resize(360, 800)
    buttons = tab.bounding_boxes(css(".marks button"))
    expect buttons.size == 25 and buttons.all(button => button.x + button.width <= 360.0)
  })
}

test "if the copier is demoted, another secretary starts again on Sheet 2" with test_tabs {
  play(() => {
    (club, tom) = (new_club(), someone("Tom", :secretary))
    march = march_on_paper(club)
    copy_marks(club, march)
    expect club.sue.try_name_checker(march, club.bo) == ""
    from_sheet_1 = Server.paper.confirm(club.bo.copied(march))
    tom.send(Server.people.set_role(club.sue.id, :member))
    for person in [copy club.sue, copy tom] {
      expect sees_no_mark(person, march)
      expect person.refusal(Server.judging.mark(tom.place_of(march, "Owl"), :gold))
        == only_the_copier
    }

    tom.send(Server.night.reopen(club.seen(march)))
    club.ann.enter(march, ["Arch"])
    tom.start_on_paper(march)
    tab = tom.client.open_tab("/meetings/{march}")
    expect tab.texts(css("main h2")) == ["Copy Sheet 2"] and tab.texts(css("td cite"))[0] == "Arch"
    expect desk_of(tab) == "Tom has copied 0 of 6 marks. There's no checker yet."
    tom.send(Server.judging.mark_the_rest(tom.unmarked(march)))
    expect tom.try_name_checker(march, club.bo) == ""
      and club.bo.refusal(from_sheet_1) == marks_changed
    expect club.bo.client.open_tab("/meetings/{march}").texts(css("main h2")) == ["Check Sheet 2"]
  })
}
