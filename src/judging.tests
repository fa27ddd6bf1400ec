import test_tabs { css }
import server/scenarios { wait }
import ./careers
import ./club { Club, in_2027, new_club }
import ./entries
import ./main { play }
import ./night
import ./people
import ./planning { Plan }
import ./results
import ./standings

with scenarios

// They hang as barn, Heron and Pier.
fn judging_three(club: Club) -> Text { club.march_under_way(["Pier", "barn"], bos: ["Heron"]) }

test "the judge marks numbered titles, and can change their mind" with test_tabs {
  play(() => {
    club = new_club()
    march = judging_three(club)
    tab = club.jo.client.open_tab("/")
    tab.click("March meeting")
    expect tab.texts(css(".mount cite")) == ["barn", "Heron", "Pier"]
    expect tab.texts(css(".print-number")) == ["1", "2", "3"]
    expect not tab.screen().contains("Ann") and not tab.screen().contains("Bo")

    for button in ["Gold: number 1", "Gold: number 2", "Gold: number 3", "Silver: number 2"] {
      tab.click(button)
    }

    expect tab.texts(css("#given .award")) == ["2 gold", "1 silver"]
    expect tab.has_text(css(".desk"), "Every print has a mark.")
    tab.click("Take back the mark: number 1")
    expect tab.has_text(css(".desk"), "1 print left to mark.")
    expect club.jo.marks(march) == [none, :silver, :gold]
    for button in ["No award: number 1", "Not here: number 3"] { tab.click(button) }
    expect tab.texts(css("#given .award")) == ["0 gold", "1 silver"]
    expect tab.has_text(css(".desk"), "Every print has a mark.")
  })
}

test "a double click on Gold gives a gold, which lasts to the close" with test_tabs {
  play(() => {
    club = new_club()
    march = club.march_under_way(["Heron", "Owl"])
    tab = club.jo.client.open_tab("/meetings/{march}")
    tab.double_click("Gold: number 1")
    expect club.jo.marks(march) == [:gold, none]
    wait(1m)
    tab.click("Gold: number 1")
    expect club.jo.marks(march) == [:gold, none]

    expect tab.is_disabled("Take back the mark: number 2")
    for button in ["Silver: number 2", "Take back the mark: number 2"] { tab.click(button) }
    expect club.jo.marks(march) == [:gold, none]
    tab.click("No award for the rest")
    expect tab.has_text(css("dialog"), "Give 1 unmarked print no award?")
    tab.click("Give no award")
    club.close(march)
    expect club.ann.send(Server.standings.mine()).points == 2
  })
}

test "a mark that can't be saved doesn't stay on the screen" with test_tabs {
  play(() => {
    club = new_club()
    tab = club.jo.client.open_tab("/meetings/{judging_three(club)}")
    tab.set_network(:offline)
    tab.click("Gold: number 1")
    expect tab.attribute("Gold: number 1", "aria-pressed") == "true"
    wait(1m)
    expect tab.attribute("Gold: number 1", "aria-pressed") == "false"
    expect tab.has_text(css("body"), "The server can't be reached")
  })
}

test "a member sees the numbers of their own prints, and nobody's marks" with test_tabs {
  play(() => {
    club = new_club()
    march = judging_three(club)
    club.jo.mark(march, "Pier", :gold)
    tab = club.ann.client.open_tab("/meetings/{march}")
    expect tab.texts(css("#wall li:has(.badge) b")) == ["No. 1", "No. 3"]
    expect club.ann.marks(march) == [none, none, none]
      and club.sue.marks(march) == [none, none, none]
  })
}

test "one press gives the unmarked prints no award, and keeps marks and remarks" with test_tabs {
  play(() => {
    club = new_club()
    march = judging_three(club)
    _ = club.jo.send(Server.judging.remark(club.jo.place_of(march, "Pier"), Edit.of("", "Flat.")))
    tab = club.jo.client.open_tab("/meetings/{march}")

    // The question doesn't count a mark that's still on its way.
    tab.set_network(each(:ok, :late_request(5s)))
    tab.click("Not here: number 2")
    tab.click("No award for the rest")
    expect tab.has_text(css("dialog"), "Give 2 unmarked prints no award?")
    tab.click("Give no award")
    wait(30s)
    expect club.jo.marks(march) == [:nothing, :absent, :nothing]
    expect tab.texts(css(".remark")) == ["Flat."] and tab.is_disabled("No award for the rest")
  })
}

test "the rest get no award only from the judge, and only if they're those that were asked about" {
  play(() => {
    club = new_club()
    march = judging_three(club)
    all_three = Server.judging.mark_the_rest(club.jo.unmarked(march))
    expect club.sue.refusal(all_three) == "Only this meeting's judge can mark its prints."
    expect club.kit.send(all_three) fails e and e.kind is :not_found

    club.jo.mark(march, "Pier", :gold)
    expect club.jo.refusal(all_three).contains("left to mark have changed")
    other_two = Server.judging.mark_the_rest(club.jo.unmarked(march))
    club.jo.send(Server.judging.mark(club.jo.place_of(march, "Pier"), none))
    club.jo.mark(march, "barn", :gold)
    expect club.jo.refusal(other_two).contains("left to mark have changed")
    expect club.jo.marks(march) == [:gold, none, none]
  })
}

// The numbers that Ann's Fog gets in 20 meetings, in each of which she enters just before Bo.
fn anns_numbers(club: Club, bos_title: entries.Title) -> List<Int> {
  var numbers = Set<Int>()
  for day in 1..=20 {
    id = club.plan_on(in_2027(4, day), club.jo)
    club.ann.enter(id, ["Fog"])
    club.bo.enter(id, [bos_title])
    for print in club.ann.send(Server.judging.wall(id)) {
      if print.is_mine { _ = numbers.add(print.number) }
    }

    club.sue.send(Server.planning.cancel(club.seen(id)))
  }

  numbers.keys().sorted()
}

test "of two prints whose titles tie, the first to be entered may get either number" {
  bos_title: entries.Title = each("Fog", "fóg")
  play(() => { expect anns_numbers(new_club(), bos_title) == [1, 2] })
}

test "two second tries whose titles tie don't keep the order of their first" {
  play(() => {
    club = new_club()
    march = club.plan(3, club.jo)
    for maker in [copy club.ann, copy club.bo] { maker.enter(march, ["Fog"]) }
    club.start(march)
    for number in 1..=2 {
      club.jo.send(
        Server.judging.mark(Place { meeting_id: march, round: 0, number, title: "Fog" }, :nothing)
      )
    }

    club.close(march)
    expect anns_numbers(club, "Fog") == [1, 2]
  })
}

test "a mark goes to the print whose maker was told that number, though others have its title" {
  play(() => {
    club = new_club()
    march = club.plan(3, club.jo)
    awards = [
      (copy club.ann, Mark.gold),
      (copy club.bo, Mark.silver),
      (copy club.sue, Mark.nothing),
    ]
    for (maker, _) in awards { maker.enter(march, ["Fog"]) }
    club.start(march)
    for (maker, given) in awards {
      own = maker.send(Server.judging.wall(march)).filter(print => print.is_mine)
      expect own.size == 1
      place = Place { meeting_id: march, round: 0, number: own[0].number, title: "Fog" }
      club.jo.send(Server.judging.mark(place, given))
    }

    club.close(march)
    expect club.jo.send(Server.results.of_meeting(march)).placings.map(it => it.maker?.name)
      == ["Ann", "Bo", "Club Secretary"]
  })
}

test "only the meeting's judge marks, and only while it's being judged" {
  play(() => {
    club = new_club()
    (march, april) = (judging_three(club), club.plan(4, club.jo))
    gold =
      Server.judging.mark(Place { meeting_id: march, round: 0, number: 3, title: "Pier" }, :gold)
    expect club.ann.refusal(gold) == "Only this meeting's judge can mark its prints."
    expect club.sue.refusal(gold) == "Only this meeting's judge can mark its prints."
    expect club.kit.send(gold) fails e and e.kind is :not_found
    expect club.kit.send(Server.judging.wall(march)) fails e and e.kind is :not_found

    club.ann.enter(april, ["Fog"])
    early =
      Server.judging.mark(Place { meeting_id: april, round: 0, number: 1, title: "Fog" }, :gold)
    expect club.jo.refusal(early) == "This meeting isn't being judged now."
  })
}

test "once the judging starts, the entries and the meeting are fixed" {
  play(() => {
    club = new_club()
    march = judging_three(club)
    barn = club.ann.send(Server.entries.mine(march)).entered[0].id
    was = club.sue.send(Server.planning.plan(march))
    expect club.bo.refusal(Server.entries.enter(march, "Late"))
      == "Entries for this meeting have closed."
    expect club.ann.refusal(Server.entries.withdraw(march, barn)).contains("too late to withdraw")
    expect club.sue.refusal(Server.planning.cancel(club.seen(march))).contains("is being judged")
    new_judge =
      Server.planning.change(march, calls.Edit.of(was, Plan { ..was, judge_id: club.kit.id }))
    expect club.sue.refusal(new_judge).contains("is being judged")
    expect club.sue.refusal(Server.planning.schedule(Plan { date: in_2027(3, 5) }))
      .contains("after the meeting that's being judged")
  })
}

test "reopening wipes the marks, and a late mark doesn't land on another print" with test_tabs {
  play(() => {
    club = new_club()
    march = judging_three(club)
    club.jo.mark(march, "barn", :gold)
    tab = club.sue.client.open_tab("/meetings/{march}")
    expect tab.has_text(css(".desk"), "Jo has marked 1 of 3 prints.")
    tab.click("Reopen entries")
    tab.click("Reopen")
    club.bo.enter(march, ["Acorn"])
    tab.click("Start the judging")
    expect tab.has_text(css("dialog"), "This meeting isn't until March 10, 2027.")
    tab.click("Start")

    for round in 0..=1 {
      late =
        Server.judging.mark(Place { meeting_id: march, round, number: 1, title: "barn" }, :gold)
      expect club.jo.refusal(late).contains("The prints have changed")
    }

    expect club.jo.marks(march) == [none, none, none, none]
    club.jo.client.open_tab("/meetings/{march}").click("Silver: number 2")
    expect club.jo.marks(march) == [none, :silver, none, none]
  })
}

test "a late mark doesn't land on another member's print that has the same title and number" {
  play(() => {
    club = new_club()
    march = club.march_under_way(["Fog"])
    late = Server.judging.mark(club.jo.place_of(march, "Fog"), :gold)
    club.reopen(march)
    club.ann.send(
      Server.entries.withdraw(march, club.ann.send(Server.entries.mine(march)).entered[0].id)
    )
    club.bo.enter(march, ["Fog"])
    club.start(march)
    expect club.jo.refusal(late).contains("The prints have changed")
    expect club.jo.marks(march) == [none]
  })
}

test "the judging needs a judge and a print, and waits for earlier meetings" {
  play(() => {
    club = new_club()
    march = club.sue.send(Server.planning.schedule(Plan { date: in_2027(3) }))
    april = club.plan(4, club.jo)
    expect club.sue.refusal(Server.night.start_judging(club.seen(march), :screen))
      == "Book a judge first."
    expect club.sue.refusal(Server.night.start_judging(club.seen(april), :screen))
      .contains("date order")

    club.sue.send(Server.planning.cancel(club.seen(march)))
    starting = Server.night.start_judging(club.seen(april), :screen)
    expect club.sue.refusal(starting) == "Nobody has entered a print yet."
    club.ann.enter(april, ["Fog"])
    expect club.jo.send(starting) fails e and e.kind is :forbidden
    club.sue.send(Server.people.set_disabled(club.jo.id, true))
    expect club.sue.refusal(starting).contains("no longer a judge")
  })
}

test "a remark reaches the maker when the meeting closes, and nobody else" with test_tabs {
  play(() => {
    club = new_club()
    march = judging_three(club)
    tab = club.jo.client.open_tab("/meetings/{march}")
    tab.click("Remark on number 3")
    tab.type("For the maker's eyes only", "The horizon tilts.")
    tab.click("Save")
    club.jo.mark_all(march, [("barn", :gold), ("Heron", :silver), ("Pier", :nothing)])
    expect tab.texts(css(".remark")) == ["The horizon tilts."]
    expect club.ann.send(Server.judging.wall(march)).all(print => print.remark == "")
    forged = Server.judging.remark(club.ann.place_of(march, "barn"), Edit.of("", "A triumph."))
    expect club.ann.send(forged) fails e and e.kind is :forbidden

    club.close(march)
    for address in ["/meetings/{march}", "/members/{club.ann.id}"] {
      expect club.ann.client.open_tab(address).texts(css(".remark")) == ["The horizon tilts."]
    }

    expect club.bo.send(Server.results.of_meeting(march)).placings.all(it => it.remark == "")
    expect club.sue.send(Server.careers.of_member(club.ann.id)).outings.all(it => it.remark == "")
  })
}

test "a remark has up to 500 characters" with test_tabs {
  play(() => {
    club = new_club()
    march = judging_three(club)
    tab = club.jo.client.open_tab("/meetings/{march}")
    tab.click("Remark on number 1")
    tab.type("For the maker's eyes only", "é".repeat(501))
    tab.click("Save")
    expect tab.is_visible("Keep the remark to 500 characters.")
    expect club.jo.send(Server.judging.wall(march))[0].remark == ""
    tab.type("For the maker's eyes only", "é".repeat(500))
    tab.click("Save")
    expect club.jo.send(Server.judging.wall(march))[0].remark == "é".repeat(500)
  })
}
