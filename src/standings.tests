import calls
import test_tabs { BrowserTab, css }
import server/scenarios
import ./account { joined, signed_in }
import ./club { in_2027, new_club, someone }
import ./entries
import ./main { play }
import ./people
import ./results

with scenarios

// What the card on a member's home says: their grade, what they need, their points and their
// judges.
fn card(tab: BrowserTab) -> List<Text> {
  tab.reload()
  tab.texts(css(".film [aria-current], .needs, .points .number, .judge-slots li"))
}

test "a member's home follows them from their first print to their promotion" with test_tabs {
  play(() => {
    var club = new_club()
    tab = club.ann.client.open_tab("/")
    expect card(tab) == [
      "Novice",
      "6 points, with awards from two judges",
      "0 of 6",
      "A first judge",
      "A second judge",
    ]
    expect tab.has_text(css("#next"), "No meeting is taking entries.")

    _ = club.hold(3, club.jo, club.ann, [("Owl", :gold), ("Fox", :silver), ("Fog", :nothing)])
    expect card(tab) == [
      "Novice",
      "3 more points, with an award from a second judge",
      "3 of 6",
      "Jo",
      "A second judge",
    ]
    expect tab.attribute(css(".bar > span"), "style")?.contains("50%") == true

    // One judge's golds aren't enough, however many there are.
    _ = club.hold(4, club.jo, club.ann, [("Hare", :gold), ("Stag", :gold), ("Wren", :gold)])
    _ = club.hold(5, club.kit, club.ann, [("Fog", :nothing)])
    expect card(tab) == ["Novice", "An award from a second judge", "9 of 6", "Jo", "A second judge"]

    // The seven spare points are left behind, though four of them were won on the same night.
    club.skip_to(in_2027(6))
    _ = club.hold(6, club.kit, club.ann, [("Barn", :gold), ("Pier", :gold)])
    in_june = club.ann.client.open_tab("/", browser: "phone")
    expect card(in_june) == [
      "Intermediate",
      "8 points, with awards from two judges",
      "0 of 8",
      "A first judge",
      "A second judge",
    ]
    expect in_june.texts(css(".film .passed")) == ["Novice"]
    expect in_june.texts(css("#latest a")) == ["June meeting"]
  })
}

test "an award counts toward the grade held on the night, and not when the print was entered" {
  play(() => {
    club = new_club()
    _ = club.hold(3, club.jo, club.ann, [("Owl", :gold), ("Fox", :gold)])
    may = club.plan(5, club.jo)
    club.ann.enter(may, ["Early bird"])
    _ = club.hold(4, club.kit, club.ann, [("Pier", :gold)])
    club.judge(may, club.jo, [("Early bird", :gold)])
    expect club.ann.score() == ("Intermediate", 2, ["Jo"])
  })
}

test "the home screen takes entries for the soonest meeting that's open" with test_tabs {
  play(() => {
    club = new_club()
    (_, april, march) = (club.plan(5, club.jo), club.plan(4, club.kit), club.plan(3, club.jo))
    club.bo.enter(march, ["Barn"])
    club.start(march)
    tab = club.ann.client.open_tab("/")
    expect tab.texts(css("#under-way a")) == ["March meeting"]
    tab.type("Title of a print", "Heron")
    tab.click("Enter")
    expect club.ann.send(Server.entries.mine(april)).entered.map(it => it.title) == ["Heron"]
  })
}

test "the standings show each present member's grade, points, judges and needs" with test_tabs {
  play(() => {
    club = new_club()
    (cy, gone, _) = (someone("Cy"), someone("Gone"), joined("newcomer"))
    club.sue.send(Server.people.set_disabled(gone.id, true))
    _ = club.hold(3, club.jo, club.bo, [("Owl", :gold), ("Fox", :gold)])
    _ = club.hold(4, club.kit, club.bo, [("Pier", :gold)])
    _ = club.hold(5, club.jo, cy, [("Barn", :gold), ("Hay", :silver)])
    _ = club.hold(6, club.kit, cy, [("Wren", :gold)])
    _ = club.hold(7, club.kit, club.ann, [("Fog", :silver)])

    tab = club.ann.client.open_tab("/standings")
    expect tab.texts(css("td .row-link")) == ["Bo", "Cy", "Ann", "Club Secretary"]
    expect tab.texts(css("td .badge:not(.primary)"))
      == ["Intermediate", "Novice", "Novice", "Novice"]
    expect tab.texts(css("td .points .number")) == ["0 of 8", "5 of 6", "1 of 6", "0 of 6"]
    expect tab.texts(css(".judges-cell")) == ["0", "2", "1", "0"]
    expect tab.texts(css(".needs-cell")) == [
      "8 points, with awards from two judges",
      "1 more point",
      "5 more points, with an award from a second judge",
      "6 points, with awards from two judges",
    ]
    expect club.jo.refusal(Server.standings.everyone()) == "That's only for the club's members."
  })
}

test "a disabled member leaves the standings, and is as they were once they're enabled"
    with test_tabs {
  play(() => {
    var club = new_club()
    march = club.hold(3, club.jo, club.ann, [("Heron", :gold), ("Owl", :gold)])
    office = club.sue.client.open_tab("/people")
    for button in ["Change ann@example.com", "Disable"] { office.click(button) }
    expect club.bo.send(Server.standings.everyone()).map(it => it.name) == ["Bo", "Club Secretary"]
    expect club.bo.send(Server.results.of_meeting(march)).placings.map(it => it.maker?.name)
      == ["Ann", "Ann"]

    for button in ["Change ann@example.com", "Enable"] { office.click(button) }
    ann = club.bo.send(Server.standings.everyone())[0]
    expect (ann.name, ann.grade_name, ann.points, ann.judges) == ("Ann", "Novice", 4, ["Jo"])
    club.ann.client = signed_in("Ann")
    expect club.ann.refusal(Server.entries.enter(club.plan(4, club.kit), "Heron"))
      == "“Heron” has already won an award, so it can't be entered again."
  })
}

test "two judges who have one name are still two judges" {
  play(() => {
    club = new_club()
    _ = club.hold(3, club.jo, club.ann, [("Heron", :gold), ("Owl", :gold)])
    _ = club.kit.send(Server.account.rename(calls.Edit.of("Kit", "Jo")))
    _ = club.hold(4, club.kit, club.ann, [("Wren", :silver)])
    expect club.ann.score() == ("Novice", 5, ["Jo", "Jo"])
    _ = club.hold(5, club.jo, club.ann, [("Fox", :silver)])
    expect club.ann.score() == ("Intermediate", 0, [])
  })
}
