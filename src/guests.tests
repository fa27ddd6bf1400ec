import tasks
import test_tabs { css }
import server/scenarios
import ./account { joined }
import ./careers
import ./club { Club, in_2027, new_club, secretary, Someone }
import ./entries
import ./main { play }
import ./night
import ./paper
import ./paper_night { march_meeting }
import ./people { id_of }
import ./planning
import ./standings

with scenarios

const taken = "Someone under People already has that name."

fn names(club: Club) -> List<Text> { club.sue.send(Server.guests.list()).map(it => Text(it.name)) }

test "the secretary adds, renames and removes guests, who aren't in the standings" with test_tabs {
  play(() => {
    club = new_club()
    tab = club.sue.client.open_tab("/people")
    expect tab.is_visible("There are no guest judges yet.")
    for name in ["Pat Lee", "Max Roe", "ann"] {
      tab.type("A guest's name", name)
      tab.click("Add a guest")
    }

    expect tab.is_visible(taken) and tab.texts(css(".guest-name")) == ["Max Roe", "Pat Lee"]
    expect club.ann.send(Server.standings.everyone()).map(it => it.name)
      == ["Ann", "Bo", "Club Secretary"]

    tab.click("Rename Pat Lee")
    tab.type("Their name", "max roe")
    tab.click("Save")
    expect tab.has_text(css("dialog"), taken)
    tab.type("Their name", "Patricia Lee")
    tab.click("Save")
    tab.click("Remove Max Roe")
    tab.click("Remove them")
    expect tab.texts(css(".guest-name")) == ["Patricia Lee"]
  })
}

test "a guest isn't given the name of another, or of anyone under People" {
  play(() => {
    club = new_club()
    (_, max) = (club.add_guest("Pat Lee"), club.add_guest("Max Roe").id)
    _ = joined("wyn")
    club.sue.send(Server.people.invite("Di O'Hara", "di@example.com", :member))
    club.sue.send(Server.people.set_disabled(club.kit.id, true))
    in_use: List<GuestName> = [
      "pat  LEE",
      "Ann",
      "Jo",
      " Pat\u{a0}Lee\u{200b}",
      "Wyn",
      "Di O’Hara",
      "Kit",
    ]
    for name in in_use {
      expect club.sue.refusal(Server.guests.add(name)) == taken
      expect club.sue.refusal(Server.guests.rename(max, Edit.of("Max Roe", name))) == taken
    }

    expect club.sue.refusal(Server.guests.rename(max, Edit.of("Max Roe", "MAX ROE"))) == ""
    expect names(club) == ["MAX ROE", "Pat Lee"]
  })
}

test "a guest doesn't become a second judge with their quotes in another style" {
  play(() => {
    club = new_club()
    _ = (club.add_guest("Pat O'Neil"), club.add_guest("Sam \"Lens\" Roe"))
    retyped: List<GuestName> = ["Pat O´Neil", "Sam «Lens» Roe"]
    for name in retyped {
      expect club.sue.refusal(Server.guests.add(name)) == taken
      expect club.sue.refusal(Server.people.invite(name, "pat@example.com", :judge))
        .contains("is a guest judge's name")
    }
  })
}

test "a guest's name isn't blank" {
  expect GuestName.of(each("", " \t", "\u{a0}\u{200b}")) is none
  unseen: GuestName = each("\u{fffc}", "\u{2800}")
  play(() => {
    club = new_club()
    max = club.add_guest("Max Roe").id
    expect club.sue.refusal(Server.guests.add(unseen)) == "Enter a name that can be seen."
    expect club.sue.refusal(Server.guests.rename(max, Edit.of("Max Roe", unseen)))
      == "Enter a name that can be seen."
  })
}

test "only a secretary adds, renames or removes a guest" {
  play(() => {
    club = new_club()
    id = club.add_guest("Max Roe").id
    for other in [copy club.ann, copy club.jo] {
      expect other.send(Server.guests.add("Pat Lee")) fails e and e.kind is :forbidden
      expect other.send(Server.guests.rename(id, Edit.of("Max Roe", "Max"))) fails e
        and e.kind is :forbidden
      expect other.send(Server.guests.remove(Seen.of(Guest { id, name: "Max Roe" }))) fails e
        and e.kind is :forbidden
    }

    expect names(club) == ["Max Roe"]
  })
}

test "a guest who is added several times at once is one guest" {
  play(() => {
    simulate(only: [], () => {
      club = new_club()
      typed: List<GuestName> = ["Pat Lee", "pat lee", "Pat  Lee"]
      refusals = tasks.map_index(typed.size, i => club.sue.refusal(Server.guests.add(typed[i])))
      expect refusals.sorted() == ["", taken, taken] and names(club).size == 1
    })
  })
}

test "nobody is invited as a judge, or made one, under a guest's name" {
  play(() => {
    club = new_club()
    _ = club.add_guest("Pat Lee")
    refusal = "“pat  lee” is a guest judge's name, so it can't be another judge's."
    expect club.sue.refusal(Server.people.invite("pat  lee", "pat@example.com", :judge)) == refusal

    // People may call themselves anything, and be members under that name.
    _ = joined("wyn").send(Server.account.rename(Edit.of("wyn", "pat  lee")))
    newcomer = id_of(club.sue.client, "wyn")
    expect club.sue.refusal(Server.people.set_role(newcomer, :judge)) == refusal
    expect club.sue.refusal(Server.people.set_role(newcomer, :member)) == ""
    expect club.sue.refusal(Server.people.set_role(newcomer, :judge)) == refusal
    expect club.sue.refusal(Server.people.invite("pat  lee", "pat@example.com", :member)) == ""
    expect club.sue.refusal(Server.people.invite("pat  lee", "pat@example.com", :judge)) == refusal
    expect club.jo.refusal(Server.account.rename(Edit.of("Jo", "Pat Lee"))) == ""
  })
}

test "someone who joins under a guest's name isn't let in as a judge" with test_tabs {
  play(() => {
    club = new_club()
    _ = (club.add_guest("Pat"), joined("pat"))
    tab = club.sue.client.open_tab("/people")
    tab.click("Let pat@example.com in as a judge")
    tab.click("Let them in")
    expect tab.has_text(css("body"), "“pat” is a guest judge's name")
    expect tab.is_visible("Waiting to be let in")
  })
}

// ## Booking

test "a guest is booked like any judge, and their night is recorded from paper" with test_tabs {
  set_time_limit(2m)
  play(() => {
    club = new_club()
    _ = club.sue.send(Server.account.rename(Edit.of("Club Secretary", "Sue")))
    _ = club.add_guest("Pat Lee")
    march = march_meeting(club, club.jo)
    tab = club.sue.client.open_tab("/meetings/{march}")
    tab.click("Edit")
    expect tab.texts(css("option")) == ["Not booked yet", "Jo", "Kit", "Pat Lee (guest)"]
    tab.type("Judge", "Pat Lee (guest)")
    tab.click("Save")
    expect club.sue.refusal(Server.night.start_judging(club.seen(march), :screen))
      == "A guest always judges on paper."
    tab.click("Start the judging")
    expect not tab.is_visible("On screen")
    tab.click("Start")
    expect club.sue.send(Server.paper.sheet(march)).prints.map(it => "{it.number} {it.title}")
      == ["1 Barn", "2 Fog", "3 Owl", "4 Pier", "5 Wren"]

    for button in ["Gold: number 3", "Silver: number 5", "Not here: number 4"] { tab.click(button) }
    tab.click("No award for the rest")
    expect tab.has_text(css("dialog"), "Give 2 unmarked prints no award?")
    tab.click("Give no award")
    expect club.try_close(march).contains("haven't been checked")
    tab.type("Who will compare this with the paper?", "Bo")
    tab.click("Ask them to check")
    checking = club.bo.client.open_tab("/")
    for target in ["Check the marks", "Confirm the marks"] { checking.click(target) }
    tab.reload()
    for button in ["Close the meeting", "Close it"] { tab.click(button) }

    expect tab.has_text(css(".meeting-header"), "Judged by Pat Lee")
    expect tab.has_text(css("#copied-by"), "Sue copied the marks, and Bo checked them.")
    expect club.bo.send(Server.standings.everyone()).map(it => (it.name, it.points))
      == [("Ann", 2), ("Sue", 1), ("Bo", 0)]

    // Pier was never shown, so it starts afresh.
    april = club.plan(4, club.jo)
    expect second_tries(club.ann, april) == [("Fog", false)]
    expect second_tries(club.bo, april) == [("Barn", false)]
    club.bo.enter(april, ["Pier"])
    expect not club.bo.send(Server.entries.mine(april)).entered[0].is_second_try
  })
}

// Each one's title, and whether its maker is warned that this meeting's judge has seen it.
fn second_tries(maker: Someone, meeting_id: Str) -> List<(Text, Bool)> {
  offered = maker.send(Server.entries.mine(meeting_id)).second_tries
  offered.map(it => (Text(it.title), it.is_known_to_judge))
}

test "a judge is one judge on every visit, under any name, on screen or on paper" {
  play(() => {
    club = new_club()
    (pat, max) = (club.add_guest("Pat Lee"), club.add_guest("Max Roe"))
    march = club.hold(
      3,
      pat,
      club.ann,
      [("Owl", :gold), ("Fox", :gold), ("Fog", :nothing)],
      medium: :paper,
    )
    _ = club.sue.send(Server.guests.rename(pat.id, Edit.of("Pat Lee", "Patricia Lee")))
    expect club.seen(march).value.judge == "Patricia Lee"
    expect club.bo.send(Server.careers.of_member(club.ann.id)).outings.map(it => it.judge)
      == ["Patricia Lee", "Patricia Lee", "Patricia Lee"]

    _ = club.hold(4, pat, club.ann, [("Hare", :gold)], medium: :paper)
    expect club.ann.score() == ("Novice", 6, ["Patricia Lee"])
    _ = club.hold(5, max, club.ann, [("Stag", :silver)], medium: :paper)
    expect club.ann.score() == ("Intermediate", 0, [])

    _ = club.hold(6, club.jo, club.bo, [("Barn", :gold), ("Pier", :gold)])
    _ = club.hold(7, club.jo, club.bo, [("Arch", :gold)], medium: :paper)
    expect club.bo.score() == ("Novice", 6, ["Jo"])
    expect club.bo.send(Server.standings.mine()).goal?.needs.judges == 1

    expect second_tries(club.ann, club.plan(8, pat)) == [("Fog", true)]
    expect second_tries(club.ann, club.plan(9, max)) == [("Fog", false)]
  })
}

test "a guest can be removed only if no meeting, open or closed, has them as its judge" {
  play(() => {
    club = new_club()
    (pat, max) = (club.add_guest("Pat Lee"), club.add_guest("Max Roe"))
    removing_pat = Server.guests.remove(Seen.of(Guest { id: pat.id, name: "Pat Lee" }))
    refusal = "Pat Lee is the judge of a meeting, so they can't be removed."
    march = club.plan(3, pat)
    expect club.sue.refusal(removing_pat) == refusal
    club.ann.enter(march, ["Owl"])
    club.judge_on_paper(march, [("Owl", :absent)])
    expect club.sue.refusal(removing_pat) == refusal

    club.sue.send(Server.planning.cancel(club.seen(club.plan(4, max))))
    club.sue.send(Server.guests.remove(Seen.of(Guest { id: max.id, name: "Max Roe" })))
    booking = Server.planning.schedule(planning.Plan { date: in_2027(4), judge_id: max.id })
    expect club.sue.refusal(booking) == "That person isn't one of the club's judges."
  })
}

test "a club that has a guest isn't told that it has no judges" with test_tabs {
  play(() => {
    sue = secretary()
    _ = sue.send(Server.guests.add("Pat Lee"))
    expect sue.client.open_tab("/").texts(css(".tasks p")) == ["No meeting is planned."]
  })
}
