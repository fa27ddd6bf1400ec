import tasks
import test_tabs { css }
import server/scenarios
import ./account { joined }
import ./club { Club, new_club }
import ./main { play }
import ./people { id_of }
import ./standings

with scenarios

const taken = "Someone under People already has that name."

fn names(club: Club) -> List<Text> { club.sue.send(Server.guests.list()).map(it => Text(it.name)) }

test "the secretary adds, renames and removes guests, who aren't in the standings" with test_tabs {
  play(() => {
    club = new_club()
    tab = club.sue.client.open_tab("/people")
    expect tab.is_visible("There are no guest judges yet.")
    for name in ["Pat Lee", "Max Roe", "ann"] {
      tab.type("A guest's name", name)
      tab.click("Add a guest")
    }

    expect tab.is_visible(taken) and tab.texts(css(".guest-name")) == ["Max Roe", "Pat Lee"]
    expect club.ann.send(Server.standings.everyone()).map(it => it.name)
      == ["Ann", "Bo", "Club Secretary"]

    tab.click("Rename Pat Lee")
    tab.type("Their name", "max roe")
    tab.click("Save")
    expect tab.has_text(css("dialog"), taken)
    tab.type("Their name", "Patricia Lee")
    tab.click("Save")
    tab.click("Remove Max Roe")
    tab.click("Remove them")
    expect tab.texts(css(".guest-name")) == ["Patricia Lee"]
  })
}

test "a guest isn't given the name of another, or of anyone under People" {
  play(() => {
    club = new_club()
    (_, max) = (club.add_guest("Pat Lee"), club.add_guest("Max Roe"))
    _ = joined("wyn")
    club.sue.send(Server.people.invite("Di O'Hara", "di@example.com", :member))
    club.sue.send(Server.people.set_disabled(club.kit.id, true))
    in_use: List<GuestName> = [
      "pat  LEE",
      "Ann",
      "Jo",
      " Pat\u{a0}Lee\u{200b}",
      "Wyn",
      "Di O’Hara",
      "Kit",
    ]
    for name in in_use {
      expect club.sue.refusal(Server.guests.add(name)) == taken
      expect club.sue.refusal(Server.guests.rename(max, Edit.of("Max Roe", name))) == taken
    }

    expect club.sue.refusal(Server.guests.rename(max, Edit.of("Max Roe", "MAX ROE"))) == ""
    expect names(club) == ["MAX ROE", "Pat Lee"]
  })
}

test "a guest's name isn't blank" {
  expect GuestName.of(each("", " \t", "\u{a0}\u{200b}")) is none
  play(() => {
    club = new_club()
    (max, unseen) = (club.add_guest("Max Roe"), GuestName.of("\u{fffc}") else never)
    expect club.sue.refusal(Server.guests.add(unseen)) == "Enter a name that can be seen."
    expect club.sue.refusal(Server.guests.rename(max, Edit.of("Max Roe", unseen)))
      == "Enter a name that can be seen."
  })
}

test "only a secretary adds, renames or removes a guest" {
  play(() => {
    club = new_club()
    id = club.add_guest("Max Roe")
    for other in [copy club.ann, copy club.jo] {
      expect other.send(Server.guests.add("Pat Lee")) fails e and e.kind is :forbidden
      expect other.send(Server.guests.rename(id, Edit.of("Max Roe", "Max"))) fails e
        and e.kind is :forbidden
      expect other.send(Server.guests.remove(Seen.of(Guest { id, name: "Max Roe" }))) fails e
        and e.kind is :forbidden
    }

    expect names(club) == ["Max Roe"]
  })
}

test "a guest who is added several times at once is one guest" {
  play(() => {
    simulate(only: [], () => {
      club = new_club()
      typed: List<GuestName> = ["Pat Lee", "pat lee", "Pat  Lee"]
      refusals = tasks.map_index(typed.size, i => club.sue.refusal(Server.guests.add(typed[i])))
      expect refusals.sorted() == ["", taken, taken] and names(club).size == 1
    })
  })
}

test "nobody is invited as a judge, or made one, under a guest's name" {
  play(() => {
    club = new_club()
    _ = club.add_guest("Pat Lee")
    refusal = "“pat  lee” is a guest judge's name, so it can't be another judge's."
    expect club.sue.refusal(Server.people.invite("pat  lee", "pat@example.com", :judge)) == refusal

    // People may call themselves anything, and be members under that name.
    _ = joined("wyn").send(Server.account.rename(Edit.of("wyn", "pat  lee")))
    newcomer = id_of(club.sue.client, "wyn")
    expect club.sue.refusal(Server.people.set_role(newcomer, :judge)) == refusal
    expect club.sue.refusal(Server.people.set_role(newcomer, :member)) == ""
    expect club.sue.refusal(Server.people.set_role(newcomer, :judge)) == refusal
    expect club.sue.refusal(Server.people.invite("pat  lee", "pat@example.com", :member)) == ""
    expect club.sue.refusal(Server.people.invite("pat  lee", "pat@example.com", :judge)) == refusal
    expect club.jo.refusal(Server.account.rename(Edit.of("Jo", "Pat Lee"))) == ""
  })
}

test "someone who joins under a guest's name isn't let in as a judge" with test_tabs {
  play(() => {
    club = new_club()
    _ = (club.add_guest("Pat"), joined("pat"))
    tab = club.sue.client.open_tab("/people")
    tab.click("Let pat@example.com in as a judge")
    expect tab.has_text(css("body"), "“pat” is a guest judge's name")
    expect tab.is_visible("Waiting to be let in")
  })
}
