// On a phone, a control is tapped and then the same spot is, whatever is there by then.
import test_tabs { BrowserTab, css }
import server/scenarios { wait }
import ./account { joined }
import ./club { Club, new_club, Someone }
import ./entries
import ./main { play }
import ./people

with scenarios

fn on_phone(person: Someone, address: Str) -> BrowserTab {
  tab = person.client.open_tab(address)
  tab.resize(390, 800)
  tab
}

fn tap_twice(tab: BrowserTab, target: Str, gap: Duration = 600ms) {
  tab.hover(target)  // This brings it into view.
  spot = tab.bounding_box(target)
  for _ in 0..2 {
    page = tab.bounding_box(css("html"))
    tab.finger_down(
      css("html"),
      spot.x + spot.width / 2.0 - page.x,
      spot.y + spot.height / 2.0 - page.y,
    )
    tab.finger_up()
    wait(gap)
  }

  wait(2s)
}

fn waiting(club: Club) -> List<Text> {
  everyone = club.sue.send(Server.people.list())
  everyone.filter(it => it.role is :waiting and not it.is_disabled).map(it => it.name).sorted()
}

fn entered(member: Someone, meeting_id: Str) -> List<Text> {
  member.send(Server.entries.mine(meeting_id)).entered.map(it => Text(it.title))
}

test "a second tap doesn't let in or turn away the next person" with test_tabs {
  button = each("Let cy@example.com in as a member", "Turn cy@example.com away")
  play(() => {
    club = new_club()
    for name in ["cy", "di", "ed"] { _ = joined(name) }
    tab = on_phone(club.sue, "/people")
    tap_twice(tab, button)
    expect waiting(club).filter(name => name != "cy") == ["di", "ed"]
  })
}

test "a second tap doesn't withdraw the next print" with test_tabs {
  play(() => {
    club = new_club()
    march = club.plan(3, club.jo)
    club.ann.enter(march, ["Heron", "Owl", "Wren"])
    tab = on_phone(club.ann, "/meetings/{march}")
    tap_twice(tab, "Withdraw Heron")
    expect entered(club.ann, march).filter(title => title != "Heron") == ["Owl", "Wren"]
  })
}

test "a second tap doesn't give the next print its second try" with test_tabs {
  play(() => {
    club = new_club()
    _ = club.hold(3, club.jo, club.ann, [
      ("Heron", :nothing), ("Owl", :nothing), ("Wren", :nothing),
    ])
    april = club.plan(4, club.kit)

    // The row of entries has room for one more, so that only the second tries move.
    club.ann.enter(april, ["Barn"])
    tab = on_phone(club.ann, "/meetings/{april}")
    tap_twice(tab, "Try Heron again")
    expect entered(club.ann, april).filter(title => title != "Heron") == ["Barn"]
  })
}
