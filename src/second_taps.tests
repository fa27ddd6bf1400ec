// On a phone, a control is tapped and then the same spot is, whatever is there by then.
import test_tabs { BoundingBox, BrowserTab, css }
import server/scenarios { wait }
import ./account { joined }
import ./club { Club, in_2027, new_club, secretary, Someone, someone }
import ./entries
import ./guests
import ./judging
import ./main { play }
import ./people { id_of }
import ./planning { Plan }

with scenarios

fn on_phone(person: Someone, address: Str, height: Int = 800) -> BrowserTab {
  tab = person.client.open_tab(address)
  tab.resize(390, height)
  tab
}

// Stet itself drops a second tap that comes within half a second.
fn tap_twice_at(tab: BrowserTab, spot: BoundingBox, gap: Duration = 600ms) {
  (x, y) = (spot.x + spot.width / 2.0, spot.y + spot.height / 2.0)
  for _ in 0..2 {
    top = if tab.is_visible(css("dialog")) { css("dialog") } else { css("html") }
    corner = tab.bounding_box(top)
    tab.finger_down(top, x - corner.x, y - corner.y)
    tab.finger_up()
    wait(gap)
  }

  wait(2s)
}

fn tap_twice(tab: BrowserTab, target: Str, gap: Duration = 600ms) {
  tab.hover(target)  // This brings it into view.
  tap_twice_at(tab, tab.bounding_box(target), gap: gap)
}

fn waiting(club: Club) -> List<Text> {
  everyone = club.sue.send(Server.people.list())
  everyone.filter(it => it.role is :waiting and not it.is_disabled).map(it => it.name).sorted()
}

fn entered(member: Someone, meeting_id: Str) -> List<Text> {
  member.send(Server.entries.mine(meeting_id)).entered.map(it => Text(it.title))
}

test "a second tap doesn't let in or turn away the next person" with test_tabs {
  button = each("Let cy@example.com in as a member", "Turn cy@example.com away")
  play(() => {
    club = new_club()
    for name in ["cy", "di", "ed"] { _ = joined(name) }
    tab = on_phone(club.sue, "/people")
    tap_twice(tab, button)
    expect waiting(club).filter(name => name != "cy") == ["di", "ed"]
  })
}

test "the secretary is asked about each person by name, and can go on to let in all three"
    with test_tabs {
  play(() => {
    club = new_club()
    for name in ["cy", "di", "ed"] { _ = joined(name) }
    tab = on_phone(club.sue, "/people")
    tab.tap("Turn cy@example.com away")
    expect tab.texts(css("dialog :is(h2, p)")) == ["Turn cy away?", "cy@example.com"]
    tab.tap("Cancel")
    for name in ["cy", "di", "ed"] {
      expect waiting(club).first() == name
      tab.tap("Let {name}@example.com in as a member")
      expect tab.texts(css("dialog :is(h2, p)"))
        == ["Let {name} in as a member?", "{name}@example.com"]
      tap_twice(tab, "Let them in")
      tab.press("escape")
    }

    expect club.sue.send(Server.people.list()).count(it => it.role is :member) == 5
  })
}

test "a question about a newcomer goes if another secretary has dealt with them" with test_tabs {
  button = each("Let cy@example.com in as a member", "Turn cy@example.com away")
  play(() => {
    (club, dee) = (new_club(), someone("Dee", :secretary))
    for name in ["cy", "di"] { _ = joined(name) }
    tab = club.sue.client.open_tab("/people")
    tab.click(button)
    expect tab.is_visible(css("dialog"))
    dee.send(Server.people.set_role(id_of(dee.client, "cy"), :judge))
    wait(10s)
    expect not tab.is_visible(css("dialog"))
  })
}

test "a second tap doesn't withdraw the next invitation" with test_tabs {
  play(() => {
    sue = secretary()
    for name in ["cy", "di", "ed"] {
      sue.send(Server.people.invite(name, "{name}@example.com", :member))
    }

    tab = on_phone(sue, "/people")
    tab.tap("Change cy@example.com")
    tap_twice(tab, "Withdraw the invitation")
    expect sue.send(Server.people.list()).filter(it => it.is_invited).map(it => it.name).sorted()
      == ["di", "ed"]
  })
}

test "a second tap doesn't withdraw the next print" with test_tabs {
  play(() => {
    club = new_club()
    march = club.plan(3, club.jo)
    club.ann.enter(march, ["Heron", "Owl", "Wren"])
    tab = on_phone(club.ann, "/meetings/{march}")
    tap_twice(tab, "Withdraw Heron")
    expect entered(club.ann, march).filter(title => title != "Heron") == ["Owl", "Wren"]
  })
}

test "a second tap doesn't give the next print its second try" with test_tabs {
  play(() => {
    club = new_club()
    _ = club.hold(3, club.jo, club.ann, [
      ("Heron", :nothing), ("Owl", :nothing), ("Wren", :nothing),
    ])
    april = club.plan(4, club.kit)

    // The row of entries has room for one more, so that only the second tries move.
    club.ann.enter(april, ["Barn"])
    tab = on_phone(club.ann, "/meetings/{april}")
    tap_twice(tab, "Try Heron again")
    expect entered(club.ann, april).filter(title => title != "Heron") == ["Barn"]
  })
}

test "a question about a second try goes if another meeting becomes the next" with test_tabs {
  play(() => {
    club = new_club()
    _ = club.hold(3, club.jo, club.ann, [("Heron", :nothing)])
    (april, _) = (club.plan(4, club.kit), club.plan(5, club.kit))
    tab = club.ann.client.open_tab("/")
    tab.click("Try Heron again")
    expect tab.is_visible(css("dialog"))
    club.sue.send(Server.planning.cancel(club.seen(april)))
    wait(10s)
    expect tab.has_text(css("#next h2"), "May meeting") and not tab.is_visible(css("dialog"))
  })
}

// ## Any list

// Every list has three rows or more, and only its first has a name that begins with A. Returns the
// meeting that's being judged, and the one that's taking entries.
fn fill_lists(club: Club) -> (Text, Text) {
  for name in ["abe", "di", "ed"] { _ = joined(name) }
  _ = (club.add_guest("Al"), club.add_guest("Max"), club.add_guest("Pat"))
  _ = club.hold(3, club.jo, club.ann, [("Ash", :nothing), ("Elm", :nothing), ("Oak", :nothing)])
  april = club.plan(4, club.kit)
  may = club.sue.send(Server.planning.schedule(Plan { date: in_2027(5), prints_each: 10 }))
  club.bo.enter(april, ["Arch", "Barn", "Pier"])
  club.ann.enter(may, ["Auk", "Owl", "Wren"])
  club.start(april)
  club.kit.mark_all(april, [("Arch", :gold), ("Barn", :gold)])
  (april, may)
}

fn other_rows(club: Club, april: Str, may: Str) -> List<Text> {
  rows = club.sue.send(Server.people.list()).map(it => "{it.name} {it.role.name} {it.is_disabled}")
    + club.sue.send(Server.guests.list()).map(it => Text(it.name))
    + club.kit.send(Server.judging.wall(april)).map(it => "{it.title} {it.mark?.name else ""}")
    + entered(club.ann, may)
  rows.filter(row => not row.lower_ascii().starts_with("a"))
}

type Screen = people | entries | judging

const most_buttons = 6

// The buttons are found on the page, so that one that's added later is tried too.
test "two taps on any button of a list's first row, or on its answer, change no other row"
    with test_tabs {
  set_time_limit(5m)
  (screen, index) = (each(Screen.all), each(0..most_buttons))
  play(() => {
    club = new_club()
    (april, may) = fill_lists(club)
    before = other_rows(club, april, may)
    tab = match screen {
      :people => on_phone(club.sue, "/people", height: 2000)
      :entries => on_phone(club.ann, "/meetings/{may}", height: 2000)
      :judging => on_phone(club.kit, "/meetings/{april}", height: 2000)
    }

    buttons = tab.bounding_boxes(css("main li:first-child button"))
    expect 1 <= buttons.size <= most_buttons
    tap_twice_at(tab, buttons.get(index) else return)
    answer = css("footer button:last-child")
    if tab.is_visible(answer) { tap_twice(tab, answer) }
    expect other_rows(club, april, may) == before
  })
}

// ## The marks

test "a second tap marks no other print as a remark's form closes, however tall that was"
    with test_tabs {
  set_time_limit(5m)
  button = each("Save", "Cancel")
  play(() => {
    club = new_club()
    (april, _) = fill_lists(club)
    tab = on_phone(club.kit, "/meetings/{april}", height: 2000)
    for lines in 2..=14 by 2 {
      tab.click("Remark on number 1")
      tab.type("For the maker's eyes only", "!\n".repeat(lines))
      tap_twice(tab, button, gap: 900ms)
      expect club.kit.marks(april) == [:gold, :gold, none]
    }
  })
}

test "after a remark, its own print can be marked at once, and the others a second later"
    with test_tabs {
  play(() => {
    club = new_club()
    (april, _) = fill_lists(club)
    tab = club.kit.client.open_tab("/meetings/{april}")
    for button in ["Remark on number 1", "Cancel", "Silver: number 1"] { tab.click(button) }
    wait(1s)
    tab.click("Silver: number 3")
    expect club.kit.marks(april) == [:silver, :gold, :silver]
  })
}

test "a second tap changes no mark as the question about the rest closes, wherever that was"
    with test_tabs {
  set_time_limit(5m)
  play(() => {
    club = new_club()
    (april, _) = fill_lists(club)
    tab = on_phone(club.kit, "/meetings/{april}")
    for height in 600..=1000 by 50 {
      tab.resize(390, height)
      tab.click("No award for the rest")
      tap_twice(tab, "Give no award", gap: 900ms)
      expect club.kit.marks(april) == [:gold, :gold, :nothing]
      tab.reload()
      tab.click("Take back the mark: number 3")
    }
  })
}

test "the count of prints that are left moves no mark's button, on a screen of any width"
    with test_tabs {
  set_time_limit(5m)
  is_on_paper = each(false, true)
  play(() => {
    club = new_club()
    march = club.plan(3, club.jo)
    club.ann.enter(march, ["Heron", "Owl"])
    if is_on_paper { club.sue.start_on_paper(march) } else { club.start(march) }
    tab = on_phone(if is_on_paper { club.sue } else { club.jo }, "/meetings/{march}")
    for width in 320..=620 by 10 {
      tab.resize(width, 2000)
      first = tab.bounding_box("Gold: number 1")
      for button in ["Gold", "Take back the mark"] {
        for number in 1..=2 {
          tab.click("{button}: number {number}")
          expect tab.bounding_box("Gold: number 1") == first
        }
      }
    }
  })
}
