import test_tabs { css }
import server/scenarios { wait }
import ./club { in_2027, new_club }
import ./main { play }
import ./people

with scenarios

test "the secretary plans a meeting, books its judge, and cancels it" with test_tabs {
  play(() => {
    club = new_club()
    tab = club.sue.client.open_tab("/meetings")
    expect tab.is_visible("No meetings are planned yet.")
    tab.click("Plan a meeting")
    tab.type("Date", "2027-02-28")
    tab.click("Add to the calendar")
    expect tab.is_visible("That date has already passed.")
    tab.type("Date", "2027-03-10")
    tab.click("Add to the calendar")
    expect tab.texts(css("hgroup > *"))
      == ["March meeting", "Wednesday, March 10, 2027 · No judge yet"]

    tab.click("Edit")
    expect tab.texts(css("option")) == ["Not booked yet", "Jo", "Kit"]
    tab.type("Theme (optional)", "Water")
    tab.type("Judge", "Kit")
    tab.click("Save")
    expect tab.texts(css("hgroup > *")) == ["Water", "Wednesday, March 10, 2027 · Judge: Kit"]

    tab.click("Cancel meeting")
    tab.click("Cancel it")
    expect tab.address() == "/meetings" and tab.is_visible("No meetings are planned yet.")
  })
}

test "a meeting has a theme of up to 60 characters, and takes up to 20 prints a member"
    with test_tabs {
  play(() => {
    club = new_club()
    tab = club.sue.client.open_tab("/meetings")
    tab.click("Plan a meeting")
    tab.type("Date", "2027-03-10")
    for (letters, prints_each, refusal) in [
      (61, 20, "Keep the theme to 60 characters."),
      (60, 21, "Choose a number from 1 to 20."),
    ] {
      tab.type("Theme (optional)", "é".repeat(letters))
      tab.type("Prints per member", "{prints_each}")
      tab.click("Add to the calendar")
      expect tab.is_visible(refusal) and club.sue.send(Server.meetings.list()).is_empty()
    }

    tab.type("Prints per member", "20")
    tab.click("Add to the calendar")
    expect club.sue.send(Server.meetings.list()).map(it => (it.heading.theme, it.prints_each))
      == [("é".repeat(60), 20)]
  })
}

test "a date has one meeting, and today is allowed" {
  play(() => {
    club = new_club()
    tonight = Server.planning.schedule(Plan { date: in_2027(3, 1) })
    expect club.sue.refusal(tonight) == ""
    expect club.sue.refusal(tonight) == "There's already a meeting on that date."
  })
}

test "only a judge who is still with the club can be booked" {
  play(() => {
    club = new_club()
    club.sue.send(Server.people.set_disabled(club.kit.id, true))
    for id in [club.ann.id, club.sue.id, club.kit.id, "nobody"] {
      expect club.sue.refusal(Server.planning.schedule(Plan { date: in_2027(4), judge_id: id }))
        == "That person isn't one of the club's judges."
    }

    expect club.sue.send(Server.planning.judges()).map(judge => judge.name) == ["Jo"]
  })
}

test "a meeting whose date has passed can still be given a judge, or be moved" {
  play(() => {
    club = new_club()
    was = Plan { date: in_2027(3, 1) }
    id = club.sue.send(Server.planning.schedule(was))
    wait(16h)
    expect club.seen(id).value.status is :overdue
    booked =
      club.sue.send(Server.planning.change(id, Edit.of(was, Plan { ..was, judge_id: club.jo.id })))
    _ = club.sue.send(Server.planning.change(id, Edit.of(booked, Plan {
      ..booked,
      date: in_2027(3),
    })))

    expect club.seen(id).value.status is :open
  })
}

test "a screen that's out of date neither overwrites a meeting nor cancels it" {
  play(() => {
    club = new_club()
    id = club.plan(3, club.jo)
    (seen, was) = (club.seen(id), club.sue.send(Server.planning.plan(id)))
    _ = club.sue.send(Server.planning.change(id, Edit.of(was, Plan { ..was, date: in_2027(4) })))
    stale = Server.planning.change(id, Edit.of(was, Plan { ..was, date: in_2027(5) }))
    expect club.sue.send(stale) fails e and e.code == "changed_elsewhere"
    expect club.sue.send(Server.planning.cancel(seen)) fails e and e.code == "changed_elsewhere"
  })
}

test "a meeting that was judged under a mistyped year doesn't block the calendar" {
  play(() => {
    club = new_club()
    mistyped = club.plan_on(Date.of(2072, 3, 1) else never, club.jo)
    club.ann.enter(mistyped, ["Owl"])
    club.judge(mistyped, club.jo, [("Owl", :gold)])
    april = club.hold(4, club.kit, club.ann, [("Fox", :gold)])
    expect club.seen(april).value.status is :closed
  })
}
