import test_tabs { css }
import server/scenarios { anonymous }
import ./account { joined }
import ./club { new_club }
import ./main { play }
import ./people { invited }

test "only those who have been let in see the calendar" with scenarios {
  play(() => {
    expect invited("ann").0.send(Server.meetings.list()).is_empty()
    expect joined("mal").send(Server.meetings.list()) fails e
      and e.message == "The secretary hasn't let you in yet."
    expect anonymous().send(Server.meetings.list()) fails e and e.kind is :signed_out
  })
}

test "a member sees every meeting in date order, and a judge only their own"
    with scenarios, test_tabs {
  play(() => {
    club = new_club()
    (may, _) = (club.plan(5, club.jo), club.plan(4, club.kit))
    tab = club.ann.client.open_tab("/meetings")
    expect tab.texts(css("#coming small"))
      == ["Apr 10, 2027 · Judge: Kit · 0 prints", "May 10, 2027 · Judge: Jo · 0 prints"]
    expect not tab.is_visible("Plan a meeting")

    expect club.jo.send(Server.meetings.list()).map(it => it.heading.id) == [may]
    expect club.kit.send(Server.meetings.one(may)) fails e and e.kind is :not_found
  })
}
