import server/scenarios { anonymous }
import ./account { joined }
import ./main { play }
import ./people { invited }

test "only those who have been let in see the calendar" with scenarios {
  play(() => {
    expect invited("ann").0.send(Server.meetings.list()).is_empty()
    expect joined("mal").send(Server.meetings.list()) fails e
      and e.message == "The secretary hasn't let you in yet."
    expect anonymous().send(Server.meetings.list()) fails e and e.kind is :signed_out
  })
}
