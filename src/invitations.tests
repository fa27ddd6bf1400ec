// Inviting an address that has been invited already.
import test_tabs { css }
import server/scenarios { anonymous, checkpoint, Checkpoint, wait }
import ./account { mailed_code, signed_in }
import ./club { in_2027, secretary, Someone }
import ./main { play }
import ./meetings
import ./people { id_of }
import ./planning { Plan }
import ./reset

with scenarios

fn has_mailed_lee(since: Checkpoint) -> Bool {
  wait(1m)
  not since.outgoing_calls("MAIL lee@example.com").is_empty()
}

test "a judge who is invited again stays a judge, and is still booked" with test_tabs {
  wants_a_new_link = each(true, false)
  play(() => {
    (sue, start) = (secretary(), checkpoint())
    sue.send(Server.people.invite("Lee", "lee@example.com", :judge))
    var code = mailed_code("lee", start)
    may = sue.send(Server.planning.schedule(Plan {
      date: in_2027(5),
      judge_id: id_of(sue.client, "lee"),
    }))

    (tab, since) = (sue.client.open_tab("/people"), checkpoint())
    tab.click("Invite someone")
    tab.type("Their name", "Lee")
    tab.type("Their email", "lee@example.com")
    tab.click("Invite")
    expect sue.send(Server.planning.judges()).map(it => it.name) == ["Lee"]
    expect tab.has_text(css("dialog"), "Lee is invited as a judge.") and not has_mailed_lee(since)
    if wants_a_new_link {
      tab.type("Their role", "judge")
      tab.click("Invite")
      code = mailed_code("lee", since)
    }

    anonymous().send(Server.reset.set_password(code, "a-password"))
    booked = signed_in("lee").send(Server.meetings.list())
    expect booked.map(it => (it.heading.id, it.part)) == [(may, some(:judge_on_screen))]
  })
}
