import test_tabs { BrowserTab, css }
import server/scenarios { wait }
import ./account { joined }
import ./club { in_2027, new_club, secretary }
import ./main { play }
import ./planning { Plan }

with scenarios

fn reminders(tab: BrowserTab) -> List<Text> {
  tab.reload()
  tab.texts(css(".tasks p"))
}

test "a new club's secretary is told how to begin" with test_tabs {
  play(() => {
    _ = joined("ann")
    expect reminders(secretary().client.open_tab("/"))
      == ["1 person is waiting to join.", "The club has no judges yet.", "No meeting is planned."]
  })
}

test "the secretary is reminded of what the next meeting needs" with test_tabs {
  play(() => {
    club = new_club()
    (tab, was) = (club.sue.client.open_tab("/"), Plan { date: in_2027(3, 1) })
    id = club.sue.send(Server.planning.schedule(was))
    expect reminders(tab) == ["The meeting on Mar 1 has no judge."]
    _ = club.sue.send(Server.planning.change(id, calls.Edit.of(was, Plan {
      ..was,
      judge_id: club.jo.id,
    })))

    club.ann.enter(id, ["Owl"])
    expect reminders(tab).is_empty()

    tab.close()
    wait(16h)
    next_day = club.sue.client.open_tab("/")
    expect reminders(next_day) == ["The meeting on Mar 1 hasn't been judged."]
    club.start(id)
    expect reminders(next_day).is_empty()
    club.jo.mark(id, "Owl", :gold)
    expect reminders(next_day) == ["Every print at the meeting on Mar 1 has a mark."]
    expect reminders(club.ann.client.open_tab("/")).is_empty()
  })
}
