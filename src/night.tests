import calls { Edit }
import test_tabs { BrowserTab, css }
import server/scenarios { wait }
import ./account { joined }
import ./club { Club, in_2027, new_club, secretary }
import ./entries
import ./judging
import ./main { play }
import ./planning { Plan }

with scenarios

fn reminders(tab: BrowserTab) -> List<Text> {
  tab.reload()
  tab.texts(css(".tasks p"))
}

test "a new club's secretary is told how to begin" with test_tabs {
  play(() => {
    _ = joined("ann")
    expect reminders(secretary().client.open_tab("/"))
      == ["1 person is waiting to join.", "The club has no judges yet.", "No meeting is planned."]
  })
}

test "the secretary is reminded of what the next meeting needs" with test_tabs {
  play(() => {
    club = new_club()
    (tab, was) = (club.sue.client.open_tab("/"), Plan { date: in_2027(3, 1) })
    id = club.sue.send(Server.planning.schedule(was))
    expect reminders(tab) == ["The meeting on Mar 1 has no judge."]
    _ = club.sue.send(Server.planning.change(id, calls.Edit.of(was, Plan {
      ..was,
      judge_id: club.jo.id,
    })))

    club.ann.enter(id, ["Owl"])
    expect reminders(tab).is_empty()

    tab.close()
    wait(16h)
    next_day = club.sue.client.open_tab("/")
    expect reminders(next_day) == ["The meeting on Mar 1 hasn't been judged."]
    club.start(id)
    expect reminders(next_day).is_empty()
    club.jo.mark(id, "Owl", :gold)
    expect reminders(next_day) == ["Every print at the meeting on Mar 1 has a mark."]
    expect reminders(club.ann.client.open_tab("/")).is_empty()
  })
}

// Everything that the judge or the secretary can ask for during the judging.
type Request = mark | mark_the_rest | remark | reopen | close

// Sends each of those as it would be made now, but only after `meanwhile`. Returns the refusal.
fn ask_after(club: Club, meeting_id: Str, request: Request, meanwhile: fn()) -> Text {
  (place, seen) = (club.jo.place_of(meeting_id, "Fog"), club.seen(meeting_id))
  unmarked = club.jo.unmarked(meeting_id)
  meanwhile()
  match request {
    :mark => club.jo.refusal(Server.judging.mark(place, :gold))
    :mark_the_rest => club.jo.refusal(Server.judging.mark_the_rest(unmarked))
    :remark => club.jo.refusal(Server.judging.remark(place, Edit.of("", "Sharp.")))
    :reopen => club.sue.refusal(Server.night.reopen(seen))
    :close => club.sue.refusal(Server.night.close(seen))
  }
}

// What may happen while the entries are open again.
type Interlude = same_title_entered | later_title_entered | theme_changed | false_start
type Interludes = List<Interlude> where it.size <= 3

fn act_out(club: Club, meeting_id: Str, interlude: Interlude) {
  match interlude {
    :same_title_entered => _ = club.bo.refusal(Server.entries.enter(meeting_id, "Fog"))
    :later_title_entered => _ = club.bo.refusal(Server.entries.enter(meeting_id, "Owl"))
    :theme_changed => for theme in ["Water", ""] {
      was = club.sue.send(Server.planning.plan(meeting_id))
      _ = club.sue.send(Server.planning.change(meeting_id, Edit.of(was, Plan { ..was, theme })))
    }
    :false_start => {
      club.start(meeting_id)
      club.reopen(meeting_id)
    }
  }
}

test "a request works in the judging that it was made in, and in no later one" (
  request: Request,
  interludes: Interludes,
) {
  set_time_limit(5m)
  play(() => {
    club = new_club()
    march = club.march_under_way(["Fog"])
    late = ask_after(club, march, request, () => {
      club.reopen(march)
      for interlude in interludes { act_out(club, march, interlude) }
      club.start(march)
      for print in club.jo.send(Server.judging.wall(march)) {
        place = judging.Place {
          meeting_id: march,
          round: print.round,
          number: print.number,
          title: print.title,
        }

        club.jo.send(Server.judging.mark(place, :silver))
      }
    })

    expect late != ""
    expect club.jo.send(Server.judging.wall(march))
      .all(it => it.mark == :silver and it.remark == "")
    expect ask_after(club, march, request, () => {}) == ""
  })
}

test "a press for the rest doesn't reach a later judging, though the same prints have no mark" {
  play(() => {
    club = new_club()
    march = club.march_under_way(["Fog"])
    late = ask_after(club, march, :mark_the_rest, () => {
      club.reopen(march)
      club.start(march)
    })

    expect late != "" and club.jo.marks(march) == [none]
  })
}
