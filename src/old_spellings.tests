// The saved data of a release that told apart more styles of quotes, in titles and in guests'
// names.
import test_tabs { css }
import server/members
import server/saved_state
import server/scenarios
import server/store
import ../share/awards { Award }
import ./club { in_2027, secretary }
import ./entries
import ./guests
import ./main { play_on_saved }
import ./planning { Plan }
import ./prints { Print, Title }
import ./promotion { Showing }
import ./results
import ./roles { Role }
import ./state { Meeting, UserName }

with scenarios

// The tables that it uses, without their rules.
data Saved {
  names: store.Table<Text, UserName> = store.Table(),
  guests: store.Table<Text, UserName> = store.Table(),
  meetings: store.Table<Text, Meeting> = store.Table(),
  prints: store.Table<Text, Print> = store.Table(),
}

Saved is store.Tables

Saved is saved_state.Stored {
  keeps_members = true
  keeps_jobs = true

  fn rules(_before: Saved, _after: Saved, edit _tx: saved_state.Tx) {}
}

fn Saved.hold(edit self, month: Int, guest: UserName, maker_id: Str, shown: [(Title, Award)]) {
  (meeting_id, judge_id) = ("meeting {month}", "guest {month}")
  @guests.insert(judge_id, guest)
  meeting = Meeting { date: in_2027(month), theme: "", judge_id, prints_each: 10, stage: :closed }
  @meetings.insert(meeting_id, meeting)
  for (title, award) in shown {
    showing = Showing { meeting_id, judge_id, grade: 0, award }
    @prints.insert(title, Print { maker_id, title, showings: [showing] })
  }
}

// Ann is the secretary.
fn save() {
  database = saved_state.Database<Saved>.new()
  with saved_state.Store = database.open(state.store_options) {
    rank = Role.secretary.rank()
    members.add_admin_from_env_with(
      "ADMIN_EMAIL",
      "ADMIN_PASSWORD",
      database,
      rank,
      (draft, ann) => {
        edit db = draft.state
        db.names.insert(ann.id, "Ann")
        db.hold(1, "Pat O'Neil", ann.id, [("The \"Ark\"", :nothing), ("Owl", :gold)])
        db.hold(2, "Pat O´Neil", ann.id, [
          ("The «Ark»", :nothing),
          ("Fox", :silver),
          ("\u{2800}", :nothing),
        ])
      },
    )

    database.close()
  }
}

test "saved prints that now count as one, or as blank, keep their results and retire"
    with test_tabs {
  play_on_saved(
    () => save(),
    () => {
      ann = secretary()
      expect ann.send(Server.results.of_meeting("meeting 1")).placings
          .map(it => (it.title, it.award))
        == [("Owl", :gold), ("The \"Ark\"", :nothing)]
      expect ann.send(Server.results.of_meeting("meeting 2")).placings.map(it => it.title).sorted()
        == ["Fox", "The «Ark»", "\u{2800}"]
      expect ann.client.open_tab("/members/{ann.id}").texts(css(".future"))
        == List.filled(5, Text("Retired"))

      march = ann.send(Server.planning.schedule(Plan { date: in_2027(3) }))
      expect ann.send(Server.entries.mine(march)).second_tries.is_empty()
      titles: List<Title> = ["The \"Ark\"", "The «Ark»"]
      for title in titles {
        expect ann.refusal(Server.entries.enter(march, title)).contains("has had its two tries")
      }

      expect ann.try_correct("\u{2800}", "Fog") == ""
      expect ann.send(Server.entries.mine(march)).second_tries.map(it => it.title) == ["Fog"]
    },
  )
}

test "saved guests whose names now count as one are still two judges, and either can be booked" {
  play_on_saved(
    () => save(),
    () => {
      ann = secretary()
      both: List<Text> = ["Pat O'Neil", "Pat O´Neil"]
      expect ann.score() == ("Novice", 3, both)
      listed = ann.send(Server.guests.list())
      expect listed.map(guest => Text(guest.name)).sorted() == both
      for i, guest in listed {
        expect ann.refusal(Server.planning.schedule(Plan {
          date: in_2027(3 + i),
          judge_id: guest.id,
        })) == ""
      }
    },
  )
}
