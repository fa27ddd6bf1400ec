// An earlier build told some titles apart that now count as one. No change can save such prints
// today, so these scenes write them to the disk before the server starts.
import test_tabs { css }
import server/members
import server/saved_state
import server/scenarios
import server/store
import ../share/awards { Award }
import ../share/ladder { Ladder }
import ./careers
import ./club { in_2027, secretary, someone }
import ./entries
import ./main { play_on_saved }
import ./prints { Print, Title }
import ./promotion { Showing }
import ./results
import ./roles { Role }
import ./state { Career, Meeting, UserName }

with scenarios

// The saved data, without its rules.
type OldState {
  ladder: Ladder = ladder.usual(),
  names: store.Table<Text, UserName> = store.Table(),
  meetings: store.Table<Text, Meeting> = store.Table(),
  careers: store.Table<Text, Career> = store.Table(),
  prints: store.Table<Text, Print> = store.Table(),
}

OldState is store.Tables

OldState is saved_state.Stored {
  keeps_members = true
  keeps_jobs = true

  fn rules(_before: OldState, _after: OldState, edit _tx: saved_state.Tx) {}
}

// Saves a club whose secretary has these prints. March has closed, and April is taking entries.
fn save(own: [Print]) {
  database = saved_state.Database<OldState>.new()
  with saved_state.Store = database.open(state.store_options) {
    rank = Role.secretary.rank()
    members.add_admin_from_env_with(
      "ADMIN_EMAIL",
      "ADMIN_PASSWORD",
      database,
      rank,
      (draft, ann) => {
        edit db = draft.state
        db.names.insert(ann.id, "Ann")
        april = Meeting { date: in_2027(4), theme: "", judge_id: "jo", prints_each: 20 }
        db.meetings.insert("april", april)
        db.meetings.insert("march", Meeting { ..april, date: in_2027(3, 1), stage: :closed })
        for i, print in own {
          db.prints.insert("print {i}", Print { ..print, maker_id: ann.id })
        }
      },
    )

    database.close()
  }
}

fn shown(title: Title, award: Award) -> Print {
  Print {
    maker_id: "",
    title,
    showings: [Showing { meeting_id: "march", judge_id: "jo", grade: 0, award }],
  }
}

test "a print has no try left once another with its title has been shown" with test_tabs {
  own = [
    shown("Winter's End", :nothing),
    shown("Fog", :nothing),
    shown("Winter’s End", each(Award.gold, Award.nothing)),
  ]
  play_on_saved(
    () => save(own),
    () => {
      (ann, bo) = (secretary(), someone("Bo"))
      expect ann.client.open_tab("/").texts(css("#second-tries cite")) == ["Fog"]
      for reader in [copy ann, copy bo] {
        tab = reader.client.open_tab("/members/{ann.id}")
        tab.click("Print")
        expect tab.texts(css("td cite"))[0] == "Fog"
        expect tab.texts(css(".future")) == ["Has one try left", "Retired", "Retired"]
      }

      expect bo.send(Server.results.of_meeting("march")).placings.size == 3
    },
  )
}
