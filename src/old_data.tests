// The saved data of a release that had no guests, no judging on paper and no corrections.
import test_tabs { css }
import server/members
import server/password_reset
import server/saved_state
import server/scenarios
import ./club { Club, in_2027, new_club }
import ./main { play_on_saved }
import ./meetings
import ./old_titles { OldPrint, OldState }
import ./prints { Entry }
import ./promotion { Showing }
import ./roles { Role }
import ./standings
import ./state { Meeting }

with scenarios

// Ann won a gold from Jo in February. In March, Jo has marked her Fog and not her Pier. The two are
// saved as invited, so that a scene's invitations give them these same accounts.
fn save() {
  database = saved_state.Database<OldState>.new()
  with saved_state.Store = database.open(state.store_options) {
    rank = Role.secretary.rank()
    members.add_admin_from_env_with(
      "ADMIN_EMAIL",
      "ADMIN_PASSWORD",
      database,
      rank,
      (draft, sue) => {
        by_app = members.allowed_by_app()
        ann = password_reset.invite(edit draft.tx, "ann@example.com", by_app, database).id
        jo = password_reset.invite(edit draft.tx, "jo@example.com", by_app, database).id
        edit db = draft.state
        db.names.insert(sue.id, "Sue")
        march = Meeting {
          date: in_2027(3, 1),
          theme: "",
          judge_id: jo,
          prints_each: 3,
          stage: :judging,
        }

        db.meetings.insert("february", Meeting { ..march, date: in_2027(2), stage: :closed })
        db.meetings.insert("march", march)
        gold = Showing { meeting_id: "february", judge_id: jo, grade: 0, award: :gold }
        db.prints.insert("owl", OldPrint { maker_id: ann, title: "Owl", showings: [gold] })
        marked = Entry { meeting_id: "march", mark: :silver, remark: "Moody." }
        db.prints.insert("fog", OldPrint { maker_id: ann, title: "Fog", entry: marked })
        db.prints.insert("pier", OldPrint {
          maker_id: ann,
          title: "Pier",
          entry: Entry { meeting_id: "march" },
        })
      },
    )

    database.close()
  }
}

test "a half-marked meeting is finished on screen, and closes with no check" with test_tabs {
  play_on_saved(
    () => save(),
    () => {
      club = new_club()
      expect club.ann.placings("february") == ["Owl, Ann, gold"]
      expect club.ann.score() == ("Novice", 2, ["Jo"])

      tab = club.jo.client.open_tab("/meetings/march")
      expect tab.texts(css(".remark")) == ["Moody."] and club.jo.marks("march") == [:silver, none]
      tab.click("Gold: number 2")
      club.close("march")
      expect club.ann.placings("march") == ["Pier, Ann, gold", "Fog, Ann, silver: Moody."]
      expect club.sue.send(Server.meetings.list()).all(it => it.copying is none)
    },
  )
}

test "a title that was saved then is corrected, and the results and standings stay the same" {
  play_on_saved(
    () => save(),
    () => {
      club = new_club()
      standings = club.bo.send(Server.standings.everyone())
      expect club.ann.placings("february") == ["Owl, Ann, gold"]
      expect club.ann.try_correct("Owl", "Barn Owl") == ""
      expect club.ann.placings("february") == ["Barn Owl, Ann, gold"]
      expect club.bo.send(Server.standings.everyone()) == standings
      expect club.ann.send(Server.standings.mine()).points == 2
      expect club.ann.try_correct("Fog", "Mist").contains("being judged")
    },
  )
}
