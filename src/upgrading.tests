// The server opens data that was saved before there was judging on paper, or correcting of titles.
import test_tabs { css }
import server/saved_state { Tx }
import server/scenarios
import ./club { in_2027, new_club }
import ./earlier_data { EarlierPrint, EarlierState, invite, play_on_saved }
import ./meetings
import ./prints { Entry }
import ./promotion { Showing }
import ./standings
import ./state { Meeting }

with scenarios

// Ann won a gold from Jo in February. In March, Jo has marked her Fog and not her Pier.
fn half_marked_march(edit db: EarlierState, edit tx: Tx, sue: Str) {
  ann = invite(edit tx, "ann@example.com")
  jo = invite(edit tx, "jo@example.com")
  db.names.insert(sue, "Sue")
  march = Meeting { date: in_2027(3, 1), theme: "", judge_id: jo, prints_each: 3, stage: :judging }
  db.meetings.insert("february", Meeting { ..march, date: in_2027(2), stage: :closed })
  db.meetings.insert("march", march)
  gold = Showing { meeting_id: "february", judge_id: jo, grade: 0, award: :gold }
  db.prints.insert("owl", EarlierPrint { maker_id: ann, title: "Owl", showings: [gold] })
  marked = Entry { meeting_id: "march", mark: :silver, remark: "Moody." }
  db.prints.insert("fog", EarlierPrint { maker_id: ann, title: "Fog", entry: marked })
  unmarked = Entry { meeting_id: "march" }
  db.prints.insert("pier", EarlierPrint { maker_id: ann, title: "Pier", entry: unmarked })
}

test "a half-marked meeting is finished on screen, and closes with no check" with test_tabs {
  play_on_saved(half_marked_march, () => {
    club = new_club()
    expect club.ann.placings("february") == ["Owl, Ann, gold"]
    expect club.ann.score() == ("Novice", 2, ["Jo"])

    tab = club.jo.client.open_tab("/meetings/march")
    expect tab.texts(css(".remark")) == ["Moody."] and club.jo.marks("march") == [:silver, none]
    tab.click("Gold: number 2")
    club.close("march")
    expect club.ann.placings("march") == ["Pier, Ann, gold", "Fog, Ann, silver: Moody."]
    expect club.sue.send(Server.meetings.list()).all(it => it.copying is none)
  })
}

test "a title that was saved then is corrected, and the results and standings stay the same" {
  play_on_saved(half_marked_march, () => {
    club = new_club()
    standings = club.bo.send(Server.standings.everyone())
    expect club.ann.placings("february") == ["Owl, Ann, gold"]
    expect club.ann.try_correct("Owl", "Barn Owl") == ""
    expect club.ann.placings("february") == ["Barn Owl, Ann, gold"]
    expect club.bo.send(Server.standings.everyone()) == standings
    expect club.ann.send(Server.standings.mine()).points == 2
    expect club.ann.try_correct("Fog", "Mist").contains("being judged")
  })
}
