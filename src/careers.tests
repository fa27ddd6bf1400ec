import calls
import test_tabs { css }
import server/scenarios { becomes_true }
import ./club { in_2027, new_club }
import ./main { play }
import ./results

with scenarios

test "a member's page lists each showing, and which of them still count" with test_tabs {
  play(() => {
    var club = new_club()
    _ = club.hold(3, club.jo, club.ann, [("Fog", :nothing), ("Owl", :gold), ("Fox", :gold)])
    club.skip_to(in_2027(4))
    _ = club.hold(4, club.kit, club.ann, [("Fog", :gold)])
    club.skip_to(in_2027(5))
    _ = club.hold(5, club.jo, club.ann, [("Barn", :nothing), ("Wren", :silver), ("Hay", :nothing)])
    club.ann.enter(club.plan(6, club.kit), ["Hay", "Secret"])

    tab = club.ann.client.open_tab("/")
    tab.click("My prints")
    expect tab.texts(css("#milestones")) == ["Started as Novice → Intermediate on Apr 10, 2027"]
    expect tab.texts(css("td cite")) == ["Wren", "Barn", "Hay", "Fog", "Fox", "Owl", "Fog"]
    expect tab.texts(css(".worth"))
      == ["+1", "0", "0", "2, as Novice", "2, as Novice", "2, as Novice", "0"]
    expect tab.texts(css(".future")) == [
      "Retired", "Has one try left", "Entered again", "Retired", "Retired", "Retired",
      "Tried again later",
    ]
    expect tab.texts(css(".points .number")) == ["1 of 8"]

    // Others don't see the print that's waiting for its second try.
    outings = club.bo.send(Server.careers.of_member(club.ann.id)).outings
    expect outings[..3].map(it => "{it.title}, {it.judge}, {it.date}")
      == ["Wren, Jo, 2027-05-10", "Barn, Jo, 2027-05-10", "Fog, Kit, 2027-04-10"]
  })
}

test "a member's page is only for members, and only for someone who exists" {
  play(() => {
    club = new_club()
    expect club.jo.send(Server.careers.of_member(club.ann.id)) fails e and e.kind is :forbidden
    expect club.ann.refusal(Server.careers.of_member("nobody")) == "There's no such member."
  })
}

test "promotions from a later starting grade are named rightly, on screens that are already open"
    with test_tabs {
  play(() => {
    var club = new_club()
    _ = club.sue.send(club.sue.setting_starting_grade(club.ann.id, 0, 1))
    _ = club.hold(3, club.jo, club.ann, [("Owl", :gold), ("Fox", :gold), ("Hare", :gold)])
    club.skip_to(in_2027(4))
    (page, table) =
      (club.ann.client.open_tab("/members/{club.ann.id}"), club.bo.client.open_tab("/standings"))
    april = club.hold(4, club.kit, club.ann, [("Pier", :gold)])

    expect club.bo.send(Server.results.of_meeting(april)).promoted.map(it => it.grade)
      == ["Advanced"]
    expect becomes_true(
      15s,
      () => page.is_visible("Started as Intermediate → Advanced on Apr 10, 2027"),
    )
    expect becomes_true(15s, () => table.is_visible("Advanced"))
  })
}
