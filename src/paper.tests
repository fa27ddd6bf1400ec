import calls { Edit }
import test_tabs { css }
import server/scenarios
import ./club { Club, new_club, Someone, someone }
import ./judging
import ./main { play }
import ./night
import ./people

with scenarios

// Ann has entered Owl and Fog, Bo has Barn and Pier, and Sue has Wren. Returns the meeting's id.
pub fn march_meeting(club: Club, judge: Someone) -> Text {
  march = club.plan(3, judge)
  club.ann.enter(march, ["Owl", "Fog"])
  club.bo.enter(march, ["Barn", "Pier"])
  club.sue.enter(march, ["Wren"])
  march
}

fn march_on_paper(club: Club) -> Text {
  march = march_meeting(club, club.jo)
  club.sue.start_on_paper(march)
  march
}

const only_the_copier = "Only this meeting's copier can put in its marks."
const not_checked = "The marks haven't been checked against the paper yet."

test "the secretary who starts on paper copies the marks, and the judge can only look"
    with test_tabs {
  play(() => {
    club = new_club()
    march = march_meeting(club, club.jo)
    tab = club.sue.client.open_tab("/meetings/{march}")
    tab.click("Start the judging")
    tab.click("On paper")
    tab.click("Start")
    expect tab.texts(css("main h2")) == ["Copy Sheet 1"] and not tab.screen().contains("remark")
    expect tab.texts(css("td cite")) == ["Barn", "Fog", "Owl", "Pier", "Wren"]
    expect tab.texts(css("td:has(.badge) cite")) == ["Wren"]
    for button in ["Gold: number 3", "Silver: number 5", "Not here: number 4"] { tab.click(button) }

    watching = club.jo.client.open_tab("/meetings/{march}")
    expect watching.texts(css(".copied"))
      == ["Not marked", "Not marked", "Gold", "Not here", "Silver"]
    expect watching.count(css("main button")) == 0

    tab.click("No award for the rest")
    expect tab.has_text(css("dialog"), "Give 2 unmarked prints no award?")
    tab.click("Give no award")
    expect club.sue.marks(march) == [:nothing, :nothing, :gold, :absent, :silver]
    expect club.sue.refusal(Server.night.close(club.seen(march))) == not_checked
  })
}

test "on paper, nobody but the copier marks, and nobody remarks" {
  play(() => {
    (club, tom) = (new_club(), someone("Tom", :secretary))
    march = march_on_paper(club)
    club.sue.mark(march, "Owl", :gold)
    place = club.sue.place_of(march, "Fog")
    for other in [copy club.jo, copy tom, copy club.ann] {
      expect other.refusal(Server.judging.mark(place, :gold)) == only_the_copier
      expect other.refusal(Server.judging.mark_the_rest(club.sue.unmarked(march)))
        == only_the_copier
    }

    remarking = Server.judging.remark(place, Edit.of("", "Sharp."))
    expect club.jo.refusal(remarking) == only_the_copier
    expect club.sue.refusal(remarking) == "There are no remarks on paper."
    expect club.jo.marks(march) == [none, none, :gold, none, none]
    expect (tom.marks(march) + club.ann.marks(march)).all(mark => mark is none)
  })
}

test "a copier has their part only while they're a secretary" {
  play(() => {
    (club, tom) = (new_club(), someone("Tom", :secretary))
    march = march_on_paper(club)
    club.sue.mark(march, "Owl", :gold)
    marking = Server.judging.mark(club.sue.place_of(march, "Fog"), :silver)
    tom.send(Server.people.set_role(club.sue.id, :member))
    expect club.sue.refusal(marking) == only_the_copier
    expect club.sue.marks(march).all(mark => mark is none)
    tom.send(Server.people.set_role(club.sue.id, :secretary))
    club.sue.send(marking)
    expect club.sue.marks(march) == [none, :silver, :gold, none, none]
  })
}

test "the choice of screen or paper stands until the entries are reopened" {
  play(() => {
    club = new_club()
    march = march_on_paper(club)
    expect club.sue.refusal(Server.night.start_judging(club.seen(march), :screen))
      == "The judging has already started."
    club.sue.send(Server.night.reopen(club.seen(march)))
    club.start(march)
    expect club.sue.refusal(Server.night.start_judging(club.seen(march), :paper))
      == "The judging has already started."
    club.jo.send(Server.judging.mark_the_rest(club.jo.unmarked(march)))
    expect club.sue.marks(march).all(mark => mark is none)
    expect club.sue.refusal(Server.night.close(club.seen(march))) == ""
  })
}
