// The sheet that's printed for a judge on paper.
import calls { Edit }
import test_tabs { css }
import server/scenarios
import ./club { in_2027, new_club, someone }
import ./judging
import ./main { play }
import ./paper
import ./paper_night { copy_marks, march_meeting }
import ./planning { Plan }

with scenarios

test "any secretary prints the same sheet, which has no menus, marks or makers" with test_tabs {
  play(() => {
    (club, tom) = (new_club(), someone("Tom", :secretary))
    march = march_meeting(club, club.jo)
    was = club.sue.send(Server.planning.plan(march))
    _ = club.sue.send(Server.planning.change(march, Edit.of(was, Plan { ..was, theme: "Water" })))
    club.sue.start_on_paper(march)
    tab = tom.client.open_tab("/meetings/{march}")
    tab.click("Print the sheet")
    expect tab.texts(css("hgroup > *"))
      == ["Sheet 1", "Water · Wednesday, March 10, 2027 · Judge: Jo"]
    expect tab.texts(css("td b")) == ["1", "2", "3", "4", "5"]
    expect tab.texts(css("td cite")) == ["Barn", "Fog", "Owl", "Pier", "Wren"]
    expect tab.texts(css(".box")).chunks(4).list().map(row => row.join(", "))
      == List.filled(5, Text("Gold, Silver, No award, Not here"))
    expect tab.count(css("nav, .shell")) == 0

    blank = tab.screen()
    copy_marks(club, march)
    expect club.sue.client.open_tab("/meetings/{march}/sheet").screen() == blank
    tab.set_printing(true)
    expect not tab.is_visible("Print") and not tab.is_visible("Back to the meeting")
  })
}

test "only a secretary gets a sheet, only on paper, and each reopening gives it the next number"
    with test_tabs {
  play(() => {
    club = new_club()
    march = march_meeting(club, club.jo)
    asking = Server.paper.sheet(march)
    expect club.sue.refusal(asking).contains("has no sheet")
    club.start(march)
    expect club.sue.refusal(asking).contains("has no sheet")
    club.reopen(march)
    club.ann.enter(march, ["Arch"])
    club.sue.start_on_paper(march)
    tab = club.sue.client.open_tab("/meetings/{march}/sheet")
    expect tab.texts(css("h1")) == ["Sheet 2"] and tab.texts(css("td cite"))[0] == "Arch"
    for other in [copy club.ann, copy club.jo] {
      expect other.send(asking) fails e and e.kind is :forbidden
    }
  })
}

test "the sheet has the wall's numbers, even for titles that tie" {
  play(() => {
    club = new_club()
    id = club.plan_on(in_2027(3), club.jo)
    club.ann.enter(id, ["Fog", "owl", "Été"])
    club.bo.enter(id, ["FOG", "Owl", "ete"])
    club.sue.enter(id, ["fóg", "OWL", "été"])
    club.sue.start_on_paper(id)
    expect club.sue.send(Server.paper.sheet(id)).prints.map(it => (it.number, it.title))
      == club.ann.send(Server.judging.wall(id)).map(it => (it.number, it.title))
  })
}
