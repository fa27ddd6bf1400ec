import tasks
import test_tabs { css }
import server/scenarios
import ../share/awards { Mark }
import ./club { in_2027, new_club }
import ./entries
import ./judging
import ./main { play }
import ./night
import ./planning

with scenarios

test "closing a meeting names the makers, and announces the promotions" with test_tabs {
  play(() => {
    var club = new_club()
    club.skip_to(in_2027(3))
    _ = club.hold(3, club.jo, club.ann, [("Owl", :gold), ("Fox", :gold), ("Fog", :nothing)])
    club.skip_to(in_2027(4))
    april = club.plan(4, club.kit)
    club.ann.enter(april, ["Fog"])
    club.bo.enter(april, ["Barn", "Acorn", "Lost"])
    club.start(april)
    office = club.sue.client.open_tab("/meetings/{april}")
    expect office.is_disabled("Close the meeting")
    club.kit.mark_all(april, [
      ("Fog", :gold), ("Barn", :silver), ("Acorn", :nothing), ("Lost", :absent),
    ])
    office.reload()
    office.click("Close the meeting")
    office.click("Close it")

    for tab in [office, club.kit.client.open_tab("/meetings/{april}")] {
      expect tab.texts(css(".promotions li")) == ["Ann is promoted to Intermediate"]
      expect tab.texts(css("#winners cite")) == ["Fog", "Barn"]
      expect tab.texts(css("#winners .award")) == ["Gold", "Silver"]
      expect tab.texts(css("#winners small")) == ["Novice · second try", "Novice"]
      expect tab.texts(css("#others cite")) == ["Acorn"]
      expect tab.texts(css(".credit")) == ["Ann", "Bo", "Bo"]
    }

    office.click("Meetings")
    expect office.texts(css("#past small"))
      == ["Apr 10, 2027 · Judged by Kit · 3 prints", "Mar 10, 2027 · Judged by Jo · 3 prints"]
  })
}

test "a meeting closes once, when every print has a mark, and then nothing changes it" {
  play(() => {
    club = new_club()
    march = club.plan(3, club.jo)
    club.ann.enter(march, ["Owl", "Fox"])
    expect club.try_close(march) == "This meeting isn't being judged."
    club.start(march)
    club.jo.mark(march, "Fox", :gold)
    closing = club.closing(march)
    expect club.sue.refusal(closing) == "The judge hasn't marked every print yet."
    expect club.ann.send(Server.results.of_meeting(march)).placings.is_empty()

    second_thought = Server.judging.mark(club.jo.place_of(march, "Owl"), :gold)
    club.jo.mark(march, "Owl", :silver)
    expect club.jo.send(closing) fails e and e.kind is :forbidden
    club.sue.send(closing)
    expect club.sue.send(closing) fails e and e.code == "changed_elsewhere"
    expect club.jo.refusal(second_thought) == "This meeting isn't being judged now."
    expect club.sue.refusal(Server.night.reopen(club.seen(march)))
      == "This meeting isn't being judged."
    expect club.sue.refusal(Server.planning.cancel(club.seen(march))).contains("has closed")
    expect club.kit.send(Server.results.of_meeting(march)) fails e and e.kind is :not_found
  })
}

test "a print that won nothing gets one more try, and one that won gets none" with test_tabs {
  play(() => {
    club = new_club()
    _ = club.hold(3, club.jo, club.ann, [("Owl", :silver), ("Fog", :nothing), ("Barn", :nothing)])
    april = club.plan(4, club.jo)
    tab = club.ann.client.open_tab("/meetings/{april}")
    expect tab.texts(css("#second-tries cite")) == ["Barn", "Fog"]
    tab.click("Try Fog again")
    expect tab.has_text(css("dialog"), "Give “Fog” its second try?")
    tab.click("Enter it")
    expect tab.texts(css("#second-tries cite")) == ["Barn"]
    expect tab.has_text(css("#own-entries"), "Second try")
    expect tab.has_text(css("#own-entries"), "This judge has seen it before.")
    tab.type("Title of a print", "OWL")
    tab.click("Enter")
    expect tab.is_visible("“Owl” has already won an award, so it can't be entered again.")
    expect club.ann.refusal(Server.entries.enter(april, "Owl\u{200b}")).contains("already won")

    club.judge(april, club.jo, [("Fog", :nothing)])
    may = club.plan(5, club.kit)
    expect club.ann.refusal(Server.entries.enter(may, "fog"))
      == "“Fog” has been shown twice, so it can't be entered again."
    left = club.ann.send(Server.entries.mine(may)).second_tries
    expect left.map(it => (it.title, it.is_known_to_judge)) == [("Barn", false)]
  })
}

test "being absent or withdrawn doesn't use up a try, or give one back" {
  play(() => {
    club = new_club()
    for i, mark in [Mark.absent, Mark.nothing, Mark.absent] {
      _ = club.hold(3 + i, club.jo, club.ann, [("Fog", mark)])
    }

    june = club.plan(6, club.kit)
    club.ann.enter(june, ["Fog"])
    club.ann.send(
      Server.entries.withdraw(june, club.ann.send(Server.entries.mine(june)).entered[0].id)
    )
    club.ann.enter(june, ["Fog"])
    club.judge(june, club.kit, [("Fog", :nothing)])
    expect club.ann.refusal(Server.entries.enter(club.plan(7, club.jo), "Fog"))
      .contains("shown twice")
  })
}

test "a meeting at which every print was absent closes with no results" with test_tabs {
  play(() => {
    club = new_club()
    march = club.hold(3, club.jo, club.ann, [("Heron", :absent), ("Owl", :absent)])
    tab = club.ann.client.open_tab("/meetings/{march}")
    expect tab.is_visible("No prints were shown.")
    tab.click("Meetings")
    expect tab.texts(css("#past small")) == ["Mar 1, 2027 · Judged by Jo · 0 prints"]
    tab.click("My prints")
    expect tab.is_visible("No prints have been judged yet.")

    april = club.plan(4, club.kit)
    club.ann.enter(april, ["Heron"])
    tab.visit("/meetings/{april}")
    expect tab.texts(css("#own-entries :is(cite, .caption .muted)")) == ["Heron", "First try"]
  })
}

test "an old result doesn't name the maker of a print that's waiting for its second try" {
  play(() => {
    club = new_club()
    march = club.hold(3, club.jo, club.ann, [("Fog", :nothing)])
    reading = Server.results.of_meeting(march)
    expect club.jo.send(reading).placings[0].maker?.name == "Ann"
    april = club.plan(4, club.jo)
    club.ann.enter(april, ["Fog"])
    for other in [copy club.jo, copy club.bo, copy club.sue] {
      expect other.send(reading).placings[0].maker is none
    }

    expect club.ann.send(reading).placings[0].maker?.name == "Ann"

    club.judge(april, club.jo, [("Fog", :gold)])
    expect club.jo.send(reading).placings.map(it => (it.maker?.name, it.award))
      == [("Ann", :nothing)]
  })
}

test "a mark that races the closing either counts or is refused" {
  play(() => {
    simulate(only: [], () => {
      club = new_club()
      march = club.march_under_way(["Owl"])
      club.jo.mark(march, "Owl", :silver)
      marking = Server.judging.mark(club.jo.place_of(march, "Owl"), :gold)
      closing = club.closing(march)
      refusals = tasks.map_index(3, i => if i == 0 {
        club.jo.refusal(marking)
      } else {
        club.sue.refusal(closing)
      })

      expect refusals[1..].count(refusal => refusal == "") == 1
      expected: Award = if refusals[0] == "" { :gold } else { :silver }
      expect club.ann.send(Server.results.of_meeting(march)).placings.map(it => it.award)
        == [expected]
    })
  })
}

test "a meeting closes once and in full, even if the server crashes or its disk fails" {
  play(() => {
    club = new_club()
    _ = club.hold(3, club.jo, club.ann, [("Owl", :gold), ("Fox", :gold)])
    april = club.plan(4, club.kit)
    club.ann.enter(april, ["Pier", "Barn"])
    club.start(april)
    club.kit.mark_all(april, [("Pier", :gold), ("Barn", :silver)])
    same_call = club.sue.client.with_header("idempotency-key", "close-april")
    closing = club.closing(april)
    _ = simulate(() => same_call.post_call(closing))
    same_call.send(closing)
    outcome = club.bo.send(Server.results.of_meeting(april))
    expect outcome.placings.size == 2 and outcome.promoted.map(it => it.grade) == ["Intermediate"]
  })
}
