// Members correct the titles of their prints.
import calls { Edit }
import tasks
import test_tabs { BrowserTab, css }
import server/scenarios { becomes_true, kill, start, wait }
import ./club { Club, in_2027, new_club, Someone }
import ./entries { Title }
import ./main { play, play_in }
import ./judging
import ./night
import ./results
import ./careers
import ./standings
import ./paper
import ./people

with scenarios

// Jo gives Ann's Herron a gold and a remark, Ann's Fgo no award, and Bo's Barn a silver. Returns
// the ids of that meeting, and of April's, for which Kit is booked.
fn after_march(club: Club) -> (Text, Text) {
  march = club.plan(3, club.jo)
  club.ann.enter(march, ["Herron", "Fgo"])
  club.bo.enter(march, ["Barn"])
  club.start(march)
  club.jo.mark_all(march, [("Herron", :gold), ("Fgo", :nothing), ("Barn", :silver)])
  _ = club.jo.send(Server.judging.remark(club.jo.place_of(march, "Herron"), Edit.of("", "Sharp.")))
  club.close(march)
  (march, club.plan(4, club.kit))
}

fn titles_on_page(reader: Someone, maker: Someone) -> List<Title> {
  reader.send(Server.careers.of_member(maker.id)).outings.map(it => it.title)
}

const being_judged =
  "“Avocet” is in a meeting that's being judged. You can correct it once that meeting has closed."

const date_is_over =
  "“Wrn” is in a meeting whose date is over. You can correct it once that meeting has closed."

test "a corrected title shows in old results, and changes nothing else there" {
  play(() => {
    club = new_club()
    (march, _) = after_march(club)
    standings = club.bo.send(Server.standings.everyone())
    expect club.ann.try_correct("Herron", "  Grey   Heron ") == ""
    kill()
    start([])
    for (reader, remark) in [
      (copy club.ann, ": Sharp."),
      (copy club.bo, ""),
      (copy club.jo, ": Sharp."),
    ] {
      expect reader.placings(march)
        == ["Grey Heron, Ann, gold{remark}", "Barn, Bo, silver", "Fgo, Ann, nothing"]
    }

    expect titles_on_page(club.bo, club.ann) == ["Grey Heron", "Fgo"]
    outing = club.ann.send(Server.careers.of_member(club.ann.id)).outings[0]
    expect (outing.title, outing.award, outing.remark) == ("Grey Heron", :gold, "Sharp.")
    expect club.ann.score() == ("Novice", 2, ["Jo"])
    expect club.bo.send(Server.standings.everyone()) == standings

    expect club.ann.try_correct("Grey Heron", "Grey heron") == ""
    expect club.ann.try_correct("Grey heron", "Herron") == ""
    expect club.bo.placings(march)[0] == "Herron, Ann, gold"
  })
}

test "a corrected print has its second try under its new title" {
  play(() => {
    club = new_club()
    (_, april) = after_march(club)
    expect club.ann.try_correct("Fgo", "Fog") == ""
    expect club.ann.send(Server.entries.mine(april)).second_tries.map(it => it.title) == ["Fog"]
    club.ann.enter(april, ["Fog"])
    club.judge(april, club.kit, [("Fog", :silver)])
    expect club.bo.send(Server.results.of_meeting(april)).placings.map(it => it.is_second_try)
      == [true]
    expect titles_on_page(club.ann, club.ann) == ["Fog", "Herron", "Fog"]
    expect club.ann.score() == ("Novice", 3, ["Jo", "Kit"])
  })
}

test "an entry hangs by its new title, which is fixed while it's being judged" {
  play(() => {
    club = new_club()
    (_, april) = after_march(club)
    club.ann.enter(april, ["Wrn"])
    club.bo.enter(april, ["Owl", "Pier"])
    expect club.ann.try_correct("Wrn", "Avocet") == ""
    expect club.ann.send(Server.entries.mine(april)).places_left == 2
    from_before =
      Server.entries.correct_title(club.ann.print_id("Avocet"), Edit.of("Avocet", "Stilt"))
    club.sue.start_on_paper(april)
    expect club.sue.send(Server.paper.sheet(april)).prints.map(it => "{it.number} {it.title}")
      == ["1 Avocet", "2 Owl", "3 Pier"]
    expect club.ann.refusal(from_before) == being_judged
    expect club.ann.try_correct("Avocet", "AVOCET") == being_judged
    expect club.ann.try_correct("Herron", "Heron") == ""
    club.reopen(april)
    expect club.ann.refusal(from_before) == ""
  })
}

test "a title is fixed from the end of its meeting's date until that closes" {
  play(() => {
    var club = new_club()
    (_, april) = after_march(club)
    club.ann.enter(april, ["Wrn"])
    club.skip_to(in_2027(4, 11))
    expect club.ann.try_correct("Wrn", "Wren") == date_is_over
    club.start(april)
    club.reopen(april)
    expect club.ann.try_correct("Wrn", "Wren") == date_is_over
    club.judge(april, club.kit, [("Wrn", :nothing)])
    expect club.ann.try_correct("Wrn", "Wren") == ""
    expect club.bo.placings(april) == ["Wren, Ann, nothing"]
  })
}

test "that date ends at the club's own midnight" {
  play_in("EST5", () => {
    club = new_club()
    club.ann.enter(club.plan_on(in_2027(3, 1), club.jo), ["Rwn"])
    wait(19h)
    expect club.ann.try_correct("Rwn", "Wrn") == ""
    wait(1h)
    expect club.ann.try_correct("Wrn", "Wren") == date_is_over
  })
}

test "nobody but its maker corrects a print, or is told its id" {
  play(() => {
    club = new_club()
    (march, _) = after_march(club)
    correcting =
      Server.entries.correct_title(club.ann.print_id("Herron"), Edit.of("Herron", "Heron"))
    for other in [copy club.bo, copy club.sue] {
      expect other.send(correcting) fails e and e.kind is :not_found
      expect other.send(Server.careers.of_member(club.ann.id)).outings
        .all(it => it.print_id is none)
    }

    expect club.jo.send(correcting) fails e and e.kind is :forbidden
    club.sue.send(Server.people.set_role(club.ann.id, :judge))
    expect club.ann.send(correcting) fails e and e.kind is :forbidden
    expect club.bo.placings(march)[0] == "Herron, Ann, gold"
  })
}

test "a new title can be seen, and may be someone else's but not another of the maker's" {
  play(() => {
    club = new_club()
    (march, april) = after_march(club)
    club.ann.enter(april, ["Wren"])
    expect club.ann.try_correct("Herron", "\u{200e}") == "Enter a title that can be seen."
    expect club.ann.try_correct("Fgo", " HERRON") == "You already have a print called “Herron”."
    expect club.ann.try_correct("Wren", "fgo") == "You already have a print called “Fgo”."
    expect club.ann.try_correct("Herron", "Wren") == "You already have a print called “Wren”."
    expect club.ann.try_correct("Fgo", "Barn") == ""
    expect club.bo.placings(march)
      == ["Herron, Ann, gold", "Barn, Bo, silver", "Barn, Ann, nothing"]
  })
}

test "a winner isn't entered again under any title that it has had" {
  play(() => {
    club = new_club()
    (_, april) = after_march(club)
    expect club.ann.try_correct("Herron", "Heron") == ""
      and club.ann.try_correct("Heron", "Egret") == ""
    kill()
    start([])
    club.ann.enter(april, ["Wren"])
    old_titles: List<Title> = ["Herron", "HERON"]
    for title in old_titles {
      expect club.ann.refusal(Server.entries.enter(april, title))
        == "“{title}” (now “Egret”) has already won an award, so it can't be entered again."
      expect club.ann.try_correct("Wren", title)
        == "You already have a print called “{title}” (now “Egret”)."
    }

    club.bo.enter(april, ["Herron"])
  })
}

test "a second try that's sent under the old title is that print's, and its last" {
  play(() => {
    club = new_club()
    (_, april) = after_march(club)
    expect club.ann.try_correct("Fgo", "Fog") == ""
    club.ann.enter(april, ["Fgo"])
    expect club.ann.send(Server.entries.mine(april)).entered.map(it => (it.title, it.is_second_try))
      == [("Fog", true)]
    club.judge(april, club.kit, [("Fog", :nothing)])
    may = club.plan(5, club.jo)
    titles: List<Title> = ["Fog", "Fgo"]
    for title in titles {
      expect club.ann.refusal(Server.entries.enter(may, title)).contains("has been shown twice")
    }
  })
}

test "a print that was never shown leaves its old title free" {
  play(() => {
    club = new_club()
    march = club.plan(3, club.jo)
    club.ann.enter(march, ["Wren"])
    expect club.ann.try_correct("Wren", "Avocet") == ""
    club.ann.enter(march, ["Wren"])
    expect club.ann.send(Server.entries.mine(march)).entered.map(it => it.title)
      == ["Avocet", "Wren"]
  })
}

test "a slip that's entered again under its right title is a new print, which then has that title" {
  play(() => {
    club = new_club()
    _ = club.hold(3, club.jo, club.ann, [("Fgo", :nothing)])
    april = club.plan(4, club.kit)
    club.ann.enter(april, ["Fog"])
    expect club.ann.send(Server.entries.mine(april)).entered.map(it => (it.title, it.is_second_try))
      == [("Fog", false)]
    club.judge(april, club.kit, [("Fog", :nothing)])
    expect club.ann.send(Server.careers.of_member(club.ann.id)).outings
        .map(it => (it.title, it.future))
      == [("Fog", some(:may_try_again)), ("Fgo", some(:may_try_again))]
    expect club.ann.try_correct("Fgo", "Fog") == "You already have a print called “Fog”."
  })
}

test "of corrections that are sent at once from the same title, just one is accepted" {
  play(() => {
    simulate(only: [], () => {
      club = new_club()
      _ = after_march(club)
      id = club.ann.print_id("Herron")
      titles: List<Title> = ["Heron", "Egret", "Crane"]
      refusals = tasks.map_index(
        titles.size,
        i => club.ann.refusal(Server.entries.correct_title(id, Edit.of("Herron", titles[i]))),
      )
      expect refusals.count(it => it == "") == 1
      expect titles_on_page(club.ann, club.ann)[0] == titles[refusals.find("") else never]
    })
  })
}

test "a correction that races the start of the judging is on the sheet, or is refused" {
  lag = each(0ms, 1ms, 50ms)
  play(() => {
    simulate(only: [], () => {
      club = new_club()
      march = club.plan(3, club.jo)
      club.ann.enter(march, ["Avocet"])
      correcting =
        Server.entries.correct_title(club.ann.print_id("Avocet"), Edit.of("Avocet", "Stilt"))
      starting = Server.night.start_judging(club.seen(march), :paper)
      seen = tasks.map_index(2, i => if i == 0 {
        if lag > 0ms { _ = tasks.sleep(lag) }
        club.ann.refusal(correcting)
      } else {
        club.sue.send(starting)
        club.sue.send(Server.paper.sheet(march)).prints[0].title
      })

      expect seen == ["", "Stilt"] or seen == [being_judged, "Avocet"]
      expect club.jo.send(Server.judging.wall(march))[0].title == seen[1]
    })
  })
}

// ## The page

fn send_correction(tab: BrowserTab, title: Str) {
  tab.type("Its title", title)
  tab.click("Save")
}

test "a member corrects a title from My prints, where nobody else is offered that" with test_tabs {
  play(() => {
    club = new_club()
    (march, _) = after_march(club)
    tab = club.ann.client.open_tab("/")
    tab.click("My prints")
    tab.click("Correct the title of Herron")
    expect tab.value("Its title") == "Herron"
    for unfit in ["  ", "W".repeat(81)] {
      send_correction(tab, unfit)
      expect tab.is_visible("Save") and titles_on_page(club.ann, club.ann) == ["Herron", "Fgo"]
    }

    expect tab.has_text(css("dialog"), "Enter a title of up to 80 characters.")
    send_correction(tab, "fgo")
    expect tab.has_text(css("dialog"), "You already have a print called “Fgo”.")
    send_correction(tab, "W".repeat(80))
    expect tab.texts(css("td cite")) == ["W".repeat(80), "Fgo"]
    tab.click("Correct the title of {"W".repeat(80)}")
    send_correction(tab, "  Grey   Heron ")
    expect tab.texts(css("td cite")) == ["Grey Heron", "Fgo"] and not tab.is_visible("Save")
    expect tab.texts(css(".remark")) == ["Sharp."]
    expect club.jo.client.open_tab("/meetings/{march}").texts(css("#winners .gold cite"))
      == ["Grey Heron"]
    for other in [copy club.bo, copy club.sue] {
      expect other.client.open_tab("/members/{club.ann.id}").count(css("td button")) == 0
    }
  })
}

test "a member corrects a title from among their entries, until the date is over" with test_tabs {
  play(() => {
    club = new_club()
    tonight = club.plan_on(in_2027(3, 1), club.jo)
    club.ann.enter(tonight, ["Wrn", "Fox"])
    wait(14h + 50m)
    tab = club.ann.client.open_tab("/meetings/{tonight}")
    tab.click("Correct the title of Wrn")
    tab.set_network(each(:ok, :lost_reply(1)))
    send_correction(tab, "Avocet")
    wait(45s)
    expect not tab.is_visible("Save") and tab.texts(css("#own-entries cite")) == ["Avocet", "Fox"]
    expect tab.texts(css(".titles cite")) == ["Avocet", "Fox"]
    expect tab.has_text(css("#places-left"), "room for 1 more print.")

    tab.click("Correct the title of Fox")
    wait(10m)
    send_correction(tab, "Vixen")
    expect tab.has_text(css("dialog"), "You can correct it once that meeting has closed.")
    tab.click("Cancel")
    tab.reload()
    expect tab.texts(css("#own-entries cite")) == ["Avocet", "Fox"]
    expect not tab.is_visible("Correct the title of Fox")
  })
}

test "a screen from before the judging says when the title can be corrected" with test_tabs {
  play(() => {
    club = new_club()
    march = club.plan(3, club.jo)
    club.ann.enter(march, ["Avocet"])
    tab = club.ann.client.open_tab(each("/", "/meetings/{march}"))
    tab.click("Correct the title of Avocet")
    tab.set_network(:offline)
    club.sue.start_on_paper(march)
    send_correction(tab, "Stilt")
    tab.set_network(:ok)
    expect becomes_true(30s, () => tab.screen().contains(being_judged))
    wait(2s)
    expect tab.screen().contains(being_judged)
    expect club.sue.send(Server.paper.sheet(march)).prints[0].title == "Avocet"
  })
}

test "a correction is refused if the title has changed since the screen showed it" with test_tabs {
  has_heard = each(false, true)
  play(() => {
    club = new_club()
    _ = after_march(club)
    stale = Server.entries.correct_title(club.ann.print_id("Herron"), Edit.of("Herron", "Egret"))
    tab = club.ann.client.open_tab("/members/{club.ann.id}")
    tab.click("Correct the title of Herron")
    tab.type("Its title", "Egret")
    if not has_heard { tab.set_network(:offline) }
    expect club.ann.try_correct("Herron", "Heron") == ""
    wait(10s)
    expect tab.texts(css("td cite"))[0] == if has_heard { "Heron" } else { "Herron" }
    tab.click("Save")
    tab.set_network(:ok)
    wait(45s)
    expect tab.has_text(css("dialog"), "Heron") and tab.value("Its title") == "Egret"
    expect club.ann.refusal(stale) != ""
    expect titles_on_page(club.ann, club.ann) == ["Heron", "Fgo"]
  })
}
