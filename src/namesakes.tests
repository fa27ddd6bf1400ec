// Saved titles, and guests' names, that have come to count as one or as blank. prints.stet explains
// namesakes.
import test_tabs { css }
import server/saved_state { Tx }
import server/scenarios
import ../share/awards { Award }
import ./careers
import ./club { in_2027, secretary, Someone, someone }
import ./earlier_data { EarlierPrint, EarlierState, play_on_saved }
import ./entries
import ./guests
import ./planning { Plan }
import ./prints { Entry, Title }
import ./promotion { Showing }
import ./results
import ./state { Meeting, UserName }

with scenarios

// Ann is the secretary, and has these prints. February and March have closed, and April and May are
// taking entries.
fn play_with(own: [EarlierPrint], scene: fn()) {
  play_on_saved((db, _, ann) => {
    db.names.insert(ann, "Ann")
    april = Meeting { date: in_2027(4), theme: "", judge_id: "jo", prints_each: 20 }
    db.meetings.insert("april", april)
    db.meetings.insert("may", Meeting { ..april, date: in_2027(5) })
    db.meetings.insert("march", Meeting { ..april, date: in_2027(3, 1), stage: :closed })
    db.meetings.insert("february", Meeting { ..april, date: in_2027(2), stage: :closed })
    for i, print in own {
      db.prints.insert("print {i}", EarlierPrint { ..print, maker_id: ann })
    }
  }, scene)
}

fn shown(title: Title, award: Award) -> EarlierPrint {
  EarlierPrint {
    maker_id: "",
    title,
    showings: [Showing { meeting_id: "march", judge_id: "jo", grade: 0, award }],
  }
}

test "a print has no try left once another with its title has been shown" with test_tabs {
  own = [
    shown("Winter's End", :nothing),
    shown("Fog", :nothing),
    shown("Winter’s End", each(Award.gold, Award.nothing)),
  ]
  play_with(own, () => {
    (ann, bo) = (secretary(), someone("Bo"))
    expect ann.client.open_tab("/").texts(css("#second-tries cite")) == ["Fog"]
    for reader in [copy ann, copy bo] {
      tab = reader.client.open_tab("/members/{ann.id}")
      tab.click("Print")
      expect tab.texts(css("td cite"))[0] == "Fog"
      expect tab.texts(css(".future")) == ["Has one try left", "Retired", "Retired"]
    }

    expect bo.send(Server.results.of_meeting("march")).placings.size == 3
  })
}

type Past = won_nothing | won | shown_twice | waiting | waiting_again

fn with_past(title: Title, past: Past) -> EarlierPrint {
  once = shown(title, :nothing)
  entry = Entry { meeting_id: "may" }
  match past {
    :won_nothing => once
    :won => shown(title, :gold)
    :shown_twice => EarlierPrint {
      ..once,
      showings: [Showing { ..once.showings[0], meeting_id: "february" }, once.showings[0]],
    }
    :waiting => EarlierPrint { ..once, showings: [], entry }
    :waiting_again => EarlierPrint { ..once, entry }
  }
}

// The titles that have a try left, by the maker's page as this reader sees it.
fn tries_on_page(reader: Someone, maker: Someone) -> List<Text> {
  outings = reader.send(Server.careers.of_member(maker.id)).outings
  outings.filter(it => it.future == :may_try_again).map(it => it.title).sorted()
}

// Prints with these pasts, whose titles differ only in how many unseen characters they end in.
fn sharing_a_title(pasts: [Past]) -> List<EarlierPrint> {
  words = pasts.map(past => past.name).join(" ")
  List.filled_by(
    pasts.size,
    i => with_past(Title.of(words + "\u{200e}".repeat(i)) else never, pasts[i]),
  )
}

test "whatever was saved, a member is offered just the second tries that would be accepted" {
  set_time_limit(5m)
  var own: List<EarlierPrint> = [shown("\u{200e}", :nothing)]
  for first in Past.all {
    own += sharing_a_title([first]) + sharing_a_title([first, first, first])
    for second in Past.all { own += sharing_a_title([first, second]) }
  }

  play_with(own, () => {
    ann = secretary()
    offered = ann.send(Server.entries.mine("april")).second_tries.map(it => Text(it.title)).sorted()
    expect tries_on_page(ann, ann) == offered
    accepted = own.filter(print => ann.refusal(Server.entries.enter("april", print.title)) == "")
    expect accepted.map(print => Text(print.title)).sorted() == offered
    expect offered == ["won_nothing"]
  })
}

test "a print that's waiting retires another with its title, but only its maker can tell" {
  past = each(Past.waiting, Past.waiting_again)
  own = [shown("Winter's End", :nothing), with_past("Winter’s End", past)]
  play_with(own, () => {
    ann = secretary()
    expect tries_on_page(someone("Bo"), ann) == ["Winter's End"]
    expect tries_on_page(ann, ann).is_empty()
  })
}

test "correcting one of two prints that share a title gives neither a try" {
  own = [shown("Winter's End", :nothing), shown("Winter’s End", each(Award.gold, Award.nothing))]
  corrected = own[each(0, 1)].title
  play_with(own, () => {
    ann = secretary()
    expect ann.try_correct(corrected, "Thaw") == ""
    expect ann.send(Server.entries.mine("april")).second_tries.is_empty()
    expect tries_on_page(someone("Bo"), ann).is_empty()
    titles: List<Title> = ["Thaw", "Winter's End"]
    for title in titles {
      expect ann.refusal(Server.entries.enter("april", title)).contains("can't be entered again")
    }
  })
}

test "two prints that share a title can be spelled the same, and are both listed" with test_tabs {
  play_with([shown("Winter's End", :gold), shown("Winter’s End", :silver)], () => {
    ann = secretary()
    expect ann.try_correct("Winter’s End", "Winter's End") == ""
    tab = someone("Bo").client.open_tab("/members/{ann.id}")
    expect tab.texts(css("td cite")) == ["Winter's End", "Winter's End"]
    expect tab.texts(css(".worth")) == ["+2", "+1"]
  })
}

test "a title of which nothing can be seen is corrected, and its print then has its second try" {
  play_with([shown("\u{200e}", :nothing)], () => {
    ann = secretary()
    expect ann.try_correct("\u{200e}", "Fog") == "" and tries_on_page(ann, ann) == ["Fog"]
    ann.enter("april", ["Fog"])
  })
}

// ## Quotes in two styles

fn hold(
  edit db: EarlierState,
  month: Int,
  guest: UserName,
  maker_id: Str,
  results: [(Title, Award)],
) {
  (meeting_id, judge_id) = ("meeting {month}", "guest {month}")
  db.guests.insert(judge_id, guest)
  meeting = Meeting { date: in_2027(month), theme: "", judge_id, prints_each: 10, stage: :closed }
  db.meetings.insert(meeting_id, meeting)
  for (title, award) in results {
    showing = Showing { meeting_id, judge_id, grade: 0, award }
    db.prints.insert(title, EarlierPrint { maker_id, title, showings: [showing] })
  }
}

// Ann is the secretary. Her Ark was shown twice, before a guest whose name was also typed two ways.
fn quoted_two_ways(edit db: EarlierState, edit _tx: Tx, ann: Str) {
  db.names.insert(ann, "Ann")
  hold(edit db, 1, "Pat O'Neil", ann, [("The \"Ark\"", :nothing), ("Owl", :gold)])
  hold(edit db, 2, "Pat O´Neil", ann, [
    ("The «Ark»", :nothing),
    ("Fox", :silver),
    ("\u{2800}", :nothing),
  ])
}

test "saved prints that now count as one, or as blank, keep their results and retire"
    with test_tabs {
  play_on_saved(quoted_two_ways, () => {
    ann = secretary()
    expect ann.send(Server.results.of_meeting("meeting 1")).placings.map(it => (it.title, it.award))
      == [("Owl", :gold), ("The \"Ark\"", :nothing)]
    expect ann.send(Server.results.of_meeting("meeting 2")).placings.map(it => it.title).sorted()
      == ["Fox", "The «Ark»", "\u{2800}"]
    expect ann.client.open_tab("/members/{ann.id}").texts(css(".future"))
      == List.filled(5, Text("Retired"))

    march = ann.send(Server.planning.schedule(Plan { date: in_2027(3) }))
    expect ann.send(Server.entries.mine(march)).second_tries.is_empty()
    titles: List<Title> = ["The \"Ark\"", "The «Ark»"]
    for title in titles {
      expect ann.refusal(Server.entries.enter(march, title)).contains("has had its two tries")
    }

    expect ann.try_correct("\u{2800}", "Fog") == ""
    expect ann.send(Server.entries.mine(march)).second_tries.map(it => it.title) == ["Fog"]
  })
}

test "saved guests whose names now count as one are still two judges, and either can be booked" {
  play_on_saved(quoted_two_ways, () => {
    ann = secretary()
    both: List<Text> = ["Pat O'Neil", "Pat O´Neil"]
    expect ann.score() == ("Novice", 3, both)
    listed = ann.send(Server.guests.list())
    expect listed.map(guest => Text(guest.name)).sorted() == both
    for i, guest in listed {
      expect ann.refusal(Server.planning.schedule(Plan {
        date: in_2027(3 + i),
        judge_id: guest.id,
      })) == ""
    }
  })
}
