// An earlier build told some titles apart that now count as one. No change can save such prints
// today, so these scenes write them to the disk before the server starts.
import test_tabs { css }
import server/members
import server/saved_state
import server/scenarios
import server/store
import ../share/awards { Award }
import ../share/ladder { Ladder }
import ./careers
import ./club { in_2027, secretary, Someone, someone }
import ./entries
import ./main { play_on_saved }
import ./prints { Entry, Title }
import ./promotion { Showing }
import ./results
import ./roles { Role }
import ./state { Career, Meeting, UserName }

with scenarios

// A print as it was saved before titles could be corrected.
pub data OldPrint {
  maker_id: Text,
  title: Title,
  showings: List<Showing> = [],
  entry: Entry? = none,
}

// The saved data, without its rules.
pub data OldState {
  ladder: Ladder = ladder.usual(),
  names: store.Table<Text, UserName> = store.Table(),
  meetings: store.Table<Text, Meeting> = store.Table(),
  careers: store.Table<Text, Career> = store.Table(),
  prints: store.Table<Text, OldPrint> = store.Table(),
}

pub OldState is store.Tables

pub OldState is saved_state.Stored {
  keeps_members = true
  keeps_jobs = true

  fn rules(_before: OldState, _after: OldState, edit _tx: saved_state.Tx) {}
}

// Saves a club whose secretary has these prints. February and March have closed, and April and May
// are taking entries.
fn save(own: [OldPrint]) {
  database = saved_state.Database<OldState>.new()
  with saved_state.Store = database.open(state.store_options) {
    rank = Role.secretary.rank()
    members.add_admin_from_env_with(
      "ADMIN_EMAIL",
      "ADMIN_PASSWORD",
      database,
      rank,
      (draft, ann) => {
        edit db = draft.state
        db.names.insert(ann.id, "Ann")
        april = Meeting { date: in_2027(4), theme: "", judge_id: "jo", prints_each: 20 }
        db.meetings.insert("april", april)
        db.meetings.insert("may", Meeting { ..april, date: in_2027(5) })
        db.meetings.insert("march", Meeting { ..april, date: in_2027(3, 1), stage: :closed })
        db.meetings.insert("february", Meeting { ..april, date: in_2027(2), stage: :closed })
        for i, print in own {
          db.prints.insert("print {i}", OldPrint { ..print, maker_id: ann.id })
        }
      },
    )

    database.close()
  }
}

fn play_with(own: [OldPrint], scene: fn()) { play_on_saved(() => save(own), scene) }

fn shown(title: Title, award: Award) -> OldPrint {
  OldPrint {
    maker_id: "",
    title,
    showings: [Showing { meeting_id: "march", judge_id: "jo", grade: 0, award }],
  }
}

test "a print has no try left once another with its title has been shown" with test_tabs {
  own = [
    shown("Winter's End", :nothing),
    shown("Fog", :nothing),
    shown("Winter’s End", each(Award.gold, Award.nothing)),
  ]
  play_with(own, () => {
    (ann, bo) = (secretary(), someone("Bo"))
    expect ann.client.open_tab("/").texts(css("#second-tries cite")) == ["Fog"]
    for reader in [copy ann, copy bo] {
      tab = reader.client.open_tab("/members/{ann.id}")
      tab.click("Print")
      expect tab.texts(css("td cite"))[0] == "Fog"
      expect tab.texts(css(".future")) == ["Has one try left", "Retired", "Retired"]
    }

    expect bo.send(Server.results.of_meeting("march")).placings.size == 3
  })
}

type Past = won_nothing | won | shown_twice | waiting | waiting_again

fn with_past(title: Title, past: Past) -> OldPrint {
  once = shown(title, :nothing)
  entry = Entry { meeting_id: "may" }
  match past {
    :won_nothing => once
    :won => shown(title, :gold)
    :shown_twice => OldPrint {
      ..once,
      showings: [Showing { ..once.showings[0], meeting_id: "february" }, once.showings[0]],
    }
    :waiting => OldPrint { ..once, showings: [], entry }
    :waiting_again => OldPrint { ..once, entry }
  }
}

// The titles that have a try left, by the maker's page as this reader sees it.
fn tries_on_page(reader: Someone, maker: Someone) -> List<Text> {
  outings = reader.send(Server.careers.of_member(maker.id)).outings
  outings.filter(it => it.future == :may_try_again).map(it => it.title).sorted()
}

// Prints with these pasts, whose titles differ only in how many unseen characters they end in.
fn sharing_a_title(pasts: [Past]) -> List<OldPrint> {
  words = pasts.map(past => past.name).join(" ")
  List.filled_by(
    pasts.size,
    i => with_past(Title.of(words + "\u{200e}".repeat(i)) else never, pasts[i]),
  )
}

test "whatever was saved, a member is offered just the second tries that would be accepted" {
  set_time_limit(5m)
  var own: List<OldPrint> = [shown("\u{200e}", :nothing)]
  for first in Past.all {
    own += sharing_a_title([first]) + sharing_a_title([first, first, first])
    for second in Past.all { own += sharing_a_title([first, second]) }
  }

  play_with(own, () => {
    ann = secretary()
    offered = ann.send(Server.entries.mine("april")).second_tries.map(it => Text(it.title)).sorted()
    expect tries_on_page(ann, ann) == offered
    accepted = own.filter(print => ann.refusal(Server.entries.enter("april", print.title)) == "")
    expect accepted.map(print => Text(print.title)).sorted() == offered
    expect offered == ["won_nothing"]
  })
}

test "a print that's waiting retires another with its title, but only its maker can tell" {
  past = each(Past.waiting, Past.waiting_again)
  own = [shown("Winter's End", :nothing), with_past("Winter’s End", past)]
  play_with(own, () => {
    ann = secretary()
    expect tries_on_page(someone("Bo"), ann) == ["Winter's End"]
    expect tries_on_page(ann, ann).is_empty()
  })
}

test "correcting one of two prints that share a title gives neither a try" {
  own = [shown("Winter's End", :nothing), shown("Winter’s End", each(Award.gold, Award.nothing))]
  corrected = own[each(0, 1)].title
  play_with(own, () => {
    ann = secretary()
    expect ann.try_correct(corrected, "Thaw") == ""
    expect ann.send(Server.entries.mine("april")).second_tries.is_empty()
    expect tries_on_page(someone("Bo"), ann).is_empty()
    titles: List<Title> = ["Thaw", "Winter's End"]
    for title in titles {
      expect ann.refusal(Server.entries.enter("april", title)).contains("can't be entered again")
    }
  })
}

test "two prints that share a title can be spelled the same, and are both listed" with test_tabs {
  play_with([shown("Winter's End", :gold), shown("Winter’s End", :silver)], () => {
    ann = secretary()
    expect ann.try_correct("Winter’s End", "Winter's End") == ""
    tab = someone("Bo").client.open_tab("/members/{ann.id}")
    expect tab.texts(css("td cite")) == ["Winter's End", "Winter's End"]
    expect tab.texts(css(".worth")) == ["+2", "+1"]
  })
}

test "a title of which nothing can be seen is corrected, and its print then has its second try" {
  play_with([shown("\u{200e}", :nothing)], () => {
    ann = secretary()
    expect ann.try_correct("\u{200e}", "Fog") == "" and tries_on_page(ann, ann) == ["Fog"]
    ann.enter("april", ["Fog"])
  })
}
