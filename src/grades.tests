import test_tabs { BrowserTab, css }
import server/scenarios { wait }
import ../share/ladder { Step }
import ./club { Club, in_2027, new_club }
import ./main { play, play_in }
import ./results
import ./standings

with scenarios

fn two_grades(points: ladder.Target) -> Ladder {
  Ladder { lowest: "Novice", steps: [Step { name: "Expert", points }] }
}

// The call that the secretary's page makes once they've seen who would be promoted.
pub fn setting(club: Club, proposed: Ladder) -> calls.ExportCall<Ladder> {
  promoting = Seen.of(club.sue.send(Server.grades.would_promote(proposed)))
  Server.grades.set(promoting, Edit.of(club.sue.send(Server.grades.all()), proposed))
}

// Ann has 3 points from two judges, and Bo has 4 from one.
fn club_with_awards() -> Club {
  club = new_club()
  _ = club.hold(3, club.jo, club.ann, [("Owl", :gold)])
  _ = club.hold(4, club.kit, club.ann, [("Fox", :silver)])
  _ = club.hold(5, club.kit, club.bo, [("Pier", :gold), ("Barn", :gold)])
  club
}

test "the secretary renames a grade, sets its points and adds another" with test_tabs {
  play(() => {
    club = new_club()
    tab = club.sue.client.open_tab("/grades")
    tab.click("Change the grades")
    tab.type("Grade 1", "Beginner")
    tab.type("Points to reach grade 2", "0")
    tab.click("Save")
    expect tab.is_visible("Choose a number from 1 to 999.")
    tab.type("Points to reach grade 2", "5")
    for _ in 0..3 { tab.click("Remove the highest") }
    tab.click("Add a higher grade")
    tab.type("Grade 3", "beginner")
    tab.type("Points to reach grade 3", "1")
    tab.click("Save")
    expect tab.has_text(css("form"), "Two grades are called “beginner”.")
    tab.type("Grade 3", "Fellow")
    tab.click("Save")
    expect tab.texts(css(".rungs b")) == ["Beginner", "Intermediate", "Fellow"]

    member = club.ann.client.open_tab("/grades")
    expect member.texts(css(".rungs small")) == [
      "Where everyone starts",
      "5 points won as Beginner, from at least two judges",
      "1 point won as Intermediate, from at least two judges",
    ]
    expect not member.is_visible("Change the grades")
    expect club.ann.send(setting(club, two_grades(1))) fails e and e.kind is :forbidden
  })
}

test "lowering the points asks first, and still takes two judges" with test_tabs {
  play(() => {
    club = club_with_awards()
    tab = club.sue.client.open_tab("/grades")
    tab.click("Change the grades")
    tab.type("Points to reach grade 2", "3")
    tab.click("Save")
    expect tab.has_text(css("dialog"), "These points would promote Ann to Intermediate at once.")
    tab.press("escape")
    expect club.ann.send(Server.standings.mine()).grade == 0

    tab.click("Save")
    tab.click("Save and promote")
    expect tab.texts(css(".holders"))
      == ["2 members", "1 member", "0 members", "0 members", "0 members"]
    expect club.ann.send(Server.standings.mine()).points == 0
  })
}

test "nobody is promoted unseen, and raising the points demotes nobody" {
  play(() => {
    club = club_with_awards()
    stale = setting(club, two_grades(3))
    _ = club.hold(6, club.jo, club.bo, [("Wren", :silver)])
    expect club.sue.refusal(stale).contains("Who this would promote has changed.")
    _ = club.sue.send(setting(club, two_grades(3)))
    _ = club.sue.send(setting(club, two_grades(50)))
    expect club.sue.send(Server.standings.everyone()).map(it => it.grade_name)
      == ["Expert", "Expert", "Novice"]
  })
}

test "the highest grade has nothing to need, and can't be removed from under its holder"
    with test_tabs {
  play(() => {
    club = club_with_awards()
    _ = club.sue.send(setting(club, two_grades(3)))
    _ = club.hold(6, club.jo, club.ann, [("Wren", :gold)])
    _ = club.hold(7, club.kit, club.ann, [("Hare", :silver)])
    expect club.ann.client.open_tab("/").texts(css(".needs")) == ["3 points won as Expert"]

    // What she won at the top counts, once there's a grade above it.
    var taller = two_grades(3)
    taller.steps.push(Step { name: "Fellow", points: 3 })
    _ = club.sue.send(setting(club, taller))
    expect club.sue.refusal(setting(club, two_grades(3)))
      == "“Fellow” can't be removed. Someone holds it, or has shown a print in it."
  })
}

test "the grades don't change while a meeting is being judged" {
  play(() => {
    club = new_club()
    _ = club.march_under_way(["Owl"])
    expect club.sue.refusal(setting(club, two_grades(1)))
      .contains("while a meeting is being judged")
  })
}

test "a grade that a result refers to isn't removed, even if nobody holds it now" {
  play(() => {
    club = new_club()
    _ = club.sue.send(club.sue.setting_starting_grade(club.ann.id, 0, 4))
    _ = club.hold(3, club.jo, club.ann, [("Fog", :nothing)])
    _ = club.sue.send(club.sue.setting_starting_grade(club.ann.id, 4, 0))
    expect club.sue.refusal(setting(club, two_grades(3))).starts_with("“Master” can't be removed.")
  })
}

test "the grades don't change between a meeting's night and its results" {
  play(() => {
    club = new_club()
    _ = club.plan_on(in_2027(3, 1), club.jo)
    _ = club.sue.send(setting(club, two_grades(9)))
    wait(16h)
    expect club.sue.refusal(setting(club, two_grades(1)))
      .contains("A past meeting hasn't been judged.")
  })
}

// Scenes start at 09:00 UTC, which is 23:00 in the first zone and 01:00 in the second.
test "the grades are fixed from the club's midnight, and not from Greenwich's" {
  (time_zone, until_midnight) = each(("LINT-14", 1h), ("PST8", 23h))
  play_in(time_zone, () => {
    club = new_club()
    _ = club.plan_on(in_2027(3, 1), club.jo)
    wait(until_midnight - 10m)
    _ = club.sue.send(setting(club, two_grades(9)))
    _ = club.sue.send(club.sue.setting_starting_grade(club.ann.id, 0, 1))
    wait(10m)
    expect club.sue.refusal(setting(club, two_grades(1))).starts_with("A past meeting")
    expect club.sue.refusal(club.sue.setting_starting_grade(club.ann.id, 1, 0))
      .starts_with("A past meeting")
  })
}

test "if two meetings are overdue, a promotion at the first counts for the second" {
  play(() => {
    club = new_club()
    _ = club.hold(3, club.jo, club.ann, [("Owl", :gold), ("Fox", :gold)])
    (first, second) = (club.plan_on(in_2027(3, 2), club.kit), club.plan_on(in_2027(3, 3), club.jo))
    club.ann.enter(first, ["Pier"])
    club.ann.enter(second, ["Barn"])
    wait(76h)
    club.judge(first, club.kit, [("Pier", :gold)])
    club.judge(second, club.jo, [("Barn", :silver)])
    mine = club.ann.send(Server.standings.mine())
    expect (mine.grade_name, mine.points) == ("Intermediate", 1)
  })
}

// ## Moving a grade's name

pub type Names = [ladder.GradeName]

const with_beginner: List<ladder.GradeName> = [
  "Beginner", "Novice", "Intermediate", "Advanced", "Salon", "Master",
]

pub fn named(names: Names, points: ladder.Target = 9) -> Ladder {
  Ladder { lowest: names[0], steps: names[1..].map(name => Step { name, points }) }
}

// What the secretary is told on saving these, as a page would that didn't first ask who's promoted.
fn refusal_of(club: Club, names: Names) -> Text {
  change = Edit.of(club.sue.send(Server.grades.all()), named(names))
  club.sue.refusal(Server.grades.set(Seen.of([]), change))
}

// Ann is an Intermediate, and Bo has 2 points from two judges. Returns Ann's first meeting too.
fn club_with_an_intermediate() -> (Club, Text) {
  club = new_club()
  march = club.hold(3, club.jo, club.ann, [("Owl", :gold), ("Fox", :gold)])
  _ = club.hold(4, club.kit, club.ann, [("Pier", :gold)])
  _ = club.hold(5, club.jo, club.bo, [("Barn", :silver)])
  _ = club.hold(6, club.kit, club.bo, [("Hay", :silver)])
  (club, march)
}

fn retype(tab: BrowserTab, names: Names) {
  for i, name in names { tab.type("Grade {i + 1}", name) }
}

test "making room for a grade at the bottom is refused, before any question about promotions"
    with test_tabs {
  play(() => {
    (club, _) = club_with_an_intermediate()
    tab = club.sue.client.open_tab("/grades")
    tab.click("Change the grades")
    tab.click("Add a higher grade")
    retype(tab, with_beginner)
    tab.type("Points to reach grade 2", each("6", "2"))
    tab.type("Points to reach grade 6", "20")
    tab.click("Save")
    expect club.sue.send(Server.grades.all()) == ladder.usual()
    expect not tab.is_visible("Save and promote")
    expect tab.has_text(css("form"), "“Novice” can't be moved.")
    expect club.sue.send(Server.standings.everyone()).map(it => it.grade_name)
      == ["Intermediate", "Novice", "Novice"]
  })
}

test "no name is moved to or from a settled grade" {
  play(() => {
    (club, _) = club_with_an_intermediate()
    why = "Someone holds that grade or a higher one, or has shown a print in one."
    expect refusal_of(club, with_beginner) == "“Novice” can't be moved. {why}"
    expect refusal_of(club, ["intermediate", "novice", "Advanced", "Salon", "Master"])
      == "“Novice” can't be moved. {why}"
    expect refusal_of(club, ["Novice", "Advanced", "Salon", "Master"])
      == "“Advanced” can't take the place of “Intermediate”. {why}"
    expect club.sue.send(Server.grades.all()) == ladder.usual()
  })
}

test "a grade is added above the settled ones, and a settled one takes a new name" with test_tabs {
  play(() => {
    (club, march) = club_with_an_intermediate()
    expect refusal_of(club, ["Novice", "Intermediate", "Senior", "Advanced", "Salon", "Master"])
      == ""
    ann = club.ann.send(Server.standings.mine())
    expect (ann.grade_name, ann.goal?.grade_name) == ("Intermediate", "Senior")

    tab = club.sue.client.open_tab("/grades")
    tab.click("Change the grades")
    expect tab.has_text(
      css("form"),
      "A new name also shows for the grade's holders, and in old results.",
    )
    retype(tab, ["Beginner"])
    tab.click("Save")
    expect club.bo.send(Server.standings.mine()).grade_name == "Beginner"
    expect club.bo.send(Server.results.of_meeting(march)).placings[0].maker?.grade == "Beginner"
  })
}

type Start = nothing_yet | entered | absent | started_higher_and_put_back | started_higher | shown

test "a new club sets up its grades freely, until someone has a higher one or has shown a print" {
  start = each(Start.all)
  play(() => {
    club = new_club()
    match start {
      :nothing_yet => {}
      :entered => club.ann.enter(club.plan(3, club.jo), ["Fog"])
      :absent => _ = club.hold(3, club.jo, club.ann, [("Fog", :absent)])
      :shown => _ = club.hold(3, club.jo, club.ann, [("Fog", :nothing)])
      :started_higher | :started_higher_and_put_back =>
        _ = club.sue.send(club.sue.setting_starting_grade(club.ann.id, 0, 1))
    }

    if start is :started_higher_and_put_back {
      _ = club.sue.send(club.sue.setting_starting_grade(club.ann.id, 1, 0))
    }

    refusal = refusal_of(club, with_beginner)
    if start is :started_higher | :shown {
      expect refusal.starts_with("“Novice” can't be moved.")
    } else {
      expect refusal == ""
      expect club.sue.send(Server.standings.everyone()).all(it => it.grade_name == "Beginner")
    }
  })
}
