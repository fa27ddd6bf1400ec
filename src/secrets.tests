// Each of these plays a scene twice, changing only a secret, and fails if any route then sends an
// outsider something different. That includes routes that are added later.
import calls { Edit, Seen }
import server/scenarios { anonymous, Reply, TestClient, wait }
import server/two_worlds
import ../share/awards { Mark }
import ../share/ladder
import ./careers
import ./club { Club, in_2027, new_club, secretary, Someone, someone }
import ./entries
import ./grades
import ./guests { Guest }
import ./judging { Place }
import ./main { play }
import ./paper { Copied }
import ./people
import ./planning { Plan }
import ./meetings

with scenarios

// `two_worlds` can't make up these calls, so each outsider sends them in the scene, aimed at the
// secret print. None of them moves the meeting to another stage.
fn probe(club: Club, meeting_id: Str, title: entries.Title, outsiders: [TestClient]) {
  print_id = id_of_entry(club, meeting_id, title)
  place = club.sue.place_of(meeting_id, title)
  for outsider in outsiders {
    plan = club.sue.send(Server.planning.plan(meeting_id))
    stricter = Plan { ..plan, prints_each: if plan.prints_each == 1 { 3 } else { 1 } }
    _ = outsider.post_call(Server.planning.change(meeting_id, Edit.of(plan, stricter)))
    probe_grades(club, outsider)
    _ = outsider.post_call(Server.judging.remark(place, Edit.of("A guess.", "Another.")))
    _ = outsider.post_call(Server.entries.correct_title(print_id, Edit.of(title, "Another")))
    _ = outsider.post_call(Server.entries.withdraw(meeting_id, print_id))
  }
}

fn probe_grades(club: Club, outsider: TestClient) {
  grades = club.sue.send(Server.grades.all())
  var easier = copy grades
  easier.steps[0].points = 1
  _ = outsider.post_call(Server.grades.would_promote(easier))
  _ = outsider.post_call(Server.grades.set(Seen.of([]), Edit.of(grades, easier)))
  for id in [club.ann.id, club.bo.id] {
    held = club.sue.send(Server.careers.of_member(id)).standing.grade
    _ = outsider.post_call(club.sue.setting_starting_grade(id, held, 1 - held))
  }
}

// The print is Ann's or Bo's. Both are asked, so that each world takes the same steps.
fn id_of_entry(club: Club, meeting_id: Str, title: entries.Title) -> Text {
  asking = Server.entries.mine(meeting_id)
  entered = club.ann.send(asking).entered + club.bo.send(asking).entered
  copy (entered.first_where(print => print.title == title) else panic("that isn't entered")).id
}

// On the way, they correct their print from that title and back to it.
fn enter_and_withdraw(member: Someone, meeting_id: Str, title: entries.Title) {
  member.enter(meeting_id, [title])
  print_id = member.send(Server.entries.mine(meeting_id)).entered[0].id
  _ = member.send(Server.entries.correct_title(print_id, Edit.of(title, "Another")))
  _ = member.send(Server.entries.correct_title(print_id, Edit.of("Another", title)))
  member.send(Server.entries.withdraw(meeting_id, print_id))
}

fn change_another_meeting(club: Club, member: Someone) {
  id = club.plan(6, club.jo)
  plan = club.sue.send(Server.planning.plan(id))
  _ = club.sue.send(Server.planning.change(id, Edit.of(plan, Plan { ..plan, theme: "Water" })))
  enter_and_withdraw(member, id, "Pier")
  guest = club.add_guest("Max").id
  name = club.sue.send(Server.guests.rename(guest, Edit.of("Max", "Max Roe")))
  club.sue.send(Server.guests.remove(Seen.of(Guest { id: guest, name })))
  club.sue.send(Server.planning.cancel(club.seen(id)))
}

// Sue copies a judging on paper, and names each possible maker as its checker before Cy.
fn copy_and_check(club: Club, cy: Someone, meeting_id: Str, outsiders: [TestClient]) {
  club.sue.start_on_paper(meeting_id)
  club.sue.send(Server.judging.mark_the_rest(club.sue.unmarked(meeting_id)))
  for checker in [copy club.ann, copy club.bo, copy cy] {
    expect club.sue.try_name_checker(meeting_id, checker) == ""
  }

  expect cy.try_confirm(meeting_id) == ""
  for outsider in outsiders {
    _ = outsider.post_call(Server.paper.sheet(meeting_id))
    _ = outsider.post_call(Server.paper.checkers())
    _ = outsider.post_call(Server.judging.wall(meeting_id))
    _ = outsider.post_call(Server.meetings.one(meeting_id))
  }
}

// Takes a meeting on March 3 through every stage short of its close, with the other writes that
// succeed on the way, and probes it at each. Jo is its judge, and Cy is one of the outsiders.
fn probe_each_stage(
  club: Club,
  cy: Someone,
  meeting_id: Str,
  title: entries.Title,
  outsiders: [TestClient],
) {
  enter_and_withdraw(cy, meeting_id, title)
  change_another_meeting(club, cy)
  probe(club, meeting_id, title, outsiders)

  earlier = club.plan_on(in_2027(3, 2), club.jo)
  cy.enter(earlier, ["Barn"])
  club.judge(earlier, club.jo, [("Barn", :gold)])
  wait(64h)
  probe(club, meeting_id, title, outsiders)

  copy_and_check(club, cy, meeting_id, outsiders)
  club.reopen(meeting_id)
  club.start(meeting_id)
  club.reopen(meeting_id)
  club.start(meeting_id)
  for outsider in outsiders { _ = outsider.post_call(club.closing(meeting_id)) }

  club.jo.mark(meeting_id, title, :gold)
  _ = club.jo.send(
    Server.judging.remark(club.jo.place_of(meeting_id, title), Edit.of("", "Sharp."))
  )
  probe(club, meeting_id, title, outsiders)
}

fn enter_both(maker: Someone, meeting_id: Str, title: entries.Title, later_id: Str) -> Reply {
  maker.enter(later_id, ["Wren"])
  maker.client.post_call(Server.entries.enter(meeting_id, title))
}

test "nobody else can tell who entered a print, at any stage before the meeting closes" {
  set_time_limit(10m)
  two_worlds.run(play, worlds => {
    (club, cy) = (new_club(), someone("Cy"))
    (march, april) = (club.plan_on(in_2027(3, 3), club.jo), club.plan(4, club.jo))
    club.ann.enter(march, ["Owl"])
    outsiders = [club.jo.client, club.sue.client, cy.client]
    _ = worlds.secretly_either(
      owner: club.ann.client,
      outsiders: outsiders,
      () => enter_both(club.ann, march, "Heron", april),
      () => enter_both(club.bo, march, "Heron", april),
    )
    club.sue.send(Server.planning.cancel(club.seen(april)))
    probe_each_stage(club, cy, march, "Heron", outsiders)
  })
}

// The maker shows a print that wins nothing, and enters it again.
fn try_twice(club: Club, maker: Someone, first_id: Str, second_id: Str, later_id: Str) -> Reply {
  maker.enter(first_id, ["Fog"])
  club.judge(first_id, club.jo, [("Fog", :nothing)])
  enter_both(maker, second_id, "Fog", later_id)
}

test "nothing from a print's first try says who is trying it again" {
  set_time_limit(10m)
  two_worlds.run(play, worlds => {
    (club, cy) = (new_club(), someone("Cy"))
    (first, second) = (club.plan_on(in_2027(3, 1), club.jo), club.plan_on(in_2027(3, 3), club.jo))
    later = club.plan(4, club.jo)
    _ = club.sue.send(club.sue.setting_starting_grade(club.bo.id, 0, 1))
    outsiders = [club.jo.client, club.sue.client, cy.client]
    _ = worlds.secretly_either(
      owner: club.ann.client,
      outsiders: outsiders,
      () => try_twice(club, club.ann, first, second, later),
      () => try_twice(club, club.bo, first, second, later),
    )
    club.sue.send(Server.planning.cancel(club.seen(later)))
    probe_each_stage(club, cy, second, "Fog", outsiders)
  })
}

// The maker shows a print that wins nothing, enters it again, and then corrects its title.
fn correct_second_try(club: Club, maker: Someone, first_id: Str, second_id: Str) -> Reply {
  maker.enter(first_id, ["Fgo"])
  club.judge(first_id, club.jo, [("Fgo", :nothing)])
  maker.enter(second_id, ["Fgo"])
  print_id = id_of_entry(club, second_id, "Fgo")
  maker.client.post_call(Server.entries.correct_title(print_id, Edit.of("Fgo", "Fog")))
}

test "correcting a second try doesn't say whose it is" {
  set_time_limit(10m)
  two_worlds.run(play, worlds => {
    (club, cy) = (new_club(), someone("Cy"))
    (first, second) = (club.plan_on(in_2027(3, 1), club.jo), club.plan_on(in_2027(3, 3), club.jo))
    outsiders = [club.jo.client, club.sue.client, cy.client]
    _ = worlds.secretly_either(
      owner: club.ann.client,
      outsiders: outsiders,
      () => correct_second_try(club, club.ann, first, second),
      () => correct_second_try(club, club.bo, first, second),
    )
    probe_each_stage(club, cy, second, "Fog", outsiders)
  })
}

// Fox has no mark, so the meeting doesn't close. That and the changes to grades can only be refused
// here, which is why `stet test` says that it found no arguments for them.
fn probe_judging(club: Club, meeting_id: Str, outsiders: [TestClient]) {
  probe(club, meeting_id, "Owl", outsiders)
  for outsider in outsiders {
    _ = outsider.post_call(club.closing(meeting_id))
    _ = outsider.post_call(Server.planning.cancel(club.seen(meeting_id)))
  }

  change_another_meeting(club, club.ann)
}

test "nobody but the judge can tell a print's mark before the meeting closes" {
  set_time_limit(10m)
  other_mark = each(Mark.nothing, Mark.absent)
  two_worlds.run(play, worlds => {
    club = new_club()
    march = club.march_under_way(["Owl", "Fox"])
    place = club.jo.place_of(march, "Owl")
    outsiders = [club.ann.client, club.sue.client, club.kit.client]
    _ = worlds.secretly_either(
      owner: club.jo.client,
      outsiders: outsiders,
      () => club.jo.client.post_call(Server.judging.mark(place, :gold)),
      () => club.jo.client.post_call(Server.judging.mark(place, other_mark)),
    )
    probe_judging(club, march, outsiders)
  })
}

test "on paper, nobody but the copier, the checker and the judge can tell a print's mark" {
  set_time_limit(10m)
  two_worlds.run(play, worlds => {
    (club, tom, cy) = (new_club(), someone("Tom", :secretary), someone("Cy"))
    march = club.plan(3, club.jo)
    club.ann.enter(march, ["Owl", "Fox"])
    club.sue.start_on_paper(march)
    club.sue.send(Server.judging.mark_the_rest(club.sue.unmarked(march)))
    expect club.sue.try_name_checker(march, cy) == ""
      and club.sue.try_name_checker(march, club.bo) == ""

    // Cy was the checker until Bo was named.
    place = club.sue.place_of(march, "Owl")
    outsiders = [club.ann.client, tom.client, cy.client, club.kit.client]
    _ = worlds.secretly_either(
      owner: club.sue.client,
      outsiders: outsiders,
      () => club.sue.client.post_call(Server.judging.mark(place, :gold)),
      () => club.sue.client.post_call(Server.judging.mark(place, :silver)),
    )

    // This guess is right in one world, and would be answered differently if it were compared.
    guess = Seen.of(Copied { meeting_id: march, round: 0, marks: [:nothing, :gold] })
    for outsider in outsiders {
      _ = outsider.post_call(Server.paper.confirm(guess))
      _ = outsider.post_call(Server.paper.name_checker(march, 0, club.ann.id))
      _ = outsider.post_call(Server.judging.mark(place, :gold))
      _ = outsider.post_call(Server.judging.mark_the_rest(club.sue.unmarked(march)))
    }

    probe_judging(club, march, outsiders)
  })
}

// The probes guess this remark, and would be answered differently if the guess were compared.
fn leave_remark(club: Club, place: Place) -> Reply {
  club.jo.client.post_call(Server.judging.remark(place, Edit.of("", "A guess.")))
}

test "nobody but the judge can tell that a print has a remark before the meeting closes" {
  set_time_limit(10m)
  two_worlds.run(play, worlds => {
    club = new_club()
    march = club.march_under_way(["Owl", "Fox"])
    place = club.jo.place_of(march, "Owl")
    outsiders = [club.ann.client, club.sue.client, club.kit.client]
    _ = worlds.secretly(
      owner: club.jo.client,
      outsiders: outsiders,
      () => leave_remark(club, place),
    )
    probe_judging(club, march, outsiders)
  })
}

test "only its maker and its judge can tell afterward, even if another judge has the second try" {
  set_time_limit(10m)
  two_worlds.run(play, worlds => {
    (club, cy) = (new_club(), someone("Cy"))
    first = club.plan_on(in_2027(3, 1), club.jo)
    club.ann.enter(first, ["Owl", "Fox"])
    club.start(first)
    places = [club.jo.place_of(first, "Owl"), club.jo.place_of(first, "Fox")]
    outsiders = [club.kit.client, club.sue.client, cy.client]
    _ = worlds.secretly(owner: club.ann.client, outsiders: outsiders, () => {
      _ = leave_remark(club, places[0])
      leave_remark(club, places[1])
    })

    club.jo.mark_all(first, [("Owl", :nothing), ("Fox", :gold)])
    club.close(first)
    second = club.plan_on(in_2027(3, 3), club.kit)
    club.ann.enter(second, ["Owl"])
    probe_each_stage(Club { ..club, jo: club.kit }, cy, second, "Owl", outsiders)
  })
}

test "only the secretary can tell what a member's email address is" {
  set_time_limit(10m)
  two_worlds.run(play, worlds => {
    (sue, outsiders) = (secretary().client, [someone("bo").client, anonymous()])
    _ = worlds.secretly_either(
      owner: sue,
      outsiders: outsiders,
      () => sue.post_call(Server.people.invite("Ann", "ann@example.com", :member)),
      () => sue.post_call(Server.people.invite("Ann", "amy@example.com", :member)),
    )
    setting = Server.grades.set(Seen.of([]), Edit.of(ladder.usual(), ladder.usual()))
    for client in outsiders[..] + [sue] { _ = client.post_call(setting) }
  })
}
