import server/access_test { Customer }
import server/request_search
import server/scenarios
import ./account { joined, signed_in }
import ./club { Club, in_2027, secretary, someone }
import ./entries
import ./grades
import ./guests
import ./judging
import ./main { play }
import ./paper
import ./people { invited }
import ./planning

// This fails if a user can see or change what's another's, or use what's only for the
// secretary. It finds each export by itself. What the whole club is meant to share is listed here,
// and secrets.tests checks that those routes give nothing else away.
test "each route keeps users apart" with scenarios {
  set_time_limit(5m)
  access_test.run(play, set_up_users, [
    :shared("/_calls/account/join"),
    :shared("/_calls/reset/*"),
    :shared("/_calls/meetings/*"),
    :shared("/_calls/results/*"),
    :shared("/_calls/careers/of_member"),
    :shared("/_calls/standings/everyone"),
    :shared("/_calls/grades/all"),
    :shared("/_calls/judging/wall"),
    :shared_input("/_calls/entries/*", "meeting_id"),
  ])
}

// This sends thousands of generated requests, and fails if one breaks a rule or gets a 500.
test "no request breaks a rule" (seed: request_search.Seed) with scenarios {
  set_time_limit(60m)
  request_search.run(play, seed, set_up_users)
}

// What a role may use is listed after `except`, so that a route that's added later is refused too.
const not_for_newcomers = """
  /_calls/* except /_calls/account/* /_calls/reset/* /_calls/session /_calls/sign_out
  """

const not_for_judges = """
  /_calls/* except /_calls/account/* /_calls/reset/* /_calls/session /_calls/sign_out
  /_calls/meetings/* /_calls/judging/* /_calls/results/*
  """

// This is called for each of two users, on one server. If the test can't make an export work, it
// prints a line to add here, and a release waits for that.
fn set_up_users(name: Str) -> Customer {
  (sue, member, judge) = (secretary(), someone(name), someone("judge-{name}", :judge))
  (newcomer, signed_out) = (joined("new-{name}"), joined("old-{name}"))
  expect signed_out.post("/_calls/sign_out", "").status() == 204
  leaver = someone("left-{name}", :secretary)

  // Each member has a result, and a print in a meeting to come. Meetings are judged in date order,
  // so these take the first days, ahead of any that the test plans by itself.
  club = Club { sue, ann: member, bo: member, jo: judge, kit: judge }
  turn = if name == access_test.names[0] { 0 } else { 1 }
  _ = sue.send(sue.setting_starting_grade(member.id, 0, 1))
  _ = sue.send(Server.grades.would_promote(sue.send(Server.grades.all())))
  add_and_remove_a_guest(club)
  make_and_undo_mistakes(club, in_2027(3, 1 + turn))
  hold_with_remark(club, in_2027(3, 1 + turn), "A study of the {name}")
  next = club.plan(8 + turn, judge)
  member.enter(next, ["The {name} at dawn"])
  entered = member.send(Server.entries.mine(next)).entered[0]
  correction = calls.Edit.of(entered.title, "The {name} at dusk")
  _ = member.send(Server.entries.correct_title(entered.id, correction))

  Customer {
    people: [member.client, judge.client],
    staff: [sue.client],
    staff_only: [
      "/_calls/people/*",
      "/_calls/guests/*",
      "/_calls/paper/* except /_calls/paper/confirm",
      "/_calls/planning/*",
      "/_calls/night/*",
      "/_calls/grades/* except /_calls/grades/all",
    ],
    refused: [
      (signed_out, "/_calls/account/me"),
      (newcomer, not_for_newcomers),
      (judge.client, not_for_judges),
    ],
    leavers: [(leaver.client, sue.client.new_call(Server.people.set_disabled(leaver.id, true)))],
  }
}

fn hold_with_remark(club: Club, date: time.Date, title: entries.Title) {
  id = club.plan_on(date, club.jo)
  club.ann.enter(id, [title])
  club.start(id)
  _ = club.jo.send(
    Server.judging.remark(club.jo.place_of(id, title), calls.Edit.of("", "Well seen."))
  )
  club.jo.send(Server.judging.mark_the_rest(club.jo.unmarked(id)))
  club.jo.mark(id, title, :silver)
  club.close(id)
}

// The search finds these calls only if the set-up has made them.
fn make_and_undo_mistakes(club: Club, date: time.Date) {
  id = club.plan_on(date, club.jo)
  was = club.sue.send(Server.planning.plan(id))
  _ = club.sue.send(Server.planning.change(id, calls.Edit.of(was, planning.Plan {
    ..was,
    theme: "Water",
  })))

  club.ann.enter(id, ["Owl", "Fox"])
  club.sue.start_on_paper(id)
  _ = club.sue.send(Server.paper.sheet(id))
  club.sue.send(Server.judging.mark_the_rest(club.sue.unmarked(id)))
  expect club.sue.try_name_checker(id, club.ann) == "" and club.ann.try_confirm(id) == ""
  club.reopen(id)
  club.ann.send(Server.entries.withdraw(id, club.ann.send(Server.entries.mine(id)).entered[0].id))
  club.sue.send(Server.planning.cancel(club.seen(id)))
}

fn add_and_remove_a_guest(club: Club) {
  id = club.add_guest("Max").id
  name = club.sue.send(Server.guests.rename(id, calls.Edit.of("Max", "Max Roe")))
  club.sue.send(Server.guests.remove(calls.Seen.of(guests.Guest { id, name })))
}
