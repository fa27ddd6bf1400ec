import server/access_test { Customer }
import server/scenarios { anonymous }
import server/two_worlds
import ./account { joined, signed_in }
import ./club { Club, secretary, someone }
import ./entries
import ./judging
import ./main { play }
import ./night
import ./people { invited }

// This fails if a user can see or change what's another's, or use what's only for the
// secretary. It finds each export by itself. What the whole club is meant to share is listed here.
test "each route keeps users apart" with scenarios {
  set_time_limit(5m)
  access_test.run(play, set_up_users, [
    :shared("/_calls/account/join"),
    :shared("/_calls/reset/*"),
    :shared("/_calls/meetings/*"),
    :shared("/_calls/results/*"),
    :shared("/_calls/careers/of_member"),
    :shared("/_calls/standings/everyone"),
    :shared("/_calls/grades/all"),
    :shared("/_calls/judging/wall"),
    :shared_input("/_calls/entries/*", "meeting_id"),
  ])
}

// The test above lets a `:shared` route send anything. This one plays a scene twice, changing only
// a secret, and fails if any route then sends an outsider something different.
test "only the secretary can tell what a member's email address is" with scenarios {
  set_time_limit(5m)
  two_worlds.run(play, worlds => {
    (admin, (bo, _)) = (signed_in("admin"), invited("bo"))
    _ = worlds.secretly_either(
      owner: admin,
      outsiders: [bo, anonymous()],
      () => admin.post_call(Server.people.invite("Ann", "ann@example.com", :member)),
      () => admin.post_call(Server.people.invite("Ann", "amy@example.com", :member)),
    )
  })
}

// What a role may use is listed after `except`, so that a route that's added later is refused too.
const not_for_newcomers = """
  /_calls/* except /_calls/account/* /_calls/reset/* /_calls/session /_calls/sign_out
  """

const not_for_judges = """
  /_calls/* except /_calls/account/* /_calls/reset/* /_calls/session /_calls/sign_out
  /_calls/meetings/* /_calls/judging/* /_calls/results/*
  """

// This is called for each of two users, on one server. If the test can't make an export work, it
// prints a line to add here, and a release waits for that.
fn set_up_users(name: Str) -> Customer {
  (sue, member, judge) = (secretary(), someone(name), someone("judge-{name}", :judge))
  (newcomer, signed_out) = (joined("new-{name}"), joined("old-{name}"))
  expect signed_out.post("/_calls/sign_out", "").status() == 204
  leaver = someone("left-{name}", :secretary)

  // Each member has a result, and a print in a meeting to come.
  club = Club { sue, ann: member, bo: member, jo: judge, kit: judge }
  turn = if name == access_test.names[0] { 0 } else { 1 }
  hold_with_remark(club, 3 + turn, "A study of the {name}")
  member.enter(club.plan(8 + turn, judge), ["The {name} at dawn"])

  Customer {
    people: [member.client, judge.client],
    staff: [sue.client],
    staff_only: [
      "/_calls/people/*",
      "/_calls/planning/*",
      "/_calls/night/*",
      "/_calls/grades/* except /_calls/grades/all",
    ],
    refused: [
      (signed_out, "/_calls/account/me"),
      (newcomer, not_for_newcomers),
      (judge.client, not_for_judges),
    ],
    leavers: [(leaver.client, sue.client.new_call(Server.people.set_disabled(leaver.id, true)))],
  }
}

fn hold_with_remark(club: Club, month: Int, title: entries.Title) {
  id = club.plan(month, club.jo)
  club.ann.enter(id, [title])
  club.start(id)
  _ = club.jo.send(
    Server.judging.remark(club.jo.place_of(id, title), calls.Edit.of("", "Well seen."))
  )
  club.jo.mark(id, title, :silver)
  club.sue.send(Server.night.close(club.seen(id)))
}
