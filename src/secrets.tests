// Each of these plays a scene twice, changing only a secret, and fails if any route then sends an
// outsider something different. That includes routes that are added later.
import calls { Edit, Seen }
import server/scenarios { anonymous, TestClient }
import server/two_worlds
import ../share/ladder
import ./club { Club, new_club, secretary, Someone, someone }
import ./entries
import ./grades
import ./judging
import ./main { play }
import ./night
import ./people
import ./planning

with scenarios

// `two_worlds` can't make up these writes, so each outsider tries them in the scene.
fn try_other_writes(club: Club, meeting_id: Str, outsiders: [TestClient]) {
  (plan, seen) = (club.sue.send(Server.planning.plan(meeting_id)), club.seen(meeting_id))
  for outsider in outsiders {
    _ = outsider.post_call(Server.grades.set(Seen.of([]), Edit.of(ladder.usual(), ladder.usual())))
    _ = outsider.post_call(Server.grades.set_starting_grade(club.ann.id, Edit.of(0, 1)))
    _ = outsider.post_call(Server.planning.change(meeting_id, Edit.of(plan, plan)))
    _ = outsider.post_call(Server.night.close(seen))
  }
}

test "nobody else can tell who entered a print, even while it's being judged" {
  set_time_limit(10m)
  two_worlds.run(play, worlds => {
    (club, cy) = (new_club(), someone("Cy"))
    march = club.plan(3, club.jo)
    club.ann.enter(march, ["Owl"])
    entering = Server.entries.enter(march, "Heron")
    outsiders = [club.jo.client, club.sue.client, cy.client]
    _ = worlds.secretly_either(
      owner: club.ann.client,
      outsiders: outsiders,
      () => club.ann.client.post_call(entering),
      () => club.bo.client.post_call(entering),
    )
    club.start(march)
    club.jo.mark(march, "Heron", :gold)
    try_other_writes(club, march, outsiders)
  })
}

// The maker shows a print that wins nothing, and enters it again.
fn try_twice(club: Club, maker: Someone, first_id: Str, second_id: Str) -> scenarios.Reply {
  maker.enter(first_id, ["Fog"])
  club.judge(first_id, club.kit, [("Fog", :nothing)])
  maker.client.post_call(Server.entries.enter(second_id, "Fog"))
}

test "nothing from a print's first try says who is trying it again" {
  set_time_limit(10m)
  two_worlds.run(play, worlds => {
    club = new_club()
    (march, april) = (club.plan(3, club.kit), club.plan(4, club.kit))
    outsiders = [club.kit.client, club.sue.client]
    _ = worlds.secretly_either(
      owner: club.ann.client,
      outsiders: outsiders,
      () => try_twice(club, club.ann, march, april),
      () => try_twice(club, club.bo, march, april),
    )
    try_other_writes(club, april, outsiders)
  })
}

test "nobody but the judge can tell a print's mark before the meeting closes" {
  set_time_limit(10m)
  two_worlds.run(play, worlds => {
    club = new_club()
    march = club.plan(3, club.jo)

    // The second print stays unmarked, so that the secretary can't find out by closing the meeting.
    club.ann.enter(march, ["Owl", "Fox"])
    club.start(march)
    place = club.jo.place_of(march, "Owl")
    outsiders = [club.ann.client, club.sue.client]
    _ = worlds.secretly_either(
      owner: club.jo.client,
      outsiders: outsiders,
      () => club.jo.client.post_call(Server.judging.mark(place, :gold)),
      () => club.jo.client.post_call(Server.judging.mark(place, :nothing)),
    )
    try_other_writes(club, march, outsiders)
  })
}

test "only the secretary can tell what a member's email address is" {
  set_time_limit(10m)
  two_worlds.run(play, worlds => {
    (sue, outsiders) = (secretary().client, [someone("bo").client, anonymous()])
    _ = worlds.secretly_either(
      owner: sue,
      outsiders: outsiders,
      () => sue.post_call(Server.people.invite("Ann", "ann@example.com", :member)),
      () => sue.post_call(Server.people.invite("Ann", "amy@example.com", :member)),
    )
  })
}
