// What the server accepts in a judging on paper. The screens are in copying.tests, checking.tests
// and sheet.tests.
import calls { Edit }
import tasks
import server/scenarios { kill, start }
import ../share/awards { Award }
import ./club { Club, new_club, Someone, someone }
import ./judging
import ./main { play }
import ./meetings
import ./night
import ./paper_night {
  copy_marks, march_checked_by_bo, march_on_paper, marks_changed, not_checked, only_the_checker,
  only_the_copier, sees_no_mark,
}
import ./people { id_of }
import ./results

with scenarios

fn wrens_award(club: Club, march: Str) -> Award? {
  club.ann.send(Server.results.of_meeting(march)).placings
    .first_where(it => it.title == "Wren")?.award
}

test "on paper, nobody but the copier marks, and nobody remarks" {
  play(() => {
    (club, tom) = (new_club(), someone("Tom", :secretary))
    march = march_on_paper(club)
    club.sue.mark(march, "Owl", :gold)
    place = club.sue.place_of(march, "Fog")
    for other in [copy club.jo, copy tom, copy club.ann] {
      expect other.refusal(Server.judging.mark(place, :gold)) == only_the_copier
      expect other.refusal(Server.judging.mark_the_rest(club.sue.unmarked(march)))
        == only_the_copier
    }

    remarking = Server.judging.remark(place, Edit.of("", "Sharp."))
    expect club.jo.refusal(remarking) == only_the_copier
    expect club.sue.refusal(remarking) == "There are no remarks on paper."
    expect club.jo.marks(march) == [none, none, :gold, none, none]
    expect sees_no_mark(tom, march) and sees_no_mark(club.ann, march)
  })
}

test "a copier has their part only while they're a secretary" {
  play(() => {
    (club, tom) = (new_club(), someone("Tom", :secretary))
    march = march_on_paper(club)
    club.sue.mark(march, "Owl", :gold)
    marking = Server.judging.mark(club.sue.place_of(march, "Fog"), :silver)
    tom.send(Server.people.set_role(club.sue.id, :member))
    expect club.sue.refusal(marking) == only_the_copier
    expect sees_no_mark(club.sue, march)
    tom.send(Server.people.set_role(club.sue.id, :secretary))
    club.sue.send(marking)
    expect club.sue.marks(march) == [none, :silver, :gold, none, none]
  })
}

test "the choice of screen or paper stands until the entries are reopened" {
  play(() => {
    club = new_club()
    march = march_on_paper(club)
    expect club.sue.refusal(Server.night.start_judging(club.seen(march), :screen))
      == "The judging has already started."
    club.reopen(march)
    club.start(march)
    expect club.sue.refusal(Server.night.start_judging(club.seen(march), :paper))
      == "The judging has already started."
    club.jo.send(Server.judging.mark_the_rest(club.jo.unmarked(march)))
    expect sees_no_mark(club.sue, march)
    expect club.try_close(march) == ""
  })
}

test "any change to a mark undoes the check, even if it's changed back" {
  play(() => {
    (club, tom) = (new_club(), someone("Tom", :secretary))
    march = march_checked_by_bo(club)
    closing = club.closing(march)
    club.sue.mark(march, "Wren", :gold)
    expect tom.refusal(closing) == not_checked
    with_the_gold = club.bo.copied(march)
    club.sue.mark(march, "Wren", :silver)
    expect tom.refusal(closing) == not_checked
    kill()
    start([])
    expect tom.refusal(closing) == not_checked
    expect club.bo.refusal(Server.paper.confirm(with_the_gold)) == marks_changed
    expect club.bo.try_confirm(march) == "" and tom.refusal(closing) == ""
    expect wrens_award(club, march) == :silver
    expect club.bo.try_confirm(march) == "This meeting isn't being judged now."
    expect club.sue.try_name_checker(march, club.ann) == "This meeting isn't being judged now."
  })
}

// A mark that's sent with no lag wins every simulated race.
fn refusal_after(lag: Duration, person: Someone, call: calls.ExportCall<()>) -> Text {
  if lag > 0ms { _ = tasks.sleep(lag) }
  person.refusal(call)
}

test "a change that races the closing is refused, or leaves the meeting open and unchecked" {
  lag = each(0ms, 1ms, 50ms)
  play(() => {
    simulate(only: [], () => {
      (club, tom) = (new_club(), someone("Tom", :secretary))
      march = march_checked_by_bo(club)
      marking = Server.judging.mark(club.sue.place_of(march, "Wren"), :gold)
      closing = club.closing(march)
      refusals = tasks.map_index(2, i => if i == 0 {
        refusal_after(lag, club.sue, marking)
      } else {
        tom.refusal(closing)
      })

      meeting = tom.send(Server.meetings.one(march))
      if refusals[0] == "" {
        expect refusals[1] == not_checked and meeting.heading.status is :judging
        expect meeting.copying?.is_checked == false
      } else {
        expect refusals[1] == "" and wrens_award(club, march) == :silver
      }
    })
  })
}

test "a change that races the confirming leaves the marks unchecked" {
  lag = each(0ms, 1ms, 50ms)
  play(() => {
    simulate(only: [], () => {
      club = new_club()
      march = march_on_paper(club)
      copy_marks(club, march)
      expect club.sue.try_name_checker(march, club.bo) == ""
      marking = Server.judging.mark(club.sue.place_of(march, "Wren"), :gold)
      confirming = Server.paper.confirm(club.bo.copied(march))
      _ = tasks.map_index(2, i => if i == 0 {
        refusal_after(lag, club.sue, marking)
      } else {
        club.bo.refusal(confirming)
      })

      expect club.try_close(march) == not_checked
    })
  })
}

test "the copier names any other member as checker, once every print has a mark" {
  play(() => {
    (club, tom) = (new_club(), someone("Tom", :secretary))
    (gone, newcomer) = (someone("Di"), someone("Wyn", :waiting))
    club.sue.send(Server.people.set_disabled(gone.id, true))
    march = march_on_paper(club)
    expect club.sue.try_name_checker(march, club.bo) == "Every print needs a mark first."
    copy_marks(club, march)
    expect club.sue.send(Server.paper.checkers()).map(it => it.name) == ["Ann", "Bo", "Tom"]
    for unfit in [copy club.sue, copy club.jo, gone, newcomer] {
      expect club.sue.try_name_checker(march, unfit) == "Choose another of the club's members."
    }

    expect club.sue.try_name_checker(march, club.bo) == ""
    expect club.bo.marks(march) == [:nothing, :nothing, :gold, :absent, :silver]
    marking = Server.judging.mark(club.sue.place_of(march, "Fog"), :gold)
    confirming = Server.paper.confirm(club.bo.copied(march))
    expect sees_no_mark(club.ann, march) and sees_no_mark(tom, march)
    for other in [copy club.ann, copy tom, copy club.bo] {
      expect other.refusal(marking) == only_the_copier
      expect other.send(Server.paper.name_checker(march, 0, club.ann.id)) fails e
        and e.kind is :forbidden
    }

    for other in [copy club.ann, copy tom, copy club.sue, copy club.jo] {
      expect other.refusal(confirming) == only_the_checker
    }

    club.bo.send(confirming)
    expect club.sue.try_name_checker(march, club.ann) == "" and sees_no_mark(club.bo, march)
    closing = club.closing(march)
    expect club.bo.refusal(confirming) == only_the_checker
      and club.sue.refusal(closing) == not_checked
    expect club.ann.try_confirm(march) == "" and club.sue.refusal(closing) == ""
  })
}

test "a copy that lacks a mark can't be confirmed" {
  play(() => {
    club = new_club()
    march = march_checked_by_bo(club)
    club.sue.send(Server.judging.mark(club.sue.place_of(march, "Fog"), none))
    expect club.bo.try_confirm(march) == "Every print needs a mark first."
    club.sue.send(Server.judging.mark_the_rest(club.sue.unmarked(march)))
    expect club.try_close(march) == not_checked
  })
}

test "a check stands if nothing changes, and whatever becomes of the copier and the checker" {
  role = each(roles.Role.judge, roles.Role.waiting)
  play(() => {
    (club, tom) = (new_club(), someone("Tom", :secretary))
    march = march_checked_by_bo(club)
    (closing, confirming) = (club.closing(march), Server.paper.confirm(club.bo.copied(march)))
    copy_marks(club, march)
    expect club.sue.try_name_checker(march, club.bo) == ""
    tom.send(Server.people.set_role(club.sue.id, :member))
    tom.send(Server.people.set_role(club.bo.id, role))
    expect club.bo.refusal(Server.judging.wall(march)) != "" and club.bo.refusal(confirming) != ""
    expect tom.refusal(closing) == "" and wrens_award(club, march) == :silver
  })
}

test "a checker whose invitation is withdrawn counts as none" {
  play(() => {
    club = new_club()
    march = march_on_paper(club)
    copy_marks(club, march)
    club.sue.send(Server.people.invite("Cy", "cy@example.com", :member))
    cy_id = id_of(club.sue.client, "cy")
    club.sue.send(Server.paper.name_checker(march, 0, cy_id))
    expect club.sue.send(Server.meetings.one(march)).copying?.checker == "Cy"
    club.sue.send(Server.people.withdraw(cy_id))
    expect club.sue.send(Server.meetings.one(march)).copying?.checker is none
    expect club.sue.try_name_checker(march, club.bo) == ""
  })
}

test "nothing that's sent from an earlier judging counts, though the marks are the same" {
  play(() => {
    club = new_club()
    march = march_checked_by_bo(club)
    confirming = Server.paper.confirm(club.bo.copied(march))
    club.reopen(march)
    club.sue.start_on_paper(march)
    copy_marks(club, march)
    expect sees_no_mark(club.bo, march)
    expect club.sue.refusal(Server.paper.name_checker(march, 0, club.bo.id)).contains("reopened")
    expect club.sue.try_name_checker(march, club.bo) == ""
    expect club.bo.refusal(confirming) == marks_changed
    expect club.try_close(march) == not_checked
  })
}
