import test_tabs { open_tab }
import server/scenarios { TestClient, anonymous, checkpoint, wait }
import ../share/ladder
import ./account { mailed_code, signed_in }
import ./club
import ./main { play }
import ./people
import ./planning
import ./reset
import ./roles { Role }

// Returns someone whom the secretary has invited, and their account's id.
pub fn invited(name: Str, role: Role = :member) -> (TestClient, Text) {
  (admin, since) = (signed_in("admin"), checkpoint())
  admin.send(Server.people.invite(name, "{name.lower_ascii()}@example.com", role))
  anonymous().send(Server.reset.set_password(mailed_code(name, since), "a-password"))
  (signed_in(name), id_of(admin, name))
}

pub fn id_of(staff: TestClient, name: Str) -> Text {
  everyone = staff.send(Server.people.list())
  copy (everyone.first_where(it => it.email == "{name.lower_ascii()}@example.com")
    else panic("not listed")).id
}

test "the secretary invites a deputy, demotes them, and disables them" with scenarios, test_tabs {
  play(() => {
    (office, since) = (signed_in("admin").open_tab("/people"), checkpoint())
    office.click("Invite someone")
    office.type("Their name", "ann")
    office.type("Their email", "ann@example.com")
    office.type("Their role", "secretary")
    office.click("Invite")
    anonymous().send(Server.reset.set_password(mailed_code("ann", since), "a-password"))

    ann = signed_in("ann")
    expect ann.send(Server.people.list()).size == 2
    office.click("Change ann@example.com")
    office.click("Make a member")
    expect ann.send(Server.people.list()) fails e and e.kind is :forbidden
    office.click("Change ann@example.com")
    office.click("Disable")
    expect ann.send(Server.people.list()) fails e and e.kind is :signed_out
  })
}

test "nobody else can invite, give a role or disable anyone" with scenarios {
  role = each(Role.waiting, Role.judge, Role.member)
  play(() => {
    ((ann, ann_id), (_, bo_id)) = (invited("ann", role), invited("bo", :waiting))
    inviting = Server.people.invite("cy", "cy@example.com", :member)
    expect ann.send(inviting) fails e and e.kind is :forbidden
    expect ann.send(Server.people.set_role(ann_id, :secretary)) fails e and e.kind is :forbidden
    expect ann.send(Server.people.set_disabled(bo_id, true)) fails e and e.kind is :forbidden
  })
}

test "a secretary can disable another, even the first, but not themselves" with scenarios {
  play(() => {
    ((ann, ann_id), first) = (invited("ann", :secretary), signed_in("admin"))
    ann.send(Server.people.set_disabled(id_of(ann, "admin"), true))
    expect first.send(Server.people.list()) fails e and e.kind is :signed_out
    expect ann.send(Server.people.set_disabled(ann_id, true)) fails e and e.kind is :forbidden
  })
}

test "withdrawing an invitation leaves no meeting or grade with a nameless person" with scenarios {
  play(() => {
    sue = club.secretary()
    sue.send(Server.people.invite("Jo", "jo@example.com", :judge))
    sue.send(Server.people.invite("Cy", "cy@example.com", :member))
    (jo_id, cy_id) = (id_of(sue.client, "jo"), id_of(sue.client, "cy"))
    _ = sue.send(Server.planning.schedule(planning.Plan { date: club.in_2027(3), judge_id: jo_id }))
    expect sue.refusal(Server.people.withdraw(jo_id)).contains("booked to judge")

    _ = sue.send(sue.setting_starting_grade(cy_id, 0, 4))
    sue.send(Server.people.withdraw(cy_id))
    shorter = ladder.Ladder { lowest: "Novice", steps: [ladder.Step { name: "Expert", points: 5 }] }
    expect sue.refusal(Server.grades.set(calls.Seen.of([]), calls.Edit.of(ladder.usual(), shorter)))
      == ""
  })
}

test "an invitation that has a grade isn't withdrawn while a past meeting awaits its results"
    with scenarios {
  play(() => {
    sue = club.secretary()
    for name in ["cy", "di"] {
      sue.send(Server.people.invite("Someone", "{name}@example.com", :member))
    }

    (cy_id, di_id) = (id_of(sue.client, "cy"), id_of(sue.client, "di"))
    _ = sue.send(sue.setting_starting_grade(cy_id, 0, 4))
    _ = sue.send(Server.planning.schedule(planning.Plan { date: club.in_2027(3, 1) }))
    wait(16h)
    expect sue.refusal(Server.people.withdraw(cy_id)).starts_with("A past meeting")
    expect sue.refusal(Server.people.withdraw(di_id)) == ""
  })
}
