// Inviting an address that has been invited already.
import tasks
import test_tabs { css }
import server/scenarios { anonymous, checkpoint, Checkpoint, last_as_reply, move_clock, wait }
import ./account { mailed_code, signed_in, UserName }
import ./club { in_2027, secretary, Someone, someone }
import ./main { play }
import ./meetings
import ./people { id_of }
import ./planning { Plan }
import ./reset
import ./roles { Role }

with scenarios

// The code in the link that has been mailed since then, however its address was spelled.
fn new_code(since: Checkpoint) -> Text? {
  wait(1m)
  mails = since.outgoing_calls("MAIL")
  if mails.is_empty() { return none }
  Text(try last_as_reply(mails).body.lines()[0].cut('#').1)
}

test "a judge who is invited again stays a judge, and is still booked" with test_tabs {
  wants_a_new_link = each(true, false)
  play(() => {
    (sue, start) = (secretary(), checkpoint())
    sue.send(Server.people.invite("Lee", "lee@example.com", :judge))
    var code = mailed_code("lee", start)
    may = sue.send(Server.planning.schedule(Plan {
      date: in_2027(5),
      judge_id: id_of(sue.client, "lee"),
    }))

    (tab, since) = (sue.client.open_tab("/people"), checkpoint())
    tab.click("Invite someone")
    tab.type("Their name", "Lee")
    tab.type("Their email", "lee@example.com")
    tab.click("Invite")
    expect sue.send(Server.planning.judges()).map(it => it.name) == ["Lee"]
    expect tab.has_text(css("dialog"), "Lee is invited as a judge.") and new_code(since) is none
    if wants_a_new_link {
      tab.type("Their role", "judge")
      tab.click("Invite")
      code = mailed_code("lee", since)
    }

    anonymous().send(Server.reset.set_password(code, "a-password"))
    booked = signed_in("lee").send(Server.meetings.list())
    expect booked.map(it => (it.heading.id, it.part)) == [(may, some(:judge_on_screen))]
  })
}

table Address | typed: Str {
  plain       | "lee@example.com"
  capitals    | "Lee@Example.COM"
}

type Step = invite(Role, Address) | set_role(Role) | let_the_link_lapse | withdraw
type Steps = List<Step> where it.size <= 8

fn lees_id(sue: Someone) -> Text {
  copy sue.send(Server.people.list()).filter(it => it.is_invited)[0].id
}

fn lee(sue: Someone) -> (Text, Role)? {
  found = try sue.send(Server.people.list()).first_where(it => it.is_invited)
  (found.name, found.role)
}

// Each run ends by trying every role, since a short one might not invite Lee twice.
test "an invited person's role changes only under People, and a refusal changes nothing" (
  steps: Steps,
) {
  set_time_limit(5m)
  play(() => {
    var sue = secretary(), expected: (Text, Role)? = none, valid_code: Text? = none
    for i, step in steps + Role.all.map(role => Step.invite(role, :plain)) {
      match step {
        :invite(role, address) => {
          (name, since) = (UserName.of("Lee {i}") else never, checkpoint())
          refusal = sue.refusal(Server.people.invite(name, address.typed, role))
          if expected is some((was_called, held)) and held != role {
            expect refusal.starts_with("{was_called} is invited") and refusal.contains(held.name)
            expect new_code(since) is none
          } else {
            (expected, valid_code) = ((name, role), new_code(since))
            expect refusal == "" and valid_code is not none
          }
        }
        :set_role(role) => if expected is some((name, _)) {
          sue.send(Server.people.set_role(lees_id(sue), role))
          expected = (name, role)
        }
        :let_the_link_lapse => {
          move_clock(200h)
          (sue, valid_code) = (secretary(), none)
        }
        :withdraw => if expected is not none {
          sue.send(Server.people.withdraw(lees_id(sue)))
          (expected, valid_code) = (none, none)
        }
      }

      expect lee(sue) == expected
    }

    if valid_code is some(code) {
      anonymous().send(Server.reset.set_password(code, "a-password"))
    }
  })
}

test "of two secretaries who invite Lee at once under different roles, one is refused" {
  play(() => {
    simulate(only: [], () => {
      (dee, sue) = (someone("Dee", :secretary), secretary())
      roles = [Role.judge, Role.member]
      refusals = tasks.map_index(2, i => {
        (if i == 0 { sue } else { dee }).refusal(
          Server.people.invite("Lee", "lee@example.com", roles[i])
        )
      })

      expect refusals.count(it => it == "") == 1
      expect lee(sue) == ("Lee", roles[if refusals[0] == "" { 0 } else { 1 }])
    })
  })
}
