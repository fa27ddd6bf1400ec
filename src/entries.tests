import tasks
import test_tabs { css }
import server/scenarios { kill, start, wait }
import ../share/awards { Mark }
import ./club { in_2027, new_club }
import ./judging
import ./main { play, play_in }
import ./people
import ./planning { Plan }

with scenarios

test "a member enters prints up to the meeting's limit, and withdraws one" with test_tabs {
  play(() => {
    club = new_club()
    march = club.plan(3, club.jo)
    club.bo.enter(march, ["Not Ann's"])
    tab = club.ann.client.open_tab("/meetings/{march}")
    for title in ["  Low   tide ", "Heron"] {
      tab.type("Title of a print", title)
      tab.click("Enter")
    }

    expect tab.texts(css("#own-entries cite")) == ["Heron", "Low tide"]
    expect tab.texts(css(".titles cite")) == ["Heron", "Low tide", "Not Ann's"]
    expect tab.has_text(css("#places-left"), "room for 1 more print.")
    tab.type("Title of a print", "Pier")
    tab.click("Enter")
    expect not tab.is_visible("Enter")
    expect club.ann.refusal(Server.entries.enter(march, "Barn"))
      == "You've entered as many prints as this meeting allows."

    tab.click("Withdraw Heron")
    expect tab.has_text(css("dialog"), "Withdraw “Heron”?")
    tab.click("Withdraw it")
    expect tab.texts(css("#own-entries cite")) == ["Low tide", "Pier"] and tab.is_visible("Enter")
  })
}

test "lowering a meeting's limit removes no entry, and takes no more until there's room" {
  play(() => {
    club = new_club()
    march = club.plan(3, club.jo)
    club.ann.enter(march, ["Heron", "Owl", "Wren"])
    was = club.sue.send(Server.planning.plan(march))
    _ = club.sue.send(Server.planning.change(march, Edit.of(was, Plan { ..was, prints_each: 1 })))
    expect club.ann.send(Server.entries.mine(march)).entered.map(it => it.title)
      == ["Heron", "Owl", "Wren"]

    no_room = "You've entered as many prints as this meeting allows."
    club.ann.send(Server.entries.withdraw(march, club.ann.print_id("Wren")))
    expect club.ann.refusal(Server.entries.enter(march, "Wren")) == no_room
    club.bo.enter(march, ["Barn"])
    expect club.bo.refusal(Server.entries.enter(march, "Pier")) == no_room
    expect club.bo.send(Server.judging.wall(march)).map(it => it.title) == ["Barn", "Heron", "Owl"]
  })
}

test "saying no to withdrawing, trying again or canceling the meeting changes nothing"
    with test_tabs {
  play(() => {
    club = new_club()
    _ = club.hold(3, club.jo, club.ann, [("Heron", :nothing)])
    april = club.plan(4, club.kit)
    club.ann.enter(april, ["Owl"])
    tab = club.ann.client.open_tab("/meetings/{april}")
    tab.click("Withdraw Owl")
    expect tab.texts(css("dialog h2")) == ["Withdraw “Owl”?"]
    tab.click("Cancel")
    tab.click("Try Heron again")
    expect tab.texts(css("dialog h2")) == ["Give “Heron” its second try?"]
    tab.click("Cancel")
    office = club.sue.client.open_tab("/meetings/{april}")
    for button in ["Cancel meeting", "Keep it"] { office.click(button) }

    tab.reload()
    expect tab.texts(css(".titles cite")) == ["Owl"]
    expect tab.texts(css("#own-entries cite")) == ["Owl"]
    expect tab.texts(css("#second-tries cite")) == ["Heron"]
  })
}

test "a print is in one meeting at a time, however its title is typed" {
  play(() => {
    club = new_club()
    (march, april) = (club.plan(3, club.jo), club.plan(4, club.kit))
    club.ann.enter(march, ["Low tide"])
    expect club.ann.refusal(Server.entries.enter(march, "LOW  TIDE "))
      == "You've already entered “Low tide” in this meeting."
    expect club.ann.refusal(Server.entries.enter(april, "low tide"))
      == "“Low tide” is entered in another meeting."

    expect club.ann.send(Server.entries.mine(april)).second_tries.is_empty()

    // Someone else's print may have the same title.
    club.bo.enter(march, ["Low tide"])
    club.sue.send(Server.planning.cancel(club.seen(march)))
    club.ann.enter(april, ["Low tide"])
    expect not club.ann.send(Server.entries.mine(april)).entered[0].is_second_try
  })
}

test "a winner isn't entered again because a phone typed its title differently" {
  play(() => {
    club = new_club()
    _ = club.hold(3, club.jo, club.ann, [("Winter's End", :gold)])
    april = club.plan(4, club.kit)
    retyped: List<Title> = ["Winter’s End", "Winter's End\u{fffc}"]
    for title in retyped {
      expect club.ann.refusal(Server.entries.enter(april, title)).contains("already won")
    }
  })
}

test "a winner isn't entered again with its quotes, dashes or dots in another style"
    with test_tabs {
  play(() => {
    club = new_club()
    march = club.sue.send(Server.planning.schedule(Plan {
      date: in_2027(3),
      judge_id: club.jo.id,
      prints_each: 10,
    }))

    winners: List<Title> = [
      "Jack's Pier", "The \"Ark\"", "'Owl'", "Dawn - Loch", "Wait...", "-5", "Işık",
    ]
    club.ann.enter(march, winners)
    club.judge(march, club.jo, winners.map(title => (title, Mark.silver)))

    april = club.plan(4, club.kit)
    retyped: List<Title> = [
      "Jack´s Pier",
      "Jack`s Pier",
      "The « Ark »",
      "‹Owl›",
      "\"Owl\"",
      "Dawn—Loch",
      "Wait . . .",
      "\u{2212}5",
      "IŞIK",
    ]
    for title in retyped {
      expect club.ann.refusal(Server.entries.enter(april, title)).contains("has already won")
    }

    club.ann.enter(april, ["Jacks Pier", "Dawn Loch", "5"])
    expect club.ann.send(Server.entries.mine(april)).entered.map(it => it.is_second_try)
      == [false, false, false]
    expect club.ann.try_correct("5", "The «Ark»")
      == "You already have a print called “The \"Ark\"”."
    club.bo.enter(april, ["The «Ark»"])
    expect club.bo.client.open_tab("/").texts(css("#own-entries cite")) == ["The «Ark»"]
  })
}

test "a title has something in it that can be seen" {
  play(() => {
    club = new_club()
    march = club.plan(3, club.jo)
    unseen: List<Title> = ["\u{200e}", "\u{ad} \u{fffc}", "\u{2800}"]
    club.ann.enter(march, ["Fog"])
    for title in unseen {
      expect club.ann.try_correct("Fog", title) == "Enter a title that can be seen."
      expect club.ann.refusal(Server.entries.enter(march, title))
        == "Enter a title that can be seen."
    }
  })
}

test "a meeting takes entries until its day is over" {
  play(() => {
    club = new_club()
    tonight = club.sue.send(Server.planning.schedule(Plan { date: in_2027(3, 1) }))
    wait(14h)
    club.ann.enter(tonight, ["Just in time"])
    wait(1h)
    expect club.ann.refusal(Server.entries.enter(tonight, "Too late")).contains("date has passed")
  })
}

test "a print isn't withdrawn after its night, so that night still uses up a try" with test_tabs {
  play(() => {
    club = new_club()
    tonight = club.plan_on(in_2027(3, 1), club.jo)
    club.ann.enter(tonight, ["Fog", "Owl"])
    own = club.ann.send(Server.entries.mine(tonight)).entered
    wait(14h)
    club.ann.send(Server.entries.withdraw(tonight, own[1].id))
    wait(1h)
    expect club.ann.refusal(Server.entries.withdraw(tonight, own[0].id)).contains("date has passed")
    tab = club.ann.client.open_tab("/meetings/{tonight}")
    expect tab.texts(css("#own-entries cite")) == ["Fog"] and not tab.is_visible("Withdraw Fog")

    club.judge(tonight, club.jo, [("Fog", :nothing)])
    april = club.plan(4, club.kit)
    club.ann.enter(april, ["Fog"])
    expect club.ann.send(Server.entries.mine(april)).entered[0].is_second_try
  })
}

test "that day is the club's, and not Greenwich's" {
  play_in("EST5", () => {
    club = new_club()
    tonight = club.plan_on(in_2027(3, 1), club.jo)
    wait(19h)
    club.ann.enter(tonight, ["Just in time"])
    wait(1h)
    expect club.ann.refusal(Server.entries.enter(tonight, "Too late")).contains("date has passed")
  })
}

test "a judge enters nothing, and nobody withdraws someone else's print" {
  play(() => {
    club = new_club()
    march = club.plan(3, club.jo)
    club.ann.enter(march, ["Heron"])
    withdrawing =
      Server.entries.withdraw(march, club.ann.send(Server.entries.mine(march)).entered[0].id)
    expect club.jo.send(Server.entries.enter(march, "Mine")) fails e and e.kind is :forbidden
    expect club.bo.send(withdrawing) fails e and e.kind is :not_found
    expect club.sue.send(withdrawing) fails e and e.kind is :not_found
  })
}

test "a change of role doesn't let anyone judge their own print" {
  play(() => {
    club = new_club()
    march = club.plan(3, club.jo)
    club.ann.enter(march, ["Heron"])
    club.sue.send(Server.people.set_role(club.ann.id, :judge))
    was = club.sue.send(Server.planning.plan(march))
    booking =
      Server.planning.change(march, calls.Edit.of(was, Plan { ..was, judge_id: club.ann.id }))
    expect club.sue.refusal(booking) == "They have a print in this meeting, so they can't judge it."

    club.sue.send(Server.people.set_role(club.jo.id, :member))
    expect club.jo.refusal(Server.entries.enter(march, "Mine")).contains("booked to judge")
  })
}

test "entries that are sent at the same time keep to the limit, and to one of each print" {
  play(() => {
    simulate(only: [], () => {
      club = new_club()
      march = club.plan(3, club.jo)
      titles: List<Title> = ["Owl", "owl", "OWL", "Fox", "Hare", "Stag"]
      replies = tasks.map_index(
        titles.size,
        i => club.ann.client.post_call(Server.entries.enter(march, titles[i])),
      )
      entered = club.ann.send(Server.entries.mine(march)).entered
      expect replies.count(reply => reply.status() == 200) == 3
      expect entered.size == 3 and entered.count(print => print.title.lower_ascii() == "owl") <= 1
    })
  })
}

test "a print is entered once whatever the network does, and outlasts a restart" with test_tabs {
  play(() => {
    club = new_club()
    march = club.plan(3, club.jo)
    tab = club.ann.client.open_tab("/meetings/{march}")
    tab.type("Title of a print", "Heron")
    tab.set_network(each(:lost_request(1), :lost_reply(1), :repeat(5s)))
    tab.click("Enter")
    wait(45s)
    expect tab.value("Title of a print") == "" and not tab.has_text(css("body"), "already")
    kill()
    start([])
    expect club.ann.send(Server.entries.mine(march)).entered.map(print => print.title) == ["Heron"]
  })
}
