// A night at which sixty members show three prints each.
import test_tabs { css }
import server/scenarios
import ./club { Club, new_club, secretary, someone }
import ./entries { Title }
import ./judging { Place }
import ./main { play }
import ./results

with scenarios

// Every tenth has 80 characters, and every other one of those has nowhere to break.
fn title_of(number: Int) -> Title {
  filling = if number % 20 == 0 {
    "W".repeat(77)
  } else if number % 10 == 0 {
    " Wharf!".repeat(11)
  } else {
    ""
  }

  Title.of(number.zero_pad(3) + filling) else never
}

fn large_meeting(edit club: Club) -> Text {
  march = club.plan(3, club.jo)
  for i in 0..60 {
    someone("Member{i}").enter(march, [title_of(i + 1), title_of(i + 61), title_of(i + 121)])
  }

  // Each invitation signs her in, and an account keeps only its latest sessions.
  club.sue = secretary()
  march
}

test "a judge on screen gives 30 awards, and the other 150 prints none with one press"
    with test_tabs {
  set_time_limit(5m)
  play(() => {
    var club = new_club()
    march = large_meeting(edit club)
    club.start(march)
    for number in 1..=30 {
      club.jo.mark(march, title_of(number * 6), if number <= 10 { :gold } else { :silver })
    }

    tab = club.jo.client.open_tab("/meetings/{march}")
    tab.click("No award for the rest")
    expect tab.has_text(css("dialog"), "Give 150 unmarked prints no award?")
    tab.click("Give no award")
    expect tab.texts(css("#given .award")) == ["10 gold", "20 silver"]

    place = Place { meeting_id: march, round: 0, number: 1, title: "001" }
    expect club.sue.send(Server.judging.mark(place, :gold)) fails e and e.kind is :forbidden
    expect club.sue.marks(march).all(mark => mark is none)
    club.close(march)
    placings = club.ann.send(Server.results.of_meeting(march)).placings
    expect placings.size == 180
    expect placings.filter(it => it.award is not :nothing).map(it => it.title)
      == List.filled_by(30, i => title_of(6 * (i + 1)))
    tab.reload()
    expect tab.count(css("#winners li")) == 30 and tab.count(css("#copied-by")) == 0
  })
}

test "the sheet prints all 180 rows, with no title cut off" with test_tabs {
  set_time_limit(5m)
  play(() => {
    var club = new_club()
    march = large_meeting(edit club)
    club.sue.start_on_paper(march)
    tab = club.sue.client.open_tab("/meetings/{march}/sheet")
    tab.set_printing(true)

    // A4 is this wide between its margins.
    tab.resize(700, 1000)
    expect tab.texts(css("td cite")) == List.filled_by(180, i => Text(title_of(i + 1)))
    (titles, boxes) = (tab.bounding_boxes(css("td cite")), tab.bounding_boxes(css(".boxes")))
    cells = tab.bounding_boxes(css("td:has(cite)"))
    for i, title in titles {
      expect title.x + title.width <= boxes[i].x and boxes[i].x + boxes[i].width <= 700.0
      expect title.y + title.height <= cells[i].y + cells[i].height
    }
  })
}
