// Presses the marks in generated ways, on the judge's screen and on the copier's.
import test_tabs { BrowserTab }
import server/scenarios { wait }
import ../share/awards { Mark }
import ./club { new_club }
import ./main { play }

with scenarios

type Number = Int where 1 <= it <= 2
type Way = click | double_click | enter_key

table Pause   | time: Duration {
  none_at_all | 0ms
  short       | 600ms
  long        | 10s
}

// Each button is pressed once for each of its `ways`.
data Presses { number: Number, mark: Mark, ways: List<(Way, Pause)> } where 1 <= ways.size <= 3
type Evening = List<Presses> where 1 <= it.size <= 4

table label(mark: Mark) -> Str {
  :gold    => "Gold"
  :silver  => "Silver"
  :nothing => "No award"
  :absent  => "Not here"
}

fn press(tab: BrowserTab, button: Str, way: Way) {
  match way {
    :click => tab.click(button)
    :double_click => tab.double_click(button)
    :enter_key => tab.press_in(button, "enter")
  }
}

test "a print has the mark that was last pressed, however and however often that was" (
  evening: Evening,
  is_on_paper: Bool,
  is_slow: Bool,
) with test_tabs {
  set_time_limit(5m)
  play(() => {
    club = new_club()
    march = club.plan(3, club.jo)
    club.ann.enter(march, ["Heron", "Owl"])
    if is_on_paper { club.sue.start_on_paper(march) } else { club.start(march) }
    marker = if is_on_paper { club.sue } else { club.jo }
    tab = marker.client.open_tab("/meetings/{march}")
    if is_slow { tab.set_network(:late_request(3s)) }

    var expected: List<Mark?> = [none, none]
    for presses in evening {
      button = "{label(presses.mark)}: number {presses.number}"
      expected[presses.number - 1] = presses.mark
      for (way, pause) in presses.ways {
        press(tab, button, way)
        wait(pause.time)
        expect tab.attribute(button, "aria-pressed") == "true"
      }
    }

    wait(30s)
    expect club.jo.marks(march) == expected
  })
}
