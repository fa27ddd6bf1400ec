// As a form or a question closes, a second tap on its button would land on whichever print is now
// there. So for a second, no print on the page takes a tap.
import ../../src/state { Hung }

var unpaused: Int? = none

// `apart_from` is the number of the print whose form it was, which goes on taking taps.
pub action start(apart_from: Int? = none) {
  restart if running

  @unpaused = apart_from
  await sleep(1s)
}

pub fn is_paused(print: Hung) -> Bool { start.running and @unpaused != print.number }
