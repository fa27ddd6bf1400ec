// namesakes.tests has the scenes in which the server starts on such rows.
import ../../share/awards { Award }

// However title_key changes, the rows that it comes to call one picture must load, and share its
// tries.
test "saved rows with one title are all loaded, and have two tries between them" (
  pasts: List<Award>,
) {
  var db = sample_state()
  for i, award in pasts {
    row = anns("Heron", [in_march(award)])
    expect not db.prints.has_conflict("heron {i}", row)
    db.prints.put("heron {i}", row)
  }

  var tx = saved_state.fake_tx("ann", Moment.epoch(), Role.member.rank())
  is_accepted = {
    db.enter(edit tx, "may", "Heron")
    true
  } catch _ {
    false
  }

  expect is_accepted == (pasts.size < 2 and pasts.all(award => award is :nothing))
}
