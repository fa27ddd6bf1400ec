// The secretary's list of guest judges, who have a name and no account.
import calls { Edit, Seen }
import extra/text_order
import server/backend { Staff, Tx }
import ./spelling
import ./state { State }

pub type GuestName = state.UserName

pub data Guest { key id: Text, name: GuestName }

// In the order of their names.
export query list(_: Staff, db: State) -> List<Guest> {
  var all = db.guests.all().to_list().map(((id, name)) => Guest { id, name })
  text_order.sort_by(edit all, guest => guest.name)
  all
}

// Returns the new guest's id.
export mutation add(_: Staff, edit db: State, edit tx: Tx, name: GuestName) -> Text {
  id = tx.new_id()
  check_name(db, id, name)
  db.guests.insert(id, name)
  id
}

export mutation rename(_: Staff, edit db: State, id: Text, name: Edit<GuestName>) -> GuestName {
  new_name = name.over(guest(db, id).name)
  check_name(db, id, new_name)
  db.guests.put(id, new_name)
  new_name
}

export mutation remove(_: Staff, edit db: State, seen: Seen<Guest>) {
  id = seen.value.id
  seen.check_unchanged(guest(db, id))
  if db.is_a_meetings_judge(id) {
    fail calls.invalid("{seen.value.name} is the judge of a meeting, so they can't be removed.")
  }

  db.guests.remove(id)
}

fn guest(db: State, id: Str) -> Guest {
  Guest { id, name: db.guests.get(id) else fail calls.not_found("That guest has been removed.") }
}

fn check_name(db: State, id: Str, name: GuestName) {
  if spelling.key(name) == "" {
    fail calls.invalid("Enter a name that can be seen.", field: "name")
  }

  if db.is_name_taken(name, apart_from: id) {
    fail calls.invalid("Someone under People already has that name.", field: "name")
  }
}

// For someone who is to be a judge with an account, and would count as a second one.
pub fn check_is_no_guests_name(db: State, name: Str) {
  claim fails == any id: Text {
    db.guests.row(id) is some(it) and spelling.key(it) == spelling.key(name)
  }

  key = spelling.key(name)
  if db.guests.all().values().any(it => spelling.key(it) == key) {
    fail calls.invalid("“{name}” is a guest judge's name, so it can't be another judge's.")
  }
}
