// Canceling a meeting, which gives its prints back to their makers untried.
part of state

pub fn State.cancel_meeting(edit self, meeting_id: Str) {
  claim if (old self).has_sound_prints() { @has_sound_prints() }
  claim @only_empties(old self, meeting_id)

  ids = @prints.all_with_key(it => it.entered_in, meeting_id).keys()
  for done, id in ids {
    invariant if (old self).has_sound_prints() { @has_sound_prints() }
    invariant @only_empties(old self, meeting_id)
    invariant every other: Text {
      if meeting_in(@prints.row(other)) == meeting_id { ids[done..].has(other) }
    }

    if @prints.get(id) is some(print) { @drop_entry(id, print) }
  }

  @meetings.remove(meeting_id)
}

// No print has joined a meeting since then, or left any but this one.
spec fn State.only_empties(self, before: State, meeting_id: Str) -> Bool {
  every id: Text {
    (was, now) = (meeting_in(before.prints.row(id)), meeting_in(@prints.row(id)))
    now == was or (was == meeting_id and now is none)
  }
}
