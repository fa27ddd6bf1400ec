// Giving and wiping the marks and remarks of the prints that are being judged.
part of state

pub fn State.set_mark(edit self, id: Str, given: Mark?) {
  (print, entry) = @entered_print(id)
  if given != entry.mark { @undo_check(entry.meeting_id) }
  @prints.put(id, Print { ..print, entry: Entry { ..entry, mark: given } })
}

// Whether that print now has this mark, whichever it had before, and no other print has changed.
pub spec fn State.gives_only(self, before: State, id: Str, given: Mark?) -> Bool {
  entry_in(@prints.row(id)) is some(entry)
    and entry.mark == given
    and @prints.differs_only_at(before.prints, id)
}

// Gives no award to each of the meeting's prints that has no mark.
pub fn State.mark_the_rest(edit self, meeting_id: Str) {
  claim every id: Text {
    identical(@prints.row(id), with_the_rest_marked((old @prints).row(id), meeting_id))
  }

  if @is_all_marked(meeting_id) { return }
  @undo_check(meeting_id)
  ids = @prints.all_with_key(it => it.entered_in, meeting_id).keys()
  for done, id in ids {
    invariant every other: Text {
      was = (old @prints).row(other)
      identical(
        @prints.row(other),
        if ids[..done].has(other) { with_the_rest_marked(was, meeting_id) } else { was },
      )
    }

    if @prints.get(id) is some(print) and print.entry is some(entry) and entry.mark is none {
      @prints.put(id, Print { ..print, entry: Entry { ..entry, mark: :nothing } })
    }
  }
}

spec fn with_the_rest_marked(row: Print?, meeting_id: Str) -> Print? {
  print = try row
  entry = print.entry else return row
  if entry.meeting_id != meeting_id or entry.mark is not none { return row }
  Print { ..print, entry: Entry { ..entry, mark: :nothing } }
}

// Returns the remark as it's saved.
pub fn State.set_remark(edit self, id: Str, change: calls.Edit<Remark>) -> Remark {
  (print, entry) = @entered_print(id)
  remark = change.over(entry.remark)
  @prints.put(id, Print { ..print, entry: Entry { ..entry, remark } })
  remark
}

fn State.entered_print(self, id: Str) -> (Print, Entry) {
  print = @prints.get(id) else fail calls.not_found()
  (print, print.entry else fail calls.not_found())
}

fn State.wipe_marks(edit self, meeting_id: Str) {
  claim every id: Text {
    meeting_in(@prints.row(id)) == meeting_in((old @prints).row(id))
  }

  claim every id: Text { is_blank_if_in(@prints.row(id), meeting_id) }

  ids = @prints.all_with_key(it => it.entered_in, meeting_id).keys()
  for done, id in ids {
    invariant every other: Text {
      is_blank_if_in(@prints.row(other), meeting_id) or ids[done..].has(other)
    }

    invariant every other: Text {
      meeting_in(@prints.row(other)) == meeting_in((old @prints).row(other))
    }

    if @prints.get(id) is some(print) and print.is_entered_in(meeting_id) {
      @prints.put(id, Print { ..print, entry: Entry { meeting_id } })
    }
  }
}
