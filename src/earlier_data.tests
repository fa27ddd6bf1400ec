// Fakes what an earlier build left on the disk, for scenes that start from rows which today's build
// can't save, since they break its rules or lack its fields.
import error
import server/members
import server/password_reset
import server/saved_state { Tx }
import server/store
import ../share/ladder { Ladder }
import ./main { play_after }
import ./prints { Entry, Title }
import ./promotion { Showing }
import ./roles { Role }
import ./state { Career, Meeting, UserName }

// A print as it was saved before titles could be corrected.
pub data EarlierPrint {
  maker_id: Text,
  title: Title,
  showings: List<Showing> = [],
  entry: Entry? = none,
}

// The saved data without its rules, and without the table of papers.
pub data EarlierState {
  ladder: Ladder = ladder.usual(),
  names: store.Table<Text, UserName> = store.Table(),
  guests: store.Table<Text, UserName> = store.Table(),
  meetings: store.Table<Text, Meeting> = store.Table(),
  careers: store.Table<Text, Career> = store.Table(),
  prints: store.Table<Text, EarlierPrint> = store.Table(),
}

pub EarlierState is store.Tables

pub EarlierState is saved_state.Stored {
  keeps_members = true
  keeps_jobs = true

  fn rules(_before: EarlierState, _after: EarlierState, edit _tx: saved_state.Tx) {}
}

const database = saved_state.Database<EarlierState>.new()

// Starts the server on what `fill` saves, and runs a scene. `fill` is given the first secretary's
// id.
pub fn play_on_saved(
  fill: concurrent fn(edit EarlierState, edit Tx, Str) fails error.Error,
  scene: fn(),
) {
  play_after(() => {
    with saved_state.Store = database.open(state.store_options) {
      members.add_admin_from_env_with(
        "ADMIN_EMAIL",
        "ADMIN_PASSWORD",
        database,
        Role.secretary.rank(),
        (draft, secretary) => fill(edit draft.state, edit draft.tx, secretary.id),
      )
      database.close()
    }
  }, scene)
}

// Saves an account as invited, so that a scene's invitation gives them the same one. Returns its
// id.
pub fn invite(edit tx: Tx, email: Str) -> Text {
  password_reset.invite(edit tx, email, members.allowed_by_app(), database).id
}
