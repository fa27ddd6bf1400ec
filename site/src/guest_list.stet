// The guest judges, on the secretary's People screen.
import avatar { Avatar }
import calls
import editing { Draft }
import widgets/dialog
import ../../src/guests { Guest }
import ./layout { Field }

pub view GuestList(all: List<Guest>) {
  <section>
    <hgroup>
      <h2>"Guest judges"</h2>
      <p>"A guest has no account, and judges on paper. Add each once, however often they visit."</p>
    </hgroup>
    if all.is_empty() { <p class="empty">"There are no guest judges yet."</p> }
    <ul class="list" id="guests">
      for guest in all { <GuestRow guest={guest}/> }
    </ul>
    <form
      class="entry-form"
      on.submit={
        _ = await Server.guests.add(form)
        form.reset()
      }
    >
      <div>
        <input
          name="name"
          aria-label="A guest's name"
          placeholder="A guest's name"
          required
          autocomplete="off"
        />
      </div>
      <button>"Add a guest"</button>
    </form>
  </section>
}

view GuestRow(guest: Guest) {
  live decision = calls.deciding_on(guest)
  var is_renaming = false

  fn remove() {
    if await dialog.confirm("Remove {guest.name}?", accept: "Remove them", is_destructive: true) {
      await Server.guests.remove(@decision.seen)
    }
  }

  <li tabindex="-1">
    <Avatar name={guest.name}/>
    <div class="guest-name">{guest.name}</div>
    <button class="ghost small" aria-label="Rename {guest.name}" on.click={@is_renaming = true}>
      "Rename"
    </button>
    <button class="ghost small" aria-label="Remove {guest.name}" on.click={await remove()}>
      "Remove"
    </button>
    if @is_renaming {
      <RenameDialog guest={guest} on.close={@is_renaming = false}/>
    }
  </li>
}

view RenameDialog(guest: Guest, on.close) {
  var draft = Draft.of(guest.name)

  <dialog.Dialog aria-label="Rename a guest" on.close={on.close()}>
    <form
      edits={edit @draft}
      key={guest.id}
      on.submit={
        await Server.guests.rename(guest.id, form)
        await on.close()
      }
    >
      <h2>"Rename a guest"</h2>
      <Field label="Their name" value={edit @draft} required autocomplete="off"/>
      <p class="muted">"They're still the same judge, so the new name shows in old results too."</p>
      <footer>
        <button type="button" on.click={on.close()}>"Cancel"</button>
        <button class="primary">"Save"</button>
      </footer>
    </form>
  </dialog.Dialog>
}
