// Where a member corrects the title of a print of their own.
import editing { Draft }
import widgets/dialog
import ../../src/entries { Title }
import ./layout { Field }

pub view TitleDialog(print_id: Text, title: Title, on.close) {
  var draft = Draft.of(title)

  <dialog.Dialog aria-label="Correct a title" on.close={on.close()}>
    <form
      edits={edit @draft}
      key={print_id}
      on.submit={
        await Server.entries.correct_title(print_id, form)
        await on.close()
      }
    >
      <h2>"Correct a title"</h2>
      <Field label="Its title" value={edit @draft} required autocomplete="off"/>
      <p class="muted">"It's still the same print, so the new title shows in old results too."</p>
      <footer>
        <button type="button" on.click={on.close()}>"Cancel"</button>
        <button class="primary">"Save"</button>
      </footer>
    </form>
  </dialog.Dialog>
}
