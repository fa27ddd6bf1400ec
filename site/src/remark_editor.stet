// Where the judge writes a few words for a print's maker.
import editing { Draft }
import icons { Icon }
import ../../src/judging { Place, Remark }

pub view RemarkEditor(place: Place, remark: Remark, on.close) {
  var is_editing = false

  if @is_editing {
    <RemarkForm
      place={place}
      remark={remark}
      on.close={
        @is_editing = false
        on.close()
      }
    />
  } else {
    if not remark.is_blank() { <q class="remark">{remark}</q> }
    <button
      class="ghost small remark-button"
      aria-label="Remark on number {place.number}"
      on.click={@is_editing = true}
    >
      <Icon name={icons.pencil}/>
      if remark.is_blank() { "Add a remark" } else { "Change the remark" }
    </button>
  }
}

view RemarkForm(place: Place, remark: Remark, on.close) {
  var draft = Draft.of(remark)

  <form
    edits={edit @draft}
    key="{place.meeting_id} {place.round} {place.number}"
    on.submit={
      await Server.judging.remark(place, form)
      await on.close()
    }
  >
    <div>
      <label>"For the maker's eyes only" <textarea value={edit @draft} autofocus></textarea></label>
    </div>
    <footer>
      <button type="button" class="small" on.click={on.close()}>"Cancel"</button>
      <button class="small primary">"Save"</button>
    </footer>
  </form>
}
