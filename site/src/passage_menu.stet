// What a passage's author, or a moderator, can do to it without a vote.
import calls
import editing { Draft }
import icons { Icon }
import router
import widgets/dialog
import widgets/menus
import ../../src/passages { PassagePage }
import ./layout { Field }

pub view PassageMenu(passage: PassagePage) {
  live decision = calls.deciding_on(passage.details)
  var is_editing = false

  action remove() {
    skip if running

    if await dialog.confirm("Remove this passage?", accept: "Remove", is_destructive: true) {
      await Server.passages.remove(passage.id, @decision.seen)
      router.replace("/passages")
    }
  }

  <menus.Menu aria-label="More" class="ghost icon">
    view label() { <Icon name={icons.ellipsis}/> }
    <menus.MenuItem on.click={@is_editing = true}>"Edit details"</menus.MenuItem>
    if passage.may_remove {
      <menus.MenuItem on.click={remove()}>"Remove passage"</menus.MenuItem>
    }
  </menus.Menu>
  if @is_editing {
    <DetailsDialog passage={passage} key={passage.id} on.close={@is_editing = false}/>
  }
}

view DetailsDialog(passage: PassagePage, on.close) {
  var draft = Draft.of(passage.details)

  // A title that was changed before the first correction came has to stay open, to be put back.
  live are_locked = not passage.may_retitle
    and @draft.song.value() == passage.details.song
    and @draft.artist.value() == passage.details.artist
    and @draft.section.value() == passage.details.section

  <dialog.Dialog aria-label="Edit details" on.close={on.close()}>
    <form
      edits={edit @draft}
      key={passage.id}
      on.submit={
        await Server.passages.update(passage.id, form)
        on.close()
      }
    >
      <h2>"Edit details"</h2>
      if not passage.may_retitle {
        <p class="muted">"Since it has corrections, only a moderator can change the titles."</p>
      }
      <Field label="Song" value={edit @draft.song} readonly={@are_locked} required/>
      <Field label="Artist" value={edit @draft.artist} readonly={@are_locked} required/>
      <Field label="Section" value={edit @draft.section} readonly={@are_locked} required/>
      <Field label="Tempo (bpm)" type="number" value={edit @draft.tempo} required/>
      <footer>
        <button class="primary">"Save"</button>
        <button type="button" on.click={on.close()}>"Cancel"</button>
      </footer>
    </form>
  </dialog.Dialog>
}
