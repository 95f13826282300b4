// Brings back an unsaved correction from before bars could move. The device only returns a draft to
// a form that has the same name, key, type and presets as the one that it was typed in. So this is
// that form, without its fields.
//
// `passages.first_tab` and `Edition.is_first` serve only this module, and can go when it does.
import browser
import drafts
import editing { Draft }
import form_state
import ../../share/tab { Tab }
import ../../src/corrections { Reason, Title }
import ../../src/passages
import ./sheet { Sheet }
import ./tab_editor { sheet_in }

const earlier_draft_name = "correction"

data EarlierCorrection { original: Tab, sheet: Sheet, title: Title, reason: Reason }

// It may be unfinished, so its title can be blank and its reason too long.
pub data Recovered { original: Tab, sheet: Sheet, title: Text, reason: Text }

// Hands over this screen's earlier draft, if the device has one.
pub view EarlierDraft(passage_id: Text, on.recover: Recovered) {
  if drafts.exists(earlier_draft_name) {
    <OnFirstTab passage_id={passage_id} on.recover={await on.recover(value)}/>
  }
}

// Autosave only says this of a draft that it brought back itself.
pub view CarriedOnNotice(on.discard) {
  <div class="row" role="status">
    <p>"You typed this earlier, and it hasn't been saved."</p>
    <button type="button" class="small" on.click={on.discard()}>"Discard"</button>
  </div>
}

view OnFirstTab(passage_id: Text, on.recover: Recovered) {
  live first_tab = Server.passages.first_tab(passage_id)

  if @first_tab is some(original) {
    <EarlierForm passage_id={passage_id} original={original} on.recover={await on.recover(value)}/>
  }
}

view EarlierForm(passage_id: Text, original: Tab, on.recover: Recovered) {
  var draft = Draft<EarlierCorrection>.blank().preset((edit new) => {
    new.original.set(original)
    new.sheet.set(Sheet.of_tab(original))
  })

  task watch_for_draft {
    run while form_state.is_dirty("earlier-draft")

    hand_over()
  }

  // The reset erases the earlier draft, and has to be made while this form is still drawn.
  action hand_over() {
    skip if running

    element = document.element("#earlier-draft").as<HTMLFormElement>() else return
    (title, reason) = (Text(@draft.title.text()), Text(@draft.reason.text()))
    recovered = Recovered { original, sheet: sheet_in(@draft.sheet), title, reason }
    await element.reset()
    await on.recover(recovered)
  }

  <form id="earlier-draft" class="wide-form" edits={edit @draft} key={passage_id}>
    <drafts.Autosave name={earlier_draft_name}/>
  </form>
}
