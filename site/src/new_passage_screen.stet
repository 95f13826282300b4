// Adding a passage, by typing its tab or pasting it.
import calls
import drafts
import editing { Draft }
import icons { Icon }
import router
import extra/code_view
import widgets/dialog
import ../../share/tab { Meter, Setup, max_bars }
import ../../share/tab_text
import ../../src/passages { Details }
import ./layout { Field, Shell }
import ./player { HalfSpeedSwitch, PlayButton }
import ./sheet { Sheet }
import ./tab_editor { TabEditor, TuningAndCapo, finished_tab, labels_from_one, sheet_in }

data NewPassage { sheet: Sheet = Sheet {}, details: Details }

view NewPassageScreen() at "/new-passage" in Shell {
  var draft = Draft<NewPassage>.blank().preset((edit new) => new.details.tempo.set(100))
  var is_pasting = false
  live sheet = sheet_in(@draft.sheet)
  live labels = labels_from_one(@sheet.bar_count)

  fn save(new: NewPassage) -> Text {
    await Server.passages.add(finished_tab(new.sheet, @labels), new.details)
  }

  <title>"Add a passage"</title>
  <header>
    <hgroup>
      <h1>"Add a passage"</h1>
      <p>"Write it as well as you can. From then on, only a vote can change the tab."</p>
    </hgroup>
    <button on.click={@is_pasting = true}><Icon name={icons.clipboard_paste}/>"Paste a tab"</button>
  </header>

  <form
    class="wide-form"
    edits={edit @draft}
    key="new"
    on.submit={
      id = await save(form)
      form.reset()
      router.push("/passages/{id}")
    }
  >
    <drafts.Autosave name="new passage"/>
    <SetupFields sheet={edit @draft.sheet}/>
    <div class="paper">
      <div class="row">
        <PlayButton name="Play" tab={@sheet.tab()} tempo={@draft.details.tempo.value() else 100}/>
        <HalfSpeedSwitch/>
      </div>
      <TabEditor
        draft={edit @draft.sheet}
        labels={@labels}
        has_changes={not @sheet.tab().is_silent()}
      />
    </div>
    <div class="fields">
      <Field label="Song" value={edit @draft.details.song} required/>
      <Field label="Artist" value={edit @draft.details.artist} required/>
      <Field
        label="Section"
        value={edit @draft.details.section}
        placeholder="Intro, or solo at 2:14"
        required
      />
      <Field label="Tempo (bpm)" type="number" value={edit @draft.details.tempo} required/>
    </div>
    <footer><button class="primary">"Add passage"</button></footer>
  </form>
  if @is_pasting {
    <PasteDialog
      setup={@sheet.setup}
      on.read={@draft.sheet.set(value)}
      on.close={@is_pasting = false}
    />
  }
}

view SetupFields(edit sheet: Draft<Sheet>) {
  <div class="fields">
    <TuningAndCapo setup={edit @sheet.setup}/>
    <label>
      "Time"
      <select value={edit @sheet.setup.meter}>
        for meter in Meter.all { <option value={meter.name}>{meter.label}</option> }
      </select>
    </label>
    <label>
      "Length"
      <select value={edit @sheet.bar_count}>
        for count in 1..=max_bars {
          <option value="{count}">{count.with_noun("bar", "bars")}</option>
        }
      </select>
    </label>
  </div>
}

view PasteDialog(setup: Setup, on.read: Sheet, on.close) {
  var text = ""

  fn read_tab() {
    pasted = tab_text.read(@text, setup) catch problem { fail calls.invalid(problem.reason) }
    on.read(Sheet.of_tab(pasted))
    on.close()
  }

  <dialog.Dialog aria-label="Paste a tab" style.width="46rem" on.close={on.close()}>
    <form on.submit={read_tab()}>
      <h2>"Paste a tab"</h2>
      <p class="muted">
        "Six lines, with | between the bars. Text has no exact rhythm, so check the spacing afterward."
      </p>
      <div style.--code-min-height="10rem">
        <code_view.CodeField
          aria-label="Tab as text"
          value={edit @text}
          line_numbers={false}
          autofocus
        />
      </div>
      <footer>
        <button class="primary">"Use this tab"</button>
        <button type="button" on.click={on.close()}>"Cancel"</button>
      </footer>
    </form>
  </dialog.Dialog>
}
