// Proposing a correction, by editing a copy of the passage.
import browser
import drafts
import editing { Draft }
import form_state
import json
import router
import ../../share/edition { Edition }
import ../../share/revision { Revision, unmoved }
import ../../src/corrections { Reason, Title }
import ../../src/passages
import ./earlier_draft { EarlierDraft, Recovered, has_earlier_draft }
import ./layout { Field, Shell }
import ./revision_editor { RevisionEditor, labels_today, sources_in }
import ./sheet { Sheet }
import ./tab_editor { finished_tab, sheet_in }

// `original` is the edition that its author began from, which the server checks. Once they've begun
// it doesn't follow the passage, so the tab never changes under someone who is typing. It's held as
// JSON, since the device can't keep a draft's arrays, and so couldn't bring it back once the
// passage changed.
// `sources` is as in a Revision.
data NewCorrection {
  original: Text,
  sheet: Sheet,
  sources: List<Int?>,
  title: Title,
  reason: Reason,
}

fn begin_from(edit draft: Draft<NewCorrection>, edition: Edition) {
  draft.original.set(json.encode(edition))
  draft.sheet.set(Sheet.of_tab(edition.tab))
  draft.sources.set(unmoved(edition.tab.bars.size))
}

view ProposeScreen(id: Text) at "/passages/{id}/correct" in Shell {
  live passage = await Server.passages.get(id)

  // The device keeps a draft as the form's preset and the changes to it. A form that's been typed
  // in ignores a new preset, even once the typing is undone, but the device doesn't. So the preset
  // is held from the first change until the form is reset.
  var held: Edition? = none
  live start = @held else @passage.edition
  var draft = Draft<NewCorrection>.blank().preset((edit new) => begin_from(edit new, @start))
  var is_carried_on = false
  var is_sent = false

  live original = edition_in(@draft.original.text())
  live sources = sources_in(@draft.sources)
  live edited = Revision {
    before: @original,
    after: sheet_in(@draft.sheet).tab(),
    sources: @sources,
  }

  live labels = labels_today(@edited, @passage.edition)

  task hold_preset {
    run while form_state.is_dirty("correction")

    @held = @start
  }

  // Empties the form, and gives it this edition, or with none has it follow the passage.
  fn reset_to(edition: Edition?) {
    element = document.element("#correction").as<HTMLFormElement>() else return
    @held = edition
    await next_draw()
    await element.reset()
    await next_draw()
  }

  fn start_over() {
    (title, reason) = (Text(@draft.title.text()), Text(@draft.reason.text()))
    await reset_to(@passage.edition)
    editing.enter(edit @draft.title, title)
    editing.enter(edit @draft.reason, reason)
  }

  // Autosave doesn't say when its Discard has emptied the form.
  action follow_if_discarded() {
    restart if running

    _ = await Window.next_frame()
    if @held is not none and not form_state.is_dirty("correction") { await reset_to(none) }
  }

  fn carry_on(earlier: Recovered) {
    begin_from(edit @draft, Edition.first(earlier.original))
    @draft.sheet.set(earlier.sheet)
    editing.enter(edit @draft.title, earlier.title)
    editing.enter(edit @draft.reason, earlier.reason)
    @is_carried_on = true
  }

  fn propose(new: NewCorrection) -> Text {
    revision = Revision {
      before: edition_in(new.original),
      after: finished_tab(new.sheet, @labels),
      sources: new.sources,
    }

    await Server.corrections.propose(id, revision, new.title, new.reason)
  }

  <title>"Correct {@passage.details.song}"</title>
  <header>
    <hgroup>
      <h1>"How do you hear it?"</h1>
      <p>
        <a href="/passages/{id}">"{@passage.details.song}: {@passage.details.section}"</a>
        " · Change whatever is wrong. One point at a time is easiest to agree on."
      </p>
    </hgroup>
  </header>
  if @edited.obstacle(@passage.edition) is some(obstacle) {
    <p class="alert warning">
      "This passage has been corrected since you began. Your correction is overtaken, as {obstacle.reason()}. Start over to work from today's tab."
    </p>
  } else if @passage.edition.tab != @original.tab or @passage.edition.bar_ids != @original.bar_ids {
    <p class="alert">
      "This passage has been corrected since you began. These are the bars that you began from, and your changes will follow them. Start over to work from today's tab."
    </p>
  }

  // An earlier draft moves into the form, so it waits for one that's free and is staying.
  if has_earlier_draft() and not drafts.exists("revision") and not @is_sent {
    <EarlierDraft passage_id={id} on.recover={carry_on(value)}/>
  }

  <form
    id="correction"
    class="wide-form"
    edits={edit @draft}
    key={id}
    on.input={@held = @start}
    on.submit={
      correction_id = await propose(form)
      @is_sent = true
      form.reset()
      router.push("/corrections/{correction_id}")
    }
  >
    <div role="presentation" style.display="contents" on.click={follow_if_discarded()}>
      <drafts.Autosave name="revision"/>
    </div>
    if @is_carried_on {
      <div class="row" role="status">
        <p>"You typed this earlier, and it hasn't been saved."</p>
        <button
          type="button"
          class="small"
          on.click={
            @held = none
            form.reset()
            @is_carried_on = false
          }
        >
          "Discard"
        </button>
      </div>
    }
    <RevisionEditor
      draft={edit @draft.sheet}
      sources={edit @draft.sources}
      edited={@edited}
      labels={@labels}
      passage={@passage}
      on.start_over={await start_over()}
    />
    <Field
      label="In a few words"
      value={edit @draft.title}
      placeholder="The last note is an open B"
      required
    />
    <div>
      <label>
        "Make your case"
        <textarea
          value={edit @draft.reason}
          placeholder="Where should people listen, and what will they hear?"
        ></textarea>
      </label>
    </div>
    <footer><button class="primary">"Put it to a vote"</button></footer>
  </form>
}

fn edition_in(text: Str) -> Edition {
  json.try_decode<Edition>(text) else panic("it's only ever set to a whole edition")
}
