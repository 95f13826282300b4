// Proposing a correction, by editing a copy of the passage.
import drafts
import editing { Draft }
import json
import router
import ../../share/edition { Edition }
import ../../share/revision { Revision, unmoved }
import ../../src/corrections { Reason, Title }
import ../../src/passages
import ./earlier_draft { CarriedOnNotice, EarlierDraft, Recovered }
import ./layout { Field, Shell }
import ./revision_editor { RevisionEditor, labels_today, sources_in }
import ./sheet { Sheet }
import ./starting_point { starting_point }
import ./tab_editor { finished_tab, sheet_in }

const form_id = "propose-form"

// Devices have drafts under this name, so changing it would lose them.
const draft_name = "revision"

// `original` is the edition that its author began from, which the server checks. Once they've begun
// it doesn't follow the passage, so the tab never changes under someone who is typing. It's held as
// JSON, since the device can't keep a draft's arrays, and so couldn't bring it back once the
// passage changed.
// `sources` is as in a Revision.
data NewCorrection {
  original: Text,
  sheet: Sheet,
  sources: List<Int?>,
  title: Title,
  reason: Reason,
}

fn begin_from(edit draft: Draft<NewCorrection>, edition: Edition) {
  draft.original.set(json.encode(edition))
  draft.sheet.set(Sheet.of_tab(edition.tab))
  draft.sources.set(unmoved(edition.tab.bars.size))
}

fn edition_in(text: Str) -> Edition {
  json.try_decode<Edition>(text) else panic("it's only ever set to a whole edition")
}

view ProposeScreen(id: Text) at "/passages/{id}/correct" in Shell {
  live passage = await Server.passages.get(id)
  live start = starting_point(form_id, @passage.edition)
  var draft =
    Draft<NewCorrection>.blank().preset((edit new) => begin_from(edit new, @start.edition))
  var is_carried_on = false
  var is_sent = false

  live original = edition_in(@draft.original.text())
  live sheet = sheet_in(@draft.sheet)
  live sources = sources_in(@draft.sources)
  live edited = Revision { before: @original, after: @sheet.tab(), sources: @sources }
  live labels = labels_today(@edited, @passage.edition)

  fn start_over() {
    (title, reason) = (Text(@draft.title.text()), Text(@draft.reason.text()))
    await @start.restart_from_today()
    editing.enter(edit @draft.title, title)
    editing.enter(edit @draft.reason, reason)
  }

  fn carry_on(earlier: Recovered) {
    begin_from(edit @draft, Edition.first(earlier.original))
    @draft.sheet.set(earlier.sheet)
    editing.enter(edit @draft.title, earlier.title)
    editing.enter(edit @draft.reason, earlier.reason)
    @is_carried_on = true
  }

  fn discard_carried_on() {
    @is_carried_on = false
    await @start.follow_passage()
  }

  fn propose(new: NewCorrection) -> Text {
    revision = Revision {
      before: edition_in(new.original),
      after: finished_tab(new.sheet, @labels),
      sources: new.sources,
    }

    await Server.corrections.propose(id, revision, new.title, new.reason)
  }

  <title>"Correct {@passage.details.song}"</title>
  <header>
    <hgroup>
      <h1>"How do you hear it?"</h1>
      <p>
        <a href="/passages/{id}">"{@passage.details.song}: {@passage.details.section}"</a>
        " · Change whatever is wrong. One point at a time is easiest to agree on."
      </p>
    </hgroup>
  </header>
  <CorrectedMeanwhile edited={@edited} today={@passage.edition}/>

  // A draft from before bars could move waits for a form that's free and is staying.
  if not drafts.exists(draft_name) and not @is_sent {
    <EarlierDraft passage_id={id} on.recover={carry_on(value)}/>
  }

  <form
    id={form_id}
    class="wide-form"
    edits={edit @draft}
    key={id}
    on.input={@start.hold()}
    on.submit={
      correction_id = await propose(form)
      @is_sent = true
      form.reset()
      router.push("/corrections/{correction_id}")
    }
  >
    // Autosave has no event for its Discard, and only resets the form if the draft was in it.
    <div role="presentation" style.display="contents" on.click={@start.follow_if_discarded()}>
      <drafts.Autosave name={draft_name}/>
    </div>
    if @is_carried_on { <CarriedOnNotice on.discard={await discard_carried_on()}/> }
    <RevisionEditor
      draft={edit @draft.sheet}
      sources={edit @draft.sources}
      edited={@edited}
      labels={@labels}
      passage={@passage}
      on.start_over={await start_over()}
    />
    <Field
      label="In a few words"
      value={edit @draft.title}
      placeholder="The last note is an open B"
      required
    />
    <div>
      <label>
        "Make your case"
        <textarea
          value={edit @draft.reason}
          placeholder="Where should people listen, and what will they hear?"
        ></textarea>
      </label>
    </div>
    <footer><button class="primary">"Put it to a vote"</button></footer>
  </form>
}

view CorrectedMeanwhile(edited: Revision, today: Edition) {
  if edited.obstacle(today) is some(obstacle) {
    <p class="alert warning">
      "This passage has been corrected since you began. Your correction is overtaken, as {obstacle.reason()}. Start over to work from today's tab."
    </p>
  } else if today.tab != edited.before.tab or today.bar_ids != edited.before.bar_ids {
    <p class="alert">
      "This passage has been corrected since you began. These are the bars that you began from, and your changes will follow them. Start over to work from today's tab."
    </p>
  }
}
