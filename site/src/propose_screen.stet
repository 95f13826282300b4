// Proposing a correction, by editing a copy of the passage.
import calls
import drafts
import editing { Draft }
import json
import router
import ../../share/edition { Edition }
import ../../share/revision { Revision }
import ../../share/tab { Tab }
import ../../src/corrections { Reason, Title }
import ../../src/passages
import ./differences { Differences }
import ./layout { Field, Shell }
import ./player { HalfSpeedSwitch, PlayButton }
import ./sheet { Sheet }
import ./staff { SetupFacts }
import ./tab_editor { TabEditor, finished_tab, sheet_in }

// `original` is the edition that its author began from, which the server checks. Once they've begun
// it doesn't follow the passage, so the tab never changes under someone who is typing. It's held as
// JSON, since the device can't keep a draft's arrays, and so couldn't bring it back once the
// passage changed.
data NewCorrection { original: Text, sheet: Sheet, title: Title, reason: Reason }

view ProposeScreen(id: Text) at "/passages/{id}/correct" in Shell {
  live passage = await Server.passages.get(id)

  var draft = Draft<NewCorrection>.blank().preset((edit new) => {
    new.original.set(json.encode(@passage.edition))
    new.sheet.set(Sheet.of_tab(@passage.edition.tab))
  })

  live original = edition_in(@draft.original.text())
  live sheet = sheet_in(@draft.sheet)

  fn start_over() {
    @draft.original.set(json.encode(@passage.edition))
    @draft.sheet.set(Sheet.of_tab(@passage.edition.tab))
  }

  fn propose(new: NewCorrection) -> Text {
    revision = revision_between(edition_in(new.original), finished_tab(new.sheet))
      else fail calls.invalid("Change at least one note in the tab above.")
    await Server.corrections.propose(id, revision, new.title, new.reason)
  }

  <title>"Correct {@passage.details.song}"</title>
  <header>
    <hgroup>
      <h1>"How do you hear it?"</h1>
      <p>
        <a href="/passages/{id}">"{@passage.details.song}: {@passage.details.section}"</a>
        " · Change the notes that are wrong. One point at a time is easiest to agree on."
      </p>
    </hgroup>
  </header>
  if @passage.edition != @original {
    <p class="alert warning">
      "This passage has been corrected since you began. If that was in a bar that you've changed, start over."
    </p>
  }

  <form
    class="wide-form"
    edits={edit @draft}
    key={id}
    on.submit={
      correction_id = await propose(form)
      form.reset()
      router.push("/corrections/{correction_id}")
    }
  >
    <drafts.Autosave name="correction"/>
    <div class="paper">
      <div class="row">
        <PlayButton name="Play" tab={@sheet.tab()} tempo={@passage.details.tempo}/>
        <HalfSpeedSwitch/>
        <button type="button" class="ghost small end" on.click={start_over()}>"Start over"</button>
      </div>
      <SetupFacts setup={@original.tab.setup} tempo={@passage.details.tempo}/>
      <TabEditor draft={edit @draft.sheet} against={@original.tab}/>
    </div>
    if revision_between(@original, @sheet.tab()) is some(revision) {
      <Differences revision={revision}/>
    }
    <Field
      label="In a few words"
      value={edit @draft.title}
      placeholder="The last note is an open B"
      required
    />
    <div>
      <label>
        "Make your case"
        <textarea
          value={edit @draft.reason}
          placeholder="Where should people listen, and what will they hear?"
        ></textarea>
      </label>
    </div>
    <footer><button class="primary">"Put it to a vote"</button></footer>
  </form>
}

fn edition_in(text: Str) -> Edition {
  json.try_decode<Edition>(text) else panic("it's only ever set to a whole edition")
}

fn revision_between(before: Edition, after: Tab) -> Revision? {
  if before.tab == after { none } else { Revision.in_place(before, after) }
}
