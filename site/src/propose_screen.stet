// Proposing a correction, by editing a copy of the passage.
import calls
import router
import ../../share/revision { Revision }
import ../../share/tab { Tab }
import ../../src/corrections { Reason, Title }
import ../../src/passages
import ./differences { Differences }
import ./layout { Field, Shell }
import ./player { HalfSpeedSwitch, PlayButton }
import ./sheet { Sheet }
import ./staff { SetupFacts }
import ./tab_editor { TabEditor, finished_tab }

view ProposeScreen(id: Text) at "/passages/{id}/correct" in Shell {
  live passage = await Server.passages.get(id)

  // This doesn't follow the passage, so that the tab never changes under someone who is typing.
  var original = @passage.tab
  var sheet = Sheet.of_tab(@passage.tab)

  fn start_over() {
    (@original, @sheet) = (@passage.tab, Sheet.of_tab(@passage.tab))
  }

  fn propose(title: Title, reason: Reason) {
    revision = revision_between(@original, finished_tab(@sheet))
      else fail calls.invalid("Change at least one note in the tab above.")
    correction_id = await Server.corrections.propose(id, revision, title, reason)
    router.push("/corrections/{correction_id}")
  }

  <title>"Correct {@passage.details.song}"</title>
  <header>
    <hgroup>
      <h1>"How do you hear it?"</h1>
      <p>
        <a href="/passages/{id}">"{@passage.details.song}: {@passage.details.section}"</a>
        " · Change the notes that are wrong. One point at a time is easiest to agree on."
      </p>
    </hgroup>
  </header>
  if @passage.tab != @original {
    <p class="alert warning">
      "This passage has been corrected since you began. If that was in a bar that you've changed, start over."
    </p>
  }

  // allow(unchecked-edit): This only adds, and the server checks the tab that it began from.
  <form class="wide-form" on.submit={await propose(form)}>
    <div class="paper">
      <div class="row">
        <PlayButton name="Play" tab={@sheet.tab()} tempo={@passage.details.tempo}/>
        <HalfSpeedSwitch/>
        <button type="button" class="ghost small end" on.click={start_over()}>"Start over"</button>
      </div>
      <SetupFacts setup={@original.setup} tempo={@passage.details.tempo}/>
      <TabEditor sheet={edit @sheet} against={@original}/>
    </div>
    if revision_between(@original, @sheet.tab()) is some(revision) {
      <Differences revision={revision}/>
    }
    <Field label="In a few words" name="title" placeholder="The last note is an open B" required/>
    <div>
      <label>
        "Make your case"
        <textarea
          name="reason"
          placeholder="Where should people listen, and what will they hear?"
        ></textarea>
      </label>
    </div>
    <footer><button class="primary">"Put it to a vote"</button></footer>
  </form>
}

fn revision_between(before: Tab, after: Tab) -> Revision? {
  if before.bars == after.bars { none } else { Revision { before, after } }
}
