// One passage, as it stands now.
import icons { Icon }
import widgets/relative_time { RelativeTime }
import widgets/toasts
import ../../share/comparison { Excerpt }
import ../../share/tab { Tab }
import ../../share/tab_text
import ../../src/board
import ../../src/passages
import ./cards { Cards }
import ./layout { Shell }
import ./passage_menu { PassageMenu }
import ./player { HalfSpeedSwitch, PlayButton }
import ./staff { SetupFacts, Staff }

// `open` and `closed` are the cursors for its two lists of votes.
view PassageScreen(
  id: Text,
  open: Text? = none,
  closed: Text? = none,
) at "/passages/{id}" in Shell {
  live passage = await Server.passages.get(id)
  live votes = await Server.board.for_passage(id, open, closed)
  live details = @passage.details

  <title>"{@details.song}: {@details.section}"</title>
  <header>
    <hgroup>
      <h1>"{@details.song}: {@details.section}"</h1>
      <p>
        "{@details.artist} · added by " <bdi>{@passage.author.name}</bdi> " "
        <RelativeTime at={@passage.added_at} is_past={true}/>
      </p>
    </hgroup>
    if @passage.may_edit { <PassageMenu passage={@passage}/> }
    <a class="button primary" href="/passages/{id}/correct">
      <Icon name={icons.pencil}/>"Propose a correction"
    </a>
  </header>
  <div class="paper">
    <div class="row">
      <PlayButton name="Play" tab={@passage.edition.tab} tempo={@details.tempo}/>
      <HalfSpeedSwitch/>
      <button class="ghost small end" on.click={await copy_as_text(@passage.edition.tab)}>
        <Icon name={icons.clipboard}/>
        "Copy as text"
      </button>
    </div>
    <Staff
      excerpt={Excerpt.unmarked(@passage.edition.tab)}
      label="The tab"
      playing={player.step_playing("Play")}
    />
    <SetupFacts setup={@passage.edition.tab.setup} tempo={@details.tempo}/>
  </div>
  <h2>"Up for a vote"</h2>
  <Cards
    cards={@votes.open.cards}
    label="Open votes"
    empty={
      if open is none {
        "Nobody disputes this passage at the moment."
      } else {
        "There are no older votes."
      }
    }
  />
  if @votes.open.next is some(next) {
    <p><a href="/passages/{id}?open={next}">"Older open votes"</a></p>
  }
  if not @votes.closed.cards.is_empty() {
    <h2>"Settled"</h2>
    <Cards cards={@votes.closed.cards} label="Closed votes"/>
  }
  if @votes.closed.next is some(next) {
    <p><a href="/passages/{id}?closed={next}">"Older closed votes"</a></p>
  }
  if open is not none or closed is not none { <p><a href="/passages/{id}">"Latest votes"</a></p> }
}

fn copy_as_text(tab: Tab) {
  if await Clipboard.write(tab_text.write(tab)) {
    toasts.show("The tab is copied.", kind: :success)
  } else {
    toasts.show("Your browser didn't let the tab be copied.", kind: :error)
  }
}
