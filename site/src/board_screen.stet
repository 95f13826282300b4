// The first screen, with every correction that's open, and those that have closed.
import icons { Icon }
import widgets/tabs
import ../../src/board { Board, Shelf }
import ./cards { Cards }
import ./layout { Shell }

// Each shelf's label, and what it says when it's empty.
table words_for(shelf: Shelf) -> (Str, Str) {
  :open    => ("Open", "Nothing is in dispute. If a passage sounds wrong to you, propose a correction.")
  :waiting => ("Needs my vote", "You've had your say on everything that's open.")
  :ready   => ("Ready", "No open correction has passed yet.")
  :closed  => ("Closed", "No vote has closed yet.")
}

fn count_on(board: Board, shelf: Shelf) -> Int? {
  match shelf {
    :open => board.open_count
    :waiting => board.waiting_count
    :ready => board.ready_count
    :closed => none
  }
}

view BoardScreen(edit show: Shelf = :open, edit cursor: Text? = none) at "/" in Shell {
  live board = await Server.board.get(@show, @cursor)

  <title>"Votes"</title>
  <header>
    <hgroup>
      <h1>"Which way does it go?"</h1>
      <RuleInForce rivalry_count={@board.rivalry_count}/>
    </hgroup>
    <a class="button primary" href="/passages"><Icon name={icons.pencil}/>"Correct a passage"</a>
  </header>
  <tabs.Tabs
    id="shelves"
    aria-label="Votes"
    items={Shelf.all}
    selected={@show}
    on.select={(@show, @cursor) = (value, none)}
  >
    view label(shelf) {
      {words_for(shelf).0}
      if count_on(@board, shelf) is some(count) { <span class="badge">"{count}"</span> }
    }
  </tabs.Tabs>
  <tabs.Panel id="shelves" class="stack">
    (label, empty) = words_for(@show)
    <Cards
      cards={@board.page.cards}
      label={label}
      empty={if @cursor is none { empty } else { "There are no older votes." }}
    />
    if @cursor is not none or @board.page.next is not none {
      <nav class="row" aria-label="Pages">
        if @cursor is not none { <a href="/?show={@show.name}">"Latest votes"</a> }
        if @board.page.next is some(next) {
          <a class="end" href="/?show={@show.name}&cursor={next}">"Older votes"</a>
        }
      </nav>
    }
  </tabs.Panel>
}

view RuleInForce(rivalry_count: Int) {
  <p class="rule">
    if rivalry_count == 0 {
      "There are no rivals yet, so for now a correction only needs a majority."
    } else {
      "A correction needs a majority, and the backing of two rivals. The site has "
      <a href="/rivals">"{rivalry_count.with_noun("pair", "pairs")} of them"</a>
      "."
    }
  </p>
}
