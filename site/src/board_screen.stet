// The first screen, with every correction that's open, and those that have closed.
import icons { Icon }
import widgets/tabs
import ../../src/board { Card }
import ./cards { Cards }
import ./layout { Shell }

table Shelf | label: Str      | empty: Str {
  open      | "Open"          | "Nothing is in dispute. If a passage sounds wrong to you, propose a correction."
  waiting   | "Needs my vote" | "You've had your say on everything that's open."
  ready     | "Ready"         | "No open correction has passed yet."
  closed    | "Closed"        | "No vote has closed yet."
}

fn Shelf.holds(self, card: Card) -> Bool {
  match self {
    :open => true
    :waiting => card.summary.awaits_my_vote
    :ready => card.summary.verdict.outcome == :accepted
    :closed => false
  }
}

view BoardScreen(edit show: Shelf = :open, cursor: Text? = none) at "/" in Shell {
  live open = await Server.board.open()
  live closed = await Server.board.closed(cursor)

  <title>"Votes"</title>
  <header>
    <hgroup>
      <h1>"Which way does it go?"</h1>
      <RuleInForce rivalry_count={@open.rivalry_count}/>
    </hgroup>
    <a class="button primary" href="/passages"><Icon name={icons.pencil}/>"Correct a passage"</a>
  </header>
  <tabs.Tabs
    id="shelves"
    aria-label="Votes"
    items={Shelf.all}
    selected={@show}
    on.select={@show = value}
  >
    view label(shelf) {
      {shelf.label}
      if shelf != :closed {
        <span class="badge">"{@open.cards.count(card => shelf.holds(card))}"</span>
      }
    }
  </tabs.Tabs>
  <tabs.Panel id="shelves" class="stack">
    cards = if @show == :closed {
      copy @closed.cards
    } else {
      @open.cards.filter(card => @show.holds(card))
    }
    <Cards cards={cards} label={@show.label} empty={@show.empty}/>
    if @show == :closed {
      <nav class="row" aria-label="Pages">
        if cursor is not none { <a href="/?show=closed">"Latest votes"</a> }
        if @closed.next is some(next) {
          <a class="end" href="/?show=closed&cursor={next}">"Older votes"</a>
        }
      </nav>
    }
  </tabs.Panel>
}

view RuleInForce(rivalry_count: Int) {
  <p class="rule">
    if rivalry_count == 0 {
      "There are no rivals yet, so for now a correction only needs a majority."
    } else {
      "A correction needs a majority, and the backing of two rivals. The site has "
      <a href="/rivals">"{rivalry_count.with_noun("pair", "pairs")} of them"</a>
      "."
    }
  </p>
}
