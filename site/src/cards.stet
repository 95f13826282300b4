// Corrections as a grid of cards, each with a glimpse of what it changes.
import icons { Icon }
import widgets/relative_time { RelativeTime }
import ../../src/board { Card }
import ./differences { OtherChanges }
import ./staff { Staff }
import ./standing { StatusBadge, Tally }

pub view Cards(cards: [Card], label: Str, empty: Str = "") {
  if cards.is_empty() {
    <p class="empty">{empty}</p>
  } else {
    <ul class="cards" aria-label={label}>
      for card in cards key card.summary.id { <CorrectionCard card={card}/> }
    </ul>
  }
}

view CorrectionCard(card: Card) {
  live summary = card.summary
  live is_removed = card.excerpt.bars[0].fate == :removed

  <li class="card">
    <div>
      <h3><a href="/corrections/{@summary.id}">{@summary.title}</a></h3>
      <small class="muted">
        "{@summary.passage_title} · " <bdi>{@summary.author.name}</bdi> " · "
        if @summary.closed is not none { "closed " }
        <RelativeTime at={@summary.closed?.at else @summary.proposed_at} is_past={true}/>
      </small>
    </div>
    <OtherChanges lines={card.other_changes}/>
    <div class="paper" class.before={@is_removed} class.after={not @is_removed}>
      <Staff
        excerpt={card.excerpt}
        label="Bar {card.excerpt.bars[0].index + 1}, {if @is_removed { "to be removed" } else { "as proposed" }}"
      />
    </div>
    if @summary.obstacle is some(obstacle) {
      <small class="muted obstacle">"Overtaken, as {obstacle.reason()}."</small>
    }
    <Tally standing={@summary.standing}/>
    <div class="row">
      <StatusBadge summary={@summary}/>
      <Remark card={card}/>
    </div>
  </li>
}

view Remark(card: Card) {
  <small class="remark end">
    if card.could_i_bridge {
      <b><Icon name={icons.swords}/>"A rival of yours backs this"</b>
    } else if card.summary.is_mine_set_aside {
      "Your vote wasn't counted"
    } else if card.summary.my_side is some(side) {
      if side == :support { "You voted for" } else { "You voted against" }
    }
  </small>
}
