// How a correction stands, at a glance and in full.
import icons { Icon }
import ../../share/names { both, isolated }
import ../../share/voting { Outcome, Record, Side, Standing }
import ../../src/corrections { CorrectionPage }
import ../../src/summaries { Summary }

// The first row that matches wins.
table status(is_open: Bool, outcome: Outcome, has_majority: Bool) -> (Str, Literal) {
  false | :accepted  | _     => ("Accepted", "success")
  false | :rejected  | _     => ("Not accepted", "muted")
  _     | :overtaken | _     => ("Overtaken", "muted")
  true  | :accepted  | _     => ("Ready to accept", "success")
  true  | :rejected  | true  => ("Needs rivals", "warning")
  true  | :rejected  | false => ("Needs a majority", "hue-1")
}

pub fn closed_label(outcome: Outcome) -> Str { status(false, outcome, false).0 }

pub view StatusBadge(summary: Summary) {
  (label, tone) =
    status(summary.closed is none, summary.verdict.outcome, summary.standing.has_majority())

  <span class="badge status-badge {tone}">{label}</span>
}

pub view SideBadge(side: Side) {
  match side {
    :support => <span class="badge success">"For"</span>
    :oppose => <span class="badge danger">"Against"</span>
  }
}

pub view Tally(standing: Standing) {
  <div class="tally">
    <span class="count">"{standing.supporters} for, {standing.opponents} against"</span>
    <div class="scale" aria-hidden="true">
      if standing.supporters > 0 { <i class="for" style.flex-grow="{standing.supporters}"></i> }
      if standing.opponents > 0 {
        <i class="against" style.flex-grow="{standing.opponents}"></i>
      }
    </div>
  </div>
}

pub fn record_text(record: Record) -> Text {
  "disagreed on {record.disagreed} of {record.shared().with_noun("shared vote", "shared votes")}"
}

// Says whether a pair are rivals, and if not, why not.
pub view PairBadge(record: Record, is_suspended: Bool) {
  missing = voting.least_shared_votes - record.shared()

  if is_suspended {
    <span class="muted pair-badge">"Not rivals while one is disabled"</span>
  } else if record.is_rivalry() {
    <span class="badge primary pair-badge">"Rivals"</span>
  } else if missing > 0 {
    <span class="muted pair-badge">"{missing.with_noun("vote", "votes")} short of five"</span>
  } else if record.margin() == 0 {
    <span class="badge pair-badge">"Evenly split"</span>
  } else {
    <span class="badge hue-1 pair-badge">"Mostly agree"</span>
  }
}

// The two things that a correction needs.
pub view Conditions(page: CorrectionPage) {
  live standing = page.summary.standing

  <ul class="conditions">
    <Condition title="A majority" is_met={@standing.has_majority()}>
      <Tally standing={@standing}/>
    </Condition>
    <Condition
      title="Two rivals in favor"
      is_met={@standing.bridge is not none or not @standing.needs_bridge}
    >
      <p class="bridge">{bridge_text(page)}</p>
      if page.summary.bridge is some(pair) {
        <small><a href="/rivals/{pair.first.id}/{pair.second.id}">"See their record"</a></small>
      }
    </Condition>
  </ul>
}

view Condition(title: Str, is_met: Bool, children: view()) {
  <li class.met={is_met}>
    <Icon name={if is_met { icons.circle_check } else { icons.circle_dashed }}/>
    <div>
      <b>
        {title} <span class="sr-only">
          if is_met { " (met)" } else { " (not met)" }
        </span>
      </b>
      children()
    </div>
  </li>
}

fn bridge_text(page: CorrectionPage) -> Text {
  (is_open, is_needed) = (page.summary.closed is none, page.summary.standing.needs_bridge)
  if page.summary.bridge is some(pair) {
    backers = both(pair.first.name, pair.second.name)
    if is_open {
      return "{backers} both back this, though they've {record_text(pair.record)}."
    }

    return "{backers} both backed this, though they had {record_text(pair.record)}."
  }

  if not is_needed {
    return if is_open {
      "Not needed while the site has no rivals."
    } else {
      "Not needed, as the site had no rivals."
    }
  }

  if not is_open { return "No two of its supporters were rivals." }
  if page.is_author_in_every_pair {
    return "Every pair of rivals includes the author, who can't vote. This has to wait for a new pair."
  }

  names = page.could_bridge.map(person => isolated(person.name))
  if names.is_empty() { return "No two of its supporters are rivals yet." }
  "Support from {any_of(names)} would make a pair."
}

fn any_of(names: [Text]) -> Text {
  if names.size == 1 { return names[0] }
  if names.size > 4 {
    return "{names[..3].join(", ")} or one of {names.size - 3} others"
  }

  "{names[..names.size - 1].join(", ")} or {names[names.size - 1]}"
}

expect any_of(["Al", "Bo", "Cy"]) == "Al, Bo or Cy"
expect any_of(["Al", "Bo", "Cy", "Di", "Ed"]) == "Al, Bo, Cy or one of 2 others"
