// Where a correction stands, and what this person can do about it.
import calls { Seen }
import icons { Icon }
import locale
import router
import widgets/dialog
import ../../share/voting { Outcome, Side }
import ../../src/account { Contributor }
import ../../src/corrections { CorrectionPage, Removal }
import ../../src/summaries { Closed, Summary }
import ../../src/verdicts { Verdict }
import ./standing { Conditions }

pub view VotePanel(page: CorrectionPage) {
  <aside class="card stack" aria-label="The vote">
    if page.summary.closed is some(closed) {
      <Ending outcome={page.summary.verdict.outcome} closed={closed}/>
    } else if page.summary.may_vote {
      <Ballot summary={page.summary}/>
    } else {
      <p class="muted">"This is your correction, so you can't vote on it."</p>
    }
    <Conditions page={page}/>
    <div class="sides">
      <Voters label="For" people={page.supporters}/>
      <Voters label="Against" people={page.opponents}/>
    </div>
    if not page.set_aside.is_empty() { <SetAside page={page}/> }
    if page.may_close { <CloseButton verdict={page.summary.verdict}/> }
    if page.may_withdraw { <WithdrawButton summary={page.summary}/> }
    if page.removal is some(removal) { <RemoveButton page={page} removal={removal}/> }
  </aside>
}

view Ballot(summary: Summary) {
  fn cast(side: Side?) { await Server.corrections.vote(summary.id, side) }

  <div class="ballot">
    <div class="choices">
      <button
        class="support"
        aria-pressed={summary.my_side == :support}
        on.click={await cast(:support)}
      >
        <Icon name={icons.thumbs_up}/>
        "Vote for"
      </button>
      <button
        class="oppose"
        aria-pressed={summary.my_side == :oppose}
        on.click={await cast(:oppose)}
      >
        <Icon name={icons.thumbs_down}/>
        "Vote against"
      </button>
    </div>
    <p class="muted" tabindex="-1">
      if summary.my_side is none {
        "Votes are public, and can be changed until this closes."
      } else {
        <button class="link" on.click={await cast(none)}>"Take back my vote"</button>
      }
    </p>
  </div>
}

view Ending(outcome: Outcome, closed: Closed) {
  verb = if outcome == :accepted { "accepted this" } else { "closed this vote" }

  <p class="alert ending" class.success={outcome == :accepted}>
    <bdi>{closed.moderator}</bdi> " {verb} on {locale.date_time(closed.at)}."
  </p>
}

view Voters(label: Str, people: [Contributor]) {
  <div>
    <h3>{label}</h3>
    if people.is_empty() { <p class="muted">"Nobody"</p> }
    <ul aria-label={label}>
      for person in people { <li><bdi>{person.name}</bdi></li> }
    </ul>
  </div>
}

view SetAside(page: CorrectionPage) {
  <div class="set-aside">
    <h3>"Not counted"</h3>
    <ul aria-label="Not counted">
      for (person, side) in page.set_aside key person.id {
        <li><bdi>{person.name}</bdi> " ({if side == :support { "for" } else { "against" }})"</li>
      }
    </ul>
    <p class="muted">
      if page.summary.closed is none {
        "A vote is set aside while its account is disabled."
      } else {
        "A vote is set aside for good if its account was disabled at the close."
      }
    </p>
  </div>
}

table closing_words(outcome: Outcome) -> (Str, Str) {
  :accepted  => ("Accept correction", "It goes into the tab")
  :rejected  => ("Close without accepting", "It hasn't passed, so the tab stays as it is")
  :overtaken => ("Close as overtaken", "The tab stays as it is")
}

view CloseButton(verdict: Verdict) {
  fn close() {
    // allow(unchecked-edit): The question gives the count, and the server refuses any other.
    seen = Seen.of(verdict)
    (label, effect) = closing_words(verdict.outcome)
    count = "{verdict.supporters} for and {verdict.opponents} against"
    detail = "{effect}. The vote closes for good, at {count}."
    if await dialog.confirm("{label}?", detail: detail, accept: "Close the vote") {
      await Server.verdicts.close(seen)
    }
  }

  <div class="moderation">
    <small class="muted">
      "As a moderator, you choose when this closes. The votes choose how."
    </small>
    <button class.primary={verdict.outcome == :accepted} on.click={await close()}>
      {closing_words(verdict.outcome).0}
    </button>
  </div>
}

view WithdrawButton(summary: Summary) {
  fn withdraw() {
    detail = "It will be deleted, along with its comments."
    if await dialog.confirm(
      "Withdraw this correction?",
      detail: detail,
      accept: "Withdraw",
      is_destructive: true,
    ) {
      passage_id = copy summary.passage_id
      await Server.corrections.withdraw(summary.id)
      router.replace("/passages/{passage_id}")
    }
  }

  <button class="ghost" on.click={await withdraw()}>"Withdraw correction"</button>
}

view RemoveButton(page: CorrectionPage, removal: Removal) {
  fn remove() {
    // allow(unchecked-edit): The question gives the count, and the server refuses any other.
    seen = Seen.of(removal)
    votes = removal.vote_count.with_noun("vote", "votes")
    aside = if page.set_aside.is_empty() {
      ""
    } else {
      ", including {page.set_aside.size} set aside"
    }

    detail = "It will be deleted for good, along with its comments. {votes} will go with it{aside}."
    passage_id = copy page.summary.passage_id
    if await dialog.confirm(
      "Remove this correction?",
      detail: detail,
      accept: "Remove",
      is_destructive: true,
    ) {
      await Server.corrections.remove(seen)
      router.replace("/passages/{passage_id}")
    }
  }

  if page.summary.verdict.outcome == :accepted {
    <small class="muted">"It can't be removed while it passes."</small>
  } else {
    <div class="moderation"><button on.click={await remove()}>"Remove correction"</button></div>
  }
}
