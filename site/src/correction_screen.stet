// One correction: the two versions of the tab, and the vote between them.
import widgets/relative_time { RelativeTime }
import ../../share/comparison { Excerpt }
import ../../share/tab { Tab }
import ../../src/comments
import ../../src/corrections { CorrectionPage }
import ./differences { Differences, OtherChanges }
import ./discussion { Discussion }
import ./layout { Shell }
import ./player { HalfSpeedSwitch, PlayButton }
import ./staff { SetupFacts, Staff }
import ./standing { StatusBadge }
import ./vote_panel { VotePanel }

view CorrectionScreen(id: Text) at "/corrections/{id}" in Shell {
  live page = await Server.corrections.get(id)
  live comments = await Server.comments.list(id)
  live summary = @page.summary

  <title>{@summary.title}</title>
  <header>
    <hgroup>
      <h1>{@summary.title}</h1>
      <p>
        <a href="/passages/{@summary.passage_id}">{@summary.passage_title}</a>
        " · proposed by " <bdi>{@summary.author.name}</bdi> " "
        <RelativeTime at={@summary.proposed_at} is_past={true}/>
      </p>
    </hgroup>
    <StatusBadge summary={@summary}/>
  </header>
  if @summary.obstacle is some(obstacle) {
    <p class="alert warning">
      "This is overtaken, as {obstacle.reason()}. While that's so, it can't be accepted, whatever its votes."
    </p>
  } else if @summary.verdict.outcome == :overtaken {
    <p class="alert warning">
      "Another correction was accepted first, so this one couldn't be, whatever its votes."
    </p>
  }
  <div class="correction">
    <div class="stack versions">
      if not @page.reason.is_blank() { <blockquote class="written">{@page.reason}</blockquote> }
      <Versions page={@page}/>
    </div>
    <div class="vote"><VotePanel page={@page}/></div>
    <Discussion correction_id={id} comments={@comments}/>
  </div>
}

view Versions(page: CorrectionPage) {
  live is_current = page.summary.closed is none and page.summary.verdict.outcome != :overtaken
  live old_heading = if @is_current { "As it stands" } else { "As it stood" }
  live revision = page.revision
  live versions = comparison.versions(@revision)

  <OtherChanges lines={comparison.other_changes(@revision)}/>

  // A phone has no room for both versions at once, so the bars that change come first.
  if @versions.0.bars.size + @versions.1.bars.size > 2 {
    for i, (was, now) in comparison.changed_bars(@revision) key i {
      <div class="paper changed-bar">
        if was is some(bar) {
          <OneBar class="before" heading={@old_heading} bar={bar}/>
        }
        if now is some(bar) { <OneBar class="after" heading="As proposed" bar={bar}/> }
      </div>
    }
  }
  <Version
    class="before"
    heading={@old_heading}
    label="Before"
    tab={@revision.before.tab}
    marked={@versions.0}
    tempo={page.tempo}
  />
  <Version
    class="after"
    heading="As proposed"
    label="After"
    tab={@revision.after}
    marked={@versions.1}
    tempo={page.tempo}
  />
  <div class="row">
    <div class="end"><HalfSpeedSwitch/></div>
  </div>
  <Differences revision={@revision}/>
}

view OneBar(heading: Str, bar: Excerpt, ...div) {
  label = "Bar {bar.bars[0].index + 1}, {heading.lower_ascii()}"

  <div ...><h2>{label}</h2><Staff excerpt={bar} label={label}/></div>
}

view Version(heading: Str, label: Str, tab: Tab, marked: Excerpt, tempo: Int, ...div) {
  live button = "Play {heading.lower_ascii()}"

  <div class="paper" ...>
    <div class="row">
      <PlayButton name={@button} tab={tab} tempo={tempo}/>
      <h2>{heading}</h2>
    </div>
    <Staff excerpt={marked} label={label} playing={player.step_playing(@button)}/>
    <SetupFacts setup={tab.setup} tempo={tempo}/>
  </div>
}
