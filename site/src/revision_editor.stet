// The part of a correction's form that changes the tab: its setup, its notes and its bars.
import editing { Draft }
import ../../share/comparison
import ../../share/edition { Edition }
import ../../share/revision { Revision }
import ../../share/tab { Meter, max_bars }
import ../../src/passages { PassagePage }
import ./differences { Differences, OtherChanges }
import ./player { HalfSpeedSwitch, PlayButton }
import ./sheet { Sheet }
import ./staff { SetupFacts }
import ./tab_editor { BarLabel, TabEditor, TuningAndCapo, sheet_in }

// `edited` is the revision that `draft` and `sources` now make.
pub view RevisionEditor(
  edit draft: Draft<Sheet>,
  edit sources: Draft<List<Int?>>,
  edited: Revision,
  labels: [BarLabel],
  passage: PassagePage,
  on.start_over,
) {
  var time_refusal: Text? = none
  live sheet = sheet_in(@draft)
  live has_changes = edited.after != edited.before.tab

  fn choose_time(meter: Meter) {
    retimed = @sheet.in_meter(meter) catch e {
      @time_refusal = "Bar {labels[e.bar].number} has a note that would have no step in {meter.label}. Move it or clear it first."
      return
    }

    @draft.set(retimed)
    @time_refusal = none
  }

  fn insert_bar(bar: Int) {
    var longer = sources_in(@sources)
    longer.insert(bar, none)
    @draft.set(@sheet.with_bar_inserted(bar))
    @sources.set(longer)
  }

  fn remove_bar(bar: Int) {
    var shorter = sources_in(@sources)
    _ = shorter.remove(bar)
    @draft.set(@sheet.without_bar(bar))
    @sources.set(shorter)
  }

  action start_over() {
    skip if running

    await on.start_over()
    @time_refusal = none
  }

  <div class="fields">
    <TuningAndCapo setup={edit @draft.setup}/>
    <label>
      "Time"
      <select value={@sheet.setup.meter} on.change={choose_time(value)}>
        for meter in Meter.all { <option value={meter.name}>{meter.label}</option> }
      </select>
    </label>
  </div>
  if @time_refusal is some(refusal) { <p class="alert danger" role="alert">{refusal}</p> }
  <div class="paper">
    <div class="row">
      <PlayButton name="Play" tab={@sheet.tab()} tempo={passage.details.tempo}/>
      <HalfSpeedSwitch/>
      <button type="button" class="ghost small end" on.click={start_over()}>"Start over"</button>
    </div>
    <SetupFacts setup={@sheet.setup} tempo={passage.details.tempo}/>
    <TabEditor
      draft={edit @draft}
      labels={labels}
      has_changes={@has_changes}
      compared_with={comparison.versions(edited).1.bars.map(bar => copy bar.against)}
      has_tools={true}
    >
      view tools(bar) {
        name = labels[bar].name().lower_ascii()
        <button
          type="button"
          class="small"
          aria-label="Insert a bar before {name}"
          disabled={@sheet.bar_count == max_bars}
          on.click={insert_bar(bar)}
        >
          "Insert"
        </button>
        <button
          type="button"
          class="small"
          aria-label="Remove {name}"
          disabled={@sheet.bar_count == 1}
          on.click={remove_bar(bar)}
        >
          "Remove"
        </button>
      }
    </TabEditor>
    <div class="row">
      <button
        type="button"
        class="small"
        disabled={@sheet.bar_count == max_bars}
        on.click={insert_bar(@sheet.bar_count)}
      >
        "Add a bar at the end"
      </button>
      <small class="muted">
        "Insert puts an empty bar before its own. A passage has 1 to {max_bars} bars."
      </small>
    </div>
  </div>
  if @has_changes {
    shown = edited.moved_to(passage.edition) else edited
    <OtherChanges lines={comparison.other_changes(shown)}/>
    <Differences revision={shown}/>
  }
}

pub fn sources_in(draft: Draft<List<Int?>>) -> List<Int?> {
  draft.value() else panic("no field edits them")
}

// Each bar has its number in today's passage, or the one that it had if it has left. A correction
// that inserts or removes bars numbers its own, as it only fits while none has moved.
pub fn labels_today(edited: Revision, today: Edition) -> List<BarLabel> {
  numbers_its_own = edited.inserts_or_removes()
  List.filled_by(edited.sources.size, bar => {
    source = edited.sources[bar] else return BarLabel { number: bar + 1, fate: :inserted }
    if numbers_its_own { return BarLabel { number: bar + 1 } }
    match today.bar_ids.find(edited.before.bar_ids[source]) {
      some(index) => BarLabel { number: index + 1 }
      none => BarLabel { number: bar + 1, fate: :removed }
    }
  })
}
