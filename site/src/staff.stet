// Draws a tab as six lines.
import ../../share/tab { Setup, Tab, string_count }
import ../../share/tab_text

// Whatever differs from `against` is marked. `first_bar` is for an excerpt, and counts from 0.
// `playing` is the step that's sounding.
pub view Staff(
  tab: Tab,
  label: Str,
  against: read Tab? = none,
  first_bar: Int = 0,
  playing: Int? = none,
  ...div,
) {
  <Bars
    setup={tab.setup}
    count={tab.bars.size}
    first_bar={first_bar}
    role="img"
    aria-label={label}
    ...
  >
    view cell(bar, step, string) {
      note = tab.bars[bar].steps[step][string]
      is_changed = against is some(other) and other.bars[bar].steps[step][string] != note
      is_playing = playing == bar * tab.setup.meter.steps_per_bar() + step
      <span class="cell" class.changed={is_changed} class.playing={is_playing}>
        if note.map(tab_text.write_note) is some(text) { <b class.long={text.size > 2}>{text}</b> }
      </span>
    }
  </Bars>
}

// The lines, with a `cell` for each bar, step and string. The editor puts its fields on these.
pub view Bars(setup: Setup, count: Int, first_bar: Int = 0, cell: view(Int, Int, Int), ...div) {
  <div
    class="staff"
    style.--steps="{setup.meter.steps_per_bar()}"
    style.--beats="{setup.meter.beats}"
    ...
  >
    for bar in 0..count {
      <div class="bar">
        <small class="bar-number">"{first_bar + bar + 1}"</small>
        for string in 0..string_count {
          <div class="string">
            <small class="string-name">{tab_text.string_name(setup.tuning, string)}</small>
            for step in 0..setup.meter.steps_per_bar() { cell(bar, step, string) }
          </div>
        }
      </div>
    }
  </div>
}

pub view SetupFacts(setup: Setup, tempo: Int) {
  <ul class="setup">
    <li>"{setup.tuning.label} tuning"</li>
    if setup.capo > 0 { <li>"Capo {setup.capo}"</li> }
    <li>{setup.meter.label}</li>
    <li>"{tempo} bpm"</li>
  </ul>
}
