// Draws a tab as six lines.
import ../../share/comparison { Excerpt, Fate }
import ../../share/tab { Setup, string_count }
import ../../share/tab_text

// Whatever differs from the other version is marked. `playing` is the step that's sounding.
pub view Staff(excerpt: Excerpt, label: Str, playing: Int? = none, ...div) {
  <Bars setup={excerpt.setup} count={excerpt.bars.size} role="img" aria-label={label} ...>
    view heading(bar) {
      shown = excerpt.bars[bar]
      <BarHeading number={shown.index + 1} fate={shown.fate}/>
    }

    view cell(bar, step, string) {
      note = excerpt.bars[bar].notes.steps[step][string]
      is_changed = excerpt.bars[bar].against.steps[step][string] != note
      is_playing = playing == bar * excerpt.setup.meter.steps_per_bar() + step
      <span class="cell" class.changed={is_changed} class.playing={is_playing}>
        if note.map(tab_text.write_note) is some(text) { <b class.long={text.size > 2}>{text}</b> }
      </span>
    }
  </Bars>
}

// The lines, with a `cell` for each bar, step and string. The editor puts its fields on these.
pub view Bars(setup: Setup, count: Int, heading: view(Int), cell: view(Int, Int, Int), ...div) {
  <div
    class="staff"
    style.--steps="{setup.meter.steps_per_bar()}"
    style.--beats="{setup.meter.beats}"
    ...
  >
    for bar in 0..count {
      <div class="bar">
        heading(bar)
        for string in 0..string_count {
          <div class="string">
            <small class="string-name">{tab_text.string_name(setup.tuning, string)}</small>
            for step in 0..setup.meter.steps_per_bar() { cell(bar, step, string) }
          </div>
        }
      </div>
    }
  </div>
}

pub view BarHeading(number: Int, fate: Fate = :unchanged) {
  <small class="bar-heading">
    <span class="bar-number">"{number}"</span>
    if fate == :inserted { <b class="fate inserted">"Inserted"</b> }
    if fate == :removed { <b class="fate removed">"Removed"</b> }
  </small>
}

pub view SetupFacts(setup: Setup, tempo: Int) {
  <ul class="setup">
    <li>"{setup.tuning.label} tuning"</li>
    if setup.capo > 0 { <li>"Capo {setup.capo}"</li> }
    <li>{setup.meter.label}</li>
    <li>"{tempo} bpm"</li>
  </ul>
}
