// A tab to type into, with a field for each string at each step.
import browser
import calls
import editing { Draft }
import icons { Icon }
import router
import ../../share/comparison { Fate }
import ../../share/tab { Bar, Setup, Tab, Tuning }
import ../../share/tab_text
import ./sheet { Place, Sheet, is_mistake }
import ./staff { BarHeading, Bars }

// What a bar is called in its heading, in its fields' labels and in any message about it.
pub data BarLabel { number: Int, fate: Fate = :unchanged }

pub fn BarLabel.name(self) -> Text {
  if @fate == :removed { "Removed bar {@number}" } else { "Bar {@number}" }
}

pub fn labels_from_one(bar_count: Size) -> List<BarLabel> {
  List.filled_by(bar_count, bar => BarLabel { number: bar + 1 })
}

// `labels` has one for each bar. A cell is marked if it differs from its bar in `compared_with`.
pub view TabEditor(
  edit draft: Draft<Sheet>,
  labels: [BarLabel],
  has_changes: Bool,
  compared_with: [Bar] = [],
  has_tools: Bool = false,
  tools: view(Int),
) {
  live sheet = sheet_in(@draft)
  live steps_per_bar = @sheet.setup.meter.steps_per_bar()

  // Only this cell takes a turn in the Tab key's order, so that one press leaves the grid.
  var current = Place { bar: 0, step: 0, string: 0 }
  live stop = @sheet.neighbor(@current, 0, 0)

  task protect_typing {
    run while has_changes

    await router.ask_before_leaving("Leave without saving this tab?")
  }

  // Selecting a cell's note lets the next key replace it.
  fn enter(place: Place) {
    @current = place
    if document.element("#cell-{place.index()}").as<HTMLInputElement>() is some(field) {
      field.select()
    }
  }

  fn move(steps: Int, strings: Int) {
    Window.focus("cell-{@sheet.neighbor(@current, steps, strings).index()}")
  }

  <div class="frame" style.--steps="{@steps_per_bar}">
    <p class="scroll-hint">
      "Scroll sideways for all {@steps_per_bar} steps of each bar"
      <Icon name={icons.arrow_right}/>
    </p>
    <Bars
      setup={@sheet.setup}
      count={@sheet.bar_count}
      role="group"
      aria-label="Tab editor"
      class="editor"
      class.has-tools={has_tools}
      on.keydown.left.prevent={move(-1, 0)}
      on.keydown.right.prevent={move(1, 0)}
      on.keydown.up.prevent={move(0, -1)}
      on.keydown.down.prevent={move(0, 1)}
    >
      view heading(bar) {
        <BarHeading number={labels[bar].number} fate={labels[bar].fate}/>
        if has_tools { <div class="bar-tools">tools(bar)</div> }
      }

      view cell(bar, step, string) {
        place = Place { bar, step, string }
        index = place.index()
        typed = @sheet.cells[index]
        <input
          id="cell-{index}"
          aria-label="{labels[bar].name()}, step {step + 1}, string {string + 1}"
          aria-invalid={if is_mistake(typed) { "true" }}
          class.filled={not typed.is_blank()}
          class.changed={
            compared_with.get(bar) is some(other)
              and tab_text.read_note(typed) != other.steps[step][string]
          }
          tabindex={if place == @stop { 0 } else { -1 }}
          maxlength="3"
          autocomplete="off"
          autocapitalize="off"
          spellcheck="false"
          value={edit @draft.cells[index]}
          on.focus={enter(place)}
          on.keydown.space.prevent={move(1, 0)}
          on.keydown.enter.prevent={move(1, 0)}
        />
      }
    </Bars>
  </div>
  <p class="legend">
    <span>"Type a fret on a string, and move with the arrow keys."</span>
    <span><code>"h7"</code> " hammer-on"</span>
    <span><code>"p5"</code> " pull-off"</span>
    <span><code>"/9"</code> " slide"</span>
    <span><code>"7b"</code> " bend"</span>
    <span><code>"7~"</code> " vibrato"</span>
    <span><code>"x"</code> " muted"</span>
  </p>
}

pub fn sheet_in(draft: Draft<Sheet>) -> Sheet {
  draft.value() else panic("a cell takes any text, and the rest is chosen from lists")
}

pub view TuningAndCapo(edit setup: Draft<Setup>) {
  <label>
    "Tuning"
    <select value={edit @setup.tuning}>
      for tuning in Tuning.all { <option value={tuning.name}>{tuning.label}</option> }
    </select>
  </label>
  <label>
    "Capo"
    <select value={edit @setup.capo}>
      <option value="0">"None"</option>
      for fret in 1..=12 { <option value="{fret}">"Fret {fret}"</option> }
    </select>
  </label>
}

// Returns the tab to send, or fails with a message that points at a mistake.
pub fn finished_tab(sheet: Sheet, labels: [BarLabel]) -> Tab {
  place = sheet.first_mistake() else return sheet.tab()
  typed = sheet.cells[place.index()]
  bar = labels[place.bar].name().lower_ascii()
  fail calls.invalid("“{typed}” in {bar} isn't a note. Use a fret from 0 to 24.")
}
