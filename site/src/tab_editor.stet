// A tab to type into, with a field for each string at each step.
import browser
import calls
import editing { Draft }
import icons { Icon }
import router
import ../../share/comparison { ShownBar }
import ../../share/tab { Setup, Tab, Tuning }
import ../../share/tab_text
import ./sheet { Place, Sheet, is_mistake }
import ./staff { BarHeading, Bars }

// In a correction, `marks` has each bar as it compares with the original. `numbers` has each one's
// number today, or none if it has left the passage.
pub view TabEditor(
  edit draft: Draft<Sheet>,
  has_changes: Bool,
  marks: [ShownBar] = [],
  numbers: [Int?] = [],
  tools: view(Int),
) {
  live sheet = sheet_in(@draft)
  live steps_per_bar = @sheet.setup.meter.steps_per_bar()

  // Only this cell takes a turn in the Tab key's order, so that one press leaves the grid.
  var current = Place { bar: 0, step: 0, string: 0 }
  live stop = @sheet.neighbor(@current, 0, 0)

  task protect_typing {
    run while has_changes

    await router.ask_before_leaving("Leave without saving this tab?")
  }

  // Selecting a cell's note lets the next key replace it.
  fn enter(place: Place) {
    @current = place
    if document.element("#cell-{place.index()}").as<HTMLInputElement>() is some(field) {
      field.select()
    }
  }

  fn move(steps: Int, strings: Int) {
    Window.focus("cell-{@sheet.neighbor(@current, steps, strings).index()}")
  }

  <div class="frame" style.--steps="{@steps_per_bar}">
    <p class="scroll-hint">
      "Scroll sideways for all {@steps_per_bar} steps of each bar"
      <Icon name={icons.arrow_right}/>
    </p>
    <Bars
      setup={@sheet.setup}
      count={@sheet.bar_count}
      role="group"
      aria-label="Tab editor"
      class="editor"
      class.has-tools={not marks.is_empty()}
      on.keydown.left.prevent={move(-1, 0)}
      on.keydown.right.prevent={move(1, 0)}
      on.keydown.up.prevent={move(0, -1)}
      on.keydown.down.prevent={move(0, 1)}
    >
      view heading(bar) {
        number: Int? = if numbers.is_empty() { bar + 1 } else { numbers[bar] }
        <BarHeading
          number={number else bar + 1}
          fate={if number is none { :removed } else { marks.get(bar)?.fate else :unchanged }}
        />
        if not marks.is_empty() { <div class="bar-tools">tools(bar)</div> }
      }

      view cell(bar, step, string) {
        place = Place { bar, step, string }
        index = place.index()
        typed = @sheet.cells[index]
        <input
          id="cell-{index}"
          aria-label="{bar_name(bar, numbers)}, step {step + 1}, string {string + 1}"
          aria-invalid={if is_mistake(typed) { "true" }}
          class.filled={not typed.is_blank()}
          class.changed={
            marks.get(bar) is some(mark)
              and tab_text.read_note(typed) != mark.against.steps[step][string]
          }
          tabindex={if place == @stop { 0 } else { -1 }}
          maxlength="3"
          autocomplete="off"
          autocapitalize="off"
          spellcheck="false"
          value={edit @draft.cells[index]}
          on.focus={enter(place)}
          on.keydown.space.prevent={move(1, 0)}
          on.keydown.enter.prevent={move(1, 0)}
        />
      }
    </Bars>
  </div>
  <p class="legend">
    <span>"Type a fret on a string, and move with the arrow keys."</span>
    <span><code>"h7"</code> " hammer-on"</span>
    <span><code>"p5"</code> " pull-off"</span>
    <span><code>"/9"</code> " slide"</span>
    <span><code>"7b"</code> " bend"</span>
    <span><code>"7~"</code> " vibrato"</span>
    <span><code>"x"</code> " muted"</span>
  </p>
}

pub fn sheet_in(draft: Draft<Sheet>) -> Sheet {
  draft.value() else panic("a cell takes any text, and the rest is chosen from lists")
}

// A bar that has left the passage has no number but the one that it had.
pub fn bar_name(bar: Int, numbers: [Int?]) -> Text {
  if numbers.is_empty() { return "Bar {bar + 1}" }
  if numbers[bar] is some(number) { "Bar {number}" } else { "Removed bar {bar + 1}" }
}

pub view TuningAndCapo(edit setup: Draft<Setup>) {
  <label>
    "Tuning"
    <select value={edit @setup.tuning}>
      for tuning in Tuning.all { <option value={tuning.name}>{tuning.label}</option> }
    </select>
  </label>
  <label>
    "Capo"
    <select value={edit @setup.capo}>
      <option value="0">"None"</option>
      for fret in 1..=12 { <option value="{fret}">"Fret {fret}"</option> }
    </select>
  </label>
}

// Returns the tab to send, or fails with a message that points at a mistake.
pub fn finished_tab(sheet: Sheet, numbers: [Int?] = []) -> Tab {
  place = sheet.first_mistake() else return sheet.tab()
  typed = sheet.cells[place.index()]
  bar = bar_name(place.bar, numbers).lower_ascii()
  fail calls.invalid("“{typed}” in {bar} isn't a note. Use a fret from 0 to 24.")
}
