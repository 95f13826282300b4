// A tab to type into, with a field for each string at each step.
import browser
import calls
import editing { Draft }
import router
import ../../share/tab { Tab }
import ../../share/tab_text
import ./sheet { Place, Sheet, is_mistake }
import ./staff { BarHeading, Bars }

// Cells that differ from `against` are marked.
pub view TabEditor(edit draft: Draft<Sheet>, against: Tab? = none) {
  live sheet = sheet_in(@draft)

  // Only this cell takes a turn in the Tab key's order, so that one press leaves the grid.
  var current = Place { bar: 0, step: 0, string: 0 }
  live stop = @sheet.neighbor(@current, 0, 0)
  live has_changes = if against is some(original) {
    @sheet.tab() != original
  } else {
    not @sheet.tab().is_silent()
  }

  task protect_typing {
    run while @has_changes

    await router.ask_before_leaving("Leave without saving this tab?")
  }

  // Selecting a cell's note lets the next key replace it.
  fn enter(place: Place) {
    @current = place
    if document.element("#cell-{place.index()}").as<HTMLInputElement>() is some(field) {
      field.select()
    }
  }

  fn move(steps: Int, strings: Int) {
    Window.focus("cell-{@sheet.neighbor(@current, steps, strings).index()}")
  }

  <Bars
    setup={@sheet.setup}
    count={@sheet.bar_count}
    role="group"
    aria-label="Tab editor"
    class="editor"
    on.keydown.left.prevent={move(-1, 0)}
    on.keydown.right.prevent={move(1, 0)}
    on.keydown.space.prevent={move(1, 0)}
    on.keydown.enter.prevent={move(1, 0)}
    on.keydown.up.prevent={move(0, -1)}
    on.keydown.down.prevent={move(0, 1)}
  >
    view heading(bar) { <BarHeading number={bar + 1}/> }

    view cell(bar, step, string) {
      place = Place { bar, step, string }
      index = place.index()
      typed = @sheet.cells[index]
      <input
        id="cell-{index}"
        aria-label="Bar {bar + 1}, step {step + 1}, string {string + 1}"
        aria-invalid={if is_mistake(typed) { "true" }}
        class.filled={not typed.is_blank()}
        class.changed={against is some(original) and differs(typed, original, place)}
        tabindex={if place == @stop { 0 } else { -1 }}
        maxlength="3"
        autocomplete="off"
        autocapitalize="off"
        spellcheck="false"
        value={edit @draft.cells[index]}
        on.focus={enter(place)}
      />
    }
  </Bars>
  <p class="legend">
    <span>"Type a fret on a string, and move with the arrow keys."</span>
    <span><code>"h7"</code> " hammer-on"</span>
    <span><code>"p5"</code> " pull-off"</span>
    <span><code>"/9"</code> " slide"</span>
    <span><code>"7b"</code> " bend"</span>
    <span><code>"7~"</code> " vibrato"</span>
    <span><code>"x"</code> " muted"</span>
  </p>
}

pub fn sheet_in(draft: Draft<Sheet>) -> Sheet {
  draft.value() else panic("a cell takes any text, and the rest is chosen from lists")
}

fn differs(typed: Str, original: Tab, place: Place) -> Bool {
  tab_text.read_note(typed) != original.bars[place.bar].steps[place.step][place.string]
}

// Returns the tab to send, or fails with a message that points at a mistake.
pub fn finished_tab(sheet: Sheet) -> Tab {
  place = sheet.first_mistake() else return sheet.tab()
  typed = sheet.cells[place.index()]
  fail calls.invalid("“{typed}” in bar {place.bar + 1} isn't a note. Use a fret from 0 to 24.")
}
