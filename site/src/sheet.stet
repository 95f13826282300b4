// A tab while it's being typed, when a cell may not make sense yet.
import ../../share/tab { Bar, Setup, Tab, max_bars, string_count }
import ../../share/tab_text

const max_steps = 16
const cell_count = max_bars * max_steps * string_count

pub type BarCount = Int where 1 <= it <= max_bars

// There are always cells for the largest tab, so a change of time or length loses no typing.
pub data Sheet {
  setup: Setup = Setup {},
  bar_count: BarCount = 2,
  cells: List<Text> = List.filled(cell_count, ""),
}

pub data Place { bar: Int, step: Int, string: Int }

pub fn Place.index(self) -> Int { (@bar * max_steps + @step) * string_count + @string }

pub fn Sheet.of_tab(tab: Tab) -> Sheet {
  var sheet = Sheet { setup: tab.setup, bar_count: tab.bars.size }
  for place in sheet.places() {
    if tab.bars[place.bar].steps[place.step][place.string] is some(note) {
      sheet.cells[place.index()] = tab_text.write_note(note)
    }
  }

  sheet
}

// Returns the cells that show, in the order that they're played.
fn Sheet.places(self) -> List<Place> {
  var places = List<Place>()
  for bar in 0..@bar_count {
    for step in 0..@setup.meter.steps_per_bar() {
      for string in 0..string_count { places.push(Place { bar, step, string }) }
    }
  }

  places
}

pub fn is_mistake(cell: Str) -> Bool { not cell.is_blank() and tab_text.read_note(cell) is none }

pub fn Sheet.first_mistake(self) -> Place? {
  @places().first_where(place => is_mistake(@cells[place.index()]))
}

// A cell with a mistake in it is left silent.
pub fn Sheet.tab(self) -> Tab {
  var bars = List.filled(@bar_count, Bar.silent(@setup.meter))
  for place in @places() {
    bars[place.bar].steps[place.step][place.string] = tab_text.read_note(@cells[place.index()])
  }

  Tab { setup: @setup, bars }
}

// Moving goes on into the next bar, and stops at the tab's edges.
pub fn Sheet.neighbor(self, place: Place, steps: Int, strings: Int) -> Place {
  per_bar = @setup.meter.steps_per_bar()
  position = (place.bar * per_bar + place.step + steps).clamp(0, @bar_count * per_bar - 1)
  Place {
    bar: position / per_bar,
    step: position % per_bar,
    string: (place.string + strings).clamp(0, string_count - 1),
  }
}
