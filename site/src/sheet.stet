// A tab while it's being typed, when a cell may not make sense yet.
part proofs/sheet

import ../../share/tab { Bar, Meter, Note, Setup, Tab, max_bars, string_count }
import ../../share/tab_text

const max_steps = 16
const cells_per_bar = max_steps * string_count
const cell_count = max_bars * cells_per_bar

pub type BarCount = Int where 1 <= it <= max_bars

// There are always cells for the largest tab, so a change of time or length loses no typing.
pub data Sheet {
  setup: Setup = Setup {},
  bar_count: BarCount = 2,
  cells: List<Text> = List.filled(cell_count, ""),
}

pub data Place { bar: Int, step: Int, string: Int }

pub fn Place.index(self) -> Int { (@bar * max_steps + @step) * string_count + @string }

pub fn Sheet.of_tab(tab: Tab) -> Sheet {
  claim result.setup == tab.setup and result.bar_count == tab.bars.size
  claim result.cells.size == cell_count
  claim every place: Place {
    if result.has_place(place) { result.note_at(place) == note_in(tab, place) }
  }

  var sheet = Sheet { setup: tab.setup, bar_count: tab.bars.size }
  places = sheet.places()
  for done, place in places {
    invariant sheet.setup == tab.setup
      and sheet.bar_count == tab.bars.size
      and sheet.cells.size == cell_count
    invariant every other: Place {
      if sheet.has_place(other) {
        sheet.note_at(other) == if places[..done].has(other) { note_in(tab, other) } else { none }
      }
    }

    if tab.bars[place.bar].steps[place.step][place.string] is some(note) {
      proof tab_text.note_reads_back(note)
      prove every other: Place {
        if sheet.has_place(other) and other.index() == place.index() { other == place }
      }

      sheet.cells[place.index()] = tab_text.write_note(note)
    }
  }

  sheet
}

// Returns the cells that show, in the order that they're played.
fn Sheet.places(self) -> List<Place> {
  claim every place: Place { result.has(place) == @has_place(place) }

  var places = List<Place>()
  for bar in 0..@bar_count {
    invariant @lists_before(places, Place { bar, step: 0, string: 0 })

    for step in 0..@setup.meter.steps_per_bar() {
      invariant @lists_before(places, Place { bar, step, string: 0 })

      for string in 0..string_count {
        invariant @lists_before(places, Place { bar, step, string })

        places.push(Place { bar, step, string })
      }
    }
  }

  places
}

pub fn is_mistake(cell: Str) -> Bool { not cell.is_blank() and tab_text.read_note(cell) is none }

pub fn Sheet.first_mistake(self) -> Place? {
  @places().first_where(place => is_mistake(@cells[place.index()]))
}

// A cell with a mistake in it is left silent.
pub fn Sheet.tab(self) -> Tab {
  require @cells.size == cell_count
  claim never panics
  claim result.setup == @setup and result.bars.size == @bar_count
  claim every place: Place {
    if @has_place(place) { note_in(result, place) == @note_at(place) }
  }

  var bars = List.filled(@bar_count, Bar.silent(@setup.meter))
  places = @places()
  for done, place in places {
    invariant bars.size == @bar_count
      and every bar in bars { bar.steps.size == @setup.meter.steps_per_bar() }
    invariant every other in places[..done] {
      bars[other.bar].steps[other.step][other.string] == @note_at(other)
    }

    bars[place.bar].steps[place.step][place.string] = tab_text.read_note(@cells[place.index()])
  }

  Tab { setup: @setup, bars }
}

// A pasted tab goes through a sheet on its way to the server, and so does one that's corrected.
pub proof fn sheet_keeps_tab(tab: Tab) {
  claim Sheet.of_tab(tab).tab() == tab

  same_notes_same_tab(Sheet.of_tab(tab), Sheet.of_tab(tab).tab(), tab)
}

// Moving goes on into the next bar, and stops at the tab's edges.
pub fn Sheet.neighbor(self, place: Place, steps: Int, strings: Int) -> Place {
  per_bar = @setup.meter.steps_per_bar()
  position = (place.bar * per_bar + place.step + steps).clamp(0, @bar_count * per_bar - 1)
  Place {
    bar: position / per_bar,
    step: position % per_bar,
    string: (place.string + strings).clamp(0, string_count - 1),
  }
}

// ## Changes that a correction can make

pub fn Sheet.with_bar_inserted(self, bar: Int) -> Sheet {
  require 0 <= bar <= @bar_count < max_bars

  start = bar * cells_per_bar
  var cells = @cells[..start].list()
  cells.grow_by(cells_per_bar, "")
  cells.extend(@cells[start..cell_count - cells_per_bar])
  Sheet { ..self, bar_count: @bar_count + 1, cells }
}

pub fn Sheet.without_bar(self, bar: Int) -> Sheet {
  require 0 <= bar < @bar_count and @bar_count > 1

  var cells = copy @cells
  cells.remove_range(bar * cells_per_bar, (bar + 1) * cells_per_bar)
  cells.grow_by(cells_per_bar, "")
  Sheet { ..self, bar_count: @bar_count - 1, cells }
}

// The index of the first bar that has something typed on a step which the new time lacks.
pub data NoStep { bar: Int }

pub fn Sheet.in_meter(self, meter: Meter) -> Sheet {
  var moved = Sheet { setup: Setup { ..@setup, meter }, bar_count: @bar_count }
  for place in @places() {
    typed = @cells[place.index()]
    if typed.is_blank() { continue }
    step = @setup.meter.step_in(meter, place.step) else fail NoStep { bar: place.bar }
    moved.cells[Place { ..place, step }.index()] = typed
  }

  moved
}
