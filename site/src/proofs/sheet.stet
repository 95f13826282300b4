part of sheet

spec fn Sheet.has_place(self, place: Place) -> Bool {
  0 <= place.bar < @bar_count
    and 0 <= place.step < @setup.meter.steps_per_bar()
    and 0 <= place.string < string_count
}

spec fn Sheet.note_at(self, place: Place) -> Note? {
  tab_text.read_note(try @cells.get(place.index()))
}

spec fn note_in(tab: Tab, place: Place) -> Note? {
  step = try (try tab.bars.get(place.bar)).steps.get(place.step)
  if 0 <= place.string < string_count { step[place.string] } else { none }
}

spec fn Sheet.lists_before(self, places: [Place], next: Place) -> Bool {
  every place: Place {
    places.has(place)
      == (@has_place(place)
        and (place.bar, place.step, place.string) < (next.bar, next.step, next.string))
  }
}

proof fn same_notes_same_tab(sheet: Sheet, one: Tab, other: Tab) {
  require one.setup == other.setup == sheet.setup
    and one.bars.size == other.bars.size == sheet.bar_count
  require every place: Place {
    if sheet.has_place(place) { note_in(one, place) == note_in(other, place) }
  }

  claim one == other

  prove every bar in 0..one.bars.size {
    every step in 0..one.bars[bar].steps.size {
      every string in 0..string_count {
        one.bars[bar].steps[step][string] == other.bars[bar].steps[step][string]
      }
    }
  } by {
    place = Place { bar, step, string }
    prove sheet.has_place(place) and note_in(one, place) == note_in(other, place)
  }
}
