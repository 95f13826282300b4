import ../../share/tab { on_steps, riff }

expect Meter.all.all(meter => meter.steps_per_bar() <= max_steps)

test "a tab comes back from its sheet unchanged" {
  expect Sheet.of_tab(riff([0, 12, 24])).tab() == riff([0, 12, 24])
}

test "a mistake counts only while its cell shows" {
  var sheet = Sheet { setup: Setup { meter: :four_four_fine } }
  late = Place { bar: 1, step: 15, string: 5 }
  sheet.cells[late.index()] = "25"
  expect sheet.first_mistake() == late
  sheet.setup.meter = :three_four
  expect sheet.first_mistake() is none
}

test "moving crosses bar lines, and stops at the edges" {
  (start, end_of_bar) = (Place { bar: 0, step: 0, string: 0 }, Place { bar: 0, step: 7, string: 5 })
  expect Sheet {}.neighbor(start, -1, -1) == start
  expect Sheet {}.neighbor(end_of_bar, 1, 1) == Place { bar: 1, step: 0, string: 5 }
  expect Sheet { bar_count: 1 }.neighbor(end_of_bar, 1, 0) == end_of_bar
}

test "a bar can be inserted or removed anywhere, and the others keep their notes" {
  (at, seven) = (each(0..=7), riff([1, 2, 3, 4, 5, 6, 7]))
  var eight = copy seven
  eight.bars.insert(at, Bar.silent(:four_four))
  expect Sheet.of_tab(seven).with_bar_inserted(at) == Sheet.of_tab(eight)
  eight.bars[at].steps[7][5] = Note { fret: 9 }
  expect Sheet.of_tab(eight).without_bar(at) == Sheet.of_tab(seven)
}

test "a note keeps its moment between the two kinds of 4/4, and otherwise its step" {
  (from, to) = (each(Meter.all), each(Meter.all))
  keeps_moment = from.label.starts_with("4/4") and to.label.starts_with("4/4")
  for step in 0..from.steps_per_bar() {
    landing = List.filled_by(to.steps_per_bar(), it => Int(it)).first_where(it => {
      if keeps_moment { it * from.steps_per_bar() == step * to.steps_per_bar() } else { it == step }
    })

    sheet = Sheet.of_tab(on_steps(from, [step]))
    if landing is some(new_step) {
      expect sheet.in_meter(to).tab() == on_steps(to, [new_step])
    } else {
      expect sheet.in_meter(to) fails NoStep { bar: 0 }
    }
  }
}

test "a change of time names the first bar with no room, even for a mistake" {
  var sheet = Sheet { bar_count: 3 }
  sheet.cells[Place { bar: 1, step: 7, string: 5 }.index()] = "h"
  sheet.cells[Place { bar: 2, step: 6, string: 0 }.index()] = "3"
  expect sheet.in_meter(:three_four) fails NoStep { bar: 1 }
}
