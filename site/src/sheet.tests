import ../../share/tab { Meter, riff }

expect Meter.all.all(meter => meter.steps_per_bar() <= max_steps)

test "a tab comes back from its sheet unchanged" {
  expect Sheet.of_tab(riff([0, 12, 24])).tab() == riff([0, 12, 24])
}

test "a mistake counts only while its cell shows" {
  var sheet = Sheet { setup: Setup { meter: :four_four_fine } }
  late = Place { bar: 1, step: 15, string: 5 }
  sheet.cells[late.index()] = "25"
  expect sheet.first_mistake() == late
  sheet.setup.meter = :three_four
  expect sheet.first_mistake() is none
}

test "moving crosses bar lines, and stops at the edges" {
  (start, end_of_bar) = (Place { bar: 0, step: 0, string: 0 }, Place { bar: 0, step: 7, string: 5 })
  expect Sheet {}.neighbor(start, -1, -1) == start
  expect Sheet {}.neighbor(end_of_bar, 1, 1) == Place { bar: 1, step: 0, string: 5 }
  expect Sheet { bar_count: 1 }.neighbor(end_of_bar, 1, 0) == end_of_bar
}
