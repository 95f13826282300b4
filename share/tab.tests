// Returns a tab with a bar for each fret, which is played on the top string at the bar's start.
pub fn riff(frets: [Int]) -> Tab {
  bars = frets.map(fret => {
    var bar = Bar.silent(:four_four)
    bar.steps[0][0] = Note { fret }
    bar
  })

  Tab { setup: Setup {}, bars }
}

// Returns a tab of one bar, which has a 5 on the top string at each of these steps.
pub fn on_steps(meter: Meter, steps: [Int]) -> Tab {
  var bar = Bar.silent(meter)
  for step in steps { bar.steps[step][0] = Note { fret: 5 } }
  Tab { setup: Setup { meter }, bars: [bar] }
}

expect Meter.all.map(meter => meter.steps_per_bar()) == [8, 16, 6, 6, 12]

test "a tab is silent only if every bar is" {
  var tab = Tab { setup: Setup {}, bars: [Bar.silent(:four_four), Bar.silent(:four_four)] }
  expect tab.is_silent()
  tab.bars[1].steps[7][5] = Note { fret: 0 }
  expect not tab.is_silent()
}
