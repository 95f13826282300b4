import ../../share/tab { Note, Setup, riff }

expect hertz(69) == 440.0
expect hertz(40).to_fixed(2) == "82.41"

test "a string rings until its next note, and sounds as its tuning and capo say" {
  var tab = riff([0, 5])
  tab.setup = Setup { tuning: :drop_d, capo: 2 }
  tab.bars[0].steps[3][5] = Note { fret: 1, technique: :slide }
  expect plucks(tab) == [
    Pluck { start: 0, length: 8, pitch: 66, from_pitch: 64, technique: :picked },
    Pluck { start: 8, length: 11, pitch: 71, from_pitch: 66, technique: :picked },
    Pluck { start: 3, length: 16, pitch: 41, from_pitch: 39, technique: :slide },
  ]
  expect seconds_per_step(tab, 120.0) == 0.25
}
