// Listening to a tab. Only one plays at a time, so that two versions are easy to compare.
import browser
import icons { Icon }
import widgets/toasts
import ../../share/tab { Tab }
import ./guitar
import ./score

// The name of the button whose tab is playing.
var playing: Text? = none
var step = 0
var is_half_speed = false

// Returns the step that's sounding, if it's this button's tab that's playing.
pub fn step_playing(name: Str) -> Int? {
  if @playing == name { @step } else { none }
}

// `name` is also its label, so no two on a screen may share one.
pub view PlayButton(name: Str, tab: Tab, tempo: Int) {
  live is_playing = @playing == name

  task play_through {
    run while @is_playing

    // However this ends, a button of the same name on the next screen mustn't start by itself.
    started_as = Text(name)

    // allow(stops-itself): This only runs as the task ends.
    on_exit(() => if @playing == started_as { @playing = none })

    speed = if @is_half_speed { 0.5 } else { 1.0 }
    await perform(copy tab, score.seconds_per_step(tab, F64(tempo) * speed))
  }

  <button
    type="button"
    class="small"
    aria-label={if @is_playing { "Stop" } else { name }}
    on.click={(@playing, @step) = (if @is_playing { none } else { Text(name) }, 0)}
  >
    <Icon name={if @is_playing { icons.square } else { icons.play }}/>
    if @is_playing { "Stop" } else { "Play" }
  </button>
}

fn perform(tab: Tab, seconds_per_step: F64) {
  output = guitar.play(score.plucks(tab), seconds_per_step) else {
    toasts.show("This browser can't play sound.", kind: :error)
    return
  }

  on_exit(() => output.disconnect())

  // Each wait is measured from the start, so that the marker doesn't fall behind the sound.
  started = Clock.monotonic()
  step_length = Duration.from_ms((seconds_per_step * 1000.0).round().to_int_clamped(1, 10_000))
  for position in 0..score.step_count(tab) + score.ring_out {
    @step = position
    await sleep(step_length * (position + 1) - (Clock.monotonic() - started))
  }
}

pub view HalfSpeedSwitch() {
  <label>
    <input type="checkbox" role="switch" checked={edit @is_half_speed}/>"Half speed"
  </label>
}
