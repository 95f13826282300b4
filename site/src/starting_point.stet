// The edition that a correction's form starts from.
//
// The device keeps a draft as the form's preset and the changes to it. A form that's been typed in
// ignores a new preset, even once the typing is undone, but the device doesn't. So the preset only
// follows the passage until the first change, and is then held until the form is reset.
import browser
import form_state
import ../../share/edition { Edition }

pub helper starting_point(form_id: Literal, today: Edition) {
  var held: Edition? = none
  pub live edition = @held else today

  // The form calls this at any input, since typing needn't leave it with a change.
  pub fn hold() { @held = @edition }

  // A button, or a draft that's brought back, changes the form with no input.
  task hold_once_changed {
    run while form_state.is_dirty(form_id)

    hold()
  }

  // Each of these empties the form.
  pub fn restart_from_today() { await reset_to(today) }
  pub fn follow_passage() { await reset_to(none) }

  // Call this after a press that may have discarded a draft.
  pub action follow_if_discarded() {
    restart if running

    _ = await Window.next_frame()
    if @held is not none and not form_state.is_dirty(form_id) { await follow_passage() }
  }

  fn reset_to(wanted: Edition?) {
    element = document.element("#{form_id}").as<HTMLFormElement>() else return
    @held = wanted
    await next_draw()
    await element.reset()
    await next_draw()
  }
}
