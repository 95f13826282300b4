// Scenes run the real main on a simulated network, disk and clock.
import server/members
import server/rules
import server/scenarios { kill, run_command, start }
import ./helpers/before_bars_moved { save_before_bars_moved }
import ./helpers/users { joined }  // so that stet eval has it

// Starts the server and runs a scene.
pub fn play(scene: fn()) { play_with(true, scene) }

fn play_with(autostart: Bool, scene: fn()) {
  settings: [Str] = [
    "ADMIN_EMAIL=admin@example.com",
    "ADMIN_PASSWORD=a-password",
    "SMTP={scenarios.mail_relay_address("smtp")}",
    "MAIL_FROM=app@example.com",
    "SITE_URL=https://app.example",
  ]

  scenarios.run(
    main,
    autostart: autostart,
    settings: settings,
    other_programs: run_earlier_release,
    scene,
  )
}

// Restarts the server on data in which an earlier release has disabled or enabled an account.
pub fn set_disabled_earlier(id: Str, is_disabled: Bool) {
  kill()
  expect run_command(id, program: if is_disabled { "disable" } else { "enable" }).exit_code == 0
  start([])
}

// Starts the server on the rows from `save_before_bars_moved`, and runs a scene.
pub fn play_after_upgrade(scene: fn()) {
  play_with(false, () => {
    expect run_command("", program: "fixed_bars").exit_code == 0
    start([])
    scene()
  })
}

fn run_earlier_release(program: Str) -> u8 {
  if program == "fixed_bars" {
    save_before_bars_moved() catch _ { return 1 }
    return 0
  }

  earlier_release(program) catch _ { return 1 }
  0
}

// That release changed only the account itself.
fn earlier_release(program: Str) {
  id = copy Env.args()[0]
  with saved_state.Store = database.open(state.store_options) {
    database.change(rules.no_caller(), (_, tx) => {
      if program == "disable" {
        members.disable(edit tx, id, members.allowed_by_app(), database)
      } else {
        members.enable(edit tx, id, members.allowed_by_app(), database)
      }
    })
  }
}
