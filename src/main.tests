// Scenes run the real main on a simulated network, disk and clock.
import server/members
import server/rules
import server/scenarios { kill, run_command, start }
import ./helpers/before_bars_moved { save_before_bars_moved }
import ./helpers/users { joined }  // so that stet eval has it

// Starts the server and runs a scene.
pub fn play(scene: fn()) { play_with(true, scene) }

fn play_with(autostart: Bool, scene: fn()) {
  settings: [Str] = [
    "ADMIN_EMAIL=admin@example.com",
    "ADMIN_PASSWORD=a-password",
    "SMTP={scenarios.mail_relay_address("smtp")}",
    "MAIL_FROM=app@example.com",
    "SITE_URL=https://app.example",
  ]

  scenarios.run(
    main,
    autostart: autostart,
    settings: settings,
    other_programs: run_old_release,
    scene,
  )
}

// Restarts the server, after a release from before votes were set aside has disabled or enabled an
// account.
pub fn set_only_account_disabled(id: Str, is_disabled: Bool) {
  kill()
  expect run_command(id, program: if is_disabled { "disable" } else { "enable" }).exit_code == 0
  start([])
}

// Starts the server on rows from before bars could move, and runs a scene.
pub fn play_after_upgrade(scene: fn()) {
  play_with(false, () => {
    expect run_command("", program: "fixed_bars").exit_code == 0
    start([])
    scene()
  })
}

// Stands in for the release before bars could move, or for one before votes were set aside.
fn run_old_release(program: Str) -> u8 {
  if program == "fixed_bars" {
    save_before_bars_moved() catch _ { return 1 }
    return 0
  }

  change_only_account(program) catch _ { return 1 }
  0
}

fn change_only_account(program: Str) {
  id = copy Env.args()[0]
  with saved_state.Store = database.open(state.store_options) {
    database.change(rules.no_caller(), (_, tx) => {
      if program == "disable" {
        members.disable(edit tx, id, members.allowed_by_app(), database)
      } else {
        members.enable(edit tx, id, members.allowed_by_app(), database)
      }
    })
  }
}
