// Scenes run the real main on a simulated network, disk and clock.
import server/rules
import server/scenarios { kill, start }
import ./helpers { joined, set_disabled, set_up }  // `joined` is for stet eval.
import ./team

// Starts the server and runs a scene.
pub fn play(scene: fn()) { scenarios.run(main, settings: scene_settings(), scene) }

fn scene_settings() -> List<Text> {
  [
    "ADMIN_EMAIL=admin@example.com",
    "ADMIN_PASSWORD=a-password",
    "SMTP={scenarios.mail_relay_address("smtp")}",
    "MAIL_FROM=app@example.com",
    "SITE_URL=https://app.example",
  ]
}

// Disables or enables an account as an older release did, with no note in the State.
fn switch_account(id: Str) {
  with saved_state.Store = database.open(state.store_options) {
    database.change(rules.no_caller(), (_, tx) => if tx.members.get(id)?.disabled == true {
      members.enable(edit tx, id, members.allowed_by_app(), database)
    } else {
      members.disable(edit tx, id, members.allowed_by_app(), database)
    })
  }
}

fn main_after_older_release() -> u8 {
  if Env.get("SWITCHED_ID") is some(id) {
    switch_account(id) catch _ { return 1 }
  }

  main()
}

test "her board knows of an account that an older release disabled or enabled" with scenarios {
  was_disabled = each(false, true)
  scenarios.run(main_after_older_release, settings: scene_settings(), () => {
    cast = set_up()
    bo_id = cast.id_of("Bo")
    if was_disabled { set_disabled("Bo", true) }
    kill()
    start(["SWITCHED_ID={bo_id}"])
    expect cast.musician.send(Server.team.mine()).disabled_ids
      == (if was_disabled { [] } else { [bo_id] })
  })
}
