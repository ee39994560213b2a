// Starts the real main on a simulated network, disk and clock, for the tests in scenes/. Those have
// a file for each subject, and share the helpers in scenes/helpers/.
import server/scenarios
import ./scenes/helpers/admin { load, sign_in, token }
import ./scenes/helpers/phones { register }
import ./scenes/helpers/plans { example_phones }

const settings: [Str] = [
  "--listen",
  "127.0.0.1:8090",
  "--admin",
  "127.0.0.1:9000",
  "ADMIN_TOKENS=ann:{token}",
]

// The switch has no plan yet, and "admin" is signed in.
pub fn with_new_switch(scenario: fn()) {
  scenarios.run(main, settings: settings, () => {
    sign_in("admin")
    scenario()
  })
}

// It has also accepted `source`.
pub fn with_plan(source: Str, scenario: fn()) {
  with_new_switch(() => {
    expect load(source) == "LOADED 1"
    scenario()
  })
}

// The example plan or a variant of it is in force, and all six phones are registered and idle.
pub fn with_all_phones(source: Str, scenario: fn()) {
  with_plan(source, () => {
    register(example_phones)
    scenario()
  })
}

// The switch starts on a data folder that holds `source`, which no load has checked.
pub fn with_saved_plan(source: Str, scenario: fn()) {
  scenarios.run(() => save_then_start(source), settings: settings, scenario)
}

fn save_then_start(source: Str) -> u8 {
  with saved_state.Store = database.open_in("data") { _ = saved.save_plan(source, 0) }

  main()
}
