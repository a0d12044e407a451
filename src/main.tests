// Scenes run the real main on a simulated network, disk and clock. items.tests has examples.
import server/scenarios
import ./example_team { example_week }  // so that stet eval has it
import ./helpers { joined }             // so that stet eval has it

// Put any settings that the server needs here, as in "LIMIT=5".
fn scene_settings() -> List<Text> {
  [
    "ADMIN_EMAIL=admin@example.com",
    "ADMIN_PASSWORD=a-password",
    "SMTP={scenarios.mail_relay_address("smtp")}",
    "MAIL_FROM=app@example.com",
    "SITE_URL=https://app.example",
  ]
}

// Starts the server and runs a scene.
pub fn play(scene: fn()) { scenarios.run(main, settings: scene_settings(), scene) }

// Loading the page is most of a short scene's work, so without it a race is tried in more orders.
// Only `main` is restarted wholly afresh, and this server sends no mail after a restart.
pub fn play_without_page(scene: fn()) {
  scenarios.run(() => {
    serve_calls() catch e { panic("the server didn't start: {e}") }
    0
  }, settings: scene_settings(), scene)
}

fn serve_calls() {
  with saved_state.Store = database.open(state.store_options) {
    people.add_first_admin()
    cores.each(config.core_count(8090), _ => {
      http.serve(
        "127.0.0.1",
        8090,
        routes.config(),
        routes.identify,
        backend.error_response,
        routes.add,
        store: database.upkeep(),
      )
    })
  }
}
