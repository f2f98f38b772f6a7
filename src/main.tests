// Runs the real main on a simulated network and clock, and tests how it starts and stops. What
// players see of it is tested in subjects/.
import server/scenarios { checkpoint, run_command, send_sigterm }
import ./harness/client { connect, receive }

pub fn with_server(scenario: fn()) {
  scenarios.run(main, settings: ["--listen", "127.0.0.1:8090"], scenario)
}

// A scene has no memory limit, which is what sets the number of places in the built server.
pub fn with_places(places: Int, scenario: fn()) {
  scenarios.run(
    () => {
      serve(listener.Options { ..connection_limits.options, max_connections: places })
      0
    },
    settings: ["--listen", "127.0.0.1:8090"],
    scenario,
  )
}

test "a missing or bad option exits with 2" with scenarios {
  arguments = each("", "--listen nonsense")
  scenarios.run(main, autostart: false, () => { expect run_command(arguments).exit_code == 2 })
}

test "a second server on the same address exits with 1, and the first carries on" with scenarios {
  with_server(() => {
    expect run_command("--listen 127.0.0.1:8090").exit_code == 1
    connect("ann")
  })
}

test "a shutdown doesn't wait for a player who is thinking" with scenarios {
  with_server(() => {
    connect("ann")
    since = checkpoint()
    send_sigterm()
    expect since.exit_codes() == [0]
    expect checkpoint().at - since.at < 1000
    expect receive("ann") == "The server is shutting down. Goodbye.\n"
  })
}
