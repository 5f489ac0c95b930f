// These tests run the real main on a simulated network, disk and clock.
import tasks
import server/scenarios { power_loss, start, write_bytes }

with scenarios

fn with_server(scenario: fn()) {
  scenarios.run(main, settings: ["--listen", "127.0.0.1:8090"], scenario)
}

// Sends a request on the named connection, which stays open. Returns what arrives within a second.
fn send(connection: Str, request: Str) -> Text {
  write_bytes(connection, "{request}\n", 1s).bytes().utf8_lossy().trim_end()
}

// ## Studies

test "a study's plan is saved, with its defaults" {
  with_server(() => {
    expect send("ann", "PLAN motor") == "ERR missing"
    expect send("ann", "OPEN motor precision=0.5% seed=7 scenarios=1000") == "OK"

    power_loss()
    start([])
    expect send("bo", "PLAN motor")
      == "OK seed=7 scenarios=1000 precision=0.5% confidence=95% min=30 max=1000000 ahead=100 patience=10"
  })
}

test "OPEN can be repeated, but can't change a plan" {
  with_server(() => {
    for _ in 0..2 {
      expect send("ann", "OPEN motor seed=7 scenarios=9 precision=1%") == "OK"
    }

    expect send("ann", "OPEN motor seed=8 scenarios=9 precision=1%") == "ERR exists"
  })
}

test "of two plans that race for a name, one gets it" {
  with_server(() => {
    replies = simulate(only: [], () => {
      tasks.map_index(2, i => send("client-{i}", "OPEN motor seed={i} scenarios=9 precision=1%"))
    })

    expect replies.sorted() == ["ERR exists", "OK"]
  })
}

// ## Connections

test "a line that isn't a command closes the connection, and the lines after it aren't run" {
  with_server(() => {
    line = each("HELLO", "", "PLAN {"x".repeat(2_000)}")
    reply = write_bytes("stranger", "{line}\nOPEN motor seed=7 scenarios=9 precision=1%\n", 1s)
    expect reply.bytes() == "ERR unknown\n"
    expect reply.is_closed()
    expect send("ann", "PLAN motor") == "ERR missing"
  })
}
