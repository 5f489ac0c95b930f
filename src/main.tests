// Helpers for the tests in scenes/, which run the real main on a simulated network, disk and clock.
import server/scenarios { close, power_loss, start, write_bytes }

// ## The server and its clients

pub const clients: List<Text> = ["ann", "bo", "cy", "di"]

pub fn token_of(client: Str) -> Text { "{client}-0123456789abcdef" }

// Starts the server with every client signed in, on a connection that has the client's name.
pub fn with_server(scenario: fn()) {
  with_tokens(clients.map(client => "{client}:{token_of(client)}").join(","), () => {
    for client in clients { connect(client) }
    scenario()
  })
}

// Starts the server with this as TOKENS, and nobody signed in.
pub fn with_tokens(tokens: Str, scenario: fn()) {
  scenarios.run(main, settings: ["--listen", "127.0.0.1:8090", "TOKENS={tokens}"], scenario)
}

// A name such as "ann2" is a further connection of ann's.
pub fn client_of(connection: Str) -> Str { connection.trim_suffix("2") }

pub fn connect(connection: Str) {
  client = client_of(connection)
  expect send(connection, "AUTH {token_of(client)}") == "OK {client}"
}

pub fn reconnect(connection: Str) {
  close(connection)
  connect(connection)
}

// Cuts the power, starts the server again with any new settings, and signs in `returning` again.
pub fn crash_and_restart(returning: [Text] = clients, settings: [Text] = []) {
  power_loss()
  start(settings)
  for connection in returning { reconnect(connection) }
}

// ## Requests and replies

fn exchange(connection: Str, sent: Str, timeout: Duration) -> Text {
  write_bytes(connection, sent, timeout).bytes().utf8_lossy()
}

// Sends a request on the named connection, which stays open. Returns what arrives in time.
pub fn send(connection: Str, request: Str, timeout: Duration = 1s) -> Text {
  exchange(connection, "{request}\n", timeout).trim_end()
}

pub fn receive(connection: Str) -> Text { exchange(connection, "", 1s).trim_end() }

// Only listens for long enough to hear what was sent at once, and not on a later look. It keeps the
// line's end.
pub fn hear(connection: Str) -> Text { exchange(connection, "", 10ms) }

// ## Studies and batches

// The sums of a batch whose losses are 90 and 110, and of one whose losses are 80 and 100.
pub const sums_a = "200 20200"
pub const sums_b = "180 16400"

// What a study with `precision=10% min=2` publishes, if each batch has `sums_a`.
pub const three_batch_estimate = "OK precise mean=100.000000 margin=8.765226 batches=3 scenarios=6 total=600 squares=60600 flagged=0"

// A batch has two scenarios, to suit those sums. Other settings have the server's defaults.
pub fn open_request(name: Str, settings: Str) -> Text {
  "OPEN {name} seed=1 scenarios=2 {settings}"
}

pub fn open_study(name: Str, settings: Str) {
  expect send("ann", open_request(name, settings)) == "OK"
}

// Has ann report `sums_a` for so many batches, from the first.
pub fn finish_first(name: Str, batches: Int) {
  for number in 1..=batches {
    expect send("ann", "DONE {name} {number} {sums_a}") == "OK recorded"
  }
}

// The batch that a reply to NEXT gives, if any.
pub fn number_in(reply: Str) -> Int? {
  (try reply.strip_prefix("OK batch number=")).cut(' ').0.to_int()
}

// Most tests call their study "motor", and these two are for that one.
pub fn next(worker: Str) -> Int? { number_in(send(worker, "NEXT motor")) }
pub fn finish(worker: Str, number: Int) -> Text { send(worker, "DONE motor {number} {sums_a}") }
