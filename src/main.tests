// Helpers for the tests in scenes/, which run the real main on a simulated network, disk and clock.
import server/scenarios { close, power_loss, start, write_bytes }

with scenarios

// ## The server and its clients

pub const clients: List<Text> = ["ann", "bo", "cy", "di"]

pub fn token_of(client: Str) -> Text { "{client}-0123456789abcdef" }

// Starts the server with every client signed in, on a connection that has the client's name.
pub fn with_server(scenario: fn()) {
  with_tokens(clients.map(client => "{client}:{token_of(client)}").join(","), () => {
    for client in clients { connect(client) }
    scenario()
  })
}

// Starts the server with this as TOKENS, and nobody signed in.
pub fn with_tokens(tokens: Str, scenario: fn()) {
  scenarios.run(main, settings: ["--listen", "127.0.0.1:8090", "TOKENS={tokens}"], scenario)
}

// A name such as "ann2" is a further connection of ann's.
fn client_of(connection: Str) -> Str { connection.trim_suffix("2") }

pub fn connect(connection: Str) {
  client = client_of(connection)
  expect send(connection, "AUTH {token_of(client)}") == "OK {client}"
}

pub fn reconnect(connection: Str) {
  close(connection)
  connect(connection)
}

// Cuts the power, starts the server again with any new settings, and signs in `returning` again.
pub fn crash_and_restart(returning: [Text] = clients, settings: [Text] = []) {
  power_loss()
  start(settings)
  for connection in returning { reconnect(connection) }
}

// ## Requests and replies

fn exchange(connection: Str, sent: Str, timeout: Duration) -> Text {
  write_bytes(connection, sent, timeout).bytes().utf8_lossy()
}

// Sends a request on the named connection, which stays open. Returns what arrives in time.
pub fn send(connection: Str, request: Str, timeout: Duration = 1s) -> Text {
  exchange(connection, "{request}\n", timeout).trim_end()
}

pub fn receive(connection: Str) -> Text { exchange(connection, "", 1s).trim_end() }

// Only listens for long enough to hear what was sent at once, and not on a later look. It keeps the
// line's end.
pub fn hear(connection: Str) -> Text { exchange(connection, "", 10ms) }

// ## Studies and batches

// The sums of a batch whose losses are 90 and 110, and of one whose losses are 80 and 100.
pub const sums_a = "200 20200"
pub const sums_b = "180 16400"

// What a study with `precision=10% min=2` publishes, if each batch has `sums_a`.
pub const three_batch_estimate = "OK precise mean=100.000000 margin=8.765226 batches=3 scenarios=6 total=600 squares=60600 flagged=0"

// A batch has two scenarios, to suit those sums. Other settings have the server's defaults.
pub fn open_request(name: Str, settings: Str) -> Text {
  "OPEN {name} seed=1 scenarios=2 {settings}"
}

pub fn open_study(name: Str, settings: Str) {
  expect send("ann", open_request(name, settings)) == "OK"
}

// Has ann report `sums_a` for so many batches, from the first.
pub fn finish_first(name: Str, batches: Int) {
  for number in 1..=batches {
    expect send("ann", "DONE {name} {number} {sums_a}") == "OK recorded"
  }
}

// The batch that a reply to NEXT gives, if any.
pub fn number_in(reply: Str) -> Int? {
  (try reply.strip_prefix("OK batch number=")).cut(' ').0.to_int()
}

// Most tests call their study "motor", and these two are for that one.
pub fn next(worker: Str) -> Int? { number_in(send(worker, "NEXT motor")) }
pub fn finish(worker: Str, number: Int) -> Text { send(worker, "DONE motor {number} {sums_a}") }

// ## A whole study, against a plain model

const model_ahead = 3
const model_max = 6

// The last client is kept fresh, to finish the study.
type ClientIndex = Int where 0 <= it < 3
type Number = Int where 1 <= it <= model_max + 1

type StudyAction =
  | ask(ClientIndex)
  | finish_own(ClientIndex)
  | report(client: ClientIndex, number: Number, is_wrong: Bool)
  | leave(ClientIndex)
  | lose_power

type StudyActions = List<StudyAction> where it.size <= 20

// Each batch has one loss and one scenario without, so the study runs to its last batch.
data StudyModel {
  losses: Map<Int, Int> = Map(),  // by batch, as first reported
  flagged: Set<Int> = Set(),
  held: Map<Int, Int> = Map(),  // each client's batch
}

fn StudyModel.counted(self) -> Int {
  var counted = 0
  while @losses.has(counted + 1) { counted += 1 }
  counted
}

fn StudyModel.horizon(self) -> Int { min(@counted() + model_ahead, model_max) }

// However the other clients hang, this one gets a batch before NEXT gives up.
fn StudyModel.ask(edit self, client: Int) {
  reply = send(clients[client], "NEXT motor", timeout: 40s)
  if @held.has(client) {
    expect reply == "ERR busy"
    return
  }

  number = number_in(reply) else panic("a running study gave no batch")
  open = List.filled_by(@horizon(), i => i + 1).filter(batch => not @losses.has(batch))
  expect open.has(number)
  if open.first_where(batch => not @held.values().has(batch)) is some(lowest_free) {
    expect number == lowest_free
  }

  @held[client] = number
}

fn StudyModel.report(edit self, client: Int, number: Int, is_wrong: Bool = false) {
  loss = 100 * number + if is_wrong { 1 } else { 0 }
  reply = send(clients[client], "DONE motor {number} {loss} {loss * loss}")
  if number > @horizon() {
    expect reply == "ERR unissued"
    return
  }

  receipt = match @losses.get(number) {
    none => "OK recorded"
    some(first) => if first == loss { "OK repeated" } else { "OK flagged" }
  }

  if @losses.get_or_insert(number, loss) != loss { @flagged.add(number) }
  if @held.get(client) == number { @held.swap_remove(client) }
  if @counted() == model_max and @held.swap_remove(client) is some(canceled) {
    expect reply == "{receipt}\nCANCEL motor {canceled}"
  } else {
    expect reply == receipt
  }
}

fn StudyModel.perform(edit self, action: StudyAction) {
  match action {
    :ask(client) => @ask(client)
    :finish_own(client) => if @held.get(client) is some(number) { @report(client, number) }
    :report(client, number, is_wrong) => @report(client, number, is_wrong)
    :leave(client) => {
      reconnect(clients[client])
      @held.swap_remove(client)
    }
    :lose_power => {
      crash_and_restart()
      @held.clear()
    }
  }
}

// After the actions, every client that holds a batch hangs, and di has to finish the study alone.
fn compare_with_study_model(actions: [StudyAction]) {
  with_server(() => {
    open_study("motor", "precision=10% min=2 ahead={model_ahead} max={model_max} patience=1")
    var model = StudyModel {}
    for action in actions {
      model.perform(action)
      if model.counted() == model_max { break }
      expect send("di", "STATUS motor")
        == "OK running counted={model.counted()} finished={model.losses.size} flagged={model.flagged.size}"
    }

    while model.counted() < model_max {
      model.ask(3)
      model.report(3, model.held[3])
    }

    for client, number in model.held { expect receive(clients[client]) == "CANCEL motor {number}" }
    losses = model.losses.values()
    expect send("di", "ESTIMATE motor").ends_with(
      " total={losses.sum()} squares={losses.sum(loss => loss * loss)} flagged={model.flagged.size}"
    )
  })
}

test "the server agrees with a plain model, and one free worker can always finish" (
  actions: StudyActions,
) {
  compare_with_study_model(actions)
}

test "one free worker finishes a study whose every issued batch hangs" {
  compare_with_study_model([:ask(0), :ask(1), :ask(2)])
}

test "a worker keeps its own batch when it reports another's" {
  compare_with_study_model([
    :ask(0),
    :ask(1),
    :report(0, 2, false),
    :ask(0),
    :ask(2),
    :finish_own(1),
  ])
}

// ## The line of a study that confirms, against a plain model

const connections: List<Text> = ["ann", "ann2", "bo", "bo2", "cy"]

type ConnectionIndex = Int where 0 <= it < 5

type LineAction =
  | ask(ConnectionIndex)
  | finish_own(index: ConnectionIndex, is_wrong: Bool)
  | vote(ConnectionIndex)
  | leave(ConnectionIndex)
  | restart

type LineActions = List<LineAction> where it.size <= 30

// Which connections hold a batch, and which wait in line for one. No batch becomes overdue here,
// and the study doesn't end.
data LineModel {
  confirm: Int,
  votes: Map<(Int, Text), Int> = Map(),  // a loss, by batch and worker
  finished: Set<Int> = Set(),
  held: Map<Text, Int> = Map(),  // by connection
  line: List<Text> = [],
}

fn LineModel.counted(self) -> Int {
  var counted = 0
  while @finished.has(counted + 1) { counted += 1 }
  counted
}

fn LineModel.has_voted(self, connection: Str, number: Int) -> Bool {
  @votes.has((number, client_of(connection)))
}

fn LineModel.batch_for(self, connection: Str) -> Int? {
  for number in 1..=@counted() + 2 {
    is_held = @held.any((holder, batch) => batch == number and not @has_voted(holder, number))
    if not (@finished.has(number) or is_held or @has_voted(connection, number)) { return number }
  }

  none
}

// A wrong worker's loss is its own, so two of them never agree.
fn LineModel.report(edit self, connection: Str, number: Int, is_wrong: Bool) {
  worker = client_of(connection)
  loss = if is_wrong { Int(worker[0]) } else { 0 }
  expect send(connection, "DONE motor {number} {loss} {loss * loss}").starts_with("OK ")
  if @held.get(connection) == number { @held.swap_remove(connection) }

  is_checked = number % @confirm == 0
  if is_checked { _ = @votes.get_or_insert((number, worker), loss) }
  if not is_checked or @votes.count(((batch, _), vote) => batch == number and vote == 0) >= 2 {
    @finished.add(number)
  }
}

fn LineModel.perform(edit self, action: LineAction) {
  match action {
    :ask(index) => {
      connection = connections[index]
      if @held.has(connection) or @line.has(connection) { return }
      number = @batch_for(connection)
      reply = send(connection, "NEXT motor", timeout: 10ms)
      expect number_in(reply) == number
      if number is some(given) { @held[connection] = given } else { @line.push(connection) }
    }
    :finish_own(index, is_wrong) => if @held.get(connections[index]) is some(number) {
      @report(connections[index], number, is_wrong)
    }
    :vote(index) => if not @line.has(connections[index]) {
      @report(connections[index], (@counted() + 1).round_up(@confirm), false)
    }
    :leave(index) => {
      reconnect(connections[index])
      @held.swap_remove(connections[index])
      @line.retain(waiter => waiter != connections[index])
    }
    :restart => {
      crash_and_restart(connections)
      @held.clear()
      @line.clear()
    }
  }
}

fn LineModel.serve_line(edit self) {
  for waiter in copy @line {
    number = @batch_for(waiter)
    expect number_in(hear(waiter)) == number
    @held[waiter] = number else continue
    @line.retain(other => other != waiter)
  }
}

fn compare_with_line_model(confirm: Int, actions: [LineAction]) {
  with_server(() => {
    open_study("motor", "precision=1% min=99 ahead=2 patience=600 confirm={confirm}")
    for connection in ["ann2", "bo2"] { connect(connection) }
    var model = LineModel { confirm }
    for action in actions {
      model.perform(action)
      model.serve_line()
    }
  })
}

test "each batch goes at once to the first in line that could take it" (
  checks_all: Bool,
  actions: LineActions,
) {
  compare_with_line_model(if checks_all { 1 } else { 2 }, actions)
}

test "a dispute goes down the line, past both voters' connections" {
  compare_with_line_model(1, [
    :ask(0),
    :ask(2),
    :ask(1),
    :ask(3),
    :ask(4),
    :finish_own(0, true),
    :finish_own(2, false),
    :finish_own(3, false),
    :ask(0),
    :leave(4),
    :ask(4),
    :finish_own(4, false),
    :finish_own(1, false),
  ])
}
