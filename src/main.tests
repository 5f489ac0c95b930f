// Helpers for the tests in scenes/, which run the real main on a simulated network, disk and clock.
import tasks
import server/scenarios { close, power_loss, set_disk_fault, start, wait, write_bytes }

with scenarios

// ## The server and its clients

pub const clients: List<Text> = ["ann", "bo", "cy", "di"]

pub fn token_of(client: Str) -> Text { "{client}-0123456789abcdef" }

// Starts the server with every client signed in, on a connection that has the client's name.
pub fn with_server(scenario: fn()) {
  with_tokens(clients.map(client => "{client}:{token_of(client)}").join(","), () => {
    for client in clients { connect(client) }
    scenario()
  })
}

// Starts the server with this as TOKENS, and nobody signed in.
pub fn with_tokens(tokens: Str, scenario: fn()) {
  scenarios.run(main, settings: ["--listen", "127.0.0.1:8090", "TOKENS={tokens}"], scenario)
}

// A name such as "ann2" is a further connection of ann's.
fn client_of(connection: Str) -> Str { connection.trim_suffix("2") }

pub fn connect(connection: Str) {
  client = client_of(connection)
  expect send(connection, "AUTH {token_of(client)}") == "OK {client}"
}

pub fn reconnect(connection: Str) {
  close(connection)
  connect(connection)
}

// Cuts the power, starts the server again with any new settings, and signs in `returning` again.
pub fn crash_and_restart(returning: [Text] = clients, settings: [Text] = []) {
  power_loss()
  start(settings)
  for connection in returning { reconnect(connection) }
}

// ## Requests and replies

fn exchange(connection: Str, sent: Str, timeout: Duration) -> Text {
  write_bytes(connection, sent, timeout).bytes().utf8_lossy()
}

// Sends a request on the named connection, which stays open. Returns what arrives in time.
pub fn send(connection: Str, request: Str, timeout: Duration = 1s) -> Text {
  exchange(connection, "{request}\n", timeout).trim_end()
}

pub fn receive(connection: Str) -> Text { exchange(connection, "", 1s).trim_end() }

// Only listens for long enough to hear what was sent at once, and not on a later look. It keeps the
// line's end.
pub fn hear(connection: Str) -> Text { exchange(connection, "", 10ms) }

// ## Studies and batches

// The sums of a batch whose losses are 90 and 110, and of one whose losses are 80 and 100.
pub const sums_a = "200 20200"
pub const sums_b = "180 16400"

// What a study with `precision=10% min=2` publishes, if each batch has `sums_a`.
pub const three_batch_estimate = "OK precise mean=100.000000 margin=8.765226 batches=3 scenarios=6 total=600 squares=60600 flagged=0"

// A batch has two scenarios, to suit those sums. Other settings have the server's defaults.
fn open_request(name: Str, settings: Str) -> Text { "OPEN {name} seed=1 scenarios=2 {settings}" }

pub fn open_study(name: Str, settings: Str) {
  expect send("ann", open_request(name, settings)) == "OK"
}

// Has ann report `sums_a` for so many batches, from the first.
pub fn finish_first(name: Str, batches: Int) {
  for number in 1..=batches {
    expect send("ann", "DONE {name} {number} {sums_a}") == "OK recorded"
  }
}

// The batch that a reply to NEXT gives, if any.
pub fn number_in(reply: Str) -> Int? {
  (try reply.strip_prefix("OK batch number=")).cut(' ').0.to_int()
}

// Most tests call their study "motor", and these two are for that one.
pub fn next(worker: Str) -> Int? { number_in(send(worker, "NEXT motor")) }
pub fn finish(worker: Str, number: Int) -> Text { send(worker, "DONE motor {number} {sums_a}") }

// ## Changing the precision

test "after a looser precision, workers carry on with the batches that they hold" {
  with_server(() => {
    open_study("a", "precision=1% min=2 patience=600")
    finish_first("a", 2)
    expect number_in(send("bo", "NEXT a")) == 3
    expect send("ann", "PRECISION a 10%") == "OK"
    expect send("ann", "STATUS a") == "OK running counted=2 finished=2 flagged=0"
    expect receive("bo") == "" and send("bo", "DONE a 3 {sums_a}") == "OK recorded"
    expect send("ann", "ESTIMATE a") == three_batch_estimate
  })
}

test "a study that needs no more batches ends at once, and its precision is then fixed" {
  with_server(() => {
    open_study("b", "precision=1% ahead=1 min=2 patience=600")
    finish_first("b", 3)
    expect number_in(send("bo", "NEXT b")) == 4
    expect send("cy", "NEXT b") == "" and send("di", "WAIT b") == ""
    expect send("ann", "PRECISION b 10%") == "OK"
    expect hear("bo") == "CANCEL b 4\n" and hear("cy") == "OK ended\n"
    expect hear("di") == "{three_batch_estimate}\n"

    plan = send("ann", "PLAN b")
    expect send("ann", "PRECISION b 10.0%") == "OK"
    expect send("ann", "PRECISION b 5%") == "ERR ended"
    expect send("ann", "PLAN b") == plan and send("ann", "ESTIMATE b") == three_batch_estimate
  })
}

test "waiting workers hear at once that a precision ended their study, though none held a batch" {
  with_server(() => {
    open_study("b", "precision=1% ahead=1 confirm=4 min=2 patience=600")
    finish_first("b", 3)
    connect("bo2")
    expect send("bo", "DONE b 4 {sums_a}") == "OK pending"
    for waiter in ["bo", "bo2"] { expect send(waiter, "NEXT b") == "" }
    wait(500ms)
    expect send("ann", "PRECISION b 10%") == "OK"
    for waiter in ["bo", "bo2"] { expect hear(waiter) == "OK ended\n" }
  })
}

test "a precision can be tightened, and changed again" {
  with_server(() => {
    open_study("c", "precision=12% min=2 patience=600")
    finish_first("c", 1)
    expect send("ann", "PRECISION c 5%") == "OK" and send("ann", "PRECISION c 8%") == "OK"
    for number in 2..=3 {
      expect send("ann", "DONE c {number} {sums_a}") == "OK recorded"
    }

    expect send("ann", "STATUS c") == "OK running counted=3 finished=3 flagged=0"
    expect send("ann", "DONE c 4 {sums_a}") == "OK recorded"
    expect send("ann", "ESTIMATE c")
      == "OK precise mean=100.000000 margin=7.407968 batches=4 scenarios=8 total=800 squares=80800 flagged=0"
  })
}

test "an exhausted study's precision can't change" {
  with_server(() => {
    open_study("d", "precision=1% max=2 min=2 patience=600")
    finish_first("d", 2)
    expect send("ann", "PRECISION d 50%") == "ERR ended"
    expect send("ann", "STATUS d") == "OK exhausted counted=2 finished=2 flagged=0"
  })
}

test "a new precision survives a crash, and so do the votes before it" {
  with_server(() => {
    open_study("e", "precision=1% confirm=2 min=2 patience=600")
    finish_first("e", 1)
    expect send("ann", "DONE e 2 {sums_a}") == "OK pending"
    expect send("ann", "PRECISION e 12%") == "OK"

    crash_and_restart()
    expect send("bo", "STATUS e") == "OK running counted=1 finished=1 flagged=0 pending=1"
    expect send("bo", "DONE e 2 {sums_a}") == "OK recorded"
    expect send("bo", "ESTIMATE e")
      == "OK precise mean=100.000000 margin=11.315858 batches=2 scenarios=4 total=400 squares=40400 flagged=0"
  })
}

test "PLAN shows the new precision, and OPEN compares with it" {
  with_server(() => {
    for name in ["f", "other"] { open_study(name, "precision=1% min=2 patience=600") }
    plan = send("ann", "PLAN f")
    expect send("ann", "PRECISION f {each("2%", "2.00%")}") == "OK"
    expect send("ann", "PLAN f") == plan.replace(" precision=1% ", " precision=2% ")
    expect send("ann", "PLAN other") == plan
    expect send("ann", open_request("f", "precision=1% min=2 patience=600")) == "ERR exists"
    expect send("ann", open_request("f", "precision=2% min=2 patience=600")) == "OK"
  })
}

test "a bad PRECISION changes nothing, and leaves the connection open" {
  with_server(() => {
    open_study("f", "precision=2% min=2 patience=600")
    plan = send("ann", "PLAN f")
    for words in ["f", "f 3% 4%"] { expect send("ann", "PRECISION {words}") == "ERR args" }
    for words in ["f 3", "f 0%", "f 100.0001%", "nosuch 0%"] {
      expect send("ann", "PRECISION {words}") == "ERR bad"
    }

    expect send("ann", "PRECISION nosuch 3%") == "ERR missing"
    expect send("ann", "PLAN f") == plan
  })
}

test "a study that stops at an earlier batch keeps its later ones, and still compares them" {
  with_server(() => {
    open_study("g", "precision=1% ahead=2 confirm=8 min=2 patience=600")
    finish_first("g", 6)
    expect send("cy", "DONE g 5 {sums_b}") == "OK flagged"
    expect send("cy", "DONE g 8 {sums_a}") == "OK pending"
    expect number_in(send("bo", "NEXT g")) == 7
    expect send("ann", "PRECISION g 10%") == "OK" and receive("bo") == "CANCEL g 7"

    if each(false, true) { crash_and_restart() }

    expect send("ann", "STATUS g") == "OK precise counted=3 finished=6 flagged=1 pending=1"
    expect send("ann", "WORKERS g").lines() == [
      "OK 2",
      "ann agreed=0 outvoted=0 pending=0 alone=3",
      "cy agreed=0 outvoted=0 pending=1 alone=0",
    ]

    // These are more than `ahead` past the stopping point, but could have been issued.
    expect send("di", "DONE g 6 {sums_b}") == "OK flagged"
    for number in 7..=8 {
      expect send("bo", "DONE g {number} {sums_a}") == "OK recorded"
    }

    expect send("bo", "DONE g 9 {sums_a}") == "ERR unissued"
    expect send("ann", "ESTIMATE g") == three_batch_estimate.replace("flagged=0", "flagged=2")
  })
}

test "a looser precision gives the same estimate, whichever reports it races with" {
  with_server(() => {
    open_study("h", "precision=1% min=2 patience=600")
    finish_first("h", 2)
    replies = simulate(only: [], () => {
      tasks.map_index(4, i => {
        send(clients[i], if i == 0 { "PRECISION h 10%" } else { "DONE h {i + 2} {sums_a}" })
      })
    })

    expect replies == ["OK", "OK recorded", "OK recorded", "OK recorded"]
    expect send("ann", "ESTIMATE h") == three_batch_estimate
  })
}

test "a tighter precision that races with the last report either applies or is too late" {
  with_server(() => {
    open_study("h", "precision=10% min=2 patience=600")
    finish_first("h", 2)
    (reply, receipt) = simulate(only: [], () => {
      tasks.all(() => send("ann", "PRECISION h 5%"), () => send("bo", "DONE h 3 {sums_a}"))
    })

    expect receipt == "OK recorded"
    (precision, estimate) = (send("ann", "PLAN h").words().list()[3], send("ann", "ESTIMATE h"))
    expect (reply, precision, estimate)
      == if reply == "OK" {
        ("OK", "precision=5%", "ERR running")
      } else {
        ("ERR ended", "precision=10%", three_batch_estimate)
      }
  })
}

test "of two precisions that race to end a study, one does" {
  with_server(() => {
    open_study("h", "precision=1% min=2 patience=600")
    finish_first("h", 4)
    replies = simulate(only: [], () => {
      tasks.all(() => send("ann", "PRECISION h 10%"), () => send("bo", "PRECISION h 8%"))
    })

    expect (replies, send("ann", "STATUS h"))
      == if replies.0 == "OK" {
        (("OK", "ERR ended"), "OK precise counted=3 finished=4 flagged=0")
      } else {
        (("ERR ended", "OK"), "OK precise counted=4 finished=4 flagged=0")
      }
  })
}

test "whatever fails, a precision is saved with its estimate or not at all, and can be resent" {
  with_server(() => {
    open_study("h", "precision=1% min=2 patience=600")
    finish_first("h", 4)
    reply = simulate(() => send("cy", "PRECISION h 10%"))

    wait(10s)
    reconnect("bo")
    (plan, estimate) = (send("bo", "PLAN h"), send("bo", "ESTIMATE h"))
    was_saved = plan.contains(" precision=10% ") and estimate == three_batch_estimate
    was_dropped = plan.contains(" precision=1% ") and estimate == "ERR running"
    expect was_saved or (was_dropped and reply != "OK")
    expect send("bo", "PRECISION h 10%") == "OK"
      and send("bo", "ESTIMATE h") == three_batch_estimate
  })
}

test "a precision that isn't on disk yet is neither shown nor acknowledged to a second client" {
  with_server(() => {
    open_study("h", "precision=1% min=2 patience=600")
    set_disk_fault(:slow(4s))
    expect send("bo", "PRECISION h 2%") == "" and send("cy", "PRECISION h 2%") == ""
    expect send("ann", "PLAN h").contains(" precision=1% ")

    set_disk_fault(:ok)
    wait(4s)
    expect receive("bo") == "OK" and receive("cy") == "OK"
  })
}

test "changes that wait their turns hold up no earlier reply, no SUMS and no other study's change" {
  with_server(() => {
    for name in ["h", "other"] { open_study(name, "precision=1% min=2 patience=600") }
    connect("bo2")
    sums = "OK batches=0 scenarios=0 total=0 squares=0"
    set_disk_fault(:slow(10s))
    for at, client in ["bo", "cy", "di", "bo2"] {
      expect send(client, "SUMS h\nPRECISION h {at + 2}%") == sums
    }

    expect write_bytes("ann", "PRECISION other 2%\n", 25s).bytes() == "OK\n"
    expect send("ann", "PLAN h").contains(" precision=2% ")

    set_disk_fault(:ok)
    wait(15s)
    for client in ["bo", "cy", "di", "bo2"] { expect receive(client) == "OK" }
    expect send("ann", "PLAN h").contains(" precision=5% ")
  })
}

// ## The sums of the whole run

test "SUMS shows a loss that a looser precision left out, and takes in late results up to a gap" {
  with_server(() => {
    open_study("t", "precision=1%")
    for number in 1..=200 {
      sums = if number == 31 { "1000000 1000000000000" } else { sums_a }
      expect send("ann", "DONE t {number} {sums}") == "OK recorded"
    }

    whole = "OK mean=2599.500000 margin=4899.421360 batches=200 scenarios=400 total=1039800 squares=1000004019800"
    estimate = "OK precise mean=100.000000 margin=2.551656 batches=30 scenarios=60 total=6000 squares=606000 flagged=0"
    expect send("ann", "SUMS t") == whole
    expect send("ann", "PRECISION t 2.5517%") == "OK"
    expect send("ann", "ESTIMATE t") == estimate and send("ann", "SUMS t") == whole

    crash_and_restart()
    expect send("ann", "SUMS t") == whole
    expect send("ann", "DONE t 202 {sums_a}") == "OK recorded" and send("ann", "SUMS t") == whole
    expect send("ann", "DONE t 201 {sums_a}") == "OK recorded"
    expect send("ann", "SUMS t")
      == "OK mean=2574.752475 margin=4850.912226 batches=202 scenarios=404 total=1040200 squares=1000004060200"
    expect send("ann", "ESTIMATE t") == estimate
  })
}

test "SUMS stops at a batch that isn't confirmed" {
  with_server(() => {
    open_study("v", "precision=1% confirm=2")
    replies = [1, 2, 3].map(number => send("ann", "DONE v {number} {sums_a}"))
    expect replies == ["OK recorded", "OK pending", "OK recorded"]
    expect send("ann", "SUMS v")
      == "OK mean=100.000000 margin=19.599640 batches=1 scenarios=2 total=200 squares=20200"
    expect send("bo", "DONE v 2 {sums_a}") == "OK recorded"
    expect send("ann", "SUMS v")
      == "OK mean=100.000000 margin=8.765226 batches=3 scenarios=6 total=600 squares=60600"
  })
}

test "after disagreements, SUMS has an unchecked batch's first report, and a checked one's winner" {
  with_server(() => {
    open_study("d", "precision=1% confirm=2")
    expect send("di", "DONE d 1 {sums_b}") == "OK recorded"
    expect send("ann", "DONE d 1 {sums_a}") == "OK flagged"

    expect send("di", "DONE d 2 {sums_b}") == "OK pending"
    expect send("ann", "DONE d 2 {sums_a}") == "OK flagged"
    expect send("bo", "DONE d 2 {sums_a}") == "OK recorded"
    expect send("ann", "SUMS d")
      == "OK mean=95.000000 margin=12.651514 batches=2 scenarios=4 total=380 squares=36600"
  })
}

test "SUMS has no mean or margin until there are two scenarios, and has STATUS's errors" {
  with_server(() => {
    expect send("ann", "OPEN s seed=1 scenarios=1 precision=1%") == "OK"
    expect send("ann", "SUMS s") == "OK batches=0 scenarios=0 total=0 squares=0"
    expect send("ann", "DONE s 1 7 49") == "OK recorded"
    expect send("ann", "SUMS s") == "OK batches=1 scenarios=1 total=7 squares=49"
    expect send("ann", "DONE s 2 9 81") == "OK recorded"
    expect send("ann", "SUMS s")
      == "OK mean=8.000000 margin=1.959964 batches=2 scenarios=2 total=16 squares=130"

    for request in ["SUMS", "SUMS s 1"] { expect send("ann", request) == "ERR args" }
    expect send("ann", "SUMS S!") == "ERR bad" and send("ann", "SUMS nosuch") == "ERR missing"
  })
}

// ## A whole study, against a plain model

const model_ahead = 3
const model_max = 6

// The last client is kept fresh, to finish the study.
type ClientIndex = Int where 0 <= it < 3
type Number = Int where 1 <= it <= model_max + 1

type StudyAction =
  | ask(ClientIndex)
  | finish_own(ClientIndex)
  | report(client: ClientIndex, number: Number, is_wrong: Bool)
  | leave(ClientIndex)
  | lose_power

type StudyActions = List<StudyAction> where it.size <= 20

// Each batch has one loss and one scenario without, so the study runs to its last batch.
data StudyModel {
  losses: Map<Int, Int> = Map(),  // by batch, as first reported
  flagged: Set<Int> = Set(),
  held: Map<Int, Int> = Map(),  // each client's batch
}

fn StudyModel.counted(self) -> Int {
  var counted = 0
  while @losses.has(counted + 1) { counted += 1 }
  counted
}

fn StudyModel.horizon(self) -> Int { min(@counted() + model_ahead, model_max) }

// However the other clients hang, this one gets a batch before NEXT gives up.
fn StudyModel.ask(edit self, client: Int) {
  reply = send(clients[client], "NEXT motor", timeout: 40s)
  if @held.has(client) {
    expect reply == "ERR busy"
    return
  }

  number = number_in(reply) else panic("a running study gave no batch")
  open = List.filled_by(@horizon(), i => i + 1).filter(batch => not @losses.has(batch))
  expect open.has(number)
  if open.first_where(batch => not @held.values().has(batch)) is some(lowest_free) {
    expect number == lowest_free
  }

  @held[client] = number
}

fn StudyModel.report(edit self, client: Int, number: Int, is_wrong: Bool = false) {
  loss = 100 * number + if is_wrong { 1 } else { 0 }
  reply = send(clients[client], "DONE motor {number} {loss} {loss * loss}")
  if number > @horizon() {
    expect reply == "ERR unissued"
    return
  }

  receipt = match @losses.get(number) {
    none => "OK recorded"
    some(first) => if first == loss { "OK repeated" } else { "OK flagged" }
  }

  if @losses.get_or_insert(number, loss) != loss { @flagged.add(number) }
  if @held.get(client) == number { @held.swap_remove(client) }
  if @counted() == model_max and @held.swap_remove(client) is some(canceled) {
    expect reply == "{receipt}\nCANCEL motor {canceled}"
  } else {
    expect reply == receipt
  }
}

fn StudyModel.perform(edit self, action: StudyAction) {
  match action {
    :ask(client) => @ask(client)
    :finish_own(client) => if @held.get(client) is some(number) { @report(client, number) }
    :report(client, number, is_wrong) => @report(client, number, is_wrong)
    :leave(client) => {
      reconnect(clients[client])
      @held.swap_remove(client)
    }
    :lose_power => {
      crash_and_restart()
      @held.clear()
    }
  }
}

// After the actions, every client that holds a batch hangs, and di has to finish the study alone.
fn compare_with_study_model(actions: [StudyAction]) {
  with_server(() => {
    open_study("motor", "precision=10% min=2 ahead={model_ahead} max={model_max} patience=1")
    var model = StudyModel {}
    for action in actions {
      model.perform(action)
      if model.counted() == model_max { break }
      expect send("di", "STATUS motor")
        == "OK running counted={model.counted()} finished={model.losses.size} flagged={model.flagged.size}"
    }

    while model.counted() < model_max {
      model.ask(3)
      model.report(3, model.held[3])
    }

    for client, number in model.held { expect receive(clients[client]) == "CANCEL motor {number}" }
    losses = model.losses.values()
    expect send("di", "ESTIMATE motor").ends_with(
      " total={losses.sum()} squares={losses.sum(loss => loss * loss)} flagged={model.flagged.size}"
    )
  })
}

test "the server agrees with a plain model, and one free worker can always finish" (
  actions: StudyActions,
) {
  compare_with_study_model(actions)
}

test "one free worker finishes a study whose every issued batch hangs" {
  compare_with_study_model([:ask(0), :ask(1), :ask(2)])
}

test "a worker keeps its own batch when it reports another's" {
  compare_with_study_model([
    :ask(0),
    :ask(1),
    :report(0, 2, false),
    :ask(0),
    :ask(2),
    :finish_own(1),
  ])
}

// ## The line of a study that confirms, against a plain model

const connections: List<Text> = ["ann", "ann2", "bo", "bo2", "cy"]

type ConnectionIndex = Int where 0 <= it < 5

type LineAction =
  | ask(ConnectionIndex)
  | finish_own(index: ConnectionIndex, is_wrong: Bool)
  | vote(ConnectionIndex)
  | leave(ConnectionIndex)
  | restart

type LineActions = List<LineAction> where it.size <= 30

// Which connections hold a batch, and which wait in line for one. No batch becomes overdue here,
// and the study doesn't end.
data LineModel {
  confirm: Int,
  votes: Map<(Int, Text), Int> = Map(),  // a loss, by batch and worker
  finished: Set<Int> = Set(),
  held: Map<Text, Int> = Map(),  // by connection
  line: List<Text> = [],
}

fn LineModel.counted(self) -> Int {
  var counted = 0
  while @finished.has(counted + 1) { counted += 1 }
  counted
}

fn LineModel.has_voted(self, connection: Str, number: Int) -> Bool {
  @votes.has((number, client_of(connection)))
}

fn LineModel.batch_for(self, connection: Str) -> Int? {
  for number in 1..=@counted() + 2 {
    is_held = @held.any((holder, batch) => batch == number and not @has_voted(holder, number))
    if not (@finished.has(number) or is_held or @has_voted(connection, number)) { return number }
  }

  none
}

// A wrong worker's loss is its own, so two of them never agree.
fn LineModel.report(edit self, connection: Str, number: Int, is_wrong: Bool) {
  worker = client_of(connection)
  loss = if is_wrong { Int(worker[0]) } else { 0 }
  expect send(connection, "DONE motor {number} {loss} {loss * loss}").starts_with("OK ")
  if @held.get(connection) == number { @held.swap_remove(connection) }

  is_checked = number % @confirm == 0
  if is_checked { _ = @votes.get_or_insert((number, worker), loss) }
  if not is_checked or @votes.count(((batch, _), vote) => batch == number and vote == 0) >= 2 {
    @finished.add(number)
  }
}

fn LineModel.perform(edit self, action: LineAction) {
  match action {
    :ask(index) => {
      connection = connections[index]
      if @held.has(connection) or @line.has(connection) { return }
      number = @batch_for(connection)
      reply = send(connection, "NEXT motor", timeout: 10ms)
      expect number_in(reply) == number
      if number is some(given) { @held[connection] = given } else { @line.push(connection) }
    }
    :finish_own(index, is_wrong) => if @held.get(connections[index]) is some(number) {
      @report(connections[index], number, is_wrong)
    }
    :vote(index) => if not @line.has(connections[index]) {
      @report(connections[index], (@counted() + 1).round_up(@confirm), false)
    }
    :leave(index) => {
      reconnect(connections[index])
      @held.swap_remove(connections[index])
      @line.retain(waiter => waiter != connections[index])
    }
    :restart => {
      crash_and_restart(connections)
      @held.clear()
      @line.clear()
    }
  }
}

fn LineModel.serve_line(edit self) {
  for waiter in copy @line {
    number = @batch_for(waiter)
    expect number_in(hear(waiter)) == number
    @held[waiter] = number else continue
    @line.retain(other => other != waiter)
  }
}

fn compare_with_line_model(confirm: Int, actions: [LineAction]) {
  with_server(() => {
    open_study("motor", "precision=1% min=99 ahead=2 patience=600 confirm={confirm}")
    for connection in ["ann2", "bo2"] { connect(connection) }
    var model = LineModel { confirm }
    for action in actions {
      model.perform(action)
      model.serve_line()
    }
  })
}

test "each batch goes at once to the first in line that could take it" (
  checks_all: Bool,
  actions: LineActions,
) {
  compare_with_line_model(if checks_all { 1 } else { 2 }, actions)
}

test "a dispute goes down the line, past both voters' connections" {
  compare_with_line_model(1, [
    :ask(0),
    :ask(2),
    :ask(1),
    :ask(3),
    :ask(4),
    :finish_own(0, true),
    :finish_own(2, false),
    :finish_own(3, false),
    :ask(0),
    :leave(4),
    :ask(4),
    :finish_own(4, false),
    :finish_own(1, false),
  ])
}
