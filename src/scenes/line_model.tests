// Compares the line of a study that confirms with a plain model.
import server/scenarios
import ../main {
  client_of, connect, crash_and_restart, hear, number_in, open_study, reconnect, send, with_server,
}

with scenarios

const connections: List<Text> = ["ann", "ann2", "bo", "bo2", "cy"]

type ConnectionIndex = Int where 0 <= it < 5

type LineAction =
  | ask(ConnectionIndex)
  | finish_own(index: ConnectionIndex, is_wrong: Bool)
  | vote(ConnectionIndex)
  | leave(ConnectionIndex)
  | restart

type LineActions = List<LineAction> where it.size <= 30

// Which connections hold a batch, and which wait in line for one. No batch becomes overdue here,
// and the study doesn't end.
data LineModel {
  confirm: Int,
  votes: Map<(Int, Text), Int> = Map(),  // a loss, by batch and worker
  finished: Set<Int> = Set(),
  held: Map<Text, Int> = Map(),  // by connection
  line: List<Text> = [],
}

fn LineModel.counted(self) -> Int {
  var counted = 0
  while @finished.has(counted + 1) { counted += 1 }
  counted
}

fn LineModel.has_voted(self, connection: Str, number: Int) -> Bool {
  @votes.has((number, client_of(connection)))
}

fn LineModel.batch_for(self, connection: Str) -> Int? {
  for number in 1..=@counted() + 2 {
    is_held = @held.any((holder, batch) => batch == number and not @has_voted(holder, number))
    if not (@finished.has(number) or is_held or @has_voted(connection, number)) { return number }
  }

  none
}

// A wrong worker's loss is its own, so two of them never agree.
fn LineModel.report(edit self, connection: Str, number: Int, is_wrong: Bool) {
  worker = client_of(connection)
  loss = if is_wrong { Int(worker[0]) } else { 0 }
  expect send(connection, "DONE motor {number} {loss} {loss * loss}").starts_with("OK ")
  if @held.get(connection) == number { @held.swap_remove(connection) }

  is_checked = number % @confirm == 0
  if is_checked { _ = @votes.get_or_insert((number, worker), loss) }
  if not is_checked or @votes.count(((batch, _), vote) => batch == number and vote == 0) >= 2 {
    @finished.add(number)
  }
}

fn LineModel.perform(edit self, action: LineAction) {
  match action {
    :ask(index) => {
      connection = connections[index]
      if @held.has(connection) or @line.has(connection) { return }
      number = @batch_for(connection)
      reply = send(connection, "NEXT motor", timeout: 10ms)
      expect number_in(reply) == number
      if number is some(given) { @held[connection] = given } else { @line.push(connection) }
    }
    :finish_own(index, is_wrong) => if @held.get(connections[index]) is some(number) {
      @report(connections[index], number, is_wrong)
    }
    :vote(index) => if not @line.has(connections[index]) {
      @report(connections[index], (@counted() + 1).round_up(@confirm), false)
    }
    :leave(index) => {
      reconnect(connections[index])
      @held.swap_remove(connections[index])
      @line.retain(waiter => waiter != connections[index])
    }
    :restart => {
      crash_and_restart(connections)
      @held.clear()
      @line.clear()
    }
  }
}

fn LineModel.serve_line(edit self) {
  for waiter in copy @line {
    number = @batch_for(waiter)
    expect number_in(hear(waiter)) == number
    @held[waiter] = number else continue
    @line.retain(other => other != waiter)
  }
}

fn compare_with_line_model(confirm: Int, actions: [LineAction]) {
  with_server(() => {
    open_study("motor", "precision=1% min=99 ahead=2 patience=600 confirm={confirm}")
    for connection in ["ann2", "bo2"] { connect(connection) }
    var model = LineModel { confirm }
    for action in actions {
      model.perform(action)
      model.serve_line()
    }
  })
}

test "each batch goes at once to the first in line that could take it" (
  checks_all: Bool,
  actions: LineActions,
) {
  compare_with_line_model(if checks_all { 1 } else { 2 }, actions)
}

test "a dispute goes down the line, past both voters' connections" {
  compare_with_line_model(1, [
    :ask(0),
    :ask(2),
    :ask(1),
    :ask(3),
    :ask(4),
    :finish_own(0, true),
    :finish_own(2, false),
    :finish_own(3, false),
    :ask(0),
    :leave(4),
    :ask(4),
    :finish_own(4, false),
    :finish_own(1, false),
  ])
}
