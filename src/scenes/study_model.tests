// Compares a whole study that doesn't confirm with a plain model.
import server/scenarios
import ../main {
  clients, crash_and_restart, number_in, open_study, receive, reconnect, send, with_server,
}

with scenarios

const model_ahead = 3
const model_max = 6

// The last client is kept fresh, to finish the study.
type ClientIndex = Int where 0 <= it < 3
type Number = Int where 1 <= it <= model_max + 1

type StudyAction =
  | ask(ClientIndex)
  | finish_own(ClientIndex)
  | report(client: ClientIndex, number: Number, is_wrong: Bool)
  | leave(ClientIndex)
  | lose_power

type StudyActions = List<StudyAction> where it.size <= 20

// Each batch has one loss and one scenario without, so the study runs to its last batch.
data StudyModel {
  losses: Map<Int, Int> = Map(),  // by batch, as first reported
  flagged: Set<Int> = Set(),
  held: Map<Int, Int> = Map(),  // each client's batch
}

fn StudyModel.counted(self) -> Int {
  var counted = 0
  while @losses.has(counted + 1) { counted += 1 }
  counted
}

fn StudyModel.horizon(self) -> Int { min(@counted() + model_ahead, model_max) }

// However the other clients hang, this one gets a batch before NEXT gives up.
fn StudyModel.ask(edit self, client: Int) {
  reply = send(clients[client], "NEXT motor", timeout: 40s)
  if @held.has(client) {
    expect reply == "ERR busy"
    return
  }

  number = number_in(reply) else panic("a running study gave no batch")
  open = List.filled_by(@horizon(), i => i + 1).filter(batch => not @losses.has(batch))
  expect open.has(number)
  if open.first_where(batch => not @held.values().has(batch)) is some(lowest_free) {
    expect number == lowest_free
  }

  @held[client] = number
}

fn StudyModel.report(edit self, client: Int, number: Int, is_wrong: Bool = false) {
  loss = 100 * number + if is_wrong { 1 } else { 0 }
  reply = send(clients[client], "DONE motor {number} {loss} {loss * loss}")
  if number > @horizon() {
    expect reply == "ERR unissued"
    return
  }

  receipt = match @losses.get(number) {
    none => "OK recorded"
    some(first) => if first == loss { "OK repeated" } else { "OK flagged" }
  }

  if @losses.get_or_insert(number, loss) != loss { @flagged.add(number) }
  if @held.get(client) == number { @held.swap_remove(client) }
  if @counted() == model_max and @held.swap_remove(client) is some(canceled) {
    expect reply == "{receipt}\nCANCEL motor {canceled}"
  } else {
    expect reply == receipt
  }
}

fn StudyModel.perform(edit self, action: StudyAction) {
  match action {
    :ask(client) => @ask(client)
    :finish_own(client) => if @held.get(client) is some(number) { @report(client, number) }
    :report(client, number, is_wrong) => @report(client, number, is_wrong)
    :leave(client) => {
      reconnect(clients[client])
      @held.swap_remove(client)
    }
    :lose_power => {
      crash_and_restart()
      @held.clear()
    }
  }
}

// After the actions, every client that holds a batch hangs, and di has to finish the study alone.
fn compare_with_study_model(actions: [StudyAction]) {
  with_server(() => {
    open_study("motor", "precision=10% min=2 ahead={model_ahead} max={model_max} patience=1")
    var model = StudyModel {}
    for action in actions {
      model.perform(action)
      if model.counted() == model_max { break }
      expect send("di", "STATUS motor")
        == "OK running counted={model.counted()} finished={model.losses.size} flagged={model.flagged.size}"
    }

    while model.counted() < model_max {
      model.ask(3)
      model.report(3, model.held[3])
    }

    for client, number in model.held { expect receive(clients[client]) == "CANCEL motor {number}" }
    losses = model.losses.values()
    expect send("di", "ESTIMATE motor").ends_with(
      " total={losses.sum()} squares={losses.sum(loss => loss * loss)} flagged={model.flagged.size}"
    )
  })
}

test "the server agrees with a plain model, and one free worker can always finish" (
  actions: StudyActions,
) {
  compare_with_study_model(actions)
}

test "one free worker finishes a study whose every issued batch hangs" {
  compare_with_study_model([:ask(0), :ask(1), :ask(2)])
}

test "a worker keeps its own batch when it reports another's" {
  compare_with_study_model([
    :ask(0),
    :ask(1),
    :report(0, 2, false),
    :ask(0),
    :ask(2),
    :finish_own(1),
  ])
}
