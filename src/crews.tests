const ahead = 3
const last_batch = 8

type Worker = Int where 0 <= it < 5
type Number = Int where 1 <= it <= last_batch

// Any client may `report` a batch, whoever holds it, and even if it was never issued.
type Step = ask(Worker) | finish(Worker) | leave(Worker) | report(Number) | pass_time | restart

data Held { number: Int, ticket: Ticket }

// The model works everything out afresh from what has happened.
data World {
  finished: Set<Int> = Set(),
  held: Map<Int, Held> = Map(),              // by worker
  issue_times: Map<Int, List<Int>> = Map(),  // by batch, since it last had no worker
  seconds: Int = 0,
}

fn World.progress(self) -> Progress {
  var counted = 0
  while @finished.has(counted + 1) { counted += 1 }
  Progress { counted, horizon: min(counted + ahead, last_batch) }
}

fn World.has_worker(self, number: Int) -> Bool { @held.any((_, held) => held.number == number) }

fn World.expected(self) -> Int? {
  open = List.filled_by(@progress().horizon, i => i + 1).filter(number => not @finished.has(number))
  if open.first_where(number => not @has_worker(number)) is some(number) { return number }
  for number in open {
    times = @issue_times[number]
    if @seconds >= times[times.size - 1] + (1 << (times.size - 1)) { return number }
  }

  none
}

fn compare_with_model(steps: [Step]) {
  began = Clock.monotonic()
  var crew = Crew.new(1s), world = World {}
  for index, step in steps {
    now = began + 1s * world.seconds
    match step {
      :ask(worker) => if not world.held.has(worker) {
        choice = crew.choose(world.progress(), now, number => world.finished.has(number))
        expect (choice is none) == (world.expected() is none)

        number = crew.issue(choice else continue, Ticket(index), now)
        expect world.expected() == number
        if not world.has_worker(number) { world.issue_times[number] = [] }
        world.issue_times[number].push(world.seconds)
        world.held[worker] = Held { number, ticket: Ticket(index) }
      }
      :finish(worker) | :leave(worker) => if world.held.swap_remove(worker) is some(held) {
        if step is :finish(_) { world.finished.add(held.number) }
        for _ in 0..2 { crew.release(held.ticket) }
      }
      :report(number) => if number <= world.progress().horizon { world.finished.add(number) }
      :pass_time => world.seconds += 1
      :restart => {
        crew = Crew.new(1s)
        world.held.clear()
      }
    }
  }
}

test "a crew issues what a plain model would" (steps: List<Step>) { compare_with_model(steps) }

test "a batch that another client finished isn't issued, be it new, abandoned or overdue" {
  compare_with_model([:report(2), :ask(0), :ask(1), :ask(2)])
  compare_with_model([:ask(0), :ask(1), :leave(1), :report(2), :ask(1), :ask(2)])
  compare_with_model([:ask(0), :ask(1), :ask(2), :report(2), :pass_time, :ask(3), :ask(4)])
}

test "a batch is copied again and again while its workers hang, at doubling intervals" {
  began = Clock.monotonic()
  var crew = Crew.new(10s), issued_at = List<Int>()
  for second in 0..1_000 {
    now = began + 1s * second
    choice = crew.choose(Progress { counted: 0, horizon: 1 }, now, _ => false) else continue
    expect crew.issue(choice, Ticket(second), now) == 1
    issued_at.push(second)
  }

  expect issued_at == [0, 10, 30, 70, 150, 310, 630]
}
