const last_batch = 8

type Worker = Int where 0 <= it < 5
type Number = Int where 1 <= it <= last_batch

// A Worker is one connection, and some of them share a name.
fn name_of(worker: Int) -> Text { "{worker % 3}" }

// Any client may `report` or `vote` on a batch, whoever holds it, and even if it was never issued.
// A vote leaves it unfinished. The crew only learns of a result by `hear`, which may come late or
// never.
type Step =
  | ask(Worker)
  | finish(Worker)
  | leave(Worker)
  | report(Number)
  | vote(worker: Worker, number: Number)
  | hear(Number)
  | pass_time
  | restart

data Held { number: Int, ticket: Ticket }

// The model works everything out afresh from what has happened.
data World {
  ahead: Int,
  finished: Set<Int> = Set(),
  voters: Map<Int, List<Text>> = Map(),      // by batch
  held: Map<Int, Held> = Map(),              // by worker
  issue_times: Map<Int, List<Int>> = Map(),  // by batch, since it last had no worker
  seconds: Int = 0,
}

World is Progress {
  fn run_length(self) -> Size {
    var length = 0
    while @finished.has(length + 1) { length += 1 }
    length
  }

  fn horizon(self) -> BatchNumber { min(@run_length() + @ahead, last_batch) }
  fn is_finished(self, number: Int) -> Bool { @finished.has(number) }
  fn voters_on(self, number: Int) -> List<Text> { @voters.get(number) else [] }
}

fn World.has_voted(self, worker: Int, number: Int) -> Bool {
  @voters_on(number).has(name_of(worker))
}

fn World.has_worker(self, number: Int) -> Bool {
  @held.any((worker, held) => held.number == number and not @has_voted(worker, number))
}

fn World.expected(self, worker: Int) -> Int? {
  open = List
    .filled_by(@horizon(), i => i + 1)
    .filter(number => not @finished.has(number) and not @has_voted(worker, number))
  if open.first_where(number => not @has_worker(number)) is some(number) { return number }
  for number in open {
    times = @issue_times[number]
    if @seconds >= times[times.size - 1] + (1 << (times.size - 1)) { return number }
  }

  none
}

fn Crew.ask(edit self, worker: Str, world: World, now: MonotonicTime) -> Choice? {
  @catch_up(world, now)
  @choose(worker, world, now)
}

fn compare_with_model(steps: [Step]) {
  began = Clock.monotonic()
  var crew = Crew.new(1s), world = World { ahead: 3 }
  for index, step in steps {
    now = began + 1s * world.seconds
    match step {
      :ask(worker) => if not world.held.has(worker) {
        choice = crew.ask(name_of(worker), world, now)
        expect (choice is none) == (world.expected(worker) is none)

        number = crew.issue(
          choice else continue,
          Hold { ticket: Ticket(index), worker: name_of(worker) },
          now,
        )
        expect world.expected(worker) == number
        if not world.has_worker(number) { world.issue_times[number] = [] }
        world.issue_times[number].push(world.seconds)
        world.held[worker] = Held { number, ticket: Ticket(index) }
      }
      :finish(worker) | :leave(worker) => if world.held.swap_remove(worker) is some(held) {
        if step is :finish(_) { world.finished.add(held.number) }
        for _ in 0..2 { crew.release(held.number, held.ticket) }
      }
      :report(number) => if number <= world.horizon() { world.finished.add(number) }
      :vote(worker, number) => if number <= world.horizon() {
        world.voters.get_or_insert(number, []).push_unique(name_of(worker))
        crew.note_report(number, world)
      }
      :hear(number) => crew.note_report(number, world)
      :pass_time => world.seconds += 1
      :restart => {
        crew = Crew.new(1s)
        world.held.clear()
      }
    }
  }
}

test "a crew issues what a plain model would" (steps: List<Step>) { compare_with_model(steps) }

test "a batch that another client finished isn't issued, be it new, unheld or overdue" {
  compare_with_model([:report(2), :ask(0), :ask(1), :ask(2)])
  compare_with_model([:ask(0), :ask(1), :leave(1), :report(2), :ask(1), :ask(2)])
  compare_with_model([:ask(0), :ask(1), :ask(2), :report(2), :pass_time, :ask(3), :ask(4)])
}

test "a crew forgets a finished batch that nobody holds, once it hears or the run gets there" {
  now = Clock.monotonic()
  var crew = Crew.new(1s), world = World { ahead: 4 }
  for number in 1..=4 {
    choice = crew.ask("bo", world, now) else panic("four batches are free")
    expect crew.issue(choice, Hold { ticket: Ticket(number), worker: "bo" }, now) == number
  }

  world.finished.extend([1, 3, 4])
  for number in [3, 4] { crew.note_report(number, world) }
  for number in [1, 2, 3] { crew.release(number, Ticket(number)) }
  expect crew.ask("bo", world, now) == :unheld(2)
  expect crew.batches.map(batch => batch.number) == [2, 4]
}

test "a batch is copied again and again while its workers hang, at doubling intervals" {
  began = Clock.monotonic()
  var crew = Crew.new(10s), issued_at = List<Int>()
  for second in 0..1_000 {
    now = began + 1s * second
    choice = crew.ask("bo", World { ahead: 1 }, now) else continue
    expect crew.issue(choice, Hold { ticket: Ticket(second), worker: "bo" }, now) == 1
    issued_at.push(second)
  }

  expect issued_at == [0, 10, 30, 70, 150, 310, 630]
}

test "a voter doesn't get its batch back, even before the crew has heard of its vote" {
  now = Clock.monotonic()
  var crew = Crew.new(1s), world = World { ahead: 1 }
  choice = crew.ask("bo", world, now) else panic("batch 1 is free")
  _ = crew.issue(choice, Hold { ticket: Ticket(1), worker: "bo" }, now)
  world.voters[1] = ["bo"]
  if each(true, false) { crew.release(1, Ticket(1)) }
  expect crew.ask("bo", world, now + 1h) is none
  expect crew.ask("cy", world, now + 1h)?.number() == 1
}
