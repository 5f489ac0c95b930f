import random

const plan = Plan {
  seed: 0,
  scenarios: 2,
  precision: 40,
  confidence: :ninety_five,
  min_batches: 2,
  max_batches: 8,
  ahead: 8,
  patience: 1,
}

fn with_motor() -> State {
  var state = State.new()
  state.open("motor", plan)
  state
}

fn report_of(first: Int, second: Int) -> Report {
  losses = Losses { total: first + second, squares: first * first + second * second }
  Report { worker: "bo", losses }
}

// ## The stopping point

// The textbook calculation, on each scenario's loss and in floats. Returns how many batches it
// takes to be precise, if that ever happens.
fn model_stop(batches: [(u8, u8)]) -> Int? {
  var sample = List<F64>()
  for index, (first, second) in batches {
    sample.extend([F64(first), F64(second)])
    n = F64(sample.size)
    mean = sample.sum() / n
    variance = sample.sum(loss => (loss - mean) * (loss - mean)) / (n - 1.0)
    if index >= 1 and mean > 0.0 and 1.959964 * (variance / n).sqrt() <= 0.4 * mean {
      return index + 1
    }
  }

  none
}

test "in any order, and with repeats, a study stops where one worker would have" (
  batches: [(u8, u8); 8],
  shuffle_seed: u64,
) {
  var arrivals = List.filled_by(16, i => i % 8 + 1), state = with_motor()
  var rng = random.new(shuffle_seed)
  rng.shuffle(edit arrivals)
  for number in arrivals {
    (first, second) = batches[number - 1]
    _ = state.report("motor", number, report_of(first, second))
  }

  stop = model_stop(batches)
  counted = batches[..stop else 8]
  estimate = state.estimate("motor") else panic("every batch was reported")
  expect estimate.verdict == if stop is none { :exhausted } else { :precise }
  expect estimate.run.batches == counted.size
  expect estimate.run.total == counted.sum(((first, second)) => Int(first) + second)
}

test "cheap batches that return first can't end a study without the costly one" {
  var state = with_motor()
  for number in 2..=8 { _ = state.report("motor", number, report_of(10, 10)) }
  expect state.estimate("motor") is none

  _ = state.report("motor", 1, report_of(10, 9_000))
  expect state.estimate("motor")?.run.total == 9_150
}

test "a costly batch past the stopping point doesn't reopen a study, early or late" {
  var state = with_motor()
  for number in each([3, 2, 1], [1, 2, 3]) {
    _ = state.report("motor", number, report_of(10, if number == 3 { 9_000 } else { 10 }))
  }

  expect state.estimate("motor")
    == Estimate { verdict: :precise, run: Tally { batches: 2, total: 40, squares: 400 } }
}

test "studies don't share results" {
  var state = with_motor()
  state.open("motor2", plan)
  _ = state.report("motor", 2, report_of(1, 1))
  _ = state.report("motor2", 1, report_of(1, 1))
  expect state.study("motor").run.batches == 0 and state.study("motor2").run.batches == 1
  expect state.count_finished("motor") == 1
}

// ## Changing the precision

// What a study comes to if it has this precision from the start.
fn opened_with(precision: Precision, batches: [(u8, u8)], arrivals: [Int]) -> State {
  var state = State.new()
  state.open("motor", Plan { ..plan, precision })
  for number in arrivals {
    (first, second) = batches[number - 1]
    _ = state.report("motor", number, report_of(first, second))
  }

  state
}

type Target = Int where 1 <= it <= 100
type Turn = Int where 0 <= it < 8

test "whenever its precision changes, a study is where it would be if opened with the last one" (
  batches: [(u8, u8); 8],
  changes: List<(Turn, Target)>,
  shuffle_seed: u64,
) {
  var arrivals = List.filled_by(8, i => i + 1), precision: Precision = 1
  var state = opened_with(precision, batches, [])
  var rng = random.new(shuffle_seed)
  if rng.below(2) == 0 { rng.shuffle(edit arrivals) }
  for turn, number in arrivals {
    for (_, percent) in changes.filter(change => change.0 == turn) {
      target = plans.Percent(percent)
      if state.has_ended("motor") and target != precision {
        expect state.set_precision("motor", target) fails Rejection.ended
      } else {
        state.set_precision("motor", target)
        precision = target
      }

      model = opened_with(precision, batches, arrivals[..turn])
      expect state.study("motor").plan == model.study("motor").plan
      expect state.estimate("motor") == model.estimate("motor")
      expect state.counted("motor") == model.study("motor").run.batches
      expect state.standings("motor") == model.standings("motor")
    }

    (first, second) = batches[number - 1]
    expect state.report("motor", number, report_of(first, second)) == :recorded
  }

  expect state.estimate("motor") == opened_with(precision, batches, arrivals).estimate("motor")
}

test "a looser precision stops a study at the first batch that meets it, whatever came after" {
  var state = opened_with(1, [(90, 110), (90, 110), (0, each(200, 255)), (90, 110)], [1, 2, 3, 4])
  state.set_precision("motor", 12)
  expect state.estimate("motor")
    == Estimate { verdict: :precise, run: Tally { batches: 2, total: 400, squares: 40_400 } }
}

test "a looser precision doesn't end a study before min, or across a gap" {
  var state = opened_with(1, List.filled(8, (u8(90), u8(110))), [1, 3, 4])
  state.set_precision("motor", 100)
  expect state.estimate("motor") is none and state.counted("motor") == 1
}

test "the whole run has each batch before the first gap once, wherever the study stopped" (
  batches: [(u8, u8); 8],
  arrivals: List<(Turn, Target?)>,
) {
  var state = opened_with(1, batches, []), is_in = [false; 8]
  for (index, target) in arrivals {
    _ = state.report("motor", index + 1, report_of(batches[index].0, batches[index].1))
    is_in[index] = true
    if target is some(percent) and not state.has_ended("motor") {
      state.set_precision("motor", plans.Percent(percent))
    }

    run = batches[..is_in.find(false) else 8]
    expect state.whole_run("motor") == Tally {
      batches: run.size,
      total: run.sum(((first, second)) => Int(first) + second),
      squares: run.sum(((first, second)) => Int(first) * first + Int(second) * second),
    }
  }
}

// ## Flags

type Small = Int where 0 <= it <= 4

// Its sums are small, so that they're often possible, and often the same as another run's.
data Run { is_second_batch: Bool, total: Small, squares: Small }

fn Run.number(self) -> BatchNumber {
  if @is_second_batch { 2 } else { 1 }
}

test "in any order, a finished batch is flagged exactly if two of its runs disagree" (
  runs: List<Run>,
) {
  var state = with_motor()
  for run in runs {
    losses = Losses { total: run.total, squares: run.squares }
    _ = state.report("motor", run.number(), Report { worker: "bo", losses })
  }

  var disputed = List<Int>()
  for number in 1..=2 {
    own = runs.filter(run => run.number() == number)
    if state.is_finished("motor", number) and own.any(run => run != own[0]) {
      disputed.push(number)
    }
  }

  expect state.flags_after("motor", 0, 10).map(flag => flag.number) == disputed
  expect state.count_flags("motor") == disputed.size
}

// ## Votes, against a plain model

const workers: List<Text> = ["ann", "bo", "cy", "di"]

// The last of these is impossible.
const sums: List<Losses> = [
  Losses { total: 200, squares: 20_200 },
  Losses { total: 180, squares: 16_400 },
  Losses { total: 0, squares: 0 },
  Losses { total: 200, squares: 100 },
]

type Choice = Int where 0 <= it < 4
type Number = Int where 1 <= it <= 3
data Done { number: Number, worker: Choice, sums: Choice }

// All the reports of one checked batch, from which the model works everything out afresh.
data History { reports: List<Report> = [] }

fn History.votes(self) -> List<Report> {
  var votes = List<Report>()
  for report in @reports {
    if report.losses != sums[3] and not votes.any(vote => vote.worker == report.worker) {
      votes.push(report)
    }
  }

  votes
}

fn History.winner(self) -> Report? {
  votes = @votes()
  for later in 0..votes.size {
    for earlier in 0..later {
      if votes[earlier].losses == votes[later].losses { return votes[earlier] }
    }
  }

  none
}

fn History.add(edit self, report: Report) -> Receipt {
  settled = @winner()
  @reports.push(report)
  if settled is some(winner) {
    return if winner.losses == report.losses { :repeated } else { :flagged }
  }

  if report.losses == sums[3] { return :impossible }
  if @winner() is not none { return :recorded }
  if @votes().any(vote => vote.losses != report.losses) { :flagged } else { :pending }
}

fn History.flag(self, number: Int) -> Flag? {
  votes = @votes()
  first = try votes.first()
  other = try @reports.first_where(report => report.losses != first.losses)
  if @winner() is some(winner) and winner.losses != first.losses {
    Flag { number, first: winner, other: first }
  } else {
    Flag { number, first, other }
  }
}

test "receipts, flags and standings are a plain model's, before and after the end" (
  arrivals: List<Done>,
) {
  var state = State.new(), histories = List.filled(4, History {}), expected = Map<Text, Standing>()
  state.open("motor", Plan { ..plan, min_batches: 1, confirm: 1 })
  for done in arrivals {
    report = Report { worker: workers[done.worker], losses: sums[done.sums] }
    expect state.report("motor", done.number, report) == histories[done.number].add(report)
    expect state.flags_after("motor", 0, 10) == [1, 2, 3].filter_map(n => histories[n].flag(n))
    expect state.count_pending("motor")
      == histories.count(history => history.winner() is none and not history.votes().is_empty())
  }

  for history in histories {
    winner = history.winner()
    for vote in history.votes() {
      edit standing = expected.get_or_insert(vote.worker, Standing {})
      if winner is none { standing.pending += 1 }
      if winner?.losses == vote.losses { standing.agreed += 1 }
      if winner is some(counted) and counted.losses != vote.losses { standing.outvoted += 1 }
    }
  }

  expect state.standings("motor") == expected
}

test "with confirm=1, one wrong worker doesn't change the estimate, in any order" (
  batches: [(u8, u8); 8],
  lies: [(u8, u8); 8],
  shuffle_seed: u64,
) {
  var honest = with_motor(), state = State.new(), arrivals = List<(BatchNumber, Report)>()
  state.open("motor", Plan { ..plan, confirm: 1 })
  for index, (first, second) in batches {
    truth = report_of(first, second)
    lie = Report { ..report_of(lies[index].0, lies[index].1), worker: "di" }
    _ = honest.report("motor", index + 1, truth)
    for report in [truth, Report { ..truth, worker: "cy" }, lie, lie] {
      arrivals.push((index + 1, report))
    }
  }

  var rng = random.new(shuffle_seed)
  rng.shuffle(edit arrivals)
  for (number, report) in arrivals { _ = state.report("motor", number, report) }
  expect state.estimate("motor") == honest.estimate("motor")
}

// ## The rules, which these tests break on purpose

// Returns whether the rules allow this edit to a State in which motor has ended, and fire has a
// vote.
fn is_allowed(make_edit: fn(edit State) fails Rejection) -> Bool {
  var before = with_motor()
  for number in 1..=2 { _ = before.report("motor", number, report_of(10, 10)) }
  _ = before.report("motor", 2, report_of(9, 9))
  before.open("fire", Plan { ..plan, confirm: 1 })
  _ = before.report("fire", 1, report_of(10, 10))

  var after = copy before, tx = saved_state.fake_tx("", Moment.epoch())
  tx.skip_proof()
  make_edit(edit after)
  saved_state.run_rules(before, after, edit tx)
  tx.broken_rule is none
}

test "results, flags, estimates and an ended study's plan can be added, but not changed" {
  expect is_allowed(state => state.open("marine", plan))
  expect is_allowed(state => { _ = state.report("motor", 3, report_of(1, 2)) })
  expect not is_allowed(state => {
    _ = state.studies.update("motor", it => { it.plan.seed = 1 })
  })

  expect not is_allowed(state => state.results.put(("motor", 1), report_of(1, 2)))
  expect not is_allowed(state => state.flags.remove(("motor", 2)))
  expect not is_allowed(state => state.estimates.remove("motor"))
}

test "a plan's precision can change while its study runs, and nothing else in it can" {
  expect is_allowed(state => state.set_precision("fire", 5))
  expect not is_allowed(state => {
    _ = state.studies.update("motor", it => { it.plan.precision = 5 })
  })

  expect not is_allowed(state => {
    _ = state.studies.update("fire", it => { it.plan = Plan { ..it.plan, precision: 5, seed: 1 } })
  })

  expect not is_allowed(state => state.studies.remove("fire"))
}

test "a vote can be added after the others, but not changed" {
  key: BatchKey = ("fire", 1)
  vote = report_of(10, 10)
  other = Report { ..report_of(1, 2), worker: "cy" }
  expect is_allowed(state => state.votes.put(key, [vote, other]))
  expect not is_allowed(state => state.votes.put(key, [other, vote]))
  expect not is_allowed(state => state.votes.put(key, [report_of(1, 2)]))
  expect not is_allowed(state => state.votes.put(key, []))
  expect not is_allowed(state => state.votes.remove(key))
}
