// The replies that describe a study. README.md explains their fields.
import big
import ./plans { BatchNumber, Plan }
import ./rejection { Rejection }
import ./state { Estimate, Report, State }
import ./tallies { Tally }

const flags_per_page = 1_000

// A name in TOKENS can have spaces, but it has to be one word in FLAGS and WORKERS.
const plain_in_name = ascii_set_where(c => c is '!'..='~' and c != '%')

// These are the settings as OPEN takes them, so that a study can be run again.
pub fn describe_plan(plan: Plan) -> Text {
  "OK seed={plan.seed} scenarios={plan.scenarios}"
    + " precision={plan.precision.text().without_trailing_zeros()}%"
    + " confidence={plan.confidence.percent}% min={plan.min_batches} max={plan.max_batches}"
    + " ahead={plan.ahead} patience={plan.patience}"
    + if plan.confirm > 0 { " confirm={plan.confirm}" } else { "" }
}

pub fn describe_batch(plan: Plan, number: BatchNumber) -> Text {
  "OK batch number={number} seed={plan.batch_seed(number)} scenarios={plan.scenarios}"
}

pub fn describe_status(saved: State, name: Str) -> Text {
  study = saved.study(name)
  stage = saved.estimate(name)?.verdict.name else "running"
  "OK {stage} counted={saved.counted(name)} finished={saved.count_finished(name)}"
    + " flagged={saved.count_flags(name)}"
    + if study.plan.confirm > 0 { " pending={saved.count_pending(name)}" } else { "" }
}

pub fn describe_estimate(saved: State, name: Str) -> Text {
  // The line that a user reads has each figure of the published run, under its own name.
  claim if saved.study(name) returns study {
    if saved.estimate(name) is some(estimate) {
      succeeds
        and result
          == (if estimate.verdict is :precise { "OK precise" } else { "OK exhausted" })
            + field("mean", with_six_places(estimate.run.mean(study.plan).value()))
            + field("margin", with_six_places(estimate.run.margin(study.plan).value()))
            + field("batches", signed_decimal(estimate.run.batches))
            + field("scenarios", signed_decimal(estimate.run.batches * study.plan.scenarios))
            + field("total", signed_decimal(estimate.run.total))
            + field("squares", signed_decimal(estimate.run.squares))
            + field("flagged", signed_decimal(saved.count_flags(name)))
    } else {
      fails Rejection.running
    }
  }

  plan = saved.study(name).plan
  Estimate { verdict, run } = saved.estimate(name) else fail Rejection.running
  "OK {verdict.name} {describe_mean(run, plan)} {describe_tally(run, plan)}"
    + " flagged={saved.count_flags(name)}"
}

pub fn describe_sums(saved: State, name: Str) -> Text {
  // The line has the whole run's figures, as ESTIMATE would write them.
  claim if saved.study(name) returns study and saved.whole_run(name) returns run {
    succeeds
      and if run.batches * study.plan.scenarios >= 2 {
        result == "OK " + describe_mean(run, study.plan) + " " + describe_tally(run, study.plan)
      } else {
        result == "OK " + describe_tally(run, study.plan)
      }
  }

  plan = saved.study(name).plan
  run = saved.whole_run(name)
  if run.scenarios(plan) < 2 { return "OK {describe_tally(run, plan)}" }
  "OK {describe_mean(run, plan)} {describe_tally(run, plan)}"
}

fn describe_mean(run: Tally, plan: Plan) -> Text {
  "mean={from_millionths(run.mean(plan))} margin={from_millionths(run.margin(plan))}"
}

fn describe_tally(run: Tally, plan: Plan) -> Text {
  "batches={run.batches} scenarios={run.scenarios(plan)} total={run.total} squares={run.squares}"
}

spec fn field(label: [u8], value: [u8]) -> [u8] { " " + label + "=" + value }

fn from_millionths(amount: big.Integer) -> Text {
  claim if amount.value() >= 0 { result == with_six_places(amount.value()) }

  parts = amount.div_rem_floor(big.Integer.from_int(1_000_000)) else panic("the divisor isn't 0")
  fraction = parts.remainder.to_int() else panic("the remainder is under a million")
  "{parts.quotient.decimal()}.{fraction.zero_pad(6)}"
}

spec fn with_six_places(millionths: Int) -> [u8] {
  signed_decimal(millionths / 1_000_000) + "." + zero_padded(millionths % 1_000_000, 6)
}

pub fn list_flags(saved: State, name: Str, after: Int) -> Text {
  flags = saved.flags_after(name, after, flags_per_page)
  var reply = "OK {flags.size}"
  for flag in flags {
    reply.add("\n{flag.number} {describe_report(flag.first)} {describe_report(flag.other)}")
  }

  reply
}

fn describe_report(report: Report) -> Text {
  "{report.worker.percent_encode(plain_in_name)} {report.losses.total} {report.losses.squares}"
}

pub fn list_workers(saved: State, name: Str) -> Text {
  standings = saved.standings(name)
  var reply = "OK {standings.size}"
  for worker in standings.keys().sorted() {
    standing = standings[worker]
    reply.add("\n{worker.percent_encode(plain_in_name)} agreed={standing.agreed}")
    reply.add(" outvoted={standing.outvoted} pending={standing.pending} alone={standing.alone}")
  }

  reply
}
