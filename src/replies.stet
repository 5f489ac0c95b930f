// The replies that describe a study. README.md explains their fields.
import ./plans { Plan }
import ./state { Report, State }

const flags_per_page = 1_000

// These are the settings as OPEN takes them, so that a study can be run again.
pub fn describe_plan(plan: Plan) -> Text {
  "OK seed={plan.seed} scenarios={plan.scenarios}"
    + " precision={plan.precision.text().without_trailing_zeros()}%"
    + " confidence={plan.confidence.percent}% min={plan.min_batches} max={plan.max_batches}"
    + " ahead={plan.ahead} patience={plan.patience}"
}

pub fn describe_status(saved: State, name: Str) -> Text {
  study = saved.study(name)
  stage = saved.estimate(name)?.verdict.name else "running"
  "OK {stage} counted={study.run.batches} finished={saved.count_finished(name)}"
    + " flagged={saved.count_flags(name)}"
}

pub fn list_flags(saved: State, name: Str, after: Int) -> Text {
  flags = saved.flags_after(name, after, flags_per_page)
  var reply = "OK {flags.size}"
  for flag in flags {
    reply.add("\n{flag.number} {describe_report(flag.first)} {describe_report(flag.other)}")
  }

  reply
}

fn describe_report(report: Report) -> Text {
  "{report.worker} {report.losses.total} {report.losses.squares}"
}
