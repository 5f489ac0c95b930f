// The replies that describe a study. README.md explains their fields.
import ./plans { Plan }

// These are the settings as OPEN takes them, so that a study can be run again.
pub fn describe_plan(plan: Plan) -> Text {
  "OK seed={plan.seed} scenarios={plan.scenarios}"
    + " precision={plan.precision.text().without_trailing_zeros()}%"
    + " confidence={plan.confidence.percent}% min={plan.min_batches} max={plan.max_batches}"
    + " ahead={plan.ahead} patience={plan.patience}"
}
