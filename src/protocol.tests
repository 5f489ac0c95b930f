import ./replies

test "a plan that PLAN describes can be opened again" (plan: Plan) {
  settings = replies.describe_plan(plan).trim_prefix("OK ")
  expect parse("OPEN motor {settings}") == :open("motor", plan)
}

test "a setting can't be missing, repeated or unknown" {
  extra = each("", "precision", "precision=1% precision=1%", "precision=1% color=red")
  expect parse("OPEN motor seed=1 scenarios=9 {extra}") fails Rejection.args
}

test "a precision is a percentage above 0, with at most four places" {
  precision = each("0%", "-1%", "1", "100.0001%", "0.00015%", "%")
  expect parse("OPEN motor seed=1 scenarios=9 precision={precision}") fails Rejection.bad
  expect parse("PRECISION motor {precision}") fails Rejection.bad
}

test "a new precision is read as it was written" (precision: Precision) {
  expect parse("PRECISION motor {precision}%") == :precision("motor", precision)
}

test "a setting that's out of range is refused" {
  extra = each(
    "confidence=80%",
    "min=0",
    "min=5 max=4",
    "max=1000001",
    "ahead=0",
    "ahead=10001",
    "patience=0",
    "patience=86401",
    "confirm=-1",
    "confirm=1000001",
  )
  expect parse("OPEN motor seed=1 scenarios=9 precision=1% {extra}") fails Rejection.bad
}

test "a study can't be allowed to stop after one scenario" {
  expect parse("OPEN motor seed=1 scenarios=1 precision=1% min=1") fails Rejection.bad
  expect parse("OPEN motor seed=1 scenarios=1 precision=1% min=2") succeeds
}

expect parse("PLAN") fails Rejection.args
expect parse("PLAN Motor") fails Rejection.bad
expect parse("PLAN {"x".repeat(65)}") fails Rejection.bad
expect parse("PRECISION") fails Rejection.args
expect parse("PRECISION Motor 1%") fails Rejection.bad
expect parse("WORKERS") fails Rejection.args
expect parse("WORKERS motor 1") fails Rejection.args
expect parse("WORKERS Motor") fails Rejection.bad
expect parse("plan motor") fails Rejection.unknown
expect parse([0xFF]) fails Rejection.unknown
expect parse("DONE motor one 1 1") fails Rejection.bad

test "a report is read as it was written" (number: BatchNumber, losses: Losses) {
  expect parse("DONE motor {number} {losses.total} {losses.squares}")
    == :done("motor", number, losses)
}

test "a result is two whole numbers, within their limits" {
  total = "1{"0".repeat(18)}"
  squares = "1{"0".repeat(32)}"
  expect parse("DONE motor 1000000 {total} {squares}") succeeds

  rest =
    each("0 1 1", "1000001 1 1", "1 -1 1", "1 +1 1", "1 1.5 2", "1 {total}0 1", "1 1 {squares}0")
  expect parse("DONE motor {rest}") fails Rejection.bad
  expect parse("DONE motor 1 1 {squares}{squares}") fails Rejection.bad
}
