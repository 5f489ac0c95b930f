// Parses a line into a request. README.md lists the commands.
import ./plans {
  Ahead, BatchNumber, Confidence, Confirm, Name, Patience, Percent, Plan, Precision, Scenarios,
}
import ./rejection { Rejection }
import ./tallies { Losses, Squares, Total }

pub type Request =
  | open(name: Name, plan: Plan)
  | plan(name: Name)
  | precision(name: Name, precision: Precision)
  | next(name: Name)
  | done(name: Name, number: BatchNumber, losses: Losses)
  | status(name: Name)
  | estimate(name: Name)
  | sums(name: Name)
  | wait(name: Name)
  | flags(name: Name, after: Int)
  | workers(name: Name)

// An empty default means that the setting is required.
table Setting | default: Str {
  seed        | ""
  scenarios   | ""
  precision   | ""
  confidence  | "95%"
  min         | "30"
  max         | "1000000"
  ahead       | "100"
  patience    | "10"
  confirm     | "0"
}

pub fn parse(line: [u8]) -> Request {
  text = line.utf8() else fail Rejection.unknown
  words = text.words().list()
  match words[..] {
    ["OPEN", name, ..] => :open(parse_name(name), parse_plan(words[2..]))
    ["PLAN", name] => :plan(parse_name(name))
    ["PRECISION", name, value] =>
      :precision(parse_name(name), precision_of(value) else fail Rejection.bad)
    ["NEXT", name] => :next(parse_name(name))
    ["DONE", name, number, total, squares] =>
      :done(parse_name(name), parse_number(number), parse_losses(total, squares))
    ["STATUS", name] => :status(parse_name(name))
    ["ESTIMATE", name] => :estimate(parse_name(name))
    ["SUMS", name] => :sums(parse_name(name))
    ["WAIT", name] => :wait(parse_name(name))
    ["FLAGS", name] => :flags(parse_name(name), 0)
    ["FLAGS", name, after] => :flags(parse_name(name), parse_number(after))
    ["WORKERS", name] => :workers(parse_name(name))
    [
      "OPEN" | "PLAN" | "PRECISION" | "NEXT" | "DONE" | "STATUS" | "ESTIMATE" | "SUMS" | "WAIT"
        | "FLAGS" | "WORKERS",
      ..,
    ] => fail Rejection.args
    else => fail Rejection.unknown
  }
}

fn parse_plan(words: [Str]) -> Plan {
  var settings = Map<Setting, Text>()
  for word in words {
    (key, value) = word.cut('=')
    setting = Setting.from_name(key) else fail Rejection.args
    if settings.has(setting) { fail Rejection.args }
    settings[setting] = value else fail Rejection.args
  }

  for setting in Setting.all {
    if settings.has(setting) { continue }
    if setting.default.is_empty() { fail Rejection.args }
    settings[setting] = setting.default
  }

  plan_of(settings) else fail Rejection.bad
}

fn plan_of(settings: Map<Setting, Text>) -> Plan? {
  scenarios = try Scenarios.of(try settings[:scenarios].parse_digits(10))
  min_batches = try BatchNumber.of(try settings[:min].parse_digits(10))
  max_batches = try BatchNumber.of(try settings[:max].parse_digits(10))
  if not plans.is_workable(scenarios, min_batches, max_batches) { return none }

  Plan {
    seed: try settings[:seed].to_u64(),
    scenarios,
    precision: try precision_of(settings[:precision]),
    confidence: try Confidence.all.first_where(each => settings[:confidence] == "{each.percent}%"),
    min_batches,
    max_batches,
    ahead: try Ahead.of(try settings[:ahead].parse_digits(10)),
    patience: try Patience.of(try settings[:patience].parse_digits(10)),
    confirm: try Confirm.of(try settings[:confirm].parse_digits(10)),
  }
}

fn precision_of(word: Str) -> Precision? {
  Precision.of(try Percent.read(try word.strip_suffix("%")))
}

fn parse_name(word: Str) -> Name { Name.of(word) else fail Rejection.bad }

fn parse_number(word: Str) -> BatchNumber {
  number = word.parse_digits(10) else fail Rejection.bad
  BatchNumber.of(number) else fail Rejection.bad
}

fn parse_losses(total: Str, squares: Str) -> Losses {
  Losses {
    total: Total.of(parse_sum(total)) else fail Rejection.bad,
    squares: Squares.of(parse_sum(squares)) else fail Rejection.bad,
  }
}

fn parse_sum(word: Str) -> i128 {
  if not word.bytes.all(byte => byte.is_digit()) { fail Rejection.bad }
  i128.parse(word) catch _ { fail Rejection.bad }
}
