// Words the results for the owner. Each function returns a section, or "" if it has nothing to say.
import time { Date }
import unicode
import zone
import ./forecast { Forecast }
import ./leaks { Finding }
import ./periods { History }
import ./schedule { Plan }
import ./usage { Usage }

pub fn estimate(rates: Usage, history: History) -> Text {
  section("Water use, from {rates.periods_kept} of {history.periods.size} measured periods", [
    "Each guest uses {liters(rates.per_guest)} a night.",
    "The steady loss is {liters(rates.loss)} a day.",
  ])
}

pub fn findings(found: [Finding], history: History) -> Text {
  var lines = found.map(describe)
  if not found.any(finding => finding.kind == :leak) {
    lines.insert(0, "No measured period suggests a leak.")
  }

  for gap in history.skipped {
    lines.push("{gap.from} to {gap.to}: not checked, since {gap.reason.words}.")
  }

  section("Leaks", lines)
}

fn describe(finding: Finding) -> Text {
  (from, to) = (finding.period.from.date, finding.period.to.date)
  amount = liters(finding.missing.abs())
  match finding.kind {
    :leak =>
      "{from} to {to}: POSSIBLE LEAK. {amount} is missing, or {liters(finding.per_day())} a day."
    :gain => "{from} to {to}: {amount} more than expected. Is a delivery or rain not logged?"
    :misread =>
      "{to}: the reading looks {amount} too {if finding.missing > 0 { "low" } else { "high" }}."
  }
}

pub fn assumptions(coming: Forecast, leak: Finding?) -> Text {
  outlook = coming.outlook
  var lines: List<Text> = [
    "The last reading was {liters(outlook.tank.level)}, in a tank of {liters(outlook.tank.capacity)}.",
    "The reserve is {liters(outlook.reserve)}.",
  ]
  if leak is some(found) {
    lines.push("The leak of {liters(found.per_day())} a day is assumed to go on.")
    lines.push("Once it's mended, plan again with --leak-mended, or these loads may not fit.")
  }

  for gap in coming.gaps {
    lines.push("{gap.year} isn't replayed, since the rain on {gap.date} isn't known.")
  }

  section("Plan for {coming.dates[0]} to {coming.dates[coming.dates.size - 1]}", lines)
}

// The deliveries that the owner has already arranged. Unlike proposed ones, they may not fit.
pub fn booked(coming: Forecast, plan: Plan) -> Text {
  var lines = List<Text>()
  for i, date in coming.dates {
    amount = coming.outlook.years[0][i].delivered
    if amount == 0 { continue }
    room = least_room(coming, plan, i)
    warning = if amount > room { ". MAY NOT FIT: one year has room for {liters(room)}" } else { "" }
    lines.push("{with_weekday(date)}: {liters(amount)}{warning}.")
  }

  if lines.is_empty() { "" } else { section("Deliveries already arranged", lines) }
}

pub fn proposed(coming: Forecast, plan: Plan) -> Text {
  var rows: List<List<Text>> = [["date", "loads", "liters", "least room"]]
  for i, count in plan.loads {
    if count == 0 { continue }
    amounts = [Int(count), count * coming.outlook.load, least_room(coming, plan, i)]
    rows.push(row(with_weekday(coming.dates[i]), amounts))
  }

  section("Deliveries to order", if rows.size == 1 { ["None."] } else { aligned(rows) })
}

// The room that's left for deliveries after that day's rain, in the year that has the least.
fn least_room(coming: Forecast, plan: Plan, day: Int) -> Int {
  fullest = plan.replays.map(replay => replay.days[day].start + replay.days[day].rain).max()
    else panic("a forecast has a year")
  max(coming.outlook.tank.capacity - fullest, 0)
}

pub fn replays(coming: Forecast, plan: Plan) -> Text {
  var rows: List<List<Text>> = [
    ["rain of", "start", "rain", "tanker", "use", "loss", "overflow", "remaining"],
  ]
  for i, replay in plan.replays {
    all = replay.totals
    amounts = [all.start, all.rain, all.delivered, all.used, all.lost, all.overflow, all.remaining]
    rows.push(row("{coming.years[i]}", amounts))
  }

  section("Replays with those deliveries, in liters", aligned(rows))
}

pub fn low_days(coming: Forecast, plan: Plan) -> Text {
  reserve = coming.outlook.reserve
  var rows: List<List<Text>> = [["date", "lowest", "guests lack", "with the rain of"]]
  for day in plan.low_days(reserve) {
    var lowest = reserve, unmet = 0, years = List<Text>()
    for i, replay in plan.replays {
      if not schedule.is_low(replay.days[day], reserve) { continue }
      lowest = min(lowest, replay.days[day].end)
      unmet = max(unmet, replay.days[day].unmet)
      years.push("{coming.years[i]}")
    }

    which = if years.size == coming.years.size { "every year" } else { years.join(" ") }
    rows.push(row(with_weekday(coming.dates[day]), [lowest, unmet]) + [which])
  }

  title = "Days below the reserve"
  if rows.size == 1 { return section(title, ["None, in any replayed year."]) }
  advice = "No tanker day was found that's in time for these and has room in every year."
  section(title, aligned(rows, last: :left) + [advice])
}

fn row(label: Str, amounts: [Int]) -> List<Text> {
  var cells: List<Text> = [label]
  for amount in amounts { cells.push(amount.with_commas()) }
  cells
}

// Lines up a table whose first column is of labels.
fn aligned(rows: [List<Text>], last: unicode.Align = :right) -> List<Text> {
  var columns = List.filled(rows[0].size, unicode.Align.right)
  columns[0] = :left
  columns[columns.size - 1] = last
  unicode.format_table(rows, columns).lines().map(line => "{line}")
}

fn with_weekday(date: Date) -> Text { "{zone.format("%a", date.start_of_day())} {date}" }

fn section(title: Str, lines: [Text]) -> Text {
  "{title}\n" + lines.map(line => "  {line}\n").join("")
}

fn liters(amount: Int) -> Text { "{amount.with_commas()} L" }
