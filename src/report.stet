// Words the results for the owner. Each function returns a section, or "" if it has nothing to say.
import time { Date }
import unicode
import zone
import ./caution
import ./figures { is_plan_for }
import ./forecast { Forecast }
import ./leaks { Finding, Status }
import ./periods { History }
import ./plans { Plan }
import ./price { Euros, Price }
import ./rounding
import ./usage { Usage }

pub fn estimate(rates: Usage, history: History) -> Text {
  var lines: List<Text> = [
    "Each guest uses {liters(rates.per_guest)} a night.",
    "The steady loss is {liters(rates.loss)} a day.",
  ]
  measured = history.measured()
  if caution.is_needed(measured) {
    lines.push(
      "With few busy or few quiet periods, one leak or misreading could make these far off."
    )
  }

  section("Water use, from {rates.periods_kept} of {measured.size} measured periods", lines)
}

pub fn findings(found: [Finding], history: History) -> Text {
  var lines = found.map(describe)
  if not found.any(finding => finding.kind == :leak) {
    lines.insert(0, "No measured period suggests a leak.")
  }

  for gap in history.skipped {
    lines.push("{gap.from} to {gap.to}: not measured, since {gap.reason.words}.")
  }

  section("Leaks", lines)
}

fn describe(finding: Finding) -> Text {
  (from, to) = (finding.period.from.date, finding.period.to.date)
  amount = liters(finding.missing.abs())
  match finding.kind {
    :leak => {
      missing = if finding.period.is_measured() { amount } else { "At least {amount}" }
      "{from} to {to}: POSSIBLE LEAK. {missing} is missing, or {liters(finding.per_day())} a day."
    }
    :gain => "{from} to {to}: {amount} more than expected. Is a delivery or rain not logged?"
    :misread =>
      "{to}: the reading looks {amount} too {if finding.missing > 0 { "low" } else { "high" }}."
  }
}

pub fn assumptions(coming: Forecast, leak: Status?) -> Text {
  outlook = coming.outlook
  var lines: List<Text> = [
    "The last reading was {liters(outlook.tank.level)}, in a tank of {liters(outlook.tank.capacity)}.",
    "The reserve is {liters(outlook.reserve)}.",
  ]
  match leak {
    some(:running(found)) => {
      lines.push("The leak of {liters(found.per_day())} a day is assumed to go on.")
      lines.push("Once it's mended, plan again with --leak-mended, or these loads may not fit.")
    }
    some(:stopped(date)) => lines.push("The leak last seen on {date} is taken to have stopped.")
    none => {}
  }

  for gap in coming.gaps {
    lines.push("{gap.year} isn't replayed, since the rain on {gap.date} isn't known.")
  }

  section("Plan for {coming.dates[0]} to {coming.dates[coming.dates.size - 1]}", lines)
}

// The deliveries that the owner has already arranged. Unlike proposed ones, they may not fit.
pub fn arranged(coming: Forecast, plan: Plan) -> Text {
  proved require is_plan_for(coming, plan)

  var lines = List<Text>()
  for i, date in coming.dates {
    amount = coming.outlook.years[0][i].delivered
    if amount == 0 { continue }
    lines.push("{with_weekday(date)}: {liters(amount)}{room_warning(coming, plan, i, amount)}.")
  }

  if lines.is_empty() { "" } else { section("Deliveries already arranged", lines) }
}

// This is the only wording that has a claim, since a warning mustn't be lost in printing.
fn room_warning(coming: Forecast, plan: Plan, day: Int, amount: Int) -> Text {
  proved require amount > 0
  claim result.is_empty() == figures.fits_every_year(coming, plan, day, amount)

  room = figures.least_room(coming, plan, day)
  if amount > room { ". MAY NOT FIT: one year has room for {liters(room)}" } else { "" }
}

pub fn proposed(coming: Forecast, plan: Plan, prices: Price?) -> Text {
  proved require is_plan_for(coming, plan)

  var rows: List<List<Text>> = [["date", "loads", "liters", "least room"]]
  has_parts = plan.orders.any(amount => coming.outlook.part_load_in(amount) > 0)
  if has_parts { rows[0].push("part load") }
  if prices is not none { rows[0].push("euros") }
  for day, date in coming.dates {
    order = figures.order_on(coming, plan, day) else continue
    var cells = row(with_weekday(date), [order.loads, order.liters, order.room])
    if has_parts {
      cells.push(if order.part > 0 { order.part.with_commas() } else { "-" })
    }

    if prices is some(asked) {
      cells.push(euros(figures.cost_of(order.liters, coming.outlook.load, asked)))
    }

    rows.push(cells)
  }

  title = "Deliveries to order"
  if rows.size == 1 { return section(title, ["None."]) }
  var lines = aligned(rows)
  if prices is some(asked) {
    all = figures.bill(coming, plan, asked)
    loads = all.loads.with_noun("load")
    lines.push("In all: {loads}, {liters(all.liters)}, {euros(all.cost)} euros.")
  }

  section(title, lines)
}

pub type Unit = liters | m3

pub fn replays(coming: Forecast, plan: Plan, unit: Unit) -> Text {
  proved require is_plan_for(coming, plan)

  var rows: List<List<Text>> = [["rain of"]]
  for column in rounding.Column.all { rows[0].push(column.name) }
  for i, replay in plan.replays {
    amounts = rounding.row_of(replay.totals)
    year = "{coming.years[i]}"
    rows.push(match unit {
      :liters => row(year, amounts)
      :m3 => [year] + rounding.to_tenths(amounts).map(cubic_meters)
    })
  }

  section("Replays with those deliveries, in {unit.name}", aligned(rows))
}

pub fn low_days(coming: Forecast, plan: Plan) -> Text {
  proved require is_plan_for(coming, plan)

  var rows: List<List<Text>> = [["date", "lowest", "guests lack", "with the rain of"]]
  for day in plan.low_days(coming.outlook.reserve) {
    worst = figures.worst_of(plan, day, coming.outlook.reserve)
    years = worst.low_replays.map(i => "{coming.years[i]}")
    which = if years.size == coming.years.size { "every year" } else { years.join(" ") }
    rows.push(row(with_weekday(coming.dates[day]), [worst.lowest, worst.unmet]) + [which])
  }

  title = "Days below the reserve"
  if rows.size == 1 { return section(title, ["None, in any replayed year."]) }
  advice = "No schedule was found that keeps the reserve and fits in every year."
  section(title, aligned(rows, last: :left) + [advice])
}

fn row(label: Str, amounts: [Int]) -> List<Text> {
  var cells: List<Text> = [label]
  for amount in amounts { cells.push(amount.with_commas()) }
  cells
}

// Lines up a table whose first column is of labels.
fn aligned(rows: [List<Text>], last: unicode.Align = :right) -> List<Text> {
  var columns = List.filled(rows[0].size, unicode.Align.right)
  columns[0] = :left
  columns[columns.size - 1] = last
  unicode.format_table(rows, columns).lines().map(line => "{line}")
}

fn with_weekday(date: Date) -> Text { "{zone.format("%a", date.start_of_day())} {date}" }

fn section(title: Str, lines: [Text]) -> Text {
  "{title}\n" + lines.map(line => "  {line}\n").join("")
}

fn liters(amount: Int) -> Text { "{amount.with_commas()} L" }

type CubicMeters = Decimal(1)

fn cubic_meters(amount: Int) -> Text {
  CubicMeters.units(amount / rounding.tenth).text().with_commas()
}

fn euros(amount: Euros) -> Text { amount.text().with_commas() }
