// Words the results for the owner. Each function returns a section, or "" if it has nothing to say.
import time { Date }
import unicode
import zone
import ./forecast { Forecast }
import ./leaks { Finding, Status }
import ./periods { History }
import ./plans { Plan }
import ./price { Euros, Price }
import ./rounding
import ./usage { Usage }
import ./water { Liters }

pub fn estimate(rates: Usage, history: History) -> Text {
  var lines: List<Text> = [
    "Each guest uses {liters(rates.per_guest)} a night.",
    "The steady loss is {liters(rates.loss)} a day.",
  ]
  measured = history.measured()
  if usage.is_fragile(measured) {
    lines.push(
      "With few busy or few quiet periods, one leak or misreading could make these far off."
    )
  }

  section("Water use, from {rates.periods_kept} of {measured.size} measured periods", lines)
}

pub fn findings(found: [Finding], history: History) -> Text {
  var lines = found.map(describe)
  if not found.any(finding => finding.kind == :leak) {
    lines.insert(0, "No measured period suggests a leak.")
  }

  for gap in history.skipped {
    lines.push("{gap.from} to {gap.to}: not measured, since {gap.reason.words}.")
  }

  section("Leaks", lines)
}

fn describe(finding: Finding) -> Text {
  (from, to) = (finding.period.from.date, finding.period.to.date)
  amount = liters(finding.missing.abs())
  match finding.kind {
    :leak => {
      missing = if finding.period.is_measured() { amount } else { "At least {amount}" }
      "{from} to {to}: POSSIBLE LEAK. {missing} is missing, or {liters(finding.per_day())} a day."
    }
    :gain => "{from} to {to}: {amount} more than expected. Is a delivery or rain not logged?"
    :misread =>
      "{to}: the reading looks {amount} too {if finding.missing > 0 { "low" } else { "high" }}."
  }
}

pub fn assumptions(coming: Forecast, leak: Status?) -> Text {
  outlook = coming.outlook
  var lines: List<Text> = [
    "The last reading was {liters(outlook.tank.level)}, in a tank of {liters(outlook.tank.capacity)}.",
    "The reserve is {liters(outlook.reserve)}.",
  ]
  match leak {
    some(:running(found)) => {
      lines.push("The leak of {liters(found.per_day())} a day is assumed to go on.")
      lines.push("Once it's mended, plan again with --leak-mended, or these loads may not fit.")
    }
    some(:stopped(date)) => lines.push("The leak last seen on {date} is taken to have stopped.")
    none => {}
  }

  for gap in coming.gaps {
    lines.push("{gap.year} isn't replayed, since the rain on {gap.date} isn't known.")
  }

  section("Plan for {coming.dates[0]} to {coming.dates[coming.dates.size - 1]}", lines)
}

// What the sections below rely on: the plan is sound for this forecast, each of its days has a
// date, and every year has the same arranged deliveries.
pub spec fn is_plan_for(coming: Forecast, plan: Plan) -> Bool {
  years = coming.outlook.years
  plans.is_sound(plan, coming.outlook)
    and coming.dates.size == plan.orders.size
    and every year in years {
      every i, day in year { day.delivered == years[0][i].delivered }
    }
}

// The deliveries that the owner has already arranged. Unlike proposed ones, they may not fit.
pub fn booked(coming: Forecast, plan: Plan) -> Text {
  proved require is_plan_for(coming, plan)

  var lines = List<Text>()
  for i, date in coming.dates {
    amount = coming.outlook.years[0][i].delivered
    if amount == 0 { continue }
    lines.push("{with_weekday(date)}: {liters(amount)}{room_warning(coming, plan, i, amount)}.")
  }

  if lines.is_empty() { "" } else { section("Deliveries already arranged", lines) }
}

fn room_warning(coming: Forecast, plan: Plan, day: Int, amount: Int) -> Text {
  proved require amount > 0
  claim result.is_empty() == fits_every_year(coming, plan, day, amount)

  room = least_room(coming, plan, day)
  if amount > room { ". MAY NOT FIT: one year has room for {liters(room)}" } else { "" }
}

pub fn proposed(coming: Forecast, plan: Plan, prices: Price?) -> Text {
  proved require is_plan_for(coming, plan)

  var rows: List<List<Text>> = [["date", "loads", "liters", "least room"]]
  has_parts = plan.orders.any(amount => coming.outlook.part_load_in(amount) > 0)
  if has_parts { rows[0].push("part load") }
  if prices is not none { rows[0].push("euros") }
  for day, date in coming.dates {
    order = order_on(coming, plan, day) else continue
    var cells = row(with_weekday(date), [order.loads, order.liters, order.room])
    if has_parts {
      cells.push(if order.part > 0 { order.part.with_commas() } else { "-" })
    }

    if prices is some(asked) {
      cells.push(euros(cost_of(order.liters, coming.outlook.load, asked)))
    }

    rows.push(cells)
  }

  title = "Deliveries to order"
  if rows.size == 1 { return section(title, ["None."]) }
  var lines = aligned(rows)
  if prices is some(asked) {
    all = bill(coming, plan, asked)
    loads = all.loads.with_noun("load")
    lines.push("In all: {loads}, {liters(all.liters)}, {euros(all.cost)} euros.")
  }

  section(title, lines)
}

data Bill { loads: Int = 0, liters: Int = 0, cost: Euros = 0 }

fn bill(coming: Forecast, plan: Plan, prices: Price) -> Bill {
  proved require is_plan_for(coming, plan)
  claim result.loads == plan.orders.sum(amount => loads_in(amount, coming.outlook.load))
  claim result.liters == plan.orders.sum()
  claim result.cost.units
    == plan.orders.sum(amount => cents_for(amount, coming.outlook.load, prices))

  var all = Bill {}
  for amount in plan.orders {
    all.loads += amount.ceil_div(coming.outlook.load)
    all.liters += amount
    all.cost += cost_of(amount, coming.outlook.load, prices)
  }

  all
}

// What one day's order costs, if a whole load is `load`.
fn cost_of(amount: Liters, load: Liters, prices: Price) -> Euros {
  claim result.units == cents_for(amount, load, prices)

  whole = prices.of_load(load) * (amount / load)
  if amount % load > 0 { whole + prices.of_load(amount % load) } else { whole }
}

spec fn cents_for(amount: Int, load: Int, prices: Price) -> Int {
  (count, part) = (loads_in(amount, load), part_in(amount, load))
  whole = prices.cents_for(load)
  if part == 0 { count * whole } else { (count - 1) * whole + prices.cents_for(part) }
}

// How many loads an order comes in, counting a part load as one.
spec fn loads_in(amount: Int, load: Int) -> Int {
  if load == 0 { 0 } else { amount / load + Int(part_in(amount, load) > 0) }
}

spec fn part_in(amount: Int, load: Int) -> Int {
  if load == 0 { 0 } else { amount % load }
}

// This goes from the loads back to the liters, so it can't share a slip in splitting an order.
spec fn liters_in(count: Int, part: Int, load: Int) -> Int {
  if part == 0 { count * load } else { (count - 1) * load + part }
}

data Order { loads: Int, liters: Liters, room: Int, part: Int }

fn order_on(coming: Forecast, plan: Plan, day: Int) -> Order? {
  proved require is_plan_for(coming, plan)
  claim (result?.loads else 0) == loads_in(plan.orders[day], coming.outlook.load)
  claim (result?.part else 0) == part_in(plan.orders[day], coming.outlook.load)

  // The loads that are shown make up the day's liters, and the tanker can bring them.
  claim liters_in(result?.loads else 0, result?.part else 0, coming.outlook.load)
    == plan.orders[day]
  claim if result is some(order) {
    0 < order.loads <= coming.outlook.max_loads[day]
      and if order.part > 0 {
        coming.outlook.part_loads is some(sold) and sold.sells(order.part, coming.outlook.load)
      }
  }

  // The owner is told to order just the water that was replayed, and the room shown holds it along
  // with that day's arranged deliveries.
  claim if result is some(order) {
    every year, replay in plan.replays {
      coming.outlook.years[year][day].delivered + order.liters
        == replay.days[day].delivered
        <= order.room
    }
  }

  // The room shown is the most that fits.
  claim if result is some(order) {
    fits_every_year(coming, plan, day, order.room)
      and not fits_every_year(coming, plan, day, order.room + 1)
  }

  amount = plan.orders[day]
  if amount == 0 { return none }
  Order {
    loads: amount.ceil_div(coming.outlook.load),
    liters: amount,
    room: least_room(coming, plan, day),
    part: coming.outlook.part_load_in(amount),
  }
}

// The room that's left for deliveries after that day's rain, in the year that has the least.
fn least_room(coming: Forecast, plan: Plan, day: Int) -> Int {
  // An amount is within the room just when it would spill in no year.
  claim result >= 0 and every amount: Int {
    if amount > 0 {
      (amount <= result) == fits_every_year(coming, plan, day, amount)
    }
  }

  fullest = plan.replays.map(replay => replay.days[day].start + replay.days[day].rain).max()
    else panic("a forecast has a year")
  max(coming.outlook.tank.capacity - fullest, 0)
}

spec fn fits_every_year(coming: Forecast, plan: Plan, day: Int, amount: Int) -> Bool {
  every replay in plan.replays {
    replay.days.get(day) is some(it) and it.start + it.rain + amount <= coming.outlook.tank.capacity
  }
}

pub type Unit = liters | m3

pub fn replays(coming: Forecast, plan: Plan, unit: Unit) -> Text {
  proved require is_plan_for(coming, plan)

  var rows: List<List<Text>> = [
    ["rain of", "start", "rain", "tanker", "use", "loss", "overflow", "remaining"],
  ]
  for i, replay in plan.replays {
    all = replay.totals
    amounts = [all.start, all.rain, all.delivered, all.used, all.lost, all.overflow, all.remaining]
    year = "{coming.years[i]}"
    rows.push(match unit {
      :liters => row(year, amounts)
      :m3 => [year] + rounding.to_tenths(amounts).map(cubic_meters)
    })
  }

  section("Replays with those deliveries, in {unit.name}", aligned(rows))
}

pub fn low_days(coming: Forecast, plan: Plan) -> Text {
  proved require is_plan_for(coming, plan)

  var rows: List<List<Text>> = [["date", "lowest", "guests lack", "with the rain of"]]
  for day in plan.low_days(coming.outlook.reserve) {
    worst = worst_of(plan, day, coming.outlook.reserve)
    years = worst.low_replays.map(i => "{coming.years[i]}")
    which = if years.size == coming.years.size { "every year" } else { years.join(" ") }
    rows.push(row(with_weekday(coming.dates[day]), [worst.lowest, worst.unmet]) + [which])
  }

  title = "Days below the reserve"
  if rows.size == 1 { return section(title, ["None, in any replayed year."]) }
  advice = "No schedule was found that keeps the reserve and fits in every year."
  section(title, aligned(rows, last: :left) + [advice])
}

// The least water and the most that guests lack, and the positions of the replays that are low.
data Worst { lowest: Int, unmet: Int, low_replays: List<Int> }

fn worst_of(plan: Plan, day: Int, reserve: Liters) -> Worst {
  require every replay in plan.replays { 0 <= day < replay.days.size }

  // No year is worse than the owner is told, and some year is that bad.
  claim every replay in plan.replays {
    replay.days[day].end >= result.lowest and replay.days[day].unmet <= result.unmet
  }

  claim any replay in plan.replays { replay.days[day].end == result.lowest }
  claim any replay in plan.replays { replay.days[day].unmet == result.unmet }
  claim every i, replay in plan.replays {
    result.low_replays.has(i) == (replay.days[day].end < reserve or replay.days[day].unmet > 0)
  }

  days = plan.replays.map(replay => replay.days[day])
  Worst {
    lowest: days.map(it => it.end).min() else panic("a forecast has a year"),
    unmet: days.map(it => it.unmet).max() else panic("a forecast has a year"),
    low_replays: List.filled_by(days.size, i => i).filter(i => plans.is_low(days[i], reserve)),
  }
}

fn row(label: Str, amounts: [Int]) -> List<Text> {
  var cells: List<Text> = [label]
  for amount in amounts { cells.push(amount.with_commas()) }
  cells
}

// Lines up a table whose first column is of labels.
fn aligned(rows: [List<Text>], last: unicode.Align = :right) -> List<Text> {
  var columns = List.filled(rows[0].size, unicode.Align.right)
  columns[0] = :left
  columns[columns.size - 1] = last
  unicode.format_table(rows, columns).lines().map(line => "{line}")
}

fn with_weekday(date: Date) -> Text { "{zone.format("%a", date.start_of_day())} {date}" }

fn section(title: Str, lines: [Text]) -> Text {
  "{title}\n" + lines.map(line => "  {line}\n").join("")
}

fn liters(amount: Int) -> Text { "{amount.with_commas()} L" }

type CubicMeters = Decimal(1)

fn cubic_meters(amount: Int) -> Text {
  CubicMeters.units(amount / rounding.tenth).text().with_commas()
}

fn euros(amount: Euros) -> Text { amount.text().with_commas() }
