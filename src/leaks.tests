import ./fixtures { house, periods_of }
import ./simulator { Guests, Level, TrueDay, simulated_log }

const rates = Usage { per_guest: 100, loss: 40, periods_kept: 9 }

// Periods with two guests, in each of which so many more liters are drawn than the rates explain.
fn with_excess(days: Int, excess: [Int]) -> List<Period> {
  periods_of(days, excess.map(liters => (2, 240 * days + liters)))
}

fn described(measured: [Period]) -> List<Text> {
  find(measured, rates).joined
    .map(it => "{it.kind.name} {it.period.from.date.day}-{it.period.to.date.day} {it.missing}")
}

test "a week may be off by 200 for the dipstick, 210 for the guests and 11 for rounding" {
  expect described(with_excess(7, [421, 0, -421])).is_empty()
  expect described(with_excess(7, [422, 0, -422])) == ["leak 1-8 422", "gain 15-22 -422"]
}

test "leaks in a row are one leak, unless there's an unmeasured time between them" {
  weeks = with_excess(7, [0, 1000, 2000, 3000])
  expect described(weeks) == ["leak 8-29 6000"]
  expect described([weeks[1], weeks[3]]) == ["leak 8-15 1000", "leak 22-29 3000"]
}

test "water that comes back at the next reading was a misreading" {
  expect described(with_excess(7, [0, 2000, -1900, 0])) == ["misread 8-15 2000"]
  expect described(with_excess(7, [-2000, 2000])) == ["misread 1-8 -2000"]
  expect described(with_excess(7, [5000, -1000])) == ["leak 1-8 5000", "gain 8-15 -1000"]
}

test "a slow leak is found in daily readings, though no one day shows it" {
  expect described(with_excess(1, [100; 6])) == ["leak 1-7 600"]
}

test "daily readings are judged seven at a time" {
  expect described(with_excess(1, [0, 0, 0, 61, 61, 61, 61, 61, 61, 61])) == ["leak 4-11 427"]
}

test "15% of a week's rain may go missing too, and each end has its own dipstick error" {
  (excess, expected) = each((871, ""), (872, "leak 1-8 872"))
  var days = with_excess(1, [100, 100, 100, 100, 100, 100, excess - 600])
  days[0].from.doubt = 250
  for i in [1, 6] {
    days[i].rain = 1000
    days[i].delivered = 500
    days[i].to.liters += 1500
    for edit later in days[i + 1..] {
      later.from.liters += 1500
      later.to.liters += 1500
    }
  }

  expect described(days).join(", ") == expected
}

type Error = Int where -100 <= it <= 100

test "readings that are within the dipstick's error raise no alarm" (errors: List<Error>) {
  excess = List.filled_by(max(errors.size - 1, 0), i => errors[i] - errors[i + 1])
  expect described(with_excess(each(1, 3, 7), excess)).is_empty()
}

test "a period that's set aside shows a leak or a misreading, but no gain" {
  (excess, expected) = each(
    ([0, 2000], "leak 8-15 2000"),
    ([1000, 2000], "leak 1-8 1000, leak 8-15 2000"),
    ([-2000, 2000], "misread 1-8 -2000"),
    ([-9000, 2000], "gain 1-8 -9000, leak 8-15 2000"),
    ([2000, -2000], "leak 1-8 2000"),
  )
  var weeks = with_excess(7, excess)
  weeks[1].set_aside = :unknown_rain
  expect described(weeks).join(", ") == expected
}

test "whatever the weather and however low the tank, a plain leak is found and none is made up" (
  start: Level,
  days: [TrueDay; 7],
) {
  leak = each(0, 500, 5000, 30_000)
  log = simulated_log(start, rates.loss + leak, days)
  found = find(periods.history(log, house()).periods, rates).joined.filter(it => it.kind == :leak)
  expect found.sum(it => it.missing) <= 7 * leak

  // Rain can only add to what's gone. The dipstick, the guests and the roof may each be off.
  delivered =
    log.readings[0].date.through(log.readings[1].date).sum(day => log.deliveries_on(day).sum())
  gone = start + delivered - house().shape.liters_at(log.last_reading().depth_cm)
  if gone > 600 + days.sum(day => 115 * day.guests) { expect found.size == 1 }
}

// The liters a day of the leak that's planned for.
fn running_rate(history: [Period]) -> Int? {
  some(:running(leak)) = status(find(history, rates), history, rates) else return none
  leak.per_day()
}

fn rate_after(days: Int, excess: [Int]) -> Int? { running_rate(with_excess(days, excess)) }

test "a leak goes on until the readings show that it has stopped" {
  expect rate_after(7, [0, 0]) is none
  expect rate_after(7, [0, 700]) == 100
  expect rate_after(7, [700, 400]) == 100
  expect rate_after(7, [700, 0]) == 100
  expect rate_after(7, [700, 0, 0]) is none
  expect rate_after(1, [100, 100, 100, 0]) == 100
  expect rate_after(1, [2000, 0]) == 2000
  expect rate_after(1, [2000, 0, 0]) is none
}

test "a week rules a leak out if what's missing, plus 421 L, is less than it would have taken" {
  expect rate_after(7, [700, 278, 278]) is none
  expect rate_after(7, [700, 278, 279]) == 100 and rate_after(7, [700, 279, 278]) == 100
}

test "the two periods have to be in a row, and an unclear one doesn't bring the leak back" {
  expect rate_after(7, [700, 0, 400, 0, 400, 0]) == 100
  expect rate_after(7, [700, 400, 0, 0, 400]) is none
}

test "one period doesn't end a leak, however long it is" {
  expect rate_after(70, [70_000, 0]) == 1000
}

test "where no day can rule a leak out, it takes two whole weeks, from any day" {
  leak = List.filled(each(3, 4), 100)  // It's seen on the third day.
  expect rate_after(1, leak + List.filled(16 - leak.size, 0)) == 100
  expect rate_after(1, leak + List.filled(13, 39)) == 100
  expect rate_after(1, leak + List.filled(14, 39)) is none
  expect rate_after(1, leak + List.filled(14, 40)) == 100
}

test "a period that's set aside is passed over" {
  (excess, rate): (List<Int>, Int?) = each(([700, 0, 0], 100), ([700, 0, 400, 0], none))
  var weeks = with_excess(7, excess)
  weeks[2].set_aside = :overflow
  expect running_rate(weeks) == rate
}

test "a week that passes over a day may be off by the readings on both sides of that day too" {
  // The second week may be off by 400 for the dipstick, 210 for the guests and 11 for rounding.
  (last, rate): (Int, Int?) = each((78, none), (79, 100))
  var days = with_excess(1, List.filled(3, 100) + List.filled(14, 0) + [last])
  days[13].set_aside = :unknown_rain
  expect running_rate(days) == rate
}

test "the periods on both sides of a doubtful reading are passed over" {
  error = each(2000, -2000)
  expect rate_after(7, [700, 0, error, -error]) == 100
  expect rate_after(7, [700, 400, error, -error, 0]) == 100
  expect rate_after(7, [700, 0, error, -error, 0]) is none
}

test "a new leak is planned for, though an earlier one has stopped" {
  expect rate_after(7, [7000, 0, 0, 1400]) == 200
}

test "daily readings give a leak's rate over a week, unless it has plainly changed since" {
  expect rate_after(1, [900, 500, 300, 500, 300, 500, 300, 400]) == 400
  expect rate_after(1, [500, 300, 500, 300]) == 400
  expect rate_after(1, [400, 400, 400, 400, 400, 2000, 2000]) == 2000
}

test "a steady leak is one leak, though rough daily readings only show it on some days" {
  excess = [400, 0, 400, 0, 400, 0, 400]
  expect described(with_excess(1, excess)) == ["leak 1-8 1600"]
  expect rate_after(1, excess) == 229
}

test "two leaks stay apart if a week comes between them, or water that cancels the second" {
  expect described(with_excess(1, [400, 0, 0, 0, 0, 0, 0, 400])) == ["leak 1-9 800"]
  expect described(with_excess(1, [400, 0, 0, 0, 0, 0, 0, 0, 400])).size == 2
  expect described(with_excess(7, [700, 0, 700])).size == 2
  expect described(with_excess(1, [400, -120, -120, 240])) == ["leak 1-2 400", "leak 4-5 240"]
}

test "whatever the readings, a leak that's planned for takes water away" (excess: List<i16>) {
  expect (rate_after(each(1, 3), excess.map(liters => Int(liters))) else 1) > 0
}

type LeakRate = Int where 100 <= it <= 10_000
type PastRates = List<LeakRate> where it.size <= 6

test "however a leak has gone before, it's planned for at its last week's rate" (
  earlier: PastRates,
  latest: LeakRate,
) {
  weeks = earlier + [latest]
  expect rate_after(7, weeks.map(rate => 7 * rate)) == latest

  // No one day shows a leak of 232 L or less, so daily readings blur where its week begins. Six
  // days' readings may be off by 65 L a day.
  daily = rate_after(1, weeks.flat_map(rate => List.filled(7, Int(rate))))
  expect daily is some(rate) and (rate - latest).abs() <= if latest > 232 { 0 } else { 65 }
}

type SlowRate = Int where 100 <= it <= 500

test "the dipstick's errors don't split a steady leak, and count only once in a week's rate" (
  leak: SlowRate,
  errors: [Error; 22],
) {
  excess = List.filled_by(21, i => leak + errors[i] - errors[i + 1])
  expect find(with_excess(1, excess), rates).joined.map(it => it.kind) == [:leak]
  expect rate_after(1, excess) is some(rate) and (rate - leak).abs() <= 29
}

test "a delivery that wasn't logged doesn't show that a leak has stopped" {
  expect rate_after(7, [700, 700 - 10_000]) == 100
  expect rate_after(7, [700, 700 - 10_000, 400]) == 100
  expect rate_after(7, [700, -10_000, 0]) == 100
  expect rate_after(7, [700, 0, -10_000]) == 100
  expect rate_after(7, [700, 0, -10_000, 0]) is none
}

test "a period that's set aside can show that a leak is worse, but not that it's better" {
  (excess, per_day) = each((0, 200), (700, 200), (2100, 300))
  var weeks = with_excess(7, [1400, excess])
  weeks[1].set_aside = :overflow
  expect running_rate(weeks) == per_day
}

test "a leak can be last seen in a period that's set aside" {
  var weeks = with_excess(7, [1400, 700, 0, 0])
  weeks[1].set_aside = :overflow
  expect status(find(weeks, rates), weeks, rates) == Status.stopped(weeks[1].to.date)
}

test "a leak hasn't stopped just because the tank had nothing left to lose" {
  var days = List.filled(14, TrueDay { guests: 6 })
  days[13].load = 10_000
  history = periods.history(simulated_log(20_000, rates.loss + 2000, days), house()).periods
  expect running_rate(history) == 2000
}

type Days = Int where 1 <= it <= 14
type Percent = Int where 0 <= it <= 15

// A period in which the guests use so many percent less than usual, and the roof yields so many
// more.
data Thrifty { guests: Guests, less_use: Percent, rain_mm: u8, more_rain: Percent }

test "no ordinary thrift or rain hides a running leak from the plan, even with one wild period" (
  leak: LeakRate,
  days: Days,
  later: List<Thrifty>,
  position: u8,
  unlogged: u16,
) {
  // The leak is first seen in an empty house, and never stops.
  lead = 7.ceil_div(days)
  var draws = List.filled(lead, (0, days * (40 + leak)))
  for it in later {
    drawn = days * (it.guests * (100 - it.less_use) + 40 + leak) - Int(it.rain_mm) * it.more_rain
    draws.push((it.guests, drawn))
  }

  if not later.is_empty() { draws[lead + position % later.size].1 -= unlogged }
  var history = periods_of(days, draws), fallen = 0
  for i, edit period in history[lead..] {
    period.from.liters += fallen
    period.rain = 100 * Int(later[i].rain_mm)
    fallen += period.rain
    period.to.liters += fallen
  }

  if find(history, rates).joined.any(it => it.kind == :leak) {
    expect running_rate(history) is not none
  }
}

test "however often the tank is read, two sound weeks end a plain leak" (
  leak: LeakRate,
  days: Days,
) {
  week = 7.ceil_div(days)
  expect rate_after(days, List.filled(week, days * leak)) == leak
  expect rate_after(days, List.filled(week, days * leak) + List.filled(2 * week, 0)) is none
}

type Week = Int where 0 <= it < 12
type Wobble = Int where -5 <= it <= 5

test "with rates estimated from the same rough log, just the faulty week is pointed out" (
  wobbles: [Wobble; 12],
  week: Week,
  excess: u16,
  kind: Kind,
) {
  guests = [0, 2, 5, 9, 12, 11, 7, 3, 1, 0, 10, 6]
  var draws = List.filled_by(12, i => (guests[i], 7 * (guests[i] * (100 + wobbles[i]) + 40)))
  liters = 4000 + Int(excess)  // This is more than the busiest week may ordinarily be off by.
  draws[week].1 += if kind == :gain { -liters } else { liters }
  if kind == :misread and week < 11 { draws[week + 1].1 -= liters }

  measured = periods_of(7, draws)
  estimated = usage.estimate(measured)
  expect 90 <= estimated.per_guest <= 110

  // Until there's another reading, a last one that's too low looks just like a leak.
  expected: Kind = if kind == :misread and week == 11 { :leak } else { kind }
  expect find(measured, estimated).joined.map(it => (it.kind, it.period))
    == [(expected, measured[week])]
}

// A generated case found this.
test "a misreading in the quiet weeks isn't taken for a leak, though the busy weeks vary" {
  guests = [0, 2, 5, 9, 12, 11, 7, 3, 1, 0, 10, 6]
  per_guest = [100, 102, 105, 102, 97, 95, 104, 105, 96, 100, 100, 100]
  var draws = List.filled_by(12, i => (guests[i], 7 * (guests[i] * per_guest[i] + 40)))
  draws[8].1 += 4000
  draws[9].1 -= 4000
  measured = periods_of(7, draws)
  expect find(measured, usage.estimate(measured)).joined.map(it => it.kind) == [:misread]
}
