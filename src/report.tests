import ./fixtures { date, periods_of, price_of }
import ./outlook { Outlook }
import ./schedule
import ./simulator { Guests }
import ./usage
import ./water { Flows, Liters, Tank }

// One day for a tank of 100 liters, with a reserve of 20, loads of 5 and no tanker. Each year from
// 2020 on has its own rain.
fn one_day(level: Liters, rains: [Liters], demand: Liters = 0, arranged: Liters = 0) -> Forecast {
  outlook = Outlook {
    tank: Tank { capacity: 100, level },
    reserve: 20,
    load: 5,
    max_loads: [0],
    years: rains.map(rain => List.filled(1, Flows { rain, delivered: arranged, demand, loss: 0 })),
  }

  years = List.filled_by(rains.size, i => 2020 + i)
  Forecast { outlook, dates: [date("2026-06-02")], years, gaps: [] }
}

test "an order has all of its loads, and the room that the wettest year's rain leaves" {
  var rains: List<Liters> = [0, 0, 0]
  rains[each(0..3)] = 30
  var coming = one_day(10, rains, demand: 12, arranged: 2)
  coming.outlook.max_loads[0] = 9
  expect proposed(coming, schedule.plan(coming.outlook), none) == """
    Deliveries to order
      date            loads  liters  least room
      Tue 2026-06-02      4      20          60

    """
}

test "each load is rounded by itself, and an arranged delivery isn't priced or counted" {
  var coming = one_day(10, [0], demand: 12, arranged: 2)
  prices = price_of(1, 1)
  expect proposed(coming, schedule.plan(coming.outlook), prices) == "Deliveries to order\n  None.\n"

  coming.outlook.max_loads[0] = 9
  expect proposed(coming, schedule.plan(coming.outlook), prices) == """
    Deliveries to order
      date            loads  liters  least room  euros
      Tue 2026-06-02      4      20          90   4.04
      In all: 4 loads, 20 L, 4.04 euros.

    """

  coming.outlook.max_loads[0] = 1
  expect proposed(coming, schedule.plan(coming.outlook), prices)
    .ends_with("In all: 1 load, 5 L, 1.01 euros.\n")
}

test "that day's rain counts against an arranged delivery's room" {
  (storm, warning) = each(
    (30, ""),
    (31, " MAY NOT FIT: one year has room for 59 L."),
    (95, " MAY NOT FIT: one year has room for 0 L."),
  )
  var rains: List<Liters> = [0, 0, 0]
  rains[each(0..3)] = storm
  coming = one_day(10, rains, arranged: 60)
  expect arranged(coming, schedule.plan(coming.outlook))
    == "Deliveries already arranged\n  Tue 2026-06-02: 60 L.{warning}\n"
}

test "a low day has its worst year's figures, wherever that year comes" {
  (rains, figures) = each(
    ([1, 5, 30], "0            9  2020 2021"),
    ([5, 1, 8], "0            9  every year"),
    ([30, 15, 1], "0            9  2021 2022"),
    ([1, 30, 15], "0            9  2020 2022"),
    ([12, 29, 30], "2            0  2020 2021"),
    ([15, 12, 29], "2            0  every year"),
  )
  coming = one_day(0, rains.map(rain => Liters(rain)), demand: 10)
  expect low_days(coming, schedule.plan(coming.outlook)).lines()[2]
    == "  Tue 2026-06-02       {figures}"
}

test "an estimate comes with a caution unless four busy and four quiet periods are well apart" {
  (guests, is_cautioned): (List<Int>, Bool) = each(
    ([0, 5, 9], true),
    ([0, 0, 9, 9], true),
    ([0, 9, 0, 9, 0, 9, 0, 9], false),
    ([0, 9, 0, 9, 0, 9, 0, 0], true),
    ([0, 9, 0, 9, 0, 9, 9, 9], true),
    ([0, 0, 0, 0, 3, 3, 3, 9], true),
    ([9, 0, 0, 3, 3, 0, 0, 9], true),
    ([9, 0, 0, 4, 4, 0, 0, 9], false),
    ([0, 0, 0, 0, 4, 4, 4, 9], true),  // They're well apart, but the busy ones are all in a row.
  )
  history = History { periods: periods_of(7, guests.map(count => (count, 280))) }
  printed = estimate(Usage { per_guest: 100, loss: 40, periods_kept: 3 }, history)
  expect printed.contains("one leak or misreading could make these far off") == is_cautioned
}

// Each period lasts so many days, and has so many guest nights.
fn has_caution(days: Int, nights: [Int]) -> Bool {
  var made = periods_of(days, nights.map(_ => (0, 40 * days)))
  for i, edit period in made { period.guest_nights = nights[i] }
  printed = estimate(Usage { per_guest: 100, loss: 40, periods_kept: 3 }, History { periods: made })
  printed.contains("could make these far off")
}

test "there's a caution if leaving out four weeks in a row leaves half of the range or less" {
  (more_nights, is_cautioned): (List<Int>, Bool) = each(
    ([0, 0, 0, 0, 20, 10, 20, 20, 20, 20], true),
    ([0, 0, 0, 0, 20, 9, 20, 20, 20, 20], false),
    ([0, 0, 0, 0, 10, 0, 20, 20, 20, 20], true),
    ([0, 0, 0, 0, 11, 0, 20, 20, 20, 20], false),
    ([0, 0, 20, 20, 20, 20, 0, 0], true),
    ([0, 0, 20, 20, 0, 20, 20, 0], false),
    ([5, 15, 5, 15, 0, 10, 10, 20, 5, 15], true),
    ([5, 15, 5, 15, 0, 10, 10, 10, 20, 5, 15], false),
  )

  // A period that's longer than a week counts as one.
  days = each(7, 30)
  for least in 0..50 {
    expect has_caution(days, more_nights.map(more => least + more)) == is_cautioned
  }
}

test "however full the house is, a third of the range apart has the caution, and more doesn't" {
  (middle, is_cautioned) = each((7, true), (8, false))
  days = each(7, 10, 30)
  for least in 0..100 {
    nights = [21, 0, 0, middle, middle, 0, 0, 21].map(more => least + more)
    expect has_caution(days, nights) == is_cautioned
  }
}

test "for the caution, daily readings count by the week" {
  (weeks, is_cautioned): (List<Int>, Bool) = each(
    ([0, 9], true),
    ([0, 9, 0, 9, 0], true),
    ([0, 9, 0, 9, 0, 9], false),
    ([0, 0, 9, 9, 9, 9, 0, 0], true),
    ([0, 0, 9, 9, 9, 9, 9, 0], false),
  )
  expect has_caution(1, weeks.flat_map(guests => List.filled(7, guests))) == is_cautioned
}

test "weeks that are all alike have a caution, though their days differ" {
  expect has_caution(1, List.filled_by(70, day => if day % 7 < 2 { 9 } else { 0 }))
}

test "a long winter's log with one busy week comes with a caution" {
  // The last reading is 10 cm too high, which hides 1,000 of the 1,400 liters that guests used.
  history = History { periods: periods_of(7, List.filled(19, (0, 280)) + [(2, 680)]) }
  expect estimate(usage.estimate(history.periods), history).contains("could make these far off")
}

type Season = List<Guests> where 1 <= it.size <= 10

test "whatever the bookings, one large fault leaves the rates right or the owner cautioned" (
  season: Season,
  position: u8,
  excess: u16,
  is_misread: Bool,
) {
  // The season may be followed by a long time with the house closed, or full.
  weeks = season + each([], List.filled(10, Guests(0)), List.filled(10, Guests(12)))
  var draws = weeks.map(guests => (Int(guests), 7 * (100 * guests + 40)))
  week = position % season.size
  fault = each(1, -1) * (4000 + Int(excess))
  draws[week].1 += fault
  if is_misread and week + 1 < weeks.size { draws[week + 1].1 -= fault }

  history = History { periods: periods_of(7, draws) }
  rates = usage.estimate(history.periods) catch _ { return }  // A refusal misleads nobody.
  expect (rates.per_guest, rates.loss) == (100, 40)
    or estimate(rates, history).contains("could make these far off")
}

type Weeks = Int where 0 <= it <= 12
type Spell = List<Guests> where 1 <= it.size <= 4

test "a leak through the only unusual weeks leaves the rates right or the owner cautioned" (
  usual: Guests,
  before: Weeks,
  spell: Spell,
  after: Weeks,
  leak: u16,
) {
  days = each(1, 7)
  var draws = List<(Int, Int)>()
  for week, guests in List.filled(before, usual) + spell + List.filled(after, usual) {
    leaked = if before <= week < before + spell.size { Int(leak) } else { 0 }
    draws.grow_by(7 / days, (guests, days * (100 * guests + 40 + leaked)))
  }

  history = History { periods: periods_of(days, draws) }
  rates = usage.estimate(history.periods) catch _ { return }  // A refusal misleads nobody.
  expect (rates.per_guest, rates.loss) == (100, 40)
    or estimate(rates, history).contains("could make these far off")
}
