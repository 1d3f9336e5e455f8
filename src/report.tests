import ./fixtures { date, price_of }
import ./outlook { Outlook }
import ./schedule
import ./water { Flows, Liters, Tank }

// One day for a tank of 100 liters, with a reserve of 20, loads of 5 and no tanker. Each year from
// 2020 on has its own rain.
fn one_day(level: Liters, rains: [Liters], demand: Liters = 0, arranged: Liters = 0) -> Forecast {
  outlook = Outlook {
    tank: Tank { capacity: 100, level },
    reserve: 20,
    load: 5,
    max_loads: [0],
    years: rains.map(rain => List.filled(1, Flows { rain, delivered: arranged, demand, loss: 0 })),
  }

  years = List.filled_by(rains.size, i => 2020 + i)
  Forecast { outlook, dates: [date("2026-06-02")], years, gaps: [] }
}

test "an order has all of its loads, and the room that the wettest year's rain leaves" {
  var rains: List<Liters> = [0, 0, 0]
  rains[each(0..3)] = 30
  var coming = one_day(10, rains, demand: 12, arranged: 2)
  coming.outlook.max_loads[0] = 9
  expect proposed(coming, schedule.plan(coming.outlook), none) == """
    Deliveries to order
      date            loads  liters  least room
      Tue 2026-06-02      4      20          60

    """
}

test "each load is rounded by itself, and an arranged delivery isn't priced or counted" {
  var coming = one_day(10, [0], demand: 12, arranged: 2)
  prices = price_of(1, 1)
  expect proposed(coming, schedule.plan(coming.outlook), prices) == "Deliveries to order\n  None.\n"

  coming.outlook.max_loads[0] = 9
  expect proposed(coming, schedule.plan(coming.outlook), prices) == """
    Deliveries to order
      date            loads  liters  least room  euros
      Tue 2026-06-02      4      20          90   4.04
      In all: 4 loads, 20 L, 4.04 euros.

    """

  coming.outlook.max_loads[0] = 1
  expect proposed(coming, schedule.plan(coming.outlook), prices)
    .ends_with("In all: 1 load, 5 L, 1.01 euros.\n")
}

test "that day's rain counts against an arranged delivery's room" {
  (storm, warning) = each(
    (30, ""),
    (31, " MAY NOT FIT: one year has room for 59 L."),
    (95, " MAY NOT FIT: one year has room for 0 L."),
  )
  var rains: List<Liters> = [0, 0, 0]
  rains[each(0..3)] = storm
  coming = one_day(10, rains, arranged: 60)
  expect arranged(coming, schedule.plan(coming.outlook))
    == "Deliveries already arranged\n  Tue 2026-06-02: 60 L.{warning}\n"
}

test "a low day has its worst year's figures, wherever that year comes" {
  (rains, figures) = each(
    ([1, 5, 30], "0            9  2020 2021"),
    ([5, 1, 8], "0            9  every year"),
    ([30, 15, 1], "0            9  2021 2022"),
    ([1, 30, 15], "0            9  2020 2022"),
    ([12, 29, 30], "2            0  2020 2021"),
    ([15, 12, 29], "2            0  every year"),
  )
  coming = one_day(0, rains.map(rain => Liters(rain)), demand: 10)
  expect low_days(coming, schedule.plan(coming.outlook)).lines()[2]
    == "  Tue 2026-06-02       {figures}"
}
