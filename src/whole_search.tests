import ./schedule { plan }
import ./water { Flows, Tank }

// The test of a move's preview starts from this plan.
pub fn with_early_loads(outlook: Outlook) -> Plan { stocked_up(outlook) }

// A tank of 100 liters, with a reserve of 20, loads of 50 and a demand of 10 a day.
fn small(level: Liters, take max_loads: List<u8>, rains: [List<Liters>]) -> Outlook {
  years = rains.map(year => year.map(rain => Flows { rain, delivered: 0, demand: 10, loss: 0 }))
  Outlook { tank: Tank { capacity: 100, level }, reserve: 20, load: 50, max_loads, years }
}

test "nothing is ordered for a tank that ends exactly at the reserve" {
  chosen = plan(small(50, [1, 1, 1], [[0, 0, 0]]))
  expect chosen.orders == [0, 0, 0] and chosen.low_days(20).is_empty()
}

test "a load comes on the last tanker day that's in time" {
  expect plan(small(50, [1, 0, 1, 0, 1], [[0, 0, 0, 0, 0]])).orders == [0, 0, 50, 0, 0]
}

test "a load comes earlier if a wet year's storm would leave no room" {
  chosen = plan(small(50, [1, 0, 1, 0], [[0, 0, 0, 0], [0, 0, 60, 0]]))
  expect chosen.orders == [50, 0, 0, 0] and chosen.low_days(20).is_empty()
}

test "the tank is stocked up early if a late load would block the next" {
  outlook = small(
    60,
    [0, 1, 0, 0, 1, 0, 0, 0, 0, 1],
    [[0, 0, 0, 0, 0, 0, 0, 0, 0, 0], [0, 0, 30, 0, 0, 10, 0, 0, 0, 0]],
  )
  expect topped_up(outlook, plans.without_loads(outlook)).low_days(20) == [9]
  expect plan(outlook).orders == [0, 50, 0, 0, 0, 0, 0, 0, 0, 50]
  expect plan(outlook).low_days(20).is_empty()
}

test "stocking up early for one storm doesn't bring the later loads forward" {
  var max_loads = List.filled(16, u8(0)), wet = List.filled(16, Liters(0))
  for day in [1, 4, 9, 14, 15] { max_loads[day] = 1 }
  for (day, liters) in [(2, 30), (5, 10)] { wet[day] = liters }
  var outlook = small(60, max_loads, [List.filled(16, Liters(0)), wet])
  for edit year in outlook.years { year[14].demand = 0 }
  expect plan(outlook).orders == [0, 50, 0, 0, 0, 0, 0, 0, 0, 50, 0, 0, 0, 0, 0, 50]
}

// A generated case found this.
test "the room that a canceled load leaves is offered to another" {
  demands = [
    0, 0, 0, 0, 0, 0, 21, 11, 11, 1, 11, 0, 0, 2, 0, 0, 8, 2, 21, 3, 0, 7, 5, 0, 3, 5, 26, 11,
  ]
  first = [
    15, 11, 4, 38, 8, 4, 1, 0, 8, 0, 0, 3, 5, 20, 5, 17, 5, 7, 0, 11, 5, 0, 0, 11, 8, 0, 11, 0,
  ]
  second = [
    0, 0, 35, 11, 0, 38, 11, 11, 0, 8, 4, 11, 11, 4, 0, 3, 5, 0, 0, 0, 0, 0, 0, 0, 0, 0, 0, 0,
  ]
  years = [first, second].map(rains => {
    List.filled_by(28, i => Flows { rain: rains[i], delivered: 0, demand: demands[i], loss: 0 })
  })

  var max_loads = List.filled(28, u8(0))
  for day in [1, 15, 17, 22, 22, 26] { max_loads[day] += 1 }
  tank = Tank { capacity: 100, level: 0 }
  expect plan(Outlook { tank, reserve: 20, load: 5, max_loads, years }).low_days(20) == [0, 1]
}

// A generated case found this.
test "a load that the loss would swallow is ordered once later loads make it useful" {
  max_loads: List<u8> = [3, 4, 0, 0, 0, 2, 3, 1, 3, 1, 1, 1, 1, 3, 2, 2, 0, 2, 4, 2]
  var dry = List.filled(20, Flows { rain: 0, delivered: 0, demand: 0, loss: 0 })
  for (day, liters) in [(0, 20), (1, 1), (2, 38)] { dry[day].delivered = liters }
  for (day, liters) in [(2, 29), (16, 1), (19, 36)] { dry[day].demand = liters }
  for (day, liters) in [(2, 2), (3, 38), (9, 35), (15, 33), (16, 2), (19, 1)] {
    dry[day].loss = liters
  }

  var years = List.filled(2, dry)
  for (day, liters) in [(0, 3), (2, 38)] { years[0][day].rain = liters }
  for (day, liters) in [(0, 1), (3, 40), (4, 39), (7, 2), (8, 1), (9, 2)] {
    years[1][day].rain = liters
  }

  tank = Tank { capacity: 100, level: 0 }
  expect plan(Outlook { tank, reserve: 20, load: 2, max_loads, years }).low_days(20)
    == [9, 10, 15, 16, 17, 18, 19]
}

test "a load that misses by a liter in one year waits, and the low days are named" {
  expect plan(small(20, [1, 0, 1], [[0, 0, 0], [30, 0, 0]])).orders == [50, 0, 0]

  chosen = plan(small(20, [1, 0, 1], [[0, 0, 0], [31, 0, 0]]))
  expect chosen.orders == [0, 0, 50] and chosen.low_days(20) == [0, 1]
}

test "a day gets several loads if it needs them and the tanker can bring them" {
  outlook = Outlook { ..small(20, [9, 0, 0], [[0, 0, 0]]), load: 15 }
  expect plan(outlook).orders == [30, 0, 0]
}

test "a day that's still low with 255 loads is named" {
  outlook = Outlook {
    ..small(0, [255], [[0]]),
    tank: Tank { capacity: 1000, level: 0 },
    load: 1,
    reserve: 500,
  }

  expect plan(outlook).orders == [255] and plan(outlook).low_days(500) == [0]
}

test "every one of a day's loads takes up room, on top of what's arranged" {
  (arranged, count) = each((0, 6), (10, 6), (11, 5), (55, 3), (86, 0))
  var outlook = Outlook { ..small(0, [9], [[0]]), load: 15, reserve: 99 }
  outlook.years[0][0].delivered = arranged
  chosen = plan(outlook)
  expect chosen.orders[0] == count * 15
  expect chosen.replays[0].totals.delivered == arranged + count * 15
}

test "no load is bought that rain would make useless" {
  var outlook = small(40, [1, 0, 0], [[0, 90, 0]])
  outlook.years[0][2].demand = 85
  expect plan(outlook).orders == [0, 0, 0] and plan(outlook).low_days(20) == [2]
}

test "with no reserve, running dry still calls for a load" {
  outlook = Outlook { ..small(15, [1, 1], [[0, 0]]), reserve: 0 }
  expect plan(outlook).orders == [0, 50]
}
