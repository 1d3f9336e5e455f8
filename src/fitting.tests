import ./drawn { Drawn, House, Small }
import ./water { Flows }

type Step = Int where 1 <= it <= 30

// A day, and the most that's wished for on it.
data Wished { day: Drawn, most: Small }

// A house with loads of 30. The fitter cuts its sums off at the tank's 100 liters, which a drawn
// day's rain, or its demand and loss, would never reach. So this scales both to as much as 120.
fn harsh_outlook(level: Small, days: [Wished]) -> Outlook {
  var made = House { level, load: 30, days: days.map(it => it.day) }.outlook()
  for edit year in made.years {
    for edit day in year {
      day.rain *= 3
      day.demand *= 2
    }
  }

  made
}

// The lack and shortfall in the real replays, or none if an order doesn't fit.
fn replayed(outlook: Outlook, liters: [Liters]) -> (Int, Int)? {
  var lack = 0, shortfall = 0
  for year in outlook.years {
    flows =
      List.filled_by(year.size, i => Flows { ..year[i], delivered: year[i].delivered + liters[i] })
    for i, day in water.replay(outlook.tank, flows).days {
      if liters[i] > 0 and day.overflow > 0 { return none }
      lack += day.unmet
      shortfall += day.unmet + max(outlook.reserve - day.end, 0)
    }
  }

  (lack, shortfall)
}

test "an order takes the most that leaves room for a later one's least" {
  (least, first, second) = each((0, 30, 25), (30, 25, 30))
  quiet = Drawn { max_loads: 2, arranged: 0, demand: 0, loss: 0, rains: [0, 0] }
  outlook = House { level: 40, load: 30, days: [quiet, Drawn { ..quiet, rains: [0, 3] }] }.outlook()
  var fitter = Fitter(outlook, PartLoads { least_liters: 5, step_liters: 10 })
  fitted = fitter.fitted([Wish { least: 5, most: 30 }, Wish { least, most: 30 }])
  expect fitted.orders == [first, second]
}

test "whatever is wished for, the orders fit, and come to what the real replays do" (
  level: Small,
  least_liters: Step,
  step_liters: Step,
  days: List<Wished>,
) {
  outlook = harsh_outlook(level, days)
  var fitter = Fitter(outlook, PartLoads { least_liters, step_liters })
  least = each(0, least_liters, 40)
  fitted = fitter.fitted(days.map(day => Wish { least: min(least, day.most), most: day.most }))
  expect replayed(outlook, fitted.orders) == (fitted.lack, fitted.shortfall)
  expect fitted.loads == fitted.orders.sum(liters => Int(liters > 0) + Int(liters > 30))
  expect every i, day in days { fitted.orders[i] <= day.most }
}

test "orders that fit are kept, and grow until one more liter wouldn't" (
  level: Small,
  days: List<Wished>,
) {
  outlook = harsh_outlook(level, days)
  var fitter = Fitter(outlook, PartLoads { least_liters: 1, step_liters: 1 })
  before = fitter.fitted(days.map(day => Wish { least: 0, most: day.most })).orders
  after = fitter.fitted(before.map(least => Wish { least, most: 60 * least.sign() })).orders
  expect replayed(outlook, after) is not none
  for i, liters in after {
    expect liters >= before[i]
    var more = copy after
    more[i] += 1
    if 0 < liters < 60 { expect replayed(outlook, more) is none }
  }
}
