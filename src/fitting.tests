import ./water { Flows, Tank }

type Small = Int where 0 <= it <= 40
type Step = Int where 1 <= it <= 30
data Drawn { most: Small, arranged: Small, demand: Small, loss: Small, rains: [Small; 2] }

// A tank of 100 liters, with a reserve of 20 and loads of 30.
fn drawn_outlook(level: Small, days: [Drawn]) -> Outlook {
  years = [0, 1].map(year => {
    days.map(day => {
      Flows {
        rain: 3 * day.rains[year],
        delivered: day.arranged,
        demand: 2 * day.demand,
        loss: day.loss,
      }
    })
  })

  max_loads = List.filled(days.size, u8(2))
  Outlook { tank: Tank { capacity: 100, level }, reserve: 20, load: 30, max_loads, years }
}

// The lack and shortfall in the real replays, or none if an order doesn't fit.
fn replayed(outlook: Outlook, liters: [Liters]) -> (Int, Int)? {
  var lack = 0, shortfall = 0
  for year in outlook.years {
    flows =
      List.filled_by(year.size, i => Flows { ..year[i], delivered: year[i].delivered + liters[i] })
    for i, day in water.replay(outlook.tank, flows).days {
      if liters[i] > 0 and day.overflow > 0 { return none }
      lack += day.unmet
      shortfall += day.unmet + max(20 - day.end, 0)
    }
  }

  (lack, shortfall)
}

test "an order takes the most that leaves room for a later one's least" {
  (least, first, second) = each((0, 30, 25), (30, 25, 30))
  quiet = Drawn { most: 0, arranged: 0, demand: 0, loss: 0, rains: [0, 0] }
  outlook = drawn_outlook(40, [quiet, Drawn { ..quiet, rains: [0, 1] }])
  var fitter = Fitter(outlook, PartLoads { least_liters: 5, step_liters: 10 })
  fitted = fitter.fitted([Wish { least: 5, most: 30 }, Wish { least, most: 30 }])
  expect fitted.orders == [first, second]
}

test "whatever is wished for, the orders fit, and come to what the real replays do" (
  level: Small,
  least_liters: Step,
  step_liters: Step,
  days: List<Drawn>,
) {
  outlook = drawn_outlook(level, days)
  var fitter = Fitter(outlook, PartLoads { least_liters, step_liters })
  least = each(0, least_liters, 40)
  fitted = fitter.fitted(days.map(day => Wish { least: min(least, day.most), most: day.most }))
  expect replayed(outlook, fitted.orders) == (fitted.lack, fitted.shortfall)
  expect fitted.loads == fitted.orders.sum(liters => Int(liters > 0) + Int(liters > 30))
  expect every i, day in days { fitted.orders[i] <= day.most }
}

test "orders that fit are kept, and grow until one more liter wouldn't" (
  level: Small,
  days: List<Drawn>,
) {
  outlook = drawn_outlook(level, days)
  var fitter = Fitter(outlook, PartLoads { least_liters: 1, step_liters: 1 })
  before = fitter.fitted(days.map(day => Wish { least: 0, most: day.most })).orders
  after = fitter.fitted(before.map(least => Wish { least, most: 60 * least.sign() })).orders
  expect replayed(outlook, after) is not none
  for i, liters in after {
    expect liters >= before[i]
    var more = copy after
    more[i] += 1
    if 0 < liters < 60 { expect replayed(outlook, more) is none }
  }
}
