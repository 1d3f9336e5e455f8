import random
import ./moves { Move }
import ./water { Flows, Liters, Tank }

type Small = Int where 0 <= it <= 40
type Loads = u8 where it <= 4
data Drawn { max_loads: Loads, arranged: Small, demand: Small, loss: Small, rains: [Small; 2] }

// Returns each day's shortfall over both years, or none if a load doesn't fit. With a reserve of 0,
// that's what the guests lack.
fn model(level: Int, days: [Drawn], orders: [Liters], reserve: Int = 20) -> List<Int>? {
  var short = List.filled(days.size, 0)
  for year in 0..2 {
    var liters = level
    for i, day in days {
      liters += day.rains[year] + day.arranged + orders[i]
      if liters > 100 and orders[i] > 0 { return none }
      liters = max(min(liters, 100) - day.loss, 0) - day.demand
      short[i] += max(reserve - liters, 0)
      liters = max(liters, 0)
    }
  }

  short
}

fn drawn_outlook(level: Small, load: Small, days: [Drawn], reserve: Small = 20) -> Outlook {
  years = [0, 1].map(year => {
    days.map(day => {
      Flows { rain: day.rains[year], delivered: day.arranged, demand: day.demand, loss: day.loss }
    })
  })

  max_loads = days.map(day => u8(day.max_loads))
  Outlook { tank: Tank { capacity: 100, level }, reserve, load, max_loads, years }
}

test "loads fit, low days are named, and no further load would cure one" (
  level: Small,
  load: Small,
  days: List<Drawn>,
) {
  chosen = plan(drawn_outlook(level, load, days))
  short = model(level, days, chosen.orders) else panic("a load doesn't fit")
  low = chosen.low_days(20)
  expect low == List.filled_by(days.size, i => i).filter(i => short[i] > 0)

  for i, day in days {
    if chosen.orders[i] == day.max_loads * load { continue }
    var more = copy chosen.orders
    more[i] += load
    if model(level, days, more) is some(after) { expect low.all(at => after[at] > 0) }
  }
}

fn expect_no_load_could_wait(level: Int, load: Int, days: [Drawn], orders: [Liters], reserve: Int) {
  short = model(level, days, orders, reserve) else panic("a load doesn't fit")
  for day, amount in orders {
    if amount == 0 { continue }
    for later in day + 1..=days.size {  // A load that's put off past the end is canceled.
      var other = copy orders
      other[day] -= load
      if later < days.size {
        if other[later] == days[later].max_loads * load { continue }
        other[later] += load
      }

      if model(level, days, other, reserve) is some(after) {
        expect any i, liters in after { liters > short[i] }
      }
    }
  }
}

test "no load could be put off or canceled without leaving some day shorter" (
  level: Small,
  load: Small,
  days: List<Drawn>,
) {
  expect_no_load_could_wait(level, load, days, plan(drawn_outlook(level, load, days)).orders, 20)
}

// Six weeks with a weekly tanker and a few storms. Here, far more often than in days that are drawn
// one by one, a load that helps the reserve can take the room of one that the guests need.
fn stormy_weeks(edit rng: random.Rng) -> List<Drawn> {
  var days = List<Drawn>()
  for _ in 0..6 {
    demand = 2 + rng.below(5)
    for weekday in 0..7 {
      var rains: [Small; 2] = [0, 0]
      for edit rain in rains {
        if rng.below(20) == 0 { rain = 25 + rng.below(16) }
      }

      max_loads: Loads = if weekday == 1 { 1 } else { 0 }
      days.push(Drawn { max_loads, arranged: 0, demand, loss: rng.below(2), rains })
    }
  }

  days
}

test "guests lack no more than they would with no reserve, and still no load could wait" (
  seed: u64,
) {
  var rng = random.new(seed)
  for _ in 0..50 {
    level = rng.below(41)
    reserve = 1 + rng.below(40)
    days = stormy_weeks(edit rng)
    lacks = [reserve, 0].map(asked => {
      orders = plan(drawn_outlook(level, 40, days, asked)).orders
      expect_no_load_could_wait(level, 40, days, orders, asked)
      (model(level, days, orders, reserve: 0) else panic("a load doesn't fit")).sum()
    })

    expect lacks[0] <= lacks[1]
  }
}

// The search isn't exhaustive, so these seasons are fixed, and not drawn afresh for each run.
test "a plan that serves the guests stays, and any other becomes the least short that does" {
  rare: List<Int> = [
    25_604,  // Chasing the very least lack would leave the tank far shorter.
    31_544,  // Moving loads from the plan with no reserve doesn't reach the best.
  ]
  var tried = 0
  for seed in List.filled_by(10_000, i => i) + rare {
    var rng = random.new(seed)
    level = rng.below(41)
    reserve = 1 + rng.below(40)
    days = stormy_weeks(edit rng)
    outlook = drawn_outlook(level, 40, days, reserve)
    allowed = plan(Outlook { ..outlook, reserve: 0 }).lack()
    chosen = plan(outlook)
    reserved = whole_search.least_short(outlook)
    if reserved.lack() <= allowed {
      expect chosen.orders == reserved.orders
      continue
    }

    tried += 1
    for weeks in 0..64 {  // Each bit says whether one of the six weeks gets its load.
      orders =
        List.filled_by(days.size, i => Liters(40 * (days[i].max_loads & u8(weeks >> (i / 7)))))
      lack = model(level, days, orders, reserve: 0) else continue
      short = model(level, days, orders, reserve) else continue
      expect lack.sum() > allowed or short.sum() >= chosen.shortfall(reserve)
    }
  }

  expect tried >= 30
}

// A drawn house whose tanker sells part loads.
data House { level: Small, reserve: Small, load: Small, sold: PartLoads, days: List<Drawn> }

fn House.outlook(self) -> Outlook {
  Outlook { ..drawn_outlook(@level, @load, @days, @reserve), part_loads: @sold }
}

// Every size of load, from the least to a whole one.
fn House.sizes(self) -> List<Int> {
  var all = List<Int>()
  for size in @sold.least_liters..@load {
    if (size - @sold.least_liters) % @sold.step_liters == 0 { all.push(size) }
  }

  all + [Int(@load)]
}

// Every amount that could be ordered for that day.
fn House.amounts(self, day: Int) -> List<Int> {
  var all: List<Int> = [0]
  for whole in 0..@days[day].max_loads { all += @sizes().map(size => whole * @load + size) }
  all
}

fn House.shortfalls(self, orders: [Liters]) -> List<Int>? { model(@level, @days, orders, @reserve) }

// The lack and the shortfall in all, or none if an order doesn't fit.
fn House.outcome(self, orders: [Liters]) -> (Int, Int)? {
  lacks = try model(@level, @days, orders, 0)
  (lacks.sum(), (try @shortfalls(orders)).sum())
}

fn expect_no_worse_for_part_loads(house: House, orders: [Liters]) {
  outcome = house.outcome(orders) else panic("a load doesn't fit")
  whole = plan(Outlook { ..house.outlook(), part_loads: none }).orders
  expect orders == whole or (house.outcome(whole) is some(other) and outcome < other)

  unreserved = plan(Outlook { ..house.outlook(), reserve: 0 }).orders
  expect house.outcome(unreserved) is some((lack, _)) and outcome.0 <= lack

  var fullest = List.filled(orders.size, Liters(0))
  for day in 0..orders.size {
    for amount in reverse house.amounts(day) {
      fullest[day] = amount
      if amount == 0 or house.shortfalls(fullest) is not none { break }
    }
  }

  if house.outcome(fullest) == (0, 0) { expect outcome == (0, 0) }
}

fn House.is_only_cut_for_room(self, orders: [Liters]) -> Bool {
  for day, amount in orders {
    if amount % @load == 0 { continue }
    var larger = copy orders
    larger[day] = @amounts(day).first_where(next => next > amount) else panic("a whole one is next")
    if @shortfalls(larger) is not none { return false }
  }

  true
}

fn expect_no_load_could_grow_or_wait(house: House, orders: [Liters]) {
  expect house.is_only_cut_for_room(orders)
  short = house.shortfalls(orders) else panic("a load doesn't fit")
  for day, amount in orders {
    expect house.amounts(day).has(amount)
    part = amount % house.load
    for size in [part, house.load].filter(it => 0 < it <= amount) {
      for later in day + 1..=orders.size {  // A load that's put off past the end is canceled.
        var other = copy orders
        other[day] -= size
        if later < orders.size {
          if other[later].ceil_div(house.load) == house.days[later].max_loads { continue }
          if size == part and other[later] % house.load > 0 { continue }
          other[later] += size
        }

        if house.shortfalls(other) is some(after) {
          expect any i, liters in after { liters > short[i] }
        }
      }
    }
  }
}

fn expect_rules_for_part_loads(house: House) {
  orders = plan(house.outlook()).orders
  expect_no_worse_for_part_loads(house, orders)
  expect_no_load_could_grow_or_wait(house, orders)
}

type Load = Small where it > 0

test "part loads keep to their rules on any days" (
  level: Small,
  reserve: Small,
  load: Load,
  least: Load,
  step: Load,
  days: List<Drawn>,
) {
  sold = PartLoads { least_liters: min(least, load), step_liters: min(step, load) }
  expect_rules_for_part_loads(House { level, reserve, load, sold, days })
}

fn stormy_house(seed: u64) -> House {
  var rng = random.new(seed)
  sold = PartLoads { least_liters: 5 + rng.below(25), step_liters: 1 + rng.below(15) }
  House {
    level: rng.below(41),
    reserve: rng.below(41),
    load: 40,
    sold,
    days: stormy_weeks(edit rng),
  }
}

test "part loads keep to their rules in stormy weeks" (seed: u64) {
  for i in 0..5 { expect_rules_for_part_loads(stormy_house(seed +% u64(i))) }
}

// Tries every order from that day on. Returns the least shortfall and then the fewest loads, among
// the schedules in which guests lack no more than is allowed.
fn House.best(self, edit orders: List<Liters>, from: Int, allowed: Int) -> (Int, Int)? {
  (lack, shortfall) = try @outcome(orders)
  var found = List<(Int, Int)>()
  if lack <= allowed and @is_only_cut_for_room(orders) {
    found.push((shortfall, orders.sum(amount => amount.ceil_div(@load))))
  }

  for day in from..orders.size {
    for amount in @amounts(day)[1..] {
      orders[day] = amount
      if @best(edit orders, day + 1, allowed) is some(best) { found.push(best) }
    }

    orders[day] = 0
  }

  found.min()
}

// The search isn't exhaustive, so these seasons are fixed, and not drawn afresh for each run.
test "with part loads, a short season gets the least shortfall, and then the fewest loads" {
  var tried = 0
  for seed in 0..150 {
    var house = stormy_house(u64(seed))
    house.sold.step_liters = 7 + seed % 9  // Finer steps would make too many schedules to try.
    chosen = plan(house.outlook())
    whole = plan(Outlook { ..house.outlook(), part_loads: none })
    allowed = min(whole.lack(), plan(Outlook { ..house.outlook(), reserve: 0 }).lack())
    var orders = List.filled(house.days.size, Liters(0))
    (shortfall, loads) = house.best(edit orders, 0, allowed) else panic("the plan is one")
    expect chosen.shortfall(house.reserve) == shortfall
    if chosen.orders == whole.orders { continue }

    tried += 1
    expect chosen.orders.sum(amount => amount.ceil_div(house.load)) == loads
  }

  expect tried >= 75
}

test "a move's preview agrees with replaying all of it" (seed: u64) {
  house = stormy_house(seed)
  outlook = house.outlook()
  start = whole_search.with_early_loads(outlook)
  orders = start.orders
  short = house.shortfalls(orders) else panic("a load doesn't fit")
  days: List<Int?> = [none, 1, 8, 15, 22, 29, 36]
  for from in days {
    for to in days {
      var other = copy orders
      if from is some(day) {
        if other[day] < 15 { continue }
        other[day] -= 15
      }

      if to is some(day) { other[day] += 15 }

      effect = Move { size: 15, from, to }.preview(start, outlook)
      expect effect.map(it => (start.lack() + it.lack, short.sum() + it.shortfall))
        == house.outcome(other)
      after = house.shortfalls(other) else continue
      expect effect?.first_shorter
        == List.filled_by(short.size, i => i).find_where(i => after[i] > short[i])
    }
  }
}
