import random
import ./drawn { Drawn, House, Small }
import ./water { Liters }

test "loads fit, low days are named, and no further load would cure one" (
  level: Small,
  load: Small,
  days: List<Drawn>,
) {
  house = House { level, load, days }
  chosen = plan(house.outlook())
  short = house.shortfalls(chosen.orders) else panic("a load doesn't fit")
  low = chosen.low_days(20)
  expect low == List.filled_by(days.size, i => i).filter(i => short[i] > 0)

  for i, day in days {
    if chosen.orders[i] == day.max_loads * load { continue }
    var more = copy chosen.orders
    more[i] += load
    if house.shortfalls(more) is some(after) { expect low.all(at => after[at] > 0) }
  }
}

fn expect_no_load_could_wait(house: House, orders: [Liters]) {
  short = house.shortfalls(orders) else panic("a load doesn't fit")
  for day, amount in orders {
    if amount == 0 { continue }
    part = amount % house.load
    for size in [part, house.load].filter(it => 0 < it <= amount) {
      for later in day + 1..=orders.size {  // A load that's put off past the end is canceled.
        var other = copy orders
        other[day] -= size
        if later < orders.size {
          if other[later].ceil_div(house.load) == house.days[later].max_loads { continue }
          if size == part and other[later] % house.load > 0 { continue }
          other[later] += size
        }

        if house.shortfalls(other) is some(after) {
          expect any i, liters in after { liters > short[i] }
        }
      }
    }
  }
}

test "no load could be put off or canceled without leaving some day shorter" (
  level: Small,
  load: Small,
  days: List<Drawn>,
) {
  house = House { level, load, days }
  expect_no_load_could_wait(house, plan(house.outlook()).orders)
}

test "guests lack no more than they would with no reserve, and still no load could wait" (
  seed: u64,
) {
  var rng = random.new(seed)
  for _ in 0..50 {
    house = drawn.stormy_house(edit rng)
    lacks = [house, House { ..house, reserve: 0 }].map(asked => {
      orders = plan(asked.outlook()).orders
      expect_no_load_could_wait(asked, orders)
      (lack, _) = asked.outcome(orders) else panic("a load doesn't fit")
      lack
    })

    expect lacks[0] <= lacks[1]
  }
}

// The search isn't exhaustive, so these seasons are fixed, and not drawn afresh for each run.
test "a plan that serves the guests stays, and any other becomes the least short that does" {
  rare: List<Int> = [
    25_604,  // Chasing the very least lack would leave the tank far shorter.
    31_544,  // Moving loads from the plan with no reserve doesn't reach the best.
  ]
  var tried = 0
  for seed in List.filled_by(10_000, i => i) + rare {
    var rng = random.new(seed)
    house = drawn.stormy_house(edit rng)
    outlook = house.outlook()
    allowed = plan(Outlook { ..outlook, reserve: 0 }).lack()
    chosen = plan(outlook)
    reserved = whole_search.least_short(outlook)
    if reserved.lack() <= allowed {
      expect chosen.orders == reserved.orders
      continue
    }

    tried += 1
    days = house.days
    for weeks in 0..64 {  // Each bit says whether one of the six weeks gets its load.
      orders =
        List.filled_by(days.size, i => Liters(40 * (days[i].max_loads & u8(weeks >> (i / 7)))))
      (lack, short) = house.outcome(orders) else continue
      expect lack > allowed or short >= chosen.shortfall(house.reserve)
    }
  }

  expect tried >= 30
}

// Every size of load, from the least to a whole one.
fn House.sizes(self) -> List<Int> {
  sold = @sold else return [@load]
  var all = List<Int>()
  for size in sold.least_liters..@load {
    if (size - sold.least_liters) % sold.step_liters == 0 { all.push(size) }
  }

  all + [Int(@load)]
}

// Every amount that could be ordered for that day.
fn House.amounts(self, day: Int) -> List<Int> {
  var all: List<Int> = [0]
  for whole in 0..@days[day].max_loads { all += @sizes().map(size => whole * @load + size) }
  all
}

fn expect_no_worse_for_part_loads(house: House, orders: [Liters]) {
  outcome = house.outcome(orders) else panic("a load doesn't fit")
  whole = plan(Outlook { ..house.outlook(), part_loads: none }).orders
  expect orders == whole or (house.outcome(whole) is some(other) and outcome < other)

  unreserved = plan(Outlook { ..house.outlook(), reserve: 0 }).orders
  expect house.outcome(unreserved) is some((lack, _)) and outcome.0 <= lack

  var fullest = List.filled(orders.size, Liters(0))
  for day in 0..orders.size {
    for amount in reverse house.amounts(day) {
      fullest[day] = amount
      if amount == 0 or house.shortfalls(fullest) is not none { break }
    }
  }

  if house.outcome(fullest) == (0, 0) { expect outcome == (0, 0) }
}

fn House.is_only_cut_for_room(self, orders: [Liters]) -> Bool {
  for day, amount in orders {
    if amount % @load == 0 { continue }
    var larger = copy orders
    larger[day] = @amounts(day).first_where(next => next > amount) else panic("a whole one is next")
    if @shortfalls(larger) is not none { return false }
  }

  true
}

fn expect_rules_for_part_loads(house: House) {
  orders = plan(house.outlook()).orders
  expect_no_worse_for_part_loads(house, orders)
  for day, amount in orders { expect house.amounts(day).has(amount) }
  expect house.is_only_cut_for_room(orders)
  expect_no_load_could_wait(house, orders)
}

type Load = Small where it > 0

test "part loads keep to their rules on any days" (
  level: Small,
  reserve: Small,
  load: Load,
  least: Load,
  step: Load,
  days: List<Drawn>,
) {
  sold = PartLoads { least_liters: min(least, load), step_liters: min(step, load) }
  expect_rules_for_part_loads(House { level, reserve, load, sold, days })
}

test "part loads keep to their rules in stormy weeks" (seed: u64) {
  for i in 0..5 {
    expect_rules_for_part_loads(drawn.stormy_house_with_part_loads(seed +% u64(i)))
  }
}

// Tries every order from that day on. Returns the least shortfall and then the fewest loads, among
// the schedules in which guests lack no more than is allowed.
fn House.best(self, edit orders: List<Liters>, from: Int, allowed: Int) -> (Int, Int)? {
  (lack, shortfall) = try @outcome(orders)
  var found = List<(Int, Int)>()
  if lack <= allowed and @is_only_cut_for_room(orders) {
    found.push((shortfall, orders.sum(amount => amount.ceil_div(@load))))
  }

  for day in from..orders.size {
    for amount in @amounts(day)[1..] {
      orders[day] = amount
      if @best(edit orders, day + 1, allowed) is some(best) { found.push(best) }
    }

    orders[day] = 0
  }

  found.min()
}

// The search isn't exhaustive, so these seasons are fixed, and not drawn afresh for each run.
test "with part loads, a short season gets the least shortfall, and then the fewest loads" {
  var tried = 0
  for seed in 0..150 {
    var house = drawn.stormy_house_with_part_loads(u64(seed))
    edit sold = house.sold else panic("it has part loads")
    sold.step_liters = 7 + seed % 9  // Finer steps would make too many schedules to try.
    chosen = plan(house.outlook())
    whole = plan(Outlook { ..house.outlook(), part_loads: none })
    allowed = min(whole.lack(), plan(Outlook { ..house.outlook(), reserve: 0 }).lack())
    var orders = List.filled(house.days.size, Liters(0))
    (shortfall, loads) = house.best(edit orders, 0, allowed) else panic("the plan is one")
    expect chosen.shortfall(house.reserve) == shortfall
    if chosen.orders == whole.orders { continue }

    tried += 1
    expect chosen.orders.sum(amount => amount.ceil_div(house.load)) == loads
  }

  expect tried >= 75
}
