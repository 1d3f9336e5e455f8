// Works out the figures that the report gives for a plan. Each is proved, and none is worded here.
import ./forecast { Forecast }
import ./plans { Plan }
import ./price { Euros, Price }
import ./water { Liters }

// What the figures rely on: the plan is sound for this forecast, each of its days has a date, and
// every year has the same arranged deliveries.
pub spec fn is_plan_for(coming: Forecast, plan: Plan) -> Bool {
  years = coming.outlook.years
  plans.is_sound(plan, coming.outlook)
    and coming.dates.size == plan.orders.size
    and every year in years {
      every i, day in year { day.delivered == years[0][i].delivered }
    }
}

pub data Order { loads: Int, liters: Liters, room: Int, part: Int }

pub fn order_on(coming: Forecast, plan: Plan, day: Int) -> Order? {
  proved require is_plan_for(coming, plan)
  claim (result?.loads else 0) == loads_in(plan.orders[day], coming.outlook.load)
  claim (result?.part else 0) == part_in(plan.orders[day], coming.outlook.load)

  // The loads that are shown make up the day's liters, and the tanker can bring them.
  claim liters_in(result?.loads else 0, result?.part else 0, coming.outlook.load)
    == plan.orders[day]
  claim if result is some(order) {
    0 < order.loads <= coming.outlook.max_loads[day]
      and if order.part > 0 {
        coming.outlook.part_loads is some(sold) and sold.sells(order.part, coming.outlook.load)
      }
  }

  // The owner is told to order just the water that was replayed, and the room shown holds it along
  // with that day's arranged deliveries.
  claim if result is some(order) {
    every year, replay in plan.replays {
      coming.outlook.years[year][day].delivered + order.liters
        == replay.days[day].delivered
        <= order.room
    }
  }

  // The room shown is the most that fits.
  claim if result is some(order) {
    fits_every_year(coming, plan, day, order.room)
      and not fits_every_year(coming, plan, day, order.room + 1)
  }

  amount = plan.orders[day]
  if amount == 0 { return none }
  Order {
    loads: amount.ceil_div(coming.outlook.load),
    liters: amount,
    room: least_room(coming, plan, day),
    part: coming.outlook.part_load_in(amount),
  }
}

// How many loads an order comes in, counting a part load as one.
spec fn loads_in(amount: Int, load: Int) -> Int {
  if load == 0 { 0 } else { amount / load + Int(part_in(amount, load) > 0) }
}

spec fn part_in(amount: Int, load: Int) -> Int {
  if load == 0 { 0 } else { amount % load }
}

// This goes from the loads back to the liters, so it can't share a slip in splitting an order.
spec fn liters_in(count: Int, part: Int, load: Int) -> Int {
  if part == 0 { count * load } else { (count - 1) * load + part }
}

// The room that's left for deliveries after that day's rain, in the year that has the least.
pub fn least_room(coming: Forecast, plan: Plan, day: Int) -> Int {
  // An amount is within the room just when it would spill in no year.
  claim result >= 0 and every amount: Int {
    if amount > 0 {
      (amount <= result) == fits_every_year(coming, plan, day, amount)
    }
  }

  fullest = plan.replays.map(replay => replay.days[day].start + replay.days[day].rain).max()
    else panic("a forecast has a year")
  max(coming.outlook.tank.capacity - fullest, 0)
}

pub spec fn fits_every_year(coming: Forecast, plan: Plan, day: Int, amount: Int) -> Bool {
  every replay in plan.replays {
    replay.days.get(day) is some(it) and it.start + it.rain + amount <= coming.outlook.tank.capacity
  }
}

pub data Bill { loads: Int = 0, liters: Int = 0, cost: Euros = 0 }

pub fn bill(coming: Forecast, plan: Plan, prices: Price) -> Bill {
  proved require is_plan_for(coming, plan)
  claim result.loads == plan.orders.sum(amount => loads_in(amount, coming.outlook.load))
  claim result.liters == plan.orders.sum()
  claim result.cost.units
    == plan.orders.sum(amount => cents_for(amount, coming.outlook.load, prices))

  var all = Bill {}
  for amount in plan.orders {
    all.loads += amount.ceil_div(coming.outlook.load)
    all.liters += amount
    all.cost += cost_of(amount, coming.outlook.load, prices)
  }

  all
}

// What one day's order costs, if a whole load is `load`.
pub fn cost_of(amount: Liters, load: Liters, prices: Price) -> Euros {
  claim result.units == cents_for(amount, load, prices)

  whole = prices.of_load(load) * (amount / load)
  if amount % load > 0 { whole + prices.of_load(amount % load) } else { whole }
}

spec fn cents_for(amount: Int, load: Int, prices: Price) -> Int {
  (count, part) = (loads_in(amount, load), part_in(amount, load))
  whole = prices.cents_for(load)
  if part == 0 { count * whole } else { (count - 1) * whole + prices.cents_for(part) }
}

// The least water and the most that guests lack, and the positions of the replays that are low.
pub data Worst { lowest: Int, unmet: Int, low_replays: List<Int> }

pub fn worst_of(plan: Plan, day: Int, reserve: Liters) -> Worst {
  require every replay in plan.replays { 0 <= day < replay.days.size }

  // No year is worse than the owner is told, and some year is that bad.
  claim every replay in plan.replays {
    replay.days[day].end >= result.lowest and replay.days[day].unmet <= result.unmet
  }

  claim any replay in plan.replays { replay.days[day].end == result.lowest }
  claim any replay in plan.replays { replay.days[day].unmet == result.unmet }
  claim every i, replay in plan.replays {
    result.low_replays.has(i) == (replay.days[day].end < reserve or replay.days[day].unmet > 0)
  }

  days = plan.replays.map(replay => replay.days[day])
  Worst {
    lowest: days.map(it => it.end).min() else panic("a forecast has a year"),
    unmet: days.map(it => it.unmet).max() else panic("a forecast has a year"),
    low_replays: List.filled_by(days.size, i => i).filter(i => plans.is_low(days[i], reserve)),
  }
}
