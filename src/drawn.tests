// Generated houses for the tests of scheduling, and a slow model that shares no code with it.
import random
import ./outlook { Outlook }
import ./part_loads { PartLoads }
import ./water { Flows, Liters, Tank }

pub type Small = Int where 0 <= it <= 40
pub type Loads = u8 where it <= 4
pub data Drawn { max_loads: Loads, arranged: Small, demand: Small, loss: Small, rains: [Small; 2] }

// It has a tank of 100 liters, and two years of rain.
pub data House {
  level: Small,
  reserve: Small = 20,
  load: Small,
  sold: PartLoads? = none,
  days: List<Drawn>,
}

pub fn House.outlook(self) -> Outlook {
  years = [0, 1].map(year => {
    @days.map(day => {
      Flows { rain: day.rains[year], delivered: day.arranged, demand: day.demand, loss: day.loss }
    })
  })

  tank = Tank { capacity: 100, level: @level }
  max_loads = @days.map(day => u8(day.max_loads))
  Outlook { tank, reserve: @reserve, load: @load, part_loads: @sold, max_loads, years }
}

// Each day's shortfall over both years, or none if an order doesn't fit.
pub fn House.shortfalls(self, orders: [Liters]) -> List<Int>? { @model(orders, @reserve) }

// The lack and the shortfall in all, or none if an order doesn't fit.
pub fn House.outcome(self, orders: [Liters]) -> (Int, Int)? {
  lacks = try @model(orders, reserve: 0)
  (lacks.sum(), (try @shortfalls(orders)).sum())
}

// With a reserve of 0, a day's shortfall is what the guests lack.
fn House.model(self, orders: [Liters], reserve: Int) -> List<Int>? {
  var short = List.filled(@days.size, 0)
  for year in 0..2 {
    var liters: Int = @level
    for i, day in @days {
      liters += day.rains[year] + day.arranged + orders[i]
      if liters > 100 and orders[i] > 0 { return none }
      liters = max(min(liters, 100) - day.loss, 0) - day.demand
      short[i] += max(reserve - liters, 0)
      liters = max(liters, 0)
    }
  }

  short
}

// Six weeks with a weekly tanker and a few storms. Here, far more often than in days that are drawn
// one by one, a load that helps the reserve can take the room of one that the guests need.
fn stormy_weeks(edit rng: random.Rng) -> List<Drawn> {
  var days = List<Drawn>()
  for _ in 0..6 {
    demand = 2 + rng.below(5)
    for weekday in 0..7 {
      var rains: [Small; 2] = [0, 0]
      for edit rain in rains {
        if rng.below(20) == 0 { rain = 25 + rng.below(16) }
      }

      max_loads: Loads = if weekday == 1 { 1 } else { 0 }
      days.push(Drawn { max_loads, arranged: 0, demand, loss: rng.below(2), rains })
    }
  }

  days
}

// Stormy weeks, with whole loads and a reserve.
pub fn stormy_house(edit rng: random.Rng) -> House {
  House { level: rng.below(41), reserve: 1 + rng.below(40), load: 40, days: stormy_weeks(edit rng) }
}

pub fn stormy_house_with_part_loads(seed: u64) -> House {
  var rng = random.new(seed)
  sold = PartLoads { least_liters: 5 + rng.below(25), step_liters: 1 + rng.below(15) }
  House {
    level: rng.below(41),
    reserve: rng.below(41),
    load: 40,
    sold,
    days: stormy_weeks(edit rng),
  }
}
