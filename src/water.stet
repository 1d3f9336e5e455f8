// Follows the water in the tank from day to day, in whole liters.

// The limit is far above any cistern, and keeps a sum over any run of dates from overflowing.
pub type Liters = Int where 0 <= it <= 1_000_000_000

pub data Tank { capacity: Liters, level: Liters } where level <= capacity

// What a day brings to the tank, and what it would take if the water were there.
pub data Flows { rain: Liters, delivered: Size, demand: Liters, loss: Liters }

// What happened on one day. `unmet` is the part of the guests' demand that found the tank empty.
pub data Day {
  start: Liters,
  rain: Liters,
  delivered: Size,
  overflow: Int,
  lost: Liters,
  used: Liters,
  unmet: Liters,
  end: Liters,
}

// All of the day's water arrives before any leaves. That's the worst order for a delivery's room
// and for the evening's level, so a plan doesn't depend on the hour at which things happen.
pub fn pass_day(tank: Tank, flows: Flows) -> Day {
  claim follows(result, tank.capacity, flows) and result.start == tank.level

  offered = tank.level + flows.rain + flows.delivered
  held = min(offered, tank.capacity)
  lost = min(flows.loss, held)
  used = min(flows.demand, held - lost)
  Day {
    start: tank.level,
    rain: flows.rain,
    delivered: flows.delivered,
    overflow: offered - held,
    lost,
    used,
    unmet: flows.demand - used,
    end: held - lost - used,
  }
}

// Whether a day is a true account of these flows through a tank of this capacity.
pub spec fn follows(day: Day, capacity: Int, flows: Flows) -> Bool {
  day.rain == flows.rain
    and day.delivered == flows.delivered
    and day.start + day.rain + day.delivered == day.used + day.lost + day.overflow + day.end
    and day.overflow == max(day.start + day.rain + day.delivered - capacity, 0)
    and day.used + day.unmet == flows.demand
    and day.lost <= flows.loss
    and (day.used == 0 or day.lost == flows.loss)
    and day.end <= capacity
    and (day.end == 0 or (day.unmet == 0 and day.lost == flows.loss))
}

// Whether the first day starts at this level, and each later one where the day before it ended.
pub spec fn runs_from(days: [Day], level: Int) -> Bool {
  every i in 0..days.size {
    days[i].start == if i == 0 { level } else { days[i - 1].end }
  }
}

pub data Totals {
  start: Liters,
  rain: Int = 0,
  delivered: Int = 0,
  used: Int = 0,
  lost: Int = 0,
  overflow: Int = 0,
  remaining: Liters,
}

pub type Replay { pub readonly days: List<Day>, pub readonly totals: Totals }
  // The water adds up, to the liter.
  claim @totals.start + @totals.rain + @totals.delivered
    == @totals.used + @totals.lost + @totals.overflow + @totals.remaining
  // The totals are those of the days, so none of them is a figure that was chosen to balance.
  claim runs_from(@days, @totals.start)
  claim @totals.rain == @days.sum(day => day.rain)
  claim @totals.delivered == @days.sum(day => day.delivered)
  claim @totals.used == @days.sum(day => day.used)
  claim @totals.lost == @days.sum(day => day.lost)
  claim @totals.overflow == @days.sum(day => day.overflow)
  claim @totals.remaining
    == if @days.is_empty() { @totals.start } else { @days[@days.size - 1].end }

pub fn replay(tank: Tank, flows: [Flows]) -> Replay {
  claim result.totals.start == tank.level and result.days.size == flows.size
  claim every i in 0..flows.size { follows(result.days[i], tank.capacity, flows[i]) }

  var days = List<Day>(), totals = Totals { start: tank.level, remaining: tank.level }
  days.reserve(flows.size)
  for today in flows {
    day = pass_day(Tank { ..tank, level: totals.remaining }, today)
    totals.rain += day.rain
    totals.delivered += day.delivered
    totals.used += day.used
    totals.lost += day.lost
    totals.overflow += day.overflow
    totals.remaining = day.end
    days.push(day)
  }

  Replay { days, totals }
}
