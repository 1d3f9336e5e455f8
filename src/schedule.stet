// Chooses the days for deliveries. A day here is a position in the plan, counted from 0.
import ./water { Day, Flows, Liters, Replay, Tank }

pub data Outlook {
  tank: Tank,
  reserve: Liters,
  load: Liters,
  max_loads: List<u8>,       // for each day, how many loads the tanker could bring
  years: List<List<Flows>>,  // for each replayed year, each day's flows before any are proposed
} where every year in years { year.size == max_loads.size }

// How many loads to order for each day, and how each year goes with them.
pub data Plan { loads: List<u8>, replays: List<Replay> }

// Looks for the least shortfall, among plans in which guests lack no more than they would with no
// reserve.
pub fn plan(outlook: Outlook) -> Plan {
  claim is_sound(result, outlook)

  // Every liter that the owner pays for is replayed, and none spills on the day of an order.
  claim every year, replay in result.replays {
    every i, day in replay.days {
      day.delivered - outlook.years[year][i].delivered == result.loads[i] * outlook.load
        and (result.loads[i] == 0 or day.overflow == 0)
    }
  }

  // These two give `reserve_costs_guests_nothing`.
  claim unmet_in_all(result) <= unmet_in_all(least_short(Outlook { ..outlook, reserve: 0 }))
  claim if outlook.reserve == 0 { unmet_in_all(result) == unmet_in_all(least_short(outlook)) }

  reserved = least_short(outlook)
  if outlook.reserve == 0 or reserved.lack() == 0 { return reserved }
  unreserved = least_short(Outlook { ..outlook, reserve: 0 })
  allowed = unreserved.lack()
  if reserved.lack() <= allowed { return reserved }

  // Either can be the nearer to the best plan, but only the first is sure to serve the guests.
  first = rearranged(outlook, unreserved, allowed)
  second = rearranged(outlook, reserved, allowed)
  if second.rank(outlook.reserve, allowed) < first.rank(outlook.reserve, allowed) {
    second
  } else {
    first
  }
}

// The reserve is there to protect the guests, so asking for one never costs them water.
pub proof fn reserve_costs_guests_nothing(outlook: Outlook) {
  claim if plan(outlook) returns reserved {
    if plan(Outlook { ..outlook, reserve: 0 }) returns unreserved {
      unmet_in_all(reserved) <= unmet_in_all(unreserved)
    }
  }
}

// Orders loads as late as it can, unless ordering ahead would leave the tank less short. A liter
// that guests lack counts no more here than a liter below the reserve.
fn least_short(outlook: Outlook) -> Plan {
  claim is_sound(result, outlook)

  late = topped_up(outlook, without_loads(outlook))
  if late.shortfall(outlook.reserve) == 0 { return settled(outlook, late) }
  early = topped_up(outlook, stocked_up(outlook))
  is_early_better = early.shortfall(outlook.reserve) < late.shortfall(outlook.reserve)
  settled(outlook, if is_early_better { early } else { late })
}

// Moves loads earlier or later, one at a time, for as long as that gives the plan a better rank.
fn rearranged(outlook: Outlook, take start: Plan, allowed: Int) -> Plan {
  proved require is_sound(start, outlook)
  claim is_sound(result, outlook) and unmet_in_all(result) <= max(unmet_in_all(old start), allowed)

  var best = start
  loop {
    var trial = copy best
    for day in reverse 0..outlook.max_loads.size {
      while trial.loads[day] > 0 {
        trial = trial.with_moved_load(outlook, day, allowed) else break
      }
    }

    trial = settled(outlook, trial)
    if trial.rank(outlook.reserve, allowed) >= best.rank(outlook.reserve, allowed) { return best }
    best = trial
  }
}

// Moves one of that day's loads to the nearby day that ranks best. Returns none if it's best where
// it is.
fn Plan.with_moved_load(self, outlook: Outlook, day: Int, allowed: Int) -> Plan? {
  proved require is_sound(self, outlook)
  claim if result is some(changed) { is_sound(changed, outlook) }

  fewer = @changed(outlook, day, @loads[day] - 1) else panic("less water still fits")
  var best: Plan? = none, best_rank = @rank(outlook.reserve, allowed)
  (first, last) = reach(@loads, day)
  for other in first..=last {
    if other == day or fewer.loads[other] == outlook.max_loads[other] { continue }
    moved = fewer.changed(outlook, other, fewer.loads[other] + 1) else continue
    rank = moved.rank(outlook.reserve, allowed)
    if rank < best_rank {
      best_rank = rank
      best = moved
    }
  }

  best
}

// The first and last days to which a load may move: those of the second order before it and the
// second after. A longer move seldom helps, and trying them all would make a long plan slow.
fn reach(loads: [u8], day: Int) -> (Int, Int) {
  orders = List.filled_by(loads.size, i => i).filter(i => loads[i] > 0)
  at = orders.count(order => order < day)
  (orders.get(at - 2) else 0, orders.get(at + 2) else loads.size - 1)
}

// Tops up and puts off until nothing changes, since a load that's added or moved can make another
// one useful, or needless.
fn settled(outlook: Outlook, take start: Plan) -> Plan {
  proved require is_sound(start, outlook)
  claim is_sound(result, outlook)

  var best = start
  loop {
    before = copy best.loads
    best = put_off(outlook, topped_up(outlook, best))
    if best.loads == before { return best }
  }
}

// Adds each load that's needed on the last day that's in time and has room, to give rain its
// chance.
fn topped_up(outlook: Outlook, take start: Plan) -> Plan {
  proved require is_sound(start, outlook)
  claim is_sound(result, outlook)

  var best = start
  var chances = List<Size>()  // The day of each load that could still be ordered, latest last.
  for today, max_loads in outlook.max_loads {
    invariant is_sound(best, outlook)

    chances.grow_by(max_loads - best.loads[today], today)
    while best.is_low(today, outlook.reserve) {
      day = chances.last() else break
      if best.changed(outlook, day, best.loads[day] + 1) is some(trial) {
        // Rain may fill the tank between that day and this. Keep the chance for a later need.
        if not trial.improves_on(best, today, outlook.reserve) { break }
        best = trial
      }

      // A load that doesn't fit now never will, since more loads only raise the water.
      _ = chances.pop()
    }
  }

  best
}

// Makes each load as late as it can be without leaving any day shorter.
fn put_off(outlook: Outlook, take start: Plan) -> Plan {
  proved require is_sound(start, outlook)
  claim is_sound(result, outlook)

  var best = start
  for day in reverse 0..outlook.max_loads.size {
    while best.loads[day] > 0 { best = best.with_later_load(outlook, day) else break }
  }

  best
}

// Moves one of that day's loads later, or cancels it if no day needs it. Returns none if it has to
// stay.
fn Plan.with_later_load(self, outlook: Outlook, day: Int) -> Plan? {
  proved require is_sound(self, outlook)
  claim if result is some(changed) { is_sound(changed, outlook) }

  fewer = @changed(outlook, day, @loads[day] - 1) else panic("less water still fits")
  days = List.filled_by(@loads.size, i => i)
  needed_on = days.first_where(i => @improves_on(fewer, i, outlook.reserve)) else return fewer
  for later in reverse day + 1..needed_on + 1 {
    if fewer.loads[later] == outlook.max_loads[later] { continue }
    if fewer.changed(outlook, later, fewer.loads[later] + 1) is some(moved) { return moved }
  }

  none
}

// Orders every load that fits, and then cancels those that aren't needed. This gets a dry year's
// water in before a wet year's storms take up the room.
fn stocked_up(outlook: Outlook) -> Plan {
  claim is_sound(result, outlook)

  var best = without_loads(outlook)
  for day in 0..outlook.max_loads.size {
    while best.loads[day] < outlook.max_loads[day] {
      best = best.changed(outlook, day, best.loads[day] + 1) else break
    }
  }

  least = best.shortfall(outlook.reserve)
  for day in 0..outlook.max_loads.size {
    while best.loads[day] > 0 {
      trial = best.changed(outlook, day, best.loads[day] - 1) else panic("less water still fits")
      if trial.shortfall(outlook.reserve) > least { break }
      best = trial
    }
  }

  best
}

fn without_loads(outlook: Outlook) -> Plan {
  claim is_sound(result, outlook)

  with_loads(outlook, List.filled(outlook.max_loads.size, u8(0)))
}

// Returns the plan with this many loads on that day, or none if the tanker can't bring them or any
// of the plan's deliveries would no longer fit. The searches change a plan only through this.
fn Plan.changed(self, outlook: Outlook, day: Int, count: u8) -> Plan? {
  proved require keeps_to_tanker_days(@loads, outlook.max_loads)
  claim if result is some(changed) { is_sound(changed, outlook) }

  if count > outlook.max_loads[day] { return none }

  // Most loads that don't fit fail on their own day, and it takes no replay to see that.
  added = (Int(count) - @loads[day]) * outlook.load
  if added > 0 and added > @room_left(day, outlook.tank.capacity) { return none }

  var loads = copy @loads
  loads[day] = count
  trial = with_loads(outlook, loads)
  if trial.fits(outlook.tank.capacity) { trial } else { none }
}

pub spec fn is_sound(plan: Plan, outlook: Outlook) -> Bool {
  is_replay_of(plan, outlook)
    and keeps_to_tanker_days(plan.loads, outlook.max_loads)
    and has_room(plan, outlook.tank.capacity)
}

// Whether the plan replays every year in full, from the outlook's tank, with just its own loads.
pub spec fn is_replay_of(plan: Plan, outlook: Outlook) -> Bool {
  plan.loads.size == outlook.max_loads.size
    and plan.replays.size == outlook.years.size
    and every year, replay in plan.replays {
      is_year_of(replay, outlook.tank, outlook.years[year], plan.loads, outlook.load)
    }
}

// This works out the liters itself. If it called `plus_loads`, a slip there would be in both the
// code and its spec.
spec fn is_year_of(replay: Replay, tank: Tank, year: [Flows], loads: [u8], load: Liters) -> Bool {
  replay.totals.start == tank.level
    and replay.days.size == year.size == loads.size
    and every i, day in replay.days {
      day.delivered == year[i].delivered + loads[i] * load
        and water.follows(day, tank.capacity, Flows { ..year[i], delivered: day.delivered })
    }
}

pub spec fn keeps_to_tanker_days(loads: [u8], max_loads: [u8]) -> Bool {
  loads.size == max_loads.size and every i, count in loads { count <= max_loads[i] }
}

// Whether, in every year, the tank can hold each proposed delivery on top of that day's rain.
pub spec fn has_room(plan: Plan, capacity: Int) -> Bool {
  every replay in plan.replays {
    replay.days.size == plan.loads.size and every i, day in replay.days {
      if plan.loads[i] > 0 { day.start + day.rain + day.delivered <= capacity }
    }
  }
}

// The liters that guests go without, over every day of every year.
pub spec fn unmet_in_all(plan: Plan) -> Int {
  plan.replays.sum(replay => replay.days.sum(day => day.unmet))
}

fn plus_loads(flows: Flows, count: u8, load: Liters) -> Flows {
  Flows { ..flows, delivered: flows.delivered + Int(count) * load }
}

fn with_loads(outlook: Outlook, take loads: List<u8>) -> Plan {
  require loads.size == outlook.max_loads.size
  claim is_replay_of(result, outlook) and result.loads == old loads

  var replays = List<Replay>()
  for year in outlook.years {
    flows = List.filled_by(year.size, i => plus_loads(year[i], loads[i], outlook.load))
    replays.push(water.replay(outlook.tank, flows))
  }

  Plan { loads, replays }
}

fn Plan.fits(self, capacity: Liters) -> Bool {
  require every replay in @replays { replay.days.size == @loads.size }
  claim result == has_room(self, capacity)

  for replay in @replays {
    for i, day in replay.days {
      if @loads[i] > 0 and day.start + day.rain + day.delivered > capacity { return false }
    }
  }

  true
}

// How much more the tank could take on that day, in the year when it's fullest.
fn Plan.room_left(self, day: Int, capacity: Liters) -> Int {
  fullest = @replays.map(replay => replay.days[day]).map(it => it.start + it.rain + it.delivered)
  capacity - (fullest.max() else 0)
}

// How much more water would have met the day's demand and left the reserve.
fn shortfall(day: Day, reserve: Liters) -> Int { max(reserve - day.end, 0) + day.unmet }

fn Plan.shortfall(self, reserve: Liters) -> Int {
  @replays.sum(replay => replay.days.sum(day => shortfall(day, reserve)))
}

// What the guests go without, over all days and years.
fn Plan.lack(self) -> Int {
  claim result == unmet_in_all(self)

  @replays.sum(replay => replay.days.sum(day => day.unmet))
}

// Lower is better. What guests lack beyond `allowed` counts before any shortfall.
fn Plan.rank(self, reserve: Liters, allowed: Int) -> (Int, Int) {
  (max(@lack(), allowed), @shortfall(reserve))
}

fn Plan.improves_on(self, other: Plan, day: Int, reserve: Liters) -> Bool {
  any year, replay in @replays {
    shortfall(replay.days[day], reserve) < shortfall(other.replays[year].days[day], reserve)
  }
}

// With a reserve of 0, a day on which guests go without is still low.
pub fn is_low(day: Day, reserve: Liters) -> Bool { shortfall(day, reserve) > 0 }

fn Plan.is_low(self, day: Int, reserve: Liters) -> Bool {
  @replays.any(replay => is_low(replay.days[day], reserve))
}

// The days that end below the reserve in any year, in order.
pub fn Plan.low_days(self, reserve: Liters) -> List<Int> {
  require every replay in @replays { replay.days.size == @loads.size }
  claim every i in 0..@loads.size {
    result.has(i)
      == any replay in @replays { replay.days[i].end < reserve or replay.days[i].unmet > 0 }
  }

  List.filled_by(@loads.size, day => day).filter(day => @is_low(day, reserve))
}
