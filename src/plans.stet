// A plan, what makes it sound, and how well it serves. Choosing one is schedule.stet's job.
import ./outlook { Outlook }
import ./water { Day, Flows, Liters, Replay, Tank }

// The liters to order for each day, and how each year goes with them.
pub data Plan { orders: List<Liters>, replays: List<Replay> }

pub spec fn is_sound(plan: Plan, outlook: Outlook) -> Bool {
  is_replay_of(plan, outlook)
    and keeps_to_tanker(plan.orders, outlook)
    and has_room(plan, outlook.tank.capacity)
}

// Whether the plan replays every year in full, from the outlook's tank, with just its own loads.
spec fn is_replay_of(plan: Plan, outlook: Outlook) -> Bool {
  plan.orders.size == outlook.max_loads.size
    and plan.replays.size == outlook.years.size
    and every year, replay in plan.replays {
      is_year_of(replay, outlook.tank, outlook.years[year], plan.orders)
    }
}

spec fn is_year_of(replay: Replay, tank: Tank, year: [Flows], orders: [Liters]) -> Bool {
  replay.totals.start == tank.level
    and replay.days.size == year.size == orders.size
    and every i, day in replay.days {
      day.delivered == year[i].delivered + orders[i]
        and water.follows(day, tank.capacity, Flows { ..year[i], delivered: day.delivered })
    }
}

spec fn keeps_to_tanker(orders: [Liters], outlook: Outlook) -> Bool {
  orders.size == outlook.max_loads.size
    and every day, liters in orders { outlook.can_bring(day, liters) }
}

// Whether, in every year, the tank can hold each proposed delivery on top of that day's rain.
spec fn has_room(plan: Plan, capacity: Int) -> Bool {
  every replay in plan.replays {
    replay.days.size == plan.orders.size and every i, day in replay.days {
      if plan.orders[i] > 0 { day.start + day.rain + day.delivered <= capacity }
    }
  }
}

// The liters that guests go without, over every day of every year.
pub spec fn unmet_in_all(plan: Plan) -> Int {
  plan.replays.sum(replay => replay.days.sum(day => day.unmet))
}

// Makes a plan of what a search proposes. The searches aren't proved, so it's all checked here.
pub fn checked(outlook: Outlook, take orders: List<Liters>) -> Plan {
  require orders.size == outlook.max_loads.size
  claim is_sound(result, outlook) and result.orders == old orders

  for day, liters in orders {
    if not outlook.offers(day, liters) { panic("the tanker brings what's proposed") }
  }

  made = replayed(outlook, orders)
  if not made.fits(outlook.tank.capacity) { panic("what's proposed was sized to fit") }
  made
}

pub fn without_loads(outlook: Outlook) -> Plan {
  claim is_sound(result, outlook)

  checked(outlook, List.filled(outlook.max_loads.size, Liters(0)))
}

fn replayed(outlook: Outlook, take orders: List<Liters>) -> Plan {
  require orders.size == outlook.max_loads.size
  claim is_replay_of(result, outlook) and result.orders == old orders

  var replays = List<Replay>()
  for year in outlook.years {
    flows =
      List.filled_by(year.size, i => Flows { ..year[i], delivered: year[i].delivered + orders[i] })
    replays.push(water.replay(outlook.tank, flows))
  }

  Plan { orders, replays }
}

fn Plan.fits(self, capacity: Liters) -> Bool {
  require every replay in @replays { replay.days.size == @orders.size }
  claim result == has_room(self, capacity)

  for replay in @replays {
    for i, day in replay.days {
      if @orders[i] > 0 and day.start + day.rain + day.delivered > capacity { return false }
    }
  }

  true
}

// How much more water would have met the day's demand and left the reserve.
pub fn shortfall(day: Day, reserve: Liters) -> Int { max(reserve - day.end, 0) + day.unmet }

pub fn Plan.shortfall(self, reserve: Liters) -> Int {
  @replays.sum(replay => replay.days.sum(day => shortfall(day, reserve)))
}

// What the guests go without, over all days and years.
pub fn Plan.lack(self) -> Int {
  claim result == unmet_in_all(self)

  @replays.sum(replay => replay.days.sum(day => day.unmet))
}

// What a search aims for: to keep the reserve, with guests lacking no more than is allowed.
pub data Goal { reserve: Liters, allowed_lack: Int }

// Lower is better. What guests lack beyond what's allowed counts before any shortfall.
pub data Rank { excess_lack: Int, shortfall: Int }

pub Rank is Ordered

pub fn Goal.rank(self, lack: Int, short: Int) -> Rank {
  Rank { excess_lack: max(lack - @allowed_lack, 0), shortfall: short }
}

pub fn Plan.rank(self, goal: Goal) -> Rank { goal.rank(@lack(), @shortfall(goal.reserve)) }

// With a reserve of 0, a day on which guests go without is still low.
pub fn is_low(day: Day, reserve: Liters) -> Bool { shortfall(day, reserve) > 0 }

pub fn Plan.is_low(self, day: Int, reserve: Liters) -> Bool {
  @replays.any(replay => is_low(replay.days[day], reserve))
}

// The days that end below the reserve in any year, in order.
pub fn Plan.low_days(self, reserve: Liters) -> List<Int> {
  require every replay in @replays { replay.days.size == @orders.size }
  claim every i in 0..@orders.size {
    result.has(i)
      == any replay in @replays { replay.days[i].end < reserve or replay.days[i].unmet > 0 }
  }

  List.filled_by(@orders.size, day => day).filter(day => @is_low(day, reserve))
}
