// Chooses the days for deliveries. A day here is a position in the plan, counted from 0.
import ./outlook { Outlook }
import ./part_loads { PartLoads }
import ./part_search
import ./water { Day, Flows, Liters, Replay, Tank }

// The liters to order for each day, and how each year goes with them.
pub data Plan { orders: List<Liters>, replays: List<Replay> }

// Looks for the least shortfall, among plans in which guests lack no more than they would with no
// reserve, or with whole loads alone.
pub fn plan(outlook: Outlook) -> Plan {
  claim is_sound(result, outlook)

  // Every liter that the owner pays for is replayed, and none spills on the day of an order.
  claim every year, replay in result.replays {
    every i, day in replay.days {
      day.delivered - outlook.years[year][i].delivered == result.orders[i]
        and (result.orders[i] == 0 or day.overflow == 0)
    }
  }

  // These give `reserve_costs_guests_nothing` and `part_loads_cost_guests_nothing`.
  claim unmet_in_all(result)
    <= unmet_in_all(in_whole_loads(Outlook { ..outlook, part_loads: none }))
  claim if outlook.part_loads is some(sold) {
    unreserved = unmet_in_all(for_guests(Outlook { ..outlook, reserve: 0 }, sold))
    unmet_in_all(result) <= unreserved
      and (outlook.reserve > 0 or unmet_in_all(result) == unreserved)
  } else {
    unmet_in_all(result) == unmet_in_all(in_whole_loads(outlook))
  }

  sold = outlook.part_loads else return in_whole_loads(outlook)
  if outlook.reserve == 0 { return for_guests(outlook, sold) }
  whole = in_whole_loads(Outlook { ..outlook, part_loads: none })
  if whole.lack() == 0 { return with_part_loads(outlook, sold, whole, rival: whole) }
  with_part_loads(outlook, sold, whole, rival: for_guests(Outlook { ..outlook, reserve: 0 }, sold))
}

// The reserve is there to protect the guests, so asking for one never costs them water.
pub proof fn reserve_costs_guests_nothing(outlook: Outlook) {
  claim if plan(outlook) returns reserved {
    if plan(Outlook { ..outlook, reserve: 0 }) returns unreserved {
      unmet_in_all(reserved) <= unmet_in_all(unreserved)
    }
  }
}

pub proof fn part_loads_cost_guests_nothing(outlook: Outlook) {
  claim if plan(outlook) returns with_parts {
    if plan(Outlook { ..outlook, part_loads: none }) returns whole {
      unmet_in_all(with_parts) <= unmet_in_all(whole)
    }
  }
}

// The plan, with part loads, for an outlook that has no reserve.
fn for_guests(outlook: Outlook, sold: PartLoads) -> Plan {
  claim is_sound(result, outlook)
  claim unmet_in_all(result)
    <= unmet_in_all(in_whole_loads(Outlook { ..outlook, part_loads: none }))

  whole = in_whole_loads(Outlook { ..outlook, part_loads: none })
  with_part_loads(outlook, sold, whole, rival: whole)
}

// Looks for a plan in which guests lack no more than in either of these. The plan of whole loads
// stays unless another has less lack or less shortfall.
fn with_part_loads(outlook: Outlook, sold: PartLoads, whole: Plan, rival: Plan) -> Plan {
  proved require is_sound(whole, outlook) and is_sound(rival, outlook)
  claim is_sound(result, outlook)
  claim unmet_in_all(result) <= min(unmet_in_all(whole), unmet_in_all(rival))

  reserve = outlook.reserve
  allowed = min(whole.lack(), rival.lack())
  if whole.rank(reserve, allowed) == (allowed, 0) { return whole }
  known = [whole.orders, rival.orders]
  found = tidied(outlook, sold, part_search.searched(outlook, sold, known, allowed))
  best = if rival.rank(reserve, allowed) < found.rank(reserve, allowed) { rival } else { found }
  if best.rank(reserve, allowed) < whole.rank(reserve, allowed) { best } else { whole }
}

// Enlarges part loads and puts loads off until nothing changes. Neither leaves any day shorter.
fn tidied(outlook: Outlook, sold: PartLoads, take proposed: List<Liters>) -> Plan {
  claim is_sound(result, outlook)

  var orders = proposed
  loop {
    best = put_off(outlook, checked(outlook, part_search.enlarged(outlook, sold, orders)))
    if best.orders == orders { return best }
    orders = best.orders
  }
}

// Looks for the least shortfall, among plans of whole loads in which guests lack no more than they
// would with no reserve.
fn in_whole_loads(outlook: Outlook) -> Plan {
  claim is_sound(result, outlook)
  claim unmet_in_all(result) <= unmet_in_all(least_short(Outlook { ..outlook, reserve: 0 }))
  claim if outlook.reserve == 0 { unmet_in_all(result) == unmet_in_all(least_short(outlook)) }

  reserved = least_short(outlook)
  if outlook.reserve == 0 or reserved.lack() == 0 { return reserved }
  unreserved = least_short(Outlook { ..outlook, reserve: 0 })
  allowed = unreserved.lack()
  if reserved.lack() <= allowed { return reserved }

  // Either can be the nearer to the best plan, but only the first is sure to serve the guests.
  first = rearranged(outlook, unreserved, allowed)
  second = rearranged(outlook, reserved, allowed)
  if second.rank(outlook.reserve, allowed) < first.rank(outlook.reserve, allowed) {
    second
  } else {
    first
  }
}

// Orders loads as late as it can, unless ordering ahead would leave the tank less short. A liter
// that guests lack counts no more here than a liter below the reserve.
fn least_short(outlook: Outlook) -> Plan {
  claim is_sound(result, outlook)

  late = topped_up(outlook, without_loads(outlook))
  if late.shortfall(outlook.reserve) == 0 { return settled(outlook, late) }
  early = topped_up(outlook, stocked_up(outlook))
  is_early_better = early.shortfall(outlook.reserve) < late.shortfall(outlook.reserve)
  settled(outlook, if is_early_better { early } else { late })
}

// Moves loads earlier or later, one at a time, for as long as that gives the plan a better rank.
fn rearranged(outlook: Outlook, take start: Plan, allowed: Int) -> Plan {
  proved require is_sound(start, outlook)
  claim is_sound(result, outlook) and unmet_in_all(result) <= max(unmet_in_all(old start), allowed)

  var best = start
  loop {
    var trial = copy best
    for day in reverse 0..outlook.max_loads.size {
      while trial.orders[day] > 0 {
        trial = trial.with_moved_load(outlook, day, allowed) else break
      }
    }

    trial = settled(outlook, trial)
    if trial.rank(outlook.reserve, allowed) >= best.rank(outlook.reserve, allowed) { return best }
    best = trial
  }
}

// Moves one of that day's loads to the nearby day that ranks best. Returns none if it's best where
// it is.
fn Plan.with_moved_load(self, outlook: Outlook, day: Int, allowed: Int) -> Plan? {
  proved require is_sound(self, outlook)
  claim if result is some(changed) { is_sound(changed, outlook) }

  var best: Int? = none, best_rank = @rank(outlook.reserve, allowed)
  (lack, short) = (@lack(), best_rank.1)
  (first, last) = reach(@orders, day)
  for other in first..=last {
    if other == day or not outlook.has_spare_load(other, @orders[other]) { continue }
    effect = @preview(outlook, Move { size: outlook.load, from: day, to: other }) else continue
    rank = (max(lack + effect.lack, allowed), short + effect.shortfall)
    if rank < best_rank {
      best_rank = rank
      best = other
    }
  }

  @after(outlook, Move { size: outlook.load, from: day, to: try best })
}

// The first and last days to which a load may move: those of the second order before it and the
// second after. A longer move seldom helps, and trying them all would make a long plan slow.
fn reach(orders: [Liters], day: Int) -> (Int, Int) {
  order_days = List.filled_by(orders.size, i => i).filter(i => orders[i] > 0)
  at = order_days.count(other => other < day)
  (order_days.get(at - 2) else 0, order_days.get(at + 2) else orders.size - 1)
}

// Tops up and puts off until nothing changes, since a load that's added or moved can make another
// one useful, or needless.
fn settled(outlook: Outlook, take start: Plan) -> Plan {
  proved require is_sound(start, outlook)
  claim is_sound(result, outlook)

  var best = start
  loop {
    before = copy best.orders
    best = put_off(outlook, topped_up(outlook, best))
    if best.orders == before { return best }
  }
}

// Adds each load that's needed on the last day that's in time and has room, to give rain its
// chance.
fn topped_up(outlook: Outlook, take start: Plan) -> Plan {
  proved require is_sound(start, outlook)
  claim is_sound(result, outlook)

  var best = start
  var chances = List<Size>()  // The days on which another load may still fit, latest last.
  for today, max_loads in outlook.max_loads {
    invariant is_sound(best, outlook)

    if max_loads > 0 { chances.push(today) }
    while best.is_low(today, outlook.reserve) {
      day = chances.last() else break
      if best.with_added_load(outlook, day) is some(trial) {
        // Rain may fill the tank between that day and this. Keep the chance for a later need.
        if not trial.improves_on(best, today, outlook.reserve) { break }
        best = trial
      } else {
        // A load that doesn't fit now never will, since more loads only raise the water.
        _ = chances.pop()
      }
    }
  }

  best
}

// Makes each load as late as it can be without leaving any day shorter.
fn put_off(outlook: Outlook, take start: Plan) -> Plan {
  proved require is_sound(start, outlook)
  claim is_sound(result, outlook)

  var best = start
  for day in reverse 0..outlook.max_loads.size {
    part = outlook.part_load_in(best.orders[day])
    while best.orders[day] > part {
      best = best.with_later_load(outlook, day, outlook.load) else break
    }

    if part > 0 {
      best = best.with_later_load(outlook, day, part) else continue
    }
  }

  best
}

// Moves that day's load of this size later, or cancels it if no day needs it. Returns none if it
// has to stay.
fn Plan.with_later_load(self, outlook: Outlook, day: Int, size: Liters) -> Plan? {
  proved require is_sound(self, outlook)
  claim if result is some(changed) { is_sound(changed, outlook) }

  cancel = Move { size, from: day, to: none }
  without = @preview(outlook, cancel) else panic("less water still fits")
  needed_on = without.first_shorter else return @after(outlook, cancel)
  for later in reverse day + 1..needed_on + 1 {
    if not outlook.has_spare_load(later, @orders[later]) { continue }
    if size < outlook.load and outlook.part_load_in(@orders[later]) > 0 { continue }
    move = Move { ..cancel, to: later }
    if @preview(outlook, move) is not none { return @after(outlook, move) }
  }

  none
}

// Orders every load that fits, and then cancels those that aren't needed. This gets a dry year's
// water in before a wet year's storms take up the room.
fn stocked_up(outlook: Outlook) -> Plan {
  claim is_sound(result, outlook)

  var best = without_loads(outlook)
  for day, max_loads in outlook.max_loads {
    for _ in 0..max_loads { best = best.with_added_load(outlook, day) else break }
  }

  least = best.shortfall(outlook.reserve)
  for day in 0..outlook.max_loads.size {
    while best.orders[day] > 0 {
      trial = best.after(outlook, Move { size: outlook.load, from: day, to: none })
      if trial.shortfall(outlook.reserve) > least { break }
      best = trial
    }
  }

  best
}

fn without_loads(outlook: Outlook) -> Plan {
  claim is_sound(result, outlook)

  checked(outlook, List.filled(outlook.max_loads.size, Liters(0)))
}

// Makes a plan of what a search proposes. The searches aren't proved, so it's all checked here.
fn checked(outlook: Outlook, take orders: List<Liters>) -> Plan {
  require orders.size == outlook.max_loads.size
  claim is_sound(result, outlook) and result.orders == old orders

  for day, liters in orders {
    if not outlook.offers(day, liters) { panic("the tanker brings what's proposed") }
  }

  made = replayed(outlook, orders)
  if not made.fits(outlook.tank.capacity) { panic("what's proposed was sized to fit") }
  made
}

// Adds a whole load on that day. Returns none if the tanker can't bring it, or any of the plan's
// deliveries would no longer fit.
fn Plan.with_added_load(self, outlook: Outlook, day: Int) -> Plan? {
  proved require is_sound(self, outlook)
  claim if result is some(changed) { is_sound(changed, outlook) }

  if not outlook.has_spare_load(day, @orders[day]) { return none }

  // It takes no replay to see that a load doesn't fit, and most fail on their own day.
  if outlook.load > @room_left(day, outlook.tank.capacity) { return none }
  move = Move { size: outlook.load, from: none, to: day }
  if @preview(outlook, move) is none { return none }
  @after(outlook, move)
}

// Takes a load from one day to another. With no `from` it's a new load, and with no `to` it's
// canceled.
data Move { size: Liters, from: Int?, to: Int? }

// What a move would add to the lack and the shortfall, and the first day that it would leave
// shorter.
data Effect { lack: Int = 0, shortfall: Int = 0, first_shorter: Int? = none }

// Returns none if a delivery would no longer fit. This is far quicker than making the move, since
// it only follows each year until its level is back where it was.
fn Plan.preview(self, outlook: Outlook, move: Move) -> Effect? {
  moved_days = [move.from, move.to].filter_map(it => it)
  (some(first), some(last)) = (moved_days.min(), moved_days.max()) else return Effect {}
  var effect = Effect {}
  for year, replay in @replays {
    flows = outlook.years[year]
    var tank = Tank { ..outlook.tank, level: replay.days[first].start }
    for i in first..replay.days.size {
      before = replay.days[i]
      if i > last and tank.level == before.start { break }
      delivered = before.delivered + move.size * (Int(move.to == i) - Int(move.from == i))
      day = water.pass_day(tank, Flows { ..flows[i], delivered })
      if day.overflow > 0 and delivered > flows[i].delivered { return none }

      added = shortfall(day, outlook.reserve) - shortfall(before, outlook.reserve)
      if added > 0 { effect.first_shorter = min(effect.first_shorter else i, i) }
      effect.shortfall += added
      effect.lack += day.unmet - before.unmet
      tank.level = day.end
    }
  }

  effect
}

// Makes a move that's known to fit.
fn Plan.after(self, outlook: Outlook, move: Move) -> Plan {
  proved require is_sound(self, outlook)
  claim is_sound(result, outlook)

  var orders = copy @orders
  if move.from is some(day) { orders[day] -= move.size }
  if move.to is some(day) { orders[day] += move.size }
  checked(outlook, orders)
}

pub spec fn is_sound(plan: Plan, outlook: Outlook) -> Bool {
  is_replay_of(plan, outlook)
    and keeps_to_tanker(plan.orders, outlook)
    and has_room(plan, outlook.tank.capacity)
}

// Whether the plan replays every year in full, from the outlook's tank, with just its own loads.
pub spec fn is_replay_of(plan: Plan, outlook: Outlook) -> Bool {
  plan.orders.size == outlook.max_loads.size
    and plan.replays.size == outlook.years.size
    and every year, replay in plan.replays {
      is_year_of(replay, outlook.tank, outlook.years[year], plan.orders)
    }
}

spec fn is_year_of(replay: Replay, tank: Tank, year: [Flows], orders: [Liters]) -> Bool {
  replay.totals.start == tank.level
    and replay.days.size == year.size == orders.size
    and every i, day in replay.days {
      day.delivered == year[i].delivered + orders[i]
        and water.follows(day, tank.capacity, Flows { ..year[i], delivered: day.delivered })
    }
}

pub spec fn keeps_to_tanker(orders: [Liters], outlook: Outlook) -> Bool {
  orders.size == outlook.max_loads.size
    and every day, liters in orders { outlook.can_bring(day, liters) }
}

// Whether, in every year, the tank can hold each proposed delivery on top of that day's rain.
pub spec fn has_room(plan: Plan, capacity: Int) -> Bool {
  every replay in plan.replays {
    replay.days.size == plan.orders.size and every i, day in replay.days {
      if plan.orders[i] > 0 { day.start + day.rain + day.delivered <= capacity }
    }
  }
}

// The liters that guests go without, over every day of every year.
pub spec fn unmet_in_all(plan: Plan) -> Int {
  plan.replays.sum(replay => replay.days.sum(day => day.unmet))
}

fn replayed(outlook: Outlook, take orders: List<Liters>) -> Plan {
  require orders.size == outlook.max_loads.size
  claim is_replay_of(result, outlook) and result.orders == old orders

  var replays = List<Replay>()
  for year in outlook.years {
    flows =
      List.filled_by(year.size, i => Flows { ..year[i], delivered: year[i].delivered + orders[i] })
    replays.push(water.replay(outlook.tank, flows))
  }

  Plan { orders, replays }
}

fn Plan.fits(self, capacity: Liters) -> Bool {
  require every replay in @replays { replay.days.size == @orders.size }
  claim result == has_room(self, capacity)

  for replay in @replays {
    for i, day in replay.days {
      if @orders[i] > 0 and day.start + day.rain + day.delivered > capacity { return false }
    }
  }

  true
}

// How much more the tank could take on that day, in the year when it's fullest.
fn Plan.room_left(self, day: Int, capacity: Liters) -> Int {
  fullest = @replays.map(replay => replay.days[day]).map(it => it.start + it.rain + it.delivered)
  capacity - (fullest.max() else 0)
}

// How much more water would have met the day's demand and left the reserve.
fn shortfall(day: Day, reserve: Liters) -> Int { max(reserve - day.end, 0) + day.unmet }

fn Plan.shortfall(self, reserve: Liters) -> Int {
  @replays.sum(replay => replay.days.sum(day => shortfall(day, reserve)))
}

// What the guests go without, over all days and years.
fn Plan.lack(self) -> Int {
  claim result == unmet_in_all(self)

  @replays.sum(replay => replay.days.sum(day => day.unmet))
}

// Lower is better. What guests lack beyond `allowed` counts before any shortfall.
fn Plan.rank(self, reserve: Liters, allowed: Int) -> (Int, Int) {
  (max(@lack(), allowed), @shortfall(reserve))
}

fn Plan.improves_on(self, other: Plan, day: Int, reserve: Liters) -> Bool {
  any year, replay in @replays {
    shortfall(replay.days[day], reserve) < shortfall(other.replays[year].days[day], reserve)
  }
}

// With a reserve of 0, a day on which guests go without is still low.
pub fn is_low(day: Day, reserve: Liters) -> Bool { shortfall(day, reserve) > 0 }

fn Plan.is_low(self, day: Int, reserve: Liters) -> Bool {
  @replays.any(replay => is_low(replay.days[day], reserve))
}

// The days that end below the reserve in any year, in order.
pub fn Plan.low_days(self, reserve: Liters) -> List<Int> {
  require every replay in @replays { replay.days.size == @orders.size }
  claim every i in 0..@orders.size {
    result.has(i)
      == any replay in @replays { replay.days[i].end < reserve or replay.days[i].unmet > 0 }
  }

  List.filled_by(@orders.size, day => day).filter(day => @is_low(day, reserve))
}
