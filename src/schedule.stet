// Chooses the days for deliveries. A day here is a position in the plan, counted from 0.
import ./outlook { Outlook }
import ./part_loads { PartLoads }
import ./part_search
import ./plans { Plan, is_sound, shortfall, unmet_in_all }
import ./water { Flows, Liters, Tank }

// Looks for the least shortfall, among plans in which guests lack no more than they would with no
// reserve, or with whole loads alone.
pub fn plan(outlook: Outlook) -> Plan {
  claim is_sound(result, outlook)

  // Every liter that the owner pays for is replayed, and none spills on the day of an order.
  claim every year, replay in result.replays {
    every i, day in replay.days {
      day.delivered - outlook.years[year][i].delivered == result.orders[i]
        and (result.orders[i] == 0 or day.overflow == 0)
    }
  }

  // These give `reserve_costs_guests_nothing` and `part_loads_cost_guests_nothing`.
  claim unmet_in_all(result)
    <= unmet_in_all(in_whole_loads(Outlook { ..outlook, part_loads: none }))
  claim if outlook.part_loads is some(sold) {
    unreserved = unmet_in_all(for_guests(Outlook { ..outlook, reserve: 0 }, sold))
    unmet_in_all(result) <= unreserved
      and (outlook.reserve > 0 or unmet_in_all(result) == unreserved)
  } else {
    unmet_in_all(result) == unmet_in_all(in_whole_loads(outlook))
  }

  sold = outlook.part_loads else return in_whole_loads(outlook)
  if outlook.reserve == 0 { return for_guests(outlook, sold) }
  whole = in_whole_loads(Outlook { ..outlook, part_loads: none })
  if whole.lack() == 0 { return with_part_loads(outlook, sold, whole, rival: whole) }
  with_part_loads(outlook, sold, whole, rival: for_guests(Outlook { ..outlook, reserve: 0 }, sold))
}

// The reserve is there to protect the guests, so asking for one never costs them water.
pub proof fn reserve_costs_guests_nothing(outlook: Outlook) {
  claim if plan(outlook) returns reserved {
    if plan(Outlook { ..outlook, reserve: 0 }) returns unreserved {
      unmet_in_all(reserved) <= unmet_in_all(unreserved)
    }
  }
}

pub proof fn part_loads_cost_guests_nothing(outlook: Outlook) {
  claim if plan(outlook) returns with_parts {
    if plan(Outlook { ..outlook, part_loads: none }) returns whole {
      unmet_in_all(with_parts) <= unmet_in_all(whole)
    }
  }
}

// The plan, with part loads, for an outlook that has no reserve.
fn for_guests(outlook: Outlook, sold: PartLoads) -> Plan {
  claim is_sound(result, outlook)
  claim unmet_in_all(result)
    <= unmet_in_all(in_whole_loads(Outlook { ..outlook, part_loads: none }))

  whole = in_whole_loads(Outlook { ..outlook, part_loads: none })
  with_part_loads(outlook, sold, whole, rival: whole)
}

// Looks for a plan in which guests lack no more than in either of these. The plan of whole loads
// stays unless another has less lack or less shortfall.
fn with_part_loads(outlook: Outlook, sold: PartLoads, whole: Plan, rival: Plan) -> Plan {
  proved require is_sound(whole, outlook) and is_sound(rival, outlook)
  claim is_sound(result, outlook)
  claim unmet_in_all(result) <= min(unmet_in_all(whole), unmet_in_all(rival))

  reserve = outlook.reserve
  allowed = min(whole.lack(), rival.lack())
  if whole.rank(reserve, allowed) == (allowed, 0) { return whole }
  known = [whole.orders, rival.orders]
  found = tidied(outlook, sold, part_search.searched(outlook, sold, known, allowed))
  best = if rival.rank(reserve, allowed) < found.rank(reserve, allowed) { rival } else { found }
  if best.rank(reserve, allowed) < whole.rank(reserve, allowed) { best } else { whole }
}

// Enlarges part loads and puts loads off until nothing changes. Neither leaves any day shorter.
fn tidied(outlook: Outlook, sold: PartLoads, take proposed: List<Liters>) -> Plan {
  claim is_sound(result, outlook)

  var orders = proposed
  loop {
    best = put_off(outlook, plans.checked(outlook, part_search.enlarged(outlook, sold, orders)))
    if best.orders == orders { return best }
    orders = best.orders
  }
}

// Looks for the least shortfall, among plans of whole loads in which guests lack no more than they
// would with no reserve.
fn in_whole_loads(outlook: Outlook) -> Plan {
  claim is_sound(result, outlook)
  claim unmet_in_all(result) <= unmet_in_all(least_short(Outlook { ..outlook, reserve: 0 }))
  claim if outlook.reserve == 0 { unmet_in_all(result) == unmet_in_all(least_short(outlook)) }

  reserved = least_short(outlook)
  if outlook.reserve == 0 or reserved.lack() == 0 { return reserved }
  unreserved = least_short(Outlook { ..outlook, reserve: 0 })
  allowed = unreserved.lack()
  if reserved.lack() <= allowed { return reserved }

  // Either can be the nearer to the best plan, but only the first is sure to serve the guests.
  first = rearranged(outlook, unreserved, allowed)
  second = rearranged(outlook, reserved, allowed)
  if second.rank(outlook.reserve, allowed) < first.rank(outlook.reserve, allowed) {
    second
  } else {
    first
  }
}

// Orders loads as late as it can, unless ordering ahead would leave the tank less short. A liter
// that guests lack counts no more here than a liter below the reserve.
fn least_short(outlook: Outlook) -> Plan {
  claim is_sound(result, outlook)

  late = topped_up(outlook, plans.without_loads(outlook))
  if late.shortfall(outlook.reserve) == 0 { return settled(outlook, late) }
  early = topped_up(outlook, stocked_up(outlook))
  is_early_better = early.shortfall(outlook.reserve) < late.shortfall(outlook.reserve)
  settled(outlook, if is_early_better { early } else { late })
}

// Moves loads earlier or later, one at a time, for as long as that gives the plan a better rank.
fn rearranged(outlook: Outlook, take start: Plan, allowed: Int) -> Plan {
  proved require is_sound(start, outlook)
  claim is_sound(result, outlook) and unmet_in_all(result) <= max(unmet_in_all(old start), allowed)

  var best = start
  loop {
    var trial = copy best
    for day in reverse 0..outlook.max_loads.size {
      while trial.orders[day] > 0 {
        trial = with_moved_load(trial, outlook, day, allowed) else break
      }
    }

    trial = settled(outlook, trial)
    if trial.rank(outlook.reserve, allowed) >= best.rank(outlook.reserve, allowed) { return best }
    best = trial
  }
}

// Moves one of that day's loads to the nearby day that ranks best. Returns none if it's best where
// it is.
fn with_moved_load(plan: Plan, outlook: Outlook, day: Int, allowed: Int) -> Plan? {
  proved require is_sound(plan, outlook)
  claim if result is some(changed) { is_sound(changed, outlook) }

  var best: Int? = none, best_rank = plan.rank(outlook.reserve, allowed)
  (lack, short) = (plan.lack(), best_rank.1)
  (first, last) = reach(plan.orders, day)
  for other in first..=last {
    if other == day or not outlook.has_spare_load(other, plan.orders[other]) { continue }
    effect = Move { size: outlook.load, from: day, to: other }.preview(plan, outlook) else continue
    rank = (max(lack + effect.lack, allowed), short + effect.shortfall)
    if rank < best_rank {
      best_rank = rank
      best = other
    }
  }

  Move { size: outlook.load, from: day, to: try best }.applied_to(plan, outlook)
}

// The first and last days to which a load may move: those of the second order before it and the
// second after. A longer move seldom helps, and trying them all would make a long plan slow.
fn reach(orders: [Liters], day: Int) -> (Int, Int) {
  order_days = List.filled_by(orders.size, i => i).filter(i => orders[i] > 0)
  at = order_days.count(other => other < day)
  (order_days.get(at - 2) else 0, order_days.get(at + 2) else orders.size - 1)
}

// Tops up and puts off until nothing changes, since a load that's added or moved can make another
// one useful, or needless.
fn settled(outlook: Outlook, take start: Plan) -> Plan {
  proved require is_sound(start, outlook)
  claim is_sound(result, outlook)

  var best = start
  loop {
    before = copy best.orders
    best = put_off(outlook, topped_up(outlook, best))
    if best.orders == before { return best }
  }
}

// Adds each load that's needed on the last day that's in time and has room, to give rain its
// chance.
fn topped_up(outlook: Outlook, take start: Plan) -> Plan {
  proved require is_sound(start, outlook)
  claim is_sound(result, outlook)

  var best = start
  var chances = List<Size>()  // The days on which another load may still fit, latest last.
  for today, max_loads in outlook.max_loads {
    invariant is_sound(best, outlook)

    if max_loads > 0 { chances.push(today) }
    while best.is_low(today, outlook.reserve) {
      day = chances.last() else break
      if with_added_load(best, outlook, day) is some(trial) {
        // Rain may fill the tank between that day and this. Keep the chance for a later need.
        if not improves_on(trial, best, today, outlook.reserve) { break }
        best = trial
      } else {
        // A load that doesn't fit now never will, since more loads only raise the water.
        _ = chances.pop()
      }
    }
  }

  best
}

// Makes each load as late as it can be without leaving any day shorter.
fn put_off(outlook: Outlook, take start: Plan) -> Plan {
  proved require is_sound(start, outlook)
  claim is_sound(result, outlook)

  var best = start
  for day in reverse 0..outlook.max_loads.size {
    part = outlook.part_load_in(best.orders[day])
    while best.orders[day] > part {
      best = with_later_load(best, outlook, day, outlook.load) else break
    }

    if part > 0 {
      best = with_later_load(best, outlook, day, part) else continue
    }
  }

  best
}

// Moves that day's load of this size later, or cancels it if no day needs it. Returns none if it
// has to stay.
fn with_later_load(plan: Plan, outlook: Outlook, day: Int, size: Liters) -> Plan? {
  proved require is_sound(plan, outlook)
  claim if result is some(changed) { is_sound(changed, outlook) }

  cancel = Move { size, from: day, to: none }
  without = cancel.preview(plan, outlook) else panic("less water still fits")
  needed_on = without.first_shorter else return cancel.applied_to(plan, outlook)
  for later in reverse day + 1..needed_on + 1 {
    if not outlook.has_spare_load(later, plan.orders[later]) { continue }
    if size < outlook.load and outlook.part_load_in(plan.orders[later]) > 0 { continue }
    move = Move { ..cancel, to: later }
    if move.preview(plan, outlook) is not none { return move.applied_to(plan, outlook) }
  }

  none
}

// Orders every load that fits, and then cancels those that aren't needed. This gets a dry year's
// water in before a wet year's storms take up the room.
fn stocked_up(outlook: Outlook) -> Plan {
  claim is_sound(result, outlook)

  var best = plans.without_loads(outlook)
  for day, max_loads in outlook.max_loads {
    for _ in 0..max_loads { best = with_added_load(best, outlook, day) else break }
  }

  least = best.shortfall(outlook.reserve)
  for day in 0..outlook.max_loads.size {
    while best.orders[day] > 0 {
      trial = Move { size: outlook.load, from: day, to: none }.applied_to(best, outlook)
      if trial.shortfall(outlook.reserve) > least { break }
      best = trial
    }
  }

  best
}

// Adds a whole load on that day. Returns none if the tanker can't bring it, or any of the plan's
// deliveries would no longer fit.
fn with_added_load(plan: Plan, outlook: Outlook, day: Int) -> Plan? {
  proved require is_sound(plan, outlook)
  claim if result is some(changed) { is_sound(changed, outlook) }

  if not outlook.has_spare_load(day, plan.orders[day]) { return none }

  // It takes no replay to see that a load doesn't fit, and most fail on their own day.
  if outlook.load > room_left(plan, day, outlook.tank.capacity) { return none }
  move = Move { size: outlook.load, from: none, to: day }
  if move.preview(plan, outlook) is none { return none }
  move.applied_to(plan, outlook)
}

// Takes a load from one day to another. With no `from` it's a new load, and with no `to` it's
// canceled.
data Move { size: Liters, from: Int?, to: Int? }

// What a move would add to the lack and the shortfall, and the first day that it would leave
// shorter.
data Effect { lack: Int = 0, shortfall: Int = 0, first_shorter: Int? = none }

// Returns none if a delivery would no longer fit. This is far quicker than making the move, since
// it only follows each year until its level is back where it was.
fn Move.preview(self, plan: Plan, outlook: Outlook) -> Effect? {
  moved_days = [@from, @to].filter_map(it => it)
  (some(first), some(last)) = (moved_days.min(), moved_days.max()) else return Effect {}
  var effect = Effect {}
  for year, replay in plan.replays {
    flows = outlook.years[year]
    var tank = Tank { ..outlook.tank, level: replay.days[first].start }
    for i in first..replay.days.size {
      before = replay.days[i]
      if i > last and tank.level == before.start { break }
      delivered = before.delivered + @size * (Int(@to == i) - Int(@from == i))
      day = water.pass_day(tank, Flows { ..flows[i], delivered })
      if day.overflow > 0 and delivered > flows[i].delivered { return none }

      added = shortfall(day, outlook.reserve) - shortfall(before, outlook.reserve)
      if added > 0 { effect.first_shorter = min(effect.first_shorter else i, i) }
      effect.shortfall += added
      effect.lack += day.unmet - before.unmet
      tank.level = day.end
    }
  }

  effect
}

// Makes a move that's known to fit.
fn Move.applied_to(self, plan: Plan, outlook: Outlook) -> Plan {
  proved require is_sound(plan, outlook)
  claim is_sound(result, outlook)

  var orders = copy plan.orders
  if @from is some(day) { orders[day] -= @size }
  if @to is some(day) { orders[day] += @size }
  plans.checked(outlook, orders)
}

// How much more the tank could take on that day, in the year when it's fullest.
fn room_left(plan: Plan, day: Int, capacity: Liters) -> Int {
  fullest =
    plan.replays.map(replay => replay.days[day]).map(it => it.start + it.rain + it.delivered)
  capacity - (fullest.max() else 0)
}

fn improves_on(plan: Plan, other: Plan, day: Int, reserve: Liters) -> Bool {
  any year, replay in plan.replays {
    shortfall(replay.days[day], reserve) < shortfall(other.replays[year].days[day], reserve)
  }
}
