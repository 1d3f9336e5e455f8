// Chooses the days for deliveries. A day here is a position in the plan, counted from 0.
import ./moves { Move }
import ./outlook { Outlook }
import ./part_loads { PartLoads }
import ./part_search
import ./plans { Plan, is_sound, shortfall, unmet_in_all }
import ./water { Liters }

// Looks for the least shortfall, among plans in which guests lack no more than they would with no
// reserve, or with whole loads alone.
pub fn plan(outlook: Outlook) -> Plan {
  claim is_sound(result, outlook)

  // Every liter that the owner pays for is replayed, and none spills on the day of an order.
  claim every year, replay in result.replays {
    every i, day in replay.days {
      day.delivered - outlook.years[year][i].delivered == result.orders[i]
        and (result.orders[i] == 0 or day.overflow == 0)
    }
  }

  // These give `reserve_costs_guests_nothing` and `part_loads_cost_guests_nothing`.
  claim unmet_in_all(result)
    <= unmet_in_all(in_whole_loads(Outlook { ..outlook, part_loads: none }))
  claim if outlook.part_loads is some(sold) {
    unreserved = unmet_in_all(for_guests(Outlook { ..outlook, reserve: 0 }, sold))
    unmet_in_all(result) <= unreserved
      and (outlook.reserve > 0 or unmet_in_all(result) == unreserved)
  } else {
    unmet_in_all(result) == unmet_in_all(in_whole_loads(outlook))
  }

  sold = outlook.part_loads else return in_whole_loads(outlook)
  if outlook.reserve == 0 { return for_guests(outlook, sold) }
  whole = in_whole_loads(Outlook { ..outlook, part_loads: none })
  if whole.lack() == 0 { return with_part_loads(outlook, sold, whole, rival: whole) }
  with_part_loads(outlook, sold, whole, rival: for_guests(Outlook { ..outlook, reserve: 0 }, sold))
}

// The reserve is there to protect the guests, so asking for one never costs them water.
pub proof fn reserve_costs_guests_nothing(outlook: Outlook) {
  claim if plan(outlook) returns reserved {
    if plan(Outlook { ..outlook, reserve: 0 }) returns unreserved {
      unmet_in_all(reserved) <= unmet_in_all(unreserved)
    }
  }
}

pub proof fn part_loads_cost_guests_nothing(outlook: Outlook) {
  claim if plan(outlook) returns with_parts {
    if plan(Outlook { ..outlook, part_loads: none }) returns whole {
      unmet_in_all(with_parts) <= unmet_in_all(whole)
    }
  }
}

// The plan, with part loads, for an outlook that has no reserve.
fn for_guests(outlook: Outlook, sold: PartLoads) -> Plan {
  claim is_sound(result, outlook)
  claim unmet_in_all(result)
    <= unmet_in_all(in_whole_loads(Outlook { ..outlook, part_loads: none }))

  whole = in_whole_loads(Outlook { ..outlook, part_loads: none })
  with_part_loads(outlook, sold, whole, rival: whole)
}

// Looks for a plan in which guests lack no more than in either of these. The plan of whole loads
// stays unless another has less lack or less shortfall.
fn with_part_loads(outlook: Outlook, sold: PartLoads, whole: Plan, rival: Plan) -> Plan {
  proved require is_sound(whole, outlook) and is_sound(rival, outlook)
  claim is_sound(result, outlook)
  claim unmet_in_all(result) <= min(unmet_in_all(whole), unmet_in_all(rival))

  reserve = outlook.reserve
  allowed = min(whole.lack(), rival.lack())
  if whole.rank(reserve, allowed) == (allowed, 0) { return whole }
  known = [whole.orders, rival.orders]
  found = tidied(outlook, sold, part_search.searched(outlook, sold, known, allowed))
  best = if rival.rank(reserve, allowed) < found.rank(reserve, allowed) { rival } else { found }
  if best.rank(reserve, allowed) < whole.rank(reserve, allowed) { best } else { whole }
}

// Enlarges part loads and puts loads off until nothing changes. Neither leaves any day shorter.
fn tidied(outlook: Outlook, sold: PartLoads, take proposed: List<Liters>) -> Plan {
  claim is_sound(result, outlook)

  var orders = proposed
  loop {
    best =
      moves.put_off(outlook, plans.checked(outlook, part_search.enlarged(outlook, sold, orders)))
    if best.orders == orders { return best }
    orders = best.orders
  }
}

// Looks for the least shortfall, among plans of whole loads in which guests lack no more than they
// would with no reserve.
fn in_whole_loads(outlook: Outlook) -> Plan {
  claim is_sound(result, outlook)
  claim unmet_in_all(result) <= unmet_in_all(least_short(Outlook { ..outlook, reserve: 0 }))
  claim if outlook.reserve == 0 { unmet_in_all(result) == unmet_in_all(least_short(outlook)) }

  reserved = least_short(outlook)
  if outlook.reserve == 0 or reserved.lack() == 0 { return reserved }
  unreserved = least_short(Outlook { ..outlook, reserve: 0 })
  allowed = unreserved.lack()
  if reserved.lack() <= allowed { return reserved }

  // Either can be the nearer to the best plan, but only the first is sure to serve the guests.
  first = rearranged(outlook, unreserved, allowed)
  second = rearranged(outlook, reserved, allowed)
  if second.rank(outlook.reserve, allowed) < first.rank(outlook.reserve, allowed) {
    second
  } else {
    first
  }
}

// Orders loads as late as it can, unless ordering ahead would leave the tank less short. A liter
// that guests lack counts no more here than a liter below the reserve.
fn least_short(outlook: Outlook) -> Plan {
  claim is_sound(result, outlook)

  late = topped_up(outlook, plans.without_loads(outlook))
  if late.shortfall(outlook.reserve) == 0 { return settled(outlook, late) }
  early = topped_up(outlook, stocked_up(outlook))
  is_early_better = early.shortfall(outlook.reserve) < late.shortfall(outlook.reserve)
  settled(outlook, if is_early_better { early } else { late })
}

// Moves loads earlier or later, one at a time, for as long as that gives the plan a better rank.
fn rearranged(outlook: Outlook, take start: Plan, allowed: Int) -> Plan {
  proved require is_sound(start, outlook)
  claim is_sound(result, outlook) and unmet_in_all(result) <= max(unmet_in_all(old start), allowed)

  var best = start
  loop {
    var trial = copy best
    for day in reverse 0..outlook.max_loads.size {
      while trial.orders[day] > 0 {
        trial = moves.with_moved_load(trial, outlook, day, allowed) else break
      }
    }

    trial = settled(outlook, trial)
    if trial.rank(outlook.reserve, allowed) >= best.rank(outlook.reserve, allowed) { return best }
    best = trial
  }
}

// Tops up and puts off until nothing changes, since a load that's added or moved can make another
// one useful, or needless.
fn settled(outlook: Outlook, take start: Plan) -> Plan {
  proved require is_sound(start, outlook)
  claim is_sound(result, outlook)

  var best = start
  loop {
    before = copy best.orders
    best = moves.put_off(outlook, topped_up(outlook, best))
    if best.orders == before { return best }
  }
}

// Adds each load that's needed on the last day that's in time and has room, to give rain its
// chance.
fn topped_up(outlook: Outlook, take start: Plan) -> Plan {
  proved require is_sound(start, outlook)
  claim is_sound(result, outlook)

  var best = start
  var chances = List<Size>()  // The days on which another load may still fit, latest last.
  for today, max_loads in outlook.max_loads {
    invariant is_sound(best, outlook)

    if max_loads > 0 { chances.push(today) }
    while best.is_low(today, outlook.reserve) {
      day = chances.last() else break
      if moves.with_added_load(best, outlook, day) is some(trial) {
        // Rain may fill the tank between that day and this. Keep the chance for a later need.
        if not improves_on(trial, best, today, outlook.reserve) { break }
        best = trial
      } else {
        // A load that doesn't fit now never will, since more loads only raise the water.
        _ = chances.pop()
      }
    }
  }

  best
}

// Orders every load that fits, and then cancels those that aren't needed. This gets a dry year's
// water in before a wet year's storms take up the room.
fn stocked_up(outlook: Outlook) -> Plan {
  claim is_sound(result, outlook)

  var best = plans.without_loads(outlook)
  for day, max_loads in outlook.max_loads {
    for _ in 0..max_loads { best = moves.with_added_load(best, outlook, day) else break }
  }

  least = best.shortfall(outlook.reserve)
  for day in 0..outlook.max_loads.size {
    while best.orders[day] > 0 {
      trial = Move { size: outlook.load, from: day, to: none }.applied_to(best, outlook)
      if trial.shortfall(outlook.reserve) > least { break }
      best = trial
    }
  }

  best
}

fn improves_on(plan: Plan, other: Plan, day: Int, reserve: Liters) -> Bool {
  any year, replay in plan.replays {
    shortfall(replay.days[day], reserve) < shortfall(other.replays[year].days[day], reserve)
  }
}
