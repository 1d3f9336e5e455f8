// Searches for a plan of whole loads.
import ./moves { Move }
import ./outlook { Outlook }
import ./plans { Goal, Plan, is_sound, shortfall, unmet_in_all }
import ./water { Liters }

// Looks for the least shortfall, among plans of whole loads in which guests lack no more than they
// would with no reserve.
pub fn best_plan(outlook: Outlook) -> Plan {
  claim is_sound(result, outlook)
  claim unmet_in_all(result) <= unmet_in_all(least_short(Outlook { ..outlook, reserve: 0 }))
  claim if outlook.reserve == 0 { unmet_in_all(result) == unmet_in_all(least_short(outlook)) }

  reserved = least_short(outlook)
  if outlook.reserve == 0 or reserved.lack() == 0 { return reserved }
  unreserved = least_short(Outlook { ..outlook, reserve: 0 })
  goal = Goal { reserve: outlook.reserve, allowed_lack: unreserved.lack() }
  if reserved.lack() <= goal.allowed_lack { return reserved }

  // Either can be the nearer to the best plan, but only the first is sure to serve the guests.
  first = moved_to_better_days(outlook, unreserved, goal)
  second = moved_to_better_days(outlook, reserved, goal)
  if second.rank(goal) < first.rank(goal) { second } else { first }
}

// Orders loads as late as it can, unless ordering ahead would leave the tank less short. A liter
// that guests lack counts no more here than a liter below the reserve.
pub fn least_short(outlook: Outlook) -> Plan {
  claim is_sound(result, outlook)

  late = topped_up(outlook, plans.without_loads(outlook))
  if late.shortfall(outlook.reserve) == 0 { return topped_up_and_put_off(outlook, late) }
  early = topped_up(outlook, stocked_up(outlook))
  is_early_better = early.shortfall(outlook.reserve) < late.shortfall(outlook.reserve)
  topped_up_and_put_off(outlook, if is_early_better { early } else { late })
}

// Moves loads earlier or later, one at a time, for as long as that gives the plan a better rank.
fn moved_to_better_days(outlook: Outlook, take start: Plan, goal: Goal) -> Plan {
  proved require is_sound(start, outlook)
  claim is_sound(result, outlook)
  claim unmet_in_all(result) <= max(unmet_in_all(old start), goal.allowed_lack)

  var best = start
  loop {
    var trial = copy best
    for day in reverse 0..outlook.max_loads.size {
      while trial.orders[day] > 0 {
        trial = moves.with_moved_load(outlook, trial, day, goal) else break
      }
    }

    trial = topped_up_and_put_off(outlook, trial)
    if trial.rank(goal) >= best.rank(goal) { return best }
    best = trial
  }
}

// Tops up and puts off until nothing changes, since a load that's added or moved can make another
// one useful, or needless.
fn topped_up_and_put_off(outlook: Outlook, take start: Plan) -> Plan {
  proved require is_sound(start, outlook)
  claim is_sound(result, outlook)

  var best = start
  loop {
    before = copy best.orders
    best = moves.put_off(outlook, topped_up(outlook, best))
    if best.orders == before { return best }
  }
}

// Adds each load that's needed on the last day that's in time and has room, to give rain its
// chance.
fn topped_up(outlook: Outlook, take start: Plan) -> Plan {
  proved require is_sound(start, outlook)
  claim is_sound(result, outlook)

  var best = start
  var chances = List<Size>()  // The days on which another load may still fit, latest last.
  for today, max_loads in outlook.max_loads {
    if max_loads > 0 { chances.push(today) }
    while best.is_low(today, outlook.reserve) {
      day = chances.last() else break
      if moves.with_added_load(outlook, best, day) is some(trial) {
        // Rain may fill the tank between that day and this. Keep the chance for a later need.
        if not improves_on(trial, best, today, outlook.reserve) { break }
        best = trial
      } else {
        // A load that doesn't fit now never will, since more loads only raise the water.
        _ = chances.pop()
      }
    }
  }

  best
}

fn improves_on(plan: Plan, other: Plan, day: Int, reserve: Liters) -> Bool {
  any year, replay in plan.replays {
    shortfall(replay.days[day], reserve) < shortfall(other.replays[year].days[day], reserve)
  }
}

// Orders every load that fits, and then cancels those that aren't needed. This gets a dry year's
// water in before a wet year's storms take up the room.
fn stocked_up(outlook: Outlook) -> Plan {
  claim is_sound(result, outlook)

  var best = plans.without_loads(outlook)
  for day, max_loads in outlook.max_loads {
    for _ in 0..max_loads { best = moves.with_added_load(outlook, best, day) else break }
  }

  least = best.shortfall(outlook.reserve)
  for day in 0..outlook.max_loads.size {
    while best.orders[day] > 0 {
      trial = Move { size: outlook.load, from: day, to: none }.applied_to(best, outlook)
      if trial.shortfall(outlook.reserve) > least { break }
      best = trial
    }
  }

  best
}
