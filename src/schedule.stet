// Chooses among the plans that the searches find, so that the guests come first.
import ./outlook { Outlook }
import ./part_loads { PartLoads }
import ./part_search
import ./plans { Goal, Plan, is_sound, unmet_in_all }
import ./whole_search

// Looks for the least shortfall, among plans in which guests lack no more than they would with no
// reserve, or with whole loads alone.
pub fn plan(outlook: Outlook) -> Plan {
  claim is_sound(result, outlook)

  // Every liter that the owner pays for is replayed, and none spills on the day of an order.
  claim every year, replay in result.replays {
    every i, day in replay.days {
      day.delivered - outlook.years[year][i].delivered == result.orders[i]
        and (result.orders[i] == 0 or day.overflow == 0)
    }
  }

  // These give `reserve_costs_guests_nothing` and `part_loads_cost_guests_nothing`.
  claim unmet_in_all(result)
    <= unmet_in_all(whole_search.best_plan(Outlook { ..outlook, part_loads: none }))
  claim if outlook.part_loads is some(sold) {
    unreserved = unmet_in_all(unreserved_plan(Outlook { ..outlook, reserve: 0 }, sold))
    unmet_in_all(result) <= unreserved
      and (outlook.reserve > 0 or unmet_in_all(result) == unreserved)
  } else {
    unmet_in_all(result) == unmet_in_all(whole_search.best_plan(outlook))
  }

  sold = outlook.part_loads else return whole_search.best_plan(outlook)
  if outlook.reserve == 0 { return unreserved_plan(outlook, sold) }
  whole = whole_search.best_plan(Outlook { ..outlook, part_loads: none })

  // If guests lack nothing, giving up the reserve can't serve them better.
  if whole.lack() == 0 {
    return with_part_loads(outlook, sold, whole, unreserved: none)
  }

  unreserved = unreserved_plan(Outlook { ..outlook, reserve: 0 }, sold)
  with_part_loads(outlook, sold, whole, unreserved)
}

// The reserve is there to protect the guests, so asking for one never costs them water.
pub proof fn reserve_costs_guests_nothing(outlook: Outlook) {
  claim if plan(outlook) returns reserved {
    if plan(Outlook { ..outlook, reserve: 0 }) returns unreserved {
      unmet_in_all(reserved) <= unmet_in_all(unreserved)
    }
  }
}

pub proof fn part_loads_cost_guests_nothing(outlook: Outlook) {
  claim if plan(outlook) returns with_parts {
    if plan(Outlook { ..outlook, part_loads: none }) returns whole {
      unmet_in_all(with_parts) <= unmet_in_all(whole)
    }
  }
}

// The plan, with part loads, for an outlook that has no reserve.
fn unreserved_plan(outlook: Outlook, sold: PartLoads) -> Plan {
  claim is_sound(result, outlook)
  claim unmet_in_all(result)
    <= unmet_in_all(whole_search.best_plan(Outlook { ..outlook, part_loads: none }))

  whole = whole_search.best_plan(Outlook { ..outlook, part_loads: none })
  with_part_loads(outlook, sold, whole, unreserved: none)
}

// Keeps the plan of whole loads, unless another has less lack or less shortfall. If the plan with
// no reserve is given, guests lack no more than in that one either.
fn with_part_loads(outlook: Outlook, sold: PartLoads, whole: Plan, unreserved: Plan?) -> Plan {
  proved require is_sound(whole, outlook) and is_sound(unreserved else whole, outlook)
  claim is_sound(result, outlook)
  claim unmet_in_all(result) <= min(unmet_in_all(whole), unmet_in_all(unreserved else whole))

  if whole.lack() == 0 and whole.shortfall(outlook.reserve) == 0 { return whole }

  // The search is random, so a second start helps even if it's from the same plan.
  second = unreserved else whole
  goal = Goal { reserve: outlook.reserve, allowed_lack: min(whole.lack(), second.lack()) }
  found = part_search.best_plan(outlook, sold, [whole.orders, second.orders], goal)
  best = if second.rank(goal) < found.rank(goal) { second } else { found }
  if best.rank(goal) < whole.rank(goal) { best } else { whole }
}
