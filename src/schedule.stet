// Chooses among the plans that the searches find, so that the guests come first.
import ./moves
import ./outlook { Outlook }
import ./part_loads { PartLoads }
import ./part_search
import ./plans { Plan, is_sound, unmet_in_all }
import ./water { Liters }
import ./whole_search

// Looks for the least shortfall, among plans in which guests lack no more than they would with no
// reserve, or with whole loads alone.
pub fn plan(outlook: Outlook) -> Plan {
  claim is_sound(result, outlook)

  // Every liter that the owner pays for is replayed, and none spills on the day of an order.
  claim every year, replay in result.replays {
    every i, day in replay.days {
      day.delivered - outlook.years[year][i].delivered == result.orders[i]
        and (result.orders[i] == 0 or day.overflow == 0)
    }
  }

  // These give `reserve_costs_guests_nothing` and `part_loads_cost_guests_nothing`.
  claim unmet_in_all(result)
    <= unmet_in_all(whole_search.best_plan(Outlook { ..outlook, part_loads: none }))
  claim if outlook.part_loads is some(sold) {
    unreserved = unmet_in_all(for_guests(Outlook { ..outlook, reserve: 0 }, sold))
    unmet_in_all(result) <= unreserved
      and (outlook.reserve > 0 or unmet_in_all(result) == unreserved)
  } else {
    unmet_in_all(result) == unmet_in_all(whole_search.best_plan(outlook))
  }

  sold = outlook.part_loads else return whole_search.best_plan(outlook)
  if outlook.reserve == 0 { return for_guests(outlook, sold) }
  whole = whole_search.best_plan(Outlook { ..outlook, part_loads: none })
  if whole.lack() == 0 { return with_part_loads(outlook, sold, whole, rival: whole) }
  with_part_loads(outlook, sold, whole, rival: for_guests(Outlook { ..outlook, reserve: 0 }, sold))
}

// The reserve is there to protect the guests, so asking for one never costs them water.
pub proof fn reserve_costs_guests_nothing(outlook: Outlook) {
  claim if plan(outlook) returns reserved {
    if plan(Outlook { ..outlook, reserve: 0 }) returns unreserved {
      unmet_in_all(reserved) <= unmet_in_all(unreserved)
    }
  }
}

pub proof fn part_loads_cost_guests_nothing(outlook: Outlook) {
  claim if plan(outlook) returns with_parts {
    if plan(Outlook { ..outlook, part_loads: none }) returns whole {
      unmet_in_all(with_parts) <= unmet_in_all(whole)
    }
  }
}

// The plan, with part loads, for an outlook that has no reserve.
fn for_guests(outlook: Outlook, sold: PartLoads) -> Plan {
  claim is_sound(result, outlook)
  claim unmet_in_all(result)
    <= unmet_in_all(whole_search.best_plan(Outlook { ..outlook, part_loads: none }))

  whole = whole_search.best_plan(Outlook { ..outlook, part_loads: none })
  with_part_loads(outlook, sold, whole, rival: whole)
}

// Looks for a plan in which guests lack no more than in either of these. The plan of whole loads
// stays unless another has less lack or less shortfall.
fn with_part_loads(outlook: Outlook, sold: PartLoads, whole: Plan, rival: Plan) -> Plan {
  proved require is_sound(whole, outlook) and is_sound(rival, outlook)
  claim is_sound(result, outlook)
  claim unmet_in_all(result) <= min(unmet_in_all(whole), unmet_in_all(rival))

  reserve = outlook.reserve
  allowed = min(whole.lack(), rival.lack())
  if whole.rank(reserve, allowed) == (allowed, 0) { return whole }
  known = [whole.orders, rival.orders]
  found = tidied(outlook, sold, part_search.searched(outlook, sold, known, allowed))
  best = if rival.rank(reserve, allowed) < found.rank(reserve, allowed) { rival } else { found }
  if best.rank(reserve, allowed) < whole.rank(reserve, allowed) { best } else { whole }
}

// Enlarges part loads and puts loads off until nothing changes. Neither leaves any day shorter.
fn tidied(outlook: Outlook, sold: PartLoads, take proposed: List<Liters>) -> Plan {
  claim is_sound(result, outlook)

  var orders = proposed
  loop {
    best =
      moves.put_off(outlook, plans.checked(outlook, part_search.enlarged(outlook, sold, orders)))
    if best.orders == orders { return best }
    orders = best.orders
  }
}
