// Changes a plan one load at a time, and keeps it sound.
import ./outlook { Outlook }
import ./plans { Goal, Plan, is_sound, shortfall }
import ./water { Flows, Liters, Tank }

// Takes a load from one day to another. With no `from` it's a new load, and with no `to` it's
// canceled.
pub data Move { size: Liters, from: Int?, to: Int? }

// What a move would add to the lack and the shortfall, and the first day that it would leave
// shorter.
pub data Effect { lack: Int = 0, shortfall: Int = 0, first_shorter: Int? = none }

// Returns none if a delivery would no longer fit. This is far quicker than making the move, since
// it only follows each year until its level is back where it was.
pub fn Move.preview(self, plan: Plan, outlook: Outlook) -> Effect? {
  moved_days = [@from, @to].filter_map(it => it)
  (some(first), some(last)) = (moved_days.min(), moved_days.max()) else return Effect {}
  var effect = Effect {}
  for year, replay in plan.replays {
    flows = outlook.years[year]
    var tank = Tank { ..outlook.tank, level: replay.days[first].start }
    for i in first..replay.days.size {
      before = replay.days[i]
      if i > last and tank.level == before.start { break }
      delivered = before.delivered + @size * (Int(@to == i) - Int(@from == i))
      day = water.pass_day(tank, Flows { ..flows[i], delivered })
      if day.overflow > 0 and delivered > flows[i].delivered { return none }

      added = shortfall(day, outlook.reserve) - shortfall(before, outlook.reserve)
      if added > 0 { effect.first_shorter = min(effect.first_shorter else i, i) }
      effect.shortfall += added
      effect.lack += day.unmet - before.unmet
      tank.level = day.end
    }
  }

  effect
}

// Makes a move that's known to fit.
pub fn Move.applied_to(self, plan: Plan, outlook: Outlook) -> Plan {
  proved require is_sound(plan, outlook)
  claim is_sound(result, outlook)

  var orders = copy plan.orders
  if @from is some(day) { orders[day] -= @size }
  if @to is some(day) { orders[day] += @size }
  plans.checked(outlook, orders)
}

// Adds a whole load on that day. Returns none if the tanker can't bring it, or any of the plan's
// deliveries would no longer fit.
pub fn with_added_load(outlook: Outlook, plan: Plan, day: Int) -> Plan? {
  proved require is_sound(plan, outlook)
  claim if result is some(changed) { is_sound(changed, outlook) }

  if not outlook.has_spare_load(day, plan.orders[day]) { return none }

  // It takes no replay to see that a load doesn't fit, and most fail on their own day.
  if outlook.load > room_left(plan, day, outlook.tank.capacity) { return none }
  move = Move { size: outlook.load, from: none, to: day }
  if move.preview(plan, outlook) is none { return none }
  move.applied_to(plan, outlook)
}

// How much more the tank could take on that day, in the year when it's fullest.
fn room_left(plan: Plan, day: Int, capacity: Liters) -> Int {
  fullest =
    plan.replays.map(replay => replay.days[day]).map(it => it.start + it.rain + it.delivered)
  capacity - (fullest.max() else 0)
}

// Makes each load as late as it can be without leaving any day shorter.
pub fn put_off(outlook: Outlook, take start: Plan) -> Plan {
  proved require is_sound(start, outlook)
  claim is_sound(result, outlook)

  var best = start
  for day in reverse 0..outlook.max_loads.size {
    part = outlook.part_load_in(best.orders[day])
    while best.orders[day] > part {
      best = with_later_load(outlook, best, day, outlook.load) else break
    }

    if part > 0 {
      best = with_later_load(outlook, best, day, part) else continue
    }
  }

  best
}

// Moves that day's load of this size later, or cancels it if no day needs it. Returns none if it
// has to stay.
fn with_later_load(outlook: Outlook, plan: Plan, day: Int, size: Liters) -> Plan? {
  proved require is_sound(plan, outlook)
  claim if result is some(changed) { is_sound(changed, outlook) }

  cancel = Move { size, from: day, to: none }
  without = cancel.preview(plan, outlook) else panic("less water still fits")
  needed_on = without.first_shorter else return cancel.applied_to(plan, outlook)
  for later in reverse day + 1..needed_on + 1 {
    if not outlook.has_spare_load(later, plan.orders[later]) { continue }
    if size < outlook.load and outlook.part_load_in(plan.orders[later]) > 0 { continue }
    move = Move { ..cancel, to: later }
    if move.preview(plan, outlook) is not none { return move.applied_to(plan, outlook) }
  }

  none
}

// Moves one of that day's loads to the nearby day that ranks best. Returns none if it's best where
// it is.
pub fn with_moved_load(outlook: Outlook, plan: Plan, day: Int, goal: Goal) -> Plan? {
  proved require is_sound(plan, outlook)
  claim if result is some(changed) { is_sound(changed, outlook) }

  (lack, short) = (plan.lack(), plan.shortfall(goal.reserve))
  var best: Int? = none, best_rank = goal.rank(lack, short)
  (first, last) = reach(plan.orders, day)
  for other in first..=last {
    if other == day or not outlook.has_spare_load(other, plan.orders[other]) { continue }
    effect = Move { size: outlook.load, from: day, to: other }.preview(plan, outlook) else continue
    rank = goal.rank(lack + effect.lack, short + effect.shortfall)
    if rank < best_rank {
      best_rank = rank
      best = other
    }
  }

  Move { size: outlook.load, from: day, to: try best }.applied_to(plan, outlook)
}

// The first and last days to which a load may move: those of the second order before it and the
// second after. A longer move seldom helps, and trying them all would make a long plan slow.
fn reach(orders: [Liters], day: Int) -> (Int, Int) {
  order_days = List.filled_by(orders.size, i => i).filter(i => orders[i] > 0)
  at = order_days.count(other => other < day)
  (order_days.get(at - 2) else 0, order_days.get(at + 2) else orders.size - 1)
}
