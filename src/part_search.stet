// Searches for a plan, for a tanker that sells part loads.
import random { Rng }
import ./fitting { Fitted, Fitter, Wish }
import ./moves
import ./outlook { Outlook }
import ./part_loads { PartLoads }
import ./plans { Goal, Plan, Rank, is_sound }
import ./water { Liters }

const tries_per_tanker_day = 200  // from each start

// Following one year through one day is 1 of work, and each day takes some more, whatever the
// years. The limit comes to about a second. It's a count and not a time, so that the same files
// give the same plan on any machine.
const max_work = 1_500_000_000
const work_per_day = 30

// Each of `known` is the orders of a plan to start from.
pub fn best_plan(outlook: Outlook, sold: PartLoads, known: [List<Liters>], goal: Goal) -> Plan {
  claim is_sound(result, outlook)

  enlarged_and_put_off(outlook, sold, searched(outlook, sold, known, goal))
}

// Enlarges part loads and puts loads off until nothing changes. Neither leaves any day shorter.
fn enlarged_and_put_off(outlook: Outlook, sold: PartLoads, take start: List<Liters>) -> Plan {
  claim is_sound(result, outlook)

  var orders = start
  loop {
    best = moves.put_off(outlook, plans.checked(outlook, enlarged(outlook, sold, orders)))
    if best.orders == orders { return best }
    orders = best.orders
  }
}

// Makes each part load as large as it can be, up to a whole one, with every order still fitting.
fn enlarged(outlook: Outlook, sold: PartLoads, orders: [Liters]) -> List<Liters> {
  var fitter = Fitter(outlook, sold)
  fitter.fitted(orders.map(liters => at_least(liters, outlook.load))).orders
}

// Improves on these orders, and on those that take the most that fits on every tanker day. The
// result ranks no worse than any of them.
fn searched(outlook: Outlook, sold: PartLoads, known: [List<Liters>], goal: Goal) -> List<Liters> {
  load = outlook.load
  var fitter = Fitter(outlook, sold)
  fullest = fitter.fitted(outlook.max_loads.map(count => Wish { least: 0, most: count * load }))

  // Loads that may shrink are easier to improve on, but only those that can't are sure to do as
  // well.
  all = known + [fullest.orders]
  starts = all.map(orders => orders.map(liters => up_to(liters.ceil_div(load), load, sold)))
    + all.map(orders => orders.map(liters => at_least(liters, load)))

  days = outlook.max_loads.size
  tanker_days = List.filled_by(days, day => day).filter(day => outlook.max_loads[day] > 0)
  if tanker_days.is_empty() { return fullest.orders }
  ranks = starts.map(start => rank(fitter.fitted(start), goal))
  tries_left = max_work / (days * (outlook.years.size + work_per_day))
  var search = Search { fitter, sold, goal, tanker_days, tries_left, rng: random.new(0) }

  // The best start comes first, since a long plan may use up all the tries on it.
  var best = fullest
  for i in List.filled_by(starts.size, it => it).sorted_by(it => ranks[it]) {
    found = search.improved(outlook, starts[i])
    if rank(found, goal) < rank(best, goal) { best = found }
  }

  best.orders
}

data Search {
  fitter: Fitter,
  sold: PartLoads,
  goal: Goal,
  tanker_days: List<Int>,
  tries_left: Int,
  rng: Rng,
}

// Changes a few days' wishes at a time, and keeps each change that helps.
fn Search.improved(edit self, outlook: Outlook, take start: List<Wish>) -> Fitted {
  tries = min(tries_per_tanker_day * @tanker_days.size, @tries_left)
  @tries_left -= tries

  load = outlook.load
  var wishes = start
  var best = @fitter.fitted(wishes)
  for _ in 0..tries {
    var changed = copy wishes
    change = changes[@rng.below(changes.size)]
    for day in nearby(@tanker_days, change.max_days, edit @rng) {
      count = change.count_after(best.orders[day].ceil_div(load), outlook.max_loads[day], edit @rng)
      changed[day] = change.wish(count, load, @sold, edit @rng)
    }

    // Keeping a tie lets loads drift to where a later change can save one. But a narrowed wish
    // would get in its way.
    trial = @fitter.fitted(changed)
    (before, after) = (rank(best, @goal), rank(trial, @goal))
    if after > before or (after == before and change != :any_size) { continue }

    // A wish that wasn't met mustn't go on taking room from the days before it.
    for day, liters in trial.orders {
      if liters < changed[day].least { changed[day] = up_to(liters.ceil_div(load), load, @sold) }
    }

    wishes = changed
    best = trial
  }

  best
}

// Lower is better. Of two plans that serve as well, the one with fewer loads wins.
fn rank(fitted: Fitted, goal: Goal) -> (Rank, Int) {
  (goal.rank(fitted.lack, fitted.shortfall), fitted.loads)
}

// Picks a few of these days, mostly one after another.
fn nearby(days: [Int], max_days: Int, edit rng: Rng) -> List<Int> {
  var picked = List<Int>(), at = rng.below(days.size)
  for _ in 0..=rng.below(max_days) {
    picked.push(days.get(at) else break)
    at += if rng.below(4) == 0 { 2 + rng.below(4) } else { 1 }
  }

  picked
}

// What a try asks of each day's last load, and how often it changes the day's count. Taking the
// most that fits isn't always best, since it can leave room that no later load is the size for.
table Change | max_days: Int | recount_percent: Int {
  any_size   | 4             | 75
  part_only  | 6             | 25
  larger     | 3             | 25
}

const changes: List<Change> = [:any_size, :any_size, :any_size, :part_only, :larger]

fn Change.count_after(self, count: Int, most: Int, edit rng: Rng) -> Int {
  if rng.below(100) >= @recount_percent { return count }
  if count == most or (count > 0 and rng.below(2) == 0) { count - 1 } else { count + 1 }
}

fn Change.wish(self, count: Int, load: Liters, sold: PartLoads, edit rng: Rng) -> Wish {
  usual = up_to(count, load, sold)
  if usual.least == usual.most { return usual }
  match self {
    :any_size => usual
    :part_only => Wish { ..usual, most: usual.most - 1 }
    :larger => {
      last = sold.most_within(min(sold.least_liters + rng.below(load), load), load)
      Wish { ..usual, least: usual.most - load + last }
    }
  }
}

// Wishes for this many loads, of which the last may be a part load.
fn up_to(count: Int, load: Liters, sold: PartLoads) -> Wish {
  Wish {
    least: if count == 0 { 0 } else { (count - 1) * load + sold.least_liters },
    most: count * load,
  }
}

// Wishes for no less than this, and for no more loads.
fn at_least(liters: Liters, load: Liters) -> Wish {
  Wish { least: liters, most: liters.round_up(load) }
}
