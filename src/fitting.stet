// Fits each day's order to the room in the tank, once the days are chosen. The search for part
// loads does that thousands of times, so this follows all the years side by side, and keeps only
// their levels. What it proposes is replayed and checked in plans.stet.
import ./outlook { Outlook }
import ./part_loads { PartLoads }
import ./water { Liters }

// What to order on one day. Earlier orders leave room for `least`, and it takes what fits of
// `most`.
pub data Wish { least: Size, most: Size }

// The liters to order on each day, and what they come to over all days and years.
pub data Fitted { orders: List<Liters>, lack: Int = 0, shortfall: Int = 0, loads: Int = 0 }

// Liters in 32 bits, so that a vector instruction takes twice as many years.
type Amount = i32 where 0 <= it <= 1_000_000_000

// One day of the plan, with an item in each list for each year.
data DayByYear {
  inflows: List<Amount>,
  losses: List<Amount>,
  demands: List<Amount>,
  ceilings: List<Amount>,  // the most that the morning's level and the day's order may add up to
}

pub type Fitter {
  capacity: Amount,
  start: List<Amount>,
  reserve: Amount,
  load: Liters,
  sold: PartLoads,
  days: List<DayByYear>,
}

pub fn Fitter.new(outlook: Outlook, sold: PartLoads) -> Fitter {
  capacity = outlook.tank.capacity
  days = List.filled_by(outlook.max_loads.size, i => DayByYear {
    // Whatever is more than the tank holds overflows.
    inflows: outlook.years.map(year => Amount(min(year[i].rain + year[i].delivered, capacity))),
    losses: outlook.years.map(year => Amount(year[i].loss)),
    demands: outlook.years.map(year => Amount(year[i].demand)),
    ceilings: List.filled(outlook.years.size, Amount(0)),
  })

  Fitter {
    capacity: Amount(capacity),
    start: List.filled(outlook.years.size, Amount(outlook.tank.level)),
    reserve: Amount(outlook.reserve),
    load: outlook.load,
    sold,
    days,
  }
}

// Gives each day in turn the most that fits in every year and leaves room for the later days'
// least. If the wishes can't all be met, some get less than their least.
pub simd fn Fitter.fitted(edit self, wishes: [Wish]) -> Fitted {
  var highest = List.filled(@start.size, @capacity)
  for i in reverse 0..@days.size {
    @days[i].leave_room(edit highest, Amount(min(wishes[i].least, @capacity)), @capacity)
  }

  var fitted = Fitted { orders: List.filled(@days.size, Liters(0)) }, levels = copy @start
  for i, day in @days {
    if wishes[i].most > 0 {
      fitted.orders[i] = @sold.most_within(min(wishes[i].most, day.room(levels, @capacity)), @load)
      fitted.loads += fitted.orders[i].ceil_div(@load)
    }

    (lack, shortfall) = day.pass(edit levels, Amount(fitted.orders[i]), @capacity, @reserve)
    fitted.lack += lack
    fitted.shortfall += shortfall
  }

  fitted
}

// Takes the highest levels on this evening that leave room for the later orders, and turns them
// into the highest on this morning that leave room for an order of `least` too.
inline fn DayByYear.leave_room(edit self, edit highest: [Amount], least: Amount, capacity: Amount) {
  require highest.size == @inflows.size == @losses.size == @demands.size == @ceilings.size

  for year in 0..highest.size {
    held = min(min(highest[year] + @demands[year], capacity) + @losses[year], capacity)
    ceiling = max(held - @inflows[year], 0)
    @ceilings[year] = ceiling
    may_overflow = (least == 0) & (held == capacity)
    highest[year] = if may_overflow { capacity } else { max(ceiling - least, 0) }
  }
}

inline fn DayByYear.room(self, levels: [Amount], capacity: Amount) -> Int {
  require levels.size == @ceilings.size

  var room: i32 = capacity
  for year in 0..levels.size { room = min(room, @ceilings[year] - levels[year]) }
  max(room, 0)
}

// Takes the levels from morning to evening, and returns the day's lack and shortfall.
inline fn DayByYear.pass(
  self,
  edit levels: [Amount],
  ordered: Amount,
  capacity: Amount,
  reserve: Amount,
) -> (Int, Int) {
  require levels.size == @inflows.size == @losses.size == @demands.size

  var lack = 0, shortfall = 0
  for year in 0..levels.size {
    held = min(min(levels[year] + ordered, capacity) + @inflows[year], capacity)
    left = max(held - @losses[year], 0) - @demands[year]
    levels[year] = max(left, 0)
    lack += Int(max(-left, 0))
    shortfall += Int(max(reserve - left, 0))
  }

  (lack, shortfall)
}
