// What deliveries are scheduled from. A day here is a position in the plan, counted from 0.
import ./part_loads { PartLoads }
import ./water { Flows, Liters, Tank }

pub data Outlook {
  tank: Tank,
  reserve: Liters,
  load: Liters,
  part_loads: PartLoads? = none,
  max_loads: List<u8>,       // for each day, how many loads the tanker could bring
  years: List<List<Flows>>,  // for each replayed year, each day's flows before any are proposed
} where every year in years { year.size == max_loads.size }

// Whether the tanker could bring an order of this many liters on that day. It comes in whole loads,
// and whatever is left over has to be a part load that it sells.
pub spec fn Outlook.can_bring(self, day: Int, liters: Int) -> Bool {
  @max_loads.get(day) is some(count)
    and liters <= count * @load
    and if liters > 0 and liters % @load > 0 {
      @part_loads is some(sold) and sold.sells(liters % @load, @load)
    }
}

pub fn Outlook.offers(self, day: Int, liters: Size) -> Bool {
  claim if result { @can_bring(day, liters) }

  if liters > Int(@max_loads[day]) * @load { return false }
  part = @part_load_in(liters)
  part == 0 or (@part_loads is some(sold) and sold.most_within(part, @load) == part)
}

// Whether an order of this many liters leaves one of that day's loads unused.
pub fn Outlook.has_spare_load(self, day: Int, liters: Liters) -> Bool {
  liters + @load <= Int(@max_loads[day]) * @load
}

// The size of an order's part load, or 0 if it has none.
pub fn Outlook.part_load_in(self, liters: Size) -> Liters {
  if liters == 0 { 0 } else { liters % @load }
}
