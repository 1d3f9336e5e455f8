// What deliveries are scheduled from. A day here is a position in the plan, counted from 0.
import ./part_loads { PartLoads }
import ./water { Flows, Liters, Tank }

pub data Outlook {
  tank: Tank,
  reserve: Liters,
  load: Liters,
  part_loads: PartLoads? = none,
  max_loads: List<u8>,       // for each day, how many loads the tanker could bring
  years: List<List<Flows>>,  // for each replayed year, each day's flows before any are proposed
} where every year in years { year.size == max_loads.size }

pub fn Outlook.offers(self, day: Int, count: u8, part: Liters) -> Bool {
  if count > @max_loads[day] { return false }
  if part == 0 { return true }
  sold = @part_loads else return false
  count > 0 and part < @load and sold.most_within(part, @load) == part
}
