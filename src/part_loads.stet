// The sizes of part load that the tanker sells.
import ./water { Liters }

pub type PartLiters = Liters where it > 0, "must be from 1 to load_liters"

pub data PartLoads { least_liters: PartLiters, step_liters: PartLiters }

// Whether there's a part load of this size, if a whole one is `load`.
pub spec fn PartLoads.sells(self, liters: Int, load: Int) -> Bool {
  @least_liters <= liters < load and (liters - @least_liters) % @step_liters == 0
}

// The most that one day's order can have within this limit, in whole loads and one part load.
pub fn PartLoads.most_within(self, limit: Liters, load: Liters) -> Liters {
  require load > 0
  claim result <= limit and (result % load == 0 or @sells(result % load, load))

  part = limit % load
  limit - if part < @least_liters { part } else { (part - @least_liters) % @step_liters }
}
