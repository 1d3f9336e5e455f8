// Proposes how many liters to order on each day, from a tanker that sells part loads.
import ./schedule { Outlook }
import ./sizes { PartLoads }
import ./sizing { Sizer, Wish }
import ./water { Liters }

// Takes the most that fits on every tanker day.
pub fn fullest(outlook: Outlook, sold: PartLoads) -> List<Liters> {
  var sizer = Sizer(outlook, sold)
  sizer.sized(outlook.max_loads.map(count => Wish { least: 0, most: count * outlook.load })).liters
}

// Makes each part load as large as it can be, up to a whole one, with every order still fitting.
pub fn enlarged(outlook: Outlook, sold: PartLoads, liters: [Liters]) -> List<Liters> {
  var sizer = Sizer(outlook, sold)
  sizer.sized(liters.map(amount => at_least(amount, outlook.load))).liters
}

// Wishes for no less than this, and for no more loads.
fn at_least(liters: Liters, load: Liters) -> Wish {
  Wish { least: liters, most: liters.round_up(load) }
}
