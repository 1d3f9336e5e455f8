// What cistern.json says: the facts about the house that don't change from day to day.
import json { Json }
import time { Date }
import ./part_loads { PartLoads }
import ./price { Price }
import ./shape { Centimeters, Shape }
import ./water { Liters }

// The wettest day ever measured had 1,825 mm. That much on the largest roof still fits in Liters.
pub type Millimeters = F64 where 0.0 <= it <= 2000.0, "must be from 0 to 2,000 mm"
pub type SquareMeters = F64 where 0.0 <= it <= 500_000.0, "must be from 0 to 500,000 m2"
pub type Percent = F64 where 0.0 <= it <= 100.0, "must be from 0 to 100"

pub data Setup {
  shape: Shape,
  roof_m2: SquareMeters,
  runoff_percent: Percent = 85.0,        // how much of the roof's rain reaches the tank
  dipstick_error_cm: Centimeters = 1.0,  // how far off a reading may be, either way
  reserve_liters: Liters,
  tanker: Tanker,
} where reserve_liters < shape.capacity(), "reserve_liters must be less than the tank holds"

pub Setup is Json

pub type Weekday = mon | tue | wed | thu | fri | sat | sun

pub data Tanker {
  load_liters: Liters,
  loads_per_day: u8 = 1,
  weekdays: List<Weekday>,
  also_on: List<Date> = [],
  not_on: List<Date> = [],
  notice_days: Size = 1,
  part_loads: PartLoads? = none,
  price: Price? = none,
}
  where load_liters > 0, "load_liters must be more than 0",
    (part_loads?.least_liters else 0) <= load_liters, "least_liters must be from 1 to load_liters",
    (part_loads?.step_liters else 0) <= load_liters, "step_liters must be from 1 to load_liters"

// The water that this much rain puts in the tank.
pub fn Setup.runoff(self, rain: Millimeters) -> Liters {
  liters = rain * @roof_m2 * @runoff_percent / 100.0
  liters.round().to_int() else panic("the rain and the roof are finite")
}

// Whether a load that's ordered today could come on that date.
pub spec fn Tanker.can_come(self, date: Date, today: Date) -> Bool {
  date.day_number() >= today.day_number() + @notice_days
    and not @not_on.has(date)
    and (@also_on.has(date) or any day in @weekdays { Int(day) + 1 == date.weekday() })
}

// How many loads could be ordered today for that date, if `arranged` are already coming on it.
pub fn Tanker.free_loads(self, date: Date, today: Date, arranged: Size) -> u8 {
  claim result == if @can_come(date, today) { max(@loads_per_day - arranged, 0) } else { 0 }

  runs = @weekdays.has(Weekday.all[date.weekday() - 1]) or @also_on.has(date)
  if not runs or @not_on.has(date) or time.days_between(today, date) < @notice_days { return 0 }
  u8(max(Int(@loads_per_day) - arranged, 0))
}
