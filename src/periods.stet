// Works out how much water left the tank between each reading and the next.
import time { Date }
import ./logbook { Logbook, Reading }
import ./setup { Setup }
import ./water { Liters }

// A reading in liters. The truth may be `doubt` liters more or less.
pub data Sounding { date: Date, liters: Liters, doubt: Liters }

// A period that's set aside can show that too much water went, but never that too little did.
pub data Period {
  from: Sounding,
  to: Sounding,
  guest_nights: Int,
  rain: Int,  // what's known to have stayed in the tank
  delivered: Int,
  set_aside: Reason? = none,
}

pub fn Period.is_measured(self) -> Bool { @set_aside is none }

pub fn Period.days(self) -> Int { time.days_between(@from.date, @to.date) }

pub fn Period.guests_per_night(self) -> F64 { F64(@guest_nights) / F64(@days()) }

fn Period.supply(self) -> Int { @from.liters + @rain + @delivered }

// The water that was used or lost. If the period is set aside, it's the least that was.
pub fn Period.drawn(self) -> Int { @supply() - @to.liters }

// Returns none unless the second starts where the first ends.
pub fn joined(first: Period, second: Period) -> Period? {
  if first.to != second.from { return none }
  Period {
    from: first.from,
    to: second.to,
    guest_nights: first.guest_nights + second.guest_nights,
    rain: first.rain + second.rain,
    delivered: first.delivered + second.delivered,
    set_aside: first.set_aside else second.set_aside,
  }
}

// A period that's set aside would blur a measured one, so this keeps the two kinds apart.
pub fn joined_if_alike(first: Period, second: Period) -> Period? {
  if first.is_measured() == second.is_measured() { joined(first, second) } else { none }
}

// Why two readings can't show what was drawn between them.
pub table Reason | words: Str {
  unknown_rain   | "rain.csv doesn't cover it"
  overflow       | "rain may have overflowed"
  empty          | "the tank may have run dry"
}

pub data Skipped { from: Date, to: Date, reason: Reason }

// The periods run from the first reading to the last. `skipped` has each run that's set aside.
pub data History { periods: List<Period> = [], skipped: List<Skipped> = [] }

pub fn History.measured(self) -> List<Period> { @periods.filter(period => period.is_measured()) }

pub fn history(log: Logbook, house: Setup) -> History {
  var found = History {}
  for i in 1..log.readings.size {
    from = sounding(log.readings[i - 1], house)
    to = sounding(log.readings[i], house)
    period = measure(from, to, log, house.shape.capacity())
    if period.set_aside is some(reason) {
      found.skip(Skipped { from: from.date, to: to.date, reason })
    }

    found.periods.push(period)
  }

  found
}

fn History.skip(edit self, next: Skipped) {
  if edit @skipped.last() is some(last) and last.to == next.from and last.reason == next.reason {
    last.to = next.to
  } else {
    @skipped.push(next)
  }
}

fn sounding(reading: Reading, house: Setup) -> Sounding {
  liters = house.shape.liters_at(reading.depth_cm)
  least = house.shape.liters_at(reading.depth_cm - house.dipstick_error_cm)
  most = house.shape.liters_at(reading.depth_cm + house.dipstick_error_cm)
  Sounding { date: reading.date, liters, doubt: max(most - liters, liters - least) }
}

fn measure(from: Sounding, to: Sounding, log: Logbook, capacity: Liters) -> Period {
  var period = Period { from, to, guest_nights: 0, rain: 0, delivered: 0 }
  if from.liters <= from.doubt or to.liters <= to.doubt { period.set_aside_for(:empty) }

  var mornings = List<Morning>()
  for date in logbook.dates_until(from.date, to.date) {
    mornings.push(Morning { supply: period.supply(), guest_nights: period.guest_nights })
    period.delivered += log.deliveries_on(date).sum()
    period.guest_nights += log.guests_on(date)
    rain = log.rain_on(date) else {
      period.set_aside_for(:unknown_rain)
      continue
    }

    // The use isn't known yet, so suppose that there was none. A logged delivery is what went into
    // the tank, so only rain can spill.
    room = max(capacity - period.supply(), 0)
    if rain > room { period.set_aside_for(:overflow) }
    period.rain += min(rain, room)
  }

  if may_have_run_dry(period, mornings) { period.set_aside_for(:empty) }
  period
}

// A period's totals up to one of its mornings.
data Morning { supply: Int, guest_nights: Int }

// The tank can run dry and be refilled between two readings. The rates aren't known yet, so this
// spreads the draw by days, as if it were all loss, and by guests, as if it were all use.
fn may_have_run_dry(period: Period, mornings: [Morning]) -> Bool {
  for days, morning in mornings {
    by_days = F64(days) / F64(period.days())
    by_guests = F64(morning.guest_nights) / F64(max(period.guest_nights, 1))
    left = F64(morning.supply) - F64(period.drawn()) * max(by_days, by_guests)
    if left <= F64(period.from.doubt) { return true }
  }

  false
}

// The owner is told the first reason.
fn Period.set_aside_for(edit self, reason: Reason) {
  if @set_aside is none { @set_aside = reason }
}
