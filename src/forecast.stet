// Sets the coming bookings against each past year's rain, ready for scheduling.
import time { Date }
import ./logbook { Logbook }
import ./outlook { Outlook }
import ./problem { Problem }
import ./setup { Setup, Tanker }
import ./water { Flows, Liters, Tank }

// `loss` is in liters a day, with any leak. With no `until`, the plan ends with the bookings.
pub data Request { today: Date, until: Date?, per_guest: Liters, loss: Int }

// A year that can't be replayed, and the first of its days whose rain isn't known.
pub data Gap { year: Int, date: Date }

pub data Forecast {
  outlook: Outlook,
  dates: List<Date>,  // for each of the outlook's days
  years: List<Int>,   // for each of the outlook's years, the one in which its rain starts
  gaps: List<Gap>,
}

// The forecast starts on the morning of the last reading, which is the last that's known for sure.
pub fn forecast(log: Logbook, house: Setup, request: Request) -> Forecast {
  claim if succeeds { starts_at_last_reading(result, log, house) }
  claim if succeeds {
    0 < result.outlook.years.size == result.years.size
      and every year in result.outlook.years { has_logged_flows(year, result.dates, log, request) }
  }

  // No coming night is left out, unless the owner says where to stop.
  claim if succeeds and request.until is none {
    every stay in log.bookings {
      if stay.depart > request.today { stay.depart.day_number() <= end_of(result, log) }
    }
  }

  claim if succeeds and request.until is some(until) { until.day_number() < end_of(result, log) }

  // Rain that has already fallen is in every year.
  claim if succeeds {
    every year in result.outlook.years {
      every i, date in result.dates {
        if log.rain_on(date) is some(own) { year[i].rain == own }
      }
    }
  }

  claim if succeeds { offers_free_loads(result, log, house.tanker, request.today) }

  // However old the last reading is, no load is offered for a day that has gone.
  claim if succeeds {
    every i, date in result.dates {
      if date < request.today { result.outlook.max_loads[i] == 0 }
    }
  }

  reading = log.last_reading()
  dates = reading.date.through(last_day(log, request))
  if dates.count(date => log.rain_on(date) is none) > log.days_of_known_rain() {
    fail no_year_for(dates)
  }

  dry = without_rain(dates, log, request)

  var years = List<Int>(), flows = List<List<Flows>>(), gaps = List<Gap>()
  this_year = first_borrowed(dates, log).year
  for year in (log.rain_years().first() else this_year)..this_year {
    invariant every past in flows { has_logged_flows(past, dates, log, request) }

    rains = rain_as_in(year, dates, log) catch gap {
      gaps.push(gap)
      continue
    }

    years.push(year)
    flows.push(List.filled_by(dates.size, i => Flows { ..dry[i], rain: rains[i] }))
  }

  if years.is_empty() { fail no_year_for(dates) }

  outlook = Outlook {
    tank: Tank { capacity: house.shape.capacity(), level: house.shape.liters_at(reading.depth_cm) },
    reserve: house.reserve_liters,
    load: house.tanker.load_liters,
    part_loads: house.tanker.part_loads,
    max_loads: dates.map(date => {
      house.tanker.free_loads(date, request.today, log.deliveries_on(date).size)
    }),
    years: flows,
  }

  Forecast { outlook, dates, years, gaps }
}

// Whether the forecast has the house's tank as it was last read, and skips no day from then on.
spec fn starts_at_last_reading(made: Forecast, log: Logbook, house: Setup) -> Bool {
  reading = log.readings[log.readings.size - 1]
  made.outlook.tank.capacity == house.shape.capacity()
    and made.outlook.tank.level == house.shape.liters_at(reading.depth_cm)
    and made.outlook.reserve == house.reserve_liters
    and every i, date in made.dates { date.day_number() == reading.date.day_number() + i }
}

// The number of the first day that the forecast doesn't reach.
spec fn end_of(made: Forecast, log: Logbook) -> Int {
  log.readings[log.readings.size - 1].date.day_number() + made.dates.size
}

// Whether a year has the booked guests' demand, the loss and the arranged deliveries.
spec fn has_logged_flows(year: [Flows], dates: [Date], log: Logbook, request: Request) -> Bool {
  year.size == dates.size and every i, date in dates {
    year[i].demand == request.per_guest * log.staying(date)
      and year[i].loss == request.loss
      and year[i].delivered == log.deliveries_on(date).sum()
  }
}

// Whether each day offers just the loads that the tanker could still bring, if they're ordered
// today.
spec fn offers_free_loads(made: Forecast, log: Logbook, tanker: Tanker, today: Date) -> Bool {
  made.outlook.load == tanker.load_liters
    and made.outlook.part_loads == tanker.part_loads
    and made.outlook.max_loads.size == made.dates.size
    and every i, date in made.dates {
      made.outlook.max_loads[i]
        == if tanker.can_come(date, today) {
          max(tanker.loads_per_day - log.deliveries_on(date).size, 0)
        } else {
          0
        }
    }
}

fn no_year_for(dates: [Date]) -> Problem {
  span = "{dates[0]} to {dates[dates.size - 1]}"
  Problem { message: "rain.csv has no past year to replay for all of {span}" }
}

fn last_day(log: Logbook, request: Request) -> Date {
  if request.until is some(until) {
    if until < request.today { fail Problem { message: "--until is before today" } }
    return until
  }

  depart = log.bookings.map(stay => stay.depart).filter(date => date > request.today).max()
    else fail Problem {
      message: "there are no coming bookings, so say how far to plan with --until",
    }

  Date.from_day_number(depart.day_number() - 1)
}

fn without_rain(dates: [Date], log: Logbook, request: Request) -> List<Flows> {
  claim if succeeds { has_logged_flows(result, dates, log, request) }

  var days = List<Flows>()
  for date in dates {
    days.push(Flows {
      rain: 0,
      delivered: log.deliveries_on(date).sum(),
      demand: daily_liters(request.per_guest * log.guests_on(date), date),
      loss: daily_liters(request.loss, date),
    })
  }

  days
}

fn daily_liters(amount: Int, date: Date) -> Liters {
  Liters.of(amount) else fail Problem { message: "no cistern could supply {amount} L on {date}" }
}

// The first date that needs a past year's rain, or just the first if none does.
fn first_borrowed(dates: [Date], log: Logbook) -> Date {
  dates.first_where(date => log.rain_on(date) is none) else dates[0]
}

// The rain for each date: its own if that's already recorded, or else the past year's.
fn rain_as_in(year: Int, dates: [Date], log: Logbook) -> List<Liters> {
  claim if succeeds {
    result.size == dates.size and every i, date in dates {
      if log.rain_on(date) is some(own) { result[i] == own }
    }
  }

  first = first_borrowed(dates, log)
  start = first.plus_months(12 * (year - first.year)) else panic("the year is in the log")
  var rains = List<Liters>()
  for date in dates {
    if log.rain_on(date) is some(own) {
      rains.push(own)
      continue
    }

    past = Date.from_day_number(start.day_number() + time.days_between(first, date))
    if past < first {
      rains.push(log.rain_on(past) else fail Gap { year, date: past })
    } else {
      // A long plan catches up with its own first days, and then their rain comes round again.
      rains.push(rains[time.days_between(dates[0], past)])
    }
  }

  rains
}
