// The owner's four CSV files, checked and put in order.
import csv
import time { Date }
import ./problem { Problem }
import ./setup { Millimeters, Setup }
import ./shape { Centimeters }
import ./water { Liters }

// A reading is taken in the morning, before that date's rain, deliveries and use.
pub data Reading is csv.Csv { date: Date, depth_cm: Centimeters }

// Guests count on the day that they arrive, and not on the day that they depart.
pub data Booking is csv.Csv { arrive: Date, depart: Date, guests: u16 }
  where arrive < depart, "depart must be after arrive"

pub data Delivery is csv.Csv { date: Date, liters: Liters }

// A blank cell means that the rain wasn't measured.
pub data Rainfall is csv.Csv { date: Date, mm: Millimeters? }

// The text of each file.
pub data Files { readings: Text, bookings: Text, deliveries: Text, rain: Text }

pub type Logbook {
  pub readonly readings: List<Reading>,  // by date
  pub readonly bookings: List<Booking>,
  deliveries: Map<Date, List<Liters>>,
  rain: Map<Date, Liters>,  // what reached the tank on each day whose rain is known, by date
} where readings.size > 0

pub fn Logbook.parse(files: Files, house: Setup, today: Date) -> Logbook {
  readings = rows<Reading>("readings.csv", files.readings).sorted_by(row => row.date)
  if readings.is_empty() {
    fail Problem { message: "readings.csv: there are no readings" }
  }

  check_dates("readings.csv", readings.map(row => row.date), today)
  deepest = house.shape.full_depth() + house.dipstick_error_cm
  if readings.first_where(row => row.depth_cm > deepest) is some(row) {
    fail Problem { message: "readings.csv: {row.depth_cm} cm on {row.date} is above the overflow" }
  }

  rainfall = rows<Rainfall>("rain.csv", files.rain).sorted_by(row => row.date)
  check_dates("rain.csv", rainfall.map(row => row.date), today)

  var deliveries = Map<Date, List<Liters>>()
  for row in rows<Delivery>("deliveries.csv", files.deliveries) {
    deliveries.get_or_insert(row.date, []).push(row.liters)
  }

  bookings = rows<Booking>("bookings.csv", files.bookings)
  Logbook { readings, bookings, deliveries, rain: daily_runoff(rainfall, house) }
}

fn rows<T: csv.Csv + Owned>(file: Str, text: Str) -> List<T> {
  separator = csv.guess_separator(text)
  decimal_mark: csv.DecimalMark = if separator == ';' { :comma } else { :point }
  csv.decode<T>(text, separator, csv.RecordOptions { trim_cells: true, decimal_mark }) catch e {
    fail Problem { message: "{file}: {e}" }
  }
}

// Checks the sorted dates of something that's measured at most once a day.
fn check_dates(file: Str, dates: [Date], today: Date) {
  for i, date in dates {
    if date > today {
      fail Problem { message: "{file}: {date} is after today, {today}" }
    }

    if i > 0 and date == dates[i - 1] { fail Problem { message: "{file}: {date} is listed twice" } }
  }
}

// Days without a row are dry, but a gap longer than this is a hole in the records.
const longest_dry_spell = 365

fn daily_runoff(rainfall: [Rainfall], house: Setup) -> Map<Date, Liters> {
  var runoff = Map<Date, Liters>()
  for i, row in rainfall {
    if row.mm is some(mm) { runoff[row.date] = house.runoff(mm) }
    next = rainfall.get(i + 1) else break
    if time.days_between(row.date, next.date) > longest_dry_spell { continue }
    for date in dates_until(row.date, next.date)[1..] { runoff[date] = 0 }
  }

  runoff
}

// The dates from `first` up to `end`, which is left out.
pub fn dates_until(first: Date, end: Date) -> List<Date> {
  first.through(end).filter(date => date < end)
}

pub fn Logbook.last_reading(self) -> Reading { @readings[@readings.size - 1] }

// How many guests have arrived by that date, and have yet to depart.
pub spec fn Logbook.staying(self, date: Date) -> Int {
  @bookings.sum(stay => if date < stay.arrive or date >= stay.depart {
    0
  } else {
    Int(stay.guests)
  })
}

pub fn Logbook.guests_on(self, date: Date) -> Int {
  claim result == @staying(date)

  @bookings.sum(stay => if stay.arrive <= date < stay.depart { Int(stay.guests) } else { 0 })
}

pub fn Logbook.deliveries_on(self, date: Date) -> List<Liters> { @deliveries.get(date) else [] }

// Returns none if that day's rain isn't known.
pub fn Logbook.rain_on(self, date: Date) -> Liters? { @rain.get(date) }

pub fn Logbook.days_of_known_rain(self) -> Int { @rain.size }

// The years that have any known rain, in order.
pub fn Logbook.rain_years(self) -> List<time.Year> {
  Set.of(@rain.map((date, _) => date.year)).keys()
}
