// What several modules' tests share.
import json
import time { Date }
import ./logbook { Files, Logbook }
import ./periods { Period, Sounding }
import ./price { Euros, Price, Rate }
import ./setup { Setup }

pub fn date(text: Str) -> Date { Date.parse(text) else panic("that isn't a date") }

// A tank of 30,000 liters. A centimeter in it is 100 liters, and so is a millimeter of rain.
pub const house_json = `
  {
    "shape": {"box": {"length_cm": 400, "width_cm": 250, "depth_cm": 300}},
    "roof_m2": 125, "runoff_percent": 80, "reserve_liters": 3000,
    "tanker": {"load_liters": 10000, "weekdays": ["tue", "fri"]}
  }
  `

pub fn house() -> Setup { json.decode_strict<Setup>(house_json) }

pub fn price_of(per_load: Euros, per_m3: Euros) -> Price {
  Price { euros_per_load: Rate { amount: per_load }, euros_per_m3: Rate { amount: per_m3 } }
}

// Reads a logbook for that house on 2026-06-01. Each text has a file's rows, with spaces between.
pub fn log_of(readings: Str, bookings: Str = "", deliveries: Str = "", rain: Str = "") -> Logbook {
  files = Files {
    readings: "date,depth_cm {readings}".replace(" ", "\n"),
    bookings: "arrive,depart,guests {bookings}".replace(" ", "\n"),
    deliveries: "date,liters {deliveries}".replace(" ", "\n"),
    rain: "date,mm {rain}".replace(" ", "\n"),
  }

  Logbook.parse(files, house(), date("2026-06-01"))
}

// Dry periods of `days` days each, one after another from 2026-01-01. Each has so many guests a
// night, and so many liters drawn in all.
pub fn periods_of(days: Int, draws: [(Int, Int)]) -> List<Period> {
  var made = List<Period>()
  var from = Sounding { date: date("2026-01-01"), liters: 500_000_000, doubt: 100 }
  for (guests, liters) in draws {
    end = Date.from_day_number(from.date.day_number() + days)
    to = Sounding { ..from, date: end, liters: from.liters - liters }
    made.push(Period { from, to, guest_nights: guests * days, rain: 0, delivered: 0 })
    from = to
  }

  made
}
