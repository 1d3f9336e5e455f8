// Lives through days in a made-up house, and keeps the files that its owner would. It shares no
// code with the program's own replays.
import time { Date }
import ./fixtures { date, house }
import ./logbook { Files, Logbook }

pub type Level = Int where 0 <= it <= 30_000
pub type Guests = Int where 0 <= it <= 12
pub data TrueDay { guests: Guests, rain_mm: u8 = 0, is_rain_blank: Bool = false, load: u16 = 0 }

const empty_files = Files {
  readings: "date,depth_cm\n",
  bookings: "arrive,depart,guests\n",
  deliveries: "date,liters\n",
  rain: "date,mm\n",
}

// A centimeter in its tank is 100 liters, and each guest uses 100 liters a night.
pub data Simulator {
  capacity: Int,
  liters_per_mm: Int,
  today: Date,
  level: Int,
  files: Files = empty_files,
}

// Logs this morning's reading, which is `error` liters too high.
pub fn Simulator.dip(edit self, error: Int = 0) {
  @files.readings += "{@today},{F64(@level + error) / 100.0}\n"
}

// Goes on to the next morning. `loss` includes any leak.
pub fn Simulator.live(edit self, day: TrueDay, loss: Int) {
  tomorrow = Date.from_day_number(@today.day_number() + 1)
  @level = min(@level + @liters_per_mm * day.rain_mm, @capacity)
  delivered = min(Int(day.load), @capacity - @level)
  @level = max(@level + delivered - loss - 100 * day.guests, 0)

  @files.rain += if day.is_rain_blank { "{@today},\n" } else { "{@today},{day.rain_mm}\n" }
  @files.deliveries += "{@today},{delivered}\n"
  @files.bookings += "{@today},{tomorrow},{day.guests}\n"
  @today = tomorrow
}

// The log of these days in the fixtures' house, from 2026-01-01, with a reading every seventh
// morning.
pub fn simulated_log(start: Level, loss: Int, days: [TrueDay]) -> Logbook {
  var tank = Simulator {
    capacity: 30_000,
    liters_per_mm: 100,
    today: date("2026-01-01"),
    level: start,
  }

  tank.dip()
  for i, day in days {
    tank.live(day, loss)
    if i % 7 == 6 { tank.dip() }
  }

  Logbook.parse(tank.files, house(), date("2026-06-01"))
}
