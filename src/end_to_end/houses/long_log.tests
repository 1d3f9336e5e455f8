// A house with months of simulated readings, for tests of the estimate and of leaks.
import time { Date }
import server/scenarios { run_command }
import /src/fixtures { date }
import /src/logbook { Files }
import /src/main { with_folder }
import /src/simulator { Simulator, TrueDay }

// A tank of 40,000 L, with 100 L a centimeter, that's logged from 2025-09-01, which is day 0. Its
// guests truly use 100 L a night, and its steady loss is 50 L a day.
pub data LongLog {
  guests: List<Int>,              // in each logged week
  leaks: List<Int> = [],          // the liters a day that also go in each of the last weeks
  visitors: Int = 0,              // more guests, on each week's first night
  storm: (Int, u8) = (0, 0),      // a day and its millimeters, which should yield 170 L each
  unlogged: (Int, Int) = (0, 0),  // a day, and the liters that went in without a record
  misread: (Int, Int) = (0, 0),   // a day, and the liters by which its reading is too high
  blank_rain: Int? = none,        // a day whose rain isn't logged
  read_every: Int = 7,
  coming: Int,  // guests a night after the last reading
  coming_days: Int = 98,
}

const long_log_json = `
  {
    "shape": {"box": {"length_cm": 400, "width_cm": 250, "depth_cm": 400}},
    "roof_m2": 200, "reserve_liters": 4000,
    "tanker": {"load_liters": 10000, "weekdays": ["tue", "fri"]}
  }
  `

// Plans on the day of the last reading, expects no low day, and passes on the report.
pub fn with_long_log(house: LongLog, options: Str = "", check: fn(Str)) {
  with_folder(long_log_json, house.files(), () => {
    ended = run_command("house --today {day(7 * house.guests.size)} {options}")
    expect ended.stderr == "" and ended.exit_code == 0
    check(ended.stdout)
  })
}

fn LongLog.files(self) -> Files {
  end = 7 * @guests.size
  leaked = repeated([0], @guests.size - @leaks.size) + @leaks
  var tank = Simulator { capacity: 40_000, liters_per_mm: 170, today: day(0), level: 30_000 }
  tank.dip()
  for i in 0..end {
    if i == @unlogged.0 { tank.level += @unlogged.1 }
    today = TrueDay {
      guests: @guests[i / 7] + if i % 7 == 0 { @visitors } else { 0 },
      rain_mm: if i == @storm.0 { @storm.1 } else { 0 },
      is_rain_blank: i == @blank_rain,
      load: if tank.level < 8000 { 10_000 } else { 0 },
    }

    tank.live(today, 50 + leaked[i / 7])
    if (i + 1) % @read_every == 0 {
      tank.dip(if i + 1 == @misread.0 { @misread.1 } else { 0 })
    }
  }

  tank.files.bookings += "{day(end)},{day(end + @coming_days)},{@coming}\n"
  tank.files.rain += "{day(-365)},0\n{day(-1)},0\n"  // The year before was dry.
  tank.files
}

fn day(number: Int) -> Date {
  Date.from_day_number(date("2025-09-01").day_number() + number)
}

pub fn repeated(pattern: [Int], count: Int) -> List<Int> {
  List.filled_by(count * pattern.size, i => pattern[i % pattern.size])
}
