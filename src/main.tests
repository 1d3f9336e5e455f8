// These tests run the real main, and the real Python, on a simulated machine.
import server/scenarios { CommandResult, run_command, write_file }
import ./end_to_end/houses/june { bookings, command, mended_command, rain, readings, with_june }
import ./end_to_end/houses/long_log { LongLog, repeated, with_long_log }
import ./end_to_end/houses/october {
  October, part_loads, price, two_priced_loads, well_supplied, with_october,
}
import ./fixtures { house_json }

// Runs the scene on a machine that has these files in the folder "house".
pub fn with_folder(setup: Str, logged: Files, scene: fn()) {
  scenarios.run(
    main,
    autostart: false,
    files: [
      ("house/cistern.json", setup),
      ("house/readings.csv", logged.readings),
      ("house/bookings.csv", logged.bookings),
      ("house/deliveries.csv", logged.deliveries),
      ("house/rain.csv", logged.rain),
    ],
    scene,
  )
}

test "the whole report" with scenarios {
  stdout = """
    Water use, from 4 of 5 measured periods
      Each guest uses 100 L a night.
      The steady loss is 40 L a day.
      With few busy or few quiet periods, one leak or misreading could make these far off.

    Leaks
      2026-05-18 to 2026-05-25: POSSIBLE LEAK. 2,100 L is missing, or 300 L a day.

    Plan for 2026-06-01 to 2026-06-10
      The last reading was 6,000 L, in a tank of 30,000 L.
      The reserve is 3,000 L.

    Deliveries to order
      date            loads  liters  least room
      Tue 2026-06-02      1  10,000      24,840

    Replays with those deliveries, in liters
      rain of  start   rain  tanker    use  loss  overflow  remaining
      2024     6,000      0  10,000  8,000   400         0      7,600
      2025     6,000  5,000  10,000  8,000   400         0     12,600

    Days below the reserve
      None, in any replayed year.

    """
  with_june(() => {
    expect run_command(mended_command) == CommandResult { stdout }
  })
}

test "a wet year's storm blocks the load, so the dry year's low days are named" with scenarios {
  ending = """
    Days below the reserve
      date            lowest  guests lack  with the rain of
      Thu 2026-06-04   2,640            0  2024
      Fri 2026-06-05   1,800            0  2024
      Sat 2026-06-06     960            0  2024
      Sun 2026-06-07     120            0  2024
      Mon 2026-06-08       0          720  2024
      No schedule was found that keeps the reserve and fits in every year.

    """
  with_june(() => {
    write_file("house/rain.csv", rain + "2025-06-02,200\n")
    ended = run_command("{mended_command} --until 2026-06-08")
    expect ended.exit_code == 1 and ended.stdout.contains("Deliveries to order\n  None.")
    expect ended.stdout.last_bytes(ending.size) == ending
  })
}

test "a booking for next year doesn't keep last year's drought out of the plan" with scenarios {
  with_june(() => {
    write_file("house/cistern.json", house_json.replace(`"tue", "fri"`, `"mon"`))
    write_file("house/rain.csv", rain.replace("2025-06-03,50", "2025-06-03,0\n2024-06-03,50"))
    write_file("house/bookings.csv", bookings + each("", "\n2027-06-05,2027-06-06,1"))
    ended = run_command(mended_command)
    expect ended.exit_code == 1
    expect ended.stdout.contains("Thu 2026-06-04   2,640            0  2025\n")
  })
}

test "an arranged delivery is counted, with a warning if it may not fit" with scenarios {
  (amount, line) = each(
    (24_840, "Tue 2026-06-02: 24,840 L.\n"),
    (24_841, "Tue 2026-06-02: 24,841 L. MAY NOT FIT: one year has room for 24,840 L.\n"),
  )
  with_june(() => {
    write_file("house/deliveries.csv", "date,liters\n2026-06-02,{amount}")
    printed = run_command(mended_command).stdout
    expect printed.contains(line) and printed.contains("Deliveries to order\n  None.")
  })
}

test "a leak in the latest period is planned for, until it's mended" with scenarios {
  with_june(() => {
    write_file("house/readings.csv", readings.replace("06-01,60", "06-01,39"))
    leaking = run_command(command)
    expect leaking.stdout.contains("The leak of 300 L a day is assumed to go on.")
    expect leaking.exit_code == 1 and leaking.stdout.contains("8,000  3,400")

    mended = run_command(mended_command)
    expect mended.exit_code == 0 and mended.stdout.contains("8,000   400")
  })
}

test "a leak that has grown is planned for at its latest rate" with scenarios {
  with_june(() => {
    grown = readings.replace("06-01,60", "06-01,4")
    write_file("house/readings.csv", grown + "\n2026-04-20,244.8\n2026-04-13,282.6")
    write_file(
      "house/bookings.csv",
      bookings + "\n2026-04-20,2026-04-27,6\n2026-04-13,2026-04-20,5",
    )
    printed = run_command(command).stdout
    expect printed.contains("2026-05-18 to 2026-06-01: POSSIBLE LEAK. 7,700 L is missing")
    expect printed.contains("The leak of 800 L a day is assumed to go on.")
  })
}

test "a leak is pointed out and planned for, though its week can't be measured" with scenarios {
  (depth, delivery, rainfall, per_day) = each(
    ("0", "", "", "1,157"),                                 // The leak empties the tank.
    ("60", "", "2026-05-30,", "300"),                       // A day's rain is unknown.
    ("60", "2026-05-25,17420", "2026-05-26,0.1", "2,789"),  // A drizzle falls on a full tank.
  )
  with_june(() => {
    no_earlier_leak = readings.replace("104.8", "125.8")
    write_file("house/readings.csv", no_earlier_leak.replace("06-01,60", "06-01,{depth}"))
    write_file("house/deliveries.csv", "date,liters\n{delivery}")
    write_file("house/rain.csv", rain + rainfall)
    printed = run_command(command).stdout
    expect printed.contains("2026-05-25 to 2026-06-01: POSSIBLE LEAK. At least ")
    expect printed.contains("The leak of {per_day} L a day is assumed to go on.")
  })
}

test "a misreading, and a time that couldn't be measured, are named" with scenarios {
  with_june(() => {
    write_file(
      "house/readings.csv",
      readings + "\n2026-04-20,190\n2026-04-13,205.6\n2026-04-06,208.4\n2026-03-01,0",
    )
    printed = run_command(command).stdout
    expect printed.contains("2026-04-20: the reading looks 1,280 L too low.")
    expect printed.contains(
      "2026-03-01 to 2026-04-06: not measured, since the tank may have run dry."
    )
  })
}

test "a gain, a reading that's too high and a year that's left out are named" with scenarios {
  (file, text, line) = each(
    (
      "readings.csv",
      readings + "\n2026-04-20,150",
      "2026-04-20 to 2026-04-27: 5,280 L more than expected. Is a delivery or rain not logged?",
    ),
    (
      "readings.csv",
      readings + "\n2026-04-20,220\n2026-04-13,205.6\n2026-04-06,208.4",
      "2026-04-20: the reading looks 1,720 L too high.",
    ),
    (
      "rain.csv",
      rain + "2024-06-05,",
      "2024 isn't replayed, since the rain on 2024-06-05 isn't known.",
    ),
  )
  with_june(() => {
    write_file("house/{file}", text)
    expect run_command(command).stdout.contains("\n  {line}\n")
  })
}

test "without --today, it's the machine's date" with scenarios {
  with_june(() => {
    write_file("house/readings.csv", readings + "\n2027-03-02,50")
    stderr = "cistern: readings.csv: 2027-03-02 is after today, 2027-03-01\n"
    expect run_command("house") == CommandResult { exit_code: 2, stderr }
  })
}

test "a bad file is named, and nothing is planned" with scenarios {
  (file, text, message) = each(
    ("cistern.json", house_json.replace("400", "-4"), "cistern.json: "),
    ("bookings.csv", bookings + "\n2026-06-09,2026-06-08,1", "bookings.csv: "),
    ("rain.csv", rain.replace("mm", "inches"), "rain.csv: "),
    ("readings.csv", readings[..28] + "\n", "can't estimate the use: "),
  )
  with_june(() => {
    write_file("house/{file}", text)
    ended = run_command(command)
    expect ended.exit_code == 2 and ended.stdout == ""
    expect ended.stderr.starts_with("cistern: {message}")
  })
}

test "a missing folder" with scenarios {
  with_june(() => {
    stderr = "cistern: \"x/cistern.json\": no such file or folder\n"
    expect run_command("x") == CommandResult { exit_code: 2, stderr }
  })
}

// The report's table of orders, with just these rows.
fn orders(rows: [Str]) -> Text {
  "Deliveries to order\n  date            loads  liters  least room\n  {rows.join("\n  ")}\n\n"
}

test "a load isn't spent on the reserve if guests would then go without" with scenarios {
  below_4000 = """
    Days below the reserve
      date            lowest  guests lack  with the rain of
      Sun 2026-10-11   3,720            0  2025
      Sat 2026-10-17   3,680            0  2024
      Sun 2026-10-18   2,440            0  2024
      Mon 2026-10-19   1,200            0  every year
      Sun 2026-10-25   3,760            0  2024
      No schedule was found that keeps the reserve and fits in every year.

    """
  (reserve, exit_code, ending) =
    each((0, 0, "None, in any replayed year.\n"), (4000, 1, below_4000))
  house = October {
    reserve,
    depth_cm: 110,
    stays: ["2026-10-05,2026-10-14,10", "2026-10-14,2026-10-26,12"],
    storms: ["2024-10-07,70", "2025-10-12,90"],
  }

  with_october(house, ended => {
    expect ended.stdout.contains(orders(["Tue 2026-10-20      1  10,000      16,800"]))
    expect ended.stdout.ends_with(ending) and ended.exit_code == exit_code
  })
}

test "guests come first, even if the tank then spends longer below the reserve" with scenarios {
  house = October {
    reserve: 3000,
    depth_cm: 110,
    weekdays: `"fri"`,
    stays: ["2026-10-05,2026-10-31,8", "2026-10-31,2026-11-12,10"],
    storms: ["2024-10-10,50", "2025-11-04,100"],
  }

  rows = ["Fri 2026-10-16      1  10,000      13,240", "Fri 2026-10-30      1  10,000      15,000"]
  with_october(house, ended => {
    expect ended.stdout.contains(orders(rows)) and ended.exit_code == 1
    expect ended.stdout.contains("Thu 2026-10-29       0            0  2025\n")
  })
}

test "of the days that serve the guests, a load gets the best for the reserve" with scenarios {
  house = October {
    reserve: 5000,
    depth_cm: 100,
    stays: ["2026-10-05,2026-10-27,6", "2026-10-27,2026-11-07,12"],
    storms: ["2024-10-19,60", "2025-10-08,60"],
  }

  rows = ["Tue 2026-10-20      1  10,000      13,600", "Tue 2026-11-03      1  10,000      16,760"]
  with_october(house, ended => {
    expect ended.stdout.contains(orders(rows)) and ended.exit_code == 1
  })
}

test "a lack that can't be avoided isn't made worse by the reserve" with scenarios {
  house = October {
    reserve: 4000,
    depth_cm: 60,
    stays: ["2026-10-05,2026-10-21,4", "2026-10-21,2026-11-05,12"],
    storms: ["2024-10-07,70", "2025-10-23,110"],
  }

  rows = ["Tue 2026-10-13      1  10,000      10,520", "Tue 2026-11-03      1  10,000      16,160"]
  with_october(house, ended => {
    expect ended.stdout.contains(orders(rows)) and ended.exit_code == 1
    expect ended.stdout.contains("Mon 2026-11-02       0          160  every year\n")
  })
}

test "a load isn't held back just because a dry tank loses nothing" with scenarios {
  house = October {
    reserve: 5000,
    depth_cm: 20,
    weekdays: `"tue", "fri"`,
    stays: ["2026-10-05,2026-10-16,4", "2026-10-16,2026-10-24,12"],
    storms: ["2024-10-07,100"],
  }

  rows = ["Tue 2026-10-06      1  10,000      18,440", "Fri 2026-10-23      1  10,000      12,640"]
  with_october(house, ended => {
    expect ended.stdout.contains(orders(rows)) and ended.exit_code == 1
    expect ended.stdout.contains("Thu 2026-10-22       0        1,200  2025\n")
  })
}

test "a needed load may crowd out a later arranged one, with a warning" with scenarios {
  house = October {
    reserve: 4000,
    depth_cm: 70,
    weekdays: `"tue", "fri"`,
    load: 6000,
    stays: ["2026-10-05,2026-10-15,8"],
    arranged: "2026-10-10,15000",
  }

  with_october(house, ended => {
    expect ended.stdout.contains(orders(["Tue 2026-10-06      1   6,000      13,840"]))
    expect ended.stdout.contains("15,000 L. MAY NOT FIT: one year has room for 11,200 L.\n")
    expect ended.exit_code == 0
  })
}

test "with a price, each order has its cost, and there's a total" with scenarios {
  with_october(well_supplied([price("420.0", "8.15")]), ended => {
    expect ended.stdout.contains(two_priced_loads) and ended.exit_code == 0
  })
}

test "a price may be any whole cents from 0 to 100,000 euros" with scenarios {
  (rate, total) = each(("0", "0.00"), ("0.070", "1.54"), ("1e5", "2,200,000.00"))
  with_october(well_supplied([price(rate, rate)]), ended => {
    expect ended.stdout.contains("In all: 2 loads, 20,000 L, {total} euros.\n")
  })
}

fn expect_refused(setting: Str, field: Str) {
  with_october(well_supplied([setting]), ended => {
    expect ended.exit_code == 2 and ended.stdout == "" and ended.stderr.contains(field)
  })
}

test "a bad price is refused by name" with scenarios {
  bad = each("6.505", "-0.01", "100000.01", "1e30", "null", "true", `"6.5"`)
  (setting, field) = each((price(bad, "1"), "euros_per_load"), (price("1", bad), "euros_per_m3"))
  expect_refused(setting, field)
}

test "a setting that lacks a field is refused by name" with scenarios {
  (setting, field) = each(
    (`"price": {"euros_per_m3": 1}`, "euros_per_load"),
    (`"price": {"euros_per_load": 1}`, "euros_per_m3"),
    (`"part_loads": {"step_liters": 1}`, "least_liters"),
    (`"part_loads": {"least_liters": 1}`, "step_liters"),
  )
  expect_refused(setting, field)
}

test "a bad size for part loads is refused by name" with scenarios {
  bad = each("10001", "0", "-1", "2500.5", "1e30", "null", `"2500"`)
  (setting, field) =
    each((part_loads(bad, "1"), "least_liters"), (part_loads("1", bad), "step_liters"))
  expect_refused(setting, field)
}

test "whole loads stay if part loads would do no better" with scenarios {
  sold = each(part_loads("2000", "1000"), part_loads("10000", "10000"), `"part_loads": null`)
  with_october(well_supplied([sold, price("420.0", "8.15")]), ended => {
    expect ended.stdout.contains(two_priced_loads) and ended.exit_code == 0
  })
}

test "a part load keeps the reserve where a whole one has no room" with scenarios {
  house = October {
    reserve: 3000,
    depth_cm: 80,
    stays: ["2026-10-05,2026-10-09,11", "2026-10-09,2026-10-17,17"],
    storms: ["2024-10-10,120"],
    settings: [part_loads("2500", "1000")],
  }

  table = """
    Deliveries to order
      date            loads  liters  least room  part load
      Tue 2026-10-06      1  10,000      13,140          -
      Tue 2026-10-13      1   4,500       5,220      4,500

    Replays with those deliveries, in liters
      rain of  start    rain  tanker     use  loss  overflow  remaining
      2024     8,000  12,000  14,500  18,000   480     3,700     12,320
      2025     8,000       0  14,500  18,000   480         0      4,020
    """
  with_october(house, ended => { expect ended.stdout.contains(table) and ended.exit_code == 0 })
}

test "guests lack less with part loads, even where they still go without" with scenarios {
  house = October {
    reserve: 3000,
    depth_cm: 40,
    stays: ["2026-10-05,2026-10-18,12", "2026-10-18,2026-10-25,14"],
    storms: ["2024-10-10,120"],
    settings: [part_loads("2000", "2000")],
  }

  table = """
    Deliveries to order
      date            loads  liters  least room  part load
      Tue 2026-10-06      1  10,000      17,240          -
      Tue 2026-10-13      1   2,000       3,920      2,000
      Tue 2026-10-20      1  10,000      11,000          -

    Replays
    """
  with_october(house, ended => {
    expect ended.stdout.contains(table) and ended.exit_code == 1
    expect ended.stdout.contains("Sat 2026-10-17       0          120  2025\n")
  })
}

test "a part load shares its day with a whole one and an arranged one" with scenarios {
  house = October {
    reserve: 2000,
    depth_cm: 60,
    load: 6000,
    stays: ["2026-10-05,2026-10-06,10", "2026-10-06,2026-10-13,24"],
    storms: ["2024-10-06,3.5"],
    arranged: "2026-10-06,5000",
    settings: [`"loads_per_day": 3`, part_loads("1000", "1"), price("35.5", "6.5")],
  }

  table = """
    Deliveries to order
      date            loads  liters  least room  part load   euros
      Tue 2026-10-06      2   9,690      14,690      3,690  133.99
      In all: 2 loads, 9,690 L, 133.99 euros.
    """
  with_october(house, ended => { expect ended.stdout.contains(table) and ended.exit_code == 0 })
}

test "one early part load is ordered, rather than two that keep the reserve as well"
    with scenarios {
  house = October {
    reserve: 4000,
    depth_cm: 110,
    stays: ["2026-10-05,2026-10-17,4", "2026-10-17,2026-10-26,6"],
    storms: ["2024-10-13,70"],
    settings: [part_loads("4000", "2000"), price("40.0", "6.5")],
  }

  table = """
    Deliveries to order
      date            loads  liters  least room  part load  euros
      Tue 2026-10-06      1   8,000       9,440      8,000  92.00
      In all: 1 load, 8,000 L, 92.00 euros.
    """
  with_october(house, ended => { expect ended.stdout.contains(table) and ended.exit_code == 0 })
}

test "a part load isn't spent on the reserve if guests would then go without" with scenarios {
  house = October {
    reserve: 3000,
    depth_cm: 30,
    stays: ["2026-10-05,2026-10-17,3", "2026-10-17,2026-10-20,15"],
    storms: ["2024-10-05,120", "2024-10-16,50"],
    settings: [part_loads("4000", "2000")],
  }

  table = """
    Deliveries to order
      date            loads  liters  least room  part load
      Tue 2026-10-13      1   6,000       7,720      6,000

    Replays
    """
  with_october(house, ended => {
    expect ended.stdout.contains(table) and ended.exit_code == 1
    expect ended.stdout.contains("Mon 2026-10-19     300            0  2025\n")
  })
}

// Expects the run with --m3 to be the run in liters, but for this table and its heading.
fn expect_only_replays_differ(in_liters: CommandResult, in_m3: CommandResult, table: Str) {
  sections = in_liters.stdout.split_text("\n\n")
  before = sections.first_where(text => text.starts_with("Replays")) else panic("no replays")
  after = "Replays with those deliveries, in m3\n  {table.replace("\n", "\n  ")}"
  expect in_m3 == CommandResult { ..in_liters, stdout: in_liters.stdout.replace(before, after) }
}

fn expect_m3(house: October, table: Str) {
  with_october(house, ended => {
    expect_only_replays_differ(ended, run_command("house --today 2026-10-05 --m3"), table)
  })
}

test "--m3 shows the replays in cubic meters" with scenarios {
  house = October {
    reserve: 3000,
    depth_cm: 60,
    weekdays: `"fri"`,
    stays: ["2026-10-05,2026-10-15,6"],
    storms: ["2024-10-07,12"],
  }

  table = """
    rain of  start  rain  tanker  use  loss  overflow  remaining
    2024       6.0   1.2    10.0  6.0   0.4       0.0       10.8
    2025       6.0   0.0    10.0  6.0   0.4       0.0        9.6
    """
  expect_m3(house, table)
}

test "--m3 rounds to the nearest tenth" with scenarios {
  house = October {
    reserve: 3000,
    depth_cm: 59.6,
    weekdays: `"fri"`,
    stays: ["2026-10-05,2026-10-13,6"],
    storms: ["2024-10-07,12.3", "2025-10-10,6.2"],
  }

  table = """
    rain of  start  rain  tanker  use  loss  overflow  remaining
    2024       6.0   1.2    10.0  4.8   0.3       0.0       12.1
    2025       6.0   0.6    10.0  4.8   0.3       0.0       11.5
    """
  expect_m3(house, table)
}

test "--m3 rounds a half up" with scenarios {
  house = October {
    reserve: 3000,
    depth_cm: 82.5,
    weekdays: `"tue", "fri"`,
    stays: ["2026-10-05,2026-10-10,4"],
    storms: ["2025-10-06,20"],
  }

  table = """
    rain of  start  rain  tanker  use  loss  overflow  remaining
    2024       8.3   0.0     0.0  2.0   0.2       0.0        6.1
    2025       8.3   2.0     0.0  2.0   0.2       0.0        8.1
    """
  expect_m3(house, table)
}

test "--m3 leaves arranged deliveries and low days in liters" with scenarios {
  house = October {
    reserve: 3000,
    depth_cm: 90.2,
    weekdays: `"fri"`,
    stays: ["2026-10-05,2026-10-12,20"],
    storms: ["2024-10-05,150.1", "2024-10-08,60"],
    arranged: "2026-10-07,4000",
  }

  table = """
    rain of  start  rain  tanker   use  loss  overflow  remaining
    2024       9.0  21.0     4.0  14.0   0.3       7.9       11.8
    2025       9.0   0.0     4.0  12.7   0.3       0.0        0.0
    """
  expect_m3(house, table)
}

test "--m3 leaves part loads and their total in liters" with scenarios {
  house = October {
    reserve: 3000,
    depth_cm: 50,
    stays: ["2026-10-05,2026-10-13,10"],
    storms: ["2024-10-05,80.2"],
    settings: [part_loads("2510", "1000"), price("35.5", "6.5")],
  }

  table = """
    rain of  start  rain  tanker  use  loss  overflow  remaining
    2024       5.0   8.0     7.5  8.0   0.3       0.0       12.2
    2025       5.0   0.0     7.5  8.0   0.3       0.0        4.2
    """
  expect_m3(house, table)
}

test "--m3 has commas between thousands" with scenarios {
  house = October {
    reserve: 3000,
    depth_cm: 7000.2,
    full_cm: 9000,
    weekdays: `"fri"`,
    load: 500_000,
    stays: ["2026-10-05,2026-10-17,900"],
    storms: ["2025-10-08,3"],
  }

  table = """
    rain of  start  rain  tanker      use  loss  overflow  remaining
    2024     700.0   0.0   500.0  1,080.0   0.5       0.0      119.5
    2025     700.0   0.3   500.0  1,080.0   0.5       0.0      119.8
    """
  expect_m3(house, table)
}

test "a row in cubic meters adds up, even where its nearest tenths wouldn't" with scenarios {
  // In 2024, 8,250 + 1,260 = 2,000 + 200 + 7,310.
  house = October {
    reserve: 3000,
    depth_cm: 82.5,
    stays: ["2026-10-05,2026-10-10,4"],
    storms: ["2024-10-06,12.6"],
  }

  table = """
    rain of  start  rain  tanker  use  loss  overflow  remaining
    2024       8.3   1.2     0.0  2.0   0.2       0.0        7.3
    2025       8.3   0.0     0.0  2.0   0.2       0.0        6.1
    """
  expect_m3(house, table)
}

test "--m3 goes with the other options" with scenarios {
  table = """
    rain of  start  rain  tanker  use  loss  overflow  remaining
    2024       3.9   0.0    10.0  4.0   0.2       0.0        9.7
    2025       3.9   5.0    10.0  4.0   0.2       0.0       14.7
    """
  with_june(() => {
    write_file("house/readings.csv", readings.replace("06-01,60", "06-01,39"))
    others = "{command} --leak-mended --until 2026-06-05"
    expect_only_replays_differ(run_command(others), run_command("--m3 {others}"), table)
  })
}

// What a long log's plan says after its reserve, apart from naming years that aren't replayed.
fn leak_lines(printed: Str) -> Text {
  rest = printed.cut_text("  The reserve is 4,000 L.").1 else panic("there's no reserve")
  lines = rest.cut_text("\n\n").0.split_text("\n  ").list()
  lines[1..].filter(line => not line.contains("isn't replayed")).join("\n")
}

fn goes_on(per_day: Int) -> Text {
  "The leak of {per_day} L a day is assumed to go on.\n"
    + "Once it's mended, plan again with --leak-mended, or these loads may not fit."
}

test "one thirsty week doesn't drop a running leak from the plan" with scenarios {
  house = LongLog {
    guests: repeated([0, 2, 4, 6, 8], 6) + repeated([2], 4) + repeated([12], 6),
    leaks: repeated([200], 5) + [360] + repeated([200], 4),
    coming: 12,
  }

  with_long_log(house, printed => {
    expect printed.contains(
      "2026-03-30 to 2026-04-27: POSSIBLE LEAK. 5,404 L is missing, or 193 L a day.\n"
    )
    expect printed.contains(
      "2026-05-04 to 2026-05-11: POSSIBLE LEAK. 2,121 L is missing, or 303 L a day.\n\n"
    )
    expect leak_lines(printed) == goes_on(303)
    expect printed.contains("10,880     0  160,000  123,480  34,300         0     13,100\n")
  })
}

test "one storm doesn't drop a running leak from the plan" with scenarios {
  house = LongLog {
    guests: repeated([0, 2, 4, 6, 8], 4) + repeated([2], 6),
    leaks: repeated([400], 6),
    storm: (177, 80),
    unlogged: (177, 1600),
    coming: 8,
  }

  with_long_log(house, printed => {
    expect printed.contains(
      "2026-01-19 to 2026-02-23: POSSIBLE LEAK. 13,685 L is missing, or 391 L a day.\n\n"
    )
    expect leak_lines(printed) == goes_on(391)
    expect printed.contains("24,900     0  110,000  79,968  43,708         0     11,224\n")
  })
}

test "water that wasn't logged doesn't drop a running leak from the plan" with scenarios {
  house = LongLog {
    guests: repeated([0, 2, 4, 6, 8], 4) + repeated([8], 4),
    leaks: repeated([400], 4),
    unlogged: (161, 6000),
    coming: 8,
  }

  with_long_log(house, printed => {
    expect printed.contains(
      "2026-01-19 to 2026-02-02: POSSIBLE LEAK. 5,600 L is missing, or 400 L a day.\n"
    )
    expect printed.contains("2026-02-09: the reading looks 2,800 L too low.\n\n")
    expect leak_lines(printed) == goes_on(400)
    expect printed.contains("8,000     0  120,000  78,400  44,100         0      5,500\n")
  })
}

test "one sound week doesn't end a leak" with scenarios {
  house = LongLog {
    guests: repeated([0, 2, 4, 6, 8], 4),
    leaks: [700, 700, 0],
    coming: 8,
    coming_days: 28,
  }

  with_long_log(house, printed => {
    expect printed.contains(
      "2025-12-29 to 2026-01-12: POSSIBLE LEAK. 9,800 L is missing, or 700 L a day.\n\n"
    )
    expect leak_lines(printed) == goes_on(700)
    expect printed.contains("7,200     0  50,000  22,400  21,000         0     13,800\n")
  })
}

fn has_stopped(last_seen: Str) -> Text {
  "The leak last seen on {last_seen} is taken to have stopped."
}

test "two sound weeks end a leak, and the report says so unless it's mended" with scenarios {
  (options, lines): (Str, Text) = each(("", has_stopped("2026-01-05")), ("--leak-mended", ""))
  house = LongLog {
    guests: repeated([0, 2, 4, 6, 8], 4),
    leaks: [700, 700, 0, 0],
    coming: 8,
    coming_days: 28,
  }

  with_long_log(house, options, printed => {
    expect printed.contains(
      "2025-12-22 to 2026-01-05: POSSIBLE LEAK. 9,800 L is missing, or 700 L a day.\n\n"
    )
    expect leak_lines(printed) == lines
    expect printed.contains("7,200     0  30,000  22,400  1,400         0     13,400\n")
  })
}

test "of two leaks, the plan speaks of the latest" with scenarios {
  (leaks, lines): (List<Int>, Text) =
    each(([700, 0, 0, 500, 0, 0], has_stopped("2026-01-05")), ([700, 0, 0, 500, 0], goes_on(500)))
  house = LongLog { guests: repeated([0, 2, 4, 6, 8], 4), leaks, coming: 2 }
  with_long_log(house, printed => { expect leak_lines(printed) == lines })
}

test "a year whose rain begins too late is named last in the plan, whatever became of a leak"
    with scenarios {
  leaks: List<Int> = each([700, 700, 0], [700, 700, 0, 0])
  house = LongLog { guests: repeated([0, 2, 4, 6, 8], 4), leaks, coming: 8 }
  with_long_log(house, each("", "--leak-mended"), printed => {
    expect printed.contains(
      "\n  2024 isn't replayed, since the rain on 2024-01-19 isn't known.\n\n"
    )
  })
}

fn cautioned(per_guest: Int, loss: Int) -> Text {
  "  Each guest uses {per_guest} L a night.\n  The steady loss is {loss} L a day.\n"
    + "  With few busy or few quiet periods, one leak or misreading could make these far off.\n\n"
}

test "an estimate has a caution if a leak may have filled the only quiet weeks" with scenarios {
  house = LongLog {
    guests: [2, 3, 2, 3] + repeated([9, 10, 11, 12], 3),
    leaks: repeated([400], 4) + repeated([0], 12),
    coming: 2,
  }

  with_long_log(house, printed => {
    expect printed.contains("Water use, from 16 of 16 measured periods\n{cautioned(51, 562)}")
    expect printed.contains("No measured period suggests a leak.\n\n")
    expect printed.contains("The reserve is 4,000 L.\n\n")
    expect printed.contains("8,000     0  70,000  9,996  55,076         0     12,928\n")
  })
}

test "an estimate has a caution if daily readings cover just one busy week" with scenarios {
  house = LongLog {
    guests: repeated([2], 12) + [10, 2, 2, 2, 2],
    leaks: [800, 0, 0, 0, 0],
    read_every: 1,
    coming: 10,
  }

  with_long_log(house, printed => {
    expect printed.contains("Water use, from 119 of 119 measured periods\n{cautioned(143, 0)}")
    expect printed.contains(
      "2025-11-20 to 2025-12-01: POSSIBLE LEAK. 2,796 L is missing, or 254 L a day.\n\n"
    )
    expect leak_lines(printed) == has_stopped("2025-12-01")
    expect printed.contains("9,050     0  140,000  140,140     0         0      8,910\n")
  })
}

test "weeks of 9, 16 and 9 guest nights are enough for an estimate" with scenarios {
  with_long_log(LongLog { guests: [1, 2, 1], visitors: 2, coming: 2 }, printed => {
    expect printed.contains("Water use, from 3 of 3 measured periods\n{cautioned(100, 50)}")
    expect printed.contains("No measured period suggests a leak.\n\n")
    expect printed.contains(orders(["Tue 2025-12-16      1  10,000      35,700"]))
    expect printed.contains("25,550     0  10,000  19,600  4,900         0     11,050\n")
  })
}
