// The tests in end_to_end/ run the real main, and the real Python, on a simulated machine.
import server/scenarios { CommandResult, run_command, write_file }
import ./fixtures { house_json }
import ./end_to_end/houses/june { bookings, command, mended_command, rain, readings, with_june }
import ./end_to_end/houses/long_log { LongLog, repeated, with_long_log }
import ./end_to_end/houses/october {
  October, part_loads, price, two_priced_loads, well_supplied, with_october,
}
import ./end_to_end/passages { orders }

// Runs the scene on a machine that has these files in the folder "house".
pub fn with_folder(setup: Str, logged: Files, scene: fn()) {
  scenarios.run(
    main,
    autostart: false,
    files: [
      ("house/cistern.json", setup),
      ("house/readings.csv", logged.readings),
      ("house/bookings.csv", logged.bookings),
      ("house/deliveries.csv", logged.deliveries),
      ("house/rain.csv", logged.rain),
    ],
    scene,
  )
}

test "the whole report" with scenarios {
  stdout = """
    Water use, from 4 of 5 measured periods
      Each guest uses 100 L a night.
      The steady loss is 40 L a day.
      With few busy or few quiet periods, one leak or misreading could make these far off.

    Leaks
      2026-05-18 to 2026-05-25: POSSIBLE LEAK. 2,100 L is missing, or 300 L a day.

    Plan for 2026-06-01 to 2026-06-10
      The last reading was 6,000 L, in a tank of 30,000 L.
      The reserve is 3,000 L.

    Deliveries to order
      date            loads  liters  least room
      Tue 2026-06-02      1  10,000      24,840

    Replays with those deliveries, in liters
      rain of  start   rain  tanker    use  loss  overflow  remaining
      2024     6,000      0  10,000  8,000   400         0      7,600
      2025     6,000  5,000  10,000  8,000   400         0     12,600

    Days below the reserve
      None, in any replayed year.

    """
  with_june(() => {
    expect run_command(mended_command) == CommandResult { stdout }
  })
}

test "a wet year's storm blocks the load, so the dry year's low days are named" with scenarios {
  ending = """
    Days below the reserve
      date            lowest  guests lack  with the rain of
      Thu 2026-06-04   2,640            0  2024
      Fri 2026-06-05   1,800            0  2024
      Sat 2026-06-06     960            0  2024
      Sun 2026-06-07     120            0  2024
      Mon 2026-06-08       0          720  2024
      No schedule was found that keeps the reserve and fits in every year.

    """
  with_june(() => {
    write_file("house/rain.csv", rain + "2025-06-02,200\n")
    ended = run_command("{mended_command} --until 2026-06-08")
    expect ended.exit_code == 1 and ended.stdout.contains("Deliveries to order\n  None.")
    expect ended.stdout.last_bytes(ending.size) == ending
  })
}

test "a booking for next year doesn't keep last year's drought out of the plan" with scenarios {
  with_june(() => {
    write_file("house/cistern.json", house_json.replace(`"tue", "fri"`, `"mon"`))
    write_file("house/rain.csv", rain.replace("2025-06-03,50", "2025-06-03,0\n2024-06-03,50"))
    write_file("house/bookings.csv", bookings + each("", "\n2027-06-05,2027-06-06,1"))
    ended = run_command(mended_command)
    expect ended.exit_code == 1
    expect ended.stdout.contains("Thu 2026-06-04   2,640            0  2025\n")
  })
}

test "an arranged delivery is counted, with a warning if it may not fit" with scenarios {
  (amount, line) = each(
    (24_840, "Tue 2026-06-02: 24,840 L.\n"),
    (24_841, "Tue 2026-06-02: 24,841 L. MAY NOT FIT: one year has room for 24,840 L.\n"),
  )
  with_june(() => {
    write_file("house/deliveries.csv", "date,liters\n2026-06-02,{amount}")
    printed = run_command(mended_command).stdout
    expect printed.contains(line) and printed.contains("Deliveries to order\n  None.")
  })
}

test "without --today, it's the machine's date" with scenarios {
  with_june(() => {
    write_file("house/readings.csv", readings + "\n2027-03-02,50")
    stderr = "cistern: readings.csv: 2027-03-02 is after today, 2027-03-01\n"
    expect run_command("house") == CommandResult { exit_code: 2, stderr }
  })
}

test "a bad file is named, and nothing is planned" with scenarios {
  (file, text, message) = each(
    ("cistern.json", house_json.replace("400", "-4"), "cistern.json: "),
    ("bookings.csv", bookings + "\n2026-06-09,2026-06-08,1", "bookings.csv: "),
    ("rain.csv", rain.replace("mm", "inches"), "rain.csv: "),
    ("readings.csv", readings[..28] + "\n", "can't estimate the use: "),
  )
  with_june(() => {
    write_file("house/{file}", text)
    ended = run_command(command)
    expect ended.exit_code == 2 and ended.stdout == ""
    expect ended.stderr.starts_with("cistern: {message}")
  })
}

test "a missing folder" with scenarios {
  with_june(() => {
    stderr = "cistern: \"x/cistern.json\": no such file or folder\n"
    expect run_command("x") == CommandResult { exit_code: 2, stderr }
  })
}

test "a load isn't spent on the reserve if guests would then go without" with scenarios {
  below_4000 = """
    Days below the reserve
      date            lowest  guests lack  with the rain of
      Sun 2026-10-11   3,720            0  2025
      Sat 2026-10-17   3,680            0  2024
      Sun 2026-10-18   2,440            0  2024
      Mon 2026-10-19   1,200            0  every year
      Sun 2026-10-25   3,760            0  2024
      No schedule was found that keeps the reserve and fits in every year.

    """
  (reserve, exit_code, ending) =
    each((0, 0, "None, in any replayed year.\n"), (4000, 1, below_4000))
  house = October {
    reserve,
    depth_cm: 110,
    stays: ["2026-10-05,2026-10-14,10", "2026-10-14,2026-10-26,12"],
    storms: ["2024-10-07,70", "2025-10-12,90"],
  }

  with_october(house, ended => {
    expect ended.stdout.contains(orders(["Tue 2026-10-20      1  10,000      16,800"]))
    expect ended.stdout.ends_with(ending) and ended.exit_code == exit_code
  })
}

test "guests come first, even if the tank then spends longer below the reserve" with scenarios {
  house = October {
    reserve: 3000,
    depth_cm: 110,
    weekdays: `"fri"`,
    stays: ["2026-10-05,2026-10-31,8", "2026-10-31,2026-11-12,10"],
    storms: ["2024-10-10,50", "2025-11-04,100"],
  }

  rows = ["Fri 2026-10-16      1  10,000      13,240", "Fri 2026-10-30      1  10,000      15,000"]
  with_october(house, ended => {
    expect ended.stdout.contains(orders(rows)) and ended.exit_code == 1
    expect ended.stdout.contains("Thu 2026-10-29       0            0  2025\n")
  })
}

test "of the days that serve the guests, a load gets the best for the reserve" with scenarios {
  house = October {
    reserve: 5000,
    depth_cm: 100,
    stays: ["2026-10-05,2026-10-27,6", "2026-10-27,2026-11-07,12"],
    storms: ["2024-10-19,60", "2025-10-08,60"],
  }

  rows = ["Tue 2026-10-20      1  10,000      13,600", "Tue 2026-11-03      1  10,000      16,760"]
  with_october(house, ended => {
    expect ended.stdout.contains(orders(rows)) and ended.exit_code == 1
  })
}

test "a lack that can't be avoided isn't made worse by the reserve" with scenarios {
  house = October {
    reserve: 4000,
    depth_cm: 60,
    stays: ["2026-10-05,2026-10-21,4", "2026-10-21,2026-11-05,12"],
    storms: ["2024-10-07,70", "2025-10-23,110"],
  }

  rows = ["Tue 2026-10-13      1  10,000      10,520", "Tue 2026-11-03      1  10,000      16,160"]
  with_october(house, ended => {
    expect ended.stdout.contains(orders(rows)) and ended.exit_code == 1
    expect ended.stdout.contains("Mon 2026-11-02       0          160  every year\n")
  })
}

test "a load isn't held back just because a dry tank loses nothing" with scenarios {
  house = October {
    reserve: 5000,
    depth_cm: 20,
    weekdays: `"tue", "fri"`,
    stays: ["2026-10-05,2026-10-16,4", "2026-10-16,2026-10-24,12"],
    storms: ["2024-10-07,100"],
  }

  rows = ["Tue 2026-10-06      1  10,000      18,440", "Fri 2026-10-23      1  10,000      12,640"]
  with_october(house, ended => {
    expect ended.stdout.contains(orders(rows)) and ended.exit_code == 1
    expect ended.stdout.contains("Thu 2026-10-22       0        1,200  2025\n")
  })
}

test "a needed load may crowd out a later arranged one, with a warning" with scenarios {
  house = October {
    reserve: 4000,
    depth_cm: 70,
    weekdays: `"tue", "fri"`,
    load: 6000,
    stays: ["2026-10-05,2026-10-15,8"],
    arranged: "2026-10-10,15000",
  }

  with_october(house, ended => {
    expect ended.stdout.contains(orders(["Tue 2026-10-06      1   6,000      13,840"]))
    expect ended.stdout.contains("15,000 L. MAY NOT FIT: one year has room for 11,200 L.\n")
    expect ended.exit_code == 0
  })
}

test "with a price, each order has its cost, and there's a total" with scenarios {
  with_october(well_supplied([price("420.0", "8.15")]), ended => {
    expect ended.stdout.contains(two_priced_loads) and ended.exit_code == 0
  })
}

test "a price may be any whole cents from 0 to 100,000 euros" with scenarios {
  (rate, total) = each(("0", "0.00"), ("0.070", "1.54"), ("1e5", "2,200,000.00"))
  with_october(well_supplied([price(rate, rate)]), ended => {
    expect ended.stdout.contains("In all: 2 loads, 20,000 L, {total} euros.\n")
  })
}

fn expect_refused(setting: Str, field: Str) {
  with_october(well_supplied([setting]), ended => {
    expect ended.exit_code == 2 and ended.stdout == "" and ended.stderr.contains(field)
  })
}

test "a bad price is refused by name" with scenarios {
  bad = each("6.505", "-0.01", "100000.01", "1e30", "null", "true", `"6.5"`)
  (setting, field) = each((price(bad, "1"), "euros_per_load"), (price("1", bad), "euros_per_m3"))
  expect_refused(setting, field)
}

test "a setting that lacks a field is refused by name" with scenarios {
  (setting, field) = each(
    (`"price": {"euros_per_m3": 1}`, "euros_per_load"),
    (`"price": {"euros_per_load": 1}`, "euros_per_m3"),
    (`"part_loads": {"step_liters": 1}`, "least_liters"),
    (`"part_loads": {"least_liters": 1}`, "step_liters"),
  )
  expect_refused(setting, field)
}

test "a bad size for part loads is refused by name" with scenarios {
  bad = each("10001", "0", "-1", "2500.5", "1e30", "null", `"2500"`)
  (setting, field) =
    each((part_loads(bad, "1"), "least_liters"), (part_loads("1", bad), "step_liters"))
  expect_refused(setting, field)
}

test "whole loads stay if part loads would do no better" with scenarios {
  sold = each(part_loads("2000", "1000"), part_loads("10000", "10000"), `"part_loads": null`)
  with_october(well_supplied([sold, price("420.0", "8.15")]), ended => {
    expect ended.stdout.contains(two_priced_loads) and ended.exit_code == 0
  })
}

test "a part load keeps the reserve where a whole one has no room" with scenarios {
  house = October {
    reserve: 3000,
    depth_cm: 80,
    stays: ["2026-10-05,2026-10-09,11", "2026-10-09,2026-10-17,17"],
    storms: ["2024-10-10,120"],
    settings: [part_loads("2500", "1000")],
  }

  table = """
    Deliveries to order
      date            loads  liters  least room  part load
      Tue 2026-10-06      1  10,000      13,140          -
      Tue 2026-10-13      1   4,500       5,220      4,500

    Replays with those deliveries, in liters
      rain of  start    rain  tanker     use  loss  overflow  remaining
      2024     8,000  12,000  14,500  18,000   480     3,700     12,320
      2025     8,000       0  14,500  18,000   480         0      4,020
    """
  with_october(house, ended => { expect ended.stdout.contains(table) and ended.exit_code == 0 })
}

test "guests lack less with part loads, even where they still go without" with scenarios {
  house = October {
    reserve: 3000,
    depth_cm: 40,
    stays: ["2026-10-05,2026-10-18,12", "2026-10-18,2026-10-25,14"],
    storms: ["2024-10-10,120"],
    settings: [part_loads("2000", "2000")],
  }

  table = """
    Deliveries to order
      date            loads  liters  least room  part load
      Tue 2026-10-06      1  10,000      17,240          -
      Tue 2026-10-13      1   2,000       3,920      2,000
      Tue 2026-10-20      1  10,000      11,000          -

    Replays
    """
  with_october(house, ended => {
    expect ended.stdout.contains(table) and ended.exit_code == 1
    expect ended.stdout.contains("Sat 2026-10-17       0          120  2025\n")
  })
}

test "a part load shares its day with a whole one and an arranged one" with scenarios {
  house = October {
    reserve: 2000,
    depth_cm: 60,
    load: 6000,
    stays: ["2026-10-05,2026-10-06,10", "2026-10-06,2026-10-13,24"],
    storms: ["2024-10-06,3.5"],
    arranged: "2026-10-06,5000",
    settings: [`"loads_per_day": 3`, part_loads("1000", "1"), price("35.5", "6.5")],
  }

  table = """
    Deliveries to order
      date            loads  liters  least room  part load   euros
      Tue 2026-10-06      2   9,690      14,690      3,690  133.99
      In all: 2 loads, 9,690 L, 133.99 euros.
    """
  with_october(house, ended => { expect ended.stdout.contains(table) and ended.exit_code == 0 })
}

test "one early part load is ordered, rather than two that keep the reserve as well"
    with scenarios {
  house = October {
    reserve: 4000,
    depth_cm: 110,
    stays: ["2026-10-05,2026-10-17,4", "2026-10-17,2026-10-26,6"],
    storms: ["2024-10-13,70"],
    settings: [part_loads("4000", "2000"), price("40.0", "6.5")],
  }

  table = """
    Deliveries to order
      date            loads  liters  least room  part load  euros
      Tue 2026-10-06      1   8,000       9,440      8,000  92.00
      In all: 1 load, 8,000 L, 92.00 euros.
    """
  with_october(house, ended => { expect ended.stdout.contains(table) and ended.exit_code == 0 })
}

test "a part load isn't spent on the reserve if guests would then go without" with scenarios {
  house = October {
    reserve: 3000,
    depth_cm: 30,
    stays: ["2026-10-05,2026-10-17,3", "2026-10-17,2026-10-20,15"],
    storms: ["2024-10-05,120", "2024-10-16,50"],
    settings: [part_loads("4000", "2000")],
  }

  table = """
    Deliveries to order
      date            loads  liters  least room  part load
      Tue 2026-10-13      1   6,000       7,720      6,000

    Replays
    """
  with_october(house, ended => {
    expect ended.stdout.contains(table) and ended.exit_code == 1
    expect ended.stdout.contains("Mon 2026-10-19     300            0  2025\n")
  })
}

// Expects the run with --m3 to be the run in liters, but for this table and its heading.
fn expect_only_replays_differ(in_liters: CommandResult, in_m3: CommandResult, table: Str) {
  sections = in_liters.stdout.split_text("\n\n")
  before = sections.first_where(text => text.starts_with("Replays")) else panic("no replays")
  after = "Replays with those deliveries, in m3\n  {table.replace("\n", "\n  ")}"
  expect in_m3 == CommandResult { ..in_liters, stdout: in_liters.stdout.replace(before, after) }
}

fn expect_m3(house: October, table: Str) {
  with_october(house, ended => {
    expect_only_replays_differ(ended, run_command("house --today 2026-10-05 --m3"), table)
  })
}

test "--m3 shows the replays in cubic meters" with scenarios {
  house = October {
    reserve: 3000,
    depth_cm: 60,
    weekdays: `"fri"`,
    stays: ["2026-10-05,2026-10-15,6"],
    storms: ["2024-10-07,12"],
  }

  table = """
    rain of  start  rain  tanker  use  loss  overflow  remaining
    2024       6.0   1.2    10.0  6.0   0.4       0.0       10.8
    2025       6.0   0.0    10.0  6.0   0.4       0.0        9.6
    """
  expect_m3(house, table)
}

test "--m3 rounds to the nearest tenth" with scenarios {
  house = October {
    reserve: 3000,
    depth_cm: 59.6,
    weekdays: `"fri"`,
    stays: ["2026-10-05,2026-10-13,6"],
    storms: ["2024-10-07,12.3", "2025-10-10,6.2"],
  }

  table = """
    rain of  start  rain  tanker  use  loss  overflow  remaining
    2024       6.0   1.2    10.0  4.8   0.3       0.0       12.1
    2025       6.0   0.6    10.0  4.8   0.3       0.0       11.5
    """
  expect_m3(house, table)
}

test "--m3 rounds a half up" with scenarios {
  house = October {
    reserve: 3000,
    depth_cm: 82.5,
    weekdays: `"tue", "fri"`,
    stays: ["2026-10-05,2026-10-10,4"],
    storms: ["2025-10-06,20"],
  }

  table = """
    rain of  start  rain  tanker  use  loss  overflow  remaining
    2024       8.3   0.0     0.0  2.0   0.2       0.0        6.1
    2025       8.3   2.0     0.0  2.0   0.2       0.0        8.1
    """
  expect_m3(house, table)
}

test "--m3 leaves arranged deliveries and low days in liters" with scenarios {
  house = October {
    reserve: 3000,
    depth_cm: 90.2,
    weekdays: `"fri"`,
    stays: ["2026-10-05,2026-10-12,20"],
    storms: ["2024-10-05,150.1", "2024-10-08,60"],
    arranged: "2026-10-07,4000",
  }

  table = """
    rain of  start  rain  tanker   use  loss  overflow  remaining
    2024       9.0  21.0     4.0  14.0   0.3       7.9       11.8
    2025       9.0   0.0     4.0  12.7   0.3       0.0        0.0
    """
  expect_m3(house, table)
}

test "--m3 leaves part loads and their total in liters" with scenarios {
  house = October {
    reserve: 3000,
    depth_cm: 50,
    stays: ["2026-10-05,2026-10-13,10"],
    storms: ["2024-10-05,80.2"],
    settings: [part_loads("2510", "1000"), price("35.5", "6.5")],
  }

  table = """
    rain of  start  rain  tanker  use  loss  overflow  remaining
    2024       5.0   8.0     7.5  8.0   0.3       0.0       12.2
    2025       5.0   0.0     7.5  8.0   0.3       0.0        4.2
    """
  expect_m3(house, table)
}

test "--m3 has commas between thousands" with scenarios {
  house = October {
    reserve: 3000,
    depth_cm: 7000.2,
    full_cm: 9000,
    weekdays: `"fri"`,
    load: 500_000,
    stays: ["2026-10-05,2026-10-17,900"],
    storms: ["2025-10-08,3"],
  }

  table = """
    rain of  start  rain  tanker      use  loss  overflow  remaining
    2024     700.0   0.0   500.0  1,080.0   0.5       0.0      119.5
    2025     700.0   0.3   500.0  1,080.0   0.5       0.0      119.8
    """
  expect_m3(house, table)
}

test "a row in cubic meters adds up, even where its nearest tenths wouldn't" with scenarios {
  // In 2024, 8,250 + 1,260 = 2,000 + 200 + 7,310.
  house = October {
    reserve: 3000,
    depth_cm: 82.5,
    stays: ["2026-10-05,2026-10-10,4"],
    storms: ["2024-10-06,12.6"],
  }

  table = """
    rain of  start  rain  tanker  use  loss  overflow  remaining
    2024       8.3   1.2     0.0  2.0   0.2       0.0        7.3
    2025       8.3   0.0     0.0  2.0   0.2       0.0        6.1
    """
  expect_m3(house, table)
}

test "--m3 goes with the other options" with scenarios {
  table = """
    rain of  start  rain  tanker  use  loss  overflow  remaining
    2024       3.9   0.0    10.0  4.0   0.2       0.0        9.7
    2025       3.9   5.0    10.0  4.0   0.2       0.0       14.7
    """
  with_june(() => {
    write_file("house/readings.csv", readings.replace("06-01,60", "06-01,39"))
    others = "{command} --leak-mended --until 2026-06-05"
    expect_only_replays_differ(run_command(others), run_command("--m3 {others}"), table)
  })
}

test "a year whose rain begins too late is named last in the plan, whatever became of a leak"
    with scenarios {
  leaks: List<Int> = each([700, 700, 0], [700, 700, 0, 0])
  house = LongLog { guests: repeated([0, 2, 4, 6, 8], 4), leaks, coming: 8 }
  with_long_log(house, each("", "--leak-mended"), printed => {
    expect printed.contains(
      "\n  2024 isn't replayed, since the rain on 2024-01-19 isn't known.\n\n"
    )
  })
}
