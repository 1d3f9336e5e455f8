// The tests in end_to_end/ run the real main, and the real Python, on a simulated machine.
import server/scenarios { CommandResult, run_command, write_file }
import ./end_to_end/houses/june { command, readings, with_june }
import ./end_to_end/houses/october {
  October, part_loads, price, two_priced_loads, well_supplied, with_october,
}

// Runs the scene on a machine that has these files in the folder "house".
pub fn with_folder(setup: Str, logged: Files, scene: fn()) {
  scenarios.run(
    main,
    autostart: false,
    files: [
      ("house/cistern.json", setup),
      ("house/readings.csv", logged.readings),
      ("house/bookings.csv", logged.bookings),
      ("house/deliveries.csv", logged.deliveries),
      ("house/rain.csv", logged.rain),
    ],
    scene,
  )
}

test "with a price, each order has its cost, and there's a total" with scenarios {
  with_october(well_supplied([price("420.0", "8.15")]), ended => {
    expect ended.stdout.contains(two_priced_loads) and ended.exit_code == 0
  })
}

test "a price may be any whole cents from 0 to 100,000 euros" with scenarios {
  (rate, total) = each(("0", "0.00"), ("0.070", "1.54"), ("1e5", "2,200,000.00"))
  with_october(well_supplied([price(rate, rate)]), ended => {
    expect ended.stdout.contains("In all: 2 loads, 20,000 L, {total} euros.\n")
  })
}

test "whole loads stay if part loads would do no better" with scenarios {
  sold = each(part_loads("2000", "1000"), part_loads("10000", "10000"), `"part_loads": null`)
  with_october(well_supplied([sold, price("420.0", "8.15")]), ended => {
    expect ended.stdout.contains(two_priced_loads) and ended.exit_code == 0
  })
}

test "a part load keeps the reserve where a whole one has no room" with scenarios {
  house = October {
    reserve: 3000,
    depth_cm: 80,
    stays: ["2026-10-05,2026-10-09,11", "2026-10-09,2026-10-17,17"],
    storms: ["2024-10-10,120"],
    settings: [part_loads("2500", "1000")],
  }

  table = """
    Deliveries to order
      date            loads  liters  least room  part load
      Tue 2026-10-06      1  10,000      13,140          -
      Tue 2026-10-13      1   4,500       5,220      4,500

    Replays with those deliveries, in liters
      rain of  start    rain  tanker     use  loss  overflow  remaining
      2024     8,000  12,000  14,500  18,000   480     3,700     12,320
      2025     8,000       0  14,500  18,000   480         0      4,020
    """
  with_october(house, ended => { expect ended.stdout.contains(table) and ended.exit_code == 0 })
}

test "guests lack less with part loads, even where they still go without" with scenarios {
  house = October {
    reserve: 3000,
    depth_cm: 40,
    stays: ["2026-10-05,2026-10-18,12", "2026-10-18,2026-10-25,14"],
    storms: ["2024-10-10,120"],
    settings: [part_loads("2000", "2000")],
  }

  table = """
    Deliveries to order
      date            loads  liters  least room  part load
      Tue 2026-10-06      1  10,000      17,240          -
      Tue 2026-10-13      1   2,000       3,920      2,000
      Tue 2026-10-20      1  10,000      11,000          -

    Replays
    """
  with_october(house, ended => {
    expect ended.stdout.contains(table) and ended.exit_code == 1
    expect ended.stdout.contains("Sat 2026-10-17       0          120  2025\n")
  })
}

test "a part load shares its day with a whole one and an arranged one" with scenarios {
  house = October {
    reserve: 2000,
    depth_cm: 60,
    load: 6000,
    stays: ["2026-10-05,2026-10-06,10", "2026-10-06,2026-10-13,24"],
    storms: ["2024-10-06,3.5"],
    arranged: "2026-10-06,5000",
    settings: [`"loads_per_day": 3`, part_loads("1000", "1"), price("35.5", "6.5")],
  }

  table = """
    Deliveries to order
      date            loads  liters  least room  part load   euros
      Tue 2026-10-06      2   9,690      14,690      3,690  133.99
      In all: 2 loads, 9,690 L, 133.99 euros.
    """
  with_october(house, ended => { expect ended.stdout.contains(table) and ended.exit_code == 0 })
}

test "one early part load is ordered, rather than two that keep the reserve as well"
    with scenarios {
  house = October {
    reserve: 4000,
    depth_cm: 110,
    stays: ["2026-10-05,2026-10-17,4", "2026-10-17,2026-10-26,6"],
    storms: ["2024-10-13,70"],
    settings: [part_loads("4000", "2000"), price("40.0", "6.5")],
  }

  table = """
    Deliveries to order
      date            loads  liters  least room  part load  euros
      Tue 2026-10-06      1   8,000       9,440      8,000  92.00
      In all: 1 load, 8,000 L, 92.00 euros.
    """
  with_october(house, ended => { expect ended.stdout.contains(table) and ended.exit_code == 0 })
}

test "a part load isn't spent on the reserve if guests would then go without" with scenarios {
  house = October {
    reserve: 3000,
    depth_cm: 30,
    stays: ["2026-10-05,2026-10-17,3", "2026-10-17,2026-10-20,15"],
    storms: ["2024-10-05,120", "2024-10-16,50"],
    settings: [part_loads("4000", "2000")],
  }

  table = """
    Deliveries to order
      date            loads  liters  least room  part load
      Tue 2026-10-13      1   6,000       7,720      6,000

    Replays
    """
  with_october(house, ended => {
    expect ended.stdout.contains(table) and ended.exit_code == 1
    expect ended.stdout.contains("Mon 2026-10-19     300            0  2025\n")
  })
}

// Expects the run with --m3 to be the run in liters, but for this table and its heading.
fn expect_only_replays_differ(in_liters: CommandResult, in_m3: CommandResult, table: Str) {
  sections = in_liters.stdout.split_text("\n\n")
  before = sections.first_where(text => text.starts_with("Replays")) else panic("no replays")
  after = "Replays with those deliveries, in m3\n  {table.replace("\n", "\n  ")}"
  expect in_m3 == CommandResult { ..in_liters, stdout: in_liters.stdout.replace(before, after) }
}

fn expect_m3(house: October, table: Str) {
  with_october(house, ended => {
    expect_only_replays_differ(ended, run_command("house --today 2026-10-05 --m3"), table)
  })
}

test "--m3 shows the replays in cubic meters" with scenarios {
  house = October {
    reserve: 3000,
    depth_cm: 60,
    weekdays: `"fri"`,
    stays: ["2026-10-05,2026-10-15,6"],
    storms: ["2024-10-07,12"],
  }

  table = """
    rain of  start  rain  tanker  use  loss  overflow  remaining
    2024       6.0   1.2    10.0  6.0   0.4       0.0       10.8
    2025       6.0   0.0    10.0  6.0   0.4       0.0        9.6
    """
  expect_m3(house, table)
}

test "--m3 rounds to the nearest tenth" with scenarios {
  house = October {
    reserve: 3000,
    depth_cm: 59.6,
    weekdays: `"fri"`,
    stays: ["2026-10-05,2026-10-13,6"],
    storms: ["2024-10-07,12.3", "2025-10-10,6.2"],
  }

  table = """
    rain of  start  rain  tanker  use  loss  overflow  remaining
    2024       6.0   1.2    10.0  4.8   0.3       0.0       12.1
    2025       6.0   0.6    10.0  4.8   0.3       0.0       11.5
    """
  expect_m3(house, table)
}

test "--m3 rounds a half up" with scenarios {
  house = October {
    reserve: 3000,
    depth_cm: 82.5,
    weekdays: `"tue", "fri"`,
    stays: ["2026-10-05,2026-10-10,4"],
    storms: ["2025-10-06,20"],
  }

  table = """
    rain of  start  rain  tanker  use  loss  overflow  remaining
    2024       8.3   0.0     0.0  2.0   0.2       0.0        6.1
    2025       8.3   2.0     0.0  2.0   0.2       0.0        8.1
    """
  expect_m3(house, table)
}

test "--m3 leaves arranged deliveries and low days in liters" with scenarios {
  house = October {
    reserve: 3000,
    depth_cm: 90.2,
    weekdays: `"fri"`,
    stays: ["2026-10-05,2026-10-12,20"],
    storms: ["2024-10-05,150.1", "2024-10-08,60"],
    arranged: "2026-10-07,4000",
  }

  table = """
    rain of  start  rain  tanker   use  loss  overflow  remaining
    2024       9.0  21.0     4.0  14.0   0.3       7.9       11.8
    2025       9.0   0.0     4.0  12.7   0.3       0.0        0.0
    """
  expect_m3(house, table)
}

test "--m3 leaves part loads and their total in liters" with scenarios {
  house = October {
    reserve: 3000,
    depth_cm: 50,
    stays: ["2026-10-05,2026-10-13,10"],
    storms: ["2024-10-05,80.2"],
    settings: [part_loads("2510", "1000"), price("35.5", "6.5")],
  }

  table = """
    rain of  start  rain  tanker  use  loss  overflow  remaining
    2024       5.0   8.0     7.5  8.0   0.3       0.0       12.2
    2025       5.0   0.0     7.5  8.0   0.3       0.0        4.2
    """
  expect_m3(house, table)
}

test "--m3 has commas between thousands" with scenarios {
  house = October {
    reserve: 3000,
    depth_cm: 7000.2,
    full_cm: 9000,
    weekdays: `"fri"`,
    load: 500_000,
    stays: ["2026-10-05,2026-10-17,900"],
    storms: ["2025-10-08,3"],
  }

  table = """
    rain of  start  rain  tanker      use  loss  overflow  remaining
    2024     700.0   0.0   500.0  1,080.0   0.5       0.0      119.5
    2025     700.0   0.3   500.0  1,080.0   0.5       0.0      119.8
    """
  expect_m3(house, table)
}

test "a row in cubic meters adds up, even where its nearest tenths wouldn't" with scenarios {
  // In 2024, 8,250 + 1,260 = 2,000 + 200 + 7,310.
  house = October {
    reserve: 3000,
    depth_cm: 82.5,
    stays: ["2026-10-05,2026-10-10,4"],
    storms: ["2024-10-06,12.6"],
  }

  table = """
    rain of  start  rain  tanker  use  loss  overflow  remaining
    2024       8.3   1.2     0.0  2.0   0.2       0.0        7.3
    2025       8.3   0.0     0.0  2.0   0.2       0.0        6.1
    """
  expect_m3(house, table)
}

test "--m3 goes with the other options" with scenarios {
  table = """
    rain of  start  rain  tanker  use  loss  overflow  remaining
    2024       3.9   0.0    10.0  4.0   0.2       0.0        9.7
    2025       3.9   5.0    10.0  4.0   0.2       0.0       14.7
    """
  with_june(() => {
    write_file("house/readings.csv", readings.replace("06-01,60", "06-01,39"))
    others = "{command} --leak-mended --until 2026-06-05"
    expect_only_replays_differ(run_command(others), run_command("--m3 {others}"), table)
  })
}
