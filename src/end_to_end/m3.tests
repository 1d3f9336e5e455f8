// The replays in cubic meters.
import server/scenarios { CommandResult, run_command, write_file }
import /src/logbook { Files }
import /src/main { with_folder }
import ./houses/june { command, readings, with_june }
import ./houses/october { October, part_loads, price, with_october }

// Expects the run with --m3 to be the run in liters, but for this table and its heading.
fn expect_only_replays_differ(in_liters: CommandResult, in_m3: CommandResult, table: Str) {
  sections = in_liters.stdout.split_text("\n\n")
  before = sections.first_where(text => text.starts_with("Replays")) else panic("no replays")
  after = "Replays with those deliveries, in m3\n  {table.replace("\n", "\n  ")}"
  expect in_m3 == CommandResult { ..in_liters, stdout: in_liters.stdout.replace(before, after) }
}

fn expect_m3(house: October, table: Str) {
  with_october(house, ended => {
    expect_only_replays_differ(ended, run_command("house --today 2026-10-05 --m3"), table)
  })
}

test "--m3 shows the replays in cubic meters" with scenarios {
  house = October {
    reserve: 3000,
    depth_cm: 60,
    weekdays: `"fri"`,
    stays: ["2026-10-05,2026-10-15,6"],
    storms: ["2024-10-07,12"],
  }

  table = """
    rain of  start  rain  tanker  use  loss  overflow  remaining
    2024       6.0   1.2    10.0  6.0   0.4       0.0       10.8
    2025       6.0   0.0    10.0  6.0   0.4       0.0        9.6
    """
  expect_m3(house, table)
}

test "--m3 rounds to the nearest tenth" with scenarios {
  house = October {
    reserve: 3000,
    depth_cm: 59.6,
    weekdays: `"fri"`,
    stays: ["2026-10-05,2026-10-13,6"],
    storms: ["2024-10-07,12.3", "2025-10-10,6.2"],
  }

  table = """
    rain of  start  rain  tanker  use  loss  overflow  remaining
    2024       6.0   1.2    10.0  4.8   0.3       0.0       12.1
    2025       6.0   0.6    10.0  4.8   0.3       0.0       11.5
    """
  expect_m3(house, table)
}

test "--m3 rounds a half up" with scenarios {
  house = October {
    reserve: 3000,
    depth_cm: 82.5,
    weekdays: `"tue", "fri"`,
    stays: ["2026-10-05,2026-10-10,4"],
    storms: ["2025-10-06,20"],
  }

  table = """
    rain of  start  rain  tanker  use  loss  overflow  remaining
    2024       8.3   0.0     0.0  2.0   0.2       0.0        6.1
    2025       8.3   2.0     0.0  2.0   0.2       0.0        8.1
    """
  expect_m3(house, table)
}

test "--m3 leaves arranged deliveries and low days in liters" with scenarios {
  house = October {
    reserve: 3000,
    depth_cm: 90.2,
    weekdays: `"fri"`,
    stays: ["2026-10-05,2026-10-12,20"],
    storms: ["2024-10-05,150.1", "2024-10-08,60"],
    arranged: "2026-10-07,4000",
  }

  table = """
    rain of  start  rain  tanker   use  loss  overflow  remaining
    2024       9.0  21.0     4.0  14.0   0.3       7.9       11.8
    2025       9.0   0.0     4.0  12.7   0.3       0.0        0.0
    """
  expect_m3(house, table)
}

test "--m3 leaves part loads and their total in liters" with scenarios {
  house = October {
    reserve: 3000,
    depth_cm: 50,
    stays: ["2026-10-05,2026-10-13,10"],
    storms: ["2024-10-05,80.2"],
    settings: [part_loads("2510", "1000"), price("35.5", "6.5")],
  }

  table = """
    rain of  start  rain  tanker  use  loss  overflow  remaining
    2024       5.0   8.0     7.5  8.0   0.3       0.0       12.2
    2025       5.0   0.0     7.5  8.0   0.3       0.0        4.2
    """
  expect_m3(house, table)
}

test "--m3 has commas between thousands" with scenarios {
  house = October {
    reserve: 3000,
    depth_cm: 7000.2,
    full_cm: 9000,
    weekdays: `"fri"`,
    load: 500_000,
    stays: ["2026-10-05,2026-10-17,900"],
    storms: ["2025-10-08,3"],
  }

  table = """
    rain of  start  rain  tanker      use  loss  overflow  remaining
    2024     700.0   0.0   500.0  1,080.0   0.5       0.0      119.5
    2025     700.0   0.3   500.0  1,080.0   0.5       0.0      119.8
    """
  expect_m3(house, table)
}

test "a row in cubic meters adds up, even where its nearest tenths wouldn't" with scenarios {
  // In 2024, 8,250 + 1,260 = 2,000 + 200 + 7,310.
  house = October {
    reserve: 3000,
    depth_cm: 82.5,
    stays: ["2026-10-05,2026-10-10,4"],
    storms: ["2024-10-06,12.6"],
  }

  table = """
    rain of  start  rain  tanker  use  loss  overflow  remaining
    2024       8.3   1.2     0.0  2.0   0.2       0.0        7.3
    2025       8.3   0.0     0.0  2.0   0.2       0.0        6.1
    """
  expect_m3(house, table)
}

test "--m3 goes with the other options" with scenarios {
  table = """
    rain of  start  rain  tanker  use  loss  overflow  remaining
    2024       3.9   0.0    10.0  4.0   0.2       0.0        9.7
    2025       3.9   5.0    10.0  4.0   0.2       0.0       14.7
    """
  with_june(() => {
    write_file("house/readings.csv", readings.replace("06-01,60", "06-01,39"))
    others = "{command} --leak-mended --until 2026-06-05"
    expect_only_replays_differ(run_command(others), run_command("--m3 {others}"), table)
  })
}

test "the whole report with --m3, for a house that needs no delivery" with scenarios {
  setup = `
    {
      "shape": {"box": {"length_cm": 400, "width_cm": 250, "depth_cm": 200}},
      "roof_m2": 125, "runoff_percent": 80, "reserve_liters": 3000,
      "tanker": {"load_liters": 10000, "weekdays": ["tue", "fri"]}
    }
    `
  files = Files {
    readings: "date,depth_cm\n2026-10-02,83.2\n2026-10-03,82.8\n2026-10-04,78.4\n2026-10-05,70\n",
    bookings: """
      arrive,depart,guests
      2026-10-03,2026-10-05,4
      2026-10-04,2026-10-05,4
      2026-10-05,2026-10-11,5
      """,
    deliveries: "date,liters\n",
    rain: """
      date,mm
      2024-01-01,0
      2024-10-06,12.3
      2024-12-31,0
      2025-10-07,3.7
      2025-12-31,0
      2026-10-04,0
      """,
  }

  stdout = """
    Water use, from 3 of 3 measured periods
      Each guest uses 100 L a night.
      The steady loss is 40 L a day.
      With few busy or few quiet periods, one leak or misreading could make these far off.

    Leaks
      No measured period suggests a leak.

    Plan for 2026-10-05 to 2026-10-10
      The last reading was 7,000 L, in a tank of 20,000 L.
      The reserve is 3,000 L.

    Deliveries to order
      None.

    Replays with those deliveries, in m3
      rain of  start  rain  tanker  use  loss  overflow  remaining
      2024       7.0   1.2     0.0  3.0   0.2       0.0        5.0
      2025       7.0   0.4     0.0  3.0   0.2       0.0        4.2

    Days below the reserve
      None, in any replayed year.

    """
  with_folder(setup, files, () => {
    expect run_command("house --today 2026-10-05 --m3") == CommandResult { stdout }
  })
}
