// The days that are chosen for whole loads, and deliveries that are already arranged.
import server/scenarios { CommandResult, run_command, write_file }
import /src/logbook { Files }
import /src/main { with_folder }
import ./houses/june { mended_command, rain, with_june }
import ./houses/october { October, with_october }
import ./passages { orders }

test "a wet year's storm blocks the load, so the dry year's low days are named" with scenarios {
  ending = """
    Days below the reserve
      date            lowest  guests lack  with the rain of
      Thu 2026-06-04   2,640            0  2024
      Fri 2026-06-05   1,800            0  2024
      Sat 2026-06-06     960            0  2024
      Sun 2026-06-07     120            0  2024
      Mon 2026-06-08       0          720  2024
      No schedule was found that keeps the reserve and fits in every year.

    """
  with_june(() => {
    write_file("house/rain.csv", rain + "2025-06-02,200\n")
    ended = run_command("{mended_command} --until 2026-06-08")
    expect ended.exit_code == 1 and ended.stdout.contains("Deliveries to order\n  None.")
    expect ended.stdout.last_bytes(ending.size) == ending
  })
}

test "a load isn't spent on the reserve if guests would then go without" with scenarios {
  below_4000 = """
    Days below the reserve
      date            lowest  guests lack  with the rain of
      Sun 2026-10-11   3,720            0  2025
      Sat 2026-10-17   3,680            0  2024
      Sun 2026-10-18   2,440            0  2024
      Mon 2026-10-19   1,200            0  every year
      Sun 2026-10-25   3,760            0  2024
      No schedule was found that keeps the reserve and fits in every year.

    """
  (reserve, exit_code, ending) =
    each((0, 0, "None, in any replayed year.\n"), (4000, 1, below_4000))
  house = October {
    reserve,
    depth_cm: 110,
    stays: ["2026-10-05,2026-10-14,10", "2026-10-14,2026-10-26,12"],
    storms: ["2024-10-07,70", "2025-10-12,90"],
  }

  with_october(house, ended => {
    expect ended.stdout.contains(orders(["Tue 2026-10-20      1  10,000      16,800"]))
    expect ended.stdout.ends_with(ending) and ended.exit_code == exit_code
  })
}

test "guests come first, even if the tank then spends longer below the reserve" with scenarios {
  house = October {
    reserve: 3000,
    depth_cm: 110,
    weekdays: `"fri"`,
    stays: ["2026-10-05,2026-10-31,8", "2026-10-31,2026-11-12,10"],
    storms: ["2024-10-10,50", "2025-11-04,100"],
  }

  rows = ["Fri 2026-10-16      1  10,000      13,240", "Fri 2026-10-30      1  10,000      15,000"]
  with_october(house, ended => {
    expect ended.stdout.contains(orders(rows)) and ended.exit_code == 1
    expect ended.stdout.contains("Thu 2026-10-29       0            0  2025\n")
  })
}

test "of the days that serve the guests, a load gets the best for the reserve" with scenarios {
  house = October {
    reserve: 5000,
    depth_cm: 100,
    stays: ["2026-10-05,2026-10-27,6", "2026-10-27,2026-11-07,12"],
    storms: ["2024-10-19,60", "2025-10-08,60"],
  }

  rows = ["Tue 2026-10-20      1  10,000      13,600", "Tue 2026-11-03      1  10,000      16,760"]
  with_october(house, ended => {
    expect ended.stdout.contains(orders(rows)) and ended.exit_code == 1
  })
}

test "a lack that can't be avoided isn't made worse by the reserve" with scenarios {
  house = October {
    reserve: 4000,
    depth_cm: 60,
    stays: ["2026-10-05,2026-10-21,4", "2026-10-21,2026-11-05,12"],
    storms: ["2024-10-07,70", "2025-10-23,110"],
  }

  rows = ["Tue 2026-10-13      1  10,000      10,520", "Tue 2026-11-03      1  10,000      16,160"]
  with_october(house, ended => {
    expect ended.stdout.contains(orders(rows)) and ended.exit_code == 1
    expect ended.stdout.contains("Mon 2026-11-02       0          160  every year\n")
  })
}

test "a load isn't held back just because a dry tank loses nothing" with scenarios {
  house = October {
    reserve: 5000,
    depth_cm: 20,
    weekdays: `"tue", "fri"`,
    stays: ["2026-10-05,2026-10-16,4", "2026-10-16,2026-10-24,12"],
    storms: ["2024-10-07,100"],
  }

  rows = ["Tue 2026-10-06      1  10,000      18,440", "Fri 2026-10-23      1  10,000      12,640"]
  with_october(house, ended => {
    expect ended.stdout.contains(orders(rows)) and ended.exit_code == 1
    expect ended.stdout.contains("Thu 2026-10-22       0        1,200  2025\n")
  })
}

test "an arranged delivery is counted, with a warning if it may not fit" with scenarios {
  (amount, line) = each(
    (24_840, "Tue 2026-06-02: 24,840 L.\n"),
    (24_841, "Tue 2026-06-02: 24,841 L. MAY NOT FIT: one year has room for 24,840 L.\n"),
  )
  with_june(() => {
    write_file("house/deliveries.csv", "date,liters\n2026-06-02,{amount}")
    printed = run_command(mended_command).stdout
    expect printed.contains(line) and printed.contains("Deliveries to order\n  None.")
  })
}

test "a needed load may crowd out a later arranged one, with a warning" with scenarios {
  house = October {
    reserve: 4000,
    depth_cm: 70,
    weekdays: `"tue", "fri"`,
    load: 6000,
    stays: ["2026-10-05,2026-10-15,8"],
    arranged: "2026-10-10,15000",
  }

  with_october(house, ended => {
    expect ended.stdout.contains(orders(["Tue 2026-10-06      1   6,000      13,840"]))
    expect ended.stdout.contains("15,000 L. MAY NOT FIT: one year has room for 11,200 L.\n")
    expect ended.exit_code == 0
  })
}

test "an old reading, the tanker's notice and its listed dates all shape the plan" with scenarios {
  setup = `
    {
      "shape": {"box": {"length_cm": 400, "width_cm": 250, "depth_cm": 200}},
      "roof_m2": 125, "runoff_percent": 80, "reserve_liters": 3000,
      "tanker": {"load_liters": 10000, "notice_days": 2, "weekdays": ["tue", "fri"],
                 "also_on": ["2026-10-11"], "not_on": ["2026-10-20"]}
    }
    `
  files = Files {
    readings: "date,depth_cm\n2026-10-02,73.2\n2026-10-03,72.8\n2026-10-04,68.4\n2026-10-05,60\n",
    bookings: """
      arrive,depart,guests
      2026-10-03,2026-10-05,4
      2026-10-04,2026-10-05,4
      2026-10-05,2026-10-26,8
      """,
    deliveries: "date,liters\n",
    rain: """
      date,mm
      2024-01-01,0
      2024-10-14,20
      2024-12-31,0
      2025-12-31,0
      2026-10-06,5
      2026-10-07,0
      """,
  }

  stdout = """
    Water use, from 3 of 3 measured periods
      Each guest uses 100 L a night.
      The steady loss is 40 L a day.
      With few busy or few quiet periods, one leak or misreading could make these far off.

    Leaks
      No measured period suggests a leak.

    Plan for 2026-10-05 to 2026-10-25
      The last reading was 6,000 L, in a tank of 20,000 L.
      The reserve is 3,000 L.

    Deliveries to order
      date            loads  liters  least room
      Sun 2026-10-11      1  10,000      18,540
      Fri 2026-10-16      1  10,000      10,740

    Replays with those deliveries, in liters
      rain of  start   rain  tanker     use  loss  overflow  remaining
      2024     6,000  2,500  20,000  16,800   840         0     10,860
      2025     6,000    500  20,000  16,800   840         0      8,860

    Days below the reserve
      date            lowest  guests lack  with the rain of
      Fri 2026-10-09   2,300            0  every year
      Sat 2026-10-10   1,460            0  every year
      No schedule was found that keeps the reserve and fits in every year.

    """
  with_folder(setup, files, () => {
    expect run_command("house --today 2026-10-08") == CommandResult { exit_code: 1, stdout }
  })
}
