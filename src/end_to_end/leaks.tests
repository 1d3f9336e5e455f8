// What the report points out in the log, and which leak the plan allows for.
import server/scenarios { run_command, write_file }
import ./houses/june { bookings, command, mended_command, rain, readings, with_june }
import ./houses/long_log { LongLog, repeated, with_long_log }
import ./passages { goes_on, has_stopped, leak_lines }

test "a misreading, and a time that couldn't be measured, are named" with scenarios {
  with_june(() => {
    write_file(
      "house/readings.csv",
      readings + "\n2026-04-20,190\n2026-04-13,205.6\n2026-04-06,208.4\n2026-03-01,0",
    )
    printed = run_command(command).stdout
    expect printed.contains("2026-04-20: the reading looks 1,280 L too low.")
    expect printed.contains(
      "2026-03-01 to 2026-04-06: not measured, since the tank may have run dry."
    )
  })
}

test "a gain, a reading that's too high and a year that's left out are named" with scenarios {
  (file, text, line) = each(
    (
      "readings.csv",
      readings + "\n2026-04-20,150",
      "2026-04-20 to 2026-04-27: 5,280 L more than expected. Is a delivery or rain not logged?",
    ),
    (
      "readings.csv",
      readings + "\n2026-04-20,220\n2026-04-13,205.6\n2026-04-06,208.4",
      "2026-04-20: the reading looks 1,720 L too high.",
    ),
    (
      "rain.csv",
      rain + "2024-06-05,",
      "2024 isn't replayed, since the rain on 2024-06-05 isn't known.",
    ),
  )
  with_june(() => {
    write_file("house/{file}", text)
    expect run_command(command).stdout.contains("\n  {line}\n")
  })
}

test "a leak in the latest period is planned for, until it's mended" with scenarios {
  with_june(() => {
    write_file("house/readings.csv", readings.replace("06-01,60", "06-01,39"))
    leaking = run_command(command)
    expect leaking.stdout.contains("The leak of 300 L a day is assumed to go on.")
    expect leaking.exit_code == 1 and leaking.stdout.contains("8,000  3,400")

    mended = run_command(mended_command)
    expect mended.exit_code == 0 and mended.stdout.contains("8,000   400")
  })
}

test "a leak that has grown is planned for at its latest rate" with scenarios {
  with_june(() => {
    grown = readings.replace("06-01,60", "06-01,4")
    write_file("house/readings.csv", grown + "\n2026-04-20,244.8\n2026-04-13,282.6")
    write_file(
      "house/bookings.csv",
      bookings + "\n2026-04-20,2026-04-27,6\n2026-04-13,2026-04-20,5",
    )
    printed = run_command(command).stdout
    expect printed.contains("2026-05-18 to 2026-06-01: POSSIBLE LEAK. 7,700 L is missing")
    expect printed.contains("The leak of 800 L a day is assumed to go on.")
  })
}

test "a leak is pointed out and planned for, though its week can't be measured" with scenarios {
  (depth, delivery, rainfall, per_day) = each(
    ("0", "", "", "1,157"),                                 // The leak empties the tank.
    ("60", "", "2026-05-30,", "300"),                       // A day's rain is unknown.
    ("60", "2026-05-25,17420", "2026-05-26,0.1", "2,789"),  // A drizzle falls on a full tank.
  )
  with_june(() => {
    no_earlier_leak = readings.replace("104.8", "125.8")
    write_file("house/readings.csv", no_earlier_leak.replace("06-01,60", "06-01,{depth}"))
    write_file("house/deliveries.csv", "date,liters\n{delivery}")
    write_file("house/rain.csv", rain + rainfall)
    printed = run_command(command).stdout
    expect printed.contains("2026-05-25 to 2026-06-01: POSSIBLE LEAK. At least ")
    expect printed.contains("The leak of {per_day} L a day is assumed to go on.")
  })
}

test "one thirsty week doesn't drop a running leak from the plan" with scenarios {
  house = LongLog {
    guests: repeated([0, 2, 4, 6, 8], 6) + repeated([2], 4) + repeated([12], 6),
    leaks: repeated([200], 5) + [360] + repeated([200], 4),
    coming: 12,
  }

  with_long_log(house, printed => {
    expect printed.contains(
      "2026-03-30 to 2026-04-27: POSSIBLE LEAK. 5,404 L is missing, or 193 L a day.\n"
    )
    expect printed.contains(
      "2026-05-04 to 2026-05-11: POSSIBLE LEAK. 2,121 L is missing, or 303 L a day.\n\n"
    )
    expect leak_lines(printed) == goes_on(303)
    expect printed.contains("10,880     0  160,000  123,480  34,300         0     13,100\n")
  })
}

test "one storm doesn't drop a running leak from the plan" with scenarios {
  house = LongLog {
    guests: repeated([0, 2, 4, 6, 8], 4) + repeated([2], 6),
    leaks: repeated([400], 6),
    storm: (177, 80),
    unlogged: (177, 1600),
    coming: 8,
  }

  with_long_log(house, printed => {
    expect printed.contains(
      "2026-01-19 to 2026-02-23: POSSIBLE LEAK. 13,685 L is missing, or 391 L a day.\n\n"
    )
    expect leak_lines(printed) == goes_on(391)
    expect printed.contains("24,900     0  110,000  79,968  43,708         0     11,224\n")
  })
}

test "water that wasn't logged doesn't drop a running leak from the plan" with scenarios {
  house = LongLog {
    guests: repeated([0, 2, 4, 6, 8], 4) + repeated([8], 4),
    leaks: repeated([400], 4),
    unlogged: (161, 6000),
    coming: 8,
  }

  with_long_log(house, printed => {
    expect printed.contains(
      "2026-01-19 to 2026-02-02: POSSIBLE LEAK. 5,600 L is missing, or 400 L a day.\n"
    )
    expect printed.contains("2026-02-09: the reading looks 2,800 L too low.\n\n")
    expect leak_lines(printed) == goes_on(400)
    expect printed.contains("8,000     0  120,000  78,400  44,100         0      5,500\n")
  })
}

test "one sound week doesn't end a leak" with scenarios {
  house = LongLog {
    guests: repeated([0, 2, 4, 6, 8], 4),
    leaks: [700, 700, 0],
    coming: 8,
    coming_days: 28,
  }

  with_long_log(house, printed => {
    expect printed.contains(
      "2025-12-29 to 2026-01-12: POSSIBLE LEAK. 9,800 L is missing, or 700 L a day.\n\n"
    )
    expect leak_lines(printed) == goes_on(700)
    expect printed.contains("7,200     0  50,000  22,400  21,000         0     13,800\n")
  })
}

test "two sound weeks end a leak, and the report says so unless it's mended" with scenarios {
  (options, lines): (Str, Text) = each(("", has_stopped("2026-01-05")), ("--leak-mended", ""))
  house = LongLog {
    guests: repeated([0, 2, 4, 6, 8], 4),
    leaks: [700, 700, 0, 0],
    coming: 8,
    coming_days: 28,
  }

  with_long_log(house, options, printed => {
    expect printed.contains(
      "2025-12-22 to 2026-01-05: POSSIBLE LEAK. 9,800 L is missing, or 700 L a day.\n\n"
    )
    expect leak_lines(printed) == lines
    expect printed.contains("7,200     0  30,000  22,400  1,400         0     13,400\n")
  })
}

test "of two leaks, the plan speaks of the latest" with scenarios {
  (leaks, lines): (List<Int>, Text) =
    each(([700, 0, 0, 500, 0, 0], has_stopped("2026-01-05")), ([700, 0, 0, 500, 0], goes_on(500)))
  house = LongLog { guests: repeated([0, 2, 4, 6, 8], 4), leaks, coming: 2 }
  with_long_log(house, printed => { expect leak_lines(printed) == lines })
}

test "a mended leak is still pointed out, but isn't planned for" with scenarios {
  stdout = """
    Water use, from 20 of 22 measured periods
      Each guest uses 100 L a night.
      The steady loss is 50 L a day.

    Leaks
      2026-01-19 to 2026-02-02: POSSIBLE LEAK. 9,800 L is missing, or 700 L a day.

    Plan for 2026-02-02 to 2026-02-28
      The last reading was 15,300 L, in a tank of 40,000 L.
      The reserve is 4,000 L.
      2024 isn't replayed, since the rain on 2024-02-02 isn't known.

    Deliveries to order
      date            loads  liters  least room
      Fri 2026-02-13      1  10,000      34,050
      Fri 2026-02-27      1  10,000      35,950

    Replays with those deliveries, in liters
      rain of   start  rain  tanker     use   loss  overflow  remaining
      2025     15,300     0  20,000  21,600  1,350         0     12,350

    Days below the reserve
      None, in any replayed year.

    """
  house = LongLog { guests: repeated([0, 2, 4, 6, 8], 4) + [8, 8], leaks: [700, 700], coming: 8 }
  with_long_log(house, "--leak-mended --until 2026-02-28", printed => { expect printed == stdout })
}

test "a leak in a week of unknown rain is planned for at the least that it took" with scenarios {
  stdout = """
    Water use, from 20 of 20 measured periods
      Each guest uses 100 L a night.
      The steady loss is 50 L a day.

    Leaks
      2026-01-19 to 2026-01-26: POSSIBLE LEAK. At least 3,500 L is missing, or 500 L a day.
      2026-01-19 to 2026-01-26: not measured, since rain.csv doesn't cover it.

    Plan for 2026-01-26 to 2026-02-15
      The last reading was 10,350 L, in a tank of 40,000 L.
      The reserve is 4,000 L.
      The leak of 500 L a day is assumed to go on.
      Once it's mended, plan again with --leak-mended, or these loads may not fit.
      2024 isn't replayed, since the rain on 2024-01-26 isn't known.

    Deliveries to order
      date            loads  liters  least room
      Fri 2026-01-30      1  10,000      34,250
      Fri 2026-02-06      1  10,000      32,300

    Replays with those deliveries, in liters
      rain of   start  rain  tanker     use    loss  overflow  remaining
      2025     10,350     0  20,000  12,600  11,550         0      6,200

    Days below the reserve
      None, in any replayed year.

    """
  house = LongLog {
    guests: repeated([0, 2, 4, 6, 8], 4) + [4],
    leaks: [500],
    blank_rain: 143,
    coming: 6,
    coming_days: 21,
  }

  with_long_log(house, printed => { expect printed == stdout })
}

test "an overflow, a high reading and a gain are named, and none is taken for a leak"
    with scenarios {
  stdout = """
    Water use, from 21 of 24 measured periods
      Each guest uses 100 L a night.
      The steady loss is 50 L a day.

    Leaks
      No measured period suggests a leak.
      2025-10-20: the reading looks 2,000 L too high.
      2025-12-15 to 2025-12-22: 3,000 L more than expected. Is a delivery or rain not logged?
      2025-09-01 to 2025-09-08: not measured, since rain may have overflowed.

    Plan for 2026-02-23 to 2026-03-15
      The last reading was 14,350 L, in a tank of 40,000 L.
      The reserve is 4,000 L.
      2024 isn't replayed, since the rain on 2024-02-23 isn't known.

    Deliveries to order
      date            loads  liters  least room
      Fri 2026-03-06      1  10,000      35,000

    Replays with those deliveries, in liters
      rain of   start  rain  tanker     use   loss  overflow  remaining
      2025     14,350     0  10,000  16,800  1,050         0      6,500

    Days below the reserve
      None, in any replayed year.

    """
  house = LongLog {
    guests: repeated([0, 2, 4, 6, 8], 5),
    storm: (2, 100),
    misread: (49, 2000),
    unlogged: (107, 3000),
    coming: 8,
    coming_days: 21,
  }

  with_long_log(house, printed => { expect printed == stdout })
}
