// The estimated use, and its caution.
import server/scenarios
import ./houses/long_log { LongLog, repeated, with_long_log }
import ./passages { cautioned, has_stopped, leak_lines, orders }

test "an estimate has a caution if a leak may have filled the only quiet weeks" with scenarios {
  house = LongLog {
    guests: [2, 3, 2, 3] + repeated([9, 10, 11, 12], 3),
    leaks: repeated([400], 4) + repeated([0], 12),
    coming: 2,
  }

  with_long_log(house, printed => {
    expect printed.contains("Water use, from 16 of 16 measured periods\n{cautioned(51, 562)}")
    expect printed.contains("No measured period suggests a leak.\n\n")
    expect printed.contains("The reserve is 4,000 L.\n\n")
    expect printed.contains("8,000     0  70,000  9,996  55,076         0     12,928\n")
  })
}

test "an estimate has a caution if daily readings cover just one busy week" with scenarios {
  house = LongLog {
    guests: repeated([2], 12) + [10, 2, 2, 2, 2],
    leaks: [800, 0, 0, 0, 0],
    read_every: 1,
    coming: 10,
  }

  with_long_log(house, printed => {
    expect printed.contains("Water use, from 119 of 119 measured periods\n{cautioned(143, 0)}")
    expect printed.contains(
      "2025-11-20 to 2025-12-01: POSSIBLE LEAK. 2,796 L is missing, or 254 L a day.\n\n"
    )
    expect leak_lines(printed) == has_stopped("2025-12-01")
    expect printed.contains("9,050     0  140,000  140,140     0         0      8,910\n")
  })
}

test "weeks of 9, 16 and 9 guest nights are enough for an estimate" with scenarios {
  with_long_log(LongLog { guests: [1, 2, 1], visitors: 2, coming: 2 }, printed => {
    expect printed.contains("Water use, from 3 of 3 measured periods\n{cautioned(100, 50)}")
    expect printed.contains("No measured period suggests a leak.\n\n")
    expect printed.contains(orders(["Tue 2025-12-16      1  10,000      35,700"]))
    expect printed.contains("25,550     0  10,000  19,600  4,900         0     11,050\n")
  })
}
