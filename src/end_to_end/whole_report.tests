// The report as a whole, and the years that it replays.
import server/scenarios { CommandResult, run_command, write_file }
import /src/fixtures { house_json }
import ./houses/june { bookings, mended_command, rain, with_june }
import ./houses/long_log { LongLog, repeated, with_long_log }

test "the whole report" with scenarios {
  stdout = """
    Water use, from 4 of 5 measured periods
      Each guest uses 100 L a night.
      The steady loss is 40 L a day.
      With few busy or few quiet periods, one leak or misreading could make these far off.

    Leaks
      2026-05-18 to 2026-05-25: POSSIBLE LEAK. 2,100 L is missing, or 300 L a day.

    Plan for 2026-06-01 to 2026-06-10
      The last reading was 6,000 L, in a tank of 30,000 L.
      The reserve is 3,000 L.

    Deliveries to order
      date            loads  liters  least room
      Tue 2026-06-02      1  10,000      24,840

    Replays with those deliveries, in liters
      rain of  start   rain  tanker    use  loss  overflow  remaining
      2024     6,000      0  10,000  8,000   400         0      7,600
      2025     6,000  5,000  10,000  8,000   400         0     12,600

    Days below the reserve
      None, in any replayed year.

    """
  with_june(() => {
    expect run_command(mended_command) == CommandResult { stdout }
  })
}

test "a booking for next year doesn't keep last year's drought out of the plan" with scenarios {
  with_june(() => {
    write_file("house/cistern.json", house_json.replace(`"tue", "fri"`, `"mon"`))
    write_file("house/rain.csv", rain.replace("2025-06-03,50", "2025-06-03,0\n2024-06-03,50"))
    write_file("house/bookings.csv", bookings + each("", "\n2027-06-05,2027-06-06,1"))
    ended = run_command(mended_command)
    expect ended.exit_code == 1
    expect ended.stdout.contains("Thu 2026-06-04   2,640            0  2025\n")
  })
}

test "a year whose rain begins too late is named last in the plan, whatever became of a leak"
    with scenarios {
  leaks: List<Int> = each([700, 700, 0], [700, 700, 0, 0])
  house = LongLog { guests: repeated([0, 2, 4, 6, 8], 4), leaks, coming: 8 }
  with_long_log(house, each("", "--leak-mended"), printed => {
    expect printed.contains(
      "\n  2024 isn't replayed, since the rain on 2024-01-19 isn't known.\n\n"
    )
  })
}
