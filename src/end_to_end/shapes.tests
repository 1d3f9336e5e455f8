// Tanks that aren't boxes.
import server/scenarios { CommandResult, run_command }
import /src/logbook { Files }
import /src/main { with_folder }

test "a lying cylinder" with scenarios {
  setup = `
    {
      "shape": {"lying_cylinder": {"diameter_cm": 200, "length_cm": 400}},
      "roof_m2": 125, "runoff_percent": 80, "reserve_liters": 2000,
      "tanker": {"load_liters": 6000, "weekdays": ["tue", "fri"]}
    }
    `
  files = Files {
    readings: """
      date,depth_cm
      2026-10-02,100.459
      2026-10-03,99.959
      2026-10-04,94.456
      2026-10-05,83.889
      """,
    bookings: """
      arrive,depart,guests
      2026-10-03,2026-10-05,4
      2026-10-04,2026-10-05,4
      2026-10-05,2026-10-19,7
      """,
    deliveries: "date,liters\n",
    rain: "date,mm\n2024-01-01,0\n2024-10-08,30\n2024-12-31,0\n2025-12-31,0\n2026-10-04,0\n",
  }

  stdout = """
    Water use, from 3 of 3 measured periods
      Each guest uses 100 L a night.
      The steady loss is 40 L a day.
      With few busy or few quiet periods, one leak or misreading could make these far off.

    Leaks
      No measured period suggests a leak.

    Plan for 2026-10-05 to 2026-10-18
      The last reading was 5,000 L, in a tank of 12,566 L.
      The reserve is 2,000 L.

    Deliveries to order
      date            loads  liters  least room
      Fri 2026-10-09      1   6,000       7,526
      Fri 2026-10-16      1   6,000       6,706

    Replays with those deliveries, in liters
      rain of  start   rain  tanker    use  loss  overflow  remaining
      2024     5,000  3,000  12,000  9,800   560         0      9,640
      2025     5,000      0  12,000  9,800   560         0      6,640

    Days below the reserve
      None, in any replayed year.

    """
  with_folder(setup, files, () => {
    expect run_command("house --today 2026-10-05") == CommandResult { stdout }
  })
}

test "a measured tank, logged with semicolons and decimal commas" with scenarios {
  setup = `
    {
      "shape": {"measured": [{"depth_cm": 100, "liters": 5000}, {"depth_cm": 150, "liters": 15000}]},
      "roof_m2": 125, "runoff_percent": 80, "reserve_liters": 2000,
      "tanker": {"load_liters": 8000, "weekdays": ["tue", "fri"]}
    }
    `
  files = Files {
    readings: """
      date;depth_cm
      2026-10-02;104,1
      2026-10-03;103,9
      2026-10-04;101,7
      2026-10-05;90
      """,
    bookings: """
      arrive,depart,guests
      2026-10-03,2026-10-05,4
      2026-10-04,2026-10-05,4
      2026-10-05,2026-10-17,6
      """,
    deliveries: "date,liters\n",
    rain: "date;mm\n2024-01-01;0\n2024-12-31;0\n2025-10-07;12,5\n2025-12-31;0\n2026-10-04;0\n",
  }

  stdout = """
    Water use, from 3 of 3 measured periods
      Each guest uses 100 L a night.
      The steady loss is 40 L a day.
      With few busy or few quiet periods, one leak or misreading could make these far off.

    Leaks
      No measured period suggests a leak.

    Plan for 2026-10-05 to 2026-10-16
      The last reading was 4,500 L, in a tank of 15,000 L.
      The reserve is 2,000 L.

    Deliveries to order
      date            loads  liters  least room
      Tue 2026-10-06      1   8,000      11,140

    Replays with those deliveries, in liters
      rain of  start   rain  tanker    use  loss  overflow  remaining
      2024     4,500      0   8,000  7,200   480         0      4,820
      2025     4,500  1,250   8,000  7,200   480         0      6,070

    Days below the reserve
      None, in any replayed year.

    """
  with_folder(setup, files, () => {
    expect run_command("house --today 2026-10-05") == CommandResult { stdout }
  })
}
