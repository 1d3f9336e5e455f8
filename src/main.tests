// These tests run the real main, and the real Python, on a simulated machine.
import server/scenarios { CommandResult, run_command, write_file }
import ./fixtures { house_json }

// Five weeks with 0, 2, 4, 3 and 6 guests, at 100 liters each and a loss of 40 a day. Another 2,100
// liters leak out in the fourth.
const readings = """
  date,depth_cm
  2026-04-27,200
  2026-05-04,197.2
  2026-05-11,180.4
  2026-05-18,149.6
  2026-05-25,104.8
  2026-06-01,60
  """

const bookings = """
  arrive,depart,guests
  2026-05-04,2026-05-11,2
  2026-05-11,2026-05-18,4
  2026-05-18,2026-05-25,3
  2026-05-25,2026-06-01,6
  2026-06-01,2026-06-11,8
  """

const rain = "date,mm\n2024-01-01,0\n2024-12-31,0\n2025-06-03,50\n2026-06-01,0\n"
const command = "house --today 2026-06-01"

fn with_house(scene: fn()) {
  scenarios.run(
    main,
    autostart: false,
    files: [
      ("house/cistern.json", house_json),
      ("house/readings.csv", readings),
      ("house/bookings.csv", bookings),
      ("house/deliveries.csv", "date,liters\n"),
      ("house/rain.csv", rain),
    ],
    scene,
  )
}

test "the whole report" with scenarios {
  stdout = """
    Water use, from 4 of 5 measured periods
      Each guest uses 100 L a night.
      The steady loss is 40 L a day.

    Leaks
      2026-05-18 to 2026-05-25: POSSIBLE LEAK. 2,100 L is missing, or 300 L a day.

    """
  with_house(() => { expect run_command(command) == CommandResult { stdout } })
}

test "a misreading, and a time that couldn't be checked, are named" with scenarios {
  with_house(() => {
    write_file(
      "house/readings.csv",
      readings + "\n2026-04-20,190\n2026-04-13,205.6\n2026-04-06,208.4\n2026-03-01,0",
    )
    printed = run_command(command).stdout
    expect printed.contains("2026-04-20: the reading looks 1,280 L too low.")
    expect printed.contains(
      "2026-03-01 to 2026-04-06: not checked, since the tank may have run dry."
    )
  })
}

test "a bad file is named, and nothing is planned" with scenarios {
  (file, text, message) = each(
    ("cistern.json", house_json.replace("400", "-4"), "cistern.json: "),
    ("bookings.csv", bookings + "\n2026-06-09,2026-06-08,1", "bookings.csv: "),
    ("rain.csv", rain.replace("mm", "inches"), "rain.csv: "),
    ("readings.csv", readings[..28] + "\n", "can't estimate the use: "),
  )
  with_house(() => {
    write_file("house/{file}", text)
    ended = run_command(command)
    expect ended.exit_code == 2 and ended.stdout == ""
    expect ended.stderr.starts_with("cistern: {message}")
  })
}

test "a missing folder" with scenarios {
  with_house(() => {
    stderr = "cistern: \"x/cistern.json\": no such file or folder\n"
    expect run_command("x") == CommandResult { exit_code: 2, stderr }
  })
}
