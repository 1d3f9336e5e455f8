// Files and settings from which no plan is made.
import server/scenarios { CommandResult, run_command, write_file }
import /src/fixtures { house_json }
import /src/logbook { Files }
import /src/main { with_folder }
import ./houses/june { bookings, command, rain, readings, with_june }
import ./houses/october { part_loads, price, well_supplied, with_october }

test "a missing folder" with scenarios {
  with_june(() => {
    stderr = "cistern: \"x/cistern.json\": no such file or folder\n"
    expect run_command("x") == CommandResult { exit_code: 2, stderr }
  })
}

test "a bad file is named, and nothing is planned" with scenarios {
  (file, text, message) = each(
    ("cistern.json", house_json.replace("400", "-4"), "cistern.json: "),
    ("bookings.csv", bookings + "\n2026-06-09,2026-06-08,1", "bookings.csv: "),
    ("rain.csv", rain.replace("mm", "inches"), "rain.csv: "),
    ("readings.csv", readings[..28] + "\n", "can't estimate the use: "),
  )
  with_june(() => {
    write_file("house/{file}", text)
    ended = run_command(command)
    expect ended.exit_code == 2 and ended.stdout == ""
    expect ended.stderr.starts_with("cistern: {message}")
  })
}

test "without --today, it's the machine's date" with scenarios {
  with_june(() => {
    write_file("house/readings.csv", readings + "\n2027-03-02,50")
    stderr = "cistern: readings.csv: 2027-03-02 is after today, 2027-03-01\n"
    expect run_command("house") == CommandResult { exit_code: 2, stderr }
  })
}

fn expect_refused(setting: Str, field: Str) {
  with_october(well_supplied([setting]), ended => {
    expect ended.exit_code == 2 and ended.stdout == "" and ended.stderr.contains(field)
  })
}

test "a setting that lacks a field is refused by name" with scenarios {
  (setting, field) = each(
    (`"price": {"euros_per_m3": 1}`, "euros_per_load"),
    (`"price": {"euros_per_load": 1}`, "euros_per_m3"),
    (`"part_loads": {"step_liters": 1}`, "least_liters"),
    (`"part_loads": {"least_liters": 1}`, "step_liters"),
  )
  expect_refused(setting, field)
}

test "a bad price is refused by name" with scenarios {
  bad = each("6.505", "-0.01", "100000.01", "1e30", "null", "true", `"6.5"`)
  (setting, field) = each((price(bad, "1"), "euros_per_load"), (price("1", bad), "euros_per_m3"))
  expect_refused(setting, field)
}

test "a bad size for part loads is refused by name" with scenarios {
  bad = each("10001", "0", "-1", "2500.5", "1e30", "null", `"2500"`)
  (setting, field) =
    each((part_loads(bad, "1"), "least_liters"), (part_loads("1", bad), "step_liters"))
  expect_refused(setting, field)
}

test "a reading that's above the overflow by more than the dipstick's error is refused"
    with scenarios {
  setup = `
    {
      "shape": {"upright_cylinder": {"diameter_cm": 300, "depth_cm": 200}},
      "roof_m2": 125, "runoff_percent": 80, "reserve_liters": 3000, "dipstick_error_cm": 2,
      "tanker": {"load_liters": 5000, "weekdays": ["tue", "fri"]}
    }
    `
  files = Files {
    readings: """
      date,depth_cm
      2026-09-01,202.5
      2026-10-02,73.2
      2026-10-03,72.8
      2026-10-04,68.4
      2026-10-05,60
      """,
    bookings: """
      arrive,depart,guests
      2026-10-03,2026-10-05,4
      2026-10-04,2026-10-05,4
      2026-10-05,2026-10-12,4
      """,
    deliveries: "date,liters\n",
    rain: "date,mm\n2024-01-01,0\n2024-12-31,0\n2025-12-31,0\n2026-10-04,0\n",
  }

  stderr = "cistern: readings.csv: 202.5 cm on 2026-09-01 is above the overflow\n"
  with_folder(setup, files, () => {
    expect run_command("house --today 2026-10-05") == CommandResult { exit_code: 2, stderr }
  })
}
