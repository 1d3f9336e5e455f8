// Files and settings from which no plan is made.
import server/scenarios { CommandResult, run_command, write_file }
import /src/fixtures { house_json }
import ./houses/june { bookings, command, rain, readings, with_june }
import ./houses/october { part_loads, price, well_supplied, with_october }

test "a missing folder" with scenarios {
  with_june(() => {
    stderr = "cistern: \"x/cistern.json\": no such file or folder\n"
    expect run_command("x") == CommandResult { exit_code: 2, stderr }
  })
}

test "a bad file is named, and nothing is planned" with scenarios {
  (file, text, message) = each(
    ("cistern.json", house_json.replace("400", "-4"), "cistern.json: "),
    ("bookings.csv", bookings + "\n2026-06-09,2026-06-08,1", "bookings.csv: "),
    ("rain.csv", rain.replace("mm", "inches"), "rain.csv: "),
    ("readings.csv", readings[..28] + "\n", "can't estimate the use: "),
  )
  with_june(() => {
    write_file("house/{file}", text)
    ended = run_command(command)
    expect ended.exit_code == 2 and ended.stdout == ""
    expect ended.stderr.starts_with("cistern: {message}")
  })
}

test "without --today, it's the machine's date" with scenarios {
  with_june(() => {
    write_file("house/readings.csv", readings + "\n2027-03-02,50")
    stderr = "cistern: readings.csv: 2027-03-02 is after today, 2027-03-01\n"
    expect run_command("house") == CommandResult { exit_code: 2, stderr }
  })
}

fn expect_refused(setting: Str, field: Str) {
  with_october(well_supplied([setting]), ended => {
    expect ended.exit_code == 2 and ended.stdout == "" and ended.stderr.contains(field)
  })
}

test "a setting that lacks a field is refused by name" with scenarios {
  (setting, field) = each(
    (`"price": {"euros_per_m3": 1}`, "euros_per_load"),
    (`"price": {"euros_per_load": 1}`, "euros_per_m3"),
    (`"part_loads": {"step_liters": 1}`, "least_liters"),
    (`"part_loads": {"least_liters": 1}`, "step_liters"),
  )
  expect_refused(setting, field)
}

test "a bad price is refused by name" with scenarios {
  bad = each("6.505", "-0.01", "100000.01", "1e30", "null", "true", `"6.5"`)
  (setting, field) = each((price(bad, "1"), "euros_per_load"), (price("1", bad), "euros_per_m3"))
  expect_refused(setting, field)
}

test "a bad size for part loads is refused by name" with scenarios {
  bad = each("10001", "0", "-1", "2500.5", "1e30", "null", `"2500"`)
  (setting, field) =
    each((part_loads(bad, "1"), "least_liters"), (part_loads("1", bad), "step_liters"))
  expect_refused(setting, field)
}
