import ./fixtures { date, house, log_of }

const reading = "2026-05-01,100"

test "guests count for each night of their stay" {
  log = log_of(reading, bookings: "2026-05-03,2026-05-05,3 2026-05-02,2026-05-04,2")
  days = date("2026-05-01").through(date("2026-05-05"))
  expect days.map(day => log.guests_on(day)) == [0, 2, 5, 3, 0]
}

test "a day between rows is dry, and a blank or a day outside them is unknown" {
  log = log_of(reading, rain: "2026-05-04, 2026-05-02,1.5 2026-05-06,2")
  days = date("2026-05-01").through(date("2026-05-07"))
  expect days.map(day => log.rain_on(day)) == [none, 150, 0, none, 0, 200, none]
}

test "a year without a row isn't taken for a drought" {
  log = log_of(reading, rain: "2022-12-31,1 2024-01-01,1")
  expect log.rain_on(date("2023-06-01")) is none and log.rain_years() == [2022, 2024]
}

test "rows come in any order, and a day can have two deliveries" {
  log = log_of("2026-05-09,301 2026-05-01,1", deliveries: "2026-05-02,5 2026-05-01,9 2026-05-02,6")
  expect log.last_reading().date == date("2026-05-09")
  expect log.deliveries_on(date("2026-05-02")) == [5, 6]
}

test "a Greek spreadsheet's semicolons, decimal commas and extra columns are read" {
  text = "\u{feff}date;depth_cm;note\r\n2026-05-01;12,5;θολό\r\n;;\r\n"
  expect rows<Reading>("readings.csv", text)
    == [Reading { date: date("2026-05-01"), depth_cm: 12.5 }]
}

test "readings that can't be right are refused" {
  (readings, why) = each(
    ("", "there are no readings"),
    ("2026-05-01,1 2026-05-02,1 2026-05-01,2", "2026-05-01 is listed twice"),
    ("2026-06-02,1", "2026-06-02 is after today, 2026-06-01"),
    ("2026-05-01,301.5", "301.5 cm on 2026-05-01 is above the overflow"),
    ("2026-05-01,-1", "depth_cm: must be from 0 to 10,000 cm, on line 2"),
  )
  expect log_of(readings) fails Problem { message: "readings.csv: {why}" }
}

test "other rows that can't be right are refused" {
  expect log_of(reading, bookings: "2026-05-02,2026-05-02,1") fails Problem { .. }
  expect log_of(reading, deliveries: "2026-05-02,-1") fails Problem { .. }
  rain = each("2026-05-02,-1", "2026-05-02,NaN", "2062-05-02,1", "2026-02-30,1")
  expect log_of(reading, rain: rain) fails Problem { .. }
}
