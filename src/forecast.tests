import ./fixtures { date, house, log_of }

const request = Request { today: date("2026-06-01"), until: none, per_guest: 100, loss: 40 }
const stay = "2026-06-01,2026-06-06,3"

fn rains(made: Forecast) -> List<List<Liters>> {
  made.outlook.years.map(year => year.map(day => day.rain))
}

test "a forecast runs from the last reading to the last booked night" {
  log = log_of(
    "2026-05-29,120 2026-05-01,10",
    bookings: stay,
    deliveries: "2026-05-28,1 2026-06-05,7000",
    rain: "2025-01-01,0 2025-12-31,0",
  )
  outlook = forecast(log, house(), request).outlook
  expect outlook.tank == Tank { capacity: 30_000, level: 12_000 }
  expect outlook.years[0].map(day => day.demand) == [0, 0, 0, 300, 300, 300, 300, 300]
  expect outlook.years[0][7] == Flows { rain: 0, delivered: 7000, demand: 300, loss: 40 }

  // The first Friday has gone, and the second already has its load.
  expect outlook.max_loads == [0, 0, 0, 0, 1, 0, 0, 0]
}

test "the tanker's notice runs from today, however old the last reading is" {
  log = log_of("2026-05-11,120", bookings: stay, rain: "2025-01-01,0 2025-12-31,0")
  (notice_days, days) = each((1, "2 5"), (2, "5"), (4, "5"), (5, ""))
  var slow = house()
  slow.tanker.notice_days = notice_days
  made = forecast(log, slow, request)
  offered =
    made.dates.filter(day => made.outlook.max_loads[time.days_between(made.dates[0], day)] > 0)
  expect offered.map(day => "{day.day}").join(" ") == days
}

test "each past year lends its rain, except to days whose own is recorded" {
  rain = "2024-05-31,1 2024-06-05,2 2025-05-31,3 2025-06-02,4 2026-05-31,5"
  made = forecast(log_of("2026-05-31,120", bookings: stay, rain: rain), house(), request)
  expect made.years == [2024, 2025]
  expect rains(made) == [[500, 0, 0, 0, 0, 200], [500, 0, 400, 0, 0, 0]]
}

type DaysAhead = Int where 0 <= it <= 1200

test "however far a plan runs, each whole past year is replayed with its own rain" (
  days: DaysAhead,
) {
  rain = "2023-01-01,0 2023-06-01,3 2024-01-01,0 2024-06-01,4 2025-06-01,5 2026-05-31,0"
  until = Date.from_day_number(request.today.day_number() + days)
  made = forecast(log_of("2026-06-01,120", rain: rain), house(), Request { ..request, until })
  expect made.years == [2023, 2024, 2025] and made.gaps.is_empty()
  expect rains(made).map(year => year.first_items(365).sum()) == [300, 400, 500]
}

test "a replay that catches up with the present starts its rain again" {
  log = log_of("2026-05-31,120", rain: "2024-01-01,0 2024-06-01,4 2025-06-01,5 2026-05-31,6")
  made = forecast(log, house(), Request { ..request, until: date("2028-06-01") })
  expect rains(made).map(year => year.filter(rain => rain > 0))
    == [[600, 400, 500, 600, 400], [600, 500, 600, 500, 600, 500]]
}

test "a plan can't borrow more days of rain than are known" {
  log = log_of("2026-06-01,120", rain: "2025-06-01,0 2026-05-31,0")
  expect forecast(log, house(), Request { ..request, until: date("2027-05-31") }).years == [2025]
  until = date(each("2027-06-01", "2099-12-31"))
  expect forecast(log, house(), Request { ..request, until }) fails Problem { .. }
}

test "a year with a hole in its rain is left out, and named" {
  rain = "2024-01-01,0 2024-06-03, 2025-01-01,0 2025-12-31,0"
  made = forecast(log_of("2026-05-31,120", bookings: stay, rain: rain), house(), request)
  expect made.years == [2025] and made.gaps == [Gap { year: 2024, date: date("2024-06-03") }]
}

test "a year with no known rain at all is named too" {
  rain = "2023-01-01,0 2023-12-31,0 2025-01-01,0 2025-12-31,0"
  made = forecast(log_of("2026-05-31,120", bookings: stay, rain: rain), house(), request)
  expect made.years == [2023, 2025] and made.gaps == [Gap { year: 2024, date: date("2024-05-31") }]
}

test "the first year's rain is replayed, though the last reading was before New Year" {
  rain = "2024-01-01,0 2024-01-02,1 2024-12-31,9 2025-01-02,2 2025-12-31,3 2026-01-01,4"
  january = Request { ..request, today: date("2026-01-02"), until: date("2026-01-02") }
  made = forecast(log_of("2025-12-31,120", rain: rain), house(), january)
  expect made.years == [2024, 2025] and rains(made) == [[300, 400, 100], [300, 400, 200]]
}

test "no rain is dropped or repeated at a leap day or a new year" {
  log = log_of(
    "2026-05-31,1",
    rain: "2023-12-31,1 2024-01-01,2 2024-02-29,3 2025-02-28,4 2025-03-01,5",
  )
  expect rain_as_in(2023, [date("2026-12-31"), date("2027-01-01")], log) == [100, 200]
  expect rain_as_in(2024, [date("2027-02-28"), date("2027-03-01")], log) == [0, 300]
  expect rain_as_in(2025, [date("2028-02-29"), date("2028-03-01")], log) == [400, 500]
}

test "there's no forecast without days to plan and a year to replay" {
  (until, message) = each(
    (none, "there are no coming bookings, so say how far to plan with --until"),
    (some(date("2026-05-31")), "--until is before today"),
    (
      some(date("2027-01-01")),
      "rain.csv has no past year to replay for all of 2026-05-31 to 2027-01-01",
    ),
  )
  log = log_of(
    "2026-05-31,1",
    bookings: "2026-05-01,2026-06-01,2",
    rain: "2025-01-01,0 2025-12-31,0",
  )
  expect forecast(log, house(), Request { ..request, until }) fails Problem { message }
}

test "a demand beyond any cistern is refused" {
  log = log_of("2026-05-31,1", bookings: stay, rain: "2025-01-01,0 2025-12-31,0")
  message = "no cistern could supply 1200000000 L on 2026-06-01"
  expect forecast(log, house(), Request { ..request, per_guest: 400_000_000 }) fails Problem {
    message,
  }
}
