import ./fixtures { date, house, log_of }
import ./shape { Mark }
import ./simulator { Guests, Level, TrueDay, simulated_log }

test "a period has what happened on its first date, and not on its last" {
  log = log_of(
    "2026-05-01,100 2026-05-08,120",
    bookings: "2026-04-28,2026-05-03,2 2026-05-07,2026-05-10,3",
    deliveries: "2026-05-01,4000 2026-05-08,9000",
    rain: "2026-05-01,5 2026-05-08,7",
  )
  [period] = history(log, house()).measured() else panic("there's one period")
  expect (period.days(), period.guest_nights, period.drawn(), period.to.doubt) == (7, 7, 2500, 100)
}

test "periods that can't be measured are set aside, with the reason" {
  log = log_of(
    "2026-05-01,290 2026-05-02,290 2026-05-03,295 2026-05-04,0 2026-05-05,50 2026-05-09,40",
    rain: "2026-05-01,10 2026-05-02,10.1 2026-05-07,0",
  )
  found = history(log, house())
  expect found.measured().map(period => period.drawn()) == [1000]
  expect found.skipped == [
    Skipped { from: date("2026-05-02"), to: date("2026-05-03"), reason: :overflow },
    Skipped { from: date("2026-05-03"), to: date("2026-05-05"), reason: :empty },
    Skipped { from: date("2026-05-05"), to: date("2026-05-09"), reason: :unknown_rain },
  ]
}

test "a delivery that needed the week's use to make room is still measured" {
  log = log_of(
    "2026-05-01,250 2026-05-08,280",
    deliveries: "2026-05-07,10000",
    rain: "2026-05-01,0 2026-05-07,0",
  )
  expect history(log, house()).measured().map(period => period.drawn()) == [7000]
}

test "all of a day's deliveries count, and leave less room for rain" {
  (mm, drawn) = each(("10", some(2000)), ("10.1", none))
  log = log_of(
    "2026-05-01,200 2026-05-08,280",
    deliveries: "2026-05-02,4000 2026-05-02,5000",
    rain: "2026-05-01,0 2026-05-07,{mm}",
  )
  expect history(log, house()).measured().first()?.drawn() == drawn
}

test "a reading within the dipstick's error of the floor may be an empty tank" {
  log = log_of(
    "2026-05-01,9 2026-05-02,1 2026-05-03,1.1 2026-05-04,1.1",
    rain: "2026-05-01,0 2026-05-04,0",
  )
  expect history(log, house()).skipped
    == [Skipped { from: date("2026-05-01"), to: date("2026-05-03"), reason: :empty }]
}

test "where a tank changes width, a reading is as doubtful as its wider side makes it" {
  var uneven = house()
  uneven.shape = :measured([
    Mark { depth_cm: 100.0, liters: each(2000, 8000) },
    Mark { depth_cm: 200.0, liters: 10_000 },
  ])
  expect sounding(Reading { date: date("2026-05-01"), depth_cm: 100.0 }, uneven).doubt == 80
}

type DayOfWeek = Int where 0 <= it < 7

test "a measured period's draw is all that the guests and the loss called for" (
  start: Level,
  guests: [Guests; 7],
  when: DayOfWeek,
  event: TrueDay,
) {
  loss = each(0, 40, 500, 2000, 5000)
  var days = guests.map(count => TrueDay { guests: count })
  days[when] = event
  for period in history(simulated_log(start, loss, days), house()).measured() {
    expect period.drawn() == days.sum(day => 100 * day.guests + loss)
  }
}

test "a tank that gets low before its refill is measured, unless it may have been empty" {
  (start, is_measured) = each((3700, false), (3701, true))
  var days = List.filled(7, TrueDay { guests: 6 })
  days[6].load = 10_000
  expect history(simulated_log(start, 0, days), house()).periods[0].is_measured() == is_measured
}
