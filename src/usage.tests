import ./fixtures { periods_of }
import ./regression { Line }

test "rough readings give the weighted least squares line" {
  measured = periods_of(1, [(0, 50), (2, 260), (4, 540), (6, 750)])
  expect estimate(measured) == Usage { per_guest: 119, loss: 44, periods_kept: 4 }
}

test "a long period counts for more than a short one" {
  measured = periods_of(9, [(0, 360)]) + periods_of(1, [(0, 140), (10, 1050)])
  expect estimate(measured) == Usage { per_guest: 100, loss: 50, periods_kept: 3 }
}

test "readings that are all rougher than the owner thinks are all used" {
  draws = [0, 2, 4, 6].flat_map(guests => {
    [-600, 0, 600].map(error => (guests, 100 * guests + 700 + error))
  })

  expect estimate(periods_of(1, draws)) == Usage { per_guest: 100, loss: 700, periods_kept: 12 }
}

test "a period that's off by no more than the dipstick's error is used" {
  (liters, kept) = each((240, 6), (241, 5))
  measured = periods_of(1, [(0, 40), (0, 40), (0, liters), (2, 240), (4, 440), (6, 640)])
  expect estimate(measured).periods_kept == kept
}

test "however guests' use ordinarily varies, the loss agrees with the empty weeks" (
  is_thirsty: [Bool; 12],
) {
  swing = each(5, 10, 15)
  guests = [0, 2, 5, 9, 12, 11, 7, 3, 1, 0, 10, 6]
  draws = List.filled_by(12, i => {
    per_guest = if is_thirsty[i] { 100 + swing } else { 100 - swing }
    (guests[i], 7 * (guests[i] * per_guest + 40))
  })

  // The dipstick allows an empty week to be off by 200 liters.
  expect 7 * (estimate(periods_of(7, draws)).loss - 40).abs() <= 200
}

type FaultyWeek = Int where 0 <= it < 9

test "one leak or one misread dipstick isn't blamed on the guests" (
  per_guest: u8,
  loss: u8,
  week: FaultyWeek,
  excess: u16,
  is_misread: Bool,
) {
  var draws = [0, 2, 5, 9, 12, 11, 7, 3, 1].map(guests => (guests, 7 * (guests * per_guest + loss)))
  missing = 4000 + Int(excess)  // This is more than the busiest week may ordinarily be off by.
  draws[week].1 += missing
  if is_misread and week < 8 { draws[week + 1].1 -= missing }
  found = estimate(periods_of(7, draws))
  expect found.per_guest == per_guest and found.loss == loss
}

test "a leak that lasts through the busiest weeks isn't blamed on the guests" {
  var draws = [1, 3, 2, 5, 4, 7, 6, 9, 8, 9].map(guests => (guests, 7 * (guests * 110 + 35)))
  for week in 6..10 { draws[week].1 += 7 * 400 }
  expect estimate(periods_of(7, draws)) == Usage { per_guest: 110, loss: 35, periods_kept: 6 }
}

// A season in which each guest uses 110 liters and 35 are lost a day, with a leak in some weeks.
fn read_daily(leak: Int, first_week: Int, weeks: Int) -> List<Period> {
  var draws = List<(Int, Int)>()
  for week, guests in [0, 1, 0, 2, 3, 5, 4, 7, 6, 9, 8, 10, 9, 11, 10, 8] {
    leaked = if first_week <= week < first_week + weeks { leak } else { 0 }
    draws.grow_by(7, (guests, 110 * guests + 35 + leaked))
  }

  periods_of(1, draws)
}

test "a slow leak in high season isn't blamed on the guests when the tank is read daily" {
  expect estimate(read_daily(300, 12, 4)) == Usage { per_guest: 110, loss: 35, periods_kept: 84 }
}

type WeekOfSeason = Int where 0 <= it < 16
type FewWeeks = Int where 1 <= it <= 4
type SlowLeak = Int where 300 <= it <= 800  // The busiest week may be off by 210 liters a day.

test "a leak that a week's readings show is in neither rate, whenever it comes" (
  leak: SlowLeak,
  first_week: WeekOfSeason,
  weeks: FewWeeks,
) {
  found = estimate(read_daily(leak, first_week, weeks))
  expect (found.per_guest, found.loss) == (110, 35)
}

test "the loss is never less than nothing" {
  measured = periods_of(1, [(2, 180), (4, 400), (6, 620)])
  expect estimate(measured) == Usage { per_guest: 101, loss: 0, periods_kept: 3 }
}

fn refusal(draws: [(Int, Int)]) -> Text {
  _ = estimate(periods_of(1, draws)) catch e { return e.message }
  "it wasn't refused"
}

test "a log that can't separate use from loss is refused" {
  expect refusal([(0, 40), (5, 640)]).ends_with("the log has 2")
  expect refusal([(5, 600), (5, 640), (5, 700)]).contains("busier and quieter")
  expect refusal([(0, 900), (2, 700), (4, 500)]).contains("implies -100 L a guest and 900 L")
}

type Days = Int where 1 <= it <= 31

// A period in which each guest uses 100 liters a night, and 50 are lost a day.
fn with_nights(days: Int, guest_nights: Int) -> Period {
  Period { ..periods_of(days, [(0, 100 * guest_nights + 50 * days)])[0], guest_nights }
}

test "one guest a night apart is always enough, and less never is" (days: Days, nights: u8) {
  times = each(1, 2, 3)  // The busy period is so many times as long.
  quiet = with_nights(days, nights)
  busy = with_nights(times * days, times * (nights + days))
  expect estimate([quiet, busy, quiet]) == Usage { per_guest: 100, loss: 50, periods_kept: 3 }

  nearly = with_nights(busy.days(), busy.guest_nights - 1)
  expect estimate([quiet, nearly, quiet]) fails Problem { .. }
}

test "nothing is made of a missing or senseless answer from Python" {
  Regression.fit.answer_next(
    each(
      :timed_out,
      :ok(Line { per_guest: F64.infinity(), loss: 0.0, kept: 3 }),
      :ok(Line { per_guest: 100.0, loss: -5.0, kept: 3 }),
    )
  )
  expect refusal([(0, 40), (1, 140), (2, 240)]).starts_with("can't estimate the use")
}
