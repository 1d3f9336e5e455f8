import ./fixtures { periods_of }
import ./periods { History }
import ./report
import ./simulator { Guests }
import ./usage { Usage }

const true_rates = Usage { per_guest: 100, loss: 40, periods_kept: 3 }

// This goes by the report, so that each test also shows that the caution reaches the owner.
fn is_printed(measured: [Period], rates: Usage = true_rates) -> Bool {
  printed = report.estimate(rates, History { periods: measured })
  printed.contains("one leak or misreading could make these far off")
}

test "an estimate comes with a caution unless four busy and four quiet periods are well apart" {
  (guests, is_cautioned): (List<Int>, Bool) = each(
    ([0, 5, 9], true),
    ([0, 0, 9, 9], true),
    ([0, 9, 0, 9, 0, 9, 0, 9], false),
    ([0, 9, 0, 9, 0, 9, 0, 0], true),
    ([0, 9, 0, 9, 0, 9, 9, 9], true),
    ([0, 0, 0, 0, 3, 3, 3, 9], true),
    ([9, 0, 0, 3, 3, 0, 0, 9], true),
    ([9, 0, 0, 4, 4, 0, 0, 9], false),
    ([0, 0, 0, 0, 4, 4, 4, 9], true),  // They're well apart, but the busy ones are all in a row.
  )
  expect is_printed(periods_of(7, guests.map(count => (count, 280)))) == is_cautioned
}

// Each period lasts so many days, and has so many guest nights.
fn has_caution(days: Int, nights: [Int]) -> Bool {
  var made = periods_of(days, nights.map(_ => (0, 40 * days)))
  for i, edit period in made { period.guest_nights = nights[i] }
  is_printed(made)
}

test "there's a caution if leaving out four weeks in a row leaves half of the range or less" {
  (more_nights, is_cautioned): (List<Int>, Bool) = each(
    ([0, 0, 0, 0, 20, 10, 20, 20, 20, 20], true),
    ([0, 0, 0, 0, 20, 9, 20, 20, 20, 20], false),
    ([0, 0, 0, 0, 10, 0, 20, 20, 20, 20], true),
    ([0, 0, 0, 0, 11, 0, 20, 20, 20, 20], false),
    ([0, 0, 20, 20, 20, 20, 0, 0], true),
    ([0, 0, 20, 20, 0, 20, 20, 0], false),
    ([5, 15, 5, 15, 0, 10, 10, 20, 5, 15], true),
    ([5, 15, 5, 15, 0, 10, 10, 10, 20, 5, 15], false),
  )

  // A period that's longer than a week counts as one.
  days = each(7, 30)
  for least in 0..50 {
    expect has_caution(days, more_nights.map(more => least + more)) == is_cautioned
  }
}

test "however full the house is, a third of the range apart has the caution, and more doesn't" {
  (middle, is_cautioned) = each((7, true), (8, false))
  days = each(7, 10, 30)
  for least in 0..100 {
    nights = [21, 0, 0, middle, middle, 0, 0, 21].map(more => least + more)
    expect has_caution(days, nights) == is_cautioned
  }
}

test "for the caution, daily readings count by the week" {
  (weeks, is_cautioned): (List<Int>, Bool) = each(
    ([0, 9], true),
    ([0, 9, 0, 9, 0], true),
    ([0, 9, 0, 9, 0, 9], false),
    ([0, 0, 9, 9, 9, 9, 0, 0], true),
    ([0, 0, 9, 9, 9, 9, 9, 0], false),
  )
  expect has_caution(1, weeks.flat_map(guests => List.filled(7, guests))) == is_cautioned
}

test "weeks that are all alike have a caution, though their days differ" {
  expect has_caution(1, List.filled_by(70, day => if day % 7 < 2 { 9 } else { 0 }))
}

test "a long winter's log with one busy week comes with a caution" {
  // The last reading is 10 cm too high, which hides 1,000 of the 1,400 liters that guests used.
  measured = periods_of(7, List.filled(19, (0, 280)) + [(2, 680)])
  expect is_printed(measured, usage.estimate(measured))
}

fn expect_right_or_cautioned(measured: [Period]) {
  rates = usage.estimate(measured) catch _ { return }  // A refusal misleads nobody.
  expect (rates.per_guest, rates.loss) == (100, 40) or is_printed(measured, rates)
}

type Season = List<Guests> where 1 <= it.size <= 10

test "whatever the bookings, one large fault leaves the rates right or the owner cautioned" (
  season: Season,
  position: u8,
  excess: u16,
  is_misread: Bool,
) {
  // The season may be followed by a long time with the house closed, or full.
  weeks = season + each([], List.filled(10, Guests(0)), List.filled(10, Guests(12)))
  var draws = weeks.map(guests => (Int(guests), 7 * (100 * guests + 40)))
  week = position % season.size
  fault = each(1, -1) * (4000 + Int(excess))
  draws[week].1 += fault
  if is_misread and week + 1 < weeks.size { draws[week + 1].1 -= fault }

  expect_right_or_cautioned(periods_of(7, draws))
}

type Weeks = Int where 0 <= it <= 12
type Spell = List<Guests> where 1 <= it.size <= 4

test "a leak through the only unusual weeks leaves the rates right or the owner cautioned" (
  usual: Guests,
  before: Weeks,
  spell: Spell,
  after: Weeks,
  leak: u16,
) {
  days = each(1, 7)
  var draws = List<(Int, Int)>()
  for week, guests in List.filled(before, usual) + spell + List.filled(after, usual) {
    leaked = if before <= week < before + spell.size { Int(leak) } else { 0 }
    draws.grow_by(7 / days, (guests, days * (100 * guests + 40 + leaked)))
  }

  expect_right_or_cautioned(periods_of(days, draws))
}
