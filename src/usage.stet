// Estimates the use per guest and the steady loss, and checks what Python says before it's used.
import ./periods { Period }
import ./problem { Problem }
import ./regression { Regression, Sample, SampledWeek }
import ./water { Liters }
import ./weeks { Week }

// Liters for each guest each night, and liters a day. It rests on `periods_kept` periods.
pub data Usage { per_guest: Liters, loss: Liters, periods_kept: Size }

// Any two points are on a line, so it takes a third to show that the line means something.
const min_periods = 3

// How far guests' use, and the roof's yield, may ordinarily be from their averages.
pub const variation_percent = 15

pub fn estimate(measured: [Period]) -> Usage {
  if measured.size < min_periods {
    fail cant_estimate(
      "it takes {min_periods} periods between readings with known rain, no overflow and water "
        + "in the tank, and the log has {measured.size}"
    )
  }

  samples = weeks.split_at_most_a_week(measured).map(sampled)
  :ok(answer) = Regression.fit(samples, F64(variation_percent) / 100.0)
    else fail cant_estimate("Python gave no answer")
  line = answer else fail cant_estimate("it takes readings from both busier and quieter times")
  (some(per_guest), some(loss)) = (whole_liters(line.per_guest), whole_liters(line.loss))
    else fail cant_estimate(
      "the log implies {line.per_guest.to_fixed(0)} L a guest and {line.loss.to_fixed(0)} L of "
        + "loss a day. Is a delivery or a booking missing?"
    )

  Usage { per_guest, loss, periods_kept: line.kept }
}

// Whether one leak or misreading could decide the estimate.
pub fn is_fragile(measured: [Period]) -> Bool {
  rests_on_few_periods(measured) or rests_on_one_spell(measured)
}

// A misreading spoils two periods, in opposite directions, so it takes two more to outvote them.
const enough_at_each_end = 4

// However long the log is, the line rests on its busiest and quietest periods, which have to be
// well apart.
fn rests_on_few_periods(measured: [Period]) -> Bool {
  if measured.size < 2 * enough_at_each_end { return true }
  guests = measured.map(period => period.guests_per_night()).sorted_by(count => count)
  (quiet, busy) = (guests[enough_at_each_end - 1], guests[guests.size - enough_at_each_end])
  is_at_most(busy - quiet, (guests[guests.size - 1] - guests[0]) / 3.0)
}

// One leak may well last for this many weeks in a row.
const spell_weeks = 4

// Whether leaving out one spell leaves half or less of the weeks' range of guests a night.
fn rests_on_one_spell(measured: [Period]) -> Bool {
  guests = weeks.split_at_most_a_week(measured).map(week => week.whole.guests_per_night())
  if guests.size <= spell_weeks { return true }

  quietest_first = List.filled_by(guests.size, week => week).sorted_by(week => guests[week])
  range = guests[quietest_first[guests.size - 1]] - guests[quietest_first[0]]
  for start in 0..=guests.size - spell_weeks {
    end = start + spell_weeks
    quiet =
      quietest_first.first_where(week => week < start or week >= end) else panic("a week is left")
    busy =
      quietest_first.last_where(week => week < start or week >= end) else panic("a week is left")
    if is_at_most(guests[busy] - guests[quiet], range / 2.0) { return true }
  }

  false
}

// A float can't hold 9/7 guests a night exactly, and its rounding mustn't break a tie.
fn is_at_most(guests: F64, limit: F64) -> Bool { guests <= limit + 1e-9 }

fn cant_estimate(why: Str) -> Problem { Problem { message: "can't estimate the use: {why}" } }

fn whole_liters(amount: F64) -> Liters? { Liters.of(try amount.round().to_int()) }

// How far the dipstick and the roof's yield could have moved a period's measured draw.
pub fn doubt(period: Period) -> Int {
  period.from.doubt + period.to.doubt + period.rain * variation_percent / 100
}

fn sampled(week: Week) -> SampledWeek {
  SampledWeek { whole: sample(week.whole), parts: week.parts.map(sample) }
}

fn sample(period: Period) -> Sample {
  days = F64(period.days())
  Sample {
    days: period.days(),
    guest_nights: period.guest_nights,
    guests: period.guests_per_night(),
    liters: F64(period.drawn()) / days,
    doubt: F64(doubt(period)) / days,
  }
}
