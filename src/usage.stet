// Estimates the use per guest and the steady loss, and checks what Python says before it's used.
import ./periods { Period }
import ./problem { Problem }
import ./regression { Regression, Sample, SampledWeek }
import ./water { Liters }
import ./weeks { Week }

// Liters for each guest each night, and liters a day. It rests on `periods_kept` periods.
pub data Usage { per_guest: Liters, loss: Liters, periods_kept: Size }

// Any two points are on a line, so it takes a third to show that the line means something.
const min_periods = 3

// How far guests' use, and the roof's yield, may ordinarily be from their averages.
pub const variation_percent = 15

pub fn estimate(measured: [Period]) -> Usage {
  if measured.size < min_periods {
    fail cant_estimate(
      "it takes {min_periods} periods between readings with known rain, no overflow and water "
        + "in the tank, and the log has {measured.size}"
    )
  }

  samples = weeks.split_at_most_a_week(measured).map(sampled)
  :ok(answer) = Regression.fit(samples, F64(variation_percent) / 100.0)
    else fail cant_estimate("Python gave no answer")
  line = answer else fail cant_estimate("it takes readings from both busier and quieter times")
  (some(per_guest), some(loss)) = (whole_liters(line.per_guest), whole_liters(line.loss))
    else fail cant_estimate(
      "the log implies {line.per_guest.to_fixed(0)} L a guest and {line.loss.to_fixed(0)} L of "
        + "loss a day. Is a delivery or a booking missing?"
    )

  Usage { per_guest, loss, periods_kept: line.kept }
}

fn cant_estimate(why: Str) -> Problem { Problem { message: "can't estimate the use: {why}" } }

fn whole_liters(amount: F64) -> Liters? { Liters.of(try amount.round().to_int()) }

// How far the dipstick and the roof's yield could have moved a period's measured draw.
pub fn doubt(period: Period) -> Int {
  period.from.doubt + period.to.doubt + period.rain * variation_percent / 100
}

fn sampled(week: Week) -> SampledWeek {
  SampledWeek { whole: sample(week.whole), parts: week.parts.map(sample) }
}

fn sample(period: Period) -> Sample {
  days = F64(period.days())
  Sample {
    days: period.days(),
    guest_nights: period.guest_nights,
    guests: period.guests_per_night(),
    liters: F64(period.drawn()) / days,
    doubt: F64(doubt(period)) / days,
  }
}
