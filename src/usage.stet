// Estimates the use per guest and the steady loss, and checks what Python says before it's used.
import ./periods { Period }
import ./problem { Problem }
import ./regression { Regression, Sample, Stretch }
import ./water { Liters }

// Liters for each guest each night, and liters a day. It rests on `periods_kept` periods.
pub data Usage { per_guest: Liters, loss: Liters, periods_kept: Size }

// Any two points are on a line, so it takes a third to show that the line means something.
const min_periods = 3

// How far guests' use, and the roof's yield, may ordinarily be from their averages.
pub const variation_percent = 15

// A slow leak can hide in the dipstick's error from one day to the next, so periods that look
// ordinary are also judged together, this many days at a time.
pub const stretch_days = 7

pub fn estimate(measured: [Period]) -> Usage {
  if measured.size < min_periods {
    fail cant_estimate(
      "it takes {min_periods} periods between readings with known rain, no overflow and water "
        + "in the tank, and the log has {measured.size}"
    )
  }

  :ok(answer) = Regression.fit(stretches(measured), F64(variation_percent) / 100.0)
    else fail cant_estimate("Python gave no answer")
  line = answer else fail cant_estimate("it takes readings from both busier and quieter times")
  (some(per_guest), some(loss)) = (whole_liters(line.per_guest), whole_liters(line.loss))
    else fail cant_estimate(
      "the log implies {line.per_guest.to_fixed(0)} L a guest and {line.loss.to_fixed(0)} L of "
        + "loss a day. Is a delivery or a booking missing?"
    )

  Usage { per_guest, loss, periods_kept: line.kept }
}

// A misreading spoils two periods, in opposite directions, so it takes two more to outvote them.
const enough_at_each_end = 4

// Whether one leak or misreading could decide the estimate. However long the log is, the line rests
// on its busiest and quietest periods, which have to be well apart.
pub fn is_fragile(measured: [Period]) -> Bool {
  if measured.size < 2 * enough_at_each_end { return true }
  guests = measured.map(period => period.guests_per_night()).sorted_by(count => count)
  (quiet, busy) = (guests[enough_at_each_end - 1], guests[guests.size - enough_at_each_end])
  busy - quiet <= (guests[guests.size - 1] - guests[0]) / 3.0
}

fn cant_estimate(why: Str) -> Problem { Problem { message: "can't estimate the use: {why}" } }

fn whole_liters(amount: F64) -> Liters? { Liters.of(try amount.round().to_int()) }

// How far the dipstick and the roof's yield could have moved a period's measured draw.
pub fn doubt(period: Period) -> Int {
  period.from.doubt + period.to.doubt + period.rain * variation_percent / 100
}

// Groups the periods, with as many in a row as fit in `stretch_days`.
fn stretches(measured: [Period]) -> List<Stretch> {
  var made = List<Stretch>(), start = 0
  while start < measured.size {
    var whole = measured[start], end = start + 1
    while measured.get(end) is some(next) and whole.days() + next.days() <= stretch_days {
      whole = periods.joined(whole, next) else break
      end += 1
    }

    made.push(Stretch { whole: sample(whole), parts: measured[start..end].map(sample) })
    start = end
  }

  made
}

fn sample(period: Period) -> Sample {
  days = F64(period.days())
  Sample {
    days: period.days(),
    guests: period.guests_per_night(),
    liters: F64(period.drawn()) / days,
    doubt: F64(doubt(period)) / days,
  }
}
