// Joins short periods into weeks, since a slow leak can hide in the dipstick's error from one day
// to the next. Periods needn't add up to seven days, so each function says which way it errs.
import ./periods { Period }

pub const days = 7

// Periods in a row, both joined and one by one.
pub data Week { whole: Period, parts: [Period] }

// Divides all of the periods among weeks, with as many in a row as fit in seven days. A longer
// period is a week by itself.
pub fn split_at_most_a_week(measured: [Period]) -> List<Week> {
  var made = List<Week>(), start = 0
  while start < measured.size {
    var whole = measured[start], end = start + 1
    while measured.get(end) is some(next) and whole.days() + next.days() <= days {
      whole = periods.joined(whole, next) else break
      end += 1
    }

    made.push(Week { whole, parts: measured[start..end] })
    start = end
  }

  made
}

// Joins the last period with those before it until it has seven days or more. It stops short at a
// gap, or where measured periods meet those that are set aside.
pub fn reach_back_a_week(history: [Period]) -> Period {
  var week = history[history.size - 1]
  for earlier in reverse history[..history.size - 1] {
    if week.days() >= days { break }
    week = periods.joined_if_alike(earlier, week) else break
  }

  week
}

// The fewest periods from the start that last seven days or more, with or without gaps between
// them. Returns none if together they last fewer.
pub fn take_at_least_a_week(run: [Period]) -> [Period]? {
  var total = 0
  for i, period in run {
    total += period.days()
    if total >= days { return run[..i + 1] }
  }

  none
}
