// Decides whether the estimate comes with a caution.
import ./periods { Period }
import ./weeks

// Whether one leak or misreading could decide the estimate.
pub fn is_needed(measured: [Period]) -> Bool {
  rests_on_few_periods(measured) or rests_on_one_spell(measured)
}

// A misreading spoils two periods, in opposite directions, so it takes two more to outvote them.
const enough_at_each_end = 4

// However long the log is, the line rests on its busiest and quietest periods, which have to be
// well apart.
fn rests_on_few_periods(measured: [Period]) -> Bool {
  if measured.size < 2 * enough_at_each_end { return true }
  guests = measured.map(period => period.guests_per_night()).sorted_by(count => count)
  (quiet, busy) = (guests[enough_at_each_end - 1], guests[guests.size - enough_at_each_end])
  is_at_most(busy - quiet, (guests[guests.size - 1] - guests[0]) / 3.0)
}

// One leak may well last for this many weeks in a row.
const spell_weeks = 4

// Whether leaving out one spell leaves half or less of the weeks' range of guests a night.
fn rests_on_one_spell(measured: [Period]) -> Bool {
  guests = weeks.split_at_most_a_week(measured).map(week => week.whole.guests_per_night())
  if guests.size <= spell_weeks { return true }

  quietest_first = List.filled_by(guests.size, week => week).sorted_by(week => guests[week])
  range = guests[quietest_first[guests.size - 1]] - guests[quietest_first[0]]
  for start in 0..=guests.size - spell_weeks {
    end = start + spell_weeks
    quiet =
      quietest_first.first_where(week => week < start or week >= end) else panic("a week is left")
    busy =
      quietest_first.last_where(week => week < start or week >= end) else panic("a week is left")
    if is_at_most(guests[busy] - guests[quiet], range / 2.0) { return true }
  }

  false
}

// A float can't hold 9/7 guests a night exactly, and its rounding mustn't break a tie.
fn is_at_most(guests: F64, limit: F64) -> Bool { guests <= limit + 1e-9 }
