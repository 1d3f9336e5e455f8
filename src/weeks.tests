import ./fixtures { periods_of }

fn of_three_days(count: Int) -> List<Period> { periods_of(3, List.filled(count, (0, 0))) }

test "a split stays within seven days, where the other weeks run over" {
  history = of_three_days(5)
  expect split_at_most_a_week(history).map(week => week.whole.days()) == [6, 6, 3]
  expect reach_back_a_week(history).days() == 9
  expect take_at_least_a_week(history)?.size == 3
  expect take_at_least_a_week(history[..2]) is none
}

test "only a week that's taken from the start spans a gap" {
  var history = of_three_days(4)
  history.remove(1)
  expect split_at_most_a_week(history).map(week => week.whole.days()) == [3, 6]
  expect reach_back_a_week(history).days() == 6
  expect take_at_least_a_week(history)?.size == 3
}
