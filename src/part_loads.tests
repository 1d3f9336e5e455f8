test "an order is of whole loads, and the largest part load that the rest holds" {
  (limit, most) = each(
    (0, 0),
    (2499, 0),
    (2500, 2500),
    (3499, 2500),
    (9999, 9500),
    (10_000, 10_000),
    (12_499, 10_000),
    (23_500, 23_500),
  )
  expect PartLoads { least_liters: 2500, step_liters: 1000 }.most_within(limit, 10_000) == most
}

test "if the least is a whole load, there are no part loads" (limit: u16) {
  expect PartLoads { least_liters: 50, step_liters: 1 }.most_within(limit, 50) == limit / 50 * 50
}
