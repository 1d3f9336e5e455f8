test "an amount goes to the nearest tenth, and a half goes up" {
  (exact, shown) = each((0, 0), (49, 0), (50, 100), (1230, 1200), (5960, 6000), (8250, 8300))
  expect to_tenths([exact, 0, 0, 0, 0, 0, exact]) == [shown, 0, 0, 0, 0, 0, shown]
}

test "if the nearest tenths don't add up, the amount that's nearest to a half gives way" {
  expect to_tenths([130, 140, 0, 0, 0, 0, 270]) == [100, 200, 0, 0, 0, 0, 300]
  expect to_tenths([130, 125, 0, 0, 0, 0, 255]) == [100, 100, 0, 0, 0, 0, 200]
}

test "of two amounts that are as near to a half, the rightmost gives way" {
  expect to_tenths([100, 200, 0, 0, 0, 150, 150]) == [100, 200, 0, 0, 0, 200, 100]
}

test "an amount that the years share only gives way if no other can" {
  expect to_tenths([1050, 0, 0, 140, 0, 0, 910]) == [1100, 0, 0, 100, 0, 0, 1000]
  expect to_tenths([1050, 0, 0, 920, 130, 0, 0]) == [1100, 0, 0, 900, 200, 0, 0]
  expect to_tenths([1050, 0, 250, 900, 100, 0, 300]) == [1100, 0, 200, 900, 100, 0, 300]
}

test "several amounts may have to give way" {
  expect to_tenths([50, 50, 50, 40, 40, 35, 35]) == [100, 0, 100, 0, 0, 100, 100]
}

test "a row adds up, with the fewest amounts off their nearest tenth" (
  inflow: [u16; 3],
  outflow: [u16; 3],
) {
  var exact: Row = [0; 7]
  for i, liters in inflow {
    exact[i] = liters
    exact[6] += liters
  }

  for i, liters in outflow {
    exact[3 + i] = min(Int(liters), exact[6])
    exact[6] -= exact[3 + i]
  }

  shown = to_tenths(exact)
  nearest = exact.map(liters => (liters + 50) / 100 * 100)
  gap = (nearest[..3].sum() - nearest[3..].sum()).abs()
  expect shown[..3].sum() == shown[3..].sum()
  expect List.filled_by(7, i => i).count(i => shown[i] != nearest[i]) == gap / 100
}
