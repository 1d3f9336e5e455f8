// What the orders cost.
import server/scenarios
import ./houses/october { price, two_priced_loads, well_supplied, with_october }

test "with a price, each order has its cost, and there's a total" with scenarios {
  with_october(well_supplied([price("420.0", "8.15")]), ended => {
    expect ended.stdout.contains(two_priced_loads) and ended.exit_code == 0
  })
}

test "a price may be any whole cents from 0 to 100,000 euros" with scenarios {
  (rate, total) = each(("0", "0.00"), ("0.070", "1.54"), ("1e5", "2,200,000.00"))
  with_october(well_supplied([price(rate, rate)]), ended => {
    expect ended.stdout.contains("In all: 2 loads, 20,000 L, {total} euros.\n")
  })
}
