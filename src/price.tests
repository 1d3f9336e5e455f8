import ./fixtures { price_of }

test "a load costs its trip and its water, to the cent, with half a cent rounded up" {
  (liters, euros) = each((3689, "59.48"), (3690, "59.49"), (3691, "59.49"), (6000, "74.50"))
  expect price_of(35.5, 6.5).of_load(liters).text() == euros
}

test "the largest load at the highest price is still exact" {
  dearest = price_of(100_000, 100_000)
  expect dearest.of_load(1_000_000_000).text() == "100000100000.00"
}
