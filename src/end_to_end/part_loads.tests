// When a load is cut, and to what size.
import server/scenarios
import ./houses/october {
  October, part_loads, price, two_priced_loads, well_supplied, with_october,
}

test "whole loads stay if part loads would do no better" with scenarios {
  sold = each(part_loads("2000", "1000"), part_loads("10000", "10000"), `"part_loads": null`)
  with_october(well_supplied([sold, price("420.0", "8.15")]), ended => {
    expect ended.stdout.contains(two_priced_loads) and ended.exit_code == 0
  })
}

test "a part load keeps the reserve where a whole one has no room" with scenarios {
  house = October {
    reserve: 3000,
    depth_cm: 80,
    stays: ["2026-10-05,2026-10-09,11", "2026-10-09,2026-10-17,17"],
    storms: ["2024-10-10,120"],
    settings: [part_loads("2500", "1000")],
  }

  table = """
    Deliveries to order
      date            loads  liters  least room  part load
      Tue 2026-10-06      1  10,000      13,140          -
      Tue 2026-10-13      1   4,500       5,220      4,500

    Replays with those deliveries, in liters
      rain of  start    rain  tanker     use  loss  overflow  remaining
      2024     8,000  12,000  14,500  18,000   480     3,700     12,320
      2025     8,000       0  14,500  18,000   480         0      4,020
    """
  with_october(house, ended => { expect ended.stdout.contains(table) and ended.exit_code == 0 })
}

test "guests lack less with part loads, even where they still go without" with scenarios {
  house = October {
    reserve: 3000,
    depth_cm: 40,
    stays: ["2026-10-05,2026-10-18,12", "2026-10-18,2026-10-25,14"],
    storms: ["2024-10-10,120"],
    settings: [part_loads("2000", "2000")],
  }

  table = """
    Deliveries to order
      date            loads  liters  least room  part load
      Tue 2026-10-06      1  10,000      17,240          -
      Tue 2026-10-13      1   2,000       3,920      2,000
      Tue 2026-10-20      1  10,000      11,000          -

    Replays
    """
  with_october(house, ended => {
    expect ended.stdout.contains(table) and ended.exit_code == 1
    expect ended.stdout.contains("Sat 2026-10-17       0          120  2025\n")
  })
}

test "a part load shares its day with a whole one and an arranged one" with scenarios {
  house = October {
    reserve: 2000,
    depth_cm: 60,
    load: 6000,
    stays: ["2026-10-05,2026-10-06,10", "2026-10-06,2026-10-13,24"],
    storms: ["2024-10-06,3.5"],
    arranged: "2026-10-06,5000",
    settings: [`"loads_per_day": 3`, part_loads("1000", "1"), price("35.5", "6.5")],
  }

  table = """
    Deliveries to order
      date            loads  liters  least room  part load   euros
      Tue 2026-10-06      2   9,690      14,690      3,690  133.99
      In all: 2 loads, 9,690 L, 133.99 euros.
    """
  with_october(house, ended => { expect ended.stdout.contains(table) and ended.exit_code == 0 })
}

test "one early part load is ordered, rather than two that keep the reserve as well"
    with scenarios {
  house = October {
    reserve: 4000,
    depth_cm: 110,
    stays: ["2026-10-05,2026-10-17,4", "2026-10-17,2026-10-26,6"],
    storms: ["2024-10-13,70"],
    settings: [part_loads("4000", "2000"), price("40.0", "6.5")],
  }

  table = """
    Deliveries to order
      date            loads  liters  least room  part load  euros
      Tue 2026-10-06      1   8,000       9,440      8,000  92.00
      In all: 1 load, 8,000 L, 92.00 euros.
    """
  with_october(house, ended => { expect ended.stdout.contains(table) and ended.exit_code == 0 })
}

test "a part load isn't spent on the reserve if guests would then go without" with scenarios {
  house = October {
    reserve: 3000,
    depth_cm: 30,
    stays: ["2026-10-05,2026-10-17,3", "2026-10-17,2026-10-20,15"],
    storms: ["2024-10-05,120", "2024-10-16,50"],
    settings: [part_loads("4000", "2000")],
  }

  table = """
    Deliveries to order
      date            loads  liters  least room  part load
      Tue 2026-10-13      1   6,000       7,720      6,000

    Replays
    """
  with_october(house, ended => {
    expect ended.stdout.contains(table) and ended.exit_code == 1
    expect ended.stdout.contains("Mon 2026-10-19     300            0  2025\n")
  })
}
