import ./drawn
import ./whole_search

test "a move's preview agrees with replaying all of it" (seed: u64) {
  house = drawn.stormy_house_with_part_loads(seed)
  outlook = house.outlook()
  start = whole_search.with_early_loads(outlook)
  orders = start.orders
  short = house.shortfalls(orders) else panic("a load doesn't fit")
  days: List<Int?> = [none, 1, 8, 15, 22, 29, 36]
  for from in days {
    for to in days {
      var other = copy orders
      if from is some(day) {
        if other[day] < 15 { continue }
        other[day] -= 15
      }

      if to is some(day) { other[day] += 15 }

      effect = Move { size: 15, from, to }.preview(start, outlook)
      expect effect.map(it => (start.lack() + it.lack, short.sum() + it.shortfall))
        == house.outcome(other)
      after = house.shortfalls(other) else continue
      expect effect?.first_shorter
        == List.filled_by(short.size, i => i).find_where(i => after[i] > short[i])
    }
  }
}
