// Rounds a replay's totals to tenths of a cubic meter, so that they still add up.
import ./water { Totals }

// Columns give way in this order. Those that are the same in every year come last, since they
// should look alike in each row.
pub type Varies = by_year | if_tank_runs_dry | not_at_all

// The report's columns, from left to right. What comes in has to equal the rest.
pub table Column | comes_in: Bool | varies: Varies {
  start          | true           | :not_at_all
  rain           | true           | :by_year
  tanker         | true           | :not_at_all
  use            | false          | :if_tank_runs_dry
  loss           | false          | :if_tank_runs_dry
  overflow       | false          | :by_year
  remaining      | false          | :by_year
}

// The liters in each column.
pub type Row = [Int; 7]

pub fn row_of(all: Totals) -> Row {
  [all.start, all.rain, all.delivered, all.used, all.lost, all.overflow, all.remaining]
}

pub const tenth = 100  // of a cubic meter, in liters

// Each amount goes to the nearest tenth, but for the fewest that must go the other way to add up.
pub fn to_tenths(exact: Row) -> Row {
  proved require adds_up(exact)
  claim adds_up(result)
  claim every i in 0..7 { result[i] % 100 == 0 and -100 < result[i] - exact[i] < 100 }
  claim if adds_up(all_nearest(exact)) { result == all_nearest(exact) }
  claim terminates

  var shown = all_nearest(exact)
  while surplus(shown) != 0 {
    invariant surplus(shown) % tenth == 0
    decreases surplus(shown).abs()

    column = next_to_give_way(exact, shown) else panic("only rounding can leave a surplus")
    at = Int(column)
    shown[at] += if shown[at] < exact[at] { tenth } else { -tenth }
  }

  shown
}

spec fn adds_up(row: Row) -> Bool {
  [start, rain, tanker, use, loss, overflow, remaining] = row
  start + rain + tanker == use + loss + overflow + remaining
}

fn all_nearest(exact: Row) -> Row {
  // Halves go up.
  claim every i in 0..7 { result[i] % 100 == 0 and -50 < result[i] - exact[i] <= 50 }

  var nearest = exact
  for i in 0..7 { nearest[i] = (exact[i] + tenth / 2).floor_div(tenth) * tenth }
  nearest
}

// Chooses among the columns whose rounding added to the row's error. Of those that vary the most,
// it takes the amount that's nearest to a half, and the rightmost of a tie.
fn next_to_give_way(exact: Row, shown: Row) -> Column? {
  claim if adds_up(exact) and not adds_up(shown) { result is not none }

  Column.all
    .filter(column => column.error(exact, shown).sign() == surplus(shown).sign())
    .min_by(column => (Int(column.varies), -column.error(exact, shown).abs(), -Int(column)))
}

// What rounding this column added to the row's surplus.
fn Column.error(self, exact: Row, shown: Row) -> Int {
  added = shown[Int(self)] - exact[Int(self)]
  if @comes_in { added } else { -added }
}

// How much more water came in than is accounted for.
fn surplus(row: Row) -> Int {
  [start, rain, tanker, use, loss, overflow, remaining] = row
  start + rain + tanker - use - loss - overflow - remaining
}
