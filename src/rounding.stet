// Rounds a replay's totals to tenths of a cubic meter, so that they still add up.

// Liters of start, rain and tanker, and then of use, loss, overflow and remaining.
pub type Row = [Int; 7]

pub const tenth = 100  // of a cubic meter, in liters

// Which columns give way first. Rain, overflow and remaining vary by year anyway. Use and loss only
// vary if the tank runs dry, and start and tanker never do, so those should look alike in each row.
const turn: [Int; 7] = [2, 0, 2, 1, 1, 0, 0]

// Each amount goes to the nearest tenth, but for the fewest that must go the other way to add up.
pub fn to_tenths(exact: Row) -> Row {
  proved require adds_up(exact)
  claim adds_up(result)
  claim every i in 0..7 { result[i] % 100 == 0 and -100 < result[i] - exact[i] < 100 }
  claim if adds_up(all_nearest(exact)) { result == all_nearest(exact) }
  claim terminates

  var shown = all_nearest(exact)
  while surplus(shown) != 0 {
    invariant surplus(shown) % tenth == 0
    decreases surplus(shown).abs()

    column = next_to_give_way(exact, shown) else panic("only rounding can leave a surplus")
    shown[column] += if shown[column] < exact[column] { tenth } else { -tenth }
  }

  shown
}

spec fn adds_up(row: Row) -> Bool {
  row[0] + row[1] + row[2] == row[3] + row[4] + row[5] + row[6]
}

fn all_nearest(exact: Row) -> Row {
  // Halves go up.
  claim every i in 0..7 { result[i] % 100 == 0 and -50 < result[i] - exact[i] <= 50 }

  var nearest = exact
  for i in 0..7 { nearest[i] = (exact[i] + tenth / 2).floor_div(tenth) * tenth }
  nearest
}

// Chooses among the columns whose rounding added to the row's error.
fn next_to_give_way(exact: Row, shown: Row) -> Int? {
  claim if adds_up(exact) and not adds_up(shown) { result is not none }

  [6, 5, 4, 3, 2, 1, 0]
    .filter(i => {
      added = if i < 3 { shown[i] - exact[i] } else { exact[i] - shown[i] }
      added.sign() == surplus(shown).sign()
    })
    .min_by(i => (turn[i], -(shown[i] - exact[i]).abs()))
}

// How much more water came in than is accounted for.
fn surplus(row: Row) -> Int { row[0] + row[1] + row[2] - row[3] - row[4] - row[5] - row[6] }
