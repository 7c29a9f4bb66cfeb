// The splits that split_speed.stet times. Each would stall a simpler search.
import random

// A branch's conditions, where 3 says that f3 is true, and -3 that it's false.
pub type Row = List<Int>

// Has a row for each combination of these facts.
pub fn every_way(numbers: [Int]) -> List<Row> {
  List.filled_by(1 << numbers.size, bits => List.filled_by(numbers.size, at => {
    if ((bits >> at) & 1) == 1 { numbers[at] } else { -numbers[at] }
  }))
}

// Has the rows in which an even number of these facts are true, or else an odd number.
fn parity(numbers: [Int], is_even: Bool) -> List<Row> {
  every_way(numbers).filter(row => (row.count(n => n > 0) % 2 == 0) == is_even)
}

pub fn first_that_is_true() -> List<Row> {
  List.filled_by(41, last => List.filled_by(min(last + 1, 40), at => {
    if at == last { at + 1 } else { -(at + 1) }
  }))
}

// The short rows leave gaps, and it's the table after them that covers everything.
pub fn table_after_distractions() -> List<Row> {
  pairs = List.filled_by(18, at => parity([2 * at + 1, 2 * at + 2], true)).flat_map(rows => rows)
  long = List.filled_by(30, row => List.filled_by(8, at => (row + 5 * at) % 36 + 1))
  pairs + long + every_way([37, 38, 39, 40])
}

// The same, but each fact is tied to two others, so they're asked about ahead of the table's.
pub fn table_after_triples() -> List<Row> {
  ties = List.filled_by(36, at => parity([at + 1, at - at % 3 + (at + 1) % 3 + 1], false))
  ties.flat_map(rows => rows) + table_after_distractions().filter(row => row.size > 2)
}

// Draws this many of the forty facts, each of them true or false.
pub fn draw_row(edit rng: random.Rng, size: Size) -> Row {
  var numbers = List.filled_by(40, at => at + 1)
  rng.shuffle(edit numbers)
  numbers.first_items(size).map(n => if rng.below(2) == 0 { n } else { -n })
}

// A flowchart, whose next question depends on the answers so far.
pub fn flowchart(edit rng: random.Rng) -> List<Row> {
  var rows: List<Row> = [[]]
  while rows.size < 500 {
    at = rng.below(rows.size)
    number = 1 + rng.below(40)
    if rows[at].any(n => n.abs() == number) { continue }
    rows.push(rows[at] + [number])
    rows[at].push(-number)
  }

  rows
}

// The facts are the edges of a grid that wraps around, and each corner has rows for its four. Every
// edge has two corners, so it can't be that just one corner has an odd number of true edges.
pub fn grid() -> List<Row> {
  List
    .filled_by(20, at => {
      left = at - at % 5 + (at + 4) % 5
      parity([at + 1, left + 1, at + 21, (at + 15) % 20 + 21], at == 0)
    })
    .flat_map(rows => rows)
}

// The table covers everything, so the shorter rows only repeat what it says.
pub fn table_with_spare_rows(edit rng: random.Rng) -> List<Row> {
  every_way([1, 2, 3, 4, 5, 6, 7, 8]) + List.filled_by(100, _ => draw_row(edit rng, 4))
}

// Three questions settle this, though the other facts come up far more.
pub fn table_beside_a_tangle(edit rng: random.Rng) -> List<Row> {
  tangle = List.filled_by(1300, _ => draw_row(edit rng, 5))
  tangle.filter(row => row.all(n => n.abs() > 3)) + every_way([1, 2, 3])
}

pub fn shuffled(take rows: List<Row>, edit rng: random.Rng) -> List<Row> {
  var mixed = rows
  for edit row in mixed { rng.shuffle(edit row) }
  rng.shuffle(edit mixed)
  mixed
}
