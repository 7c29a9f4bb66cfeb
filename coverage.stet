// Finds out whether a split's branches, taken together, leave any way for the facts to miss them.

import ./splits { Branch, Fact }

// The conditions of one branch that the facts so far leave open. A row with none left fits.
type Row = List<Fact>
type Table = List<Row>

// Returns true if some branch fits, however the facts that aren't given turn out.
pub fn some_branch_must_fit(branches: [Branch], facts: [Fact]) -> Bool {
  has_no_gap(supposing(branches.map(branch => branch.conditions), facts))
}

// Supposes one fact at a time, both ways, until a row fits or none is left. No method is quick
// on every table, and test/forty_facts.stet has a shape that needs each of the shortcuts here.
fn has_no_gap(take whole: Table) -> Bool {
  var pending: List<Table> = [whole], seen = Set<Table>()
  while pending.pop() is some(rows) {
    decreases pending.sum(each => 3.power(size_of(each)))

    shortest = rows.min_by(row => row.size) else return false
    fact = shortest.max_by(condition => times_asked(rows, condition.name)) else continue

    // Different guesses often leave the same rows. A row with one condition leaves no guess to
    // make.
    if shortest.size > 1 and not seen.add(rows) { continue }

    // A table that has all of these rows can only have a gap if they do.
    while pending.last() is some(other) and is_part_of(rows, other) { _ = pending.pop() }

    // The side that rules out the shortest row is likelier to have a gap, so it's tried first.
    pending.push(supposing(rows, [fact]))
    pending.push(supposing(rows, [Fact { ..fact, value: not fact.value }]))
  }

  true
}

// Drops the rows that the facts rule out, and the conditions that they meet.
fn supposing(rows: [Row], facts: [Fact]) -> Table {
  var left = Table()
  for row in rows {
    if row.any(condition => facts.any(fact => fact.denies(condition))) { continue }
    left.push(row.filter(condition => not facts.has(condition)))
  }

  left
}

fn times_asked(rows: [Row], name: Str) -> Int {
  rows.count(row => row.any(condition => condition.name == name))
}

// Tables keep their rows in the branches' order, so one pass is enough.
fn is_part_of(rows: [Row], other: [Row]) -> Bool {
  var found: Size = 0
  for row in other {
    if found < rows.size and rows[found] == row { found += 1 }
  }

  found == rows.size
}

spec fn size_of(rows: [Row]) -> Int { rows.sum(row => row.size) }
