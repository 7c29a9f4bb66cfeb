// Finds out whether a split's branches, taken together, leave any way for the facts to miss them.

part proofs/coverage

import ./splits { Branch, Fact, Truth, agrees }

// The conditions of one branch that the facts so far leave open. A row with none left fits.
type Row = List<Fact>
type Table = List<Row>

// Remembers what each search found, by its split and its facts, so that a batch never repeats one.
pub type Searches { answers: Map<List<Branch>, Map<List<Fact>, Bool>> }
  claim every branches, by_facts in @answers {
    every facts, must_fit in by_facts { must_fit == splits.leaves_no_gap(facts, branches) }
  }

pub fn Searches.new() -> Searches { Searches { answers: Map() } }

// Returns true if some branch fits, however the facts that aren't given turn out.
pub fn Searches.some_branch_must_fit(edit self, branches: [Branch], facts: [Fact]) -> Bool {
  proved require splits.is_consistent(facts)
  claim result == splits.leaves_no_gap(facts, branches)

  asked = facts_asked(branches, facts)
  proof only_asked_facts_matter(asked, facts, branches)
  edit by_facts = @answers.get_or_insert(branches, Map())
  if by_facts.get(asked) is some(known) { return known }

  must_fit = has_no_gap(supposing(branches.map(branch => branch.conditions), asked))
  by_facts[asked] = must_fit
  must_fit
}

// Returns the facts that the branches ask about, once each and in order of name. So two answers
// that say the same of those facts give the same list.
fn facts_asked(branches: [Branch], facts: [Fact]) -> List<Fact> {
  claim is_asked_part(result, facts, branches)

  var asked = List<Fact>()
  for fact in facts {
    if branches.any(branch => branch.conditions.any(condition => condition.name == fact.name)) {
      asked.push_unique(fact)
    }
  }

  asked.sort_by(fact => fact.name[..])
  asked
}

// Supposes one fact at a time, both ways, until a row fits or none is left. No method is quick
// on every table, and test/split_shapes.stet has a shape that needs each of the shortcuts here.
fn has_no_gap(take whole: Table) -> Bool {
  claim result == is_covered(old whole)

  spec is_whole_covered = is_covered(whole)
  var pending: List<Table> = [whole], seen = Set<Table>()
  while pending.pop() is some(rows) {
    invariant is_whole_covered == every each in pending { is_covered(each) }

    // A table that's been seen can be skipped, since a gap in it is still in a smaller one.
    invariant every earlier: Table {
      if seen.has(earlier) and not is_covered(earlier) { has_gap_below(pending, size_of(earlier)) }
    }

    decreases work_left(pending)

    proof ends_of_the_search(rows)
    shortest = rows.min_by(row => row.size) else return false
    if shortest.is_empty() { continue }

    // Different paths often leave the same rows. Only those where the search forks are kept.
    if shortest.size > 1 and not seen.add(rows) { continue }

    drop_wider(edit pending, rows)

    // The side that rules out the fact's row is likelier to have a gap, so it's tried first.
    fact = if shortest.size == 1 { shortest[0] } else { best_question(rows) }
    denial = Fact { ..fact, value: not fact.value }
    proof both_ways(rows, fact, denial)
    if_so = supposing(rows, [fact])
    if_not = supposing(rows, [denial])
    prove is_covered(rows) == (is_covered(if_so) and is_covered(if_not))
    prove size_of(if_so) < size_of(rows) and size_of(if_not) < size_of(rows)
    prove weight(size_of(if_so)) + weight(size_of(if_not)) < weight(size_of(rows)) by {
      weight_grows(size_of(if_so), size_of(rows))
      weight_grows(size_of(if_not), size_of(rows))
    }

    pending.push(if_so)
    pending.push(if_not)
  }

  true
}

// Drops the rows that the facts rule out, and the conditions that they meet.
fn supposing(rows: [Row], facts: [Fact]) -> Table {
  proved require splits.is_consistent(facts)
  claim is_covered(result) == is_covered_given(rows, facts)
  claim size_of(result) <= size_of(rows)
  claim ignores(rows, facts) or size_of(result) < size_of(rows)

  var left = Table()
  for at, row in rows {
    invariant every truth: Truth {
      if agrees(truth, facts) { has_fit(left, truth) == has_fit(rows[..at], truth) }
    }

    invariant size_of(left) <= size_of(rows[..at])
    invariant ignores(rows[..at], facts) or size_of(left) < size_of(rows[..at])

    if row.any(condition => facts.any(fact => fact.denies(condition))) { continue }
    left.push(row.filter(condition => not facts.has(condition)))
  }

  proof covered_without(left, facts)
  left
}

// Picks the condition to fork on. A table or a flowchart that leaves no gap starts with a fact
// whose share is at least 1, so those come first. Among them it takes the shortest row, since going
// by share alone would pass over a small table for a large tangle.
fn best_question(rows: [Row]) -> Fact {
  proved require any row in rows { row.size > 0 }
  claim any row in rows { row.has(result) }

  shares = shares_of(rows)
  var best: Fact? = none, best_rank = (0.0, 0, 0.0)
  for at, row in rows {
    invariant best is not none or every earlier in rows[..at] { earlier.size == 0 }

    for condition in row {
      share = shares[condition.name]
      rank = (min(share, 1.0), -row.size, share)
      if best is none or rank > best_rank {
        best = condition
        best_rank = rank
      }
    }
  }

  best else panic("some row has a condition")
}

// A row fits one in 2^size of the ways that the facts could turn out. A fact's share is the sum of
// those fractions, over the rows that ask about it.
fn shares_of(rows: [Row]) -> Map<Str, F64> {
  claim every row in rows {
    every condition in row { result.has(condition.name) }
  }

  var shares = Map<Str, F64>()
  for row in rows {
    share = 0.5.powi(row.size)
    for condition in row { shares.get_or_insert(condition.name, 0.0) += share }
  }

  shares
}

// Drops the next tables while they have all of these rows, and so can only have a gap if these do.
fn drop_wider(edit pending: List<Table>, rows: [Row]) {
  claim pending.is_prefix_of(old pending)
  claim every at in pending.size..(old pending).size { is_wider((old pending)[at], rows) }
  claim work_left(pending) <= work_left(old pending)

  while pending.last() is some(other) and is_part_of(rows, other) { _ = pending.pop() }
}

// Tables keep their rows in the branches' order, so one pass is enough.
fn is_part_of(rows: [Row], other: [Row]) -> Bool {
  claim if result { is_wider(other, rows) }

  var found: Size = 0
  for at, row in other {
    invariant found <= rows.size and every each in rows[..found] { other.has(each) }
    invariant size_of(rows[..found]) <= size_of(other[..at])

    if found < rows.size and rows[found] == row { found += 1 }
  }

  found == rows.size
}
