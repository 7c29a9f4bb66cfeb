part of coverage

spec fn has_fit(rows: [Row], truth: Truth) -> Bool {
  any row in rows { agrees(truth, row) }
}

spec fn is_covered(rows: [Row]) -> Bool {
  opaque
  every truth: Truth { has_fit(rows, truth) }
}

spec fn is_covered_given(rows: [Row], facts: [Fact]) -> Bool {
  every truth: Truth {
    if agrees(truth, facts) { has_fit(rows, truth) }
  }
}

spec fn ignores(rows: [Row], facts: [Fact]) -> Bool {
  every row in rows {
    every condition in row {
      every fact in facts { fact.name != condition.name }
    }
  }
}

spec fn size_of(rows: [Row]) -> Int {
  claim result >= 0

  rows.sum(row => row.size)
}

spec fn is_wider(other: [Row], rows: [Row]) -> Bool {
  size_of(rows) <= size_of(other) and if is_covered(rows) { is_covered(other) }
}

spec fn has_gap_below(pending: [Table], size: Int) -> Bool {
  any rows in pending { not is_covered(rows) and size_of(rows) < size }
}

// A table outweighs any two smaller ones.
spec fn weight(size: Int) -> Int {
  claim result >= 1

  if size <= 0 { 1 } else { 3 * weight(size - 1) }
}

spec fn work_left(pending: [Table]) -> Int { pending.sum(rows => weight(size_of(rows))) }

proof fn weight_grows(low: Int, high: Int) {
  require 0 <= low < high
  claim 3 * weight(low) <= weight(high)
}

proof fn ends_of_the_search(rows: [Row]) {
  claim if rows.size == 0 { not is_covered(rows) }
  claim if any row in rows { row.size == 0 } { is_covered(rows) }

  prove if rows.size == 0 { not has_fit(rows, Truth { true_names: SpecSet<Text>() }) }
}

proof fn both_ways(rows: [Row], fact: Fact, denial: Fact) {
  require fact.name == denial.name, fact.value != denial.value
  claim is_covered(rows) == (is_covered_given(rows, [fact]) and is_covered_given(rows, [denial]))
}

// Rows that ask about none of these facts have the same gaps, whichever way those turn out.
proof fn covered_without(rows: [Row], facts: [Fact]) {
  require splits.is_consistent(facts), ignores(rows, facts)
  claim is_covered(rows) == is_covered_given(rows, facts)

  prove every truth: Truth {
    agrees(splits.corrected(truth, facts), facts)
      and if has_fit(rows, splits.corrected(truth, facts)) { has_fit(rows, truth) }
  }
}

spec fn asks_about(branches: [Branch], name: Str) -> Bool {
  any branch in branches {
    any condition in branch.conditions { condition.name == name }
  }
}

spec fn is_asked_part(asked: [Fact], facts: [Fact], branches: [Branch]) -> Bool {
  (every fact in asked { facts.has(fact) })
    and every fact in facts { asked.has(fact) or not asks_about(branches, fact.name) }
}

// A gap stays a gap when it's corrected to agree with facts that no branch asks about.
proof fn only_asked_facts_matter(asked: [Fact], facts: [Fact], branches: [Branch]) {
  require splits.is_consistent(facts), is_asked_part(asked, facts, branches)
  claim splits.is_consistent(asked)
  claim splits.leaves_no_gap(asked, branches) == splits.leaves_no_gap(facts, branches)

  prove every truth: Truth {
    agrees(splits.corrected(truth, facts), facts) and every branch in branches {
      if agrees(truth, asked) and agrees(splits.corrected(truth, facts), branch.conditions) {
        agrees(truth, branch.conditions)
      }
    }
  }
}
