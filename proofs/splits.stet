part of splits

// Makes the facts true, and leaves the rest of the truth as it was.
pub spec fn corrected(truth: Truth, facts: [Fact]) -> Truth {
  claim if is_consistent(facts) { agrees(result, facts) }
  claim every name: Text {
    result.true_names.has(name) == truth.true_names.has(name)
      or states(facts, name, result.true_names.has(name))
  }

  last = facts.last() else return truth
  names = corrected(truth, facts[..facts.size - 1]).true_names
  Truth {
    true_names: if last.value { names.with_key(last.name) } else { names.without(last.name) },
  }
}

// If a split is settled, it has an open branch, and they all lead to its successor.
proof fn open_branches_decide(facts: [Fact], branches: [Branch]) {
  claim if is_consistent(facts) and leaves_no_gap(facts, branches) {
    any branch in branches { not rules_out(facts, branch) }
  }

  claim every successor: Text {
    every branch in branches {
      if settles(facts, branches, successor)
          and is_consistent(branch.conditions)
          and not rules_out(facts, branch) {
        branch.successor == successor
      }
    }
  }

  blank = Truth { true_names: SpecSet<Text>() }
  prove if is_consistent(facts) { agrees(corrected(blank, facts), facts) }
  prove every branch in branches {
    if is_consistent(facts) and is_consistent(branch.conditions) and not rules_out(facts, branch) {
      truth = corrected(corrected(blank, branch.conditions), facts)
      agrees(truth, facts) and agrees(truth, branch.conditions)
    }
  }
}
