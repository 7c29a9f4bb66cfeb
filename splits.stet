// Chooses the successor of a split code from what's known about a transaction.

part proofs/splits

import ./coverage { Searches }

// A yes-or-no statement about a transaction, such as that "card_present" is false. A fact that
// isn't stated is unknown, and is never taken to be false.
pub data Fact { name: Text, value: Bool }

// One way that a split can go. It fits a transaction if all of its conditions are known facts.
pub data Branch { conditions: List<Fact>, successor: Text }

// Why the facts don't settle a split.
pub type Doubt =
  | contradictory_facts(List<Text>)  // These facts were reported as both true and false.
  | missing_facts(List<Text>)  // These facts weren't reported, and an open branch asks for them.
  | conflicting_successors(Text, Text)  // The facts fit branches to both of these codes.
  | no_successor_fits  // The facts rule out every branch.

Doubt is Shown {
  fn text(self) -> Text {
    match self {
      :contradictory_facts(names) => "contradictory facts: {names.join(", ")}"
      :missing_facts(names) => "missing facts: {names.join(", ")}"
      :conflicting_successors(first, second) => "the facts fit both {first} and {second}"
      :no_successor_fits => "the facts fit no successor"
    }
  }
}

pub type Choice = chosen(Text) | in_doubt(Doubt)

// Chooses a successor only if the facts rule out every branch that leads elsewhere, and one of its
// own fits however the missing facts turn out. So the order of the branches never decides.
pub fn choose(branches: [Branch], facts: [Fact], edit searches: Searches) -> Choice {
  claim match result {
    :chosen(successor) => settles(facts, branches, successor)
    :in_doubt(doubt) => is_true_of(doubt, facts, branches)
  }

  claim if result is :in_doubt(doubt) { is_first_doubt(doubt, facts, branches) }

  // A settled split is never in doubt. No plan has a branch that contradicts itself.
  claim if result is :in_doubt(_)
      and every branch in branches { is_consistent(branch.conditions) } {
    not is_settled(facts, branches)
  }

  proof open_branches_decide(facts, branches)
  contradicted = contradicted_names(facts)
  if not contradicted.is_empty() { return :in_doubt(:contradictory_facts(contradicted)) }

  fitting = branches.first_where(branch => branch.fits(facts)) else {
    open = branches.first_where(branch => not branch.is_ruled_out(facts))
      else return :in_doubt(:no_successor_fits)

    // No branch fits yet, but several may cover every way that the missing facts could turn out.
    if not has_open_rival(branches, facts, open.successor)
        and searches.some_branch_must_fit(branches, facts) {
      return :chosen(open.successor)
    }

    return :in_doubt(:missing_facts(missing_names(branches, facts)))
  }

  successor = fitting.successor
  if branches.first_where(other => other.successor != successor and other.fits(facts))
      is some(rival) {
    return :in_doubt(:conflicting_successors(successor, rival.successor))
  }

  if has_open_rival(branches, facts, successor) {
    return :in_doubt(:missing_facts(missing_names(branches, facts)))
  }

  :chosen(successor)
}

fn has_open_rival(branches: [Branch], facts: [Fact], successor: Str) -> Bool {
  branches.any(other => other.successor != successor and not other.is_ruled_out(facts))
}

fn Branch.fits(self, facts: [Fact]) -> Bool { @conditions.all(condition => facts.has(condition)) }

fn Branch.is_ruled_out(self, facts: [Fact]) -> Bool {
  @conditions.any(condition => facts.any(fact => fact.denies(condition)))
}

pub fn Fact.denies(self, other: Fact) -> Bool { @value != other.value and @name == other.name }

// Returns each name that's stated to be both true and false, once.
pub fn contradicted_names(facts: [Fact]) -> List<Text> {
  claim result.is_empty() == is_consistent(facts)
  claim names_each_contradicted(result, facts)

  var names = List<Text>()
  for fact in facts {
    if facts.any(other => other.denies(fact)) { names.push_unique(fact.name) }
  }

  names
}

// Returns the facts that are needed to confirm or rule out the branches that are still open.
fn missing_names(branches: [Branch], facts: [Fact]) -> List<Text> {
  claim names_each_missing(result, facts, branches)
  claim if result.is_empty() {
    every branch in branches { confirms(facts, branch) or rules_out(facts, branch) }
  }

  var names = List<Text>()
  for branch in branches {
    if branch.is_ruled_out(facts) { continue }
    for condition in branch.conditions {
      if not facts.has(condition) { names.push_unique(condition.name) }
    }
  }

  names
}

// The claims are written in these terms, which share no code with the functions that they judge.

pub spec fn states(facts: [Fact], name: Str, value: Bool) -> Bool {
  any fact in facts { fact.name == name and fact.value == value }
}

pub spec fn is_consistent(facts: [Fact]) -> Bool {
  every fact in facts { not states(facts, fact.name, not fact.value) }
}

pub spec fn confirms(facts: [Fact], branch: Branch) -> Bool {
  every condition in branch.conditions { states(facts, condition.name, condition.value) }
}

pub spec fn rules_out(facts: [Fact], branch: Branch) -> Bool {
  any condition in branch.conditions { states(facts, condition.name, not condition.value) }
}

pub spec fn points_to(facts: [Fact], branches: [Branch], successor: Str) -> Bool {
  any branch in branches { branch.successor == successor and confirms(facts, branch) }
}

// One way that all the facts could turn out. Those that it doesn't name are false.
pub spec data Truth { true_names: SpecSet<Text> }

pub spec fn agrees(truth: Truth, facts: [Fact]) -> Bool {
  every fact in facts { truth.true_names.has(fact.name) == fact.value }
}

pub spec fn leaves_no_gap(facts: [Fact], branches: [Branch]) -> Bool {
  every truth: Truth {
    if agrees(truth, facts) {
      any branch in branches { agrees(truth, branch.conditions) }
    }
  }
}

// However the other facts turn out, some branch fits, and all that fit lead to this successor.
pub spec fn settles(facts: [Fact], branches: [Branch], successor: Str) -> Bool {
  is_consistent(facts) and leaves_no_gap(facts, branches) and every truth: Truth {
    every branch in branches {
      if agrees(truth, facts) and agrees(truth, branch.conditions) { branch.successor == successor }
    }
  }
}

pub spec fn is_settled(facts: [Fact], branches: [Branch]) -> Bool {
  any successor: Text { settles(facts, branches, successor) }
}

pub spec fn is_missing(name: Str, facts: [Fact], branches: [Branch]) -> Bool {
  not states(facts, name, true) and not states(facts, name, false) and any branch in branches {
    not rules_out(facts, branch) and any condition in branch.conditions { condition.name == name }
  }
}

// Each fact at fault is named once, and nothing else is named.
pub spec fn names_each_contradicted(names: [Text], facts: [Fact]) -> Bool {
  has_no_repeats(names) and every name: Text {
    names.has(name) == (states(facts, name, true) and states(facts, name, false))
  }
}

pub spec fn names_each_missing(names: [Text], facts: [Fact], branches: [Branch]) -> Bool {
  has_no_repeats(names)
    and every name: Text { names.has(name) == is_missing(name, facts, branches) }
}

pub spec fn has_no_repeats(names: [Text]) -> Bool {
  every i in 0..names.size {
    every j in 0..i { names[i] != names[j] }
  }
}

pub spec fn is_true_of(doubt: Doubt, facts: [Fact], branches: [Branch]) -> Bool {
  match doubt {
    :contradictory_facts(names) => names.size > 0 and names_each_contradicted(names, facts)
    :missing_facts(names) => names.size > 0 and names_each_missing(names, facts, branches)
    :conflicting_successors(first, second) =>
      first != second and points_to(facts, branches, first) and points_to(facts, branches, second)
    :no_successor_fits => every branch in branches { rules_out(facts, branch) }
  }
}

// A contradiction is given ahead of any other doubt, and a conflict ahead of missing facts.
pub spec fn is_first_doubt(doubt: Doubt, facts: [Fact], branches: [Branch]) -> Bool {
  match doubt {
    :contradictory_facts(_) => true
    :conflicting_successors(_, _) | :no_successor_fits => is_consistent(facts)
    :missing_facts(_) => is_consistent(facts) and not has_conflict(facts, branches)
  }
}

pub spec fn has_conflict(facts: [Fact], branches: [Branch]) -> Bool {
  any one in branches {
    any other in branches {
      one.successor != other.successor and confirms(facts, one) and confirms(facts, other)
    }
  }
}
