import random

fn yes(name: Str) -> Fact { Fact { name, value: true } }
fn no(name: Str) -> Fact { Fact { name, value: false } }

fn choose_afresh(branches: [Branch], facts: [Fact]) -> Choice {
  var searches = Searches.new()
  choose(branches, facts, edit searches)
}

const delivery: List<Branch> = [
  Branch { conditions: [yes("present")], successor: "A" },
  Branch { conditions: [no("present"), yes("arrived")], successor: "B" },
  Branch { conditions: [no("present"), no("arrived")], successor: "C" },
]

// These overlap, and don't cover a sale that's neither.
const channel: List<Branch> = [
  Branch { conditions: [yes("in_store")], successor: "A" },
  Branch { conditions: [yes("online")], successor: "B" },
]

test "the facts choose the successor" {
  expect choose_afresh(delivery, [no("present"), yes("arrived")]) == :chosen("B")
  expect choose_afresh(delivery, [no("arrived"), no("present")]) == :chosen("C")
}

test "a fact that can't change the successor isn't needed" {
  expect choose_afresh(delivery, [yes("present")]) == :chosen("A")
}

test "repeated and unrelated facts do no harm" {
  expect choose_afresh(delivery, [yes("present"), yes("gift"), yes("present")]) == :chosen("A")
}

test "missing facts are named, and never taken to be false" {
  expect choose_afresh(delivery, []) == :in_doubt(:missing_facts(["present", "arrived"]))
  expect choose_afresh(delivery, [no("present")]) == :in_doubt(:missing_facts(["arrived"]))
}

test "the only branch that's left still has to be confirmed" {
  expect choose_afresh(channel, [no("in_store")]) == :in_doubt(:missing_facts(["online"]))
}

test "a branch that fits doesn't win while a rival is still open" {
  expect choose_afresh(channel, [yes("in_store")]) == :in_doubt(:missing_facts(["online"]))
  expect choose_afresh(channel, [yes("in_store"), no("online")]) == :chosen("A")
}

test "a fact that's reported both ways is a contradiction, even if no branch asks for it" {
  name = each("present", "gift")
  expect choose_afresh(delivery, [yes("present"), yes(name), no(name)])
    == :in_doubt(:contradictory_facts([name]))
}

test "every contradicted fact is named, once" {
  facts = [yes("gift"), yes("present"), yes("arrived"), no("present"), no("gift"), yes("gift")]
  expect choose_afresh(delivery, facts) == :in_doubt(:contradictory_facts(["gift", "present"]))
}

test "facts that fit two successors, or none, choose neither" {
  expect choose_afresh(channel, [yes("in_store"), yes("online")])
    == :in_doubt(:conflicting_successors("A", "B"))
  expect choose_afresh(channel, [no("in_store"), no("online")]) == :in_doubt(:no_successor_fits)
}

test "a contradiction is given ahead of a conflict, and a conflict ahead of missing facts" {
  branches = channel + [Branch { conditions: [yes("by_phone")], successor: "C" }]
  facts: List<Fact> = [yes("in_store"), yes("online")]
  expect choose_afresh(branches, facts) == :in_doubt(:conflicting_successors("A", "B"))
  expect choose_afresh(branches, facts + [no("online")])
    == :in_doubt(:contradictory_facts(["online"]))
}

test "several branches may lead to one successor" {
  either = channel.map(branch => Branch { ..branch, successor: "A" })
  expect choose_afresh(either, [yes("online")]) == :chosen("A")
  expect choose_afresh(either, [yes("online"), yes("in_store")]) == :chosen("A")
}

// There are few names, so that generated facts and conditions often meet.
type Name = a | b | c

fn facts_from(pairs: [(Name, Bool)]) -> List<Fact> {
  pairs.map(((name, value)) => Fact { name: name.name, value })
}

test "order never decides" (rows: List<(List<(Name, Bool)>, Name)>, known: List<(Name, Bool)>) {
  branches = rows.map(((pairs, to)) => Branch { conditions: facts_from(pairs), successor: to.name })
  facts = facts_from(known)
  backward = choose_afresh(branches.reversed(), facts.reversed())
  match choose_afresh(branches, facts) {
    :chosen(successor) => expect backward == :chosen(successor)
    :in_doubt(_) => expect backward is :in_doubt(_)
  }
}

const model_names: List<Text> = ["a", "b", "c", "d", "e"]

// Decides a split as the rules read, by trying every way that the missing facts could turn out.
fn choose_slowly(branches: [Branch], facts: [Fact]) -> Choice {
  var successors = Set<Text>(), has_gap = false
  var possible = List.filled(branches.size, false), certain = List.filled(branches.size, true)
  for bits in 0..(1 << model_names.size) {
    truth = List.filled_by(model_names.size, at => Fact {
      name: model_names[at],
      value: ((bits >> at) & 1) == 1,
    })

    if not facts.all(fact => truth.has(fact)) { continue }

    var has_fit = false
    for at, branch in branches {
      if branch.conditions.all(condition => truth.has(condition)) {
        has_fit = true
        possible[at] = true
        successors.add(branch.successor)
      } else {
        certain[at] = false
      }
    }

    if not has_fit { has_gap = true }
  }

  if successors.is_empty() { return :in_doubt(:no_successor_fits) }
  if successors.size == 1 and not has_gap { return :chosen(successors.keys()[0]) }

  var sure = List<Text>(), missing = List<Text>()
  for at, branch in branches {
    if certain[at] { sure.push_unique(branch.successor) }
    for condition in branch.conditions {
      if possible[at] and facts.all(fact => fact.name != condition.name) {
        missing.push_unique(condition.name)
      }
    }
  }

  :in_doubt(
    if sure.size > 1 { :conflicting_successors(sure[0], sure[1]) } else { :missing_facts(missing) }
  )
}

fn draw_facts(edit rng: random.Rng, count: Size) -> List<Fact> {
  var names = copy model_names
  rng.shuffle(edit names)
  names.first_items(count).map(name => Fact { name, value: rng.below(2) == 0 })
}

// Most branches lead to A, so that many of these splits are settled, and many only just aren't.
test "a split comes out as it does when every combination is tried" (seed: u64) {
  var rng = random.new(seed)
  for _ in 0..20 {
    branches = List.filled_by(1 + rng.below(20), _ => {
      size = if rng.below(8) == 0 { 1 } else { 2 + rng.below(2) }
      Branch {
        conditions: draw_facts(edit rng, size),
        successor: if rng.below(12) == 0 { "B" } else { "A" },
      }
    })

    count = rng.below(4)
    facts = draw_facts(edit rng, count)
    expect choose_afresh(branches, facts) == choose_slowly(branches, facts)
  }
}

// Few facts and short splits, so that the same facts keep coming up for different splits.
test "a remembered search never answers for another split or other facts" (seed: u64) {
  var rng = random.new(seed), searches = Searches.new()
  splits = List.filled_by(3, _ => List.filled_by(4 + rng.below(8), _ => Branch {
    conditions: draw_facts(edit rng, 2),
    successor: "A",
  }))

  for at in 0..60 {
    branches = splits[at % splits.size]
    count = rng.below(3)
    facts = draw_facts(edit rng, count)
    expect choose(branches, facts, edit searches) == choose_slowly(branches, facts)
  }
}
