fn yes(name: Str) -> Fact { Fact { name, value: true } }
fn no(name: Str) -> Fact { Fact { name, value: false } }

const delivery: List<Branch> = [
  Branch { conditions: [yes("present")], successor: "A" },
  Branch { conditions: [no("present"), yes("arrived")], successor: "B" },
  Branch { conditions: [no("present"), no("arrived")], successor: "C" },
]

// These overlap, and don't cover a sale that's neither.
const channel: List<Branch> = [
  Branch { conditions: [yes("in_store")], successor: "A" },
  Branch { conditions: [yes("online")], successor: "B" },
]

test "the facts choose the successor" {
  expect choose(delivery, [no("present"), yes("arrived")]) == :chosen("B")
  expect choose(delivery, [no("arrived"), no("present")]) == :chosen("C")
}

test "a fact that can't change the successor isn't needed" {
  expect choose(delivery, [yes("present")]) == :chosen("A")
}

test "repeated and unrelated facts do no harm" {
  expect choose(delivery, [yes("present"), yes("gift"), yes("present")]) == :chosen("A")
}

test "missing facts are named, and never taken to be false" {
  expect choose(delivery, []) == :in_doubt(:missing_facts(["present", "arrived"]))
  expect choose(delivery, [no("present")]) == :in_doubt(:missing_facts(["arrived"]))
}

test "the only branch that's left still has to be confirmed" {
  expect choose(channel, [no("in_store")]) == :in_doubt(:missing_facts(["online"]))
}

test "a branch that fits doesn't win while a rival is still open" {
  expect choose(channel, [yes("in_store")]) == :in_doubt(:missing_facts(["online"]))
  expect choose(channel, [yes("in_store"), no("online")]) == :chosen("A")
}

test "a fact that's reported both ways is a contradiction, even if no branch asks for it" {
  name = each("present", "gift")
  expect choose(delivery, [yes("present"), yes(name), no(name)])
    == :in_doubt(:contradictory_facts([name]))
}

test "facts that fit two successors, or none, choose neither" {
  expect choose(channel, [yes("in_store"), yes("online")])
    == :in_doubt(:conflicting_successors("A", "B"))
  expect choose(channel, [no("in_store"), no("online")]) == :in_doubt(:no_successor_fits)
}

test "several branches may lead to one successor" {
  either = channel.map(branch => Branch { ..branch, successor: "A" })
  expect choose(either, [yes("online")]) == :chosen("A")
  expect choose(either, [yes("online"), yes("in_store")]) == :chosen("A")
}

// There are few names, so that generated facts and conditions often meet.
type Name = a | b | c

fn facts_from(pairs: [(Name, Bool)]) -> List<Fact> {
  pairs.map(((name, value)) => Fact { name: name.name, value })
}

test "order never decides" (rows: List<(List<(Name, Bool)>, Name)>, known: List<(Name, Bool)>) {
  branches = rows.map(((pairs, to)) => Branch { conditions: facts_from(pairs), successor: to.name })
  facts = facts_from(known)
  backward = choose(branches.reversed(), facts.reversed())
  match choose(branches, facts) {
    :chosen(successor) => expect backward == :chosen(successor)
    :in_doubt(_) => expect backward is :in_doubt(_)
  }
}
