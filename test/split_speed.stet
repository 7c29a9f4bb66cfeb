// Times batches of cases under splits that are hard or large. Most splits have one successor for
// every branch, so only a gap can unsettle them.
import random
import refile { Book, Branch, Case, Code, Fact, Plan, Route }
import ./split_shapes as shapes { Row }

fn main() -> u8 {
  var rng = random.new(1)
  hard = hard_splits(edit rng)
  var trials = List<Trial>()
  for split in hard {
    trials += [with_no_facts(split), with_no_facts(shuffled(split, edit rng))]
  }

  for split in hard { trials.push(with_repeated_facts(split, edit rng)) }
  for split in splits_with_spare_rows(edit rng) { trials.push(with_no_facts(split)) }
  for split in splits_with_decoys(edit rng) { trials.push(with_no_facts(split)) }
  trials += with_varied_facts(edit rng)

  if trials.count(trial => not passes(trial)) == 0 { 0 } else { 1 }
}

// The splits of forty facts, and their limits.

// The limit is for all of the batches together, when no facts are known. Such a batch needs just
// one search, so a quick one is timed over many batches.
data Split {
  name: Text,
  rows: List<Row>,
  is_settled: Bool = true,
  batches: Size = 1,
  cases: Size = 1,
  limit: Duration = 1s,
}

fn hard_splits(edit rng: random.Rng) -> List<Split> {
  chain = shapes.first_that_is_true()
  [
    Split { name: "first that's true", rows: chain, batches: 100 },
    Split { name: "the same with a gap", rows: chain[..40], is_settled: false, batches: 100 },
    Split { name: "distractions", rows: shapes.table_after_distractions(), batches: 200 },
    Split { name: "flowchart", rows: shapes.flowchart(edit rng), batches: 20 },
    Split { name: "grid", rows: shapes.grid(), cases: 30, limit: 5s },
    Split { name: "spare rows", rows: shapes.table_with_spare_rows(edit rng), batches: 5 },
  ]
}

// Fewer tables come up twice when the rows are in no order, so the limit is longer.
fn shuffled(split: Split, edit rng: random.Rng) -> Split {
  rows = shapes.shuffled(split.rows, edit rng)
  Split { ..split, name: "{split.name}, shuffled", rows, limit: split.limit * 5 }
}

// Spare rows may be shorter than the ones that matter, or may far outnumber them.
fn splits_with_spare_rows(edit rng: random.Rng) -> List<Split> {
  var splits = List<Split>()
  for size in 2..=6 {
    for facts in [3, 6, 8] {
      table = shapes.every_way(shapes.draw_row(edit rng, facts))
      count = if facts < size { 900 } else { 50 + rng.below(100) }
      splits.push(add_spare_rows("a table of {facts}", table, count, size, edit rng))
    }

    chart = shapes.flowchart(edit rng)
    splits.push(add_spare_rows("a flowchart", chart, 100, size, edit rng))
  }

  splits
}

// A split that a few questions settle stays quick when this many spare rows are added to it.
fn add_spare_rows(name: Str, core: [Row], count: Size, size: Size, edit rng: random.Rng) -> Split {
  rows = core + List.filled_by(count, _ => shapes.draw_row(edit rng, size))
  Split { name: "{name} and {count} spare rows of {size}", rows: shapes.shuffled(rows, edit rng) }
}

// Each of these has rows that could draw the search away from the table that settles it.
fn splits_with_decoys(edit rng: random.Rng) -> List<Split> {
  [
    Split { name: "triples", rows: shapes.table_after_triples(), batches: 300 },
    Split { name: "tangle", rows: shapes.table_beside_a_tangle(edit rng), batches: 20 },
  ]
}

// The three kinds of trial, which differ in what the lookup knows.

// A batch has a case for each answer.
data Trial { name: Text, plan: Plan, answers: List<List<Fact>>, batches: Size = 1, goal: Goal }

// What a trial's batches have to do between them.
type Goal =
  | fixed(refiled: Size, limit: Duration)
  | like_one_round(answers: List<List<Fact>>, rounds: Size)  // These are timed first, to compare.

// The lookup returns nothing here, which leaves the most to search.
fn with_no_facts(split: Split) -> Trial {
  Trial {
    name: split.name,
    plan: plan_of(split.rows),
    answers: List.filled(split.cases, List<Fact>()),
    batches: split.batches,
    goal: :fixed(if split.is_settled { split.batches * split.cases } else { 0 }, split.limit),
  }
}

// However hard the split is, a batch takes little longer than one of each kind of transaction does.
fn with_repeated_facts(split: Split, edit rng: random.Rng) -> Trial {
  rounds = 150
  kinds = [0, 2, 5].map(size => shapes.draw_row(edit rng, size).map(fact_of))
  Trial {
    name: "{split.name}, {rounds} each of {kinds.size} kinds",
    plan: plan_of(split.rows),
    answers: List.filled_by(rounds * kinds.size, at => reworded(kinds[at % kinds.size], edit rng)),
    goal: :like_one_round(kinds, rounds),
  }
}

// Says the same of the split's facts, in another order, with repeats and with a fact of its own.
fn reworded(facts: [Fact], edit rng: random.Rng) -> List<Fact> {
  var answer = copy facts
  answer.append(facts.filter(_ => rng.below(2) == 0))
  answer.push(Fact { name: "note {rng.below(1_000_000)}", value: true })
  rng.shuffle(edit answer)
  answer
}

// These try a table of twelve facts and a flowchart of forty, on cases that know different facts.
fn with_varied_facts(edit rng: random.Rng) -> List<Trial> {
  cases = 1000
  rows = shapes.every_way(List.filled_by(12, at => at + 1))
  table = plan_of(rows, 4)
  whole = List.filled_by(cases, _ => rows[rng.below(rows.size)])

  // The first two facts decide the successor, and these answers leave out the first.
  partial = whole.map(row => row[1..].filter(_ => rng.below(4) == 0))
  chart = plan_of(shapes.flowchart(edit rng))
  five_each = List.filled_by(cases, _ => shapes.draw_row(edit rng, 5))

  [
    varied("4,096 rows, every fact known", table, whole, refiled: cases),
    varied("4,096 rows, a few facts known", table, partial, refiled: 0),
    varied("a flowchart, five facts known", chart, five_each, refiled: cases),
  ]
}

// Such cases share no search, but each still takes only a few milliseconds. The limit leaves room
// for a slow machine.
fn varied(name: Str, plan: Plan, known: [Row], refiled: Size) -> Trial {
  answers = known.map(row => row.map(fact_of))
  Trial { name, plan, answers, goal: :fixed(refiled, 20ms * answers.size) }
}

// Running a trial.

fn passes(trial: Trial) -> Bool {
  (expected, limit) = match trial.goal {
    :fixed(refiled, limit) => (refiled, limit)
    :like_one_round(answers, rounds) => {
      (refiled, took) = time_batches(trial.plan, answers, 1)
      (refiled * rounds, took * 3 + 1s)
    }
  }

  (refiled, took) = time_batches(trial.plan, trial.answers, trial.batches)
  has_passed = refiled == expected and took < limit
  verdict = if has_passed { "ok" } else { "FAILED" }
  Console.print(
    "{verdict}: {trial.name}: re-filed {refiled} (expected {expected}) in {took} (limit {limit})"
  )

  has_passed
}

// Returns how many cases were re-filed in all, and how long that took.
fn time_batches(plan: Plan, answers: [List<Fact>], batches: Size) -> (Int, Duration) {
  cases = List.filled_by(answers.size, at => Case {
    id: "case-{at}",
    transaction: "{at}",
    book: "old",
    code: "83",
    opened_on: 20_800,
    deadline: 20_830,
    status: :open,
  })

  var refiled = 0
  start = Clock.monotonic()
  for _ in 0..batches {
    report =
      refile.migrate(plan, cases, id => :found(answers[id.to_int() else panic("not an index")]))
    refiled += report.refiled.size
  }

  (refiled, Clock.monotonic() - start)
}

fn fact_of(number: Int) -> Fact { Fact { name: "f{number.abs()}", value: number > 0 } }

// The rows lead to each of the successors in turn.
fn plan_of(rows: [Row], successors: Size = 1) -> Plan {
  codes = List.filled_by(successors, at => Code { id: "10.{at + 1}", response_days: 45 })
  branches = List.filled_by(rows.size, at => Branch {
    conditions: rows[at].map(fact_of),
    successor: codes[at % successors].id,
  })

  Plan.new(
    Book { name: "old", codes: [Code { id: "83", response_days: 30 }] },
    Book { name: "new", codes },
    [Route { old_code: "83", target: :split(branches) }],
  )
}
