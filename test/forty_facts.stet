// Times splits that ask about forty facts, in shapes that would each stall a simpler search. Most
// have one successor for every branch, so only a gap can unsettle them.
import random
import refile { Book, Branch, Case, Code, Fact, Plan, Route }

// A branch's conditions, where 3 says that f3 is true, and -3 that it's false.
type Row = List<Int>

// Has a row for each combination of these facts.
fn every_way(numbers: [Int]) -> List<Row> {
  List.filled_by(1 << numbers.size, bits => List.filled_by(numbers.size, at => {
    if ((bits >> at) & 1) == 1 { numbers[at] } else { -numbers[at] }
  }))
}

// Has the rows in which an even number of these facts are true, or else an odd number.
fn parity(numbers: [Int], is_even: Bool) -> List<Row> {
  every_way(numbers).filter(row => (row.count(n => n > 0) % 2 == 0) == is_even)
}

fn first_that_is_true() -> List<Row> {
  List.filled_by(41, last => List.filled_by(min(last + 1, 40), at => {
    if at == last { at + 1 } else { -(at + 1) }
  }))
}

// The short rows leave gaps, and it's the table after them that covers everything.
fn table_after_distractions() -> List<Row> {
  pairs = List.filled_by(18, at => parity([2 * at + 1, 2 * at + 2], true)).flat_map(rows => rows)
  long = List.filled_by(30, row => List.filled_by(8, at => (row + 5 * at) % 36 + 1))
  pairs + long + every_way([37, 38, 39, 40])
}

// The same, but each fact is tied to two others, so they're asked about ahead of the table's.
fn table_after_triples() -> List<Row> {
  ties = List.filled_by(36, at => parity([at + 1, at - at % 3 + (at + 1) % 3 + 1], false))
  ties.flat_map(rows => rows) + table_after_distractions().filter(row => row.size > 2)
}

// Draws this many of the forty facts, each of them true or false.
fn draw_row(edit rng: random.Rng, size: Size) -> Row {
  var numbers = List.filled_by(40, at => at + 1)
  rng.shuffle(edit numbers)
  numbers.first_items(size).map(n => if rng.below(2) == 0 { n } else { -n })
}

// A flowchart, whose next question depends on the answers so far.
fn flowchart(edit rng: random.Rng) -> List<Row> {
  var rows: List<Row> = [[]]
  while rows.size < 500 {
    at = rng.below(rows.size)
    number = 1 + rng.below(40)
    if rows[at].any(n => n.abs() == number) { continue }
    rows.push(rows[at] + [number])
    rows[at].push(-number)
  }

  rows
}

// The facts are the edges of a grid that wraps around, and each corner has rows for its four. Every
// edge has two corners, so it can't be that just one corner has an odd number of true edges.
fn grid() -> List<Row> {
  List
    .filled_by(20, at => {
      left = at - at % 5 + (at + 4) % 5
      parity([at + 1, left + 1, at + 21, (at + 15) % 20 + 21], at == 0)
    })
    .flat_map(rows => rows)
}

// The table covers everything, so the shorter rows only repeat what it says.
fn table_with_spare_rows(edit rng: random.Rng) -> List<Row> {
  every_way([1, 2, 3, 4, 5, 6, 7, 8]) + List.filled_by(100, _ => draw_row(edit rng, 4))
}

// Three questions settle this, though the other facts come up far more.
fn table_beside_a_tangle(edit rng: random.Rng) -> List<Row> {
  tangle = List.filled_by(1300, _ => draw_row(edit rng, 5))
  tangle.filter(row => row.all(n => n.abs() > 3)) + every_way([1, 2, 3])
}

fn shuffled(take rows: List<Row>, edit rng: random.Rng) -> List<Row> {
  var mixed = rows
  for edit row in mixed { rng.shuffle(edit row) }
  rng.shuffle(edit mixed)
  mixed
}

fn fact_of(number: Int) -> Fact { Fact { name: "f{number.abs()}", value: number > 0 } }

// The rows lead to each of the successors in turn.
fn plan_of(rows: [Row], successors: Size = 1) -> Plan {
  codes = List.filled_by(successors, at => Code { id: "10.{at + 1}", response_days: 45 })
  branches = List.filled_by(rows.size, at => Branch {
    conditions: rows[at].map(fact_of),
    successor: codes[at % successors].id,
  })

  Plan.new(
    Book { name: "old", codes: [Code { id: "83", response_days: 30 }] },
    Book { name: "new", codes },
    [Route { old_code: "83", target: :split(branches) }],
  )
}

// Migrates a case for each answer, and returns how many were re-filed and how long that took.
fn time_batch(plan: Plan, answers: [List<Fact>]) -> (Size, Duration) {
  cases = List.filled_by(answers.size, at => Case {
    id: "case-{at}",
    transaction: "{at}",
    book: "old",
    code: "83",
    opened_on: 20_800,
    deadline: 20_830,
    status: :open,
  })

  start = Clock.monotonic()
  report =
    refile.migrate(plan, cases, id => :found(answers[id.to_int() else panic("not an index")]))
  (report.refiled.size, Clock.monotonic() - start)
}

// A batch of these cases needs just one search, so a quick one is timed over many batches.
data Trial {
  name: Text,
  rows: List<Row>,
  is_settled: Bool,
  batches: Size = 1,
  cases: Size = 1,
  limit: Duration = 1s,
}

// The lookup returns nothing here, which leaves the most to search.
fn passes(trial: Trial) -> Bool {
  plan = plan_of(trial.rows)
  var refiled = 0, took = 0s
  for _ in 0..trial.batches {
    (count, time) = time_batch(plan, List.filled(trial.cases, List<Fact>()))
    refiled += count
    took += time
  }

  total = trial.batches * trial.cases
  Console.print("{trial.name}: re-filed {refiled} of {total} in {took}")
  took < trial.limit and refiled == if trial.is_settled { total } else { 0 }
}

// Says the same of the split's facts, in another order, with repeats and with a fact of its own.
fn reworded(facts: [Fact], edit rng: random.Rng) -> List<Fact> {
  var answer = copy facts
  answer.append(facts.filter(_ => rng.below(2) == 0))
  answer.push(Fact { name: "note {rng.below(1_000_000)}", value: true })
  rng.shuffle(edit answer)
  answer
}

// However hard the split is, a batch takes little longer than one of each kind of transaction does.
fn repeats_are_quick(trial: Trial, edit rng: random.Rng) -> Bool {
  rounds = 150
  plan = plan_of(trial.rows)
  kinds = [0, 2, 5].map(size => draw_row(edit rng, size).map(fact_of))
  answers = List.filled_by(rounds * kinds.size, at => reworded(kinds[at % kinds.size], edit rng))

  (refiled_once, took_once) = time_batch(plan, kinds)
  (refiled, took) = time_batch(plan, answers)
  Console.print("{trial.name}: {kinds.size} kinds in {took_once}, and {rounds} of each in {took}")
  took < took_once * 3 + 1s and refiled == rounds * refiled_once
}

// A split that a few questions settle stays quick when this many spare rows are added to it.
fn with_spare_rows(name: Str, core: [Row], count: Size, size: Size, edit rng: random.Rng) -> Trial {
  rows = shuffled(core + List.filled_by(count, _ => draw_row(edit rng, size)), edit rng)
  Trial { name: "{name} and {count} spare rows of {size}", rows, is_settled: true }
}

// Spare rows may be shorter than the ones that matter, or may far outnumber them.
fn draw_spare_row_trials(edit rng: random.Rng) -> List<Trial> {
  var trials = List<Trial>()
  for size in 2..=6 {
    for facts in [3, 6, 8] {
      table = every_way(draw_row(edit rng, facts))
      count = if facts < size { 900 } else { 50 + rng.below(100) }
      trials.push(with_spare_rows("a table of {facts}", table, count, size, edit rng))
    }

    chart = flowchart(edit rng)
    trials.push(with_spare_rows("a flowchart", chart, 100, size, edit rng))
  }

  trials
}

// Cases that know different facts share no search, but each still takes only a few milliseconds.
// The limit leaves room for a slow machine.
fn varied_batch_passes(name: Str, plan: Plan, answers: [Row], settled: Size) -> Bool {
  (refiled, took) = time_batch(plan, answers.map(row => row.map(fact_of)))
  Console.print("{name}: re-filed {refiled} of {answers.size} varied cases in {took}")
  took < 20ms * answers.size and refiled == settled
}

fn varied_batch_failures(cases: Size, edit rng: random.Rng) -> Int {
  rows = every_way(List.filled_by(12, at => at + 1))
  table = plan_of(rows, 4)
  whole = List.filled_by(cases, _ => rows[rng.below(rows.size)])

  // The first two facts decide the successor, and these answers leave out the first.
  partial = whole.map(row => row[1..].filter(_ => rng.below(4) == 0))
  chart = plan_of(flowchart(edit rng))
  five_each = List.filled_by(cases, _ => draw_row(edit rng, 5))

  [
    varied_batch_passes("4,096 rows, every fact known", table, whole, settled: cases),
    varied_batch_passes("4,096 rows, a few facts known", table, partial, settled: 0),
    varied_batch_passes("a flowchart, five facts known", chart, five_each, settled: cases),
  ].count(has_passed => not has_passed)
}

fn main() -> u8 {
  var rng = random.new(1)
  chain = first_that_is_true()
  trials = [
    Trial { name: "first that's true", rows: chain, is_settled: true, batches: 100 },
    Trial { name: "the same with a gap", rows: chain[..40], is_settled: false, batches: 100 },
    Trial {
      name: "distractions",
      rows: table_after_distractions(),
      is_settled: true,
      batches: 200,
    },
    Trial { name: "flowchart", rows: flowchart(edit rng), is_settled: true, batches: 20 },
    Trial { name: "grid", rows: grid(), is_settled: true, cases: 30, limit: 5s },
    Trial {
      name: "spare rows",
      rows: table_with_spare_rows(edit rng),
      is_settled: true,
      batches: 5,
    },
  ]

  var failures = 0
  for trial in trials {
    if not passes(trial) { failures += 1 }

    // Fewer tables come up twice when the rows are in no order.
    rows = shuffled(trial.rows, edit rng)
    mixed = Trial { ..trial, name: "{trial.name}, shuffled", rows, limit: trial.limit * 5 }
    if not passes(mixed) { failures += 1 }
  }

  failures += trials.count(trial => not repeats_are_quick(trial, edit rng))
  failures += draw_spare_row_trials(edit rng).count(trial => not passes(trial))

  // Each of these has rows that could draw the search away from the table that settles it.
  decoys = [
    Trial { name: "triples", rows: table_after_triples(), is_settled: true, batches: 300 },
    Trial { name: "tangle", rows: table_beside_a_tangle(edit rng), is_settled: true, batches: 20 },
  ]

  failures += decoys.count(trial => not passes(trial))
  failures += varied_batch_failures(1000, edit rng)
  if failures == 0 { 0 } else { 1 }
}
