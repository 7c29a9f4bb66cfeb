// This file is only here for the proofs, and the package's users can't import it.
//
// A function that takes a closure is proved for the closures that it's given. This one asks a port
// that promises nothing, so it stands for a lookup that may answer anything, and differently each
// time.
import ./refile { Answer, Case, Plan, Report }

pub port AnyRecords {
  facts_of(transaction: Str) readonly -> Answer
}

pub fn migrate_with_any_lookup(plan: Plan, cases: [Case]) -> Report {
  refile.migrate(plan, cases, transaction => AnyRecords.facts_of(transaction))
}
