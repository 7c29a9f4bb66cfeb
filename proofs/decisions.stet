part of decisions

// Gives the prover the successor and the day that has_a_window_end asks for.
proof fn window_has_an_end(plan: Plan, case: Case, facts: [Fact], successor: Str, end: Day) {
  require rules.whole_window_ends_on(plan, successor, case, end)
  claim if rules.leads_to(plan, case.code, facts, successor) {
    rules.has_a_window_end(plan, case, facts)
  }
}
