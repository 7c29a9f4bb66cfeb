// Re-files open chargebacks from a retired reason-code book into its successor.

pub module

must be proved
