# refile

A Stet package that re-files open chargebacks from a retired reason-code book into its successor.
