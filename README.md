# dispatcher

Matches jobs to workers with different capabilities. SPEC.md describes it.
