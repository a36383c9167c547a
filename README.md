# reorder

Turns one list order into another with the fewest single-item steps. SPEC.md describes it.
