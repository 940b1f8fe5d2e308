# digits

A rounding error analyzer for decimal formulas. SPEC.md says what it's for.
