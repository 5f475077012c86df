// The terms and lemmas that show that a review blames the right figures.
part of review

// This one figure is all that's wrong, and it breaks a check.
spec fn shows_lone_misprint(
  misprint: Place,
  truth: Values,
  checks: [Check],
  known: Values,
  contradictions: [Contradiction],
) -> Bool {
  not contradictions.is_empty() and is_lone_misprint(misprint, truth, checks, known)
}

spec fn has_any_lone_misprint(
  places: [Place],
  checks: [Check],
  known: Values,
  contradictions: [Contradiction],
) -> Bool {
  every misprint: Place {
    every truth: Values {
      if shows_lone_misprint(misprint, truth, checks, known, contradictions) {
        places.has(misprint)
      }
    }
  }
}

spec fn finds_any_lone_misprint(
  suggestions: [Suggestion],
  checks: [Check],
  known: Values,
  contradictions: [Contradiction],
) -> Bool {
  every misprint: Place {
    every truth: Values {
      if shows_lone_misprint(misprint, truth, checks, known, contradictions) {
        any suggestion in suggestions { suggestion.finds(misprint, truth, known) }
      }
    }
  }
}

// What really happened agrees with every figure that's trusted.
spec fn trusts_no_lone_misprint(
  trusted: Values,
  checks: [Check],
  known: Values,
  contradictions: [Contradiction],
) -> Bool {
  every misprint: Place {
    every truth: Values {
      if shows_lone_misprint(misprint, truth, checks, known, contradictions) {
        solves(truth, checks, trusted)
      }
    }
  }
}

proof fn lone_misprint_is_a_candidate(
  candidates: [Place],
  checks: [Check],
  known: Values,
  contradictions: [Contradiction],
) {
  require candidates == figures_in(contradictions, known)
  require every found in contradictions { found.is_real(known) and found.is_among(checks) }
  claim has_any_lone_misprint(candidates, checks, known, contradictions)

  prove every misprint: Place {
    every truth: Values {
      if shows_lone_misprint(misprint, truth, checks, known, contradictions) {
        candidates.has(misprint)
      }
    }
  } by {
    is_in_contradiction(misprint, truth, checks, known, contradictions[0])
  }
}

// Values that solve the checks with the same figures free, or with none, solve them with these
// free.
proof fn solutions_carry_over(equal: Set<Place>, free: Set<Place>, checks: [Check], known: Values) {
  require equal == free
  claim every values: Values {
    if solves_without(values, checks, known, equal) { solves_without(values, checks, known, free) }
  }

  claim every values: Values {
    if solves(values, checks, known) { solves_without(values, checks, known, free) }
  }
}
