// A game together with all that the checks say about it. The screen and the saved file both take
// their figures from here.
part proofs/review

import ./checks { Check, Values, checks_for, value_at }
import ./evidence { all_hold, meets, solves, solves_without }
import ./game { Game, Number, Place }
import ./misprints {
  Suggestion, figures_in, find_contradictions, is_in_contradiction, is_lone_misprint, share_a_check,
  suggest,
}
import ./narrowing { Contradiction, Narrowing, Ranges, all_allow, narrow }
import ./scoring

// A figure and its origin. A dispute that's been settled is corrected, and has no one printed
// value.
pub type Figure =
  | printed(Number)
  | corrected(printed: Number?, value: Number)
  | disputed(low: Int, high: Int?)
  | deduced(Int)
  | blank(low: Int, high: Int?)

pub type Review {
  pub readonly game: Game,
  pub readonly checks: List<Check>,
  pub readonly contradictions: List<Contradiction>,
  pub readonly suggestions: List<Suggestion>,
  // The figures that may be misprints. Deductions treat them as blanks.
  pub readonly suspects: Set<Place>,
  // The values of all the other figures that could be read.
  trusted: Values,
  example: Values,
  // What the checks allow in each blank and each dispute.
  pub readonly ranges: Ranges,
}
  claim every place: Place {
    @trusted.get(place) == if @suspects.has(place) { none } else { @game.value(place) }
  }
  claim solves(@example, @checks, @trusted)
  claim every values: Values {
    if solves(values, @checks, @trusted) {
      every blank, range in @ranges { range.allows(value_at(values, blank)) }
    }
  }

  claim every blank, range in @ranges { range.is_explained(blank, @checks, @trusted) }

  // The checks are the ones that README.md lists.
  claim every values: Values { all_hold(@checks, values) == scoring.adds_up(@game, values) }

  // Every figure that has a suggestion is set aside.
  claim every suggestion in @suggestions { @suspects.has(suggestion.place) }

  // A suggestion meets its checks with the fills and ranges that are shown beside it.
  claim every suggestion in @suggestions { suggestion.keeps_to(@ranges, @checks) }

pub fn Review.of(take game: Game) -> Review {
  spec figures = (old game).known_values()
  claim identical(result.game, old game) and result.checks == checks_for(old game)
  claim every suggestion in result.suggestions { suggestion.is_sound(result.checks, figures) }

  claim every suggestion in result.suggestions {
    suggestion.breaks_nothing(result.checks, result.contradictions)
  }

  // If one misprint is all that's wrong and it shows, it's among the suggestions. Nothing is
  // deduced from it, so by the claims of `figure`, no range leaves out what really happened.
  claim finds_any_lone_misprint(result.suggestions, result.checks, figures, result.contradictions)
  claim trusts_no_lone_misprint(result.trusted, result.checks, figures, result.contradictions)

  // A contradiction is shown just when the game doesn't add up, and each that's shown is real.
  claim result.contradictions.is_empty()
    == any values: Values { solves(values, result.checks, figures) }
  claim every found in result.contradictions {
    found.is_real(figures) and found.is_among(result.checks)
  }

  // No check is shown as broken, or left out of a suggestion's working, without cause.
  claim every found in result.contradictions { found.needs_every_check(figures) }

  // So in a game that adds up, nothing is suggested and every figure is used.
  claim if result.contradictions.is_empty() { result.suggestions.is_empty() }
  claim result.contradictions.is_empty() == result.suspects.is_empty()

  // In any other, the figures that are blamed are set aside. If the rest add up, no more are.
  claim every place in result.suspects { figures.has(place) }
  spec blamed_by_result = blamed(figures, result.contradictions, result.suggestions)
  claim every place in blamed_by_result { result.suspects.has(place) }

  claim every values: Values {
    if solves_without(values, result.checks, figures, blamed_by_result) {
      result.suspects == blamed_by_result
    }
  }

  checks = checks_for(game)
  known = game.known_values()
  contradictions = find_contradictions(checks, known)
  blanks = game.places().filter(place => not known.has(place))
  var candidates = figures_in(contradictions, known)
  proof lone_misprint_is_a_candidate(candidates, checks, known, contradictions)

  // A suggestion has to keep to the blanks' ranges, but those depend on which figures are blamed,
  // and so on the suggestions. So each round drafts them with no ranges, narrows the blanks without
  // the figures that the drafts blame, and suggests again. Each but the last rules out a candidate.
  loop {
    invariant every place in candidates { contradictions.any(each => each.involves(place)) }
    invariant has_any_lone_misprint(candidates, checks, known, contradictions)

    drafts = suggest(candidates, Ranges(), checks, known, contradictions, game.entries)
    blamed_by_drafts = blamed(known, contradictions, drafts)
    var suspects = copy blamed_by_drafts
    (trusted, narrowed) = narrow_without(edit suspects, checks, known, blanks)

    drafted = candidates.filter(place => drafts.any(each => each.place == place))
    suggestions = suggest(drafted, narrowed.ranges, checks, known, contradictions, game.entries)

    // A lone misprint is a suspect, so all that's trusted is true, and the ranges allow its mend.
    prove finds_any_lone_misprint(drafts, checks, known, contradictions)
    prove trusts_no_lone_misprint(trusted, checks, known, contradictions)
    prove has_any_lone_misprint(drafted, checks, known, contradictions)
    prove finds_any_lone_misprint(suggestions, checks, known, contradictions)

    blamed_by_suggestions = blamed(known, contradictions, suggestions)
    if blamed_by_suggestions == blamed_by_drafts {
      proof solutions_carry_over(blamed_by_suggestions, blamed_by_drafts, checks, known)
      prove if suspects.is_empty() { solves(narrowed.example, checks, known) }
      return Review {
        game,
        checks,
        contradictions,
        suggestions,
        suspects,
        trusted,
        example: narrowed.example,
        ranges: narrowed.ranges,
      }
    }

    // A candidate is ruled out if it had a draft, and the ranges left it no suggestion.
    candidates.retain(place => {
      not drafted.has(place) or suggestions.any(each => each.place == place)
    })
  }
}

// Narrows the blanks by the figures that aren't suspects, and returns those too.
fn narrow_without(
  edit suspects: Set<Place>,
  checks: [Check],
  known: Values,
  blanks: [Place],
) -> (Values, Narrowing) {
  claim every place: Place {
    result.0.get(place) == if suspects.has(place) { none } else { known.get(place) }
  }

  claim every values: Values {
    solves(values, checks, result.0) == solves_without(values, checks, known, suspects)
  }

  claim solves(result.1.example, checks, result.0)
  claim every values: Values {
    if solves(values, checks, result.0) {
      every blank, range in result.1.ranges { range.allows(value_at(values, blank)) }
    }
  }

  claim every blank, range in result.1.ranges { range.is_explained(blank, checks, result.0) }
  claim every place in old suspects { suspects.has(place) }
  claim every place in suspects { known.has(place) or (old suspects).has(place) }
  claim every values: Values {
    if solves_without(values, checks, known, old suspects) { identical(suspects, old suspects) }
  }

  loop {
    var trusted = copy known
    trusted.retain((place, _) => not suspects.has(place))
    prove every values: Values {
      solves_without(values, checks, known, suspects) == solves(values, checks, trusted)
    }

    // Mends that work one at a time may not work together, and then more has to be set aside. This
    // ends, since a form that's all blank has no contradiction.
    narrowed = narrow(checks, trusted, blanks) catch contradiction {
      figures = contradiction.trimmed(trusted).figures(trusted)
      if figures.is_empty() { panic("blanks alone never contradict") }
      suspects.extend(figures)
      continue
    }

    return (trusted, narrowed)
  }
}

// Returns each figure that has a suggestion, or is in a contradiction that has none.
fn blamed(known: Values, contradictions: [Contradiction], suggestions: [Suggestion]) -> Set<Place> {
  claim if contradictions.is_empty() and suggestions.is_empty() { result.is_empty() }
  claim every place: Place {
    result.has(place)
      == ((any suggestion in suggestions { suggestion.place == place })
        or (known.has(place) and any contradiction in contradictions {
          contradiction.involves(place)
            and not suggestions.any(suggestion => suggestion.mends.has(contradiction))
        }))
  }

  var places = Set.of(suggestions.map(suggestion => suggestion.place))
  for contradiction in contradictions {
    if not suggestions.any(suggestion => suggestion.mends.has(contradiction)) {
      places.extend(contradiction.figures(known))
    }
  }

  places
}

pub fn Review.figure(self, place: Place) -> Figure {
  // What was read from a paper is never shown as deduced, nor the other way round.
  claim match result {
    :printed(printed) =>
      @game.readings(place).agreed() == printed and @game.correction(place) is none
    :corrected(printed, value) =>
      @game.readings(place).agreed() == printed and @game.correction(place) == value
    :disputed(_, _) => @game.is_disputed(place)
    :deduced(_) | :blank(_, _) => not @game.entries.has(place)
  }

  // A blank is filled with a number that's possible, and only if no other is, given the figures
  // that are shown.
  claim if result is :deduced(value) {
    solves(@example, @checks, @trusted) and value_at(@example, place) == value
  }

  claim every values: Values {
    if solves(values, @checks, @trusted) {
      value = value_at(values, place)
      match result {
        :deduced(only) => value == only
        :blank(low, high) | :disputed(low, high) => low <= value <= (high else value)
        :printed(shown) | :corrected(_, shown) => value == shown or @suspects.has(place)
      }
    }
  }

  // The ranges that an offer keeps to are the ones that are shown.
  claim match result {
    :deduced(only) => @ranges.get(place) is some(range) and range.low == only and range.high == only
    :blank(low, high) | :disputed(low, high) =>
      @ranges.get(place) is some(range) and range.low == low and range.high == high
    :printed(_) | :corrected(_, _) => true
  }

  // A suggestion that shares a check with a blank meets it with a number that's shown there.
  claim every suggestion in @suggestions {
    if share_a_check(suggestion.place, place, @checks) {
      value = value_at(suggestion.example, place)
      match result {
        :deduced(only) => value == only
        :blank(low, high) | :disputed(low, high) => low <= value <= (high else value)
        :printed(_) | :corrected(_, _) => true
      }
    }
  }

  if @game.entries.get(place) is some(entry) {
    printed = entry.readings.agreed()
    if entry.correction is some(value) { return :corrected(printed, value) }
    if printed is some(value) { return :printed(value) }
    return :disputed(@ranges[place].low, @ranges[place].high)
  }

  range = @ranges[place]
  if range.only_value() is some(value) { :deduced(value) } else { :blank(range.low, range.high) }
}

// Returns the checks that narrow or fill a blank.
pub fn Review.reasons(self, blank: Place) -> List<Check> {
  // They're all that it takes. So a figure that's in none of them, or is suspect, plays no part.
  claim every values: Values {
    if value_at(values, blank) >= 0 and result.all(check => meets(values, check, @trusted)) {
      @ranges.get(blank) is some(range) and range.allows(value_at(values, blank))
    }
  }

  @ranges[blank].reasons.map(at => @checks[at])
}

// Returns whether a blank's reasons use a figure that isn't as it was printed.
pub fn Review.relies_on_correction(self, blank: Place) -> Bool {
  claim result == any check in @reasons(blank) {
    any place in check.left + check.right {
      not @suspects.has(place)
        and @game.entries.get(place) is some(entry)
        and entry.correction is not none
    }
  }

  @reasons(blank).any(check => {
    check.places().any(place => @trusted.has(place) and @figure(place) is :corrected(_, _))
  })
}

pub fn Review.is_broken(self, check: Check) -> Bool {
  @contradictions.any(contradiction => contradiction.checks.has(check))
}
