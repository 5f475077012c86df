// Finds the contradictions among the figures, and the single figures that would mend them.
import ./checks { Check, Values, value_at }
import ./evidence { all_hold, holds, solves }
import ./game { Entry, Number, Place }
import ./narrowing { Contradiction, Range, Ranges, all_allow, narrow }
import ./readings { Readings }

pub data Suggestion {
  place: Place,
  value: Number,
  // All the values that would do. `value` is the nearest of them to the figure as it stands.
  range: Range,
  mends: List<Contradiction>,
  // The game with this one figure changed, and with numbers in the blanks.
  example: Values,
}

// The suggestion changes one known figure, and then every check that involves it can be met.
pub spec fn Suggestion.is_sound(self, checks: [Check], known: Values) -> Bool {
  (known.get(@place) is some(before) and before != @value)
    and @example.get(@place) == Int(@value)
    and (every _, value in @example { value >= 0 })
    and (every place, value in known { place == @place or @example.get(place) == value })
    and (every check in checks {
      if check.left.has(@place) or check.right.has(@place) { holds(check, @example) }
    })
}

pub spec fn share_a_check(one: Place, other: Place, checks: [Check]) -> Bool {
  any check in checks { check.involves(one) and check.involves(other) }
}

// The suggestion meets its figure's checks without taking any of their blanks out of its range.
pub spec fn Suggestion.keeps_to(self, ranges: Ranges, checks: [Check]) -> Bool {
  every blank, range in ranges {
    if share_a_check(@place, blank, checks) { range.allows(value_at(@example, blank)) }
  }
}

// The suggestion's figure is in one of the contradictions, and it mends just those that it's in.
pub spec fn Suggestion.mends_some_of(self, contradictions: [Contradiction]) -> Bool {
  not @mends.is_empty() and @mends == contradictions.filter(each => each.involves(@place))
}

// It meets every other check too, apart from those in a contradiction that it has no part in.
pub spec fn Suggestion.breaks_nothing(
  self,
  checks: [Check],
  contradictions: [Contradiction],
) -> Bool {
  every check in checks {
    holds(check, @example)
      or any other in contradictions { other.checks.has(check) and not other.involves(@place) }
  }
}

// `truth` meets every check, and agrees with every known figure except perhaps `misprint`.
pub spec fn is_lone_misprint(
  misprint: Place,
  truth: Values,
  checks: [Check],
  known: Values,
) -> Bool {
  known.has(misprint)
    and value_at(truth, misprint) <= 999
    and (every _, value in truth { value >= 0 })
    and (every place, value in known { place == misprint or truth.get(place) == value })
    and all_hold(checks, truth)
}

// The suggestion is for that figure, its range has the true value, and it goes no further than
// that.
pub spec fn Suggestion.finds(self, misprint: Place, truth: Values, known: Values) -> Bool {
  before = value_at(known, misprint)
  right = value_at(truth, misprint)
  @place == misprint
    and @range.allows(right)
    and (before < @value <= right or right <= @value < before)
}

// A contradiction that left the misprint out would be met by the truth.
pub proof fn is_in_contradiction(
  misprint: Place,
  truth: Values,
  checks: [Check],
  known: Values,
  found: Contradiction,
) {
  require is_lone_misprint(misprint, truth, checks, known)
  require found.is_real(known) and found.is_among(checks)
  claim found.involves(misprint)
}

// Returns contradictions that have no check in common, until the remaining checks can be met.
pub fn find_contradictions(checks: [Check], known: Values) -> List<Contradiction> {
  claim every found in result { found.is_real(known) and found.is_among(checks) }
  claim every found in result { found.needs_every_check(known) }
  claim result.is_empty() == any values: Values { solves(values, checks, known) }

  var remaining = copy checks, found = List<Contradiction>()
  loop {
    invariant if found.is_empty() { identical(remaining, checks) }

    _ = narrow(remaining, known, []) catch first {
      contradiction = first.trimmed(known)
      remaining.retain(check => not contradiction.checks.has(check))
      found.push(contradiction)
      continue
    }

    return found
  }
}

// Lists the known figures that take part in these contradictions, in the order of their checks.
pub fn figures_in(contradictions: [Contradiction], known: Values) -> List<Place> {
  claim every place: Place {
    result.has(place) == (known.has(place) and any each in contradictions { each.involves(place) })
  }

  Set.of(contradictions.flat_map(contradiction => contradiction.figures(known))).keys()
}

// Suggests corrections of these figures, which keep the blanks in their checks to these ranges. The
// likeliest misprints come first, and those that tie stay in the order that they were given.
pub fn suggest(
  places: [Place],
  ranges: Ranges,
  checks: [Check],
  known: Values,
  contradictions: [Contradiction],
  entries: Map<Place, Entry>,
) -> List<Suggestion> {
  proved require every place in places { contradictions.any(each => each.involves(place)) }
  proved require every _, figure in known { 0 <= figure <= 999 }
  proved require every found in contradictions { found.is_real(known) and found.is_among(checks) }
  claim every suggestion in result { suggestion.is_sound(checks, known) }
  claim every suggestion in result { suggestion.keeps_to(ranges, checks) }
  claim every suggestion in result { suggestion.breaks_nothing(checks, contradictions) }
  claim every suggestion in result { suggestion.mends_some_of(contradictions) }
  claim if contradictions.is_empty() { result.is_empty() }

  claim every misprint: Place {
    every truth: Values {
      if places.has(misprint)
          and is_lone_misprint(misprint, truth, checks, known)
          and all_allow(ranges, truth) {
        any suggestion in result { suggestion.finds(misprint, truth, known) }
      }
    }
  }

  prove every misprint: Place {
    every truth: Values {
      if is_lone_misprint(misprint, truth, checks, known) {
        every found in contradictions { found.involves(misprint) }
      }
    }
  } by {
    // A lone misprint is in every contradiction, so no other figure can explain more than it does.
    prove every found in contradictions { found.involves(misprint) } by {
      // The truth would meet any that left it out.
      is_in_contradiction(misprint, truth, checks, known, found)
    }
  }

  var candidates = List<Suggestion>()
  for done, place in places {
    invariant every suggestion in candidates { suggestion.is_sound(checks, known) }
    invariant every suggestion in candidates { suggestion.keeps_to(ranges, checks) }
    invariant every suggestion in candidates { suggestion.breaks_nothing(checks, contradictions) }
    invariant every suggestion in candidates { suggestion.mends_some_of(contradictions) }
    invariant every misprint in places[..done] {
      every truth: Values {
        if is_lone_misprint(misprint, truth, checks, known) and all_allow(ranges, truth) {
          any suggestion in candidates { suggestion.finds(misprint, truth, known) }
        }
      }
    }

    if correction_of(place, ranges, checks, known, contradictions) is some(suggestion) {
      candidates.push(suggestion)
    }
  }

  // One misprint is likelier than two, so a figure that explains more replaces those that explain
  // only a part of it.
  likely = candidates.filter(suggestion => {
    not candidates.any(other => explains_more(other, suggestion))
  })

  prove every suggestion in candidates {
    if every found in contradictions { found.involves(suggestion.place) } { likely.has(suggestion) }
  } by {
    prove suggestion.mends.size == contradictions.size
  }

  likely.sorted_by(suggestion => {
    unlikeliness(suggestion, known[suggestion.place], entries[suggestion.place].readings)
  })
}

fn correction_of(
  place: Place,
  ranges: Ranges,
  checks: [Check],
  known: Values,
  contradictions: [Contradiction],
) -> Suggestion? {
  proved require every _, figure in known { 0 <= figure <= 999 }
  claim if result is some(suggestion) { suggestion.is_sound(checks, known) }
  claim if result is some(suggestion) { suggestion.keeps_to(ranges, checks) }
  claim if result is some(suggestion) {
    suggestion.place == place
      and suggestion.mends == contradictions.filter(each => each.involves(place))
  }

  claim if result is some(suggestion) { suggestion.breaks_nothing(checks, contradictions) }
  claim every truth: Values {
    if is_lone_misprint(place, truth, checks, known) and all_allow(ranges, truth) {
      result is some(suggestion) and suggestion.finds(place, truth, known)
    }
  }

  relevant = checks_to_meet(place, ranges, checks, contradictions)
  var changed = copy known
  before = changed.swap_remove(place) else panic("only a known figure is corrected")
  freed = narrow(relevant, changed, [place]) catch _ { return none }
  range = freed.ranges[place]
  nearest = if before < range.low { range.low } else { min(range.high else before, before) }
  if nearest == before { panic("the figure as it stands is in a contradiction") }

  // A value that's too large to print is no misprint's mend.
  value = try Number.of(nearest)
  changed[place] = value
  mended = narrow(relevant, changed, []) catch _ { panic("a range's limits are exact") }
  Suggestion {
    place,
    value,
    range,
    mends: contradictions.filter(contradiction => contradiction.involves(place)),
    example: mended.example,
  }
}

// The values meet this figure's checks, without taking any of their blanks out of its range. They
// meet every other check too, apart from those in a contradiction that it has no part in.
pub spec fn works_for(
  place: Place,
  values: Values,
  ranges: Ranges,
  checks: [Check],
  contradictions: [Contradiction],
) -> Bool {
  (every blank, range in ranges {
    if share_a_check(place, blank, checks) { range.allows(value_at(values, blank)) }
  })
    and every check in checks {
      holds(check, values) or is_excused(check, place, contradictions)
    }
}

spec fn is_excused(check: Check, place: Place, contradictions: [Contradiction]) -> Bool {
  not check.involves(place)
    and any other in contradictions { other.checks.has(check) and not other.involves(place) }
}

// Lists what a new value for this figure has to meet. A misprint somewhere else mustn't stand in
// its way, so the checks that it breaks are left out. What they've shown about the blanks still
// stands.
pub fn checks_to_meet(
  place: Place,
  ranges: Ranges,
  checks: [Check],
  contradictions: [Contradiction],
) -> List<Check> {
  claim every values: Values {
    all_hold(result, values) == works_for(place, values, ranges, checks, contradictions)
  }

  elsewhere = contradictions
    .filter(contradiction => not contradiction.involves(place))
    .flat_map(contradiction => contradiction.checks)
  prove every check in elsewhere {
    any other in contradictions { other.checks.has(check) and not other.involves(place) }
  }

  kept = checks.filter(check => check.involves(place) or not elsewhere.has(check))
  prove every check in checks { kept.has(check) != is_excused(check, place, contradictions) }
  kept + limits_near(place, ranges, checks)
}

// Turns the range of each blank that shares a check with this figure into checks.
fn limits_near(place: Place, ranges: Ranges, checks: [Check]) -> List<Check> {
  claim every values: Values {
    all_hold(result, values) == every blank, range in ranges {
      if share_a_check(place, blank, checks) { range.allows(value_at(values, blank)) }
    }
  }

  own = checks.filter(check => check.involves(place))
  var limits = List<Check>()
  for blank, range in ranges {
    if own.any(check => check.involves(blank)) { limits.append(range.as_checks(blank)) }
  }

  limits
}

fn explains_more(one: Suggestion, other: Suggestion) -> Bool {
  one.mends.size > other.mends.size and other.mends.all(mended => one.mends.has(mended))
}

fn unlikeliness(
  suggestion: Suggestion,
  before: Int,
  readings: Readings,
) -> (Int, Int, Bool, Int, Int) {
  (
    -suggestion.mends.size,
    readings.values().size,
    suggestion.range.only_value() is none,
    Int(suggestion.likeness(readings)),
    (suggestion.value - before).abs(),
  )
}

// How a suggested value compares with what any paper printed, the likeliest first.
pub type Likeness = as_printed | alike | unlike

pub fn Suggestion.likeness(self, readings: Readings) -> Likeness {
  printed = readings.values()
  if printed.has(@value) { return :as_printed }
  digits = @place.format(@value)
  if printed.any(reading => look_alike(digits, @place.format(reading))) { :alike } else { :unlike }
}

// The digits that blur into each other in worn type.
const lookalikes: List<Text> = ["06", "08", "09", "14", "17", "35", "38", "56", "68", "89"]

// Returns whether the two numbers differ in just one digit, and by one that's easily mistaken.
fn look_alike(one: Str, other: Str) -> Bool {
  if one.size != other.size { return false }
  differences = List.filled_by(one.size, at => (one[at], other[at])).filter(((a, b)) => a != b)
  [(a, b)] = differences else return false
  lookalikes.any(pair => pair.has(a) and pair.has(b))
}
