// Finds the contradictions among the figures, and the single figures that would mend them.
import ./checks { Check, Values }
import ./evidence { holds, solves }
import ./game { Number, Place }
import ./narrowing { Contradiction, Range, narrow }

pub data Suggestion {
  place: Place,
  value: Number,
  // All the values that would do. `value` is the nearest of them to the figure as it stands.
  range: Range,
  mends: List<Contradiction>,
  // The game with this one figure changed, and with numbers in the blanks.
  example: Values,
}

// The suggestion changes one known figure, and then every check that involves it can be met.
pub spec fn Suggestion.is_sound(self, checks: [Check], known: Values) -> Bool {
  (known.get(@place) is some(before) and before != @value)
    and @example.get(@place) == Int(@value)
    and (every _, value in @example { value >= 0 })
    and (every place, value in known { place == @place or @example.get(place) == value })
    and (every check in checks {
      if check.left.has(@place) or check.right.has(@place) { holds(check, @example) }
    })
}

// The suggestion's figure is in one of the contradictions, and it mends just those that it's in.
pub spec fn Suggestion.mends_some_of(self, contradictions: [Contradiction]) -> Bool {
  not @mends.is_empty() and @mends == contradictions.filter(each => each.involves(@place))
}

// Returns contradictions that have no check in common, until the remaining checks can be met.
pub fn find_contradictions(checks: [Check], known: Values) -> List<Contradiction> {
  claim every found in result { found.is_real(known) and found.is_among(checks) }
  claim result.is_empty() == any values: Values { solves(values, checks, known) }

  var remaining = copy checks, found = List<Contradiction>()
  loop {
    invariant if found.is_empty() { identical(remaining, checks) }

    _ = narrow(remaining, known, []) catch contradiction {
      remaining.retain(check => not contradiction.checks.has(check))
      found.push(contradiction)
      continue
    }

    return found
  }
}

// Returns the likeliest misprints first, and those that tie in the order of the checks.
pub fn suggest(
  checks: [Check],
  known: Values,
  contradictions: [Contradiction],
) -> List<Suggestion> {
  claim every suggestion in result { suggestion.is_sound(checks, known) }
  claim every suggestion in result { suggestion.mends_some_of(contradictions) }

  var candidates = List<Suggestion>()
  for place in Set.of(contradictions.flat_map(contradiction => contradiction.figures(known))) {
    if correction_of(place, checks, known, contradictions) is some(suggestion) {
      prove contradictions.any(each => each.involves(place))
      prove suggestion.mends_some_of(contradictions)
      candidates.push(suggestion)
    }
  }

  // One misprint is likelier than two, so a figure that explains more replaces those that explain
  // only a part of it.
  likely = candidates.filter(suggestion => {
    not candidates.any(other => explains_more(other, suggestion))
  })

  likely.sorted_by(suggestion => unlikeliness(suggestion, known[suggestion.place]))
}

fn correction_of(
  place: Place,
  checks: [Check],
  known: Values,
  contradictions: [Contradiction],
) -> Suggestion? {
  claim if result is some(suggestion) { suggestion.is_sound(checks, known) }
  claim if result is some(suggestion) {
    suggestion.place == place
      and suggestion.mends == contradictions.filter(each => each.involves(place))
  }

  // A misprint somewhere else mustn't hide this one, so the checks that it breaks are left out.
  elsewhere = contradictions
    .filter(contradiction => not contradiction.involves(place))
    .flat_map(contradiction => contradiction.checks)
  relevant = checks.filter(check => check.involves(place) or not elsewhere.has(check))

  var changed = copy known
  before = changed.swap_remove(place) else panic("only a known figure is corrected")
  freed = narrow(relevant, changed, [place]) catch _ { return none }
  range = freed.ranges[place]
  nearest = if before < range.low { range.low } else { range.high else before }
  if nearest == before { panic("the figure as it stands is in a contradiction") }

  // A value that's too large to print is no misprint's mend.
  value = try Number.of(nearest)
  changed[place] = value
  mended = narrow(relevant, changed, []) catch _ { panic("a range's limits are exact") }
  Suggestion {
    place,
    value,
    range,
    mends: contradictions.filter(contradiction => contradiction.involves(place)),
    example: mended.example,
  }
}

fn explains_more(one: Suggestion, other: Suggestion) -> Bool {
  one.mends.size > other.mends.size and other.mends.all(mended => one.mends.has(mended))
}

fn unlikeliness(suggestion: Suggestion, before: Int) -> (Int, Bool, Bool, Int) {
  (
    -suggestion.mends.size,
    suggestion.range.only_value() is none,
    not suggestion.looks_like(before),
    (suggestion.value - before).abs(),
  )
}

// The digits that blur into each other in worn type.
const lookalikes: List<Text> = ["06", "08", "09", "14", "17", "35", "38", "56", "68", "89"]

// Returns whether the two numbers differ in just one digit, and by one that's easily mistaken.
pub fn Suggestion.looks_like(self, before: Int) -> Bool {
  one = @place.format(@value)
  other = @place.format(before)
  if one.size != other.size { return false }
  differences = List.filled_by(one.size, at => (one[at], other[at])).filter(((a, b)) => a != b)
  [(a, b)] = differences else return false
  lookalikes.any(pair => pair.has(a) and pair.has(b))
}
