// Says what the checks allow in each blank. The solver proposes, and its evidence is judged here on
// every call, so a bug in it can cause a panic but never a wrong figure.
import ./checks { Check, Values, value_at }
import ./evidence { all_hold, is_solution, lower_limit, meets, refutes, solves, upper_limit }
import ./game { Place }
import ./simplex { Tableau }

// `reasons` has the positions of the checks that set the limits.
pub data Range { low: Int, high: Int?, reasons: List<Size> }

pub spec fn Range.allows(self, value: Int) -> Bool {
  @low <= value and if @high is some(high) { value <= high } else { true }
}

// The reasons alone keep the blank in this range, whatever the other checks and figures are.
pub spec fn Range.is_explained(self, blank: Place, checks: [Check], known: Values) -> Bool {
  every values: Values {
    if value_at(values, blank) >= 0
        and every at in @reasons { at >= checks.size or meets(values, checks[at], known) } {
      @allows(value_at(values, blank))
    }
  }
}

pub fn Range.only_value(self) -> Int? {
  if @high == @low { @low } else { none }
}

// Says the same of a blank as the range does. Each has just one figure, so adding them to other
// checks leaves those totally unimodular.
pub fn Range.as_checks(self, blank: Place) -> List<Check> {
  claim every values: Values { all_hold(result, values) == @allows(value_at(values, blank)) }

  floor = Check { title: [], left: [], constant: @low, relation: :at_most, right: [blank] }
  high = @high else return [floor]
  [floor, Check { title: [], left: [blank], constant: -high, relation: :at_most, right: [] }]
}

pub type Ranges = Map<Place, Range>

pub spec fn all_allow(ranges: Ranges, values: Values) -> Bool {
  every blank, range in ranges { range.allows(value_at(values, blank)) }
}

// Some checks that can't all be met.
pub data Contradiction { checks: List<Check> }

// No numbers meet these checks and keep their figures, whatever is done to the rest of the game.
pub spec fn Contradiction.is_real(self, known: Values) -> Bool {
  every values: Values {
    any check in @checks { not meets(values, check, known) }
  }
}

// Without any one of its checks, the rest could be met.
pub spec fn Contradiction.needs_every_check(self, known: Values) -> Bool {
  every spared in @checks {
    any values: Values {
      solves(values, @checks.filter(check => check != spared), known)
    }
  }
}

pub spec fn Contradiction.is_among(self, checks: [Check]) -> Bool {
  every check in @checks { checks.has(check) }
}

pub fn Contradiction.involves(self, place: Place) -> Bool {
  @checks.any(check => check.involves(place))
}

// Lists the known figures that take part.
pub fn Contradiction.figures(self, known: Values) -> List<Place> {
  claim every place: Place { result.has(place) == (known.has(place) and @involves(place)) }

  Set.of(@checks.flat_map(check => check.places())).keys().filter(place => known.has(place))
}

// Drops the checks that the solver's argument happened to use, but could have done without.
pub fn Contradiction.trimmed(self, known: Values) -> Contradiction {
  proved require @is_real(known)
  claim result.is_real(known) and result.is_among(@checks) and result.needs_every_check(known)

  for spared in @checks {
    _ = narrow(@checks.filter(check => check != spared), known, []) catch smaller {
      return smaller.trimmed(known)
    }
  }

  self
}

// `example` is one way to fill all of the blanks.
pub data Narrowing { example: Values, ranges: Ranges }

// Works out the range of each of these blanks, or fails if no numbers can meet the checks.
pub fn narrow(checks: [Check], known: Values, blanks: [Place]) -> Narrowing {
  claim every values: Values {
    if fails { not solves(values, checks, known) }
  }

  claim if fails found { found.is_real(known) and found.is_among(checks) }
  claim if succeeds { solves(result.example, checks, known) }
  claim if succeeds {
    every blank in blanks { result.ranges.has(blank) }
  }

  claim if succeeds {
    every values: Values {
      if solves(values, checks, known) {
        every blank, range in result.ranges { range.allows(value_at(values, blank)) }
      }
    }
  }

  claim if succeeds {
    every blank, range in result.ranges { range.is_explained(blank, checks, known) }
  }

  var tableau = match take simplex.solve(checks, known) {
    :solved(solved) => solved
    :contradiction(argument) => {
      if not refutes(checks, known, argument) { panic("the solver's contradiction is real") }
      fail Contradiction { checks: argument.map(step => checks[step.check]) }
    }
  }

  example = tableau.example(known)
  if not is_solution(example, checks, known) { panic("the solver's example meets the checks") }

  var ranges = Ranges()
  for blank in blanks { ranges[blank] = range_of(edit tableau, checks, known, blank) }
  Narrowing { example, ranges }
}

fn range_of(edit tableau: Tableau, checks: [Check], known: Values, blank: Place) -> Range {
  claim result.is_explained(blank, checks, known)

  down = tableau.move_to_limit(blank, :down) else panic("no blank goes below 0")
  low = lower_limit(checks, known, down, blank) else panic("the solver's lower limit is sound")
  var range = Range { low, high: none, reasons: down.map(step => step.check) }
  if tableau.move_to_limit(blank, :up) is some(up) {
    high = upper_limit(checks, known, up, blank) else panic("the solver's upper limit is sound")
    range.high = high
    for step in up { range.reasons.push_unique(step.check) }
    prove every step in up { range.reasons.has(step.check) }
  }

  range
}
