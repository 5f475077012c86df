// Judges what the solver proposes, so that nothing rests on the solver being right.
//
// That the checks can be met is shown by an example. That they limit a blank, or can't be met, is
// shown by an argument, which is a list of checks to add together.
import ./checks { Check, Values, value_at }
import ./game { Place }

// One check of an argument. An equation may be added with its sides swapped.
pub data Step { check: Size, is_swapped: Bool = false }

pub spec fn sum_of(places: [Place], values: Values) -> Int {
  places.sum(place => values.get(place) else 0)
}

pub spec fn holds(check: Check, values: Values) -> Bool {
  match check.relation {
    :equals => sum_of(check.left, values) + check.constant == sum_of(check.right, values)
    :at_most => sum_of(check.left, values) + check.constant <= sum_of(check.right, values)
  }
}

pub spec fn all_hold(checks: [Check], values: Values) -> Bool {
  every check in checks { holds(check, values) }
}

// The values keep every known figure, and put a whole number in each blank.
pub spec fn completes(values: Values, known: Values) -> Bool {
  (every _, value in values { value >= 0 })
    and (every place, value in known { values.get(place) == value })
}

pub spec fn solves(values: Values, checks: [Check], known: Values) -> Bool {
  completes(values, known) and every check in checks { holds(check, values) }
}

// The values solve the checks, if they're free to change these figures.
pub spec fn solves_without(
  values: Values,
  checks: [Check],
  known: Values,
  free: Set<Place>,
) -> Bool {
  (every _, value in values { value >= 0 })
    and (every place, value in known { free.has(place) or values.get(place) == value })
    and all_hold(checks, values)
}

// The place has a whole number, which is its known figure if it has one.
pub spec fn fits(values: Values, known: Values, place: Place) -> Bool {
  value = values.get(place) else 0
  value >= 0 and value == (known.get(place) else value)
}

pub spec fn all_fit(values: Values, known: Values, places: [Place]) -> Bool {
  every place in places { fits(values, known, place) }
}

// The values meet this one check and keep its figures. They're free to change any other figure.
pub spec fn meets(values: Values, check: Check, known: Values) -> Bool {
  holds(check, values)
    and all_fit(values, known, check.left)
    and all_fit(values, known, check.right)
}

// The values meet each check that the argument uses. Any that solve all of the checks do.
pub spec fn follows(values: Values, checks: [Check], known: Values, argument: [Step]) -> Bool {
  every step in argument {
    if step.check < checks.size { meets(values, checks[step.check], known) }
  }
}

pub fn is_solution(values: Values, checks: [Check], known: Values) -> Bool {
  claim result == solves(values, checks, known)

  values.all((_, value) => value >= 0)
    and known.all((place, value) => values.get(place) == value)
    and checks.all(check => check.is_met_by(values))
}

// Says that the figures on the `left`, plus `constant`, don't exceed those on the `right`.
data Inequality { left: List<Place> = [], constant: Int = 0, right: List<Place> = [] }

spec fn room(sum: Inequality, values: Values) -> Int {
  sum_of(sum.right, values) - sum_of(sum.left, values) - sum.constant
}

spec fn Inequality.is_met(self, values: Values, known: Values) -> Bool {
  room(self, values) >= 0 and all_fit(values, known, @left) and all_fit(values, known, @right)
}

fn add_up(checks: [Check], argument: [Step]) -> Inequality {
  claim every step in argument { step.check < checks.size }
  claim every values: Values {
    every known: Values {
      if follows(values, checks, known, argument) { result.is_met(values, known) }
    }
  }

  var sum = Inequality {}
  for step in argument {
    check = checks[step.check]
    if step.is_swapped {
      if check.relation != :equals { panic("only an equation can have its sides swapped") }
      sum.left.extend(check.right)
      sum.right.extend(check.left)
      sum.constant -= check.constant
    } else {
      sum.left.extend(check.left)
      sum.right.extend(check.right)
      sum.constant += check.constant
    }
  }

  sum
}

// Puts in the known figures, and cancels the blanks that are on both sides.
fn simplified(sum: Inequality, known: Values) -> Inequality {
  claim every values: Values {
    if sum.is_met(values, known) { result.is_met(values, known) }
  }

  var rest = Inequality { constant: sum.constant }
  for done, place in sum.left {
    invariant rest.right.is_empty()
    invariant every values: Values {
      if sum.is_met(values, known) {
        all_fit(values, known, rest.left)
          and room(rest, values) == -sum.constant - sum_of(sum.left[..done], values)
      }
    }

    if known.get(place) is some(value) { rest.constant += value } else { rest.left.push(place) }
  }

  for done, place in sum.right {
    invariant every values: Values {
      if sum.is_met(values, known) {
        all_fit(values, known, rest.left)
          and all_fit(values, known, rest.right)
          and room(rest, values)
            == sum_of(sum.right[..done], values) - sum.constant - sum_of(sum.left, values)
      }
    }

    if known.get(place) is some(value) {
      rest.constant -= value
    } else if rest.left.find(place) is some(at) {
      _ = rest.left.remove(at)
    } else {
      rest.right.push(place)
    }
  }

  rest
}

// Returns the least that a blank can be, if the argument shows one.
pub fn lower_limit(checks: [Check], known: Values, argument: [Step], blank: Place) -> Int? {
  claim every values: Values {
    if result is some(low)
        and follows(values, checks, known, argument)
        and value_at(values, blank) >= 0 {
      low <= value_at(values, blank)
    }
  }

  if argument.is_empty() { return 0 }
  rest = simplified(add_up(checks, argument), known)
  if rest.right == [blank] { rest.constant } else { none }
}

// Returns the most that a blank can be, if the argument shows one.
pub fn upper_limit(checks: [Check], known: Values, argument: [Step], blank: Place) -> Int? {
  claim every values: Values {
    if result is some(high) and follows(values, checks, known, argument) {
      value_at(values, blank) <= high
    }
  }

  rest = simplified(add_up(checks, argument), known)
  if rest.right.is_empty() and rest.left.has(blank) { -rest.constant } else { none }
}

// Returns whether the argument shows that no numbers in the blanks can meet the checks.
pub fn refutes(checks: [Check], known: Values, argument: [Step]) -> Bool {
  claim every values: Values {
    if result {
      not solves(values, checks, known) and not follows(values, checks, known, argument)
    }
  }

  rest = simplified(add_up(checks, argument), known)
  rest.right.is_empty() and rest.constant > 0
}
