// Judges what the solver proposes, so that nothing rests on the solver being right.
//
// That the checks can be met is shown by an example. That they limit a blank, or can't be met, is
// shown by an argument, which is a list of checks to add together.
import ./checks { Check, Values, value_at }
import ./game { Place }

// One check of an argument. An equation may be added with its sides swapped.
pub data Step { check: Size, is_swapped: Bool = false }

pub spec fn sum_of(places: [Place], values: Values) -> Int {
  places.sum(place => values.get(place) else 0)
}

pub spec fn holds(check: Check, values: Values) -> Bool {
  match check.relation {
    :equals => sum_of(check.left, values) + check.constant == sum_of(check.right, values)
    :at_most => sum_of(check.left, values) + check.constant <= sum_of(check.right, values)
  }
}

pub spec fn all_hold(checks: [Check], values: Values) -> Bool {
  every check in checks { holds(check, values) }
}

// The values keep every known figure, and put a whole number in each blank.
pub spec fn completes(values: Values, known: Values) -> Bool {
  (every _, value in values { value >= 0 })
    and (every place, value in known { values.get(place) == value })
}

pub spec fn solves(values: Values, checks: [Check], known: Values) -> Bool {
  completes(values, known) and every check in checks { holds(check, values) }
}

pub fn is_solution(values: Values, checks: [Check], known: Values) -> Bool {
  claim result == solves(values, checks, known)

  values.all((_, value) => value >= 0)
    and known.all((place, value) => values.get(place) == value)
    and checks.all(check => check.is_met_by(values))
}

// Says that the figures on the `left`, plus `constant`, don't exceed those on the `right`.
data Inequality { left: List<Place> = [], constant: Int = 0, right: List<Place> = [] }

spec fn room(sum: Inequality, values: Values) -> Int {
  sum_of(sum.right, values) - sum_of(sum.left, values) - sum.constant
}

fn add_up(checks: [Check], argument: [Step]) -> Inequality {
  claim every values: Values {
    if checks.all(check => holds(check, values)) { room(result, values) >= 0 }
  }

  var sum = Inequality {}
  for step in argument {
    check = checks[step.check]
    if step.is_swapped {
      if check.relation != :equals { panic("only an equation can have its sides swapped") }
      sum.left.extend(check.right)
      sum.right.extend(check.left)
      sum.constant -= check.constant
    } else {
      sum.left.extend(check.left)
      sum.right.extend(check.right)
      sum.constant += check.constant
    }
  }

  sum
}

// Puts in the known figures, and cancels the blanks that are on both sides.
fn simplified(sum: Inequality, known: Values) -> Inequality {
  claim every values: Values {
    if completes(values, known) { room(result, values) == room(sum, values) }
  }

  var rest = Inequality { constant: sum.constant }
  for place in sum.left {
    if known.get(place) is some(value) { rest.constant += value } else { rest.left.push(place) }
  }

  for place in sum.right {
    if known.get(place) is some(value) {
      rest.constant -= value
    } else if rest.left.find(place) is some(at) {
      _ = rest.left.remove(at)
    } else {
      rest.right.push(place)
    }
  }

  rest
}

// Returns the least that a blank can be, if the argument shows one.
pub fn lower_limit(checks: [Check], known: Values, argument: [Step], blank: Place) -> Int? {
  claim every values: Values {
    if result is some(low) and solves(values, checks, known) { low <= value_at(values, blank) }
  }

  if argument.is_empty() { return 0 }
  rest = simplified(add_up(checks, argument), known)
  if rest.right == [blank] { rest.constant } else { none }
}

// Returns the most that a blank can be, if the argument shows one.
pub fn upper_limit(checks: [Check], known: Values, argument: [Step], blank: Place) -> Int? {
  claim every values: Values {
    if result is some(high) and solves(values, checks, known) { value_at(values, blank) <= high }
  }

  rest = simplified(add_up(checks, argument), known)
  if rest.right.is_empty() and rest.left.has(blank) { -rest.constant } else { none }
}

// Returns whether the argument shows that no numbers in the blanks can meet the checks.
pub fn refutes(checks: [Check], known: Values, argument: [Step]) -> Bool {
  claim every values: Values {
    if result { not solves(values, checks, known) }
  }

  rest = simplified(add_up(checks, argument), known)
  rest.right.is_empty() and rest.constant > 0
}
