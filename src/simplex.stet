// Finds numbers for the blanks that meet the checks, and how far each blank can move.
//
// This is the simplex method. The checks are totally unimodular, so every weight in the tableau is
// -1, 0 or 1, and the answers are whole numbers with no rounding or search. Each answer comes with
// an example or an argument for evidence.stet to judge.
import ./checks { Check, Values, value_at }
import ./evidence { Step }
import ./game { Place }

// The blanks are numbered first. After them comes each check's slack, which is its right side less
// its left. No variable may be negative, and an equation's slack has to be 0.
type Variable = Size

// Gives one variable as `value` plus a weighted sum of the columns' variables, which are all 0.
type Row { variable: Variable, value: Int, weights: List<Int> }

pub type Tableau {
  blanks: List<Place>,
  is_equation: List<Bool>,
  columns: List<Variable>,
  rows: List<Row>,
  // The checks before this one are met, and stay met.
  checks_met: Size = 0,
}

pub type Outcome = solved(Tableau) | contradiction(List<Step>)

pub table Direction | sign: Int {
  down              | -1
  up                | 1
}

type Stop = at_zero | limited(List<Step>) | unlimited

pub fn solve(checks: [Check], known: Values) -> Outcome {
  var tableau = Tableau.new(checks, known)
  for index, check in checks {
    slack = tableau.blanks.size + index
    value = tableau.value_of(slack)
    if value < 0 or (value > 0 and check.relation == :equals) {
      direction: Direction = if value < 0 { :up } else { :down }
      if tableau.push(slack, direction) is :limited(argument) {
        return :contradiction(argument + [Step { check: index, is_swapped: direction == :down }])
      }
    }

    tableau.checks_met += 1
  }

  :solved(tableau)
}

fn Tableau.new(checks: [Check], known: Values) -> Tableau {
  var columns = Map<Place, Variable>()
  for check in checks {
    for place in check.places() {
      if not known.has(place) and not columns.has(place) { columns[place] = columns.size }
    }
  }

  var rows = List<Row>()
  for index, check in checks {
    var weights = List.filled(columns.size, 0), value = -check.constant
    for (sign, places) in [(-1, check.left), (1, check.right)] {
      for place in places {
        value += sign * value_at(known, place)
        if columns.get(place) is some(column) { weights[column] += sign }
      }
    }

    rows.push(Row { variable: columns.size + index, value, weights })
  }

  Tableau {
    blanks: columns.keys(),
    is_equation: checks.map(check => check.relation == :equals),
    columns: columns.values(),
    rows,
  }
}

// Returns the known figures, with a number in each blank that meets the checks.
pub fn Tableau.example(self, known: Values) -> Values {
  var values = copy known
  for variable, place in @blanks { values[place] = @value_of(variable) }
  values
}

// Moves a blank as far as the checks allow, and returns the argument that it can go no further.
// Returns none if it can grow without end.
pub fn Tableau.move_to_limit(edit self, blank: Place, direction: Direction) -> List<Step>? {
  variable = @blanks.find(blank) else panic("every blank is in a check")
  match @push(variable, direction) {
    :at_zero => List<Step>()
    :limited(argument) => argument
    :unlimited => none
  }
}

fn Tableau.row_of(self, variable: Variable) -> Size? {
  @rows.find_where(row => row.variable == variable)
}

fn Tableau.value_of(self, variable: Variable) -> Int {
  if @row_of(variable) is some(row) { @rows[row].value } else { 0 }
}

fn Tableau.is_enforced(self, variable: Variable) -> Bool { variable < @blanks.size + @checks_met }

fn Tableau.must_stay_zero(self, variable: Variable) -> Bool {
  variable >= @blanks.size and @is_enforced(variable) and @is_equation[variable - @blanks.size]
}

// Moves a variable without breaking any check that's met. A blank stops at 0 on its way down, and a
// slack stops there from either side.
fn Tableau.push(edit self, variable: Variable, direction: Direction) -> Stop {
  stops_at_zero = direction == :down or not @is_enforced(variable)
  loop {
    if stops_at_zero and @value_of(variable) == 0 { return :at_zero }
    gains = @gains(variable, direction)
    column = @column_to_raise(gains) else return :limited(@argument(gains))
    row = @first_row_to_block(column, variable) else return :unlimited
    @pivot(row, column)
  }
}

// Returns how far the variable moves in this direction as each column rises by one.
fn Tableau.gains(self, variable: Variable, direction: Direction) -> List<Int> {
  if @row_of(variable) is some(row) {
    return @rows[row].weights.map(weight => weight * direction.sign)
  }

  @columns.map(other => if other == variable { direction.sign } else { 0 })
}

// Here and among the rows, ties go to the lowest variable. That's Bland's rule, without which the
// pivots could go round in a circle.
fn Tableau.column_to_raise(self, gains: [Int]) -> Size? {
  var best: Size? = none
  for column, variable in @columns {
    if gains[column] <= 0 or @must_stay_zero(variable) { continue }
    if best is some(other) and @columns[other] < variable { continue }
    best = column
  }

  best
}

fn Tableau.first_row_to_block(self, column: Size, pushed: Variable) -> Size? {
  var best: Size? = none
  for index, row in @rows {
    if not @blocks(row, column, pushed) { continue }
    if best is some(other) and @rows[other].rank() < row.rank() { continue }
    best = index
  }

  best
}

fn Tableau.blocks(self, row: Row, column: Size, pushed: Variable) -> Bool {
  weight = row.weights[column]
  if weight == 0 { return false }
  if not @is_enforced(row.variable) { return row.variable == pushed }
  weight < 0 or @must_stay_zero(row.variable)
}

fn Row.rank(self) -> (Int, Variable) { (@value.abs(), @variable) }

// Raises the column's variable until the row's is 0, and has the two change places.
fn Tableau.pivot(edit self, row: Size, column: Size) {
  leaving = copy @rows[row]
  sign = leaving.weights[column]
  if sign.abs() != 1 { panic("the checks are totally unimodular") }

  var entering = Row {
    variable: @columns[column],
    value: -sign * leaving.value,
    weights: leaving.weights.map(weight => -sign * weight),
  }

  entering.weights[column] = sign
  for edit other in @rows {
    factor = replace(edit other.weights[column], 0)
    if factor == 0 { continue }
    other.value += factor * entering.value
    for at, weight in entering.weights { other.weights[at] += factor * weight }
  }

  @rows[row] = entering
  @columns[column] = leaving.variable
}

// When no column can help, the checks whose slacks are among the columns are what's in the way.
fn Tableau.argument(self, gains: [Int]) -> List<Step> {
  var steps = List<Step>()
  for column, variable in @columns {
    if variable >= @blanks.size and gains[column] != 0 {
      steps.push(Step { check: variable - @blanks.size, is_swapped: gains[column] > 0 })
    }
  }

  steps.sorted_by(step => step.check)
}
