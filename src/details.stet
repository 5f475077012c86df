// Explains the cell under the cursor: where its figure came from, and how its checks stand.
import extra/tui { Run, Style }
import ./checks { Check }
import ./game { Game, Place }
import ./grid
import ./misprints { Suggestion }
import ./phrase { in_full }
import ./review { Review }
import ./sheet { Cell }

fn label(game: Game, place: Place) -> Text {
  match place {
    :player(id, stat) => "{in_full(game.player_label(game.player(id)))}, {stat.noun}"
    :total(side, stat) => "{game.team_label(side)} total, {stat.noun}"
    :inning(side, inning) => "{game.team_label(side)}, runs in inning {inning + 1}"
    :line_score(side, stat) => "{game.team_label(side)} line score, {stat.noun}"
    :summary(side, stat) => "{game.team_label(side)}, {stat.noun}"
  }
}

fn range_words(place: Place, low: Int, high: Int?) -> Text {
  most = high else return "{place.format(low)} or more"
  "{place.format(low)} to {place.format(most)}"
}

// Returns lines of text, the most useful first.
pub fn explain(review: Review, cell: Cell) -> List<Run> {
  match cell {
    :figure(place) => explain_figure(review, place)
    :name(_) => [
      Run { text: "Type the name, or press Enter to edit it." },
      Run { text: "Every letter here is part of the name. For the commands, move to a figure." },
    ]
    :totals => [Run { text: "Copy the totals as they're printed, even if they look wrong." }]
    :unbatted => [Run { text: "The home team didn't bat in the last inning." }]
  }
}

fn explain_figure(review: Review, place: Place) -> List<Run> {
  var lines: List<Run> = [
    Run {
      text: "{label(review.game, place)}: {origin(review, place)}",
      style: Style { bold: true },
    },
  ]
  if review.suspects.has(place) {
    lines.push(Run { text: suspicion(review, place), style: grid.suspect_style })
  }

  var checks = review.checks.filter(check => check.involves(place))
  match review.figure(place) {
    :deduced(_) => checks = review.reasons(place)
    :blank(_, _) => for reason in review.reasons(place) { checks.push_unique(reason) }
    :printed(_) | :corrected(_, _) => {}
  }

  lines
    + checks.sorted_by(check => not review.is_broken(check)).map(check => check_line(review, check))
}

fn origin(review: Review, place: Place) -> Text {
  match review.figure(place) {
    :printed(value) => "printed as {place.format(value)}"
    :corrected(printed, value) =>
      "printed as {place.format(printed)}, corrected to {place.format(value)}"
    :deduced(value) => "deduced as {place.format(value)}{correction_note(review, place)}, because"
    :blank(low, high) =>
      "blank, and could be {range_words(place, low, high)}{correction_note(review, place)}"
  }
}

fn correction_note(review: Review, blank: Place) -> Str {
  if review.relies_on_correction(blank) { " given a correction" } else { "" }
}

fn suspicion(review: Review, place: Place) -> Text {
  if review.suggestions.first_where(suggestion => suggestion.place == place) is some(suggestion) {
    "It may be a misprint for {place.format(suggestion.value)}."
  } else {
    "It's part of a contradiction that no single figure mends. Check it against the paper."
  }
}

// Describes a suggestion in one line, with the reasons for its place in the list.
pub fn suggestion_text(review: Review, suggestion: Suggestion) -> Text {
  place = suggestion.place
  range = suggestion.range
  before = review.game.entries[place].value()
  var text =
    "{place.format(before)} → {place.format(suggestion.value)}  {label(review.game, place)}"
  if range.only_value() is none {
    text += "; {range_words(place, range.low, range.high)} would do"
  }

  if suggestion.mends.size > 1 { text += "; mends {suggestion.mends.size} contradictions" }
  if suggestion.looks_like(before) { text += "; the digits look alike" }
  text
}

// The figures on one side of a check, added up as far as they're known.
type Tally { known: Int, has_blank: Bool = false }

fn tally(review: Review, places: [Place], constant: Int) -> Tally {
  var sum = Tally { known: constant }
  for place in places {
    match review.figure(place) {
      :printed(value) | :corrected(_, value) => sum.known += value
      :deduced(value) => sum.known += value
      :blank(_, _) => sum.has_blank = true
    }
  }

  sum
}

fn Tally.text(self) -> Text {
  if not @has_blank { "{@known}" } else if @known == 0 { "?" } else { "{@known}+?" }
}

fn check_line(review: Review, check: Check) -> Run {
  left = tally(review, check.left, max(check.constant, 0))
  right = tally(review, check.right, max(-check.constant, 0))
  (sign, is_met) = match check.relation {
    :equals => ("=", left.known == right.known)
    :at_most => ("≤", left.known <= right.known)
  }

  text = "{in_full(check.title)}:  {left.text()} {sign} {right.text()}"
  is_open = left.has_blank or right.has_blank
  if review.is_broken(check) or not (is_open or is_met) {
    Run { text: "✗ {text}", style: Style { color: :red } }
  } else if is_open {
    Run { text: "· {text}" }
  } else {
    Run { text: "✓ {text}", style: Style { color: :green } }
  }
}
