// Explains the cell under the cursor: where its figure came from, and how its checks stand.
import extra/tui { Run, Style }
import ./checks { Check }
import ./disputes { Offer }
import ./game { Game, Place, Stat }
import ./grid
import ./misprints { Suggestion }
import ./phrase { Part, Phrase, with_names_cut }
import ./readings { Readings, letter }
import ./review { Review }
import ./sheet { Cell }

// The ways to word a line, the longest first. `brief` drops the words that can be spared, and
// `headings` also calls a figure by its column's heading.
type Wording = full | brief | headings

// Names give way first, and then the wording. Numbers never do.
fn fitted(columns: Size, line: fn(Wording) -> Phrase) -> Text {
  var text = ""
  for wording in Wording.all {
    text = with_names_cut(line(wording), columns)
    if tui.display_width(text) <= columns { break }
  }

  text
}

fn label(game: Game, place: Place, wording: Wording) -> Phrase {
  match place {
    :player(id, stat) => game.player_label(game.player(id)) + [:words(", {noun(stat, wording)}")]
    :total(side, stat) => [:name(game.team_label(side)), :words(" total, {noun(stat, wording)}")]
    :inning(side, inning) => [:name(game.team_label(side)), :words(", runs in inning {inning + 1}")]
    :line_score(side, stat) => [
      :name(game.team_label(side)),
      :words(" line score, {noun(stat, wording)}"),
    ]
    :summary(side, stat) => [:name(game.team_label(side)), :words(", {noun(stat, wording)}")]
  }
}

fn noun(stat: Stat, wording: Wording) -> Str {
  if wording == :headings { stat.heading } else { stat.noun }
}

fn range_words(place: Place, low: Int, high: Int?) -> Text {
  most = high else return "{place.format(low)} or more"
  "{place.format(low)} to {place.format(most)}"
}

// Returns lines of text, the most useful first.
pub fn explain(review: Review, cell: Cell, columns: Size) -> List<Run> {
  match cell {
    :figure(place) => explain_figure(review, place, columns)
    :label(:totals(_)) => [
      Run { text: "Copy the totals as they're printed, even if they look wrong." },
      Run {
        text: "Any letter here begins a new batter's name. For the commands, move to a figure.",
      },
    ]
    :label(:team(_) | :player(_)) => [
      Run { text: "Type the name, or press Enter to edit it." },
      Run { text: "Every letter here is part of the name. For the commands, move to a figure." },
    ]
    :x => [Run { text: "The home team didn't bat in the last inning." }]
  }
}

fn explain_figure(review: Review, place: Place, columns: Size) -> List<Run> {
  headline = fitted(columns, wording => {
    label(review.game, place, wording) + [:words(": {origin(review, place, wording)}")]
  })

  var lines: List<Run> = [Run { text: headline, style: Style { bold: true } }]
  if review.game.paper_count() > 1 and review.game.entries.has(place) {
    lines.push(Run { text: readings_text(review.game, place) })
  }

  if review.suspects.has(place) {
    lines.push(Run { text: suspicion(review, place), style: grid.suspect_style })
  }

  var checks = review.checks.filter(check => check.involves(place))
  match review.figure(place) {
    :deduced(_) => checks = review.reasons(place)
    :blank(_, _) | :disputed(_, _) => for reason in review.reasons(place) {
      checks.push_unique(reason)
    }
    :printed(_) | :corrected(_, _) => {}
  }

  checks.sort_by(check => not review.is_broken(check))
  lines + checks.map(check => check_line(review, check, columns))
}

fn origin(review: Review, place: Place, wording: Wording) -> Text {
  match review.figure(place) {
    :printed(value) => "printed as {place.format(value)}"
    :corrected(some(printed), value) =>
      "printed as {place.format(printed)}, corrected to {place.format(value)}"
    :corrected(none, value) => "the papers differ, settled as {place.format(value)}"
    :disputed(low, high) => {
      lead = if wording == :full {
        "disputed, and the checks allow"
      } else {
        "disputed; checks allow"
      }

      allowed = if high == low { "only {place.format(low)}" } else { range_words(place, low, high) }
      "{lead} {allowed}{correction_note(review, place)}"
    }
    :deduced(value) => "deduced as {place.format(value)}{correction_note(review, place)}, because"
    :blank(low, high) => {
      lead = if wording == :full { "blank, and could be" } else { "could be" }
      "{lead} {range_words(place, low, high)}{correction_note(review, place)}"
    }
  }
}

fn readings_text(game: Game, place: Place) -> Text {
  by_paper = List.filled_by(game.paper_count(), paper => {
    printed = game.reading(place, paper) else return "{letter(paper)} lacks it"
    "{letter(paper)} printed {place.format(printed)}"
  })

  "{by_paper.join(", ")}."
}

fn correction_note(review: Review, blank: Place) -> Str {
  if review.relies_on_correction(blank) { " given a correction" } else { "" }
}

fn suspicion(review: Review, place: Place) -> Text {
  if review.suggestions.first_where(suggestion => suggestion.place == place) is some(suggestion) {
    "It may be a misprint for {place.format(suggestion.value)}."
  } else {
    "It's in a contradiction that no single figure mends. Check it against the paper."
  }
}

// Describes an offer in one line, with the papers that printed its value.
pub fn offer_text(game: Game, offer: Offer, columns: Size) -> Text {
  letters = game.readings(offer.place).papers_with(offer.value).map(paper => letter(paper))
  source = match letters {
    [] => "in no paper"
    [only] => "from {only}"
    [.., last] => "from {letters[..letters.size - 1].join(", ")} and {last}"
  }

  fitted(columns, wording => {
    [Part.words("? → {offer.place.format(offer.value)}  ")]
      + label(game, offer.place, wording)
      + [:words("; {source}")]
  })
}

// Describes a suggestion in one line, with the reasons for its place in the list.
pub fn suggestion_text(review: Review, suggestion: Suggestion, columns: Size) -> Text {
  place = suggestion.place
  before = review.game.value(place) else panic("only a known figure has a suggestion")
  fitted(columns, wording => {
    [Part.words("{place.format(before)} → {place.format(suggestion.value)}  ")]
      + label(review.game, place, wording)
      + [:words(merits(suggestion, review.game.readings(place), wording))]
  })
}

fn merits(suggestion: Suggestion, readings: Readings, wording: Wording) -> Text {
  range = suggestion.range
  var text = ""
  if range.only_value() is none {
    text += "; {range_words(suggestion.place, range.low, range.high)}"
    text += if wording == :full { " would do" } else { " fits" }
  }

  if suggestion.mends.size > 1 {
    text += "; mends {suggestion.mends.size}"
    if wording == :full { text += " contradictions" }
  }

  text + match suggestion.likeness(readings) {
    :as_printed => "; as printed"
    :alike => "; the digits look alike"
    :unlike => ""
  }
}

// The figures on one side of a check, added up as far as they're known.
type Tally { known: Int, has_blank: Bool = false }

fn tally(review: Review, places: [Place], constant: Int) -> Tally {
  var sum = Tally { known: constant }
  for place in places {
    match review.figure(place) {
      :printed(value) | :corrected(_, value) => sum.known += value
      :deduced(value) => sum.known += value
      :blank(_, _) | :disputed(_, _) => sum.has_blank = true
    }
  }

  sum
}

fn Tally.text(self) -> Text {
  if not @has_blank { "{@known}" } else if @known == 0 { "?" } else { "{@known}+?" }
}

fn check_line(review: Review, check: Check, columns: Size) -> Run {
  left = tally(review, check.left, max(check.constant, 0))
  right = tally(review, check.right, max(-check.constant, 0))
  (sign, is_met) = match check.relation {
    :equals => ("=", left.known == right.known)
    :at_most => ("≤", left.known <= right.known)
  }

  is_open = left.has_blank or right.has_blank
  (mark, style) = if review.is_broken(check) or not (is_open or is_met) {
    ("✗", Style { color: :red })
  } else if is_open {
    ("·", Style {})
  } else {
    ("✓", Style { color: :green })
  }

  line = [Part.words("{mark} ")] + check.title + [:words(":  {left.text()} {sign} {right.text()}")]
  Run { text: with_names_cut(line, columns), style }
}
