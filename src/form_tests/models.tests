// Compares the form with plain models of it. They share no code with it, so that one slip can't
// change both.
import random
import ../ballpark { in_several_papers, scribbled }
import ../game { Entry, Game, Number, Place }
import ../readings { Readings, paper_a }
import ../sheet { Cursor, figure_cells }
import ./desk { Desk, down, up }

type Action = retype | erase | accept | restore | insert | delete | undo

// Presses the keys for an action, and does it to a plain copy of the figures too.
fn act(edit desk: Desk, action: Action, edit rng: random.Rng, edit figures: Map<Place, Entry>) {
  review = copy desk.app.review
  game = review.game
  cells = figure_cells(game)
  corrected = cells.filter(((_, place)) => figures.get(place)?.correction is not none)
  (cursor, place) = rng.sample(
    if action == :restore and not corrected.is_empty() { corrected } else { cells },
    1,
  )[0]
  desk.go_to(cursor)
  match action {
    :retype => {
      printed = Number(rng.below(7))
      desk.type_keys("{place.format(printed)} ")
      figures[place] = Entry { readings: Readings.only_in_a(printed) }
    }
    :erase => {
      desk.type_keys("\x7f")
      _ = figures.swap_remove(place)
    }
    :accept => {
      chosen = rng.choice(review.suggestions) else return
      row = review.suggestions.find(chosen) else panic("it came from there")
      desk.type_keys("c" + up.repeat(review.suggestions.size) + down.repeat(row))
      expect desk.shows("Correction {row + 1} of") and desk.app.cell() == :figure(chosen.place)
      expect desk.shows("→ {chosen.place.format(chosen.value)} ")
      desk.type_keys("\r")
      edit entry = figures[chosen.place]
      entry.correction = if chosen.value == entry.readings.by_paper[paper_a] {
        none
      } else {
        chosen.value
      }
    }
    :restore => {
      desk.type_keys("r")
      if edit figures.get(place) is some(entry) { entry.correction = none }
    }
    :insert => desk.type_keys("i")
    :delete => {
      desk.type_keys("d")
      if place is :player(id, _)
          and game.lineup(game.player(id).side, game.player(id).role).size > 1 {
        figures.retain((each, _) => not (each is :player(owner, _) and owner == id))
      } else if cursor.section == :line_score and game.innings > 1 {
        figures.retain((each, _) => not (each is :inning(_, inning) and inning == game.innings - 1))
      }
    }
    :undo => desk.type_keys("u")
  }
}

test "the keys do to the figures just what they do to a plain copy" (seed: u64) {
  set_time_limit(120s)
  var rng = random.new(seed), desk = Desk.new(scribbled(seed)), past = List<Game>()
  var figures = copy desk.app.review.game.entries
  for _ in 0..12 {
    action = rng.sample(Action.all[..] + [Action.accept], 1)[0]
    before = copy desk.app.review.game
    act(edit desk, action, edit rng, edit figures)
    if action == :undo {
      earlier = past.pop() else before
      figures = copy earlier.entries
      expect desk.app.review.game == earlier
    } else if desk.app.review.game != before {
      past.push(before)
    }

    expect desk.app.review.game.entries == figures
  }
}

// A plain model of the papers, with a sheet of figures for each.
type Pile {
  sheets: List<Map<Place, Number>>,
  corrections: Map<Place, Number> = Map(),
  shown: Size = 0,
}

fn Pile.of(game: Game) -> Pile {
  var pile = Pile { sheets: game.titles.map(_ => Map<Place, Number>()) }
  for place, entry in game.entries {
    if entry.correction is some(value) { pile.corrections[place] = value }
    for paper, reading in entry.readings.by_paper {
      if reading is some(printed) { pile.sheets[paper][place] = printed }
    }
  }

  pile
}

// Does what a key does on this figure.
fn Pile.press(edit self, key: Str, place: Place) {
  match key {
    "+" => if @sheets.size < 4 {
      @shown = @sheets.size
      @sheets.push(Map())
    }
    "p" => @shown = (@shown + 1) % @sheets.size
    "w" => if @sheets.size > 1 {
      for printed, _ in @sheets.remove(@shown) { _ = @corrections.swap_remove(printed) }
      @shown = 0
    }
    "\x7f" => if @sheets[@shown].swap_remove(place) is not none {
      _ = @corrections.swap_remove(place)
    }
    "r" => _ = @corrections.swap_remove(place)
    else => {
      @sheets[@shown][place] = place.parse(key) else panic("it's a digit")
      _ = @corrections.swap_remove(place)
    }
  }
}

// Does what = does in a line that has these figures. Returns how many corrected ones it left.
fn Pile.copy_line(edit self, line: [Place]) -> Int {
  var corrected = 0
  for place in line {
    if @sheets[@shown].has(place) { continue }
    if @corrections.has(place) {
      corrected += 1
    } else if @printed(place) is [agreed] {
      @sheets[@shown][place] = agreed
    }
  }

  corrected
}

// The different numbers that were printed for a figure.
fn Pile.printed(self, place: Place) -> List<Number> {
  Set.of(@sheets.filter(sheet => sheet.has(place)).map(sheet => sheet[place])).keys()
}

// What README.md says that a figure looks like, if any paper has it and it isn't suspect.
fn Pile.marked(self, place: Place) -> Text? {
  own = @sheets[@shown].get(place).map(printed => place.format(printed)) else ""
  if @corrections.get(place) is some(value) {
    return if own == place.format(value) { "{own}✓" } else { "{own}→{place.format(value)}" }
  }

  match @printed(place) {
    [] => none
    [agreed] => if own.is_empty() { "({place.format(agreed)})" } else { own }
    else => "{own}?"
  }
}

test "the keys do to the papers, and show of them, just what they do to a plain pile" (seed: u64) {
  set_time_limit(120s)
  var rng = random.new(seed), desk = Desk.new(in_several_papers(seed)), past = List<Pile>()
  var pile = Pile.of(desk.app.review.game)
  cells = rng.sample(figure_cells(desk.app.review.game), 2)
  keys: List<Text> = ["+", "p", "p", "w", "\x7f", "r", "1", "2", "c", "u"]
  for _ in 0..15 {
    (cursor, place) = rng.sample(cells, 1)[0]
    key = rng.sample(keys, 1)[0]
    before = copy pile
    desk.go_to(cursor)
    desk.type_keys(key + down)
    if desk.app.mode is :choosing(index) {
      (corrected, value) = desk.app.corrections()[index].place_and_value()
      desk.type_keys("\r")
      pile.corrections[corrected] = value
      if pile.sheets.all(sheet => (sheet.get(corrected) else value) == value) {
        pile.press("r", corrected)
      }
    } else if key is not "c" | "u" {
      pile.press(key, place)
    }

    if key == "u" {
      pile = past.pop() else before
    } else if pile.sheets != before.sheets or pile.corrections != before.corrections {
      past.push(before)
    }

    expect Pile { ..Pile.of(desk.app.review.game), shown: desk.app.paper } == pile
    if pile.marked(place) is some(text) {
      suspicion = if desk.app.review.suspects.has(place) { "!" } else { "" }
      expect desk.look_at(cursor) == text + suspicion
    }
  }
}

// Finds the first figure of a figure's line, without the help of sheet.stet.
fn first_in_line(game: Game, place: Place) -> Place {
  match place {
    :player(id, _) => :player(id, game.player(id).role.stats()[0])
    :total(side, _) => :total(side, :at_bats)
    :inning(side, _) | :line_score(side, _) => :inning(side, 0)
    :summary(side, _) => :summary(side, :outs)
  }
}

test "on any cell of any table, = does just what it does to a plain pile" (seed: u64) {
  set_time_limit(120s)
  game = in_several_papers(seed)
  var rng = random.new(seed), desk = Desk.new(game)
  desk.type_keys(" " + "p".repeat(rng.below(4)))
  before = Pile { ..Pile.of(game), shown: desk.app.paper }
  for (cursor, place) in rng.sample(figure_cells(game), 3) {
    var pile = copy before
    corrected = pile.copy_line(
      game.places().filter(other => first_in_line(game, other) == first_in_line(game, place))
    )
    count = pile.sheets[pile.shown].size - before.sheets[pile.shown].size
    desk.go_to(cursor)
    desk.type_keys("\r ")
    next_line = desk.app.cursor

    // Press it on the figure, or on its line's name or label.
    desk.go_to(if rng.chance(0.5) { cursor } else { Cursor { ..cursor, column: 0 } })
    desk.type_keys("=")
    expect Pile { ..Pile.of(desk.app.review.game), shown: desk.app.paper } == pile
    expect desk.app.cursor == next_line
    (first, second) = desk.app.notice.cut_text(". ")
    expect first.starts_with(match (count, corrected) {
      (0, 0) => "That line had no"
      (0, _) => "None was copied"
      else => "{count} figure"
    })

    expect second == match corrected {
      0 => none
      1 => "1 corrected figure was left."
      else => "{corrected} corrected figures were left."
    }

    desk.type_keys("u")
    expect desk.app.review.game == game and desk.shows("nothing to undo") == (count == 0)
  }
}
