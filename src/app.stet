// The state of the form, and what the user can do to it. This knows nothing of keys or the screen.
import ./disputes { Offer }
import ./game { Entry, Game, Number, Place }
import ./misprints { Suggestion }
import ./phrase { in_full }
import ./readings { Paper, letter, max_papers, paper_a }
import ./review { Review }
import ./sheet { Cell, Cursor, Label, Move, figure_cells }

// The text that's being edited. A name that's typed on the Totals label is a new batter's, who has
// no line until it's entered.
pub type Field = title(Paper) | name(Label)

fn Field.text(self, game: Game) -> Text {
  match self {
    :title(paper) => game.titles[paper]
    :name(:team(side)) => game.team_name(side)
    :name(:player(id)) => game.player(id).name
    :name(:totals(_)) => ""
  }
}

// `choosing` has the position of the correction that's selected.
pub type Mode = figures | naming(Field) | choosing(Size) | help

pub type Saving = saved | pending | failed(Text)

type Snapshot { game: Frozen<Game>, cursor: Cursor, paper: Paper }

pub type App {
  // The state is copied for every key, so what's large is frozen.
  pub readonly review: Frozen<Review>,
  // These are found when the corrections are opened, and go when the game changes.
  pub readonly offers: List<Offer> = [],
  history: List<Snapshot> = [],
  pub readonly cursor: Cursor = Cursor {},
  // The paper on show.
  pub readonly paper: Paper = paper_a,
  pub readonly mode: Mode = :figures,
  // A figure that's being typed. It's no part of the game until the cursor leaves it.
  pub readonly typed: Text = "",
  // A name that's being typed.
  pub draft: Text = "",
  pub readonly saving: Saving = :saved,
  // A message that's shown until the next key.
  pub readonly notice: Text = "",
}
  claim every offer in @offers { offer.is_sound(@review) }

  // No action touches a figure, apart from these, and each of them claims which it may touch.
  claim every pub method except [
    finish_typing,
    erase,
    enter_x,
    copy_line,
    withdraw_paper,
    delete,
    accept_correction,
    restore_printed,
    undo,
  ] { @review.game.has_figures_of((old @review).game) }

  // Nothing that's done on one paper changes what another printed, unless its line or inning goes.
  claim every pub method except [withdraw_paper, delete, undo] {
    @review.game.differs_only_on((old @review).game, old @paper)
  }

  // An x that several papers share only goes if it's erased, with an inning, or by undo.
  claim every pub method except [erase, delete, undo] {
    if (old @review).game.has_shared_x() { @review.game.has_x }
  }

  // No figure is corrected, and so no dispute is settled, unasked.
  claim every pub method except [accept_correction, undo] {
    @review.game.has_no_new_correction((old @review).game)
  }

  claim every pub method except [mark_saved] {
    if old @saving is not :saved { @saving is not :saved }
  }

  // Whatever changes the game puts it in the history first, and leaves it due to be saved.
  claim every pub method except [undo] {
    if identical(@review, old @review) and identical(@history, old @history) {
      true
    } else {
      @history.size == (old @history).size + 1
        and identical(@history[..@history.size - 1], old @history)
        and identical(@history[@history.size - 1].game.value, (old @review).game)
        and @saving is not :saved
    }
  }

pub fn App.new(take game: Game) -> App { App { review: Frozen.of(Review.of(game)) } }

pub fn App.cell(self) -> Cell { @cursor.cell(@review.game) }

// One key can both enter a figure and run a command, and each may have something to say.
fn App.say(edit self, message: Str) {
  if not @notice.is_empty() { @notice += " " }
  @notice += message
}

pub fn App.clear_notice(edit self) { @notice.clear() }

pub fn App.refuse_paste(edit self) {
  @say("The paste was refused. Text can only be pasted while a name is being edited.")
}

// Every edit goes through here, so that it's reviewed and can be undone.
fn App.change(edit self, edit_game: fn(edit Game)) {
  var game = copy @review.game
  edit_game(edit game)
  if game == @review.game { return }
  @history.push(Snapshot { game: Frozen.of(@review.game), cursor: @cursor, paper: @paper })
  @cursor = @cursor.kept_inside(game)
  @replace_game(game)
}

// Edits a figure on the paper on show, and says so if that costs it its correction.
fn App.change_reading(edit self, place: Place, edit_game: fn(edit Game, Paper)) {
  paper = @paper
  was_corrected = @review.game.correction(place) is not none
  @change(game => edit_game(edit game, paper))
  if was_corrected and @review.game.correction(place) is none {
    @say("The figure's readings changed, so its correction was dropped.")
  }
}

fn App.replace_game(edit self, take game: Game) {
  @offers.clear()
  @review = Frozen.of(Review.of(game))
  if @saving is :saved { @saving = :pending }
}

pub fn App.undo(edit self) {
  claim if (old @history).last() is some(last) {
    identical(@review.game, last.game.value)
      and identical(@history, (old @history)[..(old @history).size - 1])
      and @saving is not :saved
      and @paper == last.paper
  } else {
    identical(@review, old @review)
  }

  snapshot = @history.pop() else {
    @say("There's nothing to undo.")
    return
  }

  @replace_game(snapshot.game.value)
  @cursor = snapshot.cursor
  @paper = snapshot.paper
  @notice.clear()

  // On a name, another u would begin that name.
  if @cell() is :label(_) { @cursor.column = 1 }
}

pub fn App.mark_saved(edit self) { @saving = :saved }

pub fn App.mark_not_saved(edit self, reason: Str) { @saving = :failed(reason) }

pub fn App.move(edit self, move: Move) { @cursor = @cursor.moved(move, @review.game) }

// The figure under the cursor. An x stands where the home team's last inning would.
pub fn App.place(self) -> Place? {
  match @cell() {
    :figure(place) => place
    :x => @review.game.x_place()
    :label(_) => none
  }
}

pub fn App.type_char(edit self, char: Char) {
  if @place() is none {
    @say("Figures go to the right. Press Space to get there.")
    return
  }

  @typed.push_char(char)
}

pub fn App.cancel_typing(edit self) { @typed.clear() }

// Enters the figure that's being typed, if there is one. Returns false if it's refused.
pub fn App.finish_typing(edit self) -> Bool {
  spec before = old self
  claim @review.game.innings == before.review.game.innings
  claim if before.typed.is_empty() or not result {
    identical(@review, before.review)
  } else {
    before.place() is some(place)
      and place.parse(before.typed) is some(printed)
      and @review.game.entries.get(place)
        == Entry { readings: before.review.game.readings(place).replacing(@paper, printed) }
      and @review.game.differs_only_at(before.review.game, place)
  }

  if @typed.is_empty() { return true }
  printed = @typed_figure() catch refusal {
    @say(refusal.message(@typed))
    return false
  }

  @typed.clear()
  @enter_figure(printed)
  true
}

type Refusal = shared_x | not_in_thirds | not_a_number

fn Refusal.message(self, typed: Str) -> Text {
  match self {
    :shared_x => "That was refused, as the papers share the x. Press Esc, and erase the x first."
    :not_in_thirds => "{typed} isn't innings and thirds, as in 8.2. Press Backspace or Esc."
    :not_a_number => "{typed} isn't a number from 0 to 999. Press Backspace or Esc."
  }
}

fn App.typed_figure(self) -> Number {
  if @cell() == :x and @review.game.paper_count() > 1 { fail Refusal.shared_x }
  place = @place() else panic("only figures are typed")
  if place.parse(@typed) is some(printed) { return printed }
  fail if place.is_in_thirds() { Refusal.not_in_thirds } else { Refusal.not_a_number }
}

fn App.enter_figure(edit self, printed: Number) {
  match @cell() {
    :figure(place) => @change_reading(place, (game, paper) => game.enter(place, printed, paper))
    :x => @change_reading(@review.game.x_place(), (game, paper) => {
      game.remove_x()
      game.enter(game.x_place(), printed, paper)
    })
    :label(_) => panic("only figures are typed")
  }
}

// Takes back a digit, or else leaves the figure blank.
pub fn App.erase(edit self) {
  claim @review.game.differs_only_at((old @review).game, (old self).place())
  claim @review.game.has_x == (old @review).game.has_x
    or ((old self).cell() == :x and (old @typed).is_empty())

  if @typed.pop() is not none { return }
  match @cell() {
    :figure(place) => @change_reading(place, (game, paper) => game.erase(place, paper))
    :x => {
      @change(game => game.remove_x())
      if @review.game.paper_count() > 1 { @say("The x went from every paper.") }
    }
    :label(_) => {}
  }
}

pub fn App.enter_x(edit self) {
  claim @review.game.differs_only_at((old @review).game, (old self).place())
  claim @review.game.differs_only_at((old @review).game, (old @review).game.x_place())

  place = @review.game.x_place()
  if @place() != place {
    @say("An x can only stand in the home team's last inning.")
    return
  }

  if not @review.game.readings(place).replacing(@paper, none).is_empty() {
    @say("The x was refused, since another paper has a reading here.")
    return
  }

  @change_reading(place, (game, _) => game.overwrite_with_x())
}

pub fn App.add_paper(edit self) {
  added = Paper.of(@review.game.paper_count()) else {
    @say("Another paper was refused, since a game can have only {max_papers}.")
    return
  }

  @change(game => game.add_paper())
  @paper = added
  @say("Added paper {letter(added)}. Press t for its date and name, and p for the next paper.")
}

pub fn App.next_paper(edit self) {
  if @review.game.paper_count() == 1 { @say("There's only one paper. Press + to add another.") }
  @paper = (@paper + 1) % @review.game.paper_count()
}

// Gives the paper on show the rest of the cursor's line, as the others print it, and moves on.
pub fn App.copy_line(edit self) {
  spec before = (old @review).game
  claim if before.paper_count() == 1 {
    identical(@review, old @review) and @cursor == old @cursor
  } else {
    @review.game.is_copied_from(before, (old @cursor).line(before), old @paper)
  }

  // No reading is lost, no number comes to pass for printed, and no dispute is started.
  claim @review.game.keeps_readings_of(before)
  claim every place: Place {
    @review.game.readings(place).agreed() == before.readings(place).agreed()
  }

  // No correction is changed or dropped, and the checks get the same numbers as before.
  claim every place: Place {
    @review.game.correction(place) == before.correction(place)
      and @review.game.value(place) == before.value(place)
  }

  // If nothing is copied, there's nothing more to undo.
  claim if @review.game.has_figures_of(before) { identical(@history, old @history) }

  if @review.game.paper_count() == 1 {
    return @say("The copy was refused, since there's only one paper.")
  }

  paper = @paper
  line = @cursor.line(@review.game)
  outcomes = line.map(place => @review.game.copy_outcome(place, paper))
  copied = outcomes.count(outcome => outcome is :copied(_))
  left = outcomes.count(outcome => outcome is :left_corrected)

  @change(game => game.copy_readings(line, paper))
  if copied > 0 {
    @say("{copied.with_noun("figure was", "figures were")} copied.")
  } else if left > 0 {
    @say("None was copied.")
  } else {
    @say("That line had no figures to copy, so none was copied.")
  }

  if left > 0 {
    @say("{left.with_noun("corrected figure was", "corrected figures were")} left.")
  }

  @cursor = Cursor { ..@cursor.moved(:next_row, @review.game), column: 1 }
}

pub fn App.withdraw_paper(edit self) {
  spec before = (old @review).game
  claim if before.paper_count() == 1 {
    identical(@review, old @review)
  } else {
    @review.game.is_without_paper(before, old @paper)
  }

  if @review.game.paper_count() == 1 { return @say("The only paper can't be withdrawn.") }
  paper = @paper
  corrected_before = @review.game.correction_count()
  @change(game => game.withdraw_paper(paper))
  dropped = corrected_before - @review.game.correction_count()
  @paper = paper_a
  @say("Withdrew paper {letter(paper)}.")
  if dropped > 0 {
    @say("{dropped.with_noun("correction was", "corrections were")} dropped.")
  }

  @say("Press u to undo.")
}

pub fn App.back_to_figures(edit self) { @mode = :figures }

pub fn App.open_help(edit self) { @mode = :help }

pub fn App.start_naming(edit self, field: Field) {
  @mode = :naming(field)
  @draft = field.text(@review.game)
}

pub fn App.finish_naming(edit self) {
  spec before = (old @review).game
  claim @review.game.paper_count() == before.paper_count()
  claim if old @mode is :naming(:name(:totals(side))) {
    @review.game.has_one_more_batter(before, side)
  } else {
    @review.game.has_lines_of(before)
  }

  :naming(field) = @mode else return
  text: Text = @draft.trim()
  @change(game => match field {
    :title(paper) => game.name_paper(paper, text)
    :name(:team(side)) => game.name_team(side, text)
    :name(:player(id)) => game.name_player(id, text)
    :name(:totals(side)) => _ = game.add_player(side, :batter, text)
  })

  @mode = :figures
  if field is :name(_) { @move(:next_cell) }
}

// Adds a player below the cursor, or an inning at the end of the line score.
pub fn App.insert(edit self) {
  if @cursor.section.players() is some((side, role)) {
    row = min(@cursor.row + 1, @review.game.lineup(side, role).size)
    @change(game => { _ = game.insert_player(side, role, row) })
    @cursor = Cursor { ..@cursor, row, column: 0 }
  } else if @cursor.section == :line_score {
    @change(game => game.add_inning())
    @say("Added inning {@review.game.innings}.")
  } else {
    @say("Lines can be added to the batting and pitching, and innings to the line score.")
  }
}

// Removes the player at the cursor, or the line score's last inning.
pub fn App.delete(edit self) {
  spec before = (old @review).game
  claim every place: Place {
    @review.game.entries.get(place) == before.entries.get(place) or match place {
      :player(id, _) => Cursor { ..old @cursor, column: 0 }.cell(before) == :label(:player(id))
      :inning(_, inning) => (old @cursor).section == :line_score and inning == before.innings - 1
      :total(_, _) | :line_score(_, _) | :summary(_, _) => false
    }
  }

  var removed: Text? = none
  if Cursor { ..@cursor, column: 0 }.cell(@review.game) is :label(:player(id)) {
    name = in_full(@review.game.player_label(@review.game.player(id)))
    @change(game => if game.remove_player(id) { removed = name })
  } else if @cursor.section == :line_score {
    inning = "inning {@review.game.innings}"
    @change(game => if game.remove_inning() { removed = inning })
  }

  @say(
    if removed is some(what) {
      "Removed {what}. Press u to undo."
    } else {
      "Only a player or an inning can be removed, and one has to stay."
    }
  )
}

// Goes to the next figure that's disputed or may be a misprint, in reading order.
pub fn App.next_in_doubt(edit self) {
  doubtful = figure_cells(@review.game).filter(((_, place)) => {
    @review.suspects.has(place) or @review.game.is_disputed(place)
  })

  next = doubtful.first_where(((cursor, _)) => @cursor.is_before(cursor)) else doubtful.first()
  if next is some((cursor, _)) { @cursor = cursor } else { @say("Nothing contradicts.") }
}

// A line in the list of corrections.
pub type Correction = offer(read Offer) | suggestion(read Suggestion)

pub fn Correction.place_and_value(self) -> (Place, Number) {
  match self {
    :offer(offer) => (offer.place, offer.value)
    :suggestion(suggestion) => (suggestion.place, suggestion.value)
  }
}

// The offers for the disputes come before the suggestions.
pub fn App.corrections(self) -> List<Correction> {
  claim result.size == @offers.size + @review.suggestions.size
  claim every at, offer in @offers {
    result.get(at)?.place_and_value() == (offer.place, offer.value)
  }

  claim every at, suggestion in @review.suggestions {
    result.get(@offers.size + at)?.place_and_value() == (suggestion.place, suggestion.value)
  }

  var corrections = List<Correction>()
  for offer in @offers { corrections.push(:offer(offer)) }
  for suggestion in @review.suggestions { corrections.push(:suggestion(suggestion)) }
  corrections
}

// Opens the corrections, at the first for the figure under the cursor if there is one.
pub fn App.open_corrections(edit self) {
  @offers = disputes.offers(@review)
  corrections = @corrections()
  if not corrections.is_empty() {
    here = @place()
    first_here = corrections.find_where(correction => correction.place_and_value().0 == here)
    return @select_correction(first_here else 0)
  }

  if not @review.contradictions.is_empty() {
    @say("No single figure mends this. Press n to check each figure marked ! against the paper.")
  } else if @review.game.places().any(place => @review.game.is_disputed(place)) {
    @say("No reading fits. Press n to check each figure marked ? against the papers.")
  } else {
    @say("Nothing contradicts, so there's nothing to correct.")
  }
}

pub fn App.select_correction(edit self, index: Size) {
  (wanted, _) = @corrections()[index].place_and_value()
  (cursor, _) = figure_cells(@review.game).first_where(((_, place)) => place == wanted)
    else panic("every figure has a cell")
  @cursor = cursor
  @mode = :choosing(index)
}

pub fn App.accept_correction(edit self) {
  // The selected correction's figure takes its value, and keeps what every paper printed.
  spec before = old @review
  claim if old @mode is :choosing(index) {
    (old self).corrections().get(index)?.place_and_value() is some((place, value))
      and @review.game.value(place) == Int(value)
      and @review.game.readings(place) == before.game.readings(place)
      and @review.game.differs_only_at(before.game, place)
  } else {
    identical(@review, before)
  }

  :choosing(index) = @mode else return
  (place, value) = @corrections()[index].place_and_value()
  @change(game => game.correct(place, value))
  @mode = :figures
  @say(match @review.figure(place) {
    :corrected(none, _) => "Settled. Every paper's reading is kept, and r restores the dispute."
    :corrected(some(_), _) => "Corrected. The printed figure is kept, and r restores it."
    else => "Corrected back to the printed figure."
  })
}

pub fn App.restore_printed(edit self) {
  spec before = (old @review).game
  claim if (old self).place() is some(place) and before.entries.get(place) is some(entry) {
    @review.game.entries.get(place) == Entry { readings: entry.readings }
      and @review.game.differs_only_at(before, place)
  } else {
    @review.game.has_figures_of(before)
  }

  if @place() is some(place) and @review.game.correction(place) is not none {
    @change(game => game.set_readings(place, game.readings(place)))
  } else {
    @say("There's no correction here.")
  }
}
