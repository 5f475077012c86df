// What the screen shows, and what each key does.
import unicode
import extra/term_ui as ui
import extra/tui { Style }
import ./app { App, Correction, Field }
import ./details
import ./game { Place }
import ./grid
import ./help
import ./readings { letter }
import ./review { Review }
import ./sheet { Move }

// The form has no use for the mouse, and without it the terminal can select text. Without
// `uses_alt`, a key with Alt would come as Esc, which closes a field, and then as a command.
pub const options = ui.Options { uses_mouse: false, uses_alt: true }

pub const pane_height = 6

// This runs again after every key, so the state may change only inside a handler.
pub fn show(edit app: App) {
  header(app)
  if app.saving is :failed(reason) { ui.text("Not saved: {reason}", style: grid.suspect_style) }

  // A key with Alt is only for editing text.
  ui.intercept_keys(event => event is :key(_, mods) and mods.has_alt and app.mode is not :naming(_))
  match app.mode {
    :figures => {
      tables(app)
      details_pane(app)
      status_line(app)
      ui.on_event(event => key_of(event) is some((key, mods)) and press(edit app, key, mods))
      refuse_pastes(edit app)
    }
    :naming(field) => {
      tables(app)
      details_pane(app)
      name_input(edit app, field)
    }
    :choosing(selected) => {
      tables(app)
      correction_list(edit app, selected)
      refuse_pastes(edit app)
    }
    :help => {
      help.show()
      ui.on_event(event => {
        if key_of(event) is not some((_, :plain)) { return false }
        app.back_to_figures()
        true
      })
    }
  }
}

fn tables(app: App) {
  ui.canvas((edit frame) => grid.draw(edit frame, app))
  ui.separator()
}

fn correction_list(edit app: App, selected: Size) {
  corrections = app.corrections()
  count = corrections.size
  ui.label("Correction {selected + 1} of {count}, the likeliest first", style: Style { bold: true })
  chosen = ui.list("corrections", count, selected, height: :fixed(pane_height - 1), index => {
    ui.with_size(height: :fixed(1), (columns, _) => {
      ui.label(correction_text(app.review, corrections[index], columns))
    })
  })

  if chosen != selected { app.select_correction(chosen) }
  if ui.is_pressed(:enter, help: "accept") { app.accept_correction() }
  if ui.is_pressed(:escape, help: "leave as printed") { app.back_to_figures() }
  if app.notice.is_empty() { ui.key_help() } else { notice(app) }

  // The list takes some keys itself, and those have to clear the notice too.
  ui.intercept_keys(event => {
    if event is :key(_, _) { app.clear_notice() }
    false
  })
}

fn correction_text(review: Review, correction: Correction, columns: Size) -> Text {
  match correction {
    :offer(offer) => details.offer_text(review.game, offer, columns)
    :suggestion(suggestion) => details.suggestion_text(review, suggestion, columns)
  }
}

fn details_pane(app: App) {
  ui.with_size(height: :fixed(pane_height), (columns, _) => {
    lines = details.explain(app.review, app.cell(), columns)
    shown = if lines.size > pane_height { pane_height - 1 } else { lines.size }
    for line in lines[..shown] { ui.label(line.text, style: line.style) }
    if shown < lines.size { ui.label("  and {lines.size - shown} more checks") }
  })
}

fn name_input(edit app: App, field: Field) {
  ui.row(gap: 1, () => {
    ui.label(if field is :title(_) { "Date and paper:" } else { "Name:" }, style: Style {
      bold: true,
    })

    if ui.text_input("name", edit app.draft) { app.finish_naming() }
  })

  if ui.is_pressed(:tab) { app.finish_naming() }
  if ui.is_pressed(:escape) { app.back_to_figures() }
}

fn header(app: App) {
  review = app.review
  figures = review.game.places().map(place => review.figure(place))
  title = review.game.titles[app.paper]
  ui.row(gap: 2, () => {
    ui.label(
      if title.is_blank() { "Old Box Score Proof" } else { title },
      style: Style { bold: true },
      width: :fill,
    )
    if review.game.paper_count() > 1 {
      ui.label("Paper {letter(app.paper)}", style: Style { bold: true })
    }

    ui.label("{figures.count(figure => figure is :deduced(_))} deduced", style: grid.deduced_style)
    ui.label("{figures.count(figure => figure is :blank(_, _))} blank")
    disputes = figures.count(figure => figure is :disputed(_, _))
    if disputes > 0 { ui.label("{disputes} disputed", style: grid.disputed_style) }
    if not review.contradictions.is_empty() {
      count = review.contradictions.size.with_noun("contradiction", "contradictions")
      ui.label(count, style: grid.suspect_style)
    }
  })
}

fn status_line(app: App) {
  if app.notice.is_empty() {
    keys = match app.cell() {
      :label(:totals(_)) =>
        "Space to the figures and commands  Letters name a new batter  Tab table  ? help"
      :label(:team(_) | :player(_)) =>
        "Space to the figures and commands  Enter edit name  Tab table  ? help"
      :figure(_) | :x =>
        "Space next  Enter next line  Tab table  c corrections  u undo  ? help  q quit"
    }

    ui.label(keys, style: Style { dim: true })
  } else {
    notice(app)
  }
}

fn notice(app: App) { ui.text(app.notice, style: Style { bold: true }) }

fn refuse_pastes(edit app: App) {
  ui.on_event(event => {
    if event is not :paste(_) { return false }
    app.clear_notice()
    app.refuse_paste()
    true
  })
}

// Some terminals send Backspace as Ctrl-H. A text input knows that already.
fn key_of(event: tui.Event) -> (tui.Key, tui.Mods)? {
  match event {
    :key(:char('h'), :ctrl) => (:backspace, :plain)
    :key(key, mods) => (key, mods)
    else => none
  }
}

table move_for(key: tui.Key, mods: tui.Mods) -> Move? {
  :left      | :plain => :left
  :right     | :plain => :right
  :up        | :plain => :up
  :down      | :plain => :down
  :home      | :plain => :row_start
  :end       | :plain => :row_end
  :char(' ') | :plain => :next_cell
  :enter     | :plain => :next_row
  :tab       | :plain => :next_table
  :page_down | :plain => :next_table
  :tab       | :shift => :previous_table
  :page_up   | :plain => :previous_table
  _          | _      => none
}

type Command =
  | enter_x
  | insert
  | delete
  | name_paper
  | add_paper
  | next_paper
  | copy_line
  | withdraw_paper
  | next_in_doubt
  | correct
  | restore
  | undo
  | help
  | quit

table command_for(key: tui.Key) -> Command? {
  :char('x') => :enter_x
  :char('i') => :insert
  :char('d') => :delete
  :char('t') => :name_paper
  :char('+') => :add_paper
  :char('p') => :next_paper
  :char('=') => :copy_line
  :char('w') => :withdraw_paper
  :char('n') => :next_in_doubt
  :char('c') => :correct
  :char('r') => :restore
  :char('u') => :undo
  :char('?') => :help
  :char('q') => :quit
  _          => none
}

// Unicode doesn't count some capitals, such as Ⅷ, as letters.
fn can_begin_name(char: Char) -> Bool { unicode.is_letter(char) or unicode.is_upper(char) }

// Returns false for a key that the form has no use for.
fn press(edit app: App, key: tui.Key, mods: tui.Mods) -> Bool {
  // A printed value only goes if it's typed over or erased, or by x, w, d or u.
  spec before = old app
  claim every place: Place {
    app.review.game.readings(place) == before.review.game.readings(place)
      or (before.place() == place and (not before.typed.is_empty() or key is :backspace | :delete))
      or (key == :char('x') and place == before.review.game.x_place())
      or (key == :char('=')
        and app.review.game.readings(place).includes(before.review.game.readings(place)))
      or key is :char('w' | 'd' | 'u')
  }

  // Only those last three reach beyond the paper on show.
  claim key is :char('w' | 'd' | 'u')
    or app.review.game.differs_only_on(before.review.game, before.paper)

  // A correction is only made from the list, and never by a key on the form, unless that undoes.
  claim key == :char('u') or app.review.game.has_no_new_correction(before.review.game)

  // Wherever no figure can be typed, every letter begins a name, and leaves the game alone.
  claim if before.place() is none
      and key is :char(char)
      and unicode.is_letter(char)
      and mods == :plain {
    identical(app.review, before.review)
      and before.cell() is :label(label)
      and app.mode == :naming(:name(label))
      and app.draft == "{char}"
  }

  move = move_for(key, mods)
  command = command_for(key)
  if move is none and mods != :plain { return false }
  app.clear_notice()
  match key {
    :char(char) if can_begin_name(char) and app.cell() is :label(label) => {
      app.start_naming(:name(label))
      app.draft = "{char}"
    }
    :char(char) if char is '0'..='9' | '.' => app.type_char(char)
    :backspace | :delete => app.erase()
    :escape => app.cancel_typing()
    :enter if app.cell() is :label(label) and label is not :totals(_) =>
      app.start_naming(:name(label))
    // This isn't a letter, but it works only where the letter commands do.
    :char('+') if app.cell() is :label(_) => return false
    _ if move is some(wanted) => if app.finish_typing() { app.move(wanted) }
    _ if command is some(wanted) => if app.finish_typing() { run(edit app, wanted) }
    // Any other character is part of the figure, so that 2/3 is refused rather than read as 3.
    :char(char) if app.place() is not none => app.type_char(char)
    else => return false
  }

  true
}

fn run(edit app: App, command: Command) {
  spec before = (old app).review.game
  claim every place: Place {
    app.review.game.readings(place) == before.readings(place)
      or (command == :enter_x and place == before.x_place())
      or (command == :copy_line
        and app.review.game.readings(place).includes(before.readings(place)))
      or command is :withdraw_paper | :delete | :undo
  }

  claim command is :withdraw_paper | :delete | :undo
    or app.review.game.differs_only_on(before, (old app).paper)
  claim command == :undo or app.review.game.has_no_new_correction(before)

  match command {
    :enter_x => app.enter_x()
    :insert => app.insert()
    :delete => app.delete()
    :name_paper => app.start_naming(:title(app.paper))
    :add_paper => app.add_paper()
    :next_paper => app.next_paper()
    :copy_line => app.copy_line()
    :withdraw_paper => app.withdraw_paper()
    :next_in_doubt => app.next_in_doubt()
    :correct => app.open_corrections()
    :restore => app.restore_printed()
    :undo => app.undo()
    :help => app.open_help()
    :quit => ui.quit()
  }
}
