// What each key does.
import unicode
import extra/term_ui as ui
import extra/tui
import ./app { App }
import ./game { Place }
import ./sheet { Cell, Label, Move }
import ./view { Focus }

// The form has no use for the mouse, and without it the terminal can select text. Without
// `uses_alt`, a key with Alt would come as Esc, which closes a field, and then as a command.
pub const options = ui.Options { uses_mouse: false, uses_alt: true }

// This runs each time that the screen is drawn, so the state may change only in answer to a key.
pub fn handle(edit app: App, focus: Focus) {
  // A key with Alt is only for editing text.
  ui.intercept_keys(event => event is :key(_, mods) and mods.has_alt and focus is not :field(_, _))
  match focus {
    :cell => on_cell(edit app)
    :field(text, is_entered) => in_field(edit app, text, is_entered)
    :corrections(selected) => in_corrections(edit app, selected)
    :help => in_help(edit app)
  }
}

fn on_cell(edit app: App) {
  ui.on_event(event => key_of(event) is some((key, mods)) and press(edit app, key, mods))
  refuse_pastes(edit app)
}

// The field itself takes text, pastes, the editing keys and Enter.
fn in_field(edit app: App, text: Str, is_entered: Bool) {
  app.draft = text
  if is_entered { app.finish_naming() }
  if ui.is_pressed(:tab) { app.finish_naming() }
  if ui.is_pressed(:escape) { app.back_to_figures() }
}

// The list itself takes the keys that move its selection.
fn in_corrections(edit app: App, selected: Size) {
  if app.mode != :choosing(selected) { app.select_correction(selected) }
  if ui.is_pressed(:enter, help: "accept") { app.accept_correction() }
  if ui.is_pressed(:escape, help: "leave as printed") { app.back_to_figures() }
  refuse_pastes(edit app)

  // Every key clears the notice first, even one that the list takes.
  ui.intercept_keys(event => {
    if event is :key(_, _) { app.clear_notice() }
    false
  })
}

fn in_help(edit app: App) {
  ui.on_event(event => {
    if key_of(event) is not some((_, :plain)) { return false }
    app.back_to_figures()
    true
  })
}

fn refuse_pastes(edit app: App) {
  ui.on_event(event => {
    if event is not :paste(_) { return false }
    app.clear_notice()
    app.refuse_paste()
    true
  })
}

// Some terminals send Backspace as Ctrl-H. A text input knows that already.
fn key_of(event: tui.Event) -> (tui.Key, tui.Mods)? {
  match event {
    :key(:char('h'), :ctrl) => (:backspace, :plain)
    :key(key, mods) => (key, mods)
    else => none
  }
}

// What a key asks for on a cell.
type Action =
  | begin_name(Label, Char)
  | edit_name(Label)
  | type_char(Char)
  | erase
  | cancel_typing
  | move(Move)
  | command(Command)

fn action_for(key: tui.Key, mods: tui.Mods, cell: Cell) -> Action? {
  match key {
    :char(char) => if cell is :label(label) {
      char_on_label(char, label)
    } else {
      char_on_figure(char)
    }
    :enter => enter_on(cell)
    :backspace | :delete => :erase
    :escape => :cancel_typing
    :left => :move(:left)
    :right => :move(:right)
    :up => :move(:up)
    :down => :move(:down)
    :home => :move(:row_start)
    :end => :move(:row_end)
    :tab => :move(if mods.has_shift { :previous_table } else { :next_table })
    :page_down => :move(:next_table)
    :page_up => :move(:previous_table)
    :insert | :function(_) => none
  }
}

fn char_on_label(char: Char, label: Label) -> Action? {
  if can_begin_name(char) { return :begin_name(label, char) }
  match char {
    ' ' => :move(:next_cell)
    '=' => :command(:copy_line)
    '?' => :command(:help)
    '0'..='9' | '.' => :type_char(char)  // That only says where figures go.
    else => none
  }
}

// Unicode doesn't count some capitals, such as Ⅷ, as letters.
fn can_begin_name(char: Char) -> Bool { unicode.is_letter(char) or unicode.is_upper(char) }

fn char_on_figure(char: Char) -> Action {
  if char == ' ' { return :move(:next_cell) }

  // Whatever isn't a command is part of the figure, so that 2/3 is refused rather than read as 3.
  if command_for(char) is some(command) { :command(command) } else { :type_char(char) }
}

fn enter_on(cell: Cell) -> Action {
  match cell {
    :label(:team(side)) => :edit_name(:team(side))
    :label(:player(id)) => :edit_name(:player(id))
    :label(:totals(_)) | :figure(_) | :x => :move(:next_row)
  }
}

type Command =
  | enter_x
  | insert
  | delete
  | name_paper
  | add_paper
  | next_paper
  | copy_line
  | withdraw_paper
  | next_in_doubt
  | correct
  | restore
  | undo
  | help
  | quit

table command_for(char: Char) -> Command? {
  'x' => :enter_x
  'i' => :insert
  'd' => :delete
  't' => :name_paper
  '+' => :add_paper
  'p' => :next_paper
  '=' => :copy_line
  'w' => :withdraw_paper
  'n' => :next_in_doubt
  'c' => :correct
  'r' => :restore
  'u' => :undo
  '?' => :help
  'q' => :quit
  _   => none
}

// Returns false for a key that the form has no use for.
fn press(edit app: App, key: tui.Key, mods: tui.Mods) -> Bool {
  // A printed value only goes if it's typed over or erased, or by x, w, d or u.
  spec before = old app
  claim every place: Place {
    app.review.game.readings(place) == before.review.game.readings(place)
      or (before.place() == place and (not before.typed.is_empty() or key is :backspace | :delete))
      or (key == :char('x') and place == before.review.game.x_place())
      or (key == :char('=')
        and app.review.game.readings(place).includes(before.review.game.readings(place)))
      or key is :char('w' | 'd' | 'u')
  }

  // Only those last three reach beyond the paper on show.
  claim key is :char('w' | 'd' | 'u')
    or app.review.game.differs_only_on(before.review.game, before.paper)

  // A correction is only made from the list, and never by a key on the form, unless that undoes.
  claim key == :char('u') or app.review.game.has_no_new_correction(before.review.game)

  // Wherever no figure can be typed, every letter begins a name, and leaves the game alone.
  claim if before.place() is none
      and key is :char(char)
      and unicode.is_letter(char)
      and mods == :plain {
    identical(app.review, before.review)
      and before.cell() is :label(label)
      and app.mode == :naming(:name(label))
      and app.draft == "{char}"
  }

  if mods != :plain and (key, mods) is not (:tab, :shift) { return false }
  app.clear_notice()
  action = action_for(key, mods, app.cell()) else return false
  match action {
    :begin_name(label, char) => {
      app.start_naming(:name(label))
      app.draft = "{char}"
    }
    :edit_name(label) => app.start_naming(:name(label))
    :type_char(char) => app.type_char(char)
    :erase => app.erase()
    :cancel_typing => app.cancel_typing()
    :move(move) => if app.finish_typing() { app.move(move) }
    :command(command) => if app.finish_typing() { run(edit app, command) }
  }

  true
}

fn run(edit app: App, command: Command) {
  spec before = (old app).review.game
  claim every place: Place {
    app.review.game.readings(place) == before.readings(place)
      or (command == :enter_x and place == before.x_place())
      or (command == :copy_line
        and app.review.game.readings(place).includes(before.readings(place)))
      or command is :withdraw_paper | :delete | :undo
  }

  claim command is :withdraw_paper | :delete | :undo
    or app.review.game.differs_only_on(before, (old app).paper)
  claim command == :undo or app.review.game.has_no_new_correction(before)

  match command {
    :enter_x => app.enter_x()
    :insert => app.insert()
    :delete => app.delete()
    :name_paper => app.start_naming(:title(app.paper))
    :add_paper => app.add_paper()
    :next_paper => app.next_paper()
    :copy_line => app.copy_line()
    :withdraw_paper => app.withdraw_paper()
    :next_in_doubt => app.next_in_doubt()
    :correct => app.open_corrections()
    :restore => app.restore_printed()
    :undo => app.undo()
    :help => app.open_help()
    :quit => ui.quit()
  }
}
