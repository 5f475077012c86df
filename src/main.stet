// boxscore FILE
//
// A full-screen form for copying an old box score. The game is saved in FILE as it changes.
import cli
import io
import screen_io { ScreenIo }
import system
import terminal
import extra/term_ui as ui
import ./app { App }
import ./game_file { GameFile }
import ./keys
import ./saved
import ./view

// A form for copying an old box score, which fills in smudged figures and points to misprints. The
// game is kept in FILE, which is created if it's new. Press ? in the form for its keys.
data Options { file: cli.File }

Options is cli.Cli { file as "FILE" }

// How long the program has to finish after a signal such as SIGTERM.
const time_to_stop = 5s
const save_interval = 250ms

type State { app: App, file: GameFile }

fn save_changes(edit state: State) {
  // The game only counts as saved once the one on the screen has been written.
  claim if state.app.saving is :saved and old state.app.saving is not :saved {
    any GameFile.save(_, review) returned _ { identical(review, state.app.review.value) }
  }

  if state.app.saving is :saved { return }
  state.file.save(state.app.review) catch e {
    state.app.mark_not_saved(e.reason)
    return
  }

  state.app.mark_saved()
}

// Takes over the terminal, runs the view until it ends, and then puts the terminal back.
fn run_on_screen(edit state: State) -> ui.Ending {
  (ending, received) = terminal.full_screen(time_to_stop, screen => with ScreenIo = screen.io() {
    ui.run(edit state, keys.options, (edit draft, edit provider) => with ui.View = edit provider {
      focus = view.draw(draft.app)
      keys.handle(edit draft.app, focus)

      // A save that fails is tried again, for as long as the form is open.
      if draft.app.saving is not :saved and ui.every("save", save_interval) {
        save_changes(edit draft)
      }
    })
  })

  // If a signal stopped the program, it exits by that signal once main has returned.
  if received is some(signal) { Signals.exit_with_signal(signal) }
  ending
}

fn complain(message: Str) -> u8 { io.report(1, "boxscore: {system.unquoted_line(message)}") }

fn main() -> u8 {
  options = cli.read<Options>("boxscore") catch e { return cli.report(e) }
  (file, game) = game_file.open(options.file.path()) catch e { return complain(e.reason) }
  var state = State { app: App.new(game), file }
  ending = run_on_screen(edit state) catch e {
    return io.report(1, "boxscore: can't use the terminal: {e}")
  }

  save_changes(edit state)
  if state.app.saving is :failed(reason) {
    Console.print(saved.encode(state.app.review))
    return complain("can't save the game, so it's printed above: {reason}")
  }

  match ending {
    :quit => 0
    :interrupted => 130  // as a shell reports Ctrl-C
  }
}
