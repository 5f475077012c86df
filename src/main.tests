// These tests run the real main on a fake terminal. Time is simulated, so waiting takes no time.
import sockets { FakeSignals }
import system { FakeDisk, FakeEnv, FakeLog, FakeStdin, FakeStdout }
import unix { FakeTerminal }
import ./form_tests/desk { sample_game_keys, shift_tab }

with Env = FakeEnv { vars: Map(), arguments: ["game.json"] },
  Fs, Disk = FakeDisk.new(),
  Log = FakeLog.new(),
  Signals = FakeSignals.new(),
  Stdin = FakeStdin { input: [], stays_open: true },
  Stdout, Console = FakeStdout.new(),
  Terminal = FakeTerminal.new()

// The visitors' runs in the first three innings.
fn first_innings(text: [u8]) -> List<Int?> {
  game = saved.decode(text)
  List.filled_by(3, inning => game.value(:inning(:visitors, inning)))
}

test "q saves and quits, and the next run carries on" {
  // If the q were lost, the program would rightly keep running.
  run_as_written()
  Stdin.after(1s, " 1 2q")
  expect main() == 0 and Terminal.mode is :normal
  Stdin.after(1s, "   3q")
  expect main() == 0
  expect first_innings(Fs.files["game.json"]) == [1, 2, 3]
}

test "looking at a form saves nothing" {
  run_as_written()
  Stdin.after(1s, "\t q")
  expect main() == 0 and not Fs.files.has("game.json")
}

test "keys that have nothing to do save nothing" {
  run_as_written()
  Stdin.after(1s, "7 prn{shift_tab} iq")
  expect main() == 0 and not Fs.files.has("game.json")
}

test "Ctrl-C isn't a success, and saves all but a figure that's half typed" {
  run_as_written()
  Stdin.after(1s, " 4 1\x03")
  expect main() == 130
  expect first_innings(Fs.files["game.json"]) == [4, none, none]
}

test "the game is saved and the terminal is put back after SIGTERM" {
  run_as_written()  // If the signal were lost, the program would rightly keep running.
  Stdin.after(1s, " 4 ")
  Signals.after(1100ms, :term)
  _ = main()
  expect Terminal.mode is :normal and Signals.exit_signal == :term
  expect first_innings(Fs.files["game.json"]) == [4, none, none]
}

test "a game that can't be saved says so, and is printed at the end" {
  run_as_written()
  Fs.free_bytes = 0
  Stdin.after(1s, " 4 ")
  Stdin.after(2s, "q")
  expect main() == 1 and Stdout.out.contains("Not saved")
  start = Stdout.out.find_bytes(`{"title"`) else panic("it's printed")
  expect first_innings(Stdout.out[start..]) == [4, none, none]
}

test "a file that isn't a game is left alone" {
  run_as_written()
  Fs.files["game.json"] = copy "shopping list".bytes
  expect main() == 1 and Fs.files["game.json"] == "shopping list"
  expect Log.lines.any(line => line.contains("isn't a saved game"))
}

test "it says so if there's no terminal" {
  Terminal.attached = false
  expect main() == 1 and Log.lines.any(line => line.contains("can't use the terminal"))
}

test "Alt-Backspace and Alt-D, in the date and paper or on a figure, lose no figure or inning" {
  run_as_written()
  Stdin.after(1s, sample_game_keys(is_smudged: false) + "ntChicago Tribnue")
  Stdin.after(2s, "\x1b\x7f\x1bb\x1bd")
  Stdin.after(3s, "\x1b")
  Stdin.after(4s, "\x1b\x7f\x1bd")
  Stdin.after(5s, "q")
  expect main() == 0
  game = saved.decode(Fs.files["game.json"])
  expect (game.value(:inning(:home, 5)), game.innings) == (8, 9) and game.titles == [""]
}

test "Alt-B in a name goes back a word" {
  run_as_written()
  Stdin.after(1s, "York\x1bbNew \rq")
  expect main() == 0 and saved.decode(Fs.files["game.json"]).team_name(:visitors) == "New York"
}
