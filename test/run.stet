// Types into the built program, PROGRAM, on a terminal of its own, and checks what it draws.
import exec
import io
import settings
import tasks
import extra/tui

// `screen` is a terminal emulator, on which the program's output is played.
type Form { child: exec.Child, screen: tui.Pane }

fn Form.open() -> Form {
  program = settings.program("PROGRAM") else panic("PROGRAM isn't set")
  options = exec.Start {
    input: :terminal,
    output: :terminal,
    rows: 24,
    columns: 80,
    input_permit: exec.any_input(),
  }

  :started(child) = exec.start("{program} game.json", options) else panic("it didn't start")
  var form = Form { child, screen: tui.Pane.new(80, 24, 0) }
  form.press("", "Line score")
  form
}

// Types the keys, and waits for the screen to show the words, however they're spaced.
fn Form.press(edit self, keys: Str, words: Str) {
  terminal = Exec.stream(@child, :input) else panic("it has no terminal")
  terminal.add(keys.bytes)
  while not @screen.frame(0).text().words().list().join(" ").contains(words) {
    output = tasks.limit_waits(2m, () => terminal.next()) catch _ { none }
    _ = @screen.push(output else panic("it didn't show {words}, but {@screen.frame(0).text()}"))
  }
}

fn Form.quit(edit self) {
  terminal = Exec.stream(@child, :input) else panic("it has no terminal")
  terminal.add("q".bytes)

  // Read to the end, since it can't end while the terminal's buffer is full.
  while tasks.limit_waits(2m, () => terminal.next()) is not none {}
  if not exec.wait_for_end(@child) is :exited(0) { panic("it didn't end cleanly") }
}

// This follows the example in README.md.
fn fill_a_blank_and_correct_a_misprint() {
  var form = Form.open()
  form.press("Chicago\r0 0 1 0  0 0 1 0 4\r", "Chicago 0 0 1 0 [2] 0 0 1 0 4")
  form.press("Boston\r2 0 0 0 0 8 0 0 x 5 ", "Boston 2 0 0 0 0 8! 0 0 x 5!")
  form.press("c", "8 → 3 Boston, runs in inning 6; the digits look alike")
  form.press("\r", "Boston 2 0 0 0 0 8→3 0 0 x 5")
  form.quit()
  if not io.read_text("game.json").contains(`"printed": 8`) { panic("the printed 8 was lost") }

  form = Form.open()
  form.press("", "Chicago 0 0 1 0 [2] 0 0 1 0 4 · · Boston 2 0 0 0 0 8→3 0 0 x 5")
  form.press(" ", "q quit")
  form.quit()
}

// This follows README.md too, from where that example ends.
fn settle_a_dispute() {
  var form = Form.open()
  form.press("\x1b[B      r", "Boston 2 0 0 0 0 8! 0 0 x 5!")
  form.press("+3n", "Boston (2) (0) (0) (0) (0) 3? (0) (0) x (5)")
  form.press("", "disputed, and the checks allow only 3 A printed 8, B printed 3.")
  form.press("c", "? → 3 Boston, runs in inning 6; from B")
  form.press("\r", "(0) 3✓ (0)")
  form.quit()

  form = Form.open()
  form.press("", "Paper A")
  form.press("", "0 8→3 0")
  form.press("\x1b[B      r", "0 8? 0")
  form.quit()
  dispute = `{ "origin": "disputed", "readings": { "A": 8, "B": 3 } }`
  if not io.read_text("game.json").words().list().join(" ").contains(dispute) {
    panic("the dispute wasn't saved")
  }
}

// Paper B has only its disputed 3 so far.
fn copy_the_line_score() {
  var form = Form.open()
  form.press(" p\x1b[H=", "9 figures were copied.")
  form.press("=", "8 figures were copied.")
  form.quit()

  form = Form.open()
  form.press(" p", "Chicago 0 0 1 0 [2] 0 0 1 0 4 · · Boston 2 0 0 0 0 3? 0 0 x 5")
  form.quit()
}

fn edit_with_alt_and_ctrl_h() {
  var form = Form.open()
  form.press("Yorj\x08k\x1bbNew \r8\x083 ", "New York 3 ·")
  form.press("\x1b[DtChicago Tribnue\x1b\x7fTribune", "Date and paper: Chicago Tribune")
  form.press("\x1b", "q quit")
  form.press("\x1b\x7f\x1bd 1", "8 9 R H E New York 3 1_")
  form.quit()
}

fn paste_among_long_names() {
  var form = Form.open()
  form.press("d\x1b[200~{"e".repeat(10_000)}\x1b[201~\r7", "7_")
  form.press("\x1b[200~2 dq\x1b[201~", "The paste was refused.")
  form.press("{" ".repeat(9)}1n", "e… runs by inning = line score: 7+? = 1")
  form.press("c", "e…, runs in inning 1; 0 to 1 would do; the digits look alike")
  form.press("\r", "7→1")
  form.quit()
}

// The longest game on record had 33 innings. This one also uses 60 batters and 20 pitchers a side.
fn copy_a_huge_game() {
  var form = Form.open()
  form.press(" " + "i".repeat(24), "Added inning 33")
  form.press(
    "\t{" i".repeat(51)}\t{" i".repeat(51)}\t{" i".repeat(19)}\t{" i".repeat(19)}",
    "Home pitching",
  )
  form.press("\t\t\t{"Z\r4 1 1\r".repeat(60)} 240 59 ", "Totals 240 59! [60]")
  form.press("c", "Correction 1 of 61")
  form.press("\r", "Z 4 1→0 1")

  // Three more papers each have their own idea of every visitor's at-bats.
  form.press("\x1b[D", "at-bats: printed as 4")
  for (at_bats, letter) in [(3, "B"), (2, "C"), (0, "D")] {
    form.press("+{"{at_bats}\x1b[B".repeat(60)}n", "{letter} printed {at_bats}")
  }

  form.press("c", "Correction 1 of 180")
  form.press("\r", "59 disputed")
  form.press("w", "Withdrew paper D. 1 correction was dropped.")

  // Paper B has the rest of their last four lines, and the totals, as A does.
  form.press("p\t{"\x1b[A".repeat(5)}=====\x1b[A", "Totals 240 59 [60]")
  form.press("\x1b[HBrown\r0 0 0 ", "Brown 0 0 0")
  form.quit()
}

fn main() {
  fill_a_blank_and_correct_a_misprint()
  settle_a_dispute()
  copy_the_line_score()
  io.remove("game.json")
  edit_with_alt_and_ctrl_h()
  io.remove("game.json")
  paste_among_long_names()
  io.remove("game.json")
  copy_a_huge_game()
}
