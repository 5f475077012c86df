# Reviews

## 2027-01-08, at a4e7afb
**No bug was found.** These were tried on the built program, in a terminal:
- Copying, correcting, settling, retyping and undoing, where they meet each other, the x, and added or
  removed innings. Odd names and figures, and pastes of control characters and bad UTF-8.
- 60 sessions of 1,500 random keys, in windows from 1 by 1 to 200 by 70. None panicked, and each file
  was the same after it was opened and saved again.
- 200 games made from a known answer, with blanks and disputes. No fill or range ruled out the truth.
- Forms of up to 33 innings and 84 players, with any share of misprints. Five figures and `c` took at
  most 0.25 s in all.
- Files that were empty, cut short, doubled, edited by hand, linked, removed while open, or open in two
  forms. Ctrl-C, four signals, and closing the terminal just after a change.

### For the owner to decide
The notes allow each of these, but they could hurt a user. The worst is first. `⏎` is Enter, and
"the ticket's game" is `Chicago⏎0 0 1 0 2 0 0 1 0 4⏎Boston⏎2 0 0 0 0 8 0 0 x 5` and Space.

1. **Work that can't be saved is lost if the terminal is closed.** Open one file in two forms, and
   change it in one. Whatever is then typed in the other shows "Not saved", and can't be saved under
   another name. `q` prints it as one line of 17 KB of JSON, which does open if it's put in a file.
   Closing the terminal leaves no copy. Should it go to a second file?
2. **A figure on one paper removes another paper's x, with no message.** In the ticket's game, press `+`,
   and type 0 in Boston's ninth. Paper A now shows `(0)` there, the details say "A lacks it", and neither
   the screen nor the file has the x or a dispute. The other way round, an x is refused. Should this be
   refused too?
3. **`=` undoes a correction that the second paper only repeats.** In the ticket's game, accept `8→3`,
   press `+`, and `=` on Boston's line. The correction goes and the contradiction is back. The message
   says that one was dropped, but not which, and the line has scrolled away. This is open in NOTES.md.
4. **A suggestion can need a disputed figure to be what no paper printed.** In the ticket's game, press
   `+`, type 3 in Boston's first, and press `c`. The papers say 2 and 3 there, so the sixth would be 3 or
   2. The likeliest correction is `8 → 5`, with "0 to 5 would do". Once it's accepted, the only offer for
   the first is 0, "in no paper". So Enter on both gives two figures that nothing supports.
5. **A name can't begin with a mark, as a pinch hitter's often does.** `*Smith` becomes `Smith`, and
   `"Doc" White` becomes `Doc" White`, with no message. After a mark and a space the letters are commands,
   so `* doyle` on Kelly's name removes Kelly's line, and the next letter clears the message. Esc and `u`
   bring it back. Pressing Enter before the name avoids all this.
6. **Two misprints can give a wrong fill that looks like any other,** as README.md's limits say. Type
   `Chicago⏎0 0 1 0  0 0 1 0 9`, with 9 for the batters' total runs too, and the true 4 for the home
   pitcher's. The fifth inning shows `[7]` for a true 2, and nothing in the line score is marked. Only
   "1 contradiction", in the top line, warns of it there.

### What's called proved
In a scratch copy, each of these slips left all 223 claims proved, and each failed the tests:
- Removing a player also removes the later lines, or adding an inning leaves just one. The claims see
  the stored figures, and not whether their lines are still on the form and so in the file.
- A blank's range is drawn as `[4]`, like a deduction. The claim shares `range_text` with the code.
- The grid always draws paper A, the list words every suggestion as the first, or the top line leaves
  out a lone contradiction.

## 2027-01-08, second review, at b63eb18
**Two bugs were found,** both in reading keys. These were tried on the built program, in tmux:
- 300 games made from a known answer, with one to four papers, disputes, corrections and up to three
  misprints, against a separate solver written from README.md's checks. Given the suspects on show, every
  cell matched on the screen and in the file, so no fill was missed and no range was too wide. The offers
  matched in the games that add up, and the suggestions in the 118 that one figure could mend, and both
  were in the right order. Enter accepted the line that was selected.
- Ctrl and Alt keys, on a figure and while editing. Typing on past the ninth batter.
- Ctrl-Z, then `fg` or closing the terminal. Saving during steady typing, and keeping a file's mode.
- Odd file names, a missing folder, and redirected input and output.
- Files whose names have wide letters, combining marks, escape codes or 200,000 letters, at 80 columns.

### Bugs
`⏎` and "the ticket's game" are as above.

1. **Alt-Backspace, while the date and paper is being typed, erases a printed figure with no message.**
   - Input: in the ticket's game, press `n` to reach Boston's `8!`, and type `tChicago Tribnue`. Press
     Alt-Backspace (bytes 1b 7f, or `M-BSpace` in tmux), as one does in a shell to take back a word.
   - Right answer: the word goes, or nothing happens. A key that's pressed in that field shouldn't change
     a figure, and the program is there to keep what the paper printed.
   - What it did: the field closes, its text is lost, and the 8 is erased. The sixth shows `[3]`, the
     contradiction is gone, and the file has `"origin": "deduced"` and no 8. `u` brings the 8 back, but
     only if the loss is noticed before quitting.
   - Likewise, Alt-D in that field removes the ninth inning, though it says so. Alt-B, while a team's
     name is being edited, replaces the whole text with `b`.
2. **Where Backspace sends Ctrl-H, a digit that was taken back is saved as printed.**
   - Input: after `stty erase '^H'`, start a new game. With `⌫` as byte 08, type `Chicaf⌫go⏎8⌫3` and Space.
   - Right answer: Chicago's first inning is 3, or else the figure is refused. The same key has just
     worked in the name, and the form's own message for a bad figure says "Press Backspace".
   - What it did: the name is `Chicago`, but the inning shows `83`, with no message, and the file has
     `{"origin": "printed", "value": 83}`.

### For the owner to decide
1. **A tenth batter's name, typed without `i`, runs commands and can withdraw a paper unseen.** Enter on
   the ninth batter's figures leads to the Totals label, in the names' column, where NOTES.md lets every
   command work. In the ticket's game, press `+`, `p`, Tab and Down nine times, and type `Brown⏎`. The `w`
   withdraws paper A with all 19 figures, the `n` replaces that message, and the file is saved so. `u` on
   a figure brings it back. `Murphy` there undoes the last change, and there's no redo. Should the label
   take letters as a name does, and refuse them?
2. **The file doesn't say that a game fails to add up, or which figures are suspect.** In the first
   review's case 6, the wrong `[7]` is saved as deduced, and the contradicting 9 and 4 as plainly printed.
   So someone who takes figures from the file has no warning at all. Should it record the contradictions?
