# Notes

## Rules that must always hold
1. A blank is filled only when the checks leave one whole number possible, and narrowing it never rules
   out a number that they allow.
2. No blank is filled on the strength of a suspect. In a game that adds up, no figure is a suspect.
3. No dispute is settled unasked, and until I settle it, nothing is filled or narrowed on the strength
   of its readings.
4. On the screen and in the saved game, I can always tell which paper printed what, and what was deduced.
5. A suggestion, or an offer to settle a dispute, satisfies every check that involves that figure, with
   the fills and ranges that are on show when it's listed.
6. Correcting a figure never loses what any paper printed, and nor does adding or removing another
   line or inning.
7. Typing, erasing or correcting on one paper, or withdrawing it, never changes another paper's readings.
   With several papers, entering a figure never removes the x.
8. Typing or editing a name that begins with a letter, or the date and paper, never changes a reading,
   a correction, an inning or which papers there are. It removes no line, and adds one only from the
   Totals label.
9. Copying a line never changes or removes a reading or a correction, and adds no reading outside that
   line and the paper on show. One `u` takes back the whole copy, and an `=` that copies nothing leaves
   nothing to undo.
10. The game that I saved is the game that I get back, and a file that can't be read is left alone.
11. At 80 columns or more, no line of the details or the corrections loses a number, or part of one.
12. Nothing that I can type ends in a panic.

## Other rules that a user would notice
These are the ones that neither SPEC.md nor README.md gives.

### Typing
- The form uses only checks that every game obeys, even one that was cut short.
- The top line of the line score is whoever batted first, even if that was the home team.
- A figure is a whole number from 0 to 999. Innings pitched are typed as 8, 8.1 or 8.2, and are held,
  checked and saved as outs.
- A character that isn't a command counts as part of the figure, so 2/3 or 8⅔ is refused.
- On a name or the Totals label, `?` and `=` are the only commands. The screen offers no other there, and
  says what letters do and how to reach the rest. While a name, or the date and paper, is being edited,
  those two are part of the text.
- Entering a name that was begun on the Totals label, even if it's been rubbed out, adds the line and goes
  to its first figure, and one `u` takes back both. Esc adds nothing. Enter on the label itself goes to
  the next line.
- Text can be pasted while a name, or the date and paper, is being edited. Otherwise a paste on any
  cell, or among the corrections, is refused with a message. It changes nothing, not even a
  half-typed figure.
- While a name, or the date and paper, is being edited, Alt with Backspace or D cuts a word, and with B,
  F, Left or Right moves by one. Any other key with Alt does nothing, and nor does any elsewhere. A key
  that comes within 50 ms of Esc counts as one with Alt, since a terminal sends them alike.
- Undo shows the paper where the change was made. Where it would leave the cursor on a name or the Totals
  label, it goes to that line's first figure.

### The x
- An x is refused while another paper has a reading there.
- With several papers, a figure over the x is refused on any of them, with a message that says to erase
  the x first. Erasing it says that it went from every paper. With one paper, a figure replaces the x.
- Adding an inning moves an x to the new last inning. Removing one moves an x back, but never over a
  figure, since that would lose what the paper printed. Then the x is dropped.

### Papers
- The form opens on paper A. Removing a line or an inning removes every paper's readings of it.
- `+` adds an empty paper at the end and shows it. After `w`, paper A is shown, and later papers move up
  a letter. A fifth paper is refused, and so is withdrawing the only one.
- Readings that all agree count as printed. If any differ, the figure is disputed, however many agree.
  A dispute isn't a contradiction.
- Typing over a figure is a new reading of the paper on show, even if the number is the same. Any new,
  erased or withdrawn reading drops the figure's correction, with a message. Erasing on a paper
  that lacks the figure does nothing.
- `=` says how many figures it copied, or that there was none. Either way, the cursor goes to the first
  figure of the next line, or an x in its place, and from the last line round to the first. The corrected
  figures that it counts as left are those that this paper lacks.
- A half-typed figure is entered before `=` copies, and is undone separately. If it's refused, or there's
  only one paper, nothing is copied and the cursor stays.

### Suspects, suggestions and offers
- The suspects are the figures that have a suggestion, and every figure in a contradiction that has none.
  If the other figures still contradict each other, those that do are suspects too. What the rest still
  force is filled.
- If several values would mend a figure, the nearest is suggested, and the range is shown beside it.
- A figure isn't suggested if another would mend all of the same contradictions and more, or if blaming
  it would show a fill or a range that rules out its correction.
- Suggestions are ordered by how many contradictions they mend, then by how few papers print the figure,
  whether just one value would do, whether it goes back to a reading, whether the digits look alike,
  and how small the change is from the figure as it stands. A paper counts if it has any reading of it.
- Likeness is judged against any of a figure's readings, and never a correction of it. A suggestion to
  go back to a reading says "as printed" in place of "the digits look alike".
- A dispute is offered each reading that the checks allow. If none fits and they leave just one number,
  of at most 999, that's offered as "in no paper".
- A dispute's details give what the checks allow with the suspects set aside, as for a blank. A number
  "in no paper" is never offered on a suspect's strength.
- Offers come before suggestions: first the disputes with one offer and then the rest, each in the form's
  order. Within a dispute, the value in most papers comes first, and then the earliest letter.
- An accepted offer is a correction, even if a paper printed that value. `r` takes it back on all papers.
- An accepted correction counts as known. What's deduced from it says so, on the screen and in the file.
- In a line of the details or the corrections that's too long, the longest names are cut first, to as
  few as four columns. If that isn't enough, it's worded more briefly ("could be", "0 to 3 fits",
  "mends 2"), and then the figure goes by its column's heading. "Given a correction" and the advice
  stay whole.

### The file
- With several papers, the file gives each title under its paper's letter, and a disputed figure has no
  value. With one paper, the file has no letters.
- A file is refused if a figure's readings don't bear out its origin, or name a paper that isn't there.
- Deduced figures and ranges in a file are worked out again when it's opened, and never believed.
- A file isn't written until something changes, and never over another program's change. A game that
  still can't be saved at the end is printed as JSON, and the exit code is 1.
- Ctrl-C and signals save the game, without a figure or a name that was still being typed.
