# Notes

## Open questions about the spec
None.

## Rules that must always hold
1. A blank is filled only when the checks leave one whole number possible.
2. Narrowing a blank never rules out a number that the checks allow.
3. I can always tell a deduced figure from a printed one, on the screen and in the saved game.
4. A suggested correction, or an offer to settle a dispute, satisfies every check that involves that
   figure, with the fills and ranges that are on show when it's offered.
5. Correcting a figure never loses what any paper printed, and nor does adding or removing another
   line or inning.
6. No blank is filled on the strength of a figure that is under suspicion.
7. The game that I saved is the game that I get back, and a file that can't be read is left alone.
8. In a game that adds up, no figure is under suspicion.
9. Nothing that I can type ends in a panic.
10. Typing or editing a name that begins with a letter, or the date and paper, never changes a reading,
    a correction, an inning or which papers there are. It removes no line, and adds one only from the
    Totals label.
11. At 80 columns or more, no line of the details or the corrections loses a number, or part of one.
12. No dispute is settled unasked, and until I settle it, nothing is filled or narrowed on the strength
    of its readings.
13. Typing, erasing or correcting on one paper, or withdrawing it, never changes another paper's readings.
14. On the screen and in the saved game, I can always tell which paper printed what, and what was deduced.
15. Copying a line never changes or removes a reading that any paper already has, and adds none outside
    that line and the paper on show.
16. One `u` takes back a whole copy. An `=` that copies nothing leaves nothing to undo.
17. With several papers, entering a figure never removes the x.
18. Copying a line never changes or drops a correction.

## Other rules that a user would notice
- The form takes the usual columns of an old box score, and uses only checks that every game obeys,
  even one that was cut short. So it never assumes that the last half-inning had three outs, or that a
  fielder was credited with every out.
- The top line of the line score is whoever batted first, even if that was the home team.
- A figure is a whole number from 0 to 999. Innings pitched are typed as 8, 8.1 or 8.2, and are held,
  checked and saved as outs.
- A character that isn't a command counts as part of the figure, so 2/3 or 8⅔ is refused.
- Text can be pasted while a name, or the date and paper, is being edited. Otherwise a paste on any
  cell, or among the corrections, is refused with a message. It changes nothing, not even a
  half-typed figure.
- While a name, or the date and paper, is being edited, Alt with Backspace or D cuts a word, and with B,
  F, Left or Right moves by one. Any other key with Alt does nothing, and nor does any elsewhere. A key
  that comes within 50 ms of Esc counts as one with Alt, since a terminal sends them alike.
- Ctrl-H is Backspace everywhere.
- A game has one to four papers, A to D. They share the names, lines, innings and x, so removing a line
  or an inning removes every paper's readings of it. Each has its own date and paper. The form opens on A.
- `+` adds an empty paper at the end and shows it. `w` withdraws the one on show and shows A, and later
  papers move up a letter. A fifth paper is refused, and so is withdrawing the only one.
- `=`, on any cell of a line, gives the paper on show a reading of each figure there that it lacks and
  the other papers agree on. A message says how many, or that there was none. Either way, the cursor goes
  to the first figure of the next line, or an x in its place, and from the last line round to the first.
- `=` never copies a deduction, a dispute or a corrected figure. If this paper lacks any corrected figures
  in the line, settled disputes included, the message also says how many were left.
- A half-typed figure is entered before `=` copies, and is undone separately. If it's refused, or there's
  only one paper, nothing is copied and the cursor stays.
- An x is refused while another paper has a reading there.
- With several papers, a figure over the x is refused on any of them, with a message that says to erase
  the x first. Erasing it says that it went from every paper. With one paper, a figure replaces the x.
- Readings that all agree count as printed. If any differ, the figure is disputed, however many agree.
  The checks treat it as a blank, but it's never filled, and it isn't a contradiction.
- Typing over a figure is a new reading of the paper on show, even if the number is the same. Any new,
  erased or withdrawn reading drops the figure's correction, with a message. Erasing on a paper
  that lacks the figure does nothing. Only a suggestion or an offer can become a correction.
- A dispute is offered each reading that the checks allow. If none fits and they leave just one number,
  of at most 999, that's offered as "in no paper".
- A dispute's details give what the checks allow with the suspects set aside, as for a blank. An offer
  must also fit the suspects as they stand, so a reading in that range may have to wait until a suspect
  is mended. A number "in no paper" is never offered on a suspect's strength.
- Offers come before suggestions: first the disputes with one offer and then the rest, each in the form's
  order. Within a dispute, the value in most papers comes first, and then the earliest letter.
- An accepted offer is a correction, even if a paper printed that value. `r` takes it back on all papers.
- If several values would mend a figure, the nearest is suggested, and the range is shown beside it.
- A figure isn't suggested if another would mend all of the same contradictions and more.
- A figure isn't suggested if blaming it would show a fill or a range that rules out its correction.
- Suggestions are ordered by how many contradictions they mend, then by how few papers print the figure,
  whether just one value would do, whether it goes back to a reading, whether the digits look alike,
  and how small the change is from the figure as it stands. A paper counts if it has any reading of it.
- Likeness is judged against any of a figure's readings, and never a correction of it. A suggestion to
  go back to a reading says "as printed" in place of "the digits look alike".
- The suspects are the figures that have a suggestion, and every figure in a contradiction that has none.
  If the other figures still contradict each other, those that do are suspects too.
- While the figures contradict each other, the suspects are set aside, and what the rest still force is
  filled. If two misprints share a check, one of them can stay trusted, and a fill can be wrong.
- A correction is never applied unasked. The statistician accepts it, and can take it back.
- Accepting a correction can fill more blanks, and then a second misprint can break one of its checks
  again. It's offered all the same.
- An accepted correction counts as known. What's deduced from it says so, on the screen and in the file.
- In a line of the details or the corrections that's too long, the longest names are cut first, to as
  few as four columns. If that isn't enough, it's worded more briefly ("could be", "0 to 3 fits",
  "mends 2"), and then the figure goes by its column's heading. "Given a correction" and the advice
  stay whole.
- Adding an inning moves an x to the new last inning. Removing one moves an x back, but never over a
  figure, since that would lose what the paper printed. Then the x is dropped.
- A name keeps the capitals and small letters that were typed.
- On a name or the Totals label, `?` and `=` are the only commands. The screen offers no other there, and
  says what letters do and how to reach the rest. While a name, or the date and paper, is being edited,
  those two are part of the text.
- A letter on the Totals label begins the name of that team's new last batter. Entering it, even if it's
  been rubbed out, adds the line and goes to its first figure, and one `u` takes back both. Esc adds
  nothing. Enter on the label itself goes to the next line.
- Undo goes back as far as the opening of the file, and shows the paper where the change was made. Where
  it would leave the cursor on a name or the Totals label, it goes to that line's first figure.
- With several papers, the file gives each title and reading under its paper's letter. A disputed figure
  has the origin "disputed" and no value. With one paper, the file has no letters.
- A file is refused if a figure's readings don't bear out its origin, or name a paper that isn't there.
- Deduced figures and ranges in a file are worked out again when it's opened, and never believed.
- A file isn't written until something changes, and never over another program's change. A game that
  still can't be saved at the end is printed as JSON, and the exit code is 1.
- Ctrl-C and signals save the game, without a figure or a name that was still being typed.
