# Old Box Score Proof

A full-screen form for copying old baseball box scores from blurry newspapers. It narrows the figures
that you can't read, fills those that the arithmetic forces, and points to likely misprints.

    stet release -o out/boxscore
    out/boxscore game.json

The game is saved in that file as you go, as JSON that gives each number's origin. Press `?` for the
keys. On a team's or player's name every letter begins the name, and on the Totals label it begins a new
last batter's. So press Space there to reach the letter commands, such as `q` to quit.

## Try it
Type these two lines. `⏎` is Enter, and Space moves to the next cell, so two spaces leave a blank.

    Chicago⏎0 0 1 0  0 0 1 0 4⏎
    Boston⏎2 0 0 0 0 8 0 0 x 5

Press Space. Chicago's fifth inning has been filled in, and Boston's line doesn't add up:

    Line score           1    2    3    4    5    6    7    8    9    R    H    E
    Chicago              0    0    1    0   [2]   0    0    1    0    4    ·    ·
    Boston               2    0    0    0    0    8!   0    0    x    5!   ·    ·

Press `c` for the corrections, and Enter to accept the likeliest, which is that the 8 was a 3.

| Printed | Deduced | Suspect | Corrected | Blank |
|-|-|-|-|-|
| `3` | `[3]` | `8!` | `8→3` | `·`, `0-2` or `1+` |

A blank means unknown, so type 0 for what didn't happen. Give every batter and pitcher a line (`i`
adds one), even if it can't be read, since the totals are shared among the lines that are there.

## Comparing papers
A game can have up to four papers, A to D, which share its names, lines and innings. `+` adds one, `p`
turns to the next, `w` withdraws the one on show, and `t` gives it its date and name. They share the x
too, so to put a figure in its place, first erase it, which takes it from every paper.

Say that another paper gives Boston 3 in the sixth. Press `r` to take the correction back, `+` for
paper B, and type `3`. Then press `n`, which goes to the next dispute or suspect:

    Line score           1    2    3    4    5    6    7    8    9    R    H    E
    Chicago             (0)  (0)  (1)  (0)  [2]  (0)  (0)  (1)  (0)  (4)   ·    ·
    Boston              (2)  (0)  (0)  (0)  (0)   3?  (0)  (0)   x   (5)   ·    ·

    Boston, runs in inning 6: disputed, and the checks allow only 3
    A printed 8, B printed 3.

The checks treat a disputed figure as a blank, but only you can settle it. Press `c` for the offers:

    ? → 3  Boston, runs in inning 6; from B

Enter accepts that as a correction. The sixth then shows `3✓` on paper B and `8→3` on A, and `r` brings
the dispute back.

| On a paper that | Agreed on 3 | Disputed | Settled as 3 |
|-|-|-|-|
| printed 3 | `3` | `3?` | `3✓` |
| printed 8 | | `8?` | `8→3` |
| lacks the figure | `(3)` | `?` | `→3` |

Where a paper prints a line as the others do, press `=` on any cell of it. Each figure that this paper
lacks becomes its own reading, and the cursor goes to the next line, so you can press `=` down a table.
Type any figure that differs first: `3=` on Boston's sixth gives paper B `2 0 0 0 0 3? 0 0 x 5`. One `u`
takes back the whole copy.

Only what the other papers agree on is copied, and never a deduction, a dispute or a corrected figure.
The message says how many corrected figures were left, counting settled disputes. You can still type this
paper's reading of one, which drops its correction.

With several papers, the file gives each reading under its letter, as in
`{"origin": "disputed", "readings": {"A": 8, "B": 3}}`.

## The checks
- Each batting and fielding column adds up to its total, and the line score's R, H and E are those totals.
- The runs by inning add up to the line score's.
- The pitchers' hits, runs, walks and strikeouts add up to the other team's totals.
- A batter's hits and strikeouts don't exceed their at-bats, a pitcher's earned runs their runs, or a
  team's runs batted in its runs.
- A team makes three outs an inning, or up to three in the game's last half-inning. Its outs are the
  other team's outs pitched, and also that team's putouts plus any outs credited to nobody (NPO).
- The scorer's proof: AB + BB + HBP + sacrifices + interference = R + LOB + outs.

## What's proved
The proofs are about the answers that the program works out, and hold whenever it doesn't panic. That
it never panics, and that the screen shows those answers in the right places, are only tested.

**The checks** allow just the numbers that the list above does, on a form of any shape.
src/scoring.stet is that list as the prover reads it.

**Blanks,** given the figures that aren't marked suspect:
- A blank is filled only with a number that the checks allow, and only if they allow no other.
- The range given for a blank leaves out no number that the checks allow.
- The checks that are given as a blank's reasons are enough to keep it in that range.

**Misprints:**
- A contradiction is found just when no numbers in the blanks can meet the checks. The checks
  in it really can't all be met, and without any one of them the rest could be.
- A game that adds up has no suspects and no suggestions.
- Every figure that has a suggestion is a suspect. If no suggestion mends a contradiction, all of its
  figures are suspects. If the other figures add up, there are no more suspects.
- A suggestion changes one figure, and all the checks that involve it can then be met together, by
  the fills and ranges that are shown in their blanks. The other checks can be met too, apart from
  those in a contradiction that the figure has no part in. A dispute counts as a blank here, so a
  suggestion may fit none of its readings.
- If just one figure is wrong, its true value is at most 999, and a contradiction shows, then that
  figure is among the suggestions, and no fill or range rules out what really happened.

**Papers and disputes:**
- The checks are given no number for a figure whose readings differ, until it has a correction. So no
  fill or range rests on those readings. A disputed figure is never filled, and its range is as sound
  as a blank's.
- Only accepting a correction, or undo, can correct a figure or mark a dispute as settled.
- Every offer is for a disputed figure, and meets its checks just as a suggestion does. That's checked
  for each offer as the list is opened.
- No key on the form changes another paper's readings, except `d`, `u` and `w`.
- With several papers, entering a figure never removes the x that they share. Only erasing it, `d` or
  undo can.
- Withdrawing a paper keeps the others' titles and readings, in order, and drops the corrections of
  just the figures that it printed.
- With several papers, copying a line gives the one on show each reading in that line that it lacks and
  the others agree on, unless the figure is corrected, and adds no other. It changes or removes no
  reading or correction, and starts no dispute.
- One undo takes back a whole copy. If nothing was copied, there's nothing more to undo.

**Printed values:**
- Accepting a suggestion or an offer gives its figure its value, keeps what every paper
  printed, and changes no other figure. Restoring takes back only the correction under the cursor.
- Typing, erasing and `x` change only the figure under the cursor. Removing a player or an inning
  loses only that player's or inning's figures. Adding one, naming and moving change none.
- Every change since the file was opened can be undone, and undo brings back the game as it was before.
- No key on the form loses a printed value, except by typing over it, erasing it, `x`, `w`, `d` or `u`.
- On any cell that takes no figure, any letter begins a name and leaves the game alone. Entering a name,
  or the date and paper, changes no figure, and adds or removes no paper or inning. A new batter's name
  adds one last line to that team's batting, and no other line is added, removed or moved.

Apart from that last rule, these proofs wouldn't notice a whole line or inning dropping off the form.
That none does unless you remove it is only tested.

**Origins and saving:**
- A printed, corrected, disputed or deduced figure has the mark of its true origin. A paper's own figure
  starts with its number, and one that's deduced or only in other papers never does. That a blank's
  range can't be mistaken for any of these is only tested.
- The JSON that's made for the file reads back as the same game: the same papers, names and innings,
  and the same readings and correction in each cell. So a deduced figure comes back as a blank.
- A change leaves the game due to be saved, and the save that clears that is of the game on the screen.

## What's checked as it runs
The solver itself isn't proved. Its answers are checked on every call, by code that is, so a fault in
it would cause a panic and not a wrong fill, range or suggestion. The proofs about blanks and
misprints rest on that.

## What's only tested
- That the checks are true of baseball, on games that are played out a batter at a time, and that each
  has the right title.
- That nothing you can type causes a panic. The solver needs the checks to be totally unimodular, which
  a test shows for forms of 72 shapes, whatever their figures. Others accept suggestions and press
  keys at random, on forms that are thick with misprints.
- That every forced blank is filled, and that ranges are as narrow as they can be.
- Which figures are suggested when there are several misprints, the order of the suggestions, and
  which of them are said to look like the printed figure.
- That every reading that fits is offered, when a number that's in no paper is, the order of the offers,
  and which papers the offers and the details name.
- Which paper is on show after each key, and the messages for a refusal, a copy, an erased x or a
  dropped correction.
- That the line which `=` copies holds just the figures of that player, team or totals.
- Which action each key asks for, apart from a letter that begins a name, which keys the screen offers, and
  which cell the cursor is on. That typing, naming, erasing, adding and removing take effect at all,
  since their proofs only limit what they may change.
- That a paste is refused and changes nothing, unless a name is being edited.
- That a key with Alt does nothing but edit the text of a name, or of the date and paper, and that Ctrl-H
  does just what Backspace does.
- That each figure is drawn for the paper on show, with the right digits, in its own row and column, and
  never in part. That each line of the corrections describes the one that Enter accepts there.
- That from 80 columns up, each line of the details and the corrections shows all of its numbers,
  however long the names are.
- That each deduction and range is written to its own place in the file.
- Writing and reading the file, including power cuts, a full disk and two forms on one file.

## Limits
- A misprint that breaks no check can't be noticed, and a blank that's deduced from it will be wrong.
- A fill can be wrong while the game doesn't add up. With two or more misprints, one of them may escape
  suspicion even though a contradiction shows, so check the fills against the paper until the game adds up.
- While a dispute's checks depend on a suspect, its offers have to fit that suspect as it stands. So the
  right reading may not be offered until the suspect is mended.
- A second misprint can put an accepted correction in doubt again. A correction meets its checks with
  the fills and ranges on show when it's offered, but accepting it can fill more blanks.
