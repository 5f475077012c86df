# Old Box Score Proof

This program is for people who copy old baseball box scores from blurry newspapers. You type what you
can read into a form that fills the terminal, and leave the rest blank. The form knows which totals must
agree. It fills in a blank when only one number is possible, points to likely misprints, and saves the
game with the origin of each number.

## Copying a game
Build the program, and give it the name of a new file. Use a terminal of at least 80 columns by 24 rows.

    stet release -o out/boxscore
    out/boxscore game.json

The cursor starts on the visiting team's name. Type these two lines, where `⏎` is Enter. Space moves to
the next cell, so the two spaces in Chicago's line skip an inning that can't be read.

    Chicago⏎0 0 1 0  0 0 1 0 4⏎
    Boston⏎2 0 0 0 0 8 0 0 x 5

Press Space to enter the last figure. The form has deduced that Chicago scored 2 in the fifth. It has
also found a *contradiction*, since Boston's innings add up to 10 and not 5. The figures that may be
misprints are called *suspects*, and are marked with `!`.

    Line score           1    2    3    4    5    6    7    8    9    R    H    E
    Chicago              0    0    1    0   [2]   0    0    1    0    4    ·    ·
    Boston               2    0    0    0    0    8!   0    0    x    5!   ·    ·

Press `c` to list the *suggestions*. Each is a change to one figure that would mend a contradiction, and
the likeliest comes first.

    8 → 3  Boston, runs in inning 6; the digits look alike
    5 → 10  Boston line score, runs

Press Enter to accept the first. The sixth now shows `8→3`, because a correction keeps what was printed.
A figure is only ever corrected when you accept a line of this list.

The batting, pitching and summary tables are below the line score, and are typed in the same way. The
game is saved as you go, and running the same command opens it again.

### Reading the form
| Printed | Deduced | Suspect | Corrected | Blank |
|-|-|-|-|-|
| `3` | `[3]` | `8!` | `8→3` | `·`, or its possible range, as in `0-2` or `1+` |

The *details*, at the bottom of the screen, say where the figure under the cursor came from, and list its
*checks*, which are the sums that it has to fit. A check is marked ✓ if it's met, and · if it has a blank.
✗ marks a check that's part of a contradiction. It can stand beside `4 = 4`, since it may take several
checks to show that something is wrong.

### The keys
| Key | What it does |
|-|-|
| Space, Enter, Tab | Go to the next cell, line or table. The arrows move too. On a name, Enter edits it. |
| Backspace, Ctrl-H, Delete | Take back a digit, or erase the figure. |
| `x` | Say that the home team didn't bat in the last inning. |
| `i`, `d` | Add or remove a player's line, or in the line score an inning. |
| `n`, `c`, `r` | Go to the next figure in doubt, list the corrections, or take one back. |
| `t` | Give the paper's date and name. |
| `u` | Undo, as far back as the opening of the file. |
| `?`, `q` | Show all of the keys, or quit. |

The letters are commands only on a figure. On a team's or player's name, any letter begins the name,
which is kept in the capitals and small letters that you type. On the Totals label under the batters, it
begins the name of a new last batter. So from those cells, press Space before a command.

### Things to watch as you type
- A blank means unknown, so type 0 for what didn't happen.
- Give every batter and pitcher a line, even if it can't be read, since the totals are shared among the
  lines that are there.
- Pitching has no Totals label. Press `i` on one of the first pitcher's figures before you type a second
  pitcher, or he's typed over the next table's first line.
- A name that begins with a mark, such as `*Smith`, needs Enter first. For a tenth batter, `i` comes
  before that, so from the Totals label press Space, `i` and Enter.

## Comparing papers
A game can be copied from up to four papers, A to D, which share its names, lines and innings. `+` adds a
paper, `p` turns to the next, and `w` withdraws the one on show. They share the x too, so to put a figure
in its place, first erase it, which takes it from every paper.

What one paper printed for a figure is its *reading*, and a figure whose readings differ is *disputed*.
To go on with the example, say that another paper gives Boston 3 in the sixth. With the cursor still
there, press `r` to take the correction back, `+` for paper B, `3` for its reading, and then `n`.

    Line score           1    2    3    4    5    6    7    8    9    R    H    E
    Chicago             (0)  (0)  (1)  (0)  [2]  (0)  (0)  (1)  (0)  (4)   ·    ·
    Boston              (2)  (0)  (0)  (0)  (0)   3?  (0)  (0)   x   (5)   ·    ·

    Boston, runs in inning 6: disputed, and the checks allow only 3
    A printed 8, B printed 3.

The checks treat a disputed figure as a blank, but it's never filled, since only you can settle it. Press
`c` to list the *offers*, which are the values that could settle a dispute.

    ? → 3  Boston, runs in inning 6; from B

Enter accepts that as a correction. The sixth then shows `3✓` on paper B and `8→3` on A, and `r` would
bring the dispute back.

| On a paper that | Agreed on 3 | Disputed | Settled as 3 |
|-|-|-|-|
| printed 3 | `3` | `3?` | `3✓` |
| printed 8 | | `8?` | `8→3` |
| lacks the figure | `(3)` | `?` | `→3` |

Where a paper prints a line as the others do, you needn't type it again. Type any figure that differs,
and then press `=` on any cell of the line. In the example, that gives paper B `2 0 0 0 0 3✓ 0 0 x 5`.
The figures that this paper lacked become its own readings, and the cursor goes to the next line, so you
can press `=` down a table. One `u` takes back a whole copy.

Only what the other papers agree on is copied, and never a deduced, disputed or corrected figure. The
message says how many corrected figures were left, counting settled disputes. You can still type this
paper's reading of one, which drops its correction.

## The saved file
The file is JSON, and gives each figure's origin, as in `{"origin": "printed", "value": 8}`. With several
papers it gives each reading under its letter, as in `{"origin": "disputed", "readings": {"A": 8, "B": 3}}`.

The file doesn't record contradictions or suspects, so someone who takes figures from it gets no warning
that a game doesn't add up. Open the game in the form to see that.

If the file can't be written, or another program has changed it, the screen shows "Not saved". That work
is lost if the terminal is closed. Quit with `q` instead, which prints the game, and put that text in a file.

## What the form can get wrong
- A misprint that breaks no check can't be noticed, and a figure that's deduced from it will be wrong.
- With two or more misprints, one of them may escape suspicion even though a contradiction shows. So
  check the deduced figures against the paper until the game adds up.
- A suggestion can need a disputed figure to be what no paper printed, so check disputes against the
  papers first.
- An offer has to fit the suspects as they stand, so the right reading may not be offered until a suspect
  has been mended.
- Accepting a correction can fill more blanks, and a second misprint can then put it in doubt again.

## The checks
- Each batting and fielding column adds up to its total, and the line score's R, H and E are those totals.
- The runs by inning add up to the line score's.
- The pitchers' hits, runs, walks and strikeouts add up to the other team's totals.
- A batter's hits and strikeouts don't exceed their at-bats, a pitcher's earned runs their runs, or a
  team's runs batted in its runs.
- A team makes three outs an inning, or up to three in the game's last half-inning. Its outs are the
  other team's outs pitched, and also that team's putouts plus any outs credited to nobody (NPO).
- Everyone who came to bat scored, was left on base or was put out, which is the scorer's proof:
  AB + BB + HBP + sacrifices + interference = R + LOB + outs.

## What's proved
The program is written in Stet, and `stet prove` shows that these statements hold for every game. They're
about the answers that it works out, and hold unless it panics, which is to stop at a bug of its own.

**The checks** allow just the numbers that the list above does, on a form of any shape.

**Blanks.** Taking the figures that aren't suspects as right, a blank is filled only if the checks allow
that number and no other. A range leaves out no number that they allow, and the checks that are given as
its reasons are enough to force it. The readings of a disputed figure play no part until you settle it.

**Misprints.** A contradiction is found just when no numbers in the blanks could meet the checks, and it
names no check that it could do without. A game that adds up has no suspects or suggestions. In any
other, a figure is a suspect if it has a suggestion, or is in a contradiction that has none, and there are
no more suspects if the rest add up. If just one figure is wrong, its true value is at most 999 and a
contradiction shows, then it has a suggestion, and no deduction or range rules out what really happened.

**Corrections.** A suggestion changes one figure, and all of that figure's checks can then be met within
the ranges on show. So can the other checks, apart from those in a contradiction that it has no part in.
Nothing is corrected or settled unless you accept it, or undo back to it. Accepting a correction, or taking
it back, keeps what every paper printed and changes no other figure.

**Your typing.** No key on the form loses a reading, unless you type over it, erase it, or press `x`, `w`,
`d` or `u`. Typing, erasing and `x` change only the figure under the cursor, and `d` loses only the figures
of that player or inning. A letter on a name or the Totals label begins a name and leaves the game alone.
Entering a name changes no figure, and adds or removes no paper, inning or line, apart from a new batter's.
Every change can be undone, and undo brings back the game as it was.

**Papers.** Only `d`, `u` and `w` can change the readings of a paper that isn't on show, and only erasing,
`d` and `u` can remove an x that several share. Withdrawing a paper keeps the others' titles and readings,
and drops the corrections of just the figures that it printed. Copying a line adds just the readings that
are described above, changes no other reading or correction, and is one step to undo, or none if nothing
was copied.

**Origins and saving.** A printed, corrected, disputed or deduced figure is given the mark of its true
origin, and neither a deduction nor another paper's figure can pass for this paper's own. The JSON that's
made for the file reads back with the same papers, names, innings, readings and corrections. A change
only counts as saved once the game on the screen has been written.

## What's checked as it runs
The solver that does the arithmetic isn't itself proved. Its answers are checked on every call, by code
that is, so a fault in it would cause a panic and not a wrong number. The proofs about blanks, misprints
and suggestions rest on that. Likewise, each time that the list is opened, every offer is checked to meet
its figure's checks as a suggestion must.

## What's only tested
`stet test --scripts` tries the rest, on chosen examples and on random games and keys.

- The checks are true of baseball, in games that are played out a batter at a time, and have the right titles.
- Nothing that you can type causes a panic. The solver needs a property of the checks, called total
  unimodularity, which a test shows for forms of 72 shapes.
- Every blank that's forced is filled, and each range is as narrow as it can be.
- The right figures are suggested when there are several misprints, and every reading that fits is offered.
  The list is in the right order, and each of its lines describes what Enter accepts there.
- Each key does what this page says, moves to the right cell and paper, and gives the right message. The
  proofs mostly limit what a key may change, and wouldn't notice a whole line or inning dropping off
  the form, or `=` taking the wrong figures for a line.
- A paste, or a key with Alt, changes nothing but the text that's being edited, and Ctrl-H is Backspace.
- Each figure is drawn whole, with the right digits, in its own row and column, for the paper on show. A
  range can't be mistaken for a figure, and from 80 columns up, long names push no number out of the
  details or the list.
- Each deduction and range is written to its own place in the file. A power cut, a full disk or a second
  form on the same file doesn't spoil what was saved.
