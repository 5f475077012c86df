# Old Box Score Proof

A full-screen form for copying old baseball box scores from blurry newspapers. It narrows the figures
that you can't read, fills those that the arithmetic forces, and points to likely misprints.

    stet release -o out/boxscore
    out/boxscore game.json

The game is saved in that file as you go, as JSON that gives each number's origin. Press `?` for the
keys, and `q` to quit.

## Try it
Type these two lines. `⏎` is Enter, and Space moves to the next cell, so two spaces leave a blank.

    Chicago⏎0 0 1 0  0 0 1 0 4⏎
    Boston⏎2 0 0 0 0 8 0 0 x 5

Press Space. Chicago's fifth inning has been filled in, and Boston's line doesn't add up:

    Line score           1    2    3    4    5    6    7    8    9    R    H    E
    Chicago              0    0    1    0   [2]   0    0    1    0    4    ·    ·
    Boston               2    0    0    0    0    8!   0    0    x    5!   ·    ·

Press `c` for the corrections, and Enter to accept the likeliest, which is that the 8 was a 3.

| Printed | Deduced | Suspect | Corrected | Blank |
|-|-|-|-|-|
| `3` | `[3]` | `8!` | `8→3` | `·`, `0-2` or `1+` |

A blank means unknown, so type 0 for what didn't happen. Give every batter and pitcher a line (`i`
adds one), even if it can't be read, since the totals are shared among the lines that are there.

## The checks
- Each batting and fielding column adds up to its total, and the line score's R, H and E are those totals.
- The runs by inning add up to the line score's.
- The pitchers' hits, runs, walks and strikeouts add up to the other team's totals.
- A batter's hits and strikeouts don't exceed their at-bats, a pitcher's earned runs their runs, or a
  team's runs batted in its runs.
- A team makes three outs an inning, or up to three in the game's last half-inning. Its outs are the
  other team's outs pitched, and also that team's putouts plus any outs credited to nobody (NPO).
- The scorer's proof: AB + BB + HBP + sacrifices + interference = R + LOB + outs.

## What's proved
These are about the checks as src/checks.stet lists them, and the figures that aren't marked suspect.
- A blank is filled only with a number that the checks allow, and only if they allow no other.
- The range given for a blank leaves out no number that the checks allow.
- No figure that has a suggested correction is used to fill or narrow a blank.

These hold whether or not figures are suspect.
- A suggestion changes one figure, and all the checks that involve it can then be met together.
- Applying a correction keeps the printed value, and changes no other figure.
- Each figure is handed to the screen and to the file with its true origin. A saved figure stands for
  just what was entered, so a deduced one stands for a blank.

The solver itself isn't proved. Its answers are checked on every call, by code that is, so a fault in
it would cause a panic and not a wrong fill, range or suggestion.

## What's only tested
- That the checks are true of baseball, on games that are played out a batter at a time.
- That every forced blank is filled, that ranges are as narrow as they can be, and that a lone misprint
  which breaks a check is among the suggestions. So is the order of the suggestions.
- The keys, the marks on the screen, the JSON text, and saving, including power cuts, a full disk and
  two forms on one file.

A misprint that breaks no check can't be noticed, and a blank that's deduced from it will be wrong.
