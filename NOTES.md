# Notes

## Open questions about the spec
- **Which figures and checks?** The spec names only runs. The form takes the usual columns of an old
  box score, and uses only checks that every game obeys, even one that was cut short. So it never
  assumes that the last half-inning had three outs, or that a fielder was credited with every out.
- **What is filled while the figures contradict each other?** Strictly, no number is then possible.
  The form sets the suspect figures aside, and fills what the rest still force.
- **Is a correction ever applied unasked?** No. The statistician accepts it, and can take it back.

## Rules that must always hold
1. A blank is filled only when the checks leave one whole number possible.
2. Narrowing a blank never rules out a number that the checks allow.
3. I can always tell a deduced figure from a printed one, on the screen and in the saved game.
4. A suggested correction satisfies every check that involves that figure.
5. Correcting a figure never loses what the paper printed.
6. No blank is filled on the strength of a figure that is under suspicion.
7. The game that I saved is the game that I get back, and a file that can't be read is left alone.
