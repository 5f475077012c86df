// The page that ? opens. It has to fit in 80 columns by 24 rows.
import extra/term_ui as ui
import extra/tui { Style }
import ./game { summary_stats }
import ./grid

const keys: List<(Text, Text)> = [
  ("0-9 . Delete", "type or erase a figure; innings pitched are 8, 8.1 or 8.2"),
  ("Space Enter", "next cell, next line; skip what you can't read"),
  ("arrows Tab", "move about, next table (also Shift-Tab, Home and End)"),
  ("A-Z a-z", "on a name, type it (Enter edits it); on Totals, add a batter"),
  ("=", "on any cell, copy a line's uncorrected figures from other papers"),
]

const commands: List<(Text, Text)> = [
  ("+  p  w", "add a paper, turn to the next paper, withdraw this paper"),
  ("t  x", "this paper's date and name, mark the last inning as not batted"),
  ("i  d", "insert or delete a player, or in the line score an inning"),
  ("n  c  r", "next suspect or dispute, choose a correction, take it back"),
  ("u  q", "undo, quit; the game is saved as you go"),
]

pub fn show() {
  heading = Style { bold: true }
  ui.column(height: :fill, () => {
    ui.label("Keys", style: heading)
    for (key, action) in keys { define(key, action) }
    ui.label(
      "Commands, on any cell but a name or Totals (from those, press Space first)",
      style: heading,
    )
    for (key, action) in commands { define(key, action) }
    ui.row(gap: 3, () => {
      ui.label("Marks", style: heading)
      ui.label("3 printed")
      ui.label("[3] deduced", style: grid.deduced_style)
      ui.label("3! suspect", style: grid.suspect_style)
      ui.label("3→8 corrected", style: grid.corrected_style)
      ui.label("· 0-2 1+ blank", style: grid.blank_style)
    })

    ui.row(gap: 3, () => {
      ui.label("  (3) only in other papers")
      ui.label("8? disputed", style: grid.disputed_style)
      ui.label("? disputed, and not in this paper", style: grid.disputed_style)
    })

    ui.label(
      "  3✓ settled as this paper printed it   →3 corrected, and not in this paper",
      style: grid.corrected_style,
    )
    ui.label("Summary", style: heading)
    ui.row(() => {
      for stats in summary_stats.chunks(3) {
        ui.column(() => {
          for stat in stats { ui.label("  {stat.heading.pad_end(6)}{stat.noun}") }
        })
      }
    })

    ui.label("A blank is unknown, not 0. Type 0 for what didn't happen, and give every player")
    ui.label("a line, even one that can't be read, or the totals will force wrong figures.")
  })

  ui.label("Press any key to go back.", style: Style { dim: true })
}

fn define(term: Str, meaning: Str) { ui.label("  {term.pad_end(13)}{meaning}") }
