// The state of the form, and what the user can do to it. This knows nothing of keys or the screen.
import ./game { Game }
import ./review { Review }
import ./sheet { Cell, Cursor, Move }

pub type App {
  // The state is copied for every key, so what's large is frozen.
  pub readonly review: Frozen<Review>,
  pub readonly cursor: Cursor = Cursor {},
}

pub fn App.new(take game: Game) -> App { App { review: Frozen.of(Review.of(game)) } }

pub fn App.cell(self) -> Cell { @cursor.cell(@review.game) }

pub fn App.move(edit self, move: Move) { @cursor = @cursor.moved(move, @review.game) }
