// The x at the end of a line score, which says that the home team didn't bat in the last inning.
// It belongs to the game, and not to any one paper.
part of game

// Where the x stands, or would stand.
pub fn Game.x_place(self) -> Place { :inning(:home, @innings - 1) }

pub fn Game.innings_batted(self, side: Side) -> Size {
  if side == :home and @has_x { @innings - 1 } else { @innings }
}

// Erases every paper's reading there, and any correction.
pub fn Game.overwrite_with_x(edit self) {
  @has_x = true
  @set_readings(@x_place(), Readings {})
}

// Leaves that inning blank.
pub fn Game.remove_x(edit self) { @has_x = false }
