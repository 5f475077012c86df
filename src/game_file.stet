// The file that holds a game. It's replaced whole, and never if someone else has changed it.
import io
import ./game { Game }
import ./review { Review }
import ./saved

pub type GameFile {
  path: Path,
  // What the file held when it was last read or saved.
  seen: Frozen<List<u8>>? = none,
  // What a save that failed may or may not have written over that.
  written: Frozen<List<u8>>? = none,
}

pub type FileProblem { pub readonly reason: Text }

// A file that doesn't exist yet holds a blank form.
pub fn open(path: Path) -> (GameFile, Game) {
  contents = io.read(path) catch e {
    if e.reason is :missing { return (GameFile { path }, Game.new()) }
    fail FileProblem { reason: e.unquoted() }
  }

  game = saved.decode(contents) catch e {
    fail FileProblem { reason: "{path.display()} isn't a saved game: {e.reason}" }
  }

  (GameFile { path, seen: Frozen.of(contents) }, game)
}

pub fn GameFile.save(edit self, review: Review) {
  contents = saved.file_contents(review)
  path = copy @path
  io.update(path, current => {
    if current is some(bytes) {
      if not holds(@seen, bytes) and not holds(@written, bytes) {
        fail FileProblem { reason: "another program has changed the file" }
      }

      @seen = Frozen.of(copy bytes)
    }

    @written = Frozen.of(contents)
    contents
  }) catch io.Error(e) {
    fail FileProblem { reason: e.unquoted() }
  }

  @seen = @written.take()
}

fn holds(version: Frozen<List<u8>>?, bytes: [u8]) -> Bool {
  version is some(contents) and contents.value == bytes
}
