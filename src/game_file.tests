import sim
import system { FakeDisk }
import tasks
import ./readings { paper_a }

with Fs, Disk, FileInfo, FileControl = FakeDisk.new()

fn titled(title: Str) -> Review {
  var game = Game.new()
  for _ in 0..8 { _ = game.remove_inning() }
  game.name_paper(paper_a, title)
  Review.of(game)
}

fn saved_title() -> Text { open("game.json").1.titles[paper_a] }

// Returns whether the game was saved.
fn try_to_save(edit file: GameFile, title: Str) -> Bool {
  file.save(titled(title)) catch _ { return false }
  true
}

test "a power cut during a save leaves the old game or the new one" {
  var file = open("game.json").0
  file.save(titled("old"))
  Disk.power_loss_after = each(0..10)
  is_saved = try_to_save(edit file, "new")
  Disk.restart(each(0..5))
  expect saved_title() == "new" or (not is_saved and saved_title() == "old")
}

test "after any faults of the disk, the next save works" {
  var file = open("game.json").0
  simulate(() => {
    for title in ["first", "second"] { _ = try_to_save(edit file, title) }
  })

  file.save(titled("last"))
  expect saved_title() == "last"
}

test "of two forms that save one file at once, one is refused" {
  if each(false, true) {
    var earlier = open("game.json").0
    earlier.save(titled("earlier"))
  }

  forms = [("Ann's", open("game.json").0), ("Bob's", open("game.json").0)]
  results = tasks.map(forms, ((title, opened)) => {
    var file = copy opened
    try_to_save(edit file, title)
  })

  expect results.count(is_saved => is_saved) == 1
  expect saved_title() == if results[0] { "Ann's" } else { "Bob's" }
}

test "a file that was deleted is saved again" {
  var file = open("game.json").0
  file.save(titled("old"))
  io.remove("game.json")
  file.save(titled("new"))
  expect saved_title() == "new"
}

test "a change is respected even if it puts back what the file held before" {
  var file = open("game.json").0
  file.save(titled("first"))
  file.save(titled("second"))

  var other = open("game.json").0
  other.save(titled("first"))
  expect not try_to_save(edit file, "third") and saved_title() == "first"
}
