// What has to hold whichever keys are pressed.
import random
import ../ballpark { played_game, scribbled, smudged, with_more_papers }
import ../game { Side }
import ../readings { paper_a }
import ../review { Review }
import ../saved
import ./desk { Desk, any_keys, down, end, home, odd_names, shift_tab }

test "any keys can be pressed on a screen of any size, and then undone" (
  seed: u64,
  choices: List<u8>,
  columns: u8,
  rows: u8,
) {
  game = smudged(played_game(seed), seed, 0.1)
  var desk = Desk.new(game, (columns % 100, rows % 40))
  for choice in choices { desk.type_keys(any_keys[choice % any_keys.size]) }
  desk.type_keys("\x1b")
  desk.type_keys(end + "u".repeat(2 * choices.size))
  expect desk.app.review.game == game
}

test "no keys cause a panic among misprints and odd names, and the game can then be reopened" (
  seed: u64,
  name: Text,
) {
  set_time_limit(120s)
  var rng = random.new(seed), game = scribbled(seed)
  if each(false, true) { game = with_more_papers(game, seed) }
  names = odd_names + [name]
  game.name_paper(paper_a, rng.sample(names, 1)[0])
  for side in Side.all { game.name_team(side, rng.sample(names, 1)[0]) }
  for player in copy game.players { game.name_player(player.id, rng.sample(names, 1)[0]) }

  var desk = Desk.new(game, (rng.below(100), rng.below(40)))
  keys = any_keys + ["c\r", "c{down}\r", "nr", "n999 ", "n333 ", home, shift_tab, "?"]
  for _ in 0..25 { desk.type_keys(rng.sample(keys, 1)[0]) }

  contents = saved.file_contents(desk.app.review)
  expect saved.file_contents(Review.of(saved.decode(contents))) == contents
}
