import ./readings { paper_a }

test "a new form has nine innings, and nine batters and a pitcher on each side" {
  game = Game.new()
  side = each(Side.all)
  expect game.innings_batted(side) == 9 and game.entries.is_empty()
  expect game.lineup(side, :batter).size == 9 and game.lineup(side, :pitcher).size == 1
  expect Set.of(game.places()).size == 2 * (9 + 3 + 10 * 9 + 6 + 6)
}

test "figures stay with their player as lines come and go" {
  var game = Game.new()
  [first, second, ..] = game.lineup(:home, :batter) else panic("there are nine")
  game.enter(:player(first.id, :hits), 1, paper_a)
  game.enter(:player(second.id, :hits), 2, paper_a)

  added = game.insert_player(:home, :batter, 1)
  expect game.remove_player(first.id)
  expect game.lineup(:home, :batter)[..2].map(player => player.id) == [added, second.id]
  expect game.entries.keys() == [:player(second.id, :hits)]
}

test "a table keeps its only line, and a game its only inning" {
  var game = Game.new()
  expect not game.remove_player(game.lineup(:home, :pitcher)[0].id)
  for _ in 0..8 { expect game.remove_inning() }
  expect not game.remove_inning() and game.innings == 1
}

test "a correction keeps the printed value, and can be taken back" {
  var game = Game.new()
  place = Place.total(:home, :runs)
  game.enter(place, 3, paper_a)
  game.correct(place, 8)
  game.correct(place, 5)
  expect game.entries[place] == Entry { readings: Readings.only_in_a(3), correction: 5 }
  game.correct(place, 3)
  expect game.entries[place] == Entry { readings: Readings.only_in_a(3) }
}

test "a figure reads back as it's written" (value: Number) {
  place = each(Place.total(:home, :runs), Place.player(PlayerId(0), :outs_pitched))
  expect place.parse(place.format(value)) == value
}

test "only innings pitched have thirds" {
  innings = Place.player(PlayerId(0), :outs_pitched)
  expect innings.parse("8.2") == 26 and innings.parse("0.1") == 1 and innings.parse("9.0") == 27
  expect innings.parse(each("8.3", "8.", ".", "8.1.1", "333.1", "")) is none
  expect Place.total(:home, :runs).parse(each("1.0", "1000", "-1", "9".repeat(30))) is none
}

test "a new or erased reading drops the correction, and leaves the other papers alone" {
  var game = Game.new()
  place = Place.total(:home, :runs)
  game.add_paper()
  game.enter(place, 8, paper_a)
  game.correct(place, 3)
  game.erase(place, 1)
  expect game.correction(place) == 3
  game.enter(place, 3, 1)
  expect game.is_disputed(place) and game.readings(place).values() == [8, 3]
  game.correct(place, 3)
  expect game.value(place) == 3
  game.erase(place, 1)
  expect game.entries[place] == Entry { readings: Readings.only_in_a(8) }
}

test "a reading is copied only where the paper lacks one and the others agree" {
  var game = Game.without_players(9, ["A", "B", "C"])
  places = List.filled_by(5, inning => Place.inning(:home, inning))
  [_blank, agreed, own, disputed, elsewhere] = places else panic("there are five")
  for place in [agreed, own, disputed, elsewhere] { game.enter(place, 8, 2) }
  game.enter(own, 3, 1)
  game.enter(disputed, 3, paper_a)

  var expected = copy game
  expected.enter(agreed, 8, 1)
  game.copy_readings(places[..4], 1)
  expect game == expected
}
