// Plays games a batter at a time, and keeps score. This knows nothing of the checks, so its box
// scores show whether they're true of baseball.
import random { Rng }
import ./game { Game, Innings, Number, Place, PlayerId, Side, Stat, line_score_stats }
import ./readings { paper_a }

type Ballpark { game: Game, rng: Rng, turns: Map<Side, Int> = Map() }

// Returns a box score in which every figure is printed and right.
pub fn played_game(seed: u64) -> Game {
  var rng = random.new(seed), game = Game.without_players(rng.between(1, 12))
  for side in Side.all {
    for row in 0..rng.between(1, 12) { _ = game.insert_player(side, :batter, row) }
    for row in 0..rng.between(1, 3) { _ = game.insert_player(side, :pitcher, row) }
  }

  if rng.chance(0.4) { game.overwrite_with_x() }
  for place in game.places() { game.enter(place, 0, paper_a) }

  var park = Ballpark { game, rng }
  last_half = game.innings + game.innings_batted(:home) - 1
  for half in 0..=last_half {
    is_cut_short = half == last_half and park.rng.chance(0.4)
    outs = if is_cut_short { park.rng.below(3) } else { 3 }
    park.play_half(Side.all[half % 2], half / 2, outs)
  }

  park.game
}

// Blanks each figure with this chance.
pub fn smudged(game: Game, seed: u64, chance: F64) -> Game {
  var rng = random.new(seed), blurry = copy game
  for place in game.places() {
    if rng.chance(chance) { blurry.erase(place, paper_a) }
  }

  blurry
}

pub fn printed_at(game: Game, place: Place) -> Number {
  game.reading(place, paper_a) else panic("paper A prints it")
}

// One figure of the home team's batter in this row.
pub fn home_batter(game: Game, row: Size, stat: Stat) -> Place {
  :player(game.lineup(:home, :batter)[row].id, stat)
}

fn Ballpark.count(edit self, place: Place) {
  @game.enter(place, printed_at(@game, place) + 1, paper_a)
}

fn Ballpark.credit(edit self, id: PlayerId, stat: Stat) {
  side = @game.player(id).side
  @count(:player(id, stat))
  @count(:total(side, stat))
  if line_score_stats.has(stat) { @count(:line_score(side, stat)) }
}

fn Ballpark.any_player(edit self, side: Side, role: game.Role) -> PlayerId {
  (@rng.choice(@game.lineup(side, role)) else panic("no table is empty")).id
}

fn Ballpark.play_half(edit self, side: Side, inning: Size, outs_to_make: Int) {
  var outs = 0, runners = Deque<PlayerId>()
  while outs < outs_to_make or (outs < 3 and @rng.chance(0.5)) {
    lineup = @game.lineup(side, :batter)
    batter = lineup[(@turns.get(side) else 0) % lineup.size].id
    @turns.increment(side)
    pitcher = @any_player(side.opponent(), :pitcher)
    if @reaches_base(side, batter, pitcher) {
      runners.push_back(batter)
    } else {
      @put_out(side, pitcher)
      outs += 1
    }

    while outs < 3 and runners.size > @rng.below(4) {
      runner = runners.pop_front() else break
      if @rng.chance(0.2) {
        @put_out(side, pitcher)
        outs += 1
      } else {
        @credit(runner, :runs)
        @count(:inning(side, inning))
        @count(:player(pitcher, :runs))
        if @rng.chance(0.7) { @count(:player(pitcher, :earned_runs)) }
        if @rng.chance(0.8) { @credit(batter, :runs_batted_in) }
      }
    }
  }

  for _ in runners { @count(:summary(side, :left_on_base)) }
}

fn Ballpark.reaches_base(edit self, side: Side, batter: PlayerId, pitcher: PlayerId) -> Bool {
  play = @rng.below(30)
  if play >= 6 { @credit(batter, :at_bats) }
  match play {
    0..=2 => {
      @credit(batter, :walks)
      @count(:player(pitcher, :walks))
    }
    3 => @count(:summary(side, :hit_by_pitch))
    4 => @count(:summary(side, :interference))
    5 => {
      @count(:summary(side, :sacrifices))
      return false
    }
    6..=11 => {
      @credit(batter, :hits)
      @count(:player(pitcher, :hits))
    }
    12 => @credit(@any_player(side.opponent(), :batter), :errors)
    13..=16 => {
      @credit(batter, :strikeouts)
      @count(:player(pitcher, :strikeouts))
      return play == 13  // The catcher dropped the third strike.
    }
    else => return false
  }

  true
}

fn Ballpark.put_out(edit self, side: Side, pitcher: PlayerId) {
  @count(:summary(side, :outs))
  @count(:player(pitcher, :outs_pitched))
  if @rng.chance(0.03) { return @count(:summary(side, :uncredited_outs)) }
  @credit(@any_player(side.opponent(), :batter), :putouts)
  if @rng.chance(0.5) { @credit(@any_player(side.opponent(), :batter), :assists) }
}

// A blank form of this shape, with as many lines on one side as on the other.
pub fn blank_form(innings: Innings, batters: Int, pitchers: Int, has_x: Bool) -> Game {
  var game = Game.without_players(innings)
  for side in Side.all {
    for row in 0..batters { _ = game.insert_player(side, :batter, row) }
    for row in 0..pitchers { _ = game.insert_player(side, :pitcher, row) }
  }

  if has_x { game.overwrite_with_x() }
  game
}

// A small form with figures that were typed at random, so that misprints are thick on it.
pub fn scribbled(seed: u64) -> Game {
  var rng = random.new(seed)
  var game = blank_form(rng.between(1, 3), rng.between(1, 3), rng.between(1, 2), rng.chance(0.3))
  legible = rng.float()
  most = rng.between(1, 6)
  for place in game.places() {
    if not rng.chance(legible) { continue }
    game.enter(place, if rng.chance(0.02) { 999 } else { rng.between(0, most) }, paper_a)
  }

  game
}

// Adds up to three papers. Each copies some of the figures, differs on a few, and has some that the
// others lack.
pub fn with_more_papers(take game: Game, seed: u64) -> Game {
  var rng = random.new(~seed)
  for paper in 1..=rng.between(1, 3) {
    game.add_paper()
    (copied, altered) = (rng.float(), 0.3 * rng.float())
    for place in game.places() {
      if rng.chance(altered) {
        game.enter(place, rng.below(6), paper)
      } else if game.reading(place, rng.below(paper)) is some(printed) and rng.chance(copied) {
        game.enter(place, printed, paper)
      }
    }
  }

  game
}

// Gives each figure this chance of being corrected, to a number that's under `limit`.
pub fn correct_at_random(edit game: Game, edit rng: Rng, chance: F64, limit: Number) {
  for place in game.entries.keys() {
    if rng.chance(chance) { game.correct(place, rng.below(limit)) }
  }
}

// A small game with figures of every origin, in which every name is one word.
pub fn marked_up(seed: u64) -> Game {
  var rng = random.new(seed), game = scribbled(seed)
  correct_at_random(edit game, edit rng, chance: 0.2, limit: 12)
  for player in copy game.players { game.name_player(player.id, "P{Int(player.id)}") }
  game
}

// A small game in several papers, with some of its disputes settled.
pub fn in_several_papers(seed: u64) -> Game {
  var rng = random.new(seed), game = with_more_papers(scribbled(seed), seed)
  correct_at_random(edit game, edit rng, chance: 0.2, limit: 6)
  game
}
