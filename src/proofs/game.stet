// The terms in which claims say what an edit does to a game, and what it leaves alone.
part of game

// Every figure but this one is the same in both games, both as printed and as corrected.
pub spec fn Game.differs_only_at(self, other: Game, place: Place?) -> Bool {
  every each: Place {
    each == place or @entries.get(each) == other.entries.get(each)
  }
}

pub spec fn Game.has_figures_of(self, other: Game) -> Bool { @differs_only_at(other, none) }

// Every paper but this one has the same readings in both games.
pub spec fn Game.differs_only_on(self, other: Game, paper: Paper) -> Bool {
  every place: Place {
    every each: Paper {
      each == paper or @reading(place, each) == other.reading(place, each)
    }
  }
}

// Every paper still has each reading that it had in the earlier game.
pub spec fn Game.keeps_readings_of(self, earlier: Game) -> Bool {
  every place: Place { @readings(place).includes(earlier.readings(place)) }
}

// Each correction was in the earlier game too.
pub spec fn Game.has_no_new_correction(self, earlier: Game) -> Bool {
  every place: Place {
    @correction(place) is none or @correction(place) == earlier.correction(place)
  }
}

// Wherever the paper lacked one of these figures, it has the reading that the others agreed on, if
// they did and it had no correction. No other figure has changed.
pub spec fn Game.is_copied_from(self, earlier: Game, places: [Place], paper: Paper) -> Bool {
  every place: Place {
    had = earlier.readings(place)
    if places.has(place)
        and had.by_paper[paper] is none
        and earlier.correction(place) is none
        and had.agreed() is some(printed) {
      @entries.get(place) == Entry { readings: had.replacing(paper, printed) }
    } else {
      @entries.get(place) == earlier.entries.get(place)
    }
  }
}

// Just that paper has gone, with the corrections of the figures that it printed. Each of the others
// has kept its title and its readings.
pub spec fn Game.is_without_paper(self, earlier: Game, withdrawn: Paper) -> Bool {
  withdrawn < earlier.titles.size
    and @titles == earlier.titles[..withdrawn] + earlier.titles[withdrawn + 1..]
    and (every place: Place {
      every paper: Paper {
        was = if paper < withdrawn { paper } else { paper + 1 }
        @reading(place, paper) == if was < max_papers { earlier.reading(place, was) } else { none }
      }
    })
    and every place: Place {
      @correction(place)
        == if earlier.reading(place, withdrawn) is none { earlier.correction(place) } else { none }
    }
}

pub spec fn Game.has_shared_x(self) -> Bool { @has_x and @titles.size > 1 }

pub spec fn Game.lineup_of(self, side: Side, role: Role) -> [Player] {
  @players.filter(player => player.side == side and player.role == role)
}

pub spec fn Game.has_player(self, id: PlayerId) -> Bool {
  any player in @players { player.id == id }
}

// The games have the same papers, teams and innings.
pub spec fn Game.has_heading_of(self, other: Game) -> Bool {
  @titles == other.titles
    and @visitors_name == other.visitors_name
    and @home_name == other.home_name
    and @innings == other.innings
    and @has_x == other.has_x
}

// The games have the same innings and the same players' lines, whatever those are named.
pub spec fn Game.has_lines_of(self, other: Game) -> Bool {
  @innings == other.innings
    and @has_x == other.has_x
    and @players.size == other.players.size
    and every at, player in @players { player == Player { ..other.players[at], name: player.name } }
}

// This side has a new last batter. The papers, teams, innings and other lines are as they were.
pub spec fn Game.has_one_more_batter(self, earlier: Game, side: Side) -> Bool {
  @has_heading_of(earlier)
    and @players.last() is some(added)
    and added.side == side
    and added.role == :batter
    and @players == earlier.players + [added]
}

// The games are the same, but for their figures.
pub spec fn Game.has_form_of(self, other: Game) -> Bool {
  @has_heading_of(other) and @players == other.players
}
