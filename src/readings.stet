// What each of a game's papers printed for one figure.
import ./game { Number }

pub const max_papers = 4

// A paper's position among the game's papers.
pub type Paper = Size where it < max_papers

pub const paper_a: Paper = 0

pub fn letter(paper: Paper) -> Str { "ABCD"[paper..=paper] }

// A paper that lacks the figure has none.
pub data Readings { by_paper: [Number?; max_papers] = [none, none, none, none] }

pub fn Readings.only_in_a(printed: Number?) -> Readings {
  Readings { by_paper: [printed, none, none, none] }
}

// No paper has a reading, apart from the first `papers` of them.
pub fn Readings.are_within(self, papers: Size) -> Bool {
  claim result == every paper: Paper { paper < papers or @by_paper[paper] is none }

  [a, b, c, d] = @by_paper
  (papers > 0 or a is none)
    and (papers > 1 or b is none)
    and (papers > 2 or c is none)
    and (papers > 3 or d is none)
}

pub fn Readings.is_empty(self) -> Bool { @by_paper is [none, none, none, none] }

pub spec fn Readings.includes(self, other: Readings) -> Bool {
  every paper: Paper {
    other.by_paper[paper] is none or @by_paper[paper] == other.by_paper[paper]
  }
}

// Lists the readings in the order of their papers, with any repeats.
pub fn Readings.values(self) -> List<Number> { @by_paper.filter_map(reading => reading) }

// The number that was printed, unless the papers differ. A majority counts for nothing, since
// papers copied each other.
pub fn Readings.agreed(self) -> Number? {
  claim every value: Number {
    (result == value)
      == (not @is_empty() and every reading in @by_paper { reading is none or reading == value })
  }

  first = try (@by_paper[0] else @by_paper[1] else @by_paper[2] else @by_paper[3])
  if @by_paper.all(reading => reading is none or reading == first) { first } else { none }
}

pub fn Readings.papers_with(self, value: Number) -> List<Paper> {
  claim every paper: Paper { result.has(paper) == (@by_paper[paper] == value) }

  var papers = List<Paper>()
  for paper, reading in @by_paper {
    if reading == value { papers.push(paper) }
  }

  papers
}

pub fn Readings.replacing(self, paper: Paper, reading: Number?) -> Readings {
  var readings = self
  readings.by_paper[paper] = reading
  readings
}

// The later papers move up a letter.
pub fn Readings.withdrawing(self, paper: Paper) -> Readings {
  [a, b, c, d] = @by_paper
  Readings {
    by_paper: match paper {
      0 => [b, c, d, none]
      1 => [a, c, d, none]
      2 => [a, b, d, none]
      3 => [a, b, c, none]
    },
  }
}
