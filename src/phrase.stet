// Text that keeps its names apart from its other words, since a name can be of any length.
import extra/tui

pub type Part = words(Text) | name(Text)

pub type Phrase = List<Part>

pub fn in_full(phrase: Phrase) -> Text {
  var text = ""
  for part in phrase {
    match part {
      :words(piece) | :name(piece) => text += piece
    }
  }

  text
}

// This leaves enough of a name to know it by, as in "Bos…".
const least_name_width = 4

// Cuts the longest names until the phrase fits. Its other words are never cut, so it may still be
// too wide.
pub fn with_names_cut(take phrase: Phrase, columns: Size) -> Text {
  for width in reverse least_name_width..columns {
    if tui.display_width(in_full(phrase)) <= columns { break }
    for edit part in phrase {
      if part is :name(name) { part = :name(tui.truncate(name, width)) }
    }
  }

  in_full(phrase)
}
