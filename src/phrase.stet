// Text that keeps its names apart from its other words, since a name can be of any length.

pub type Part = words(Text) | name(Text)

pub type Phrase = List<Part>

pub fn in_full(phrase: Phrase) -> Text {
  var text = ""
  for part in phrase {
    match part {
      :words(piece) | :name(piece) => text += piece
    }
  }

  text
}
