// Finds the values that could settle each dispute. That takes a run of the solver for each reading,
// so it's no part of the review that follows every edit.
import ./checks { Values }
import ./evidence { completes, solves }
import ./game { Number, Place }
import ./misprints { checks_to_meet, works_for }
import ./narrowing { narrow }
import ./review { Review }
import ./sheet { figure_cells }

pub data Offer { place: Place, value: Number }

// The example has the offer's value and every known figure, suspect or not, and meets just what a
// suggestion has to.
spec fn Offer.works_in(self, example: Values, review: Review) -> Bool {
  example.get(@place) == Int(@value)
    and completes(example, review.game.known_values())
    and works_for(@place, example, review.ranges, review.checks, review.contradictions)
}

pub spec fn Offer.is_sound(self, review: Review) -> Bool {
  review.game.is_disputed(@place) and any example: Values { @works_in(example, review) }
}

// The disputes that have one offer come first, and then the rest, each in the form's order.
pub fn offers(review: Review) -> List<Offer> {
  claim every offer in result { offer.is_sound(review) }

  var lone = List<Offer>(), others = List<Offer>()
  for (_, place) in figure_cells(review.game) {
    found = offers_for(review, place)
    if found.size == 1 { lone.append(found) } else { others.append(found) }
  }

  lone + others
}

fn offers_for(review: Review, place: Place) -> List<Offer> {
  claim every offer in result { offer.is_sound(review) }

  :disputed(low, high) = review.figure(place) else return []
  readings = review.game.readings(place)
  var values = Set.of(readings.values()).keys().filter(value => low <= value <= (high else value))
  values.sort_by(value => -readings.papers_with(value).size)
  if values.is_empty() and high == low and Number.of(low) is some(only) { values.push(only) }

  // The range leaves the suspects out, so a value that's in it may still break a check.
  var found = List<Offer>()
  for value in values {
    offer = Offer { place, value }
    if offer.meets_checks(review) { found.push(offer) }
  }

  found
}

fn Offer.meets_checks(self, review: Review) -> Bool {
  proved require review.game.is_disputed(@place)
  claim result == @is_sound(review)

  var settled = review.game.known_values()
  settled[@place] = @value
  checks = checks_to_meet(@place, review.ranges, review.checks, review.contradictions)
  prove every example: Values {
    solves(example, checks, settled) == @works_in(example, review)
  }

  _ = narrow(checks, settled, []) catch _ { return false }
  true
}
