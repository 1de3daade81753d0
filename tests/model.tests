// A slow, plain version of the package, in which a ladder is a sorted list of units.

import ladder { Band, Direction, Ladder }
import ./helpers { Price }

pub type Small = Int where -40 <= it <= 40
pub type Step = Int where 1 <= it <= 9
pub type Few = Int where 0 <= it <= 20

pub data BandSketch { step: Step, steps: Few, gap_after: Few }

// Describes a ladder of bands in such a way that every generated one is valid.
pub data Sketch { bottom: Small, bands: List<BandSketch> } where 1 <= bands.size <= 4

pub fn Sketch.ladder(self) -> Ladder<Price> {
  var bands = List<Band<Price>>(), from = Price.units(@bottom)
  for band in @bands {
    step = Price.units(band.step)
    to = from + step * band.steps
    bands.push(Band { from, to, step })
    from = to + Price.units(band.gap_after)
  }

  Ladder<Price>.from_bands(bands)
}

pub fn Sketch.rungs(self) -> List<Int> {
  var rungs = List<Int>(), at: Int = @bottom
  for band in @bands {
    rungs.push_unique(at)
    for _ in 0..band.steps {
      at += band.step
      rungs.push(at)
    }

    at += band.gap_after
  }

  rungs
}

pub fn snap(rungs: [i128], number: i128, direction: Direction) -> i128? {
  match direction {
    :floor => rungs.filter(rung => rung <= number).max()
    :ceiling => rungs.filter(rung => rung >= number).min()
    :nearest => rungs.min_by(rung => ((rung - number).abs(), -rung))
    :nearest_ties_low => rungs.min_by(rung => ((rung - number).abs(), rung))
  }
}

pub fn first_difference(left: [Int], right: [Int]) -> Int? {
  (left + right).filter(rung => left.has(rung) != right.has(rung)).min()
}

// Adds or trims the zeros in a table's text, as a user would by hand. Returns none if that would
// drop some other digit.
pub fn with_places(text: Str, places: Int) -> Text? {
  var lines = List<Text>()
  for line in text.split('\n') {
    var words = List<Text>()
    for word in line.split(' ') { words.push(try word_with_places(word, places)) }
    lines.push(words.join(" "))
  }

  lines.join("\n")
}

fn word_with_places(word: Str, places: Int) -> Text? {
  if not word.bytes.any(byte => byte.is_digit()) { return word }

  (whole, fraction) = word.cut('.')
  digits = (fraction else "").pad_end(places, '0')
  if digits.bytes[places..].any(digit => digit != '0') { return none }
  if places == 0 { whole } else { "{whole}.{digits.first_bytes(places)}" }
}
