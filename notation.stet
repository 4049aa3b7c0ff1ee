// Writes a coordinate as a sum with one term for each piece, such as "3*2^500 - 7 + 2^-90", and
// reads such sums back.
import ./coordinate { Coordinate, Piece, Power, bits_per_level }

internal fn written(pieces: [Piece]) -> Text {
  if pieces.is_empty() { return "0" }

  var text = ""
  for piece in reverse pieces {
    if text.is_empty() {
      if piece.digit < 0 { text.add("-") }
    } else {
      text.add(if piece.digit < 0 { " - " } else { " + " })
    }

    text.add(written_term(piece))
  }

  text
}

// Writes a piece without its sign. A whole number that's an Int needs no power.
fn written_term(piece: Piece) -> Text {
  if piece.level == 0 and piece.digit != Int.min_value() { return "{piece.digit.abs()}" }

  odd = (piece.digit >> piece.digit.trailing_zeros()).abs()
  exponent = written_exponent(piece)
  if odd == 1 { "2^{exponent}" } else { "{odd}*2^{exponent}" }
}

fn written_exponent(piece: Piece) -> i128 {
  i128(piece.level) * bits_per_level + piece.digit.trailing_zeros()
}

// The terms may come in any order, and may overlap.
internal fn parsed(text: Str, limit: Power) -> Coordinate? {
  words = text.words().list()
  if words.size % 2 == 0 { return none }

  first = try parsed_term(words[0].trim_prefix("-"), limit)
  var terms: List<Coordinate> = [if words[0].starts_with("-") { first.negated() } else { first }]
  for at in 1..words.size by 2 {
    term = try parsed_term(words[at + 1], limit)
    match words[at] {
      "+" => terms.push(term)
      "-" => terms.push(term.negated())
      else => return none
    }
  }

  // Terms can add up to a higher exponent than any of them had. If that were accepted, a file could
  // be loaded and saved, and then not load again.
  total = sum(terms)
  if total.pieces.last() is some(top) and written_exponent(top) > limit { return none }
  total
}

fn parsed_term(word: Str, limit: Power) -> Coordinate? {
  if word.strip_prefix("2^") is some(exponent) { return times_power(1, exponent, limit) }
  (digits, exponent) = word.cut_text("*2^")
  times_power(try Int.of(try digits.to_u64()), exponent else "0", limit)
}

fn times_power(whole: Int, exponent_text: Str, limit: Power) -> Coordinate? {
  exponent = i128.parse(exponent_text) catch _ { return none }
  if not (-limit <= exponent <= limit) { return none }
  Coordinate.times_power(whole, exponent)
}

// Adds in pairs, since adding each term to one total would take quadratic time on a long text.
fn sum(take terms: List<Coordinate>) -> Coordinate {
  require terms.size > 0

  while terms.size > 1 {
    decreases terms.size

    terms = List.filled_by(terms.size.ceil_div(2), i => {
      if terms.get(2 * i + 1) is some(second) { terms[2 * i].plus(second) } else { terms[2 * i] }
    })
  }

  terms[0]
}
