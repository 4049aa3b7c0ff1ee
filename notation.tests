import bytes { Bytes }
import json
import ./coordinate { OutOfRange }
import ./model { Digits, built, exact, value_of }

fn rewritten(text: Str) -> Text? { Coordinate.parse(text).map(found => "{found}") }

test rewritten {
  "0"                          => "0"
  "-12"                        => "-12"
  "3*2^500 - 7 + 2^-90"        => "3*2^500 - 7 + 2^-90"
  " 2^-90  + 6*2^499 - 3 - 4 " => "3*2^500 - 7 + 2^-90"
  "2^10"                       => "1024"
  "-2^63"                      => "-2^63"
  "3*2^-1"                     => "2 - 2^-1"
  "2^9000 - 2^9000"            => "0"
}

test "what isn't a sum is refused" {
  text = each("", "-", "1 +", "1 2", "1 * 2", "--1", "1 + -1", "1.5", "2^", "3*2^x", "*2^3", "3^2")
  expect Coordinate.parse(text) is none
}

test "a term that's too large is refused" {
  expect Coordinate.parse(each("9223372036854775808", "2^99999999999999999999")) is none
}

test "an exponent is read up to 2^66, either way" {
  sign = each("", "-")
  expect rewritten("2^{sign}73786976294838206464") == "2^{sign}73786976294838206464"
  expect rewritten("2^{sign}73786976294838206465") is none
}

test "a sum that carries past that exponent is refused, since it couldn't be read again" {
  top = "2^73786976294838206464"
  expect rewritten("2*{top}") is none and rewritten("{top} + {top} + 1") is none
  expect rewritten("2*{top} + {top}") == "3*{top}"
}

test "a coordinate of many pieces is read back" {
  var x = Coordinate.zero()
  for i in 1..=301 {
    x = x.plus(Coordinate.from_int(2 * i - 301).shifted(128 * (i - 150)))
  }

  expect x.pieces.size == 301
  expect Coordinate.parse("{x}") == x
}

test "a sum is read as its value" {
  found = Coordinate.parse("-3*2^70 + 5 - 2^-2") else panic("it is a sum")
  expect value_of(found) == exact(-3, 70).add(exact(5)).sub(exact(1, -2))
}

test "a coordinate is read back from its text, at any scale" (digits: Digits, power: Int) {
  x = built(digits).shifted(power)
  expect Coordinate.parse("{x}") == x
}

test "a midpoint beyond the limit on scaling is read back" {
  x = Coordinate.from_int(1).scaled(Int.min_value()).midpoint(Coordinate.zero())
  expect "{x}" == "2^-9223372036854775808 - 2^-9223372036854775809"
  expect Coordinate.parse("{x}") == x
}

test "JSON holds a coordinate as its text, and reads it into the one stored form" {
  x = Coordinate.from_int(1).scaled(100).minus(Coordinate.from_int(1))
  expect json.encode(x) == `"2^100 - 1"`
  expect json.decode<Coordinate>(`"2^99 - 1 + 2^99"`) == x
}

test "a midpoint or a sum of coordinates that were read at the limit is saved and loaded" {
  top = json.decode<Coordinate>(`"2^73786976294838206464"`)
  bottom = json.decode<Coordinate>(`"2^-73786976294838206464"`)
  x = each(top.plus(top), bottom.midpoint(Coordinate.from_int(5)))
  expect bytes.try_decode<Coordinate>(bytes.encode(x)) == x
}

// A term is at one of the limits of what's read, or of an Int's exponents, or near 1.
type Anchor = Int where -2 <= it <= 2
data Term { whole: u32, anchor: Anchor, inset: u8 }

fn Term.read(self) -> Coordinate? {
  distance = [0, i128(1) << 63, i128(1) << 66][@anchor.abs()] - @inset % 4
  Coordinate.parse("{@whole}*2^{distance * @anchor.sign()}")
}

type Step = plus(Term) | minus(Term) | midpoint(Term) | double(u8) | halve(u8) | scale(Int)
type Steps = List<Step> where it.size <= 8

// A step that's refused leaves the coordinate as it was.
fn Step.applied(self, take x: Coordinate) -> Coordinate {
  match self {
    :plus(term) => x = x.plus(term.read() else return x)
    :minus(term) => x = x.minus(term.read() else return x)
    :midpoint(term) => x = x.midpoint(term.read() else return x)
    :double(times) => for _ in 0..times { x = x.plus(x) }
    :halve(times) => for _ in 0..times { x = x.midpoint(Coordinate.zero()) }
    :scale(power) => x = x.scaled(power) catch _ { return x }
  }

  x
}

test "whatever is worked out from text that was accepted is saved and loaded" (steps: Steps) {
  var x = Coordinate.zero()
  for step in steps {
    x = step.applied(x)
    expect bytes.try_decode<Coordinate>(bytes.encode(x)) == x
  }
}

// Has the same bytes as a coordinate with this text.
type Saved = distinct Text

Saved is Bytes

test "bytes are read up to 2^67 either way, and what they hold can still be added and halved" {
  sign = each("", "-")
  edge = bytes.try_decode<Coordinate>(bytes.encode(Saved("2^{sign}147573952589676412928")))
  expect edge is some(x) and x.plus(x).midpoint(Coordinate.zero()) == x
  expect bytes.try_decode<Coordinate>(bytes.encode(Saved("2^{sign}147573952589676412929"))) is none
}

test "scaling by 2^0 refuses text that's near the limit, so a program can screen its input" {
  x = Coordinate.parse(each("1 + 2^73786976294838206464", "1 + 2^-73786976294838206464"))
  expect (x else panic("it is within the limit")).scaled(0) fails OutOfRange {}
}
