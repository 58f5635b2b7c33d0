// One rule of a counting system: how it splits a number in two, and how it words the parts.
import json { Json }
import unicode

// The size of a flock.
pub type Number = Int where it >= 1

pub const largest: Number = Int.max_value()

// The numbers from `low` to `high`, with both included.
pub data Range { low: Number, high: Number }

pub fn Range.only(number: Number) -> Range { Range { low: number, high: number } }
pub fn Range.has(self, number: Int) -> Bool { @low <= number <= @high }
pub fn Range.is_single(self) -> Bool { @low == @high }
pub fn Range.size(self) -> Int { @high - @low + 1 }

// The ways to build a number. The examples have a unit of five. Among rules that have the same
// unit, the operations are tried in this order.
pub table Operation | sign: Str {
  times             | "×"  // 15 is 3 × 5.
  again             | "+"  // 15 is 10 + 5, with the unit said once more.
  minus             | "−"  // 14 is 15 − 1.
  plus              | "+"  // 17 is 15 + 2.
}

// The two numbers that another is built from. The big one is a multiple of the rule's unit, and in
// a product it's the unit itself.
pub data Parts { big: Number, small: Number }

pub type Role = big | small

pub fn Role.other(self) -> Role {
  if self is :big { :small } else { :big }
}

pub fn Parts.get(self, role: Role) -> Number {
  if role is :big { @big } else { @small }
}

pub fn Parts.of(role: Role, number: Number, other: Number) -> Parts {
  if role is :big {
    Parts { big: number, small: other }
  } else {
    Parts { big: other, small: number }
  }
}

// Returns none if the parts don't make a flock size.
pub fn Operation.join(self, parts: Parts) -> Number? {
  match self {
    :times => Number.of(try parts.big.checked_mul(parts.small))
    :again | :plus => Number.of(try parts.big.checked_add(parts.small))
    :minus => Number.of(parts.big - parts.small)
  }
}

// What it means for the operation to build the number from these parts and this unit.
pub spec fn builds(operation: Operation, unit: Number, parts: Parts, number: Int) -> Bool {
  Parts { big, small } = parts
  match operation {
    :times => big == unit and small * big == number
    :again => big % unit == 0 and small == unit and big + small == number
    :minus => big % unit == 0 and small < unit and big - small == number
    :plus => big % unit == 0 and small < unit and big + small == number
  }
}

// Returns none if the number can't be built this way from this unit.
pub fn Operation.split(self, number: Number, unit: Number) -> Parts? {
  claim if result is some(parts) { @join(parts) == number }
  claim every parts: Parts { (result == parts) == builds(self, unit, parts, number) }

  rest = number % unit
  (big, small) = match self {
    :times if rest == 0 => (Int(unit), number / unit)
    :again if rest == 0 => (number - unit, Int(unit))
    :minus if rest > 0 => (try number.checked_add(unit - rest), unit - rest)
    :plus if rest > 0 => (number - rest, rest)
    else => return none
  }

  Parts { big: try Number.of(big), small: try Number.of(small) }
}

// How the parts' names are put together. If `between` is none, only the first part is spoken, as
// the four is in "fourteen".
pub data Wording { before: Text = "", first: Role, between: Text? = none, after: Text = "" }

pub fn Wording.speaks_both(self) -> Bool { @between is not none }
pub fn Wording.speaks(self, role: Role) -> Bool { role == @first or @speaks_both() }

// How much of a name is the wording's own text.
pub fn Wording.filler_size(self) -> Int { @fill("", "").size }

// `second` is ignored if only one part is spoken.
pub fn Wording.fill(self, first: Str, second: Str) -> Text {
  between = @between else return "{@before}{first}{@after}"
  "{@before}{first}{between}{second}{@after}"
}

// Whether the text begins with something that may merge into the letter before it: an accent or
// another mark, or the rest of a Korean or Kirat Rai syllable. A name that was built with such a
// seam would be respelled when it's typed back, and could look just like another name.
pub fn clings(text: Str) -> Bool {
  c = text.chars.first() else return false
  unicode.category(c) is :nonspacing_mark | :spacing_mark | :enclosing_mark
    or c is '\u{1161}'..='\u{11c2}' | '\u{16d67}'..='\u{16d68}'
}

// A part that isn't spoken can have only one value, or a listener couldn't tell what it was.
pub data Rule {
  operation: Operation,
  unit: Number,
  bigs: Range,
  smalls: Range,
  wording: Wording,
  takes_whole: Bool = false,  // it comes before larger units, so 109 is 110 − 1 and not 100 + 9
}
  where wording.between is not none
    or if wording.first is :big { smalls.is_single() } else { bigs.is_single() }

// A notebook has her rules in this form.
pub Rule is Json { is_saved = true }

pub fn Rule.range(self, role: Role) -> Range {
  if role is :big { @bigs } else { @smalls }
}

// Returns none if the rule doesn't cover the number.
pub fn Rule.split(self, number: Number) -> Parts? {
  claim never panics
  claim if result is some(parts) {
    @operation.join(parts) == number and @bigs.has(parts.big) and @smalls.has(parts.small)
  }

  claim every parts: Parts {
    (result == parts)
      == (builds(@operation, @unit, parts, number)
        and @bigs.low <= parts.big <= @bigs.high
        and @smalls.low <= parts.small <= @smalls.high)
  }

  parts = try @operation.split(number, @unit)
  if @bigs.has(parts.big) and @smalls.has(parts.small) { parts } else { none }
}

expect Operation.times.split(15, 5) == Parts { big: 5, small: 3 }
expect Operation.again.split(15, 5) == Parts { big: 10, small: 5 }
expect Operation.minus.split(14, 5) == Parts { big: 15, small: 1 }
expect Operation.plus.split(17, 5) == Parts { big: 15, small: 2 }
expect Operation.plus.split(3, 5) is none
expect Operation.again.split(5, 5) is none
expect Operation.minus.split(largest, 10) is none

test "every character that merges into the one before it clings" {
  for code in 0..0x20000 {
    whole = "{Char.of(u32(code)) else continue}"
    pieces = unicode.nfd(whole)
    if unicode.nfc(pieces) != whole { continue }
    for piece in pieces.char_list()[1..] { expect clings("{piece}") }
  }

  expect not clings(each("", "ká", " ka", "-", "십"))
}
