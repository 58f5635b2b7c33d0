// What's wrong with a name that doesn't read back as one number, and how she words it.
import ./grammar { Grammar, is_called }
import ./reading { has_shared_name, is_rising }
import ./rule { Number }

// `numbers` are all those that have the name, in order, or none if she lost count of its readings.
pub data Doubt { name: Text, numbers: List<Number>? }

// The doubt is about this name, and what it says is true.
pub spec fn is_about(found: Doubt, language: Grammar, name: Str) -> Bool {
  if found.name != name { return false }

  numbers = found.numbers else return has_shared_name(language, name.bytes)
  numbers.size >= 2
    and is_rising(numbers)
    and every number: Number { numbers.has(number) == is_called(language, number, name) }
}

// Reads the name back. Returns none if no two numbers have it.
pub fn doubt_about(language: Grammar, name: Str) -> Doubt? {
  claim if result is some(found) { is_about(found, language, name) }
  claim if result is none {
    every a: Number {
      every b: Number {
        if is_called(language, a, name) and is_called(language, b, name) { a == b }
      }
    }
  }

  numbers = reading.readings(language, name) catch reading.Tangled {} {
    return Doubt { name, numbers: none }
  }

  if numbers.size < 2 { none } else { Doubt { name, numbers } }
}

// The page gives the doubt's name and its numbers, or says that she lost count of them.
pub spec fn tells(page: [u8], found: Doubt) -> Bool {
  page.contains(warning_line(found))
    or found.numbers is some([first, second])
      and page.contains(complaint_line(found.name, first, second))
}

pub spec fn warning_line(found: Doubt) -> [u8] {
  opening = "Careful! “".bytes + found.name.bytes + "” is ambiguous".bytes
  numbers = found.numbers else return opening + " in so many places that I lose count.".bytes
  opening + ": it could be ".bytes + choices(numbers) + ".".bytes
}

pub spec fn complaint_line(name: Str, first: Int, second: Int) -> [u8] {
  "I counted ahead and found trouble: “".bytes
    + name.bytes
    + "” is both ".bytes
    + decimal_with_commas(first)
    + " and ".bytes
    + decimal_with_commas(second)
    + ". That's how sheep get lost!".bytes
}

// Up to six numbers are all given. Of more, she gives five and counts the rest.
pub spec fn choices(numbers: [Number]) -> [u8] {
  if numbers.size < 2 { return series(numbers) }
  if numbers.size > 6 {
    return series(numbers[..5])
      + " or ".bytes
      + signed_decimal(numbers.size - 5)
      + " other numbers".bytes
  }

  series(numbers[..numbers.size - 1])
    + " or ".bytes
    + decimal_with_commas(numbers[numbers.size - 1])
}

pub spec fn series(numbers: [Number]) -> [u8] {
  numbers.map(number => decimal_with_commas(number)).join(", ".bytes)
}

pub fn Doubt.warning(self) -> Text {
  claim result.bytes == warning_line(self)

  numbers =
    @numbers else return "Careful! “{@name}” is ambiguous in so many places that I lose count."

  "Careful! “{@name}” is ambiguous: it could be {alternatives(numbers)}."
}

pub fn complaint(name: Str, first: Number, second: Number) -> Text {
  claim result.bytes == complaint_line(name, first, second)

  "I counted ahead and found trouble: “{name}” is both {first.with_commas()}"
    + " and {second.with_commas()}. That's how sheep get lost!"
}

// As in "7, 10 or 26". A long list is cut short.
pub fn alternatives(numbers: [Number]) -> Text {
  claim result.bytes == choices(numbers)

  shown = if numbers.size > 6 { 5 } else { numbers.size }
  var items = numbers[..shown].map(number => number.with_commas())
  if shown < numbers.size { items.push("{numbers.size - shown} other numbers") }
  listed(items, "or")
}

pub fn listed(items: [Text], conjunction: Str) -> Text {
  if items.size < 2 { return items.join("") }
  "{items[..items.size - 1].join(", ")} {conjunction} {items[items.size - 1]}"
}
