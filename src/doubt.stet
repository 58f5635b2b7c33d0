// What's wrong with a name that doesn't read back as one number, and how she words it.
import ./grammar { Grammar }
import ./reading
import ./rule { Number }

// `numbers` are all those that have the name, in order, or none if she lost count of its readings.
pub data Doubt { name: Text, numbers: List<Number>? }

// Reads the name back. Returns none if no two numbers have it.
pub fn doubt_about(language: Grammar, name: Str) -> Doubt? {
  claim if result is none {
    every a: Number {
      every b: Number {
        if language.name(a) == name and language.name(b) == name { a == b }
      }
    }
  }

  numbers = reading.readings(language, name) catch reading.Tangled {} {
    return Doubt { name, numbers: none }
  }

  if numbers.size < 2 { none } else { Doubt { name, numbers } }
}

pub fn Doubt.warning(self) -> Text {
  numbers = @numbers else return tangled(@name)
  "Careful! “{@name}” is ambiguous: it could be {alternatives(numbers)}."
}

pub fn complaint(name: Str, first: Number, second: Number) -> Text {
  "I counted ahead and found trouble: “{name}” is both {first.with_commas()}"
    + " and {second.with_commas()}. That's how sheep get lost!"
}

pub fn tangled(name: Str) -> Text {
  "Careful! “{name}” is ambiguous in so many places that I lose count."
}

// As in "7, 10 or 26". A long list is cut short.
pub fn alternatives(numbers: [Number]) -> Text {
  shown = if numbers.size > 6 { 5 } else { numbers.size }
  var items = numbers[..shown].map(number => number.with_commas())
  if shown < numbers.size { items.push("{numbers.size - shown} other numbers") }
  listed(items, "or")
}

pub fn listed(items: [Text], conjunction: Str) -> Text {
  if items.size < 2 { return items.join("") }
  "{items[..items.size - 1].join(", ")} {conjunction} {items[items.size - 1]}"
}
