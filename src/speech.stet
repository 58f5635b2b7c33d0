// What the shepherd says in one turn. She gets every number's name through `Speech.name`, which
// reads it back and adds a warning if it could be misheard.
import ./grammar { Grammar }
import ./outlook { Clash }
import ./reading
import ./rule { Number }

pub type Speech {
  pub readonly text: Text = "",
  warnings: Text = "",        // these wait for the end of the paragraph
  warned: Set<Text> = Set(),  // each name gets one warning in a turn
}

pub fn Speech.new() -> Speech { Speech {} }

// Adds one line or several, and then the warnings about the names in them.
pub fn Speech.say(edit self, paragraph: Str) {
  // No warning is dropped.
  claim @text.bytes == (old @text).bytes + paragraph.bytes + "\n".bytes + (old @warnings).bytes

  @text.add("{paragraph}\n{@warnings}")
  @warnings.clear()
}

// Returns the name of a number that she's about to say, or none if she can't build it.
pub fn Speech.name(edit self, language: Grammar, number: Number) -> Text? {
  claim result == language.name(number)

  // If any other number has the same name, she warns of it, unless she already has in this turn.
  claim every other: Number {
    if result is some(name) and other != number and language.name(other) == name {
      (old @warned).has(name) or @warnings.size > (old @warnings).size
    }
  }

  // A name only counts as warned of if it really was.
  claim @warned == old @warned or @warnings.size > (old @warnings).size

  name = try language.name(number)
  if warning(language, number, name) is some(line) and @warned.add(name) {
    @warnings.add("{line}\n")
  }

  name
}

// The name in quotes, for a number that's known to have one.
pub fn Speech.quote(edit self, language: Grammar, number: Number) -> Text {
  "“{@name(language, number) else panic("the number has a name")}”"
}

pub fn Speech.complain(edit self, clash: Clash) {
  claim @warned == old @warned or @text.size > (old @text).size

  if not @warned.add(clash.name) { return }
  @say(
    "I counted ahead and found trouble: “{clash.name}” is both {clash.first.with_commas()}"
      + " and {clash.second.with_commas()}. That's how sheep get lost!"
  )
}

// Returns none if the name reads back as this number and no other.
fn warning(language: Grammar, number: Number, name: Str) -> Text? {
  claim if result is none {
    every other: Number { (language.name(other) == name) == (other == number) }
  }

  found = reading.readings(language, name) catch reading.Tangled {} { return tangled(name) }
  if found == [number] { return none }
  "Careful! “{name}” is ambiguous: it could be {alternatives(found)}."
}

pub fn tangled(name: Str) -> Text {
  "Careful! “{name}” is ambiguous in so many places that I lose count."
}

// As in "7, 10 or 26". A long list is cut short.
pub fn alternatives(numbers: [Number]) -> Text {
  shown = if numbers.size > 6 { 5 } else { numbers.size }
  var items = numbers[..shown].map(number => number.with_commas())
  if shown < numbers.size { items.push("{numbers.size - shown} other numbers") }
  listed(items, "or")
}

pub fn listed(items: [Text], conjunction: Str) -> Text {
  if items.size < 2 { return items.join("") }
  "{items[..items.size - 1].join(", ")} {conjunction} {items[items.size - 1]}"
}
