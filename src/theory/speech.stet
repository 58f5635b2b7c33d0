// What the shepherd says in one turn. She gets every number's name through `Speech.name`, which
// reads it back and adds a warning if it could be misheard.
import ./doubt { Doubt, complaint, doubt_about, is_about, tells }
import ./grammar { Grammar, is_called }
import ./outlook { Clash, sound_alike }
import ./rule { Number }

// It can't be copied, so a warning can't go to a copy that's never printed.
pub unique type Speech {
  text: Text = "",
  warnings: Text = "",         // these wait for the end of the paragraph
  warned: Set<Doubt> = Set(),  // she doesn't repeat a warning in a turn
}
  // A doubt only counts as warned of once its warning is said, or is waiting to be.
  claim every found in @warned { tells(@text.bytes, found) or tells(@warnings.bytes, found) }
  claim every method { @warned.has_all(old @warned) }

pub fn Speech.new() -> Speech {
  claim result.text == "" and result.warnings == "" and result.warned.is_empty()

  Speech {}
}

// Ends the turn. It's the only way to get at what she has said.
pub fn Speech.finish(take self) -> Text {
  claim every found in (old self).warned { tells(result.bytes, found) }
  claim result.bytes == (old self).text.bytes + (old self).warnings.bytes

  "{@text}{@warnings}"
}

// Adds one line or several, and then the warnings about the names in them.
pub fn Speech.say(edit self, paragraph: Str) {
  // No warning is dropped.
  claim @text.bytes == (old @text).bytes + paragraph.bytes + "\n".bytes + (old @warnings).bytes
  claim @warnings == "" and @warned == old @warned

  @text.add("{paragraph}\n{@warnings}")
  @warnings.clear()
}

// Returns the name of a number that she's about to say, or none if she can't build it.
pub fn Speech.name(edit self, language: Grammar, number: Number) -> Text? {
  claim result == language.name(number)

  // If any other number has the same name, she warns of it, and gives the numbers that have it.
  claim every other: Number {
    if result is some(name) and other != number and is_called(language, other, name) {
      any found in @warned { is_about(found, language, name) }
    }
  }

  // She adds nothing but a true warning about this name.
  claim @text == old @text
  claim @warnings == old @warnings
    or result is some(name) and any found in @warned {
      is_about(found, language, name)
        and @warnings.bytes == (old @warnings).bytes + doubt.warning_line(found) + "\n".bytes
    }

  name = try language.name(number)
  found = doubt_about(language, name) else return name
  if @warned.add(found) { @warnings.add("{found.warning()}\n") }
  name
}

// Warns of the shared names among `size` numbers from `first` on, without saying the others.
pub fn Speech.read_back(edit self, language: Grammar, first: Number, size: Size) {
  claim every number: Number {
    if first <= number < first + size { is_owned_up(self, language, number) }
  }

  for offset in 0..size {
    invariant every number: Number {
      if first <= number < first + offset { is_owned_up(self, language, number) }
    }

    _ = @name(language, Number(first + offset))
  }
}

// If another number has this one's name, she has warned of it.
spec fn is_owned_up(speech: Speech, language: Grammar, number: Number) -> Bool {
  every other: Number {
    if sound_alike(language, number, other) {
      any found in speech.warned {
        is_called(language, number, found.name) and is_about(found, language, found.name)
      }
    }
  }
}

// The name in quotes, for a number that's known to have one.
pub fn Speech.quote(edit self, language: Grammar, number: Number) -> Text {
  "“{@name(language, number) else panic("the number has a name")}”"
}

// The complaint takes the place of a warning if just these two numbers have the name.
pub fn Speech.complain(edit self, language: Grammar, clash: Clash) {
  claim any found in @warned { is_about(found, language, clash.name) }

  found = doubt_about(language, clash.name) else panic("two numbers have the name")
  if @warned.has(found) { return }

  line = complaint(clash.name, clash.first, clash.second)
  if found.numbers == [clash.first, clash.second] {
    @say(line)
    @warned.add(found)
  } else {
    @warnings.add("{found.warning()}\n")
    @warned.add(found)
    @say(line)
  }
}
