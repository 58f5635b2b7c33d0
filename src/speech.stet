// What the shepherd says in one turn. She gets every number's name through `Speech.name`, which
// reads it back and adds a warning if it could be misheard.
import ./doubt { Doubt, complaint, doubt_about }
import ./grammar { Grammar }
import ./outlook { Clash }
import ./rule { Number }

pub type Speech {
  pub readonly text: Text = "",
  warnings: Text = "",         // these wait for the end of the paragraph
  warned: Set<Doubt> = Set(),  // she doesn't repeat a warning in a turn
}

pub fn Speech.new() -> Speech { Speech {} }

// Adds one line or several, and then the warnings about the names in them.
pub fn Speech.say(edit self, paragraph: Str) {
  // No warning is dropped.
  claim @text.bytes == (old @text).bytes + paragraph.bytes + "\n".bytes + (old @warnings).bytes

  @text.add("{paragraph}\n{@warnings}")
  @warnings.clear()
}

// Returns the name of a number that she's about to say, or none if she can't build it.
pub fn Speech.name(edit self, language: Grammar, number: Number) -> Text? {
  claim result == language.name(number)

  // If any other number has the same name, she warns of it, unless she already has in this turn.
  claim every other: Number {
    if result is some(name) and other != number and language.name(other) == name {
      (old @warned).any(each => each.name == name) or @warnings.size > (old @warnings).size
    }
  }

  // A name only counts as warned of if it really was.
  claim @warned == old @warned or @warnings.size > (old @warnings).size

  name = try language.name(number)
  if doubt_about(language, name) is some(found) and @warned.add(found) {
    @warnings.add("{found.warning()}\n")
  }

  name
}

// The name in quotes, for a number that's known to have one.
pub fn Speech.quote(edit self, language: Grammar, number: Number) -> Text {
  "“{@name(language, number) else panic("the number has a name")}”"
}

// The complaint takes the place of a warning if just these two numbers have the name.
pub fn Speech.complain(edit self, language: Grammar, clash: Clash) {
  claim @warned == old @warned or @text.size > (old @text).size

  found = doubt_about(language, clash.name) else panic("two numbers have the name")
  if not @warned.add(found) { return }
  if found.numbers != [clash.first, clash.second] { @warnings.add("{found.warning()}\n") }
  @say(complaint(clash.name, clash.first, clash.second))
}
