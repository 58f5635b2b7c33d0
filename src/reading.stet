// Reads a name back, to find every number that has it.
//
// This is a chart parser. It works from the end of the text to its start, and notes at each
// position the numbers whose names begin there.
import ./grammar { Grammar, Step, Word }
import ./rule { Number, Parts }

// Parts of the text can be read in too many ways to follow them all.
pub type Tangled {}

// A long name in an ambiguous language can have billions of readings. Without ambiguity, no more
// names begin at one position than the text has bytes, and she follows this many beyond that.
const max_extra_readings = 1000

// A number whose name stops just before the position `end`.
data Heard { number: Number, end: Size }

type Chart = List<Set<Heard>>

// Returns every number that has this name, in order.
pub fn readings(language: Grammar, text: Str) -> List<Number> {
  whole = chart_of(language, text.bytes)[0].filter(heard => heard.end == text.size)
  whole.map(heard => heard.number).filter(number => language.name(number) == text).sorted()
}

// Returns every number whose name is somewhere in the text.
pub fn numbers_within(language: Grammar, text: Str) -> Set<Number> {
  Set.of(chart_of(language, text.bytes).flat_map(found => found.map(heard => heard.number)))
}

fn chart_of(language: Grammar, text: [u8]) -> Chart {
  words = language.words.filter((_, word) => text.contains(word))
  var chart = List.filled(text.size + 1, Set<Heard>())
  for start in reverse 0..text.size {
    chart[start] = heard_from(language, words, text, chart, start)
  }

  chart
}

// Finds the names that begin at `start`. The chart has those that begin later.
fn heard_from(
  language: Grammar,
  words: Map<Number, Word>,
  text: [u8],
  chart: Chart,
  start: Size,
) -> Set<Heard> {
  var found = Set<Heard>()
  for number, word in words {
    if skip(text, start, word) is some(end) { found.add(Heard { number, end }) }
  }

  for at, each in language.rules {
    if skip(text, start, each.wording.before) is some(inner) and inner > start {
      for first in chart[inner] { finish(language, at, text, chart, first, edit found) }
    }
  }

  // A name that begins here may be the first part of a longer one.
  var done = 0
  while done < found.size {
    if found.size > text.size + max_extra_readings { fail Tangled {} }
    first = found.key_at(done)
    for at, each in language.rules {
      if each.wording.before.is_empty() { finish(language, at, text, chart, first, edit found) }
    }

    done += 1
  }

  found
}

// Adds the numbers that the rule at `at` builds, given the part that it speaks first.
fn finish(
  language: Grammar,
  at: Size,
  text: [u8],
  chart: Chart,
  first: Heard,
  edit found: Set<Heard>,
) {
  used = language.rules[at]
  role = used.wording.first
  if not used.range(role).has(first.number) { return }

  between = used.wording.between else {
    parts = Parts.of(role, first.number, used.range(role.other()).low)
    if built(language, at, parts, text, first.end) is some(heard) { found.add(heard) }
    return
  }

  middle = skip(text, first.end, between) else return
  for second in chart[middle] {
    parts = Parts.of(role, first.number, second.number)
    if built(language, at, parts, text, second.end) is some(heard) { found.add(heard) }
  }
}

// Returns the number that the parts make, if this rule is how she would say it, and the rule's
// closing text is at `position`.
fn built(language: Grammar, at: Size, parts: Parts, text: [u8], position: Size) -> Heard? {
  used = language.rules[at]
  end = try skip(text, position, used.wording.after)
  number = try used.operation.join(parts)

  // The first test is implied by the last, but is much quicker, and rules out most parts.
  if used.split(number) != parts or language.words.has(number) { return none }
  if language.step(number) == (Step { rule: at, parts }) { Heard { number, end } } else { none }
}

// Returns where `piece` ends, if the text has it at `position`.
fn skip(text: [u8], position: Size, piece: Str) -> Size? {
  if text[position..].starts_with(piece) { position + piece.size } else { none }
}
