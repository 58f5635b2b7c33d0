// Reads a name back, to find every number that has it.
//
// This is a chart parser. It works from the end of the text to its start, and notes at each
// position the numbers whose names begin there.
part proofs/reading, proofs/tangles

import ./grammar { Grammar, Step, Word, is_called, max_levels, spoken }
import ./rule { Number, Parts }

// Parts of the text can be read in too many ways to follow them all.
pub type Tangled {}

// A long name in an ambiguous language can have billions of readings. Without ambiguity, no more
// names begin at one position than the text has bytes, and she follows this many beyond that.
const max_extra_readings = 1000

// A number whose name stops just before the position `end`.
data Heard { number: Number, end: Size }

type Chart = List<Set<Heard>>

pub spec fn is_rising(numbers: [Number]) -> Bool {
  every at in 1..numbers.size { numbers[at - 1] < numbers[at] }
}

spec data Depth { levels: Int }

// Some stretch of the text is the name of two numbers, however many levels they're built in.
pub spec fn has_shared_name(language: Grammar, text: [u8]) -> Bool {
  opaque

  any a: Number {
    any b: Number {
      any depth: Depth { is_shared_within(language, text, a, b, depth.levels) }
    }
  }
}

spec fn is_shared_within(language: Grammar, text: [u8], a: Number, b: Number, levels: Int) -> Bool {
  a != b
    and spoken(language, a, levels) is some(name)
    and spoken(language, b, levels) == name
    and text.contains(name)
}

// Returns every number that has this name, in order.
pub fn readings(language: Grammar, text: Str) -> List<Number> {
  // No reading is missed, and none is made up.
  claim if succeeds {
    every number: Number { result.has(number) == is_called(language, number, text) }
  }

  claim if succeeds { is_rising(result) }

  // She never gives up on a name whose every part is clear.
  claim if fails { has_shared_name(language, text.bytes) }

  chart = chart_of(language, text.bytes)
  prove every number: Number {
    if is_called(language, number, text) { chart[0].has(Heard { number, end: text.size }) }
  } by {
    prove is_named_at(language, text.bytes, 0, Heard { number, end: text.size }, max_levels)
  }

  numbers = chart[0].filter(heard => heard.end == text.size).keys().map(heard => heard.number)
  prove every number: Number {
    if is_called(language, number, text) { numbers.has(number) }
  }

  var found = numbers.filter(number => language.name(number) == text).sorted()
  found.dedup()  // There are no repeats, but this spares a proof of that.
  found
}

// Returns every number whose name is somewhere in the text.
pub fn numbers_within(language: Grammar, text: Str) -> Set<Number> {
  Set.of(chart_of(language, text.bytes).flat_map(found => found.map(heard => heard.number)))
}

fn chart_of(language: Grammar, text: [u8]) -> Chart {
  claim if succeeds {
    result.size == text.size + 1 and is_complete(language, text, 0, result[0])
  }

  claim if fails { has_shared_name(language, text) }

  words = language.words.filter((_, word) => text.contains(word))
  var chart = List.filled(text.size + 1, Set<Heard>())
  for start in reverse 0..text.size {
    // Each position is finished before any earlier one relies on it.
    invariant every later in start..=text.size { is_complete(language, text, later, chart[later]) }
    invariant is_sound_chart(language, text, chart)

    chart[start] = heard_from(language, words, text, chart, start)
  }

  chart
}

// Finds the names that begin at `start`. The chart has those that begin later.
fn heard_from(
  language: Grammar,
  words: Map<Number, Word>,
  text: [u8],
  chart: Chart,
  start: Size,
) -> Set<Heard> {
  proved require start < text.size and chart.size == text.size + 1
  proved require every number, word in language.words {
    if text.contains(word) { words.get(number) == word }
  }

  proved require every later in start + 1..=text.size {
    is_complete(language, text, later, chart[later])
  }

  proved require every number, word in words { language.words.get(number) == word }
  proved require is_sound_chart(language, text, chart)
  claim if succeeds { is_complete(language, text, start, result) }
  claim if succeeds { is_sound(language, text, start, result) }
  claim if fails { has_shared_name(language, text) }

  var found = Set<Heard>()
  for number, word in words {
    invariant every heard: Heard {
      if words.get(heard.number) is some(seen) and not _rest.has(heard.number) {
        if appears_at(text, seen.bytes, start) and heard.end == start + seen.size {
          found.has(heard)
        }
      }
    }

    if skip(text, start, word) is some(end) {
      proof word_is_true(language, text, start, Heard { number, end })
      found.add(Heard { number, end })
    }
  }

  for at, each in language.rules {
    invariant every i in 0..at { has_prefixed(language, i, text, chart, start, found) }
    invariant has_words(language, text, start, found)

    if skip(text, start, each.wording.before) is some(inner) and inner > start {
      spec earlier = found
      firsts = chart[inner]
      for first in firsts {
        invariant found.has_all(earlier) and is_sound(language, text, start, found)
        invariant every seen in firsts {
          if not _rest.has(seen) { is_finished(language, at, text, chart, seen, found) }
        }

        finish(language, at, text, chart, proof_only(start), first, edit found)
      }
    }
  }

  // A name that begins here may be the first part of a longer one.
  var done = 0
  while done < found.size {
    invariant every k in 0..done {
      every i in 0..language.rules.size {
        if language.rules[i].wording.before.is_empty() {
          is_finished(language, i, text, chart, found.key_at(k), found)
        }
      }
    }

    invariant every i in 0..language.rules.size {
      has_prefixed(language, i, text, chart, start, found)
    }

    if found.size > text.size + max_extra_readings {
      proof crowd_is_a_tangle(language, text, start, found)
      fail Tangled {}
    }

    first = found.key_at(done)
    spec earlier = found
    for at, each in language.rules {
      invariant is_extension(earlier, found) and is_sound(language, text, start, found)
      invariant every i in 0..at {
        if language.rules[i].wording.before.is_empty() {
          is_finished(language, i, text, chart, first, found)
        }
      }

      if each.wording.before.is_empty() {
        finish(language, at, text, chart, proof_only(start), first, edit found)
      }
    }

    done += 1
  }

  prove every heard: Heard {
    every levels: Int {
      if is_named_at(language, text, start, heard, levels) { found.has(heard) }
    }
  } by {
    nothing_is_missed(language, text, chart, start, found, heard, levels)
  }

  found
}

// Adds the numbers that the rule at `at` builds, given the part that it speaks first.
fn finish(
  language: Grammar,
  at: Size,
  text: [u8],
  chart: Chart,
  start: ProofOnly<Size>,
  first: Heard,
  edit found: Set<Heard>,
) {
  proved require is_opened(language, at, text, start, first)
  proved require is_sound_chart(language, text, chart) and is_sound(language, text, start, found)
  claim is_sound(language, text, start, found)
  claim is_extension(old found, found)
  claim is_finished(language, at, text, chart, first, found)

  used = language.rules[at]
  role = used.wording.first
  if not used.range(role).has(first.number) { return }

  between = used.wording.between else {
    parts = Parts.of(role, first.number, used.range(role.other()).low)
    heard = built(language, at, parts, text, first.end) else return
    proof one_part_is_true(language, at, parts, text, start, first, heard)
    found.add(heard)
    return
  }

  middle = skip(text, first.end, between) else return
  seconds = chart[middle]
  for second in seconds {
    invariant every seen in seconds {
      if not _rest.has(seen) {
        has_built(language, at, Parts.of(role, first.number, seen.number), text, seen.end, found)
      }
    }

    parts = Parts.of(role, first.number, second.number)
    heard = built(language, at, parts, text, second.end) else continue
    proof two_parts_are_true(language, at, text, start, first, second, heard)
    found.add(heard)
  }
}

// Returns the number that the parts make, if this rule is how she would say it, and the rule's
// closing text is at `position`.
fn built(language: Grammar, at: Size, parts: Parts, text: [u8], position: Size) -> Heard? {
  claim every heard: Heard {
    if is_built(language, at, parts, text, position, heard) { result == heard }
  }

  claim if result is some(heard) { is_built(language, at, parts, text, position, heard) }

  used = language.rules[at]
  end = try skip(text, position, used.wording.after)
  number = try used.operation.join(parts)

  // The first test is implied by the last, but is much quicker, and rules out most parts.
  if used.split(number) != parts or language.words.has(number) { return none }
  if language.step(number) == (Step { rule: at, parts }) { Heard { number, end } } else { none }
}

// Returns where `piece` ends, if the text has it at `position`.
fn skip(text: [u8], position: Size, piece: Str) -> Size? {
  claim if appears_at(text, piece.bytes, position) {
    result == position + piece.size
  } else {
    result is none
  }

  if text[position..].starts_with(piece) { position + piece.size } else { none }
}
