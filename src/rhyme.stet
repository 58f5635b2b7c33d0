// A counting rhyme. The numbers come in order, and she breaks them into couplets so that the lines
// have a steady beat and, where the language allows it, rhyme.
import unicode
import ./theory/grammar { Grammar }
import ./theory/speech { Speech }

const shortest_count = 4
const longest_count = 20  // a shepherd's score
const ideal_beats = 7

// What a rhyme is worth, in the units of `Couplet` costs: squared beats away from the ideal.
const rhyme_worth = 14

// Its lines are the names from `start` up to `middle`, and from there up to `end`.
data Couplet { start: Int, middle: Int, end: Int }

pub fn recite(edit speech: Speech, language: Grammar) {
  var names = List<Text>()
  for number in 1..=longest_count { names.push(speech.name(language, number) else break) }
  if names.size < shortest_count {
    return speech.say("Teach me to count to {shortest_count}, and I'll make you a rhyme.")
  }

  var rows = List<List<Text>>()
  for couplet in arrange(names) {
    // Where the words won't rhyme, she calls to the sheep, as folk songs do.
    cry = if is_rhymed(names, couplet) { "" } else { ", O" }
    rows.push(row(names, couplet.start, couplet.middle, "{cry},"))
    rows.push(row(names, couplet.middle, couplet.end, "{cry}!"))
    rows.push([])
  }

  rows.push(["  {names[2]}… {names[1]}… {names[0]}…", "(and she's asleep)"])
  speech.say("A COUNTING RHYME\n{unicode.format_table(rows, []).trim_end()}")
}

fn row(names: [Text], start: Int, end: Int, ending: Str) -> List<Text> {
  numbers = if end - start == 1 { "({end})" } else { "({start + 1}–{end})" }
  ["  {names[start..end].join(", ")}{ending}", numbers]
}

// Returns the cheapest way to break all of the names into couplets.
fn arrange(names: [Text]) -> List<Couplet> {
  // For each count of names, the cost of the best verse that has just those, and the verse.
  var best = Map<Int, (Int, List<Couplet>)>()
  best[0] = (0, [])
  for end in 2..=names.size {
    for start in 0..end - 1 {
      (so_far, verse) = copy (best.get(start) else continue)
      for middle in start + 1..end {
        couplet = Couplet { start, middle, end }
        total = so_far + cost(names, couplet)
        if best.get(end) is some((leader, _)) and leader <= total { continue }
        best[end] = (total, verse + [couplet])
      }
    }
  }

  (best.get(names.size) else panic("two names or more make a couplet")).1
}

fn cost(names: [Text], couplet: Couplet) -> Int {
  first = names[couplet.start..couplet.middle].sum(name => beats(name))
  second = names[couplet.middle..couplet.end].sum(name => beats(name))
  limp = (first - ideal_beats).pow(2) + (second - ideal_beats).pow(2) + (first - second).pow(2)
  if is_rhymed(names, couplet) { limp } else { limp + rhyme_worth }
}

fn is_rhymed(names: [Text], couplet: Couplet) -> Bool {
  last_sound(names[couplet.middle - 1]) == last_sound(names[couplet.end - 1])
}

// The letters in lower case, without their accents.
fn letters(name: Str) -> List<Char> {
  unicode.nfd(unicode.lower(name)).char_list().filter(c => c is not '\u{300}'..='\u{36f}')
}

// The positions at which a run of vowels begins.
fn syllable_starts(chars: [Char]) -> List<Int> {
  var starts = List<Int>()
  for at, c in chars {
    if is_vowel(c) and (at == 0 or not is_vowel(chars[at - 1])) { starts.push(at) }
  }

  starts
}

fn is_vowel(c: Char) -> Bool { c is 'a' | 'e' | 'i' | 'o' | 'u' | 'y' }

// In a script whose vowels she doesn't know, each character is a beat.
fn beats(name: Str) -> Int {
  chars = letters(name)
  syllables = syllable_starts(chars).size
  if syllables > 0 { syllables } else { chars.count(c => c != ' ') }
}

fn last_sound(name: Str) -> List<Char> {
  chars = letters(name)
  start = syllable_starts(chars).last() else return copy chars.last_items(1)
  copy chars[start..]
}
