// Finds what each unexplained word seems to be made of.
import ./echoes { Echoes }
import ./grammar { Grammar }
import ./rule { Number, Operation, Parts, Role, Wording, clings }

// What a word seems to be made of. It's a rule that doesn't yet say what its unit is, or which
// numbers it covers.
pub data Pattern { operation: Operation, wording: Wording, unspoken: Number? }

// A taught number that fits a pattern. It's plain if the fit is unlikely to be chance.
// `order` counts the fits that she found before this one.
pub data Witness { parts: Parts, is_plain: Bool, order: Int }

// Returns each pattern that's in the numbers' words, with the numbers that fit it.
pub fn find(language: Grammar, echoes: Echoes, numbers: [Number]) -> Map<Pattern, List<Witness>> {
  var patterns = Map<Pattern, List<Witness>>(), order = 0
  for number in numbers {
    word = language.words.get(number) else panic("only taught numbers are examined")
    for (pattern, parts) in patterns_in(language, number, word, echoes.hear(language, number)) {
      witness = Witness { parts, is_plain: shows_both_parts(pattern.wording, word), order }
      patterns.get_or_insert(pattern, []).push(witness)
      order += 1
    }
  }

  patterns
}

fn patterns_in(
  language: Grammar,
  number: Number,
  word: Str,
  heard: Set<Number>,
) -> List<(Pattern, Parts)> {
  var found = List<(Pattern, Parts)>()
  for part in heard {
    if part == number { continue }

    name = language.name(part) else continue
    for (operation, role, parts) in sums_with(number, part) {
      if operation is :again and not is_repetition(language, word, parts) { continue }

      other = parts.get(role.other())
      other_name = if heard.has(other) { language.name(other) } else { none }
      for wording in wordings(word, role, name, other_name) {
        unspoken = if wording.speaks_both() { none } else { some(other) }
        found.push((Pattern { operation, wording, unspoken }, parts))
      }
    }
  }

  found
}

// The ways to make `number` from `part` and one other number, each with the role that `part` has.
fn sums_with(number: Number, part: Number) -> List<(Operation, Role, Parts)> {
  others: List<(Operation, Role, Int?)> = [
    (:times, :small, number / part),
    (:times, :big, number / part),
    (:again, :big, number - part),
    (:again, :small, number - part),
    (:plus, :small, number - part),
    (:plus, :big, number - part),
    (:minus, :small, number.checked_add(part)),
    (:minus, :big, part - number),
  ]

  others.filter_map(((operation, role, other)) => {
    parts = Parts.of(role, part, try Number.of(try other))
    is_fit = operation.join(parts) == number and could_have_unit(operation, parts)
    if is_fit { (operation, role, parts) } else { none }
  })
}

// Whether some unit would split a number into these parts.
fn could_have_unit(operation: Operation, parts: Parts) -> Bool {
  Parts { big, small } = parts
  match operation {
    :times => big > 1
    :again => big % small == 0
    :plus => small < big
    :minus => is_natural_shortfall(small, big)
  }
}

// People say "two short of twenty" and "ten short of fifty". Nobody says "four short of five" or
// "seventeen short of forty-eight", so such a fit is chance.
pub fn is_natural_shortfall(shortfall: Number, unit: Number) -> Bool {
  shortfall <= unit / 2 and (shortfall <= 5 or unit % shortfall == 0)
}

// Whether the word could be the big part with the small one said once more, as XXX is.
fn is_repetition(language: Grammar, word: Str, parts: Parts) -> Bool {
  unit = language.name(parts.small) else return false
  word.count(unit) >= 2
}

// The wordings that begin with the part called `name` and give this word.
fn wordings(word: Str, first: Role, name: Str, other_name: Text?) -> List<Wording> {
  var found = List<Wording>()
  (before, some(rest)) = word.cut_text(name) else return found
  if before.is_empty() and rest.is_empty() { return found }

  found.push(Wording { before, first, after: rest })
  if word.cut_last_text(name) is (longer, some(after)) and longer != before {
    found.push(Wording { before: longer, first, after })
  }

  if other_name is some(other) and rest.cut_last_text(other) is (between, some(after)) {
    found.push(Wording { before, first, between, after })
  }

  found.filter(wording => not clings(wording.between else "") and not clings(wording.after))
}

// A short name can turn up inside a longer word by chance. One word is enough to go on only if it
// has both parts, and they stand apart or make up most of it.
fn shows_both_parts(wording: Wording, word: Str) -> Bool {
  between = wording.between else return false
  stands_apart = starts_with_gap(between) and ends_with_gap(between)
  stands_apart or wording.filler_size() * 2 < word.size
}

pub fn starts_with_gap(text: Str) -> Bool { text.starts_with(" ") or text.starts_with("-") }
pub fn ends_with_gap(text: Str) -> Bool { text.ends_with(" ") or text.ends_with("-") }
