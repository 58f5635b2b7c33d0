// Why the chart misses no reading: once it's closed under the words and the rules, it has every
// name, by induction on how deeply the name is built.
part of reading

// The text from `start` to where `heard` ends is the name of its number.
spec fn is_named_at(language: Grammar, text: [u8], start: Int, heard: Heard, levels: Int) -> Bool {
  spoken(language, heard.number, levels) is some(name)
    and appears_at(text, name, start)
    and heard.end == start + name.size
}

// `found` has every name that begins at `start`.
spec fn is_complete(language: Grammar, text: [u8], start: Int, found: Set<Heard>) -> Bool {
  every heard: Heard {
    every levels: Int {
      if is_named_at(language, text, start, heard, levels) { found.has(heard) }
    }
  }
}

// `later` has all of `earlier`, in the same positions.
spec fn is_extension(earlier: Set<Heard>, later: Set<Heard>) -> Bool {
  later.has_all(earlier)
    and earlier.size <= later.size
    and every k in 0..earlier.size { later.key_at(k) == earlier.key_at(k) }
}

spec fn has_words(language: Grammar, text: [u8], start: Int, found: Set<Heard>) -> Bool {
  every heard: Heard {
    if language.words.get(heard.number) is some(word)
        and appears_at(text, word.bytes, start)
        and heard.end == start + word.size {
      found.has(heard)
    }
  }
}

// The rule at `at` is how `heard` is said, and its closing text is at `position`.
spec fn is_built(
  language: Grammar,
  at: Int,
  parts: Parts,
  text: [u8],
  position: Int,
  heard: Heard,
) -> Bool {
  not language.words.has(heard.number)
    and language.step(heard.number) is some(step)
    and step.rule == at
    and step.parts == parts
    and appears_at(text, language.rules[at].wording.after.bytes, position)
    and heard.end == position + language.rules[at].wording.after.size
}

spec fn has_built(
  language: Grammar,
  at: Int,
  parts: Parts,
  text: [u8],
  position: Int,
  found: Set<Heard>,
) -> Bool {
  every heard: Heard {
    if is_built(language, at, parts, text, position, heard) { found.has(heard) }
  }
}

// `found` has all that the rule at `at` builds from this first part.
spec fn is_finished(
  language: Grammar,
  at: Int,
  text: [u8],
  chart: [Set<Heard>],
  first: Heard,
  found: Set<Heard>,
) -> Bool {
  used = language.rules.get(at) else return true
  role = used.wording.first
  between = used.wording.between else return has_built(
    language,
    at,
    Parts.of(role, first.number, used.range(role.other()).low),
    text,
    first.end,
    found,
  )

  seconds = chart.get(first.end + between.size) else return true
  if not appears_at(text, between.bytes, first.end) { return true }
  every second in seconds {
    has_built(language, at, Parts.of(role, first.number, second.number), text, second.end, found)
  }
}

// If the rule at `at` has an opening text, `found` has all that it builds at `start`.
spec fn has_prefixed(
  language: Grammar,
  at: Int,
  text: [u8],
  chart: [Set<Heard>],
  start: Int,
  found: Set<Heard>,
) -> Bool {
  used = language.rules.get(at) else return true
  before = used.wording.before
  firsts = chart.get(start + before.size) else return true
  if before.size == 0 or not appears_at(text, before.bytes, start) { return true }
  every first in firsts { is_finished(language, at, text, chart, first, found) }
}

proof fn appears_in_pieces(text: [u8], left: [u8], right: [u8], start: Int) {
  require appears_at(text, left + right, start)
  claim appears_at(text, left, start) and appears_at(text, right, start + left.size)
}

proof fn nothing_is_missed(
  language: Grammar,
  text: [u8],
  chart: [Set<Heard>],
  start: Size,
  found: Set<Heard>,
  heard: Heard,
  levels: Int,
) {
  require chart.size == text.size + 1
  require every later in start + 1..=text.size { is_complete(language, text, later, chart[later]) }
  require has_words(language, text, start, found)
  require every at in 0..language.rules.size {
    has_prefixed(language, at, text, chart, start, found)
  }

  require every first in found {
    every at in 0..language.rules.size {
      if language.rules[at].wording.before.is_empty() {
        is_finished(language, at, text, chart, first, found)
      }
    }
  }

  decreases max(levels, 0)
  claim if is_named_at(language, text, start, heard, levels) { found.has(heard) }

  if not is_named_at(language, text, start, heard, levels) or language.words.has(heard.number) {
    return
  }

  step = language.step(heard.number) else return
  used = language.rules[step.rule]
  wording = used.wording
  before = wording.before.bytes
  after = wording.after.bytes
  first_number = step.parts.get(wording.first)
  second_number = step.parts.get(wording.first.other())
  first_name = spoken(language, first_number, levels - 1) else return
  inner = start + before.size

  if wording.between is some(between) {
    second_name = spoken(language, second_number, levels - 1) else return
    appears_in_pieces(text, before + first_name + between.bytes + second_name, after, start)
    appears_in_pieces(text, before + first_name, between.bytes, start)
  }

  first = Heard { number: first_number, end: inner + first_name.size }
  prove is_named_at(language, text, inner, first, levels - 1)
  if before.size == 0 {
    nothing_is_missed(language, text, chart, start, found, first, levels - 1)
  }

  prove is_finished(language, step.rule, text, chart, first, found)
  if wording.between is some(between) {
    second_name = spoken(language, second_number, levels - 1) else return
    middle = first.end + between.size
    second = Heard { number: second_number, end: middle + second_name.size }
    prove is_named_at(language, text, middle, second, levels - 1)
    prove is_complete(language, text, middle, chart[middle])
  }
}
