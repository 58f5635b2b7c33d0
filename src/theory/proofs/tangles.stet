// Why she gives up only with cause: all that's in the chart is a true name, so if more names begin
// at one position than there are places to end, two of them are the same.
part of reading

// The text from `start` to where `heard` ends is the name of its number, at some depth.
spec fn is_true(language: Grammar, text: [u8], start: Int, heard: Heard) -> Bool {
  opaque

  any depth: Depth { is_named_at(language, text, start, heard, depth.levels) }
}

spec fn is_sound(language: Grammar, text: [u8], start: Int, found: Set<Heard>) -> Bool {
  every heard in found { is_true(language, text, start, heard) }
}

spec fn is_sound_chart(language: Grammar, text: [u8], chart: [Set<Heard>]) -> Bool {
  every start in 0..chart.size { is_sound(language, text, start, chart[start]) }
}

// Allowing more levels doesn't change a name.
proof fn stays_named(language: Grammar, number: Number, levels: Int, more: Int) {
  require levels <= more and spoken(language, number, levels) is not none
  decreases max(levels, 0)
  claim spoken(language, number, more) == spoken(language, number, levels)

  if language.words.has(number) or levels <= 0 { return }
  step = language.step(number) else return
  wording = language.rules[step.rule].wording
  stays_named(language, step.parts.get(wording.first), levels - 1, more - 1)
  if wording.between is not none {
    stays_named(language, step.parts.get(wording.first.other()), levels - 1, more - 1)
  }
}

proof fn appears_joined(text: [u8], left: [u8], right: [u8], start: Int) {
  require appears_at(text, left, start) and appears_at(text, right, start + left.size)
  claim appears_at(text, left + right, start)
}

proof fn is_true_at(language: Grammar, text: [u8], start: Int, heard: Heard, depth: Depth) {
  require is_named_at(language, text, start, heard, depth.levels)
  claim is_true(language, text, start, heard)
}

proof fn word_is_true(language: Grammar, text: [u8], start: Int, heard: Heard) {
  require language.words.get(heard.number) is some(word)
    and appears_at(text, word.bytes, start)
    and heard.end == start + word.size

  claim is_true(language, text, start, heard)
}

// The rule at `at` begins at `start`, and its first part is `first`.
spec fn is_opened(language: Grammar, at: Int, text: [u8], start: Int, first: Heard) -> Bool {
  language.rules.get(at) is some(used)
    and appears_at(text, used.wording.before.bytes, start)
    and is_true(language, text, start + used.wording.before.size, first)
}

proof fn one_part_is_true(
  language: Grammar,
  at: Size,
  parts: Parts,
  text: [u8],
  start: Int,
  first: Heard,
  heard: Heard,
) {
  require is_opened(language, at, text, start, first)
  require language.rules[at].wording.between is none
  require parts.get(language.rules[at].wording.first) == first.number
  require is_built(language, at, parts, text, first.end, heard)
  claim is_true(language, text, start, heard)

  wording = language.rules[at].wording
  inner = start + wording.before.size
  prove every depth: Depth {
    if is_named_at(language, text, inner, first, depth.levels) {
      is_true(language, text, start, heard)
    }
  } by {
    levels = max(depth.levels, 0)
    stays_named(language, first.number, depth.levels, levels)
    name = spoken(language, first.number, levels) else []
    appears_joined(text, wording.before.bytes, name, start)
    appears_joined(text, wording.before.bytes + name, wording.after.bytes, start)
    is_true_at(language, text, start, heard, Depth { levels: levels + 1 })
  }
}

proof fn two_parts_are_true(
  language: Grammar,
  at: Size,
  text: [u8],
  start: Int,
  first: Heard,
  second: Heard,
  heard: Heard,
) {
  require is_opened(language, at, text, start, first)
  require language.rules[at].wording.between is some(between)
    and appears_at(text, between.bytes, first.end)
    and is_true(language, text, first.end + between.size, second)

  require is_built(
    language,
    at,
    Parts.of(language.rules[at].wording.first, first.number, second.number),
    text,
    second.end,
    heard,
  )
  claim is_true(language, text, start, heard)

  wording = language.rules[at].wording
  between = wording.between else return
  before = wording.before.bytes
  prove every a: Depth {
    every b: Depth {
      if is_named_at(language, text, start + before.size, first, a.levels)
          and is_named_at(language, text, first.end + between.size, second, b.levels) {
        is_true(language, text, start, heard)
      }
    }
  } by {
    levels = max(max(a.levels, b.levels), 0)
    stays_named(language, first.number, a.levels, levels)
    stays_named(language, second.number, b.levels, levels)
    first_name = spoken(language, first.number, levels) else []
    second_name = spoken(language, second.number, levels) else []
    appears_joined(text, before, first_name, start)
    appears_joined(text, before + first_name, between.bytes, start)
    appears_joined(text, before + first_name + between.bytes, second_name, start)
    appears_joined(
      text,
      before + first_name + between.bytes + second_name,
      wording.after.bytes,
      start,
    )
    is_true_at(language, text, start, heard, Depth { levels: levels + 1 })
  }
}

proof fn same_end_is_a_tangle(language: Grammar, text: [u8], start: Int, a: Heard, b: Heard) {
  require is_true(language, text, start, a) and is_true(language, text, start, b)
  require a != b and a.end == b.end
  claim has_shared_name(language, text)

  prove every j: Depth {
    every k: Depth {
      if is_named_at(language, text, start, a, j.levels)
          and is_named_at(language, text, start, b, k.levels) {
        has_shared_name(language, text)
      }
    }
  } by {
    levels = max(j.levels, k.levels)
    stays_named(language, a.number, j.levels, levels)
    stays_named(language, b.number, k.levels, levels)
  }
}

proof fn crowd_is_a_tangle(language: Grammar, text: [u8], start: Int, found: Set<Heard>) {
  require is_sound(language, text, start, found) and found.size > text.size + 1
  claim has_shared_name(language, text)

  names = found.keys()
  if names.all_distinct(heard => heard.end) {
    pigeonhole_in_range(names, heard => heard.end, 0, text.size + 1)
    return
  }

  prove every i in 0..names.size {
    every j in 0..names.size {
      if i != j and names[i].end == names[j].end { has_shared_name(language, text) }
    }
  } by {
    same_end_is_a_tangle(language, text, start, names[i], names[j])
  }
}
