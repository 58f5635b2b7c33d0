// Keeps count of the words that the rules explain, while rules are tried out one at a time. Most
// rules bear on few words, and only those are built again.
import ./grammar { Grammar, max_levels }
import ./rule { Number, Rule }

// `trail` has each number that she looked up a rule for, in trying to build this one.
data Entry { number: Number, is_explained: Bool, trail: List<Number> }

// Both lists are in order of number.
pub type Tally { entries: List<Entry>, pub readonly unexplained: List<Number> }

pub fn Tally.new(language: Grammar) -> Tally {
  entries = language.taught().map(number => Entry(language, number))
  Tally { unexplained: unexplained_in(entries), entries }
}

fn unexplained_in(entries: [Entry]) -> List<Number> {
  entries.filter_map(entry => if entry.is_explained { none } else { entry.number })
}

// `revised` is the language with `changed` added or removed. Returns how many more words it
// explains, or none if that's less than `least`.
pub fn Tally.gain(self, revised: Grammar, changed: Rule, least: Int) -> Int? {
  var gain = @entries.count(entry => {
    not entry.is_explained and entry.is_touched_by(changed) and revised.explains(entry.number)
  })

  for entry in @entries {
    if gain < least { break }
    if entry.is_explained and entry.is_touched_by(changed) and not revised.explains(entry.number) {
      gain -= 1
    }
  }

  if gain < least { none } else { gain }
}

// From now on it counts for `revised`, which is the language with `changed` added or removed.
pub fn Tally.update(edit self, revised: Grammar, changed: Rule) {
  for edit entry in @entries {
    if entry.is_touched_by(changed) { entry = Entry(revised, entry.number) }
  }

  @unexplained = unexplained_in(@entries)
}

fn Entry.new(language: Grammar, number: Number) -> Entry {
  var trail = List<Number>()
  _ = follow(language, number, max_levels, edit trail)
  Entry { number, is_explained: language.explains(number), trail }
}

// A product also keeps sums and shortfalls from the multiples that it doesn't cover.
fn Entry.is_touched_by(self, changed: Rule) -> Bool {
  @trail.any(number => {
    changed.split(number) is not none or changed.operation is :times and number % changed.unit == 0
  })
}

// Goes the way that `Grammar.name_by_rule` does, and returns whether that ends in a name.
fn follow(language: Grammar, number: Number, levels: Int, edit trail: List<Number>) -> Bool {
  if levels <= 0 { return false }

  trail.push(number)
  step = language.step(number) else return false
  wording = language.rules[step.rule].wording
  for role in [wording.first, wording.first.other()] {
    part = step.parts.get(role)
    if not wording.speaks(role) or language.was_taught(part) { continue }
    if not follow(language, part, levels - 1, edit trail) { return false }
  }

  true
}
