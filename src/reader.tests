// A stranger who has only the grammar that she printed, and builds names from it. None of the
// program's code is used here, so a rule that she follows and doesn't print shows as a difference.

// The numbers from `low` to `high`, in steps.
data Series { low: Int, high: Int, step: Int = 1 }

fn Series.has(self, number: Int) -> Bool {
  @low <= number <= @high and (number - @low) % @step == 0
}

data PrintedRule {
  pattern: Text,
  sign: Text,
  a: Series,
  b: Series,
  barred: List<Int> = [],  // it never makes a multiple of these
}

pub data Reader { words: Map<Int, Text> = Map(), rules: List<PrintedRule> = [] }

// Panics at a line that it doesn't understand, so that nothing in the grammar is overlooked.
pub fn read_grammar(page: Str) -> Reader {
  var reader = Reader {}, heading = ""
  for line in page.lines() {
    if not line.starts_with(" ") {
      if not line.starts_with("Careful!") { heading = line }
    } else if heading == "Words" or heading == "Exceptions" {
      cells = line.trim().split_text("  ").filter(cell => not cell.is_empty())
      reader.words[number_in(cells[0])] = cells[1]
    } else if heading == "Rules (if two fit a number, the later one wins)" {
      reader.read_rule_line(line.trim())
    } else {
      panic("a line has no heading")
    }
  }

  reader
}

fn Reader.read_rule_line(edit self, line: Str) {
  if line.starts_with("For example, ") or line == "This is only a hunch." { return }

  if line.strip_prefix("It never makes a multiple of ") is some(rest) {
    units = rest.trim_suffix(".").replace(" or ", ", ")
    @rules[@rules.size - 1].barred = units.split_text(", ").map(unit => number_in(unit))
    return
  }

  text = line.strip_prefix("{@rules.size + 1}. “") else panic("the rules are numbered in order")
  (pattern, some(meaning)) = text.cut_last_text("” is ") else panic("a rule has a meaning")
  (formula, limits) = meaning.trim_suffix(")").cut_text(" (")
  [left, sign, right] = formula.words().list() else panic("a formula has three parts")
  (a, b) = if sign == "×" { (right, left) } else { (left, right) }
  @rules.push(PrintedRule {
    pattern,
    sign,
    a: series(a, limits else ""),
    b: series(b, limits else ""),
  })
}

fn number_in(digits: Str) -> Int { digits.replace(",", "").to_int() else panic("it's a number") }

// The values of a term, which is either a number or a letter that `limits` explains.
fn series(term: Str, limits: Str) -> Series {
  if term != "A" and term != "B" {
    return Series { low: number_in(term), high: number_in(term) }
  }

  limit = limits.split_text("; ").first_where(each => each.starts_with("{term} = "))
  text = (limit else panic("a letter is explained")).trim_prefix("{term} = ")
  if text.strip_suffix(" or more") is some(low) {
    return Series { low: number_in(low), high: Int.max_value() }
  }

  if text.cut_text(" to ") is (low, some(high)) {
    return Series { low: number_in(low), high: number_in(high) }
  }

  items = text.split_text(", ").list()
  last = items[items.size - 1].trim_prefix("… ")
  low = number_in(items[0])
  Series {
    low,
    high: if last == "…" { Int.max_value() } else { number_in(last) },
    step: if items.size > 1 { number_in(items[1]) - low } else { 1 },
  }
}

// The values of A and B that make the number. Panics if the rule leaves the reader a choice.
fn PrintedRule.solve(self, number: Int) -> (Int, Int)? {
  if @barred.any(unit => number % unit == 0) { return none }

  var fits = Set<(Int, Int)>()
  for a in @nearby(number) {
    b = match @sign {
      "+" => number - a
      "−" => a - number
      "×" => if number % a == 0 { number / a } else { 0 }
      else => panic("the sign is known")
    }

    if @a.has(a) and @b.has(b) { fits.add((a, b)) }
  }

  if fits.size > 1 { panic("a rule makes a number in just one way") }
  fits.keys().first()
}

// The values of A that are worth trying: the first, and a few on each side of the number.
fn PrintedRule.nearby(self, number: Int) -> List<Int> {
  var values: List<Int> = [@a.low]
  for steps in -2..=2 {
    offset = ((number - @a.low) / @a.step).checked_add(steps)?.checked_mul(@a.step) else continue
    value = @a.low.checked_add(offset) else continue
    if value >= 1 { values.push(value) }
  }

  values
}

// Like her, the reader gives up on rules that go round in a circle.
pub fn Reader.name(self, number: Int, levels: Int = 200) -> Text? {
  if @words.get(number) is some(word) { return word }
  if levels == 0 { return none }

  for _, used in reverse @rules {
    (a, b) = used.solve(number) else continue
    var name = used.pattern
    for (slot, part) in [
      ("[A]", a),
      ("[B]", b),
      ("[{a.with_commas()}]", a),
      ("[{b.with_commas()}]", b),
    ] {
      if used.pattern.contains(slot) { name = name.replace(slot, try @name(part, levels - 1)) }
    }

    return name
  }

  none
}
