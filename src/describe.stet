// Puts rules into English.
import ./theory/doubt { listed }
import ./theory/grammar { Grammar }
import ./theory/rule { Number, Operation, Range, Role, Rule, largest }
import ./theory/speech { Speech }

// As in: “[A] [B]” is A + B (A = 5, 10, 15, …; B = 1 to 4)
pub fn describe_rule(edit speech: Speech, language: Grammar, used: Rule) -> Text {
  describe_former_rule(edit speech, language, language, used)
}

// Describes a rule that she had when her language was `former`.
pub fn describe_former_rule(
  edit speech: Speech,
  former: Grammar,
  language: Grammar,
  used: Rule,
) -> Text {
  role = used.wording.first
  first = slot(edit speech, former, language, used, role)
  second = if used.wording.speaks_both() {
    slot(edit speech, former, language, used, role.other())
  } else {
    ""
  }

  var limits = List<Text>()
  if not used.bigs.is_single() { limits.push("A = {multiples(used.bigs, used.unit)}") }
  if not used.smalls.is_single() { limits.push("B = {run(used.smalls)}") }

  meaning = formula(used.operation, term(used, :big), term(used, :small))
  note = if limits.is_empty() { "" } else { " ({limits.join("; ")})" }
  "“{used.wording.fill(first, second)}” is {meaning}{note}"
}

// As in: “han ka” is 5 + 1. Returns none for a hunch, which no taught word has shown yet.
pub fn describe_example(edit speech: Speech, language: Grammar, used: Rule) -> Text? {
  number = try example_of(language, used)
  parts = used.split(number) else panic("a rule covers its example")
  sum = formula(used.operation, parts.big.with_commas(), parts.small.with_commas())
  "{speech.quote(language, number)} is {sum}"
}

fn example_of(language: Grammar, used: Rule) -> Number? {
  language.taught().first_where(number => {
    language.step(number) is some(step)
      and language.rules[step.rule] == used
      and language.explains(number)
  })
}

// As in "fives and twenties". Returns none if she hasn't found any unit.
pub fn describe_units(language: Grammar) -> Text? {
  units = language.units()
  if units.is_empty() { none } else { listed(units.map(unit => plural(unit)), "and") }
}

table plural(unit: Int) -> Text {
  1         => "ones"
  2         => "twos"
  3         => "threes"
  4         => "fours"
  5         => "fives"
  6         => "sixes"
  7         => "sevens"
  8         => "eights"
  9         => "nines"
  10        => "tens"
  12        => "dozens"
  20        => "twenties"
  60        => "sixties"
  100       => "hundreds"
  1000      => "thousands"
  1_000_000 => "millions"
  else      => "{unit.with_commas()}s"
}

// A part that's always the same number is shown by its name, unless that has changed since
// `former`.
fn slot(edit speech: Speech, former: Grammar, language: Grammar, used: Rule, role: Role) -> Text {
  range = used.range(role)
  has_one_name = range.is_single() and former.agrees_with(language, range.low)
  if has_one_name and speech.name(language, range.low) is some(name) { return name }
  "[{term(used, role)}]"
}

fn term(used: Rule, role: Role) -> Text {
  range = used.range(role)
  if range.is_single() { range.low.with_commas() } else if role is :big { "A" } else { "B" }
}

fn formula(operation: Operation, big: Str, small: Str) -> Text {
  if operation is :times { "{small} × {big}" } else { "{big} {operation.sign} {small}" }
}

fn run(range: Range) -> Text {
  low = range.low.with_commas()
  if range.high == largest { "{low} or more" } else { "{low} to {range.high.with_commas()}" }
}

fn multiples(range: Range, unit: Number) -> Text {
  count = (range.high - range.low) / unit + 1
  first = List.filled_by(min(count, 3), at => (range.low + at * unit).with_commas()).join(", ")
  if count <= 3 { return first }
  if range.high == largest { "{first}, …" } else { "{first}, … {range.high.with_commas()}" }
}
