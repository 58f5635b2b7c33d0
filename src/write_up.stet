// Writes the short grammar.
import unicode
import ./describe { describe_example, describe_rule, describe_units }
import ./theory/doubt { listed }
import ./theory/grammar { Grammar }
import ./theory/outlook { Clash }
import ./theory/rule { Number }
import ./theory/speech { Speech }

// It ends with a complaint of the clash, if she has found one.
pub fn write_grammar(edit speech: Speech, language: Grammar, clash: Clash?) {
  if language.is_blank() { return speech.say("I have no words to write about yet.") }

  speech.say("A SHORT GRAMMAR")
  speech.say(match describe_units(language) {
    some(units) => "This language counts by {units}."
    none => "So far, every number has a word of its own."
  })

  remembered = language.unexplained()
  roots = remembered.filter(number => not is_exception(language, number))
  write_words(edit speech, language, "Words", roots)
  write_rules(edit speech, language)
  exceptions = remembered.filter(number => is_exception(language, number))
  write_words(edit speech, language, "Exceptions", exceptions)

  speech.say(match outlook.first_gap(language) {
    some(gap) => "\nI'll need a new word for {gap.with_commas()}."
    none => "\nI've found no flock too large to name."
  })

  if clash is some(found) { speech.complain(language, found) }
}

// A unit's word is one to build on, even if the rules could have done without it.
fn is_exception(language: Grammar, number: Number) -> Bool {
  language.overruled(number) is not none and not language.units().has(number)
}

fn write_words(edit speech: Speech, language: Grammar, heading: Str, numbers: [Number]) {
  if numbers.is_empty() { return }

  var rows = List<List<Text>>()
  for number in numbers {
    name = speech.name(language, number) else panic("a taught number has a name")
    var row: List<Text> = ["  {number.with_commas()}", name]
    if is_exception(language, number) and language.overruled(number) is some(regular) {
      row.push("(not “{regular}”)")
    }

    rows.push(row)
  }

  speech.say("\n{heading}\n{unicode.format_table(rows, [:right]).trim_end()}")
}

fn write_rules(edit speech: Speech, language: Grammar) {
  if language.rules.is_empty() { return }

  // The grammar tries the largest unit first, but a reader wants to begin with the smallest.
  speech.say("\nRules (if two fit a number, the later one wins)")
  for at, used in language.rules.reversed() {
    example = describe_example(edit speech, language, used).map(text => "For example, {text}.")
    label = "{at + 1}.".pad_start(4)
    var lines: List<Text> = ["{label} {describe_rule(edit speech, language, used)}"]
    barred = language.round_units(language.rules.size - 1 - at).map(unit => unit.with_commas())
    if not barred.is_empty() {
      lines.push("It never makes a multiple of {listed(barred, "or")}.")
    }

    lines.push(example else "This is only a hunch.")
    speech.say(lines.join("\n     "))
  }
}
