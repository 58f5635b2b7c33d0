// What she says on hearing a word: how it has changed her theory, or that it's an exception.
import ./describe { describe_example, describe_former_rule, describe_rule, describe_units }
import ./theory/grammar { Grammar }
import ./theory/rule { Number, Rule }
import ./theory/speech { Speech }

const cheers = ["Just as I thought", "I knew it", "Good", "That fits"]

// `number` has just been taught, which turned `before` into `after`.
pub fn react(edit speech: Speech, before: Grammar, after: Grammar, number: Number) {
  fact = "{number.with_commas()} is {speech.quote(after, number)}"
  if before.agrees_with(after, number) {
    opening = if before.was_taught(number) {
      "Yes, I remember"
    } else {
      cheers[number % cheers.size]
    }

    return speech.say("{opening}: {fact}.")
  }

  speech.say(
    if after.explains(number) {
      if before.can_name(number) { "Oh, {fact}! Let me think again." } else { "Aha, {fact}!" }
    } else if after.units().has(number) and not before.units().has(number) {
      "So {fact}. That sounds like a word to build on."
    } else if after.overruled(number) is not none {
      "So {fact}, which isn't what my rules give. I'll note an exception."
    } else {
      "A new word: {fact}."
    }
  )

  report_revision(edit speech, before, after)
}

pub fn report_revision(edit speech: Speech, before: Grammar, after: Grammar) {
  if after.units() != before.units() and describe_units(after) is some(units) {
    speech.say("I think you count by {units}.")
  }

  for dropped in before.rules {
    if not after.rules.any(each => is_version_of(each, dropped)) {
      speech.say("  Dropped:  {describe_former_rule(edit speech, before, after, dropped)}")
    }
  }

  for added in after.rules {
    if before.rules.has(added) { continue }

    example = describe_example(edit speech, after, added)
    label = if before.rules.any(each => is_version_of(each, added)) {
      "Revised: "
    } else if example is none {
      "A hunch: "
    } else {
      "New rule:"
    }

    reach = if added.takes_whole { ", ahead of any larger unit" } else { "" }
    line = "  {label} {describe_rule(edit speech, after, added)}{reach}"
    speech.say(if example is some(text) { "{line}, as {text}" } else { line })
  }
}

// Whether the rules differ only in which numbers they cover.
fn is_version_of(a: Rule, b: Rule) -> Bool {
  a.operation == b.operation and a.unit == b.unit and a.wording == b.wording
}
