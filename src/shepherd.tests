import ./scripts { fives_script, guess_at_seven, last_answer, question_for_sixty, roots_script }

fn after_roots(script: Str) -> Text { last_answer(roots_script + script) }
fn after_fives(script: Str) -> Text { last_answer(fives_script + script) }

test "she guesses as soon as she has a rule, and Enter accepts the guess" {
  expect after_roots("han ka")
    .ends_with("\nSheep 7. I say “han mi”. Right? (Enter, or correct me)\n")
  expect after_roots("han ka\n").starts_with("That fits: 7 is “han mi”.\n")
  expect after_roots("") == "I have no guess for this one.\n\nSheep 6. What do you call 6?\n"
}

test "she asks for a word when her rules run out" {
  expect after_roots("han ka\n/gate 10")
    == "\nSheep 10. My rules can't build this one. What do you call 10?\n"

  expect after_roots("han ka\n/gate 12")
    .ends_with("(Or give me the word I lack, with 10 = WORDS.)\n")
}

test "she says a large number once she has been given the words for it" {
  script = "han ka\n10 = mi han\n1000"
  expect after_roots(script)
    .starts_with("\nTo say 1,000, I need a new word. What do you call 25?\n")
  expect after_roots("{script}\ngro").contains("What do you call 625?")
  expect after_roots("{script}\ngro\nbel").contains("\n1,000 sheep: “bel su han gro”\n")
}

test "she asks for the small part of a sum, if that's all that she lacks" {
  script = "/forget 3\n13"
  expect after_fives(script) == "\nTo say 13, I need a new word. What do you call 3?\n"
  expect after_fives("{script}\nsu").contains("\n13 sheep: “mi han su”\n")
}

test "she doesn't ask for a part that her rule never says" {
  // Her rule is that “sub[A]” is A − 1, so she needs no word for 1.
  script = "10 = dek\n9 = subdek\n20 = vin\n19 = subvin\n29"
  expect last_answer(script) == "\nTo say 29, I need a new word. What do you call 30?\n"
  expect last_answer("{script}\ntren").contains("\n29 sheep: “subtren”\n")
}

test "piling up a unit lets her say any number" {
  expect after_roots("han ka\n10 = mi han\n1001\n")
    .contains("\n1,001 sheep: “han su han han han ka”\n")
}

test "she keeps to an accepted offer, even if another rule could explain its name" {
  var keeper = Shepherd()
  for line in ["ka", "mi", "mi-ka", "5 = mi-mi-ka"] { _ = keeper.hear(line.bytes) }
  expect keeper.hear("27".bytes).contains("(Or press Enter for “mi-mi-ka”")

  // She used to learn afresh here, and could drop a rule or ask for the next power, and the next.
  answer = keeper.hear([])
  expect answer.contains("is B × 3 (B = 1 or more)") and not answer.contains("Dropped")
}

test "Enter drops a question that she has no guess for" {
  expect after_roots("1000\n") == "Never mind. Back to the gate.\n\nSheep 6. What do you call 6?\n"
}

test "she complains of a clash ahead, once, and notices when it's mended" {
  script = "han ka\n20 = han-lo\n10 = dek\n11 = ka dek\n9 = lo dek"
  expect after_roots(script).contains("Careful! “lo dek” is ambiguous: it could be 9 or 14.")

  clash = "ka han\n9 = zo\n20 = lo han"
  expect after_roots(clash)
    .contains("I counted ahead and found trouble: “mi han” is both 7 and 10.")
  expect not after_roots("{clash}\n30 = zed").contains("trouble")
  expect after_roots("{clash}\n20 = lo-han").contains("I can't see any clash ahead now.")
}

test "she looks for clashes among the taught numbers, however far from the gate" {
  expect after_roots("han ka\n5001 = lo han\n10 = mi han").contains(
    "I counted ahead and found trouble: “lo han” is both 20 and 5,001. That's how sheep get lost!"
  )
}

test "a clash isn't forgotten when the gate moves away from it" {
  clash = "han ka\n10 = mi han\n/gate 1000\nbel\n8000 = bel han su"
  trouble = "“bel mi” is both 1,002 and 2,000."
  expect after_roots(clash).contains(trouble)
  expect not after_roots("{clash}\n/gate 1\n9 = zo").contains("I can't see any clash")
  expect after_roots("{clash}\n/gate 1\n{each("/grammar", "/quit")}").contains(trouble)
  expect after_roots("{clash}\n/gate 1\n8000 = han su bel")
    .contains("I can't see any clash ahead now.")
}

test "/undo doesn't make her forget a clash that's still there" {
  unseen = "1000 = bel\n8000 = bel han su\n/gate 1000"
  trouble = "“bel mi” is both 1,002 and 2,000."
  expect not after_fives("{unseen}\n/gate 1\n/grammar").contains(trouble)
  expect after_fives("{unseen}\n9 = zo").contains(trouble)
  expect not after_fives("{unseen}\n9 = zo\n/undo").contains("I can't see any clash")
  expect after_fives("{unseen}\n9 = zo\n/undo\n/gate 1\n/grammar").contains(trouble)
}

test "a complaint of two numbers doesn't hide a third that has the name" {
  undone = after_roots("han ka\n20 = han mi\n30 = han mi\n/forget 6\n/undo")
  expect undone.contains("“han mi” is both 7 and 20")
  expect undone.contains("“han mi” is ambiguous: it could be 7, 20 or 30.")
}

test "a warning about a name doesn't stand in for one about an offer that has the same name" {
  answer =
    after_roots("han ka\n10 = han han\n15 = su han\n20 = lo han\n23 = han han\n/gate 25\n/grammar")
  expect answer.contains("“han han” is ambiguous: it could be 10 or 23.")
  expect answer.contains("“han han” is ambiguous: it could be 10, 23 or 25.")
}

test "she reads a name back" {
  expect after_roots("han ka\n/read han lo").starts_with("“han lo” is 9 sheep.\n")
  expect after_roots("han ka\n/read lo han").starts_with("I wouldn't call any number “lo han”.\n")
  expect after_roots("ka\n/read ka").starts_with("“ka” is ambiguous: it could be 1 or 6.\n")
}

test "when she gives up on a /read, she doesn't call the text ambiguous" {
  muddled = "ka han\n20 = lo han\n25\n"
  text = "ka ".repeat(6) + "han ".repeat(12) + "zzz"
  expect after_roots("{muddled}\n/read {text}")
    .starts_with("Careful! I lose count reading “{text}”. It may name several numbers, or none.\n")

  expect after_roots("{muddled}\n/read mi han")
    .starts_with("“mi han” is ambiguous: it could be 7 or 10.\n")
}

test "she builds no name that would be respelled when it's typed back" {
  // X and q have no accented forms, but “su” and this accent would be read as “sú”.
  script = "1 = x\n2 = q\nhan x\n11 = x\u{301}\n12 = q\u{301}"
  expect after_roots("{script}\n13").contains("I need a new word.")
  expect after_roots("{script}\n12").starts_with("12 sheep: “q\u{301}”\n")
}

test "a pasted invisible character doesn't tell names apart, but a joiner does" {
  twins = "ka\nka\u{200b}"
  expect last_answer(twins).contains("Careful! “ka” is ambiguous: it could be 1 or 2.")

  pasted = "{twins}\n\u{feff}12 = mi"
  expect last_answer(pasted) == "A new word: 12 is “mi”.\n\nSheep 3. What do you call 3?\n"

  joined = "{pasted}\nka\u{200c}mi"
  expect last_answer(joined).contains("3 is “ka\u{200c}mi”")
  expect last_answer("{joined}\nkami").contains("4 is “kami”")
  expect not last_answer(each(joined, "{joined}\nkami")).contains("Careful!")
}

test "a name with a square bracket is refused, and her question stays" {
  line = each("han [A] ka", "9 = lo]", "/read [B]")
  refusal = "I use square brackets in my grammar, so a name can't have them.\n"
  expect after_roots(line) == "{refusal}\nSheep 6. What do you call 6?\n"
  expect after_fives("60\n{line}") == refusal + question_for_sixty
  expect after_roots("{line}\n/undo").starts_with("Very well, 5 is as it was.\n")
}

test "a lesson without a plain = is a name for the sheep at the gate" {
  expect last_answer("12 dozo").starts_with("A new word: 1 is “12 dozo”.\n")
  expect last_answer("12 dozo\n12 \u{ff1d} dozo")
    .starts_with("A new word: 2 is “12 \u{ff1d} dozo”.\n")
}

test "a slip can be taken back" {
  expect after_roots("han ka\nyes").contains("/undo it")
  expect after_roots("han ka\nyes\n/undo")
    .ends_with("I say “han mi”. Right? (Enter, or correct me)\n")
  expect after_roots("/forget 2").ends_with("What do you call 2?\n")
  expect after_roots("/forget 2\n/undo\n2").starts_with("2 sheep: “mi”\n")
  expect after_roots("/forget 9").starts_with("You haven't taught me 9.\n")
}

test "/help and a mistyped command leave her question, and other commands drop it" {
  expect after_fives("60\n{each("/help", "/sya")}").ends_with(question_for_sixty)

  order = each("/count", "/rhyme", "/grammar", "/read ka", "/gate 7", "/forget 9")
  expect after_fives("60\n{order}").ends_with(guess_at_seven)
}

test "/undo passes over /gate, and over a /forget that found nothing" {
  answer = after_fives("/gate 20\n/undo")
  expect answer.starts_with("Very well, 10 is as it was.\n") and answer.ends_with(guess_at_seven)
  expect after_fives("60\n/forget 9\n/undo") == answer
}

test "after /undo, a retyped word names the number that she had asked about" {
  expect after_fives("60") == question_for_sixty
  expect after_fives("60\nbell\n/undo").ends_with(question_for_sixty)
  expect after_fives("60\nbell\n/undo\nbel")
    .ends_with("\n60 sheep: “mi bel mi han”\n{guess_at_seven}")
}

test "each /undo in a row brings back its own question" {
  script = "1000\ngro\nbel\n/undo"
  expect after_fives(script).contains("\nTo say 1,000, I need a new word. What do you call 625?\n")
  expect after_fives("{script}\n/undo")
    .contains("\nTo say 1,000, I need a new word. What do you call 25?\n")

  third = after_fives("{script}\n/undo\n/undo")
  expect third.starts_with("Very well, 10 is as it was.\n") and third.ends_with(guess_at_seven)
  expect not third.contains("1,000")
}

test "/undo brings back a question that /forget dropped" {
  expect not after_fives("60\n/forget 6").contains("To say 60")
  expect after_fives("60\n/forget 6\n/undo").ends_with(question_for_sixty)
  expect after_fives("60\n/forget 6\n/undo\n").contains("\n60 sheep: “mi han mi han”\n")
}

test "with nothing to undo, her question stays" {
  var keeper = Shepherd()
  question = keeper.hear("60".bytes)
  expect keeper.hear("/undo".bytes) == "There's nothing to undo.\n{question}"
}

test "a word that was forgotten and restored counts as it did before" {
  // Either “mi” could be the 18, so the two rules tie.
  expect after_roots("18 = mi\n/forget 1\n/undo\n20 = mi-mi") == after_roots("18 = mi\n20 = mi-mi")
  expect after_roots("18 = mi\n/forget 2\n/undo\n20 = mi-mi") == after_roots("18 = mi\n20 = mi-mi")
}

test "the gate starts again after the largest number" {
  expect after_roots("/gate {rule.largest}\nlast").ends_with("What do you call 6?\n")
}

test "she counts ahead until her rules run out" {
  expect after_roots("han ka\n/count").starts_with(
    "    7  han mi\n    8  han su\n    9  han lo\nI stop at 10, which needs a new word.\n"
  )
}

test "she gives the grammar and the rhyme on request, and when the game ends" {
  expect after_roots(each("/grammar", "/quit")).contains("A SHORT GRAMMAR")
  expect after_roots(each("/rhyme", "/quit")).contains("A COUNTING RHYME")
  expect after_roots("/quit").ends_with("Good night!\n")
}

test "an offer to pile up words comes with its warning" {
  expect after_roots("han ka\n10 = han han\n15 = su han\n20 = lo han\n/gate 25")
    .contains("Careful! “han han” is ambiguous: it could be 10 or 25.")
}
