# Counting Sheep From Scratch

Sheep come through a gate, and you invent a word for each number. The shepherd looks for adding,
multiplying, repeating and falling short in your words, and soon guesses the next one. Correct her,
and she revises her theory or notes an exception. She complains when two numbers would sound the
same. At the end she writes a short grammar and recites a counting rhyme.

    stet build
    tmp/main

Here is part of a game, after `ka`, `mi`, `su`, `lo` and `han` for 1 to 5. Your lines are marked `>`.

    Sheep 6. What do you call 6?
    > han ka
    Aha, 6 is “han ka”!
    I think you count by fives.
      New rule: “[A] [B]” is A + B (A = 5, 10, 15, …; B = 1 to 4), as “han ka” is 5 + 1

    Sheep 7. I say “han mi”. Right? (Enter, or correct me)
    > 15 = han su
    Aha, 15 is “han su”!
    Careful! “han su” is ambiguous: it could be 8 or 15.
      New rule: “han [B]” is B × 5 (B = 2 to 4), as “han su” is 3 × 5
    I counted ahead and found trouble: “han mi” is both 7 and 10. That's how sheep get lost!

| Type | To |
|-|-|
| a word or several | name the number that she asked about |
| an empty line | accept her guess |
| `12 = mi han mi` | teach or correct any number |
| `345` or `/say 345` | have her say a number. She asks for any word that she lacks |
| `/read han mi` | have her read a name back |
| `/count` | have her count ahead by herself |
| `/gate 100` | skip to that sheep |
| `/forget 12`, `/undo` | take back a word, or your last change |
| `/grammar`, `/rhyme`, `/help` | see those |
| `/quit` or the end of the input | finish, with the grammar and the rhyme |

Nothing is saved. To come back to a language, keep your lines in a file, and run
`cat FILE - | tmp/main`.

## What's proved
These hold for any words and rules, and for every call that returns.
- Teaching a word records it and changes no other taught word, and a number that has a taught word
  is always named by it. Any other name is what a rule builds from the names of its parts.
- A rule's parts really do add, multiply or subtract to the number.
- Reading a name back finds every number that has that name, and no other, or else gives up openly.
- When she takes a number's name to say it, and any other number has the same name, she adds a
  warning, unless she has given one for that name in the same turn. Her next paragraph includes it.
- She finds a word to ask for exactly when she can't name a number, and it's never one she has.

## What's only tested
- The conversation around those: that each line is understood, that every name she prints has been
  read back, what her warnings and questions say, and that `/undo` and `/forget` work.
- How well she learns. The tests count in English, French, German, Japanese, Latin, Roman numerals,
  yan tan tethera and generated regular languages with bases from 3 to 12.
- That the grammar's words, exceptions and rules are enough to rebuild every lesson.
- The rhyme, her search ahead for clashes and gaps, and that no input crashes or hangs the program.
