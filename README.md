# Counting Sheep From Scratch

This is a terminal game for people who invent languages. Sheep come through a gate, and you make up
a word for each number. A shepherd looks for adding, multiplying, repeating and falling short in
your words, and soon guesses the next one. If you correct her, she revises her theory or notes an
exception. She complains when two numbers would sound the same, and asks for a new word when her
rules can't build a number. At the end she writes a short grammar and recites a counting rhyme.

## How to play
Build the program and start it. It reads and prints whole lines.

    stet build
    tmp/main             # a game that isn't kept
    tmp/main hill.txt    # a game that she keeps in a notebook

Here is a game from its start. Type what follows each `>`, and just press Enter where nothing does.

    Evening! I've a flock to count, and I don't know a word of your language.
    Name the numbers as the sheep come through, and I'll try to catch on. (/help)

    Sheep 1. What do you call 1?
    > ka
    A new word: 1 is “ka”.

    Sheep 2. What do you call 2?
    > mi
    A new word: 2 is “mi”.

    Sheep 3. What do you call 3?
    > su
    A new word: 3 is “su”.

    Sheep 4. What do you call 4?
    > lo
    A new word: 4 is “lo”.

    Sheep 5. What do you call 5?
    > han
    A new word: 5 is “han”.

    Sheep 6. What do you call 6?
    > han ka
    Aha, 6 is “han ka”!
    I think you count by fives.
      New rule: “[A] [B]” is A + B (A = 5, 10, 15, …; B = 1 to 4), as “han ka” is 5 + 1

    Sheep 7. I say “han mi”. Right? (Enter, or correct me)
    >
    That fits: 7 is “han mi”.

    Sheep 8. I say “han su”. Right? (Enter, or correct me)
    > 10 = mi han
    Aha, 10 is “mi han”!
      New rule: “[B] han” is B × 5 (B = 2 to 4), as “mi han” is 2 × 5

    Sheep 8. I say “han su”. Right? (Enter, or correct me)
    > 23
    23 sheep: “lo han su”

    Sheep 8. I say “han su”. Right? (Enter, or correct me)
    > 9 = lo han
    So 9 is “lo han”, which isn't what my rules give. I'll note an exception.
    Careful! “lo han” is ambiguous: it could be 9 or 20.

    Sheep 8. I say “han su”. Right? (Enter, or correct me)
    > /undo
    Very well, 9 is as it was.
    I can't see any clash ahead now. Thank you.

    Sheep 8. I say “han su”. Right? (Enter, or correct me)

You can answer any of her questions with one of these lines.

| Type | To |
|-|-|
| a word or several | name the number that she asked about |
| an empty line | accept her guess, which isn't a lesson until you do |
| `12 = mi han mi` | teach or correct any number |
| `345` or `/say 345` | have her say a number. She asks for any word that she lacks |
| `/read han mi` | have her read a name back |
| `/count` | have her count ahead by herself |
| `/table 1 100 t.tsv` | have her write those numbers and their names in a file, for a spreadsheet |
| `/gate 100` | skip to that sheep |
| `/forget 12` | take back a word |
| `/undo` | take back your last lesson or `/forget`, and go back to the question that she was asking then. It doesn't count `/gate` as a step |
| `/save dale.txt` | have her keep the game in a new notebook from now on |
| `/grammar`, `/rhyme`, `/help` | see her grammar, her rhyme or a list of these commands |
| `/quit` or the end of the input | finish, with the grammar and the rhyme |

## Notebooks
Start her with a file's name, and she keeps your language there. She makes the file at the first
change, and writes each lesson, accepted guess or offer, `/forget`, `/undo` and `/gate` in it before
she answers. When you come back she has the same words, rules and gate, and nothing to undo. Opening
a notebook doesn't change it.

`/save FILE` writes the game and your notes to a new file, which is her notebook from then on. The
earlier one stays as it was, so you can branch off a dialect. She never saves over a file that's
already there.

A notebook is UTF-8 text, which you may edit between games, or write from nothing:

    # Lines like this are your notes. She keeps them, in order, at the top.
    1 = ka
    2 = mi
    12 = mi han mi

- Word lines are understood as typed ones are, in any order. Blank lines and Windows line ends are
  fine.
- She adds lines that begin with `@`, for her rules and the gate. If you change the words or those
  lines, she thinks again from the words alone, and starts at the lowest untaught number. Changing
  only notes, blank lines or the order of the word lines loses nothing.
- Any other line, a lesson that she'd refuse or a number given twice stops her with
  `sheep: FILE, line N: ` and the reason, and she exits with 1. So does a file that she can't read,
  with just its name and the reason.
- If a write fails, or an editor or a second game has changed the file, she says so and the game
  goes on. She tries again at each change and at the finish, and exits with 1 if the notebook is
  still behind. `/save` keeps the game in another file.

## Tables
`/table 1 100 FILE` writes a line for each number from the first to the last: the number without
commas, a tab, and her name for it. The file is UTF-8, and has nothing else in it. A table runs
upward, and has at most 10,000 numbers. It needs no notebook, teaches her nothing and isn't a change
for `/undo`.

- It ends just before a number that she can't name, and she says so. If that's the first number, she
  writes nothing.
- If a name in it could be another number's too, she warns you in her answer.
- It replaces only an empty file or an earlier table. An earlier table is UTF-8, and each of its
  lines is a number without commas, one tab and a name, with no other control character. Windows
  line ends, a byte-order mark, blank lines and a missing last line feed are all allowed.
- She leaves any other file alone, such as a table to which you've added a column. Nor does a table
  ever replace a notebook, even her own empty one. She says that she couldn't write it, and the game
  goes on, as it does after any write that fails.
- She can't tell your names from hers, so names that you've edited by hand in a table are still
  replaced.

## Limits
**Learning**
- She masters languages that are built by adding, multiplying, repeating and falling short. She
  doesn't master place value (12 as "one two"), counting toward the next ten (21 as "one of the
  third ten"), or a shortfall such as 9 from 20. She keeps those words, but goes on needing
  corrections.
- A regular language of 10,000 words in order, or 1,000 scattered below a trillion, takes her a few
  seconds at most to open or to think over. Two kinds can keep her longer than ten, in silence:
  - One that repeats a word about a hundred times or more in a name. Counting to 1,500 in pairs took
    23 seconds.
  - One with thousands of words that fit none of her kinds of rule. 10,000 random words took over a
    minute.
- If you've only doubled numbers that could be units, such as 3 and 9, she takes them for units.
  Doubling two that couldn't, such as 3 and 4, shows her that your language doubles.
- She builds a name at most 200 levels deep, where each level is a rule that's used for a part of
  another. Beyond that, as in a long tally or when rules go round in a circle, she asks for a word.
  The grammar that she writes doesn't mention that limit.
- "I've found no flock too large to name" comes from a search, which can miss a gap. So does the
  number that the grammar says she'll need a new word for.

**Typing**
- A lesson needs a plain `=`, or the whole line is a name. So `12 dozo` and `12 ＝ dozo`, with a wide
  equals sign, both name the number that she asked about.
- She drops four invisible characters from every line: U+200B, U+2060, U+FEFF and U+00AD. Joiners
  (U+200C and U+200D) and variation selectors are spelling, so they still tell names apart. Two
  names that differ only in those may look the same, and get no warning.
- A name can't have `[` or `]`, which she uses in her grammar.

**Files**
- In a notebook, a `#` after a word is part of the name, and a bare carriage return isn't a line
  end. A line of yours that begins with `@` is dropped the next time that she writes.
- She compares a notebook with what she last saw just before she replaces it. What an editor saves
  in the instant between the two is lost. Two games take turns, so that can't happen between them.
  The same goes for a file that a table replaces, which she first reads whole into memory.
- If she's killed as she writes, a hidden draft may be left beside the file until a later write.
- A table's names aren't quoted or escaped. If one begins with `=` or `"`, or looks like a number,
  have the spreadsheet take that column as plain text.
- A table with a name that begins with `=` may be taken for a notebook, and left alone.
- Through a link, a table can take the place of a notebook that she has yet to write.

## What's proved
These hold for any words and rules, once a line has been understood as a command. They don't rule
out a crash or a long wait. The next section has what's only tested, under the same headings.

**Your words**
- Teaching a word records it, `/forget` removes it, and neither changes another taught word. Enter
  changes no word but the one she asked about. Only these and `/undo` change her words or rules
  during a game.
- `/undo` puts back the words, the rules, the gate and any number that she was trying to say, as
  they were before the last lesson, accepted guess or offer, or `/forget`. Her guesses are then the
  same too. `/gate` isn't a step that it takes back. With nothing to undo, it changes nothing.
- A number that has a taught word is always named by it. Any other name is built by one of her rules
  from the names of its parts, which really do add, multiply or subtract to the number.
- She finds a word to ask for exactly when she can't name a number, and it's never one she has.

**Ambiguity**
- Reading a name back finds every number that has that name, and no other. She gives up only if
  her words and rules give that name, or a part of it, to two numbers.
- Every number's name in her replies has been read back. The compiler sees to that, since names are
  `internal` to src/theory. A rule's own text isn't read back, nor is the name that an exception
  overrules, as in `(not “han lo”)`, nor are the words in a notebook's file.
- If she says a name that another number has too, the same answer has a warning, and is printed
  whole. The warning gives the name and all its numbers, or five and a count if there are more than
  six, or says that she gave up. A name that's not shared gets no warning, unless she gave up.
- When she looks ahead for clashes, she finds one if any two numbers share a name among the taught
  ones, the first thousand and the thousand from the gate on. A clash that she finds is real, and
  she goes on finding one until all those that she has found in that game are mended.

**Notebooks**
- If she has a notebook, then after any line that changes her words, her rules or the gate, she has
  either written the game as it now stands, or tried and knows that she's behind.
- Before she writes down a change, she checks that the file is as she last read it, wrote it or
  tried to write it. `/save` writes only under a name that's free.
- She writes no files but notebooks and tables. Without a notebook, only `/save` and `/table` write.

**Tables**
- If she writes a table, it goes to the file that you named. It has each number in turn from the
  first, beside the very name that she says for it, and nothing else. It ends at the last number, or
  just before the first that she can't name. With no names, nothing is written.
- `/table` changes none of her words or rules, nor the gate, nor what `/undo` would take back.
- Once a table is written, each of its names is read back, and any that's shared gets a warning.
- A table replaces a file only if she has read it, judged it to be empty or an earlier table and no
  notebook, and checked that it hasn't changed since.

## What's only tested
The tests check each of these on written or generated examples, but nothing proves them.

**Your words**
- She understands each line, and prints each name intact beside the right number. Her questions and
  her answer to `/read` say the right things. Generated games play every kind of move but `/help`,
  `/save`, `/table` and `/quit`, and check each reply's names and warnings by counting through about
  200 numbers.
- The word that she finds to ask for is the very one that she lacks, and she does ask for it.
- She keeps to an accepted offer to pile up words.
- After `/undo` she asks her question in the same words, and goes on to learn and answer just as she
  would have. The one difference is that she remembers any clash that she saw in between.
- A name with accents is spelled the same when it's typed back, and the four invisible characters
  make no difference to a line.

**Ambiguity**
- She looks ahead for clashes after each surprise, on coming back and for the grammar, and complains
  of the first that she finds.

**Notebooks**
- A notebook brings back the same words, rules and gate. It's reopened after every move of generated
  games, and tried with odd characters, edits and damage.
- She keeps your notes, refuses a bad line and tells you when she's behind.
- A notebook stays whole, with a kill, a power cut or a failing disk at each file operation, and she
  notices an editor or a second game.
- She does write a notebook or a table when nothing stands in her way. For both, the last check that
  a file is unchanged or a name is free is made by Stet's library, which is only tested too.

**Tables**
- She judges rightly which files a table may replace, and knows her own notebook's path. The judging
  is tried on generated files in several encodings.
- She says the right things about a table, and refuses the right lines. Tables at the end of
  generated games are compared with her answers for each number.
- A table is replaced whole or not at all on a failing disk, and 10,000 English names take under ten
  seconds.

**Learning**
- She learns with few corrections. The tests count in English, French, German, Japanese, Latin,
  Roman numerals, yan tan tethera and generated regular languages with bases from 3 to 12, some of
  which fall short. Generated languages also show that she keeps your units when you teach the same
  multiple of each.
- She finds the rules of a large regular language within ten seconds. It's tried on 10,000 words in
  order and 1,000 scattered ones, in English and in generated languages that fall short.

**The grammar and the rest**
- A reader that has only her printed grammar can rebuild every lesson, names other numbers as she
  does, and is stuck where she is. It's tried on real and generated languages.
- The grammar's square brackets are all hers. Each word is also checked for them as it's taken in.
- She recites the rhyme, and searches ahead for a number that she can't name.
- No input crashes or hangs the program. Indexes, arithmetic and a few assumptions are checked at
  run time, and a failure ends the game.
