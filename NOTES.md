# Notes

## What must always hold
1. She says every number exactly as I last taught it, whatever her theory is.
2. A number that she says, or writes in a table, reads back as that number alone, or she tells me
   what else it could be.
3. She never makes up a word. If her rules can't build a number, she asks for the word she lacks.
4. The grammar that she writes is enough to rebuild every word that I taught. Its square brackets
   are always hers, and never part of a word of mine.
5. If my language is regular, she soon guesses it, and then needs no more corrections. A regular
   language is one that's built by the adding, multiplying, repeating and falling short that she
   knows. Teaching her the same multiple of each of my units doesn't make her give up those units,
   even where keeping them costs the odd extra correction.
6. Nothing that I type ends the game by accident, and a slip can be taken back. After `/undo`, the
   game goes on as if I had never typed the slip, and she asks what she was asking then. She needn't
   forget a clash that she has seen.
7. A line with U+200B, U+2060, U+FEFF or U+00AD in it gets the same answer as the line without them.
8. When I reopen a notebook that I haven't edited, she names every number just as she did when I
   left.
9. Even if she's killed or the disk is full, my notebook is whole: as it was before the last change,
   or after it.
10. She never writes over a word or a note of mine that she hasn't read. A table never replaces a
    notebook, nor anything else but an empty file or an earlier table.
11. Each name in a table is just what she'd say if I asked her for that number. Making a table
    changes none of her words or rules, nor the gate.
12. She opens a notebook, and answers a line, within ten seconds if my language is regular and has
    up to 10,000 words in order, or about 1,000 scattered below a trillion. README.md gives the
    exceptions.

## Other rules for what I type
- A flock has from 1 to 9,223,372,036,854,775,807 sheep. There's no word for zero.
- Capitals, hyphens and spaces all tell names apart. Runs of spaces and the two ways of typing an
  accent don't. A name can't have control characters, or begin with an accent that has no letter.
- A line that looks like a number or begins with `/` is never a name, unless it follows `12 =`.
  Anything else is one, even "yes", though she then points out `/undo`. She reads a number as 1000
  or 1,000, and refuses 1 000 or the digits of another script.
- Each number has one name, and the latest lesson wins. Two numbers may be given the same name.
- Any command but `/help`, `/save` and `/undo` drops her question about a number that she was asked
  to say, and so does Enter if she has nothing to offer. With nothing to undo, or if she refuses the
  line, her question stays.

## Other rules for how she learns
- She keeps her theory while it foresees each lesson, and otherwise starts again from all the words,
  whatever order they came in.
- With over a hundred words unexplained, she cuts a fruitless search short. She gives up on a way
  to fall short that's far behind the other, has her hunches early, and adds small rules in batches.
- One word is enough for a rule if both of its parts are plain to hear. It takes two if a part is
  unspoken, as ten is in "fourteen", or if the rule is to cover only some of the cases.
- No rule puts an accent or another mark on a part's last letter, so such words are learned singly.
- A fresh word for a round number, above the regular ones, is taken for a new unit. On a hunch, she
  adds to it and multiplies it as she does the unit below.
- If the same number multiplies several larger ones that have words of their own, those are the
  units. She takes it for doubling or trebling only if two of them share no factor above three, and
  neither divides a larger one.
- She asks for a word when a multiplier would reach its own unit (five fives), and offers to pile up
  the old word. Accepting that changes just the one rule. Nothing is then out of reach in a language
  whose rules name every number below that one.
- A sum or a shortfall reaches back to its unit, unless a smaller number was taught that it would
  cover. If she multiplies that unit, only a word that goes another way holds it back.
- A shortfall is at most half of its unit, and either divides the unit or is at most five.
- A shortfall is taken from the last part, so 109 is 100 + (10 − 1), unless the words are better
  explained by taking every shortfall from the whole number, as in 110 − 1. Only then is a multiple
  of a unit that she multiplies ever said as a sum or a shortfall of a smaller unit.
- She repeats a unit, as in XXX, about twice as often as she has heard it repeated, and then asks for
  a word. A language that never multiplies can't name every flock.

## Other rules for what she says
- She doesn't ask for a part that her rule leaves unspoken, such as the 1 in “sub[A]” for A − 1.
- In the grammar, `[A]` and `[B]` stand for a rule's parts. `[5]` stands for the name of 5 if she
  has none, or in a dropped rule if that name has just changed.
- The grammar ends with the first clash that she finds.
- She doesn't repeat a warning in a turn. A complaint of a clash counts as one only if no third
  number has the name. A warning about an offer is about the language with that offer accepted.
- If a name has over a thousand partial readings, she says that she has lost count, and lists none.
  She calls it ambiguous if she said it herself. Of a text given to `/read`, she says that it may
  name several numbers, or none.
- The rhyme counts from 1 to 20, or until her first gap, and needs at least 4.

## Other rules for notebooks
- Every lesson and `/gate` is a change to write down, even one that she already had. A `/forget` or
  an `/undo` that finds nothing to take back isn't. A notebook is behind from a change until a write
  succeeds, even if that change is undone.
- She writes numbers without commas, and keeps no blank lines, byte-order mark or Windows line ends.
- A note or a line of hers has `#` or `@` as its first visible character, with no space before it.
  A line of any kind that isn't UTF-8 stops her.
- A word line that's only respelled, as with `1,000` for `1000` or more spaces, isn't a changed
  word. An `@` line that she didn't write counts as a change to hers.
- A file that's there is a notebook even if it's empty, and she then remembers 0 words.
- A notebook that's removed during a game, or that turns up after she found none, has been changed.
  One that's put back byte for byte hasn't.
- The clashes that she has seen aren't in the notebook. She looks afresh when she comes back.
- `/save` takes the rest of the line as a path, which may be in any folder that exists. Only the
  spaces around it and the four invisible characters are dropped.
- On a failing disk, a `/save` or a `/table` that she says she couldn't write may leave the whole
  file there all the same. She doesn't remove it, and doesn't use it.

## Other rules for tables
- The first two words after `/table` are its numbers, and the rest is the file's name. So
  `/table 1 10 000 t.tsv` writes ten names in “000 t.tsv”.
- A table's warnings come after her report, one for each shared name. If she can't write the table,
  she gives none, and doesn't say where it would have stopped.
- She can't write a table over a folder, a pipe, a device, a file that she can't read, or one that
  changes while she's replacing it.
- In an earlier table, a number is a flock size in plain digits, and a name has no square brackets.
  A blank line has nothing but spaces and tabs, and a file of those counts as empty.
- She calls a file that she leaves alone a notebook if it's her own, even while that's empty or
  missing. She also does if it has a word line, a note or her `@seal` line, even among lines that
  would stop her opening it, unless it isn't UTF-8 and has a zero byte.
- A table's line whose name begins with `=` reads as a word line too. It doesn't count as one if
  every line of the file begins with digits and a tab, and some don't read as word lines. So a table
  that has such a name is left alone if all its names are like that, or if it has a blank line or a
  byte-order mark.
