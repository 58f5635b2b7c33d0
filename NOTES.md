# Notes

## Open questions
- The spec says both that she can say any flock size in the end, and that she asks for a new word
  when her rules can't build a number. Here she asks when a multiplier would reach its own unit
  (five fives), and offers to pile up the old word. Once that's accepted, nothing is out of reach.
- The spec doesn't ask for a language to be kept between runs, so nothing is saved.

## What must always hold
1. She says every number exactly as I last taught it, whatever her theory is.
2. A number that she says reads back as that number alone, or she tells me what else it could be.
3. She never makes up a word. If her rules can't build a number, she asks for the word she lacks.
4. The grammar that she writes is enough to rebuild every word that I taught.
5. If my language is regular, she soon guesses it, and then needs no more corrections.
6. Nothing that I type ends the game by accident, and a slip can be taken back.
