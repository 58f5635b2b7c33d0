# Reviews

## 2027-01-09, at 4547571

I played the built program with about 25 real or borrowed counting systems, 600 generated regular
languages counted to 1,500, and 2,500 random games that were each reopened from their notebook. I
opened notebooks of up to 10,000 words, and made the largest tables. I tried links, devices, other
encodings and line ends, a notebook cut short, edited or removed in a game, two games writing at
once, kills during writes, and piping her into herself. I saw no panic, no taught word said wrongly
and no torn notebook. I didn't try a full disk or a file that I had no right to write.

### Bugs

**1. In a regular language that falls short, one correction can stall the game for minutes.**
This game gives 26 words, and presses Enter for each of the other sheep up to 2,499:

    echo '1=nu,2=to,3=si,4=toka,5=di,6=nu di,9=nu mate di-to,10=di-to,24=nu mate lono,25=lono,
    26=lono nu,29=nu mate lono di,49=nu mate to-lono,50=to-lono,124=nu mate pina,125=pina,
    126=pina li nu,249=nu mate pinato,250=pinato,624=nu mate na,625=na,626=na lo nu,
    1249=nu mate pi,1250=pi,1251=pi ha nu,2499=nu mate topi' | tr -d '\n' | tr , '\n' |
      awk -F= '{ while (++n < $1) print ""; print $2 }' | tmp/main

- She should answer each line in a few seconds. The language only adds, multiplies and falls one
  short (rule 5), and README.md gives about three seconds for the rules of 10,000 English words.
- She took 11 seconds for each of 1,249, 1,250 and 1,251. She hadn't answered 2,499 when I stopped
  her after 8 minutes at full CPU. There's no way out but to kill her, which loses a game that has
  no notebook. A notebook with just those 2,499 word lines hadn't opened after 8 minutes either.

A plainer language of fives and twenties shows it too, at a larger size:

    awk 'function f(n, u) {
      if (n in w) return w[n]
      if (n % 5 == 4) return "ka de " f(n + 1)
      u = n > 8000 ? 8000 : n > 400 ? 400 : n > 20 ? 20 : 5
      return n % u ? f(n - n % u) " e " f(n % u) : f(n / u) " " w[u]
    }
    BEGIN { split("ka mi su lo han", w); w[20] = "gro"; w[400] = "tam"; w[8000] = "vel"
      for (n = 1; n <= 10000; n++) print n " = " f(n) }' > score.txt

- `tmp/main score.txt` took 78 seconds to open. Once she has written in it, it opens at once, but
  the single lesson `12 = dozo` then took 110 seconds.

**2. `/table` wipes out a file of words and notes that was saved as UTF-16.** That's what Notepad's
"Unicode" and a spreadsheet's "Unicode text" write.

    printf '# hill\r\n1 = ka\r\n2 = mi\r\n' | iconv -t UTF-16 > hill.txt
    printf 'yan\n/table 1 1 hill.txt\n' | tmp/main

- She should leave it alone, as she does one in Latin-1. README.md says that a table doesn't replace
  "any text file that has a word line or a `#` note", and rule 12 says that she never writes over a
  word or a note that she hasn't read. NOTES.md excepts a binary file, "not UTF-8, and with a zero
  byte". That takes in UTF-16, but this file is text to its owner.
- She said "I've written 1 name in hill.txt.", and the note and both words were gone.

### For the owner to decide
I tried each of these. They look deliberate, but could hurt.
- **`/undo` after a mistyped `/gate` takes back the last lesson.** After `10 = mi han` and
  `/gate 20`, it says "Very well, 10 is as it was.", and nothing redoes that. /help agrees with her,
  but README.md's table says "your last change", and `/gate` is a change for a notebook.
- **A line of yours that begins with `@` is deleted without a word.** She opens a notebook that has
  `@todo ask gran about 7`, and drops that line at her next write. Any other stray line stops her.
- **A damaged notebook isn't safe from `/table`.** One that ends in half a character and zero bytes
  counts as binary, and is replaced, though its earlier words could have been rescued.
- **A notebook with bare carriage returns for line ends is misread.** `1 = ka`, CR, `2 = mi` opens
  as the one word “ka 2 = mi”. If it begins with a note, she remembers 0 words.
- **Some of her own tables can't be made afresh.** She calls one a notebook if you've added a `#`
  line, or if all its names begin with `=`. The first is NOTES.md's open question.
- **A table's names reach a spreadsheet as they are,** so `=1+1` may be run as a formula, and `"mi`
  may swallow the rows after it. I saw them in the file, and had no spreadsheet to try.
- **Names that differ only by a joiner get no warning,** though `ka` and `k`, U+200D, `a` look alike.
- **A table can take the place of her missing notebook, through a link to it.** She then says that
  someone has changed it, and the game is kept only if you `/save` it.
