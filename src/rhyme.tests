import ./theory/languages { yan_tan }
import ./theory/samples { set_word }

fn recited(last: Int) -> Text {
  var language = Grammar(), speech = Speech()
  for number in 1..=last { set_word(edit language, number, yan_tan(number)) }
  recite(edit speech, language)
  speech.finish()
}

expect beats("tethera") == 3 and beats("Fünf") == 1 and beats("二十") == 2
expect last_sound("pethera") == last_sound("Hoverá")
expect last_sound("pimp") != last_sound("dik")
expect recited(3) == "Teach me to count to 4, and I'll make you a rhyme.\n"

test "the lines break where they rhyme, and she calls out where they can't" {
  expect recited(10) == """
    A COUNTING RHYME
      yan, tan, tethera,       (1–3)
      pethera, pimp, sethera!  (4–6)

      lethera, hovera, O,      (7–8)
      covera, dik, O!          (9–10)

      tethera… tan… yan…       (and she's asleep)

    """
}

test "a verse has every name once, in order" (names: List<Text>) {
  if names.size < 2 { return }

  counted = names.first_items(longest_count)
  var next = 0
  for couplet in arrange(counted) {
    expect next == couplet.start < couplet.middle < couplet.end
    next = couplet.end
  }

  expect next == counted.size
}
