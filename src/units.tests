// Which numbers she takes for my units, in a game and from a notebook.
import server/scenarios { run_command, write_file }
import ./main { in_empty_folder }
import ./scripts { fives_notebook, fives_script, last_answer, roots_script }

// She's asked for each number after the script, which has to leave her able to say it.
fn names_after(script: Str, numbers: [Int]) -> List<Text> {
  numbers.map(
    number => "{last_answer("{script}\n{number}").cut_text("“").1?.cut_text("”").0 else ""}"
  )
}

test "two of each unit, or three of each, doesn't make her count by twos or threes" {
  twice = "{fives_script}25 = gro\n50 = mi gro\n125 = tam"
  expect last_answer(twice).contains("I think you count by fives, 25s and 125s.")
  expect names_after(twice, [15, 75, 124, 375])
    == ["su han", "su gro", "lo gro lo han lo", "su tam"]

  thrice = "{roots_script}han ka\n15 = su han\n25 = gro\n75 = su gro\n125 = tam"
  expect names_after(thrice, [10, 50, 250]) == ["mi han", "mi gro", "mi tam"]
}

test "a sum reaches back to its unit, if the earlier words go the same way" {
  // The rule for fives explains 26, so the first word that needs the 25s is 56.
  lessons = "10 = mi han\n25 = gro\n26 = gro ka\n75 = su gro\n56 = mi gro han ka\n125 = tam"
  expect names_after("{roots_script}han ka\n{lessons}", [30, 49]) == ["gro han", "gro lo han lo"]

  more = "75 = su gro\n625 = tam\n626 = tam ka\n1875 = su tam\n1256 = mi tam han ka\n78125 = vel"
  expect names_after("{fives_script}25 = gro\n26 = gro ka\n{more}", [650]) == ["tam gro"]
}

test "a language can really double its small numbers" {
  expect names_after("{roots_script}mi su\npe\nmi lo\nvo\nmi han", [14, 18]) == ["mi pe", "mi vo"]
}

test "she keeps my units in a notebook that has two of each" with scenarios {
  in_empty_folder(() => {
    write_file("a.txt", "{fives_notebook}25 = gro\n50 = mi gro\n125 = tam\n")
    said = run_command("a.txt", input: "15\n75\n124\n375\n").stdout.lines().map(line => "{line}")
    expect said.filter(line => line.contains(" sheep: ")) == [
      "15 sheep: “su han”",
      "75 sheep: “su gro”",
      "124 sheep: “lo gro lo han lo”",
      "375 sheep: “su tam”",
    ]
  })
}

test "if I only double numbers that could be units, she takes them for units" with scenarios {
  in_empty_folder(() => {
    lessons = "9 = vo\n6 = mi su\n18 = mi vo\n"
    write_file("a.txt", "1 = ka\n2 = mi\n3 = su\n{lessons}")
    (notebook, typed) = each(("", "ka\nmi\nsu\n{lessons}"), ("a.txt", ""))
    said = run_command(notebook, input: "{typed}27\n").stdout
    expect said.contains("\n27 sheep: “su vo”\n")
    expect said.contains("\nThis language counts by threes and nines.\n")
  })
}
