// /table, through the real main: what it writes, and which files it may replace.
import tasks
import server/scenarios {
  main_host, read_file, read_file_bytes, run_command, start_command, write_file,
}
import ./main { contents_of, in_empty_folder, my_lines, quit, type_lines }
import ./scripts { fives_notebook, fives_script, guess_at_seven, question_for_sixty }

const short_table = "1\tka\n2\tmi\n"

const a_notebook = "That's a notebook, so I've left it alone.\n"
const not_just_a_table = "That isn't just a table, so I've left it alone.\n"

fn spared(name: Str) -> Text { "I couldn't write {name}.\n{a_notebook}{guess_at_seven}" }

// ASCII text in UTF-16, without a byte-order mark.
fn utf16(text: Str, is_big_endian: Bool) -> List<u8> {
  text.bytes.flat_map(byte => if is_big_endian {
    concat([[0], [byte]])
  } else {
    concat([[byte], [0]])
  })
}

// Her answer to a table of the one word “yan”, in a new game.
fn yan_table(name: Str) -> Text {
  game = start_command("")
  _ = type_lines(game, "yan\n")
  answer = type_lines(game, "/table 1 1 {name}\n")
  expect quit(game) == 0
  answer.strip_suffix("\nSheep 2. What do you call 2?\n") else panic("the game goes on")
}

test "/table writes a line for each number, and teaches her nothing" with scenarios {
  in_empty_folder(() => {
    game = start_command("")
    _ = type_lines(game, fives_script)
    expect type_lines(game, "/table 5 8 hill table.tsv\n")
      == "I've written 4 names in hill table.tsv.\n{guess_at_seven}"

    expect read_file("hill table.tsv") == "5\than\n6\than ka\n7\than mi\n8\than su\n"
    expect type_lines(game, "/forget 8\n").starts_with("You haven't taught me 8.\n")
  })
}

test "a table is made afresh under the same name, and isn't a change to undo" with scenarios {
  in_empty_folder(() => {
    game = start_command(each("", "a.txt"))
    _ = type_lines(game, "{fives_script}/table 1 20 t.tsv\n12 = dozo\n/table 11 13 t.tsv\n")
    rows = "11\tmi han ka\n12\tdozo\n13\tmi han su\n"
    expect read_file("t.tsv") == rows
    expect type_lines(game, "/undo\n").starts_with("Very well, 12 is as it was.\n")
    expect quit(game) == 0 and read_file("t.tsv") == rows
  })
}

test "a table stops where she needs a word, and isn't written if that's at once" with scenarios {
  in_empty_folder(() => {
    game = start_command("")
    _ = type_lines(game, "{fives_script}60\n")
    expect type_lines(game, "/table 23 30 t.tsv\n")
      == "I've written 2 names in t.tsv.\nI stop at 25, which needs a new word.\n{guess_at_seven}"

    for name in ["t.tsv", "u.tsv", "nowhere/t.tsv"] {
      expect type_lines(game, "/table 27 30 {name}\n")
        == "I stop at 27, which needs a new word.\n{guess_at_seven}"
    }

    expect read_file("t.tsv") == "23\tlo han su\n24\tlo han lo\n" and read_file("u.tsv") is none
  })
}

test "a refused /table leaves her question, and one that fails drops it" with scenarios {
  in_empty_folder(() => {
    before = main_host().edit_disk(disk => disk.files.keys())
    game = start_command("")
    _ = type_lines(game, fives_script)
    question = type_lines(game, "60\n")
    expect question.starts_with(question_for_sixty)

    bad_number = type_lines(game, "/gate 0\n")
    expect bad_number.ends_with(question)
    for line in ["/table", "/table 0 5 t.tsv", "/table 5 t.tsv"] {
      expect type_lines(game, "{line}\n") == bad_number
    }

    expect type_lines(game, "/table 8 5\n") == "I need a file name there.\n{question}"
    for line in ["/table 8 5 t.tsv", "/table 1 10,001 t.tsv"] {
      expect type_lines(game, "{line}\n")
        == "A table runs upward, and has at most 10,000 numbers.\n{question}"
    }

    expect type_lines(game, "/table 1 5 nowhere/t.tsv\n")
      == "I couldn't write nowhere/t.tsv.\n{guess_at_seven}"

    expect quit(game) == 0 and main_host().edit_disk(disk => disk.files.keys()) == before
  })
}

test "the largest number has a table of its own" with scenarios {
  in_empty_folder(() => {
    input =
      "9223372036854775807 = end\n/table 9,223,372,036,854,775,807 9223372036854775807 t.tsv\n"
    expect run_command("", input: input).stdout
      .contains("I've written 1 name in t.tsv.\n\nSheep 1.")
    expect read_file("t.tsv") == "9223372036854775807\tend\n"
  })
}

test "she warns of a shared name in a table, but not in the file" with scenarios {
  in_empty_folder(() => {
    game = start_command("")
    _ = type_lines(game, "{fives_script}5001 = lo han ka\n")
    expect type_lines(game, "/table 21 25 t.tsv\n")
      == "I've written 4 names in t.tsv.\nI stop at 25, which needs a new word.\n"
        + "Careful! “lo han ka” is ambiguous: it could be 21 or 5,001.\n{guess_at_seven}"

    expect read_file("t.tsv") == "21\tlo han ka\n22\tlo han mi\n23\tlo han su\n24\tlo han lo\n"
    expect type_lines(game, "/table 21 25 nowhere/t.tsv\n")
      == "I couldn't write nowhere/t.tsv.\n{guess_at_seven}"
  })
}

test "a table never replaces a notebook, whether or not it's hers" with scenarios {
  in_empty_folder(() => {
    write_file("draft.txt", "# to do\n1 = un\noops\n")
    game = start_command("old.txt")
    _ = type_lines(game, "{fives_script}/save a.txt\n")
    for name in ["a.txt", "./a.txt", "old.txt", "draft.txt"] {
      before = contents_of(name.trim_prefix("./"))
      expect type_lines(game, "/table 1 5 {name}\n") == spared(name)
      expect read_file(name.trim_prefix("./")) == before
    }

    _ = type_lines(game, "\n")
    expect quit(game) == 0 and contents_of("a.txt").contains("\n7 = han mi\n")
  })
}

test "a table doesn't take the place of a notebook that she has yet to write" with scenarios {
  in_empty_folder(() => {
    game = start_command("a.txt")
    main_host().set_disk_fault(:full)
    _ = type_lines(game, fives_script)
    main_host().set_disk_fault(:ok)
    name = each("a.txt", "./a.txt")
    expect type_lines(game, "/table 1 5 {name}\n") == spared(name)
    expect type_lines(game, "/table 1 5 a.txt/t\n") == "I couldn't write a.txt/t.\n{guess_at_seven}"
    expect quit(game) == 0 and my_lines("a.txt") == fives_notebook
  })
}

test "a table replaces even a table whose names look like a notebook's lines" with scenarios {
  in_empty_folder(() => {
    write_file("t.tsv", "")
    _ = run_command("", input: "# a\n= b\n@seal c\n/table 1 3 t.tsv\n")
    expect read_file("t.tsv") == "1\t# a\n2\t= b\n3\t@seal c\n"
    _ = run_command("", input: "ka\n/table 1 3 t.tsv\n")
    expect read_file("t.tsv") == "1\tka\n"
  })
}

test "whatever fails, a table is the old one or the new, and the notebook stays" with scenarios {
  in_empty_folder(() => {
    write_file("a.txt", fives_notebook)
    write_file("t.tsv", "1\tun\n")
    game = simulate(() => run_command("a.txt", input: "/table 1 2 t.tsv\n/table 1 2 a.txt\n"))
    expect read_file("a.txt") == fives_notebook
    expect read_file("t.tsv") == short_table
      or read_file("t.tsv") == "1\tun\n" and not game.stdout.contains("I've written")
  })
}

test "if the disk is full, the old table stays and the game goes on" with scenarios {
  in_empty_folder(() => {
    game = start_command("")
    _ = type_lines(game, "{fives_script}/table 1 2 t.tsv\n")
    main_host().set_disk_fault(:full)
    expect type_lines(game, "/table 1 30 t.tsv\n") == "I couldn't write t.tsv.\n{guess_at_seven}"
    expect quit(game) == 0 and read_file("t.tsv") == short_table
  })
}

test "a table loses no word that another game writes down at the same time" with scenarios {
  in_empty_folder(() => {
    commands = ["", "a.txt"]
    inputs = ["ka\nmi\n/table 1 2 a.txt\n", "3 = su\n"]
    games = simulate(only: [], () => {
      tasks.map_index(2, at => run_command(commands[at], input: inputs[at]))
    })

    is_kept = games[1].exit_code == 0
    expect my_lines("a.txt") == if is_kept { "3 = su\n" } else { short_table }
    expect games[0].stdout.contains("I couldn't write a.txt.") == is_kept
  })
}

test "a note is noticed while a table waits for a slow disk" with scenarios {
  in_empty_folder(() => {
    write_file("t.tsv", "1\tun\n")
    main_host().set_disk_fault(:slow(10s))
    game = start_command("")
    expect not type_lines(game, "ka\n/table 1 1 t.tsv\n").contains("t.tsv")
    write_file("t.tsv", "# mine\n")
    game.close_input()
    expect game.wait_for_exit(1m) == 0 and game.stdout().contains("I couldn't write t.tsv.\n")
    expect read_file("t.tsv") == "# mine\n"
  })
}

test "a table leaves alone a notebook that was saved as UTF-16" with scenarios {
  in_empty_folder(() => {
    hill = "# hill\n1 = ka\n2 = mi\n"
    (contents, reason) = each(
      (concat([[0xff, 0xfe], utf16(hill, false)]), not_just_a_table),
      (concat([[0xfe, 0xff], utf16(hill, true)]), not_just_a_table),
      (utf16(hill, true), not_just_a_table),
      (utf16(hill, false), a_notebook),  // This is UTF-8 too, and begins with a #.
      (concat([hill]), a_notebook),
    )

    write_file("hill.txt", contents)
    expect yan_table("hill.txt") == "I couldn't write hill.txt.\n{reason}"
    expect read_file_bytes("hill.txt") == contents
  })
}

test "a table leaves alone my glosses and my letters" with scenarios {
  in_empty_folder(() => {
    text = each("1\tka\tthumb\n2\tmi\n", "Dear Gran,\n")
    write_file("t.tsv", text)
    expect yan_table("t.tsv") == "I couldn't write t.tsv.\n{not_just_a_table}"
    expect read_file("t.tsv") == text
  })
}

test "a table replaces an empty file, or a table that an editor has saved" with scenarios {
  in_empty_folder(() => {
    write_file("t.tsv", each("", "\u{feff}1\tka\r\n2\tmi", "1\tka\r\n2\tmi\r"))
    expect yan_table("t.tsv") == "I've written 1 name in t.tsv.\n"
    expect read_file("t.tsv") == "1\tyan\n"
  })
}

test "a table with a name that begins with = may be taken for a notebook" with scenarios {
  in_empty_folder(() => {
    write_file("t.tsv", "1\t=ka\n2\tmi\n")
    expect yan_table("t.tsv") == "I've written 1 name in t.tsv.\n"
    expect read_file("t.tsv") == "1\tyan\n"

    (text, reason) = each(
      ("1\t=ka\n\n2\tmi\n", a_notebook),
      ("\u{feff}1\t=ka\n2\tmi\n", a_notebook),
      ("1\t=ka\n2\tmi\nDear Gran,\n", a_notebook),
      ("1\t=ka\n2\t=mi\n", a_notebook),
      ("1\t=ka\n2\tmi\tthumb\n", not_just_a_table),
    )

    write_file("t.tsv", text)
    expect yan_table("t.tsv") == "I couldn't write t.tsv.\n{reason}"
    expect read_file("t.tsv") == text
  })
}
