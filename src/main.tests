// These tests run the real main on a simulated machine.
import sim
import tasks
import server/scenarios {
  CommandResult, check_all_or_nothing, HostProcess, main_host, becomes_true, read_file,
  read_file_bytes, run_command, start_command, wait, write_file,
}
import ./scripts { fives_notebook, fives_script, guess_at_seven, question_for_sixty }

test "she answers each line as it arrives" with scenarios {
  scenarios.run(main, autostart: false, () => {
    game = start_command("")
    expect becomes_true(1s, () => game.stdout().ends_with("What do you call 1?\n"))
    game.type_text("ka\n")
    expect becomes_true(1s, () => game.stdout().ends_with("What do you call 2?\n"))
    game.type_text("/quit\n")
    expect game.wait_for_exit(1s) == 0
  })
}

test "the end of the input ends the game, and a second argument is refused" with scenarios {
  scenarios.run(main, autostart: false, () => {
    expect run_command("", input: "ka\r\nmi").stdout.contains("A new word: 2 is “mi”.")
    expect run_command("", input: "").exit_code == 0
    expect run_command("a.txt extra").exit_code == 2
  })
}

fn in_empty_folder(scene: fn()) { scenarios.run(main, autostart: false, scene) }

test "she takes in a notebook that was written by hand, and leaves it as it is" with scenarios {
  in_empty_folder(() => {
    backward = fives_notebook.lines().reversed().join("\r\n")
    text = "\u{feff}# hill dialect\r\n5,001 = lo han\r\n\r\n{backward}\r\n"
    write_file("a.txt", text)
    game = run_command("a.txt", input: "/undo\n60\n/grammar\n/forget 9\n")
    expect game.stdout.starts_with(
      "Welcome back! I remember 8 words.\n"
        + "I counted ahead and found trouble: “lo han” is both 20 and 5,001."
        + " That's how sheep get lost!\n{guess_at_seven}There's nothing to undo.\n"
    )

    expect game.exit_code == 0 and read_file("a.txt") == text
  })
}

test "she says how many words she remembers, and starts at the first that she lacks"
    with scenarios {
  in_empty_folder(() => {
    (text, opening) = each(
      ("", "0 words.\n\nSheep 1."),
      ("1 = ka", "1 word.\n\nSheep 2."),
      ("2 = mi\n3 = su\n@gate 7", "2 words.\n\nSheep 1."),
    )

    write_file("a.txt", text)
    expect run_command("a.txt").stdout.starts_with("Welcome back! I remember {opening}")
  })
}

test "with a missing notebook she greets me as usual, and doesn't make it yet" with scenarios {
  in_empty_folder(() => {
    input = "60\n/undo\n/forget 1\n/help\n\n\n"
    expect run_command("a.txt", input: input) == run_command("", input: input)
    expect read_file("a.txt") is none
  })
}

test "a bad line stops her before she greets me" with scenarios {
  in_empty_folder(() => {
    text = "1 = ka\n\n{each("mi", "0 = mi", "2 = [mi]", "1 = ka")}\n"
    write_file("a.txt", text)
    game = run_command("a.txt", input: "su\n")
    expect game.stdout == "" and game.exit_code == 1
    expect game.stderr.starts_with("sheep: a.txt, line 3: ")
    expect read_file("a.txt") == text
  })
}

test "a notebook that she can't read stops her too" with scenarios {
  in_empty_folder(() => {
    write_file("hill/my words", "1 = ka\n1 = mi")
    expect run_command("hill")
      == CommandResult { exit_code: 1, stderr: "sheep: hill: it's a folder\n" }
    expect run_command("'hill/my words'").stderr
      == "sheep: hill/my words, line 2: 1 is given twice.\n"
  })
}

// The file without her own lines and blank ones.
fn my_lines(path: Str) -> Text? {
  lines = (try read_file(path)).lines().filter(line => line != "" and not line.starts_with("@"))
  lines.map(line => "{line}\n").join("")
}

// Types the lines, and returns all that she says to them.
fn type_lines(game: HostProcess, lines: Str) -> Text {
  wait(1s)
  before = game.stdout().size
  game.type_text(lines)
  wait(1s)
  game.stdout()[before..]
}

fn quit(game: HostProcess) -> Int? {
  game.type_text("/quit\n")
  game.wait_for_exit(1s)
}

test "a language outlasts the evening" with scenarios {
  in_empty_folder(() => {
    expect run_command("a.txt", input: "{fives_script}/quit\n")
      == run_command("", input: "{fives_script}/quit\n")
    expect my_lines("a.txt") == fives_notebook

    before = read_file("a.txt")
    expect run_command("a.txt", input: "/undo\n/quit\n").stdout
      .starts_with("Welcome back! I remember 7 words.\n{guess_at_seven}There's nothing to undo.\n")

    expect read_file("a.txt") == before
  })
}

test "without a notebook she writes nothing" with scenarios {
  in_empty_folder(() => {
    before = main_host().edit_disk(disk => disk.changes_tried)
    expect run_command("", input: "{fives_script}/gate 12\n/undo\n").exit_code == 0
    expect main_host().edit_disk(disk => disk.changes_tried) == before
  })
}

test "an accepted offer and the gate are kept, even if she's killed" with scenarios {
  in_empty_folder(() => {
    question = "\nSheep 100. I say “lo han han”. Right? (Enter, or correct me)\n"
    game = start_command("a.txt")
    expect type_lines(game, "{fives_script}60\n\n/gate 100\n").ends_with(question)
    game.signal(:kill)
    expect run_command("a.txt").stdout.starts_with("Welcome back! I remember 8 words.\n{question}")
  })
}

test "/forget and /undo are kept, and a number that she was trying to say isn't" with scenarios {
  in_empty_folder(() => {
    game = start_command("a.txt")
    _ = type_lines(game, "{fives_script}/forget 2\n")
    expect my_lines("a.txt") == fives_notebook.replace("2 = mi\n", "")
    expect type_lines(game, "/undo\n60\nbell\n/undo\n").contains("To say 60")
    expect my_lines("a.txt") == fives_notebook
    game.signal(:kill)
    expect run_command("a.txt").stdout.contains("7 words.\n{guess_at_seven}")
  })
}

test "a note that I add loses nothing, and goes to the top" with scenarios {
  in_empty_folder(() => {
    welsh = "un\ndau\ntri\npedwar\npump\nchwech\nsaith\nwyth\nnaw\ndeg\nun ar ddeg\ndeuddeg\n"
      + "tri ar ddeg\n\npymtheg\nun ar bymtheg\ndau ar bymtheg\ndeunaw\n\nugain\nun ar hugain\n"

    _ = run_command("w.txt", input: "{welsh}\n\n\n/quit\n")
    write_file("w.txt", "{contents_of("w.txt")}# Welsh\n")
    expect run_command("w.txt", input: "\n").stdout.starts_with(
      "Welcome back! I remember 24 words.\n"
        + "\nSheep 25. I say “pump ar hugain”. Right? (Enter, or correct me)\n"
    )

    expect contents_of("w.txt").starts_with("# Welsh\n")
    expect contents_of("w.txt").contains("\n25 = pump ar hugain\n")
  })
}

fn contents_of(path: Str) -> Text { read_file(path) else panic("the file is there") }

test "if I change a word, she thinks again and starts at the lowest untaught number"
    with scenarios {
  in_empty_folder(() => {
    _ = run_command("a.txt", input: "{fives_script}/gate 12\n/quit\n")
    expect run_command("a.txt").stdout.contains("7 words.\n\nSheep 12. ")

    write_file("a.txt", contents_of("a.txt").replace("3 = su", "3 = zep"))
    expect run_command("a.txt", input: "13\n").stdout
      .contains("7 words.\n{guess_at_seven}13 sheep: “mi han zep”\n")
  })
}

const unwritten = "I couldn't write in my notebook, so that isn't saved yet.\n"

const left_alone = "Someone has changed my notebook, so I've left it alone."
  + " /save FILE keeps this game in another.\n"

test "she leaves a notebook alone if I change it while she waits" with scenarios {
  in_empty_folder(() => {
    game = start_command("a.txt")
    _ = type_lines(game, fives_script)
    edited = contents_of("a.txt") + each("25 = bel\n", "# a note\n")
    write_file("a.txt", edited)
    expect type_lines(game, "\n").starts_with("That fits: 7 is “han mi”.\n{left_alone}\nSheep 8.")
    expect not type_lines(game, "/count\n").contains(left_alone)
    expect type_lines(game, "/undo\n").contains(left_alone)
    expect quit(game) == 1 and game.stdout().ends_with("\n\n{left_alone}Good night!\n")
    expect read_file("a.txt") == edited
  })
}

test "a notebook that turns up or goes away has been changed" with scenarios {
  in_empty_folder(() => {
    game = start_command("a.txt")
    wait(1s)
    write_file("a.txt", "")
    expect type_lines(game, "ka\n").contains(left_alone)

    _ = main_host().edit_disk(disk => disk.files.swap_remove("a.txt"))
    expect not type_lines(game, "mi\n").contains(left_alone)
    expect my_lines("a.txt") == "1 = ka\n2 = mi\n"

    _ = main_host().edit_disk(disk => disk.files.swap_remove("a.txt"))
    expect type_lines(game, "su\n").contains(left_alone)
    expect quit(game) == 1 and read_file("a.txt") is none
  })
}

test "if a write fails, she tries again at the next change and at the finish" with scenarios {
  in_empty_folder(() => {
    game = start_command("a.txt")
    _ = type_lines(game, "ka\n")
    main_host().set_disk_fault(:full)
    expect type_lines(game, "mi\n")
      == "A new word: 2 is “mi”.\n{unwritten}\nSheep 3. What do you call 3?\n"

    expect my_lines("a.txt") == "1 = ka\n"

    has_room = each(false, true)
    if has_room { main_host().set_disk_fault(:ok) }
    kept = if has_room { "1 = ka\n2 = mi\n" } else { "1 = ka\n" }
    if each(false, true) {
      expect type_lines(game, "/gate 9\n").contains(unwritten) == not has_room
      expect my_lines("a.txt") == kept
    }

    game.close_input()
    expect game.wait_for_exit(1s) == if has_room { 0 } else { 1 }
    expect game.stdout().ends_with("{unwritten}Good night!\n") == not has_room
    expect my_lines("a.txt") == kept
  })
}

test "/save starts a new notebook, and leaves her question and the old notebook" with scenarios {
  in_empty_folder(() => {
    write_file("b.txt", "shopping")
    game = start_command("")
    _ = type_lines(game, "{fives_script}60\n")
    for (name, answer) in [
      ("b.txt", "b.txt is already there, so I've left it alone."),
      ("nowhere/c.txt", "I couldn't write nowhere/c.txt."),
      ("c.txt", "I'll keep my notes in c.txt."),
    ] {
      expect type_lines(game, "/save {name}\n").starts_with("{answer}\n{question_for_sixty}")
    }

    _ = type_lines(game, "bel\n/save d.txt\n/undo\n")
    expect quit(game) == 0
    expect my_lines("c.txt") == "{fives_notebook}25 = bel\n" and my_lines("d.txt") == fives_notebook
    expect read_file("b.txt") == "shopping"
  })
}

test "/save rescues a game whose notebook I have changed" with scenarios {
  in_empty_folder(() => {
    game = start_command("a.txt")
    _ = type_lines(game, fives_script)
    edited = "{contents_of("a.txt")}25 = bel\n"
    write_file("a.txt", edited)
    expect type_lines(game, "\n/save b.txt\n").contains(left_alone)
    expect quit(game) == 0 and read_file("a.txt") == edited
    expect my_lines("b.txt") == fives_notebook.replace("10 =", "7 = han mi\n10 =")
  })
}

test "a /save that's refused changes nothing, even on a full disk" with scenarios {
  in_empty_folder(() => {
    write_file("hill/b.txt", "shopping")
    game = start_command("a.txt")
    _ = type_lines(game, "ka\n")
    main_host().set_disk_fault(:full)
    for name in ["a.txt", "hill", "hill/b.txt"] {
      expect type_lines(game, "/save {name}\n").starts_with("{name} is already there")
    }

    for name in ["c.txt", "a.txt/c.txt"] {
      expect type_lines(game, "/save {name}\n").starts_with("I couldn't write {name}.\n")
    }

    main_host().set_disk_fault(:ok)
    _ = type_lines(game, "mi\n")
    expect quit(game) == 0
    expect my_lines("a.txt") == "1 = ka\n2 = mi\n" and read_file("c.txt") is none
  })
}

test "/save takes my notes and the gate along, to any folder" with scenarios {
  in_empty_folder(() => {
    write_file("a.txt", "1 = ka\n# hill dialect\n")
    name = each("./my  dialect", "../b.txt", "/tmp/b.txt")
    _ = run_command("a.txt", input: "/gate 9\n/save {name}\n")
    expect run_command("'{name}'", input: "/save c.txt\n").stdout.contains("1 word.\n\nSheep 9.")
    expect my_lines("c.txt") == "# hill dialect\n1 = ka\n"
  })
}

test "whatever fails, the notebook is as it was before the change or after it" with scenarios {
  in_empty_folder(() => {
    if each(true, false) { write_file("a.txt", "# hill dialect\n{fives_notebook}") }
    check_all_or_nothing("a.txt", input: "7 = zo\n")
  })
}

test "whatever fails, /save leaves a whole notebook or none" with scenarios {
  in_empty_folder(() => {
    write_file("a.txt", fives_notebook)
    game = simulate(() => run_command("a.txt", input: "/save b.txt\n"))
    expect read_file("a.txt") == fives_notebook
    expect my_lines("b.txt") == fives_notebook
      or read_file("b.txt") is none and not game.stdout.contains("I'll keep my notes")
  })
}

// A write can fail once the file has been replaced, as when its folder can't be synced.
test "she doesn't take her own failed write for someone's change" with scenarios {
  in_empty_folder(() => {
    game = start_command("a.txt")
    _ = type_lines(game, "ka\n")
    main_host().set_disk_fault(:error_after(1))
    expect type_lines(game, "mi\n").contains(unwritten)
    expect my_lines("a.txt") == "1 = ka\n2 = mi\n"
    expect type_lines(game, "su\n").contains(unwritten)

    main_host().set_disk_fault(:ok)
    expect quit(game) == 0 and my_lines("a.txt") == "1 = ka\n2 = mi\n3 = su\n"
  })
}

test "two games at once lose no word that either has written down" with scenarios {
  in_empty_folder(() => {
    if each(true, false) { write_file("a.txt", "1 = ka\n") }
    lessons = ["2 = mi\n", "3 = su\n"]
    games = simulate(only: [], () => {
      tasks.map_index(2, at => run_command("a.txt", input: lessons[at]))
    })

    expect games.any(game => game.exit_code == 0)
    for at, game in games {
      is_kept = contents_of("a.txt").contains(lessons[at])
      expect game.exit_code == if is_kept { 0 } else { 1 }
      expect game.stdout.contains(left_alone) == not is_kept
    }
  })
}

test "an edit is noticed at any point up to her last look at the file" with scenarios {
  in_empty_folder(() => {
    var lost_at = List<Int>()
    for operation in 1..=60 {
      write_file("a.txt", "1 = ka\n")
      (_, edited) = sim.pause_at_file_operation(
        operation,
        1m,
        () => run_command("a.txt", input: "mi\n"),
        _ => write_file("a.txt", "{contents_of("a.txt")}25 = bel\n"),
      )

      if operation == 60 { expect edited is none }  // So no operation was left out.
      if edited is not none and not contents_of("a.txt").contains("25 = bel") {
        lost_at.push(operation)
      }
    }

    // These come between that look and the rename. An editor takes no lock, so there's no way to
    // do both in one step (see the limits in README.md).
    expect lost_at == [12, 13, 14, 15, 16]
  })
}

test "an edit is noticed while she waits for a slow disk" with scenarios {
  in_empty_folder(() => {
    write_file("a.txt", "1 = ka\n")
    main_host().set_disk_fault(:slow(10s))
    game = start_command("a.txt")
    expect type_lines(game, "mi\n") == ""
    write_file("a.txt", "1 = ka\n25 = bel\n")
    game.close_input()
    expect game.wait_for_exit(1m) == 1 and game.stdout().contains(left_alone)
    expect read_file("a.txt") == "1 = ka\n25 = bel\n"
  })
}

test "/table writes a line for each number, and teaches her nothing" with scenarios {
  in_empty_folder(() => {
    game = start_command("")
    _ = type_lines(game, fives_script)
    expect type_lines(game, "/table 5 8 hill table.tsv\n")
      == "I've written 4 names in hill table.tsv.\n{guess_at_seven}"

    expect read_file("hill table.tsv") == "5\than\n6\than ka\n7\than mi\n8\than su\n"
    expect type_lines(game, "/forget 8\n").starts_with("You haven't taught me 8.\n")
  })
}

test "a table is made afresh under the same name, and isn't a change to undo" with scenarios {
  in_empty_folder(() => {
    game = start_command(each("", "a.txt"))
    _ = type_lines(game, "{fives_script}/table 1 20 t.tsv\n12 = dozo\n/table 11 13 t.tsv\n")
    rows = "11\tmi han ka\n12\tdozo\n13\tmi han su\n"
    expect read_file("t.tsv") == rows
    expect type_lines(game, "/undo\n").starts_with("Very well, 12 is as it was.\n")
    expect quit(game) == 0 and read_file("t.tsv") == rows
  })
}

test "a table stops where she needs a word, and isn't written if that's at once" with scenarios {
  in_empty_folder(() => {
    game = start_command("")
    _ = type_lines(game, "{fives_script}60\n")
    expect type_lines(game, "/table 23 30 t.tsv\n")
      == "I've written 2 names in t.tsv.\nI stop at 25, which needs a new word.\n{guess_at_seven}"

    for name in ["t.tsv", "u.tsv", "nowhere/t.tsv"] {
      expect type_lines(game, "/table 27 30 {name}\n")
        == "I stop at 27, which needs a new word.\n{guess_at_seven}"
    }

    expect read_file("t.tsv") == "23\tlo han su\n24\tlo han lo\n" and read_file("u.tsv") is none
  })
}

test "a refused /table leaves her question, and one that fails drops it" with scenarios {
  in_empty_folder(() => {
    before = main_host().edit_disk(disk => disk.files.keys())
    game = start_command("")
    _ = type_lines(game, fives_script)
    question = type_lines(game, "60\n")
    expect question.starts_with(question_for_sixty)

    bad_number = type_lines(game, "/gate 0\n")
    expect bad_number.ends_with(question)
    for line in ["/table", "/table 0 5 t.tsv", "/table 5 t.tsv"] {
      expect type_lines(game, "{line}\n") == bad_number
    }

    expect type_lines(game, "/table 8 5\n") == "I need a file name there.\n{question}"
    for line in ["/table 8 5 t.tsv", "/table 1 10,001 t.tsv"] {
      expect type_lines(game, "{line}\n")
        == "A table runs upward, and has at most 10,000 numbers.\n{question}"
    }

    expect type_lines(game, "/table 1 5 nowhere/t.tsv\n")
      == "I couldn't write nowhere/t.tsv.\n{guess_at_seven}"

    expect quit(game) == 0 and main_host().edit_disk(disk => disk.files.keys()) == before
  })
}

test "the largest number has a table of its own" with scenarios {
  in_empty_folder(() => {
    input =
      "9223372036854775807 = end\n/table 9,223,372,036,854,775,807 9223372036854775807 t.tsv\n"
    expect run_command("", input: input).stdout
      .contains("I've written 1 name in t.tsv.\n\nSheep 1.")
    expect read_file("t.tsv") == "9223372036854775807\tend\n"
  })
}

test "she warns of a shared name in a table, but not in the file" with scenarios {
  in_empty_folder(() => {
    game = start_command("")
    _ = type_lines(game, "{fives_script}5001 = lo han ka\n")
    expect type_lines(game, "/table 21 25 t.tsv\n")
      == "I've written 4 names in t.tsv.\nI stop at 25, which needs a new word.\n"
        + "Careful! “lo han ka” is ambiguous: it could be 21 or 5,001.\n{guess_at_seven}"

    expect read_file("t.tsv") == "21\tlo han ka\n22\tlo han mi\n23\tlo han su\n24\tlo han lo\n"
    expect type_lines(game, "/table 21 25 nowhere/t.tsv\n")
      == "I couldn't write nowhere/t.tsv.\n{guess_at_seven}"
  })
}

fn spared(name: Str) -> Text {
  "I couldn't write {name}.\nThat's a notebook, so I've left it alone.\n{guess_at_seven}"
}

test "a table never replaces a notebook, whether or not it's hers" with scenarios {
  in_empty_folder(() => {
    write_file("draft.txt", "# to do\n1 = un\noops\n")
    game = start_command("old.txt")
    _ = type_lines(game, "{fives_script}/save a.txt\n")
    for name in ["a.txt", "./a.txt", "old.txt", "draft.txt"] {
      before = contents_of(name.trim_prefix("./"))
      expect type_lines(game, "/table 1 5 {name}\n") == spared(name)
      expect read_file(name.trim_prefix("./")) == before
    }

    _ = type_lines(game, "\n")
    expect quit(game) == 0 and contents_of("a.txt").contains("\n7 = han mi\n")
  })
}

test "a table doesn't take the place of a notebook that she has yet to write" with scenarios {
  in_empty_folder(() => {
    game = start_command("a.txt")
    main_host().set_disk_fault(:full)
    _ = type_lines(game, fives_script)
    main_host().set_disk_fault(:ok)
    name = each("a.txt", "./a.txt")
    expect type_lines(game, "/table 1 5 {name}\n") == spared(name)
    expect type_lines(game, "/table 1 5 a.txt/t\n") == "I couldn't write a.txt/t.\n{guess_at_seven}"
    expect quit(game) == 0 and my_lines("a.txt") == fives_notebook
  })
}

test "a table replaces even a table whose names look like a notebook's lines" with scenarios {
  in_empty_folder(() => {
    write_file("t.tsv", "")
    _ = run_command("", input: "# a\n= b\n@seal c\n/table 1 3 t.tsv\n")
    expect read_file("t.tsv") == "1\t# a\n2\t= b\n3\t@seal c\n"
    _ = run_command("", input: "ka\n/table 1 3 t.tsv\n")
    expect read_file("t.tsv") == "1\tka\n"
  })
}

const short_table = "1\tka\n2\tmi\n"

test "whatever fails, a table is the old one or the new, and the notebook stays" with scenarios {
  in_empty_folder(() => {
    write_file("a.txt", fives_notebook)
    write_file("t.tsv", "1\tun\n")
    game = simulate(() => run_command("a.txt", input: "/table 1 2 t.tsv\n/table 1 2 a.txt\n"))
    expect read_file("a.txt") == fives_notebook
    expect read_file("t.tsv") == short_table
      or read_file("t.tsv") == "1\tun\n" and not game.stdout.contains("I've written")
  })
}

test "if the disk is full, the old table stays and the game goes on" with scenarios {
  in_empty_folder(() => {
    game = start_command("")
    _ = type_lines(game, "{fives_script}/table 1 2 t.tsv\n")
    main_host().set_disk_fault(:full)
    expect type_lines(game, "/table 1 30 t.tsv\n") == "I couldn't write t.tsv.\n{guess_at_seven}"
    expect quit(game) == 0 and read_file("t.tsv") == short_table
  })
}

test "a table loses no word that another game writes down at the same time" with scenarios {
  in_empty_folder(() => {
    commands = ["", "a.txt"]
    inputs = ["ka\nmi\n/table 1 2 a.txt\n", "3 = su\n"]
    games = simulate(only: [], () => {
      tasks.map_index(2, at => run_command(commands[at], input: inputs[at]))
    })

    is_kept = games[1].exit_code == 0
    expect my_lines("a.txt") == if is_kept { "3 = su\n" } else { short_table }
    expect games[0].stdout.contains("I couldn't write a.txt.") == is_kept
  })
}

test "a note is noticed while a table waits for a slow disk" with scenarios {
  in_empty_folder(() => {
    write_file("t.tsv", "1\tun\n")
    main_host().set_disk_fault(:slow(10s))
    game = start_command("")
    expect not type_lines(game, "ka\n/table 1 1 t.tsv\n").contains("t.tsv")
    write_file("t.tsv", "# mine\n")
    game.close_input()
    expect game.wait_for_exit(1m) == 0 and game.stdout().contains("I couldn't write t.tsv.\n")
    expect read_file("t.tsv") == "# mine\n"
  })
}

// ASCII text in UTF-16, without a byte-order mark.
fn utf16(text: Str, is_big_endian: Bool) -> List<u8> {
  text.bytes.flat_map(byte => if is_big_endian {
    concat([[0], [byte]])
  } else {
    concat([[byte], [0]])
  })
}

// Her answer to a table of the one word “yan”, in a new game.
fn yan_table(name: Str) -> Text {
  game = start_command("")
  _ = type_lines(game, "yan\n")
  answer = type_lines(game, "/table 1 1 {name}\n")
  expect quit(game) == 0
  answer.strip_suffix("\nSheep 2. What do you call 2?\n") else panic("the game goes on")
}

const not_just_a_table = "That isn't just a table, so I've left it alone.\n"

test "a table leaves alone a notebook that was saved as UTF-16" with scenarios {
  in_empty_folder(() => {
    hill = "# hill\n1 = ka\n2 = mi\n"
    a_notebook = "That's a notebook, so I've left it alone.\n"
    (contents, reason) = each(
      (concat([[0xff, 0xfe], utf16(hill, false)]), not_just_a_table),
      (concat([[0xfe, 0xff], utf16(hill, true)]), not_just_a_table),
      (utf16(hill, true), not_just_a_table),
      (utf16(hill, false), a_notebook),  // This is UTF-8 too, and begins with a #.
      (concat([hill]), a_notebook),
    )

    write_file("hill.txt", contents)
    expect yan_table("hill.txt") == "I couldn't write hill.txt.\n{reason}"
    expect read_file_bytes("hill.txt") == contents
  })
}

test "a table leaves alone my glosses and my letters" with scenarios {
  in_empty_folder(() => {
    text = each("1\tka\tthumb\n2\tmi\n", "Dear Gran,\n")
    write_file("t.tsv", text)
    expect yan_table("t.tsv") == "I couldn't write t.tsv.\n{not_just_a_table}"
    expect read_file("t.tsv") == text
  })
}

test "a table replaces an empty file, or a table that an editor has saved" with scenarios {
  in_empty_folder(() => {
    write_file("t.tsv", each("", "\u{feff}1\tka\r\n2\tmi", "1\tka\r\n2\tmi\r"))
    expect yan_table("t.tsv") == "I've written 1 name in t.tsv.\n"
    expect read_file("t.tsv") == "1\tyan\n"
  })
}

test "she keeps my units in a notebook that has two of each" with scenarios {
  in_empty_folder(() => {
    write_file("a.txt", "{fives_notebook}25 = gro\n50 = mi gro\n125 = tam\n")
    said = run_command("a.txt", input: "15\n75\n124\n375\n").stdout.lines().map(line => "{line}")
    expect said.filter(line => line.contains(" sheep: ")) == [
      "15 sheep: “su han”",
      "75 sheep: “su gro”",
      "124 sheep: “lo gro lo han lo”",
      "375 sheep: “su tam”",
    ]
  })
}
