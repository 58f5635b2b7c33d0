// Passes each line of standard input to the shepherd, and prints what she says.
import cli
import io
import system { unquoted_line }
import ./theory/notebook { Notebook }
import ./theory/page { BadLine }
import ./shepherd { Shepherd }

// Invent number words, and a shepherd will work out your system. Type /help once she greets you.
data Options {
  notebook: cli.File?,  // the file that she keeps your language in
}

Options is cli.Cli { notebook as "NOTEBOOK" }

// A file is only ever written whole: as a notebook's next version, under a name that's free, or as
// a table.
claim never uses files except [files.read, Notebook.keep, notebook.create, notebook.write_table]

fn converse(edit keeper: Shepherd) {
  // Each answer is printed whole, and nothing else is.
  claim after Shepherd.hear returned answer { io.write_stdout(answer.bytes) called }
  claim before io.write_stdout(printed) {
    last Shepherd.hear returned answer and printed == answer.bytes
      or last Shepherd.greet returned greeting and printed == greeting.bytes
  }

  claim never uses Stdout except [io.write_stdout]

  var input = io.stdin()
  io.write_stdout(keeper.greet())
  while not keeper.has_left {
    line = input.read_line() else copy "/quit".bytes
    io.write_stdout(keeper.hear(line))
  }
}

fn main() -> u8 {
  options = cli.read<Options>("sheep") catch e { return cli.report(e) }
  var keeper = Shepherd()
  if options.notebook is some(file) {
    keeper = Shepherd.with_notebook(file.path()) catch e {
      problem = match e {
        BadLine(bad) => "{file.text()}, line {bad.line}: {bad.reason}"
        io.Error(failure) => failure.unquoted()
      }

      return io.report(1, "sheep: {unquoted_line(problem)}")
    }
  }

  converse(edit keeper) catch e { return io.report(1, "sheep: {e}") }
  if keeper.is_behind() { 1 } else { 0 }
}
