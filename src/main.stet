// Passes each line of standard input to the shepherd, and prints what she says.
import cli
import io
import ./shepherd { Shepherd }

// Invent number words, and a shepherd will work out your system. Type /help once she greets you.
data Options {}

Options is cli.Cli

fn converse() {
  // Each answer is printed whole, and nothing else is.
  claim after Shepherd.hear returned answer { io.write_stdout(answer.bytes) called }
  claim before io.write_stdout(printed) {
    last Shepherd.hear returned answer and printed == answer.bytes
      or last Shepherd.greet returned greeting and printed == greeting.bytes
  }

  claim never uses Stdout except [io.write_stdout]

  var keeper = Shepherd(), input = io.stdin()
  io.write_stdout(keeper.greet())
  while not keeper.has_left {
    line = input.read_line() else copy "/quit".bytes
    io.write_stdout(keeper.hear(line))
  }
}

fn main() -> u8 {
  _ = cli.read<Options>("sheep") catch e { return cli.report(e) }
  converse() catch e { return io.report(1, "sheep: {e}") }
  0
}
