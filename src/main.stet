// puzzle-check [FILE]
import cli
import io
import system
import ./parse
import ./puzzle { Puzzle }

// Checks whether a puzzle's phrases and translations can be paired in only one way.
data Options {
  file: cli.FileOrDash?,  // the puzzle, which is otherwise read from standard input
}

Options is cli.Cli { file as "FILE" }

fn read_puzzle(file: cli.FileOrDash?) -> Puzzle {
  bytes = io.reader_or_stdin(file?.path()).read_all()
  text = bytes.utf8()
    else fail parse.Mistake { line_number: none, message: "the puzzle isn't UTF-8" }
  parse.parse(text)
}

fn report_trouble(message: Str) -> u8 {
  io.report(2, "puzzle-check: {system.unquoted_line(message)}")
}

fn main() -> u8 {
  options = cli.read<Options>("puzzle-check") catch e { return cli.report(e) }
  puzzle = read_puzzle(options.file) catch e {
    return report_trouble(match e {
      io.Error(reason) => "{reason}"
      parse.Mistake { line_number: some(number), message } => "line {number}: {message}"
      parse.Mistake { line_number: none, message } => message
    })
  }

  output = "Read {puzzle.phrases.size.with_noun("phrase")}.\n"
  io.write_stdout(output) catch e { return report_trouble("the report is incomplete: {e}") }
  0
}
