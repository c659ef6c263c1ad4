// puzzle-check [FILE]
import cli
import io
import system
import ./chain
import ./deduce
import ./parse
import ./puzzle { Puzzle }
import ./report
import ./solution

// Checks whether a puzzle's phrases and translations can be paired in only one way.
data Options {
  file: cli.FileOrDash?,  // the puzzle, which is otherwise read from standard input
}

Options is cli.Cli { file as "FILE" }

fn read_puzzle(file: cli.FileOrDash?) -> Puzzle {
  bytes = io.reader_or_stdin(file?.path()).read_all()
  text = bytes.utf8()
    else fail parse.Mistake { line_number: none, message: "the puzzle isn't UTF-8" }
  parse.parse(text)
}

fn report_trouble(message: Str) -> u8 {
  io.report(2, "puzzle-check: {system.unquoted_line(message)}")
}

fn check_answer(puzzle: Puzzle) -> (Text, u8) {
  answer = puzzle.answer else return ("No intended answer was given.\n", 0)
  corpus = puzzle.corpus()
  intended = solution.with_glossary(corpus, answer)
    else return ("No glossary fits the intended answer.\n", 1)
  (report.solution_section("Intended answer", puzzle, corpus, intended), 0)
}

fn main() -> u8 {
  options = cli.read<Options>("puzzle-check") catch e { return cli.report(e) }
  puzzle = read_puzzle(options.file) catch e {
    return report_trouble(match e {
      io.Error(reason) => "{reason}"
      parse.Mistake { line_number: some(number), message } => "line {number}: {message}"
      parse.Mistake { line_number: none, message } => message
    })
  }

  index = deduce.Index.of(puzzle.corpus())
  (answer, exit_code) = check_answer(puzzle)
  output = "{chain.section(puzzle, index.corpus, deduce.deduce(index))}\n{answer}"
  io.write_stdout(output) catch e { return report_trouble("the report is incomplete: {e}") }
  exit_code
}
