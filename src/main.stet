// puzzle-check [FILE] [--limit STEPS] [--rivals N] [--brief] [--safe]
import cli
import io
import system
import ./proving/numbering
import ./proving/written { fits, is_workable }
import ./puzzle/parse
import ./puzzle/puzzle { Puzzle }
import ./report/report
import ./solving/budget { Budget }
import ./solving/index { Index }
import ./solving/judge
import ./solving/safety
import ./typos/diagnosis { diagnose }

type Rivals = Int where 1 <= it

// Checks whether a puzzle's phrases and translations can be paired in only one way.
data Options {
  file: cli.FileOrDash?,     // the puzzle, which is otherwise read from standard input
  limit: Size = 20_000_000,  // how many steps the search may take
  rivals: Rivals = 3,        // how many rival solutions to show
  brief: Bool,               // leave out the deductions and the search
  safe: Bool,                // list the pairs that every solution shares
}

Options is cli.Cli {
  file as "FILE",
  limit as "--limit STEPS",
  rivals as "--rivals N",
  brief as "--brief",
  safe as "--safe"
}

fn read_puzzle(file: cli.FileOrDash?) -> Puzzle {
  bytes = io.reader_or_stdin(file?.path()).read_all()
  text = bytes.utf8()
    else fail parse.Mistake { line_number: none, message: "the puzzle isn't UTF-8" }
  parse.parse(text)
}

fn report_trouble(message: Str) -> u8 {
  io.report(2, "puzzle-check: {system.unquoted_line(message)}")
}

// Returns the report and the exit code.
pub fn check(
  puzzle: Puzzle,
  limit: Size,
  rivals: Rivals,
  is_brief: Bool = false,
  lists_safe: Bool = false,
) -> (Text, u8) {
  // A puzzle only passes if just one pairing fits it as it was written, and that's the intended
  // one.
  claim if result.1 == 0 {
    any only: List<Size> {
      fits(puzzle, only)
        and (puzzle.answer is none or puzzle.answer == only)
        and every other: List<Size> {
          if fits(puzzle, other) { other == only }
        }
    }
  }

  // The report is only given what's true of the puzzle, and only blames typos if it doesn't work.
  claim before report.write(shown, corpus, findings, diagnosis, _, _, _) {
    identical(shown, puzzle)
      and puzzle.is_numbered_as(corpus)
      and findings.are_true_of(puzzle)
      and if diagnosis is some(found) { found.is_true_of(puzzle) and not is_workable(puzzle) }
  }

  // A pair is only called safe if every pairing that fits has it, whatever the options.
  claim before report.write(_, _, findings, _, standings, _, _) {
    if lists_safe and findings.solution is some(first) {
      standings is some(known) and safety.are_true_of(known, puzzle, first.pairing)
    } else {
      standings is none
    }
  }

  index = Index.of(puzzle.corpus())
  proof numbering.keeps_the_solutions(puzzle, index.corpus)
  looks = Size(limit.ceil_div(puzzle.steps_per_look()))
  var budget = Budget { steps: looks }
  findings = judge.judge(index, puzzle.answer, rivals, edit budget)
  diagnosis = if findings.is_broken() { some(diagnose(puzzle, looks)) } else { none }
  standings = if lists_safe and findings.solution is some(first) {
    // This has a budget of its own, but mustn't decide a puzzle that the report calls undecided.
    budget = Budget { steps: if findings.verdict == :undecided { 0 } else { looks } }
    some(safety.standings_of(index, findings, first.pairing, edit budget))
  } else {
    none
  }

  text = report.write(puzzle, index.corpus, findings, diagnosis, standings, rivals, is_brief)
  (text, judge.exit_code(findings.verdict, findings.answer))
}

// Shuffling either list changes neither the report nor the exit code, whatever the options.
pub proof fn shuffling_changes_nothing(
  text: Str,
  shuffled: Str,
  limit: Size,
  rivals: Rivals,
  is_brief: Bool,
  lists_safe: Bool,
) {
  require parse.is_shuffled(text, shuffled)
  claim if parse.parse(text) returns first and parse.parse(shuffled) returns second {
    if check(first, limit, rivals, is_brief, lists_safe) returns a
        and check(second, limit, rivals, is_brief, lists_safe) returns b {
      a == b
    }
  }

  parse.shuffling_gives_the_same_puzzle(text, shuffled)
}

// Listing the safe pairs doesn't change the exit code.
pub proof fn safe_keeps_the_exit_code(puzzle: Puzzle, limit: Size, rivals: Rivals, is_brief: Bool) {
  claim if check(puzzle, limit, rivals, is_brief, true) returns a
      and check(puzzle, limit, rivals, is_brief, false) returns b {
    a.1 == b.1
  }
}

pub fn main() -> u8 {
  options = cli.read<Options>("puzzle-check") catch e { return cli.report(e) }
  puzzle = read_puzzle(options.file) catch e {
    return report_trouble(match e {
      io.Error(reason) => "{reason}"
      parse.Mistake { line_number: some(number), message } => "line {number}: {message}"
      parse.Mistake { line_number: none, message } => message
    })
  }

  (output, exit_code) = check(puzzle, options.limit, options.rivals, options.brief, options.safe)
  io.write_stdout(output) catch e { return report_trouble("the report is incomplete: {e}") }
  exit_code
}
