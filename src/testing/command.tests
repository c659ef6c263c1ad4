// Runs the real main on a simulated machine, and picks out parts of what it prints.
import server/scenarios { CommandResult, run_command }
import ../main
import ./samples { unique }

pub fn with_tool(scene: fn()) {
  scenarios.run(main.main, autostart: false, files: [("unique.txt", unique.utf8_lossy())], scene)
}

pub fn trouble(message: Str) -> CommandResult {
  CommandResult { exit_code: 2, stderr: "puzzle-check: {message}\n" }
}

// Returns the exit code and the report's first two lines.
pub fn summary(arguments: Str, input: [u8]) -> (Int, Text) {
  result = run_command(arguments, input: input)
  (Int(result.exit_code), result.stdout.lines().first_items(2).join(" / "))
}

// Returns the lines of the report's section on unexplained entries.
pub fn unexplained_in(input: [u8], arguments: Str = "") -> Text {
  result = run_command(arguments, input: input)
  expect result.exit_code == 1
  (_, rest) = result.stdout.cut_text("\nUnexplained entries\n")
  (rest else "").cut_text("\n\n").0
}

// Returns each line of advice in the puzzle's report.
pub fn advice_in(input: [u8]) -> List<Text> {
  unexplained_in(input).lines().filter(line => line.contains(": in ")).map(line => "{line.trim()}")
}
