// These tests run the real main on a simulated machine.
import server/scenarios { CommandResult, run_command }

const unique: [u8] = embed "../examples/unique.txt"

fn with_tool(scene: fn()) {
  scenarios.run(main, autostart: false, files: [("unique.txt", unique.utf8_lossy())], scene)
}

fn trouble(message: Str) -> CommandResult {
  CommandResult { exit_code: 2, stderr: "puzzle-check: {message}\n" }
}

test "reads a file or standard input" with scenarios {
  with_tool(() => {
    from_file = run_command("unique.txt")
    expect from_file.exit_code == 0 and from_file.stderr == ""
    expect run_command("", input: unique) == from_file
    expect run_command("-", input: unique) == from_file
  })
}

test "input that can't be used exits with 2" with scenarios {
  with_tool(() => {
    expect run_command("x") == trouble("\"x\": no such file or folder")
    expect run_command("", input: [0xff]) == trouble("the puzzle isn't UTF-8")
    expect run_command("", input: "[phrases]\n1.") == trouble("line 2: the phrase has no parts")
    expect run_command("--bogus").exit_code == 2
  })
}

test "declared variants count as one part" with scenarios {
  with_tool(() => {
    expect run_command("unique.txt").stdout.contains("\n  mi/me = plural\n")
    undeclared = run_command("", input: unique.replace("mi / me", ""))
    expect undeclared.exit_code == 1
    expect undeclared.stdout.contains("No glossary fits the intended answer.")
  })
}

test "the glossary doesn't choose between parts that only occur together" with scenarios {
  with_tool(() => {
    input = "[phrases]\n1. b-a\n[translations]\nA. Dogs | plural dog\n[answer]\n1 = A"
    expect run_command("", input: input).stdout
      .contains("\n  a, b = dog, plural (in any order, as these only occur together)\n")
  })
}
