// How the command reads its input and its options. The tests of its reports are in end_to_end/.
import tasks
import server/scenarios { CommandResult, run_command }
import ./testing/command { trouble, with_tool }
import ./testing/samples { needs_search, rival, typo, unique }

test "reads a file or standard input" with scenarios {
  with_tool(() => {
    from_file = run_command("unique.txt")
    expect from_file.exit_code == 0 and from_file.stderr == ""
    expect run_command("", input: unique) == from_file
    expect run_command("-", input: unique) == from_file
  })
}

test "input that can't be used exits with 2" with scenarios {
  with_tool(() => {
    expect run_command("x") == trouble("\"x\": no such file or folder")
    expect run_command("", input: [0xff]) == trouble("the puzzle isn't UTF-8")
    expect run_command("", input: "[phrases]\n1.") == trouble("line 2: the phrase has no parts")
    expect run_command("--bogus").exit_code == 2
    expect run_command("unique.txt {each("--rivals 0", "--limit -1")}").exit_code == 2
  })
}

test "--brief leaves out the deductions and the search, and nothing else" with scenarios {
  input = each(unique, rival, needs_search, typo)
  limit = each("", "--limit 0")
  with_tool(() => {
    whole = run_command(limit, input: input)
    expect whole.stdout.contains("\nDeductions\n")
    expect run_command("--brief {limit}", input: input)
      == CommandResult { ..whole, stdout: whole.stdout.cut_text("\nDeductions\n").0 }
  })
}

test "damaged input is refused or checked, and never hangs" (position: u16, new_byte: u8?) {
  var input = copy unique
  at = Int(position) % input.size
  if new_byte is some(byte) { input[at] = byte } else { input.truncate(at) }
  puzzle = parse.parse(input.utf8_lossy()) catch _ { return }
  _ = tasks.isolated(
    limits: tasks.Limits { cpu: :total(10s), memory: 1 << 28 },
    () => check(puzzle, 1_000_000, 3).1,
  )
}
