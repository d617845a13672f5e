// These tests run the real main on a simulated machine.
import server/scenarios { CommandResult, becomes_true, run_command, start_command }

fn with_tool(scene: fn()) {
  files = [("screams", "aa aaaaaa it's\n"), ("unplayable", "a correspondence\n")]
  scenarios.run(main, autostart: false, files: files.map(x => (x.0, x.1.bytes)), scene)
}

// With a list of only A's, this fills the sheet, since a taken square is just refused.
fn every_square() -> Text {
  "abcdef".char_list().flat_map(column => "123456".chars.map(row => "{column}{row} a\n")).join("")
}

test "a whole game ends with the sheet, both readings and the scores" with scenarios {
  with_tool(() => {
    result = run_command("--words screams --side {each("across", "down")}", input: every_square())
    expect result.exit_code == 0 and result.stderr == ""
    expect result.stdout.contains("The list has 2 words (1 skipped)")
    expect result.stdout.contains("1  AAAAAA        15       a  AAAAAA        15")
    expect result.stdout.ends_with("It's a draw, at 90 each.\n")
  })
}

test "each line is answered as it's typed" with scenarios {
  with_tool(() => {
    process = start_command("--words screams")
    expect becomes_true(1s, () => process.stdout().ends_with("A A A A A A A. Your move?\n"))
    process.type_text("c4 a\n")
    expect becomes_true(1s, () => process.stdout().contains("The computer writes A at"))
    process.type_text("quit\n")
    expect process.wait_for_exit(1s) == 0
  })
}

test "the end of the input is the same as quitting, and a seed repeats a game" with scenarios {
  with_tool(() => {
    result = run_command("--seed 5 --side down", input: "")
    expect result.exit_code == 0 and result.stdout.ends_with("The letter is left unfinished.\n")
    expect run_command("--seed 5 --side down", input: "quit\nhelp\n") == result
  })
}

test "a bad list or option stops the program before the game starts" with scenarios {
  with_tool(() => {
    expect run_command("--words x")
      == CommandResult { exit_code: 2, stderr: "crossed-letter: \"x\": no such file or folder\n" }
    expect run_command("--words unplayable") == CommandResult {
      exit_code: 2,
      stderr: "crossed-letter: the list has no word of 2 to 6 letters A to Z\n",
    }

    expect run_command(each("--side up", "--level easy", "--seed x")).exit_code == 2
  })
}
