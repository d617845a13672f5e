// These tests run the real main on a simulated machine.
import server/scenarios {
  CommandResult, HostProcess, becomes_true, run_command, start_command, wait,
}
import ./helpers { list_of, slow_points }

const note_words = "at to ten net note tone atone letter"

fn with_tool(scene: fn()) {
  files = [
    ("screams", "aa aaaaaa it's\n"),
    ("unplayable", "a correspondence\n"),
    ("commas", ", ,,"),
    ("notes", note_words),
    ("glossary", "# my list\nAA rough lava\n"),
    ("single", "ox\n"),
  ]
  scenarios.run(main, autostart: false, files: files.map(x => (x.0, x.1.bytes)), scene)
}

// With a list of only A's, this fills the sheet, since a taken square is just refused.
fn every_square() -> Text {
  "abcdef".char_list().flat_map(column => "123456".chars.map(row => "{column}{row} a\n")).join("")
}

test "a whole game ends with the sheet, both readings and the scores" with scenarios {
  with_tool(() => {
    result = run_command("--words screams --side {each("across", "down")}", input: every_square())
    expect result.exit_code == 0 and result.stderr == ""
    expect result.stdout.contains("The list has 2 words (1 skipped)")
    expect result.stdout.contains("1  AAAAAA        15       a  AAAAAA        15")
    expect result.stdout.ends_with("It's a draw, at 90 each.\n")
  })
}

test "each line is answered as it's typed" with scenarios {
  with_tool(() => {
    process = start_command("--words screams")
    expect becomes_true(1s, () => process.stdout().ends_with("A A A A A A A. Your move?\n"))
    process.type_text("c4 a\n")
    expect becomes_true(1s, () => process.stdout().contains("The computer writes A at"))
    process.type_text("quit\n")
    expect process.wait_for_exit(1s) == 0
  })
}

test "the end of the input is the same as quitting, and a seed repeats a game" with scenarios {
  with_tool(() => {
    result = run_command("--seed 5 --side down", input: "")
    expect result.exit_code == 0 and result.stdout.ends_with("The letter is left unfinished.\n")
    expect run_command("--seed 5 --side down", input: "quit\nhelp\n") == result
  })
}

// Tries each of the list's letters in the first two rows. Some of these moves will be refused.
fn opening_moves() -> List<Text> {
  "a1 b1 c1 d1 e1 f1 a2 b2 c2 d2 e2 f2".words()
    .list()
    .flat_map(square => "aelnort".chars.map(letter => "{square} {letter}"))
}

fn play_opening(options: Str) -> Text {
  run_command("--words notes {options}", input: opening_moves().join("\n")).stdout
}

// Returns what `play_opening` should print, without going through main.
fn expected_opening(you: Direction, level: Level, seed: Int) -> Text {
  var duel = Duel.new(list_of(note_words), you, level, seed)
  var said: List<Text> = [
    "THE CROSSED LETTER\nThe list has 8 words, the computer is {level.name}, and the seed is {seed}.",
    duel.begin(),
  ]
  for line in opening_moves() + ["quit"] {
    said.push(duel.prompt())
    said.push(duel.respond(line))
  }

  said.join("\n\n") + "\n"
}

test "the side, level and seed that are asked for are printed and played" with scenarios {
  with_tool(() => {
    (you, level, seed) = (each(Direction.all), each(Level.all), each(0, 7, -3))
    expect play_opening("--side {you.name} --level {level.name} --seed {seed}")
      == expected_opening(you, level, seed)
  })
}

test "a line that isn't a move gets the duel's reply, and the game goes on" with scenarios {
  with_tool(() => {
    line =
      each("", " ", "sheet", "promise", "fits 1", "help", "q", "quit now", "é", "x".repeat(9999))
    var duel = Duel.new(list_of(note_words), :across, :steady, 1)
    said = [duel.begin(), duel.prompt(), duel.respond(line), duel.prompt(), duel.quit()]
    result = run_command("--words notes --seed 1", input: "{line}{each("\n", "\r\n")}quit\n")
    expect result.exit_code == 0 and result.stdout.ends_with(said.join("\n\n") + "\n")
  })
}

fn printed_seed(output: Str) -> Int {
  last_word = output.lines()[1].words().last() else panic("no title")
  last_word.trim_suffix(".").to_int() else panic("no seed")
}

test "by default you play across against steady, with a fresh seed that's printed" with scenarios {
  with_tool(() => {
    output = play_opening("")
    expect output == expected_opening(:across, :steady, printed_seed(output))
    expect printed_seed(play_opening("")) != printed_seed(output)
  })
}

test "the built-in list has 12,995 words, with these everyday ones" with scenarios {
  with_tool(() => {
    worths = [
      ("acne", 6),
      ("bowel", 10),
      ("bowels", 15),
      ("boxer", 10),
      ("boxers", 15),
      ("colds", 10),
      ("highs", 10),
      ("judo", 6),
      ("lows", 6),
      ("sores", 10),
    ]
    questions = worths.map(((word, _)) => "check {word}").join("\n")
    output = run_command("--seed 1", input: questions).stdout
    for (word, points) in worths {
      expect output.contains(
        "\n{word.upper_ascii()} is in the list, and is worth {points} points.\n"
      )
    }

    expect output.contains("The list has 12,995 words,")
  })
}

test "a supplied list replaces the built-in one" with scenarios {
  with_tool(() => {
    expect run_command("", input: "check ink").stdout.contains("INK is in the list")
    expect run_command("--words notes", input: "check ink").stdout.contains("INK isn't in the list")
  })
}

test "the words of a comment or a definition are played too" with scenarios {
  with_tool(() => {
    output = run_command("--words glossary", input: "check my\ncheck lava\n").stdout
    expect output.contains("\nThe list has 5 words (1 skipped),")
    expect output.contains("\nMY is in the list, and is worth 1 point.\n")
    expect output.contains("\nLAVA is in the list, and is worth 6 points.\n")
  })
}

test "the title counts one word in the singular" with scenarios {
  with_tool(() => {
    expect run_command("--words single --seed 1", input: "").stdout.lines()[1]
      == "The list has 1 word, the computer is steady, and the seed is 1."
  })
}

test "a bad list or option stops the program before the game starts" with scenarios {
  with_tool(() => {
    expect run_command("--words x")
      == CommandResult { exit_code: 2, stderr: "crossed-letter: \"x\": no such file or folder\n" }
    expect run_command("--words {each("unplayable", "commas")}") == CommandResult {
      exit_code: 2,
      stderr: "crossed-letter: the list has no word of 2 to 6 letters A to Z\n",
    }

    expect run_command(each("--side up", "--level easy", "--seed x")).exit_code == 2
  })
}

const readme: [u8] = embed "../README.md"

test "the game in README.md runs exactly as it's shown" with scenarios {
  with_tool(() => {
    text = readme.utf8_lossy()
    [_, session, _, later_moves, _, ending, _] =
      text.split_text("```\n").list() else panic("README.md should have three fenced blocks")
    typed = session.lines().filter_map(line => line.strip_prefix("> "))
    printed = session.lines().filter(line => not line.starts_with("> "))
    input = (typed + later_moves.words().list()).join("\n")
    output = run_command("--seed 7", input).stdout
    expect text.contains("crossed-letter --seed 7\n") and not typed.is_empty()
    expect output.contains(printed.join("\n")) and output.ends_with(ending)
  })
}

// Keeps its own sheet from what's typed and printed. It shares no code with the game.
type Referee { squares: [u8; 36] = ['.'; 36] }

fn Referee.record(edit self, square: Str, letter: u8) {
  at = 6 * (square[1] - '1') + (square[0] - 'a')
  expect @squares[at] == '.'
  @squares[at] = letter
}

fn Referee.first_empty(self) -> Text? {
  at = try @squares.find('.')
  "{Char("abcdef"[at % 6])}{at / 6 + 1}"
}

fn Referee.lines(self, side: Str) -> List<Text> {
  var lines: List<Text> = List.filled(6, "")
  for at, letter in @squares {
    lines[if side == "across" { at / 6 } else { at % 6 }].push(letter)
  }

  lines
}

fn Referee.total(self, side: Str) -> Int {
  words = note_words.upper_ascii().words().map(word => "{word}")
  @lines(side).sum(line => slow_points(line, words))
}

// Records the computer's move if the reply has one, and checks the sheet and the totals shown.
fn Referee.follow(edit self, reply: Str) {
  for line in reply.lines() {
    if line.words().list() is ["The", "computer", "writes", letter, "at", square] {
      @record(square, letter[0])
    }
  }

  packed = reply.replace(" ", "").replace("[", "").replace("]", "")
  for number, row in @lines("across") { expect packed.contains("\n{number + 1}|{row}|") }
  expect packed.contains("+Total{@total("across")}Total{@total("down")}\n")
}

// Types some text, and returns all that's printed in reply.
fn reply_to(process: HostProcess, typed: Str) -> Text {
  seen = process.stdout().size
  process.type_text(typed)
  wait(1s)
  process.stdout()[seen..]
}

test "a referee who only reads the screen agrees with a whole game" (level: Level, seed: Int)
    with scenarios {
  set_time_limit(120s)
  with_tool(() => {
    (side, other_side) = each(("across", "down"), ("down", "across"))
    process = start_command("--words notes --side {side} --level {level.name} --seed {seed}")
    var referee = Referee {}, reply = reply_to(process, "")
    referee.follow(reply)
    for turn in 0..18 {
      rack = reply.cut_text("Your rack is ").1 else panic("no prompt")
      square = referee.first_empty() else panic("the sheet filled early")
      letter = rack[2 * (turn % 7)]
      referee.record(square, letter)
      reply = reply_to(process, "{square} {Char(letter)}\n")
      referee.follow(reply)
    }

    (yours, theirs) = (referee.total(side), referee.total(other_side))
    expect referee.first_empty() is none and process.wait_for_exit(1s) == 0
    expect reply.ends_with("\nYou win, {yours} to {theirs}.\n") == (yours > theirs)
    expect reply.ends_with("\nThe computer wins, {theirs} to {yours}.\n") == (theirs > yours)
    expect reply.ends_with("\nIt's a draw, at {yours} each.\n") == (yours == theirs)
  })
}
