// The command line, and the loop that passes lines between the terminal and a Duel.
import cli
import io
import ./computer { Level }
import ./duel { Duel }
import ./game { Game }
import ./sheet { Direction }
import ./word_list { WordList }

// A seed that the program picks is below this, so that it's easy to type again.
const fresh_seed_limit = 1_000_000_000

// Every move goes through one of these two, whose claims say what the computer plays.
claim never uses Game.play except [Duel.begin, Duel.respond]

// The duel has the side, level and list that were asked for, and the seed if one was given.
claim before Duel.new(list, you, level, seed) {
  any cli.read<Options>(_, _, _, _, _) returned options {
    you == options.side
      and level == options.level
      and seed == (options.seed else seed)
      and any read_list(file) returned agreed {
        identical(file, options.words) and identical(list, agreed)
      }
  }
}

// The title gives the list, level and seed that are really played.
claim before Duel.new(list, _, level, seed) {
  any title(named_list, named_level, named_seed) returned _ {
    identical(named_list, list) and named_level == level and named_seed == seed
  }
}

// Plays The Crossed Letter, a word duel on one sheet, against the computer.
data Options {
  side: Direction = :across,  // the direction that you score in; across writes first
  level: Level = :steady,     // how hard the computer plays
  words: cli.File?,           // a word list to use in place of the built-in one
  seed: Int?,                 // repeat the deal of an earlier game
}

Options is cli.Cli {
  side as "--side", level as "--level", words as "--words FILE"
}

type NoPlayableWords {}

fn read_list(file: cli.File?) -> WordList {
  named = file else return WordList.built_in()
  WordList.parse(io.read(named.path())) else fail NoPlayableWords {}
}

fn title(list: WordList, level: Level, seed: Int) -> Text {
  skipped = if list.skipped > 0 { " ({list.skipped.with_commas()} skipped)" } else { "" }
  words = "{list.words.size.with_noun("word", "words")}{skipped}"
  "THE CROSSED LETTER\nThe list has {words}, the computer is {level.name}, and the seed is {seed}."
}

fn converse(take duel: Duel) {
  var input = io.stdin()
  Console.print("\n{duel.begin()}")
  while not duel.is_over() {
    // `respond` needs this, or the player would write with the computer's rack.
    invariant duel.awaits_player()

    Console.print("\n{duel.prompt()}")
    reply = if input.read_line() is some(line) { duel.respond(line) } else { duel.quit() }
    Console.print("\n{reply}")
  }
}

fn main() -> u8 {
  options = cli.read<Options>("crossed-letter") catch e { return cli.report(e) }
  list = read_list(options.words) catch e {
    return match e {
      io.Error(reason) => io.report(2, "crossed-letter: {reason}")
      NoPlayableWords(_) =>
        io.report(2, "crossed-letter: the list has no word of 2 to 6 letters A to Z")
    }
  }

  seed = options.seed else Random.below(fresh_seed_limit)
  Console.print(title(list, options.level, seed))
  converse(Duel.new(list, options.side, options.level, seed)) catch e {
    return io.report(2, "crossed-letter: {e}")
  }

  0
}
