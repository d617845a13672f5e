import ./helpers { list_of, rack_of, sheet_of }

fn sample_tiles() -> TileSet {
  TileSet.for_list(list_of("quick brown foxes jump over lazy dogs"))
}

fn Game.all_tiles(self) -> List<u8> {
  var found = List<u8>()
  for number in 0..6 {
    found.extend(@sheet.line(:across, number).filter(byte => byte != blank))
  }

  concat([found, @across_rack, @down_rack, @bag]).sorted()
}

test "a seed repeats its deal, and another seed gives another" {
  expect Game.deal(sample_tiles(), 7) == Game.deal(sample_tiles(), 7)
  expect Game.deal(sample_tiles(), 7).bag != Game.deal(sample_tiles(), 8).bag
}

test "any tile of the set can be dealt to either writer" {
  direction = each(Direction.all)
  var dealt = Set<Letter>()
  for seed in 0..100 {
    dealt.extend(Game.deal(sample_tiles(), seed).view(direction).rack)
  }

  expect dealt == Set.of(sample_tiles().letters())
}

test "a refused move changes nothing" {
  var game = Game.deal(TileSet.for_list(list_of("aa")), 1)
  corner = Square { row: 0, column: 0 }
  game.play(Move { square: corner, letter: 'A' })

  before = game
  expect game.play(Move { square: corner, letter: 'A' }) fails :square_taken
  expect game.play(Move { square: Square { row: 5, column: 5 }, letter: 'B' }) fails :not_in_rack
  expect game == before
}

test "a view finds a move's tile, and refuses a taken square before a missing letter" {
  view = View { sheet: sheet_of("C"), direction: :down, rack: rack_of("QRSTUVW") }
  (taken, empty) = (Square { row: 0, column: 0 }, Square { row: 0, column: 1 })
  expect view.slot_for(Move { square: empty, letter: 'T' }) == 3
  expect view.slot_for(Move { square: empty, letter: 'Z' }) fails :not_in_rack
  expect view.slot_for(Move { square: taken, letter: each('T', 'Z') }) fails :square_taken
}

test "a letter from the other writer's rack is refused" {
  var game = Game.deal(sample_tiles(), each(0..5))
  letter =
    game.down_rack.first_where(tile => not game.across_rack.has(tile)) else panic("no letter")
  expect game.play(Move { square: Square { row: 0, column: 0 }, letter }) fails :not_in_rack
}

test "the writers alternate for 36 turns, and no tile is made or lost" (seed: Int) {
  var game = Game.deal(sample_tiles(), seed), rng = random.new(seed)
  for turn in 0..36 {
    expect game.turn == if turn % 2 == 0 { Direction.across } else { Direction.down }
    square = rng.choice(game.sheet.empty_squares()) else panic("the sheet filled early")
    letter = game.view(game.turn).rack[rng.below(rack_size)]
    game.play(Move { square, letter })
    expect game.sheet.at(square) == letter
    expect game.all_tiles() == sample_tiles().letters()
  }

  expect game.sheet.is_full()
}
