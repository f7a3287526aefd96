import ./grid { Cell }
import ./record { Record }
import ./staging { add_ants, at, empty_colony, run, stage_ring }

// ## For scene.tests, which can't reach a Game's private fields

pub fn game_around(take colony: Colony, pace: Pace) -> Game {
  Game { colony: Frozen.of(colony), pace }
}

pub fn edit_colony(edit game: Game, change: nonblocking fn(edit Colony)) {
  game.colony.edit_value(change)
}

pub fn place_scout(edit game: Game, name: Name, cell: Cell) {
  game.scouts.put(name, Scout(name, cell))
}

// ## Players, ticks and saving

test "a player who doesn't read is cut off, and the others aren't" {
  var game = Game.new(1, 100, 4, 0), tx = Tx.for_test()
  expect game.join("ann") and game.join("bo")
  for _ in 0..100 { game.tell(edit tx, "ann", "x".repeat(1000)) }
  game.tell(edit tx, "bo", "hello")

  outbox = game.take_outbox("ann")
  expect outbox.is_last and outbox.text.ends_with("x\nYou fell too far behind. Goodbye.\n")
  expect game.take_outbox("bo") == Outbox { text: "hello\n" }
  expect not game.has_output("bo")
}

test "a mill's last record is kept until that very record has been saved" {
  last = Fact.mill(Record { number: 1, starved: 9 })
  var game = Game.new(1, 100, 4, 0)
  game.unsaved.push_back(last)
  game.forget_saved([:mill(Record { number: 1, starved: 8 })])
  expect game.facts_to_save() == [last]
  game.forget_saved([last])
  expect game.facts_to_save() == []
}

test "a mill's first and last ants starve in the seconds that were announced" {
  pace: Pace = each(1, 4, 100)
  var colony = empty_colony()
  stage_ring(edit colony, at(40, 10), 4)
  _ = run(edit colony, 100)
  stage_ring(edit colony, at(40, 10), 6)
  var game = game_around(colony, pace), tx = Tx.for_test()
  expect game.join("ann")
  while not game.has_output("ann") { game.tick(edit tx) }
  announced = game.take_outbox("ann").text

  var deaths = List<Int>()
  for tick in 1..=567 {
    game.tick(edit tx)
    deaths.grow_to(game.colony.starved, tick / pace)
  }

  expect announced
    == "* MILL 1 at 40,10! 10 caught. The first starves in {deaths[0]}s, the last in {deaths[9]}s.\n"
  expect game.facts_to_save() == [:mill(Record { number: 1, most_caught: 10, starved: 10 })]
}

test "of two scouts who reach for the same ants in one tick, the first by name gets them" {
  var colony = empty_colony()
  add_ants(edit colony, at(10, 10), 50)
  var game = game_around(colony, 4), tx = Tx.for_test()
  for name in each<[Name; 2]>(["ann", "bo"], ["bo", "ann"]) {
    expect game.join(name) and game.give_order(name, :lead)
  }

  game.tick(edit tx)
  expect game.colony.party_size("ann") == 40 and game.colony.party_size("bo") == 10
}

test "whatever else a watcher is told, it skips a frame only if the last is still unread" (
  plan: List<Order>,
  is_reading: [Bool; 40],
) {
  pace: Pace = each(1, 4)
  var game = Game.new(1, 10, pace, 0), tx = Tx.for_test(), is_frame_due = false
  expect game.join("ann") and game.toggle_watching("ann")
  for order in plan { _ = game.give_order("ann", order) }

  for reads_now in is_reading {
    game.tick(edit tx)
    if game.colony.age % (2 * pace) == 0 { is_frame_due = true }
    if not reads_now { continue }
    expect game.take_outbox("ann").text.count("@ you") == if is_frame_due { 1 } else { 0 }
    is_frame_due = false
  }
}

// Three scouts act at once. It ends before any ant can starve, so they keep their positions.
test "whatever the scouts do, no ant jumps or is lost, and no scout stands in a rock" (
  seed: u8,
  plans: [List<Order>; 3],
) {
  names: List<Name> = ["ann", "bo", "cy"]
  var game = Game.new(seed, 50, 4, 0), tx = Tx.for_test()
  for index, name in names {
    expect game.join(name)
    for order in plans[index] { _ = game.give_order(name, order) }
  }

  for _ in 0..100 {
    (ants, scouts) = (game.colony.ants.map(ant => ant.cell), game.all_scouts())
    game.tick(edit tx)
    for index, cell in ants { expect game.colony.ants[index].cell.steps_to(cell) <= 1 }
    for index, scout in game.all_scouts() {
      expect scout.cell.steps_to(scouts[index].cell) <= 1
      expect game.colony.ground.at(scout.cell).terrain is not :rock
      party = game.colony.party_size(scout.name)
      expect party <= 40 and game.colony.has_party(scout.name) == (party > 0)
    }
  }
}

// ## With no scout

// A checksum of every ant at every tick, past a move. It leaves out what's said about mills.
fn checksum_without_scouts(seed: Int) -> u64 {
  var game = Game.new(seed, 500, 4, 0), tx = Tx.for_test(), sum: u64 = 0
  for _ in 0..900 {
    game.tick(edit tx)
    for ant in game.colony.ants {
      seen = "{ant.cell.label()} {ant.heading} {ant.stamina} {ant.is_laden}\n"
      for byte in seen.bytes { sum = sum *% 31 +% u64(byte) }
    }
  }

  expect game.facts_to_save().any(fact => fact is :mill(record) and record.most_caught > 0)
  sum
}

// If these numbers change, so does the game that each seed gives.
test "with no scout in the game, every ant walks exactly as it always has" {
  expect [2, 3].map(checksum_without_scouts) == [8686615696550362655, 16360154260813396661]
}
