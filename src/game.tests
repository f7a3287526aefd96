import ./ant { Ant }
import ./ground { Pile }
import ./staging { at, empty_colony, run, stage_ring }
import ./grid { Cell }

test "a player who doesn't read is cut off, and the others aren't" {
  var game = Game.new(1, 100, 4, 0), tx = Tx.for_test()
  expect game.join("ann") and game.join("bo")
  for _ in 0..100 { game.tell(edit tx, "ann", "x".repeat(1000)) }
  game.tell(edit tx, "bo", "hello")

  outbox = game.take_outbox("ann")
  expect outbox.is_last and outbox.text.ends_with("x\nYou fell too far behind. Goodbye.\n")
  expect game.take_outbox("bo") == Outbox { text: "hello\n" }
  expect not game.has_output("bo")
}

test "a mill's last record is kept until that very record has been saved" {
  last = Record { number: 1, starved: 9 }
  var game = Game.new(1, 100, 4, 0)
  game.unsaved.put(1, last)
  game.forget_saved([Record { number: 1, starved: 8 }])
  expect game.records_to_save() == [last]
  game.forget_saved([last])
  expect game.records_to_save() == []
}

test "a mill's first and last ants starve in the seconds that were announced" {
  pace: Pace = each(1, 4, 100)
  var colony = empty_colony()
  stage_ring(edit colony, at(40, 10), 4)
  _ = run(edit colony, 100)
  stage_ring(edit colony, at(40, 10), 6)
  var game = Game { colony: Frozen.of(colony), pace }, tx = Tx.for_test()
  expect game.join("ann")
  while not game.has_output("ann") { game.tick(edit tx) }
  announced = game.take_outbox("ann").text

  var deaths = List<Int>()
  for tick in 1..=567 {
    game.tick(edit tx)
    deaths.grow_to(game.colony.starved, tick / pace)
  }

  expect announced
    == "* MILL 1 at 40,10! 10 caught. The first starves in {deaths[0]}s, the last in {deaths[9]}s.\n"
  expect game.records_to_save() == [Record { number: 1, most_caught: 10, starved: 10 }]
}

test "of two scouts who reach for the same ants in one tick, the first by name gets them" {
  var colony = empty_colony()
  for _ in 0..50 { colony.add_ant(Ant(colony.ground.camp, :n)) }
  var game = Game { colony: Frozen.of(colony), pace: 4 }, tx = Tx.for_test()
  for name in each<[Name; 2]>(["ann", "bo"], ["bo", "ann"]) {
    expect game.join(name) and game.give_order(name, :lead)
  }

  game.tick(edit tx)
  expect game.colony.party_size("ann") == 40 and game.colony.party_size("bo") == 10
}

test "whatever else a watcher is told, it skips a frame only if the last is still unread" (
  plan: List<Order>,
  is_reading: [Bool; 40],
) {
  pace: Pace = each(1, 4)
  var game = Game.new(1, 10, pace, 0), tx = Tx.for_test(), is_frame_due = false
  expect game.join("ann") and game.toggle_watching("ann")
  for order in plan { _ = game.give_order("ann", order) }

  for reads_now in is_reading {
    game.tick(edit tx)
    if game.colony.age % (2 * pace) == 0 { is_frame_due = true }
    if not reads_now { continue }
    expect game.take_outbox("ann").text.count("@ you") == if is_frame_due { 1 } else { 0 }
    is_frame_due = false
  }
}

// Three scouts act at once. It ends before any ant can starve, so they keep their positions.
test "whatever the scouts do, no ant jumps or is lost, and no scout stands in a rock" (
  seed: u8,
  plans: [List<Order>; 3],
) {
  names: List<Name> = ["ann", "bo", "cy"]
  var game = Game.new(seed, 50, 4, 0), tx = Tx.for_test()
  for index, name in names {
    expect game.join(name)
    for order in plans[index] { _ = game.give_order(name, order) }
  }

  for _ in 0..100 {
    (ants, scouts) = (game.colony.ants.map(ant => ant.cell), game.all_scouts())
    game.tick(edit tx)
    for index, cell in ants { expect game.colony.ants[index].cell.steps_to(cell) <= 1 }
    for index, scout in game.all_scouts() {
      expect scout.cell.steps_to(scouts[index].cell) <= 1
      expect game.colony.ground.at(scout.cell).terrain is not :rock
      expect game.colony.party_size(scout.name) <= 40
    }
  }
}

// ## Parties

// ann and bo have joined it, at the camp.
fn game_in(take colony: Colony) -> Game {
  var game = Game { colony: Frozen.of(colony), pace: 4 }
  expect game.join("ann") and game.join("bo")
  game
}

fn Game.add_ants(edit self, cell: Cell, count: Int) {
  @colony.edit_value(colony => {
    for _ in 0..count { colony.add_ant(Ant(cell, :n)) }
  })
}

// Gives the orders, lets time pass, and returns the lines that the player has been sent.
fn Game.play(edit self, name: Name, plan: [Order], ticks: Int) -> List<Text> {
  for order in plan { expect @give_order(name, order) }

  var tx = Tx.for_test()
  for _ in 0..ticks { @tick(edit tx) }

  @take_outbox(name).text.lines().map(line => copy line)
}

const led_40 = "> You lead a party of 40. Take it to food or home."
const broken_up = "> Your party has broken up."

test "a scout is told once when its party feeds, starves or loses its scent" {
  var colony = empty_colony()
  colony.ground.add_pile(Pile { center: at(10, 20), crumbs: 999 })
  for y in 0..28 { colony.ground.add_leaf(at(20, y)) }
  var game = game_in(colony)
  game.add_ants(at(10, 10), 40)
  told = game.play("ann", [:lead, :go(:spot(each(at(10, 20), at(15, 10), at(30, 10))))], 610)
  expect told.count(line => line == broken_up) == 1
  expect not game.play("bo", [], 0).has(broken_up)
}

test "a scout who dismisses its party is told only that" {
  var game = game_in(empty_colony())
  game.add_ants(at(10, 10), 40)
  expect game.play("ann", [:lead, :dismiss], 10) == [led_40, "> Your party goes its own way."]
}
