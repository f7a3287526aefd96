test "a player who doesn't read is cut off, and the others aren't" {
  var game = Game.new(1, 100, 4, 0), tx = Tx.for_test()
  expect game.join("ann") and game.join("bo")
  for _ in 0..100 { game.tell(edit tx, "ann", "x".repeat(1000)) }
  game.tell(edit tx, "bo", "hello")

  outbox = game.take_outbox("ann")
  expect outbox.is_last and outbox.text.ends_with("x\nYou fell too far behind. Goodbye.\n")
  expect game.take_outbox("bo") == Outbox { text: "hello\n" }
  expect not game.has_output("bo")
}

test "a mill's last record is kept until that very record has been saved" {
  last = Record { number: 1, starved: 9 }
  var game = Game.new(1, 100, 4, 0)
  game.unsaved.put(1, last)
  game.forget_saved([Record { number: 1, starved: 8 }])
  expect game.records_to_save() == [last]
  game.forget_saved([last])
  expect game.records_to_save() == []
}

// Three scouts act at once. It ends before any ant can starve, so they keep their positions.
test "whatever the scouts do, no ant jumps or is lost, and no scout stands in a rock" (
  seed: u8,
  plans: [List<Order>; 3],
) {
  names: List<Name> = ["ann", "bo", "cy"]
  var game = Game.new(seed, 50, 4, 0), tx = Tx.for_test()
  for index, name in names {
    expect game.join(name)
    for order in plans[index] { _ = game.give_order(name, order) }
  }

  for _ in 0..100 {
    (ants, scouts) = (game.colony.ants.map(ant => ant.cell), game.all_scouts())
    game.tick(edit tx)
    for index, cell in ants { expect game.colony.ants[index].cell.steps_to(cell) <= 1 }
    for index, scout in game.all_scouts() {
      expect scout.cell.steps_to(scouts[index].cell) <= 1
      expect game.colony.ground.at(scout.cell).terrain is not :rock
      expect game.colony.party_size(scout.name) <= 40
    }
  }
}
