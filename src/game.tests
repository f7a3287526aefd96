test "a player who doesn't read is cut off, and the others aren't" {
  var game = Game.new(1, 100, 4, 0), tx = Tx.for_test()
  expect game.join("ann") and game.join("bo")
  for _ in 0..100 { game.tell(edit tx, "ann", "x".repeat(1000)) }
  game.tell(edit tx, "bo", "hello")

  outbox = game.take_outbox("ann")
  expect outbox.is_last and outbox.text.ends_with("x\nYou fell too far behind. Goodbye.\n")
  expect game.take_outbox("bo") == Outbox { text: "hello\n" }
  expect not game.has_output("bo")
}

test "a mill's last record is kept until that very record has been saved" {
  last = Record { number: 1, starved: 9 }
  var game = Game.new(1, 100, 4, 0)
  game.unsaved.put(1, last)
  game.forget_saved([Record { number: 1, starved: 8 }])
  expect game.records_to_save() == [last]
  game.forget_saved([last])
  expect game.records_to_save() == []
}
