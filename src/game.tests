test "a player who doesn't read is cut off, and the others aren't" {
  var game = Game.new(1, 4), tx = Tx.for_test()
  expect game.join("ann") and game.join("bo")
  for _ in 0..100 { game.tell(edit tx, "ann", "x".repeat(1000)) }
  game.tell(edit tx, "bo", "hello")

  outbox = game.take_outbox("ann")
  expect outbox.is_last and outbox.text.ends_with("x\nYou fell too far behind. Goodbye.\n")
  expect game.take_outbox("bo") == Outbox { text: "hello\n" }
  expect not game.has_output("bo")
}
