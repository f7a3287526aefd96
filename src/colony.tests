test "left alone, a colony finds food and brings it home" {
  var colony = Colony(each(1..=3), 300)
  for _ in 0..300 { colony.tick() }
  expect colony.larder > 100 and colony.ants.size == 300
}

test "a colony with no ants left recovers" {
  var colony = Colony { ..Colony(1, 0), full_size: 10 }
  for _ in 0..100 { colony.tick() }
  expect colony.ants.size == 10
}
