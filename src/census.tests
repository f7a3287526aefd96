import ./grid { Cell }

test "a hundred thousand ants in one cell are all counted" {
  cell = Cell { x: 3, y: 4 }
  ants = List.filled(100_000, Ant(cell, :n))
  expect crowds(ants)[cell.index()] == 100_000
  expect Census.of_ants(ants) == Census { searching: 100_000 }
}

test "each party is counted apart" {
  var ants = List.filled(4, Ant(Cell { x: 3, y: 4 }, :n))
  for index, leader in ["ann", "bo", "ann"] { ants[index].join_party(leader) }
  expect party_sizes(ants) == Map.of_pairs([("ann", 2), ("bo", 1)])
}
