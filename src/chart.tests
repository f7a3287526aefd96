import ./ground { Ground }

test "the map's labels line up with its cells, and it fits a terminal" {
  var colony = Colony(1, 0)
  colony.ground = Ground.bare(Cell { x: 11, y: 1 })
  colony.ground.add_rock(Cell { x: 5, y: 0 })
  page = Chart(colony, [Cell { x: 2, y: 0 }]).seen_from(Cell { x: 0, y: 0 })
  lines = page.lines()
  expect lines[0].starts_with("   0    5    10   15")
  expect lines[1].starts_with(" 0|@ &  #    HHH    ")
  expect lines.all(line => line.size < 80)
}
