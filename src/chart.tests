import ./ground { Ground }
import ./staging { add_ants, at, colony_with_mill, empty_colony, run }

test "the map's labels line up with its cells, and it fits a terminal" {
  var colony = Colony(1, 0)
  colony.ground = Ground.bare(Cell { x: 11, y: 1 })
  colony.ground.add_rock(Cell { x: 5, y: 0 })
  page = Chart(colony, [Cell { x: 2, y: 0 }]).seen_from(Cell { x: 0, y: 0 })
  lines = page.lines()
  expect lines[0].starts_with("   0    5    10   15")
  expect lines[1].starts_with(" 0|@ &  #    HHH    ")
  expect lines.all(line => line.size < 80)
}

test "the map shows a mill, fresh scent, a leaf, and crowds as its legend says" {
  var colony = colony_with_mill(at(20, 10), 10)
  for x, ants in [1, 2, 3, 9, 10] { add_ants(edit colony, at(x, 13), ants) }

  colony.ground.lay_lure(at(6, 13), "ann")
  colony.ground.add_leaf(at(9, 13))
  lines = Chart(colony, []).seen_from(at(0, 0)).lines()
  expect lines[14].starts_with("13|..::+ ~ %%%       O     O ")
}

test "the map shows a beetle until it spoils" {
  var colony = empty_colony()
  ticks = each(40, 279, 280)
  _ = run(edit colony, ticks)
  index = colony.beetles.fallen[0].cell.index()
  expect (Chart(colony, []).symbols[index] == 'B') == (ticks < 280)
}
