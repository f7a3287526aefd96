expect Direction.n.turned(-1) == :nw and Direction.w.turned(4) == :e
expect Cell { x: 0, y: 5 }.toward(:w) is none
expect Cell { x: 71, y: 27 }.surroundings(1).size == 4

test "each cell has an index of its own" (cell: Cell) {
  expect Cell.from_index(cell.index()) == cell
}

test "a walk goes around a wall, and can't get past one with no gap" {
  goal = Cell { x: 0, y: 0 }
  beyond = Cell { x: 2, y: 0 }.index()
  expect walking_distances(goal, cell => cell.x != 1 or cell.y == 5)[beyond] == 10
  expect walking_distances(goal, cell => cell.x != 1)[beyond] is none
}

test "a route over open ground is as short as it can be" (start: Cell, goal: Cell) {
  cells = route(start, goal, _ => true) else panic("nothing is in the way")
  expect cells.size == start.steps_to(goal) and (cells.last() else start) == goal
  var here = start
  for cell in cells {
    expect cell.steps_to(here) == 1
    here = cell
  }
}
