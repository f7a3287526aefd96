// The cells of the forest floor, and the eight ways to step between them.

// A map of this size fits an 80-column terminal, with its labels.
pub const width = 72
pub const height = 28
pub const cell_count = width * height

pub type CellIndex = Int where 0 <= it < cell_count

// It's two bytes because every ant remembers hundreds of them.
pub data Cell { x: u8, y: u8 } where x < width and y < height

// These are in clockwise order.
pub table Direction | dx: Int | dy: Int {
  n                 | 0       | -1
  ne                | 1       | -1
  e                 | 1       | 0
  se                | 1       | 1
  s                 | 0       | 1
  sw                | -1      | 1
  w                 | -1      | 0
  nw                | -1      | -1
}

// Turns by that many eighths of a circle, to the right if it's positive.
pub fn Direction.turned(self, eighths: Int) -> Direction {
  Direction.all[(Int(self) + eighths).floor_mod(8)]
}

pub fn Cell.at(x: Int, y: Int) -> Cell? {
  if 0 <= x < width and 0 <= y < height { Cell { x: u8(x), y: u8(y) } } else { none }
}

pub fn Cell.from_index(index: CellIndex) -> Cell {
  Cell { x: u8(index % width), y: u8(index / width) }
}

pub fn all_cells() -> List<Cell> { List.filled_by(cell_count, index => Cell.from_index(index)) }

pub fn Cell.index(self) -> CellIndex { Int(@y) * width + Int(@x) }

pub fn Cell.label(self) -> Text { "{@x},{@y}" }

// Returns none past the edge of the map.
pub fn Cell.toward(self, direction: Direction, steps: Int = 1) -> Cell? {
  Cell.at(Int(@x) + direction.dx * steps, Int(@y) + direction.dy * steps)
}

// The number of steps between two cells, if nothing is in the way.
pub fn Cell.steps_to(self, other: Cell) -> Int {
  // The claims about ants rely on this for what "beside" and "within two cells" mean.
  claim every reach: Size {
    (result <= reach)
      == (@x - reach <= other.x <= @x + reach and @y - reach <= other.y <= @y + reach)
  }

  max((Int(@x) - Int(other.x)).abs(), (Int(@y) - Int(other.y)).abs())
}

pub fn Cell.squared_distance_to(self, other: Cell) -> Int {
  dx = Int(@x) - Int(other.x)
  dy = Int(@y) - Int(other.y)
  dx * dx + dy * dy
}

// The number of cells between this one and the nearest edge of the map.
pub fn Cell.margin(self) -> Int {
  min(min(Int(@x), width - 1 - Int(@x)), min(Int(@y), height - 1 - Int(@y)))
}

// The cells within that many steps, including this one.
pub fn Cell.surroundings(self, steps: Int) -> List<Cell> {
  claim every cell: Cell { result.has(cell) == (@steps_to(cell) <= steps) }

  var cells = List<Cell>()
  for dy in -steps..=steps {
    for dx in -steps..=steps {
      invariant every cell: Cell {
        cells.has(cell)
          == (@steps_to(cell) <= steps
            and (Int(cell.y) - @y < dy or (Int(cell.y) - @y == dy and Int(cell.x) - @x < dx)))
      }

      if Cell.at(Int(@x) + dx, Int(@y) + dy) is some(cell) { cells.push(cell) }
    }
  }

  cells
}

// For each cell's index, the number of steps to `goal`, or none if there's no way there.
pub fn walking_distances(goal: Cell, can_enter: fn(Cell) -> Bool) -> List<Int?> {
  var distances = List<Int?>.filled(cell_count, none), frontier = Deque<(Cell, Int)>()
  distances[goal.index()] = 0
  frontier.push_back((goal, 0))
  while frontier.pop_front() is some((cell, distance)) {
    for direction in Direction.all {
      next = cell.toward(direction) else continue
      if distances[next.index()] is none and can_enter(next) {
        distances[next.index()] = distance + 1
        frontier.push_back((next, distance + 1))
      }
    }
  }

  distances
}

// A shortest way to `goal`, without the cell that it starts from. Of those, it's a straight one.
pub fn route(start: Cell, goal: Cell, can_enter: fn(Cell) -> Bool) -> List<Cell>? {
  distances = walking_distances(goal, cell => cell == start or can_enter(cell))
  var cells = List<Cell>(), here = start
  for steps_left in reverse 0..(try distances[start.index()]) {
    closer = here.surroundings(1).filter(cell => distances[cell.index()] == steps_left)
    here = closer.min_by(cell => cell.squared_distance_to(goal)) else panic("one led here")
    cells.push(here)
  }

  cells
}
