// A set of cells.
import ./grid { Cell, all_cells, cell_count }

pub type Area { is_inside: [Bool; cell_count] = [false; cell_count] }

pub fn Area.of(cells: [Cell]) -> Area {
  var area = Area {}
  area.add_all(cells)
  area
}

pub fn Area.add_all(edit self, cells: [Cell]) {
  claim every cell: Cell { @has(cell) == ((old self).has(cell) or cells.has(cell)) }

  for cell in cells { @is_inside[cell.index()] = true }
}

pub fn Area.has(self, cell: Cell) -> Bool { @is_inside[cell.index()] }

pub fn Area.has_any(self, cells: [Cell]) -> Bool { cells.any(cell => @has(cell)) }

pub spec fn Area.comes_within(self, steps: Int, cell: Cell) -> Bool {
  any inside: Cell { @has(inside) and cell.steps_to(inside) <= steps }
}

pub fn Area.is_within(self, steps: Size, cell: Cell) -> Bool {
  claim result == @comes_within(steps, cell)

  @has(cell) or @has_any(cell.surroundings(steps))
}

pub fn Area.cells(self) -> List<Cell> { all_cells().filter(cell => @has(cell)) }

pub fn Area.nearest_to(self, place: Cell) -> Cell? {
  @cells().min_by(cell => cell.squared_distance_to(place))
}
