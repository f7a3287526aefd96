// Where an ant has walked since it last touched food or home, or left a party. The ant can't read
// this: it's the server's evidence for a mill. It needs no limit, since the ant starves before it's
// long.
import ./grid { Cell }

pub type Track {
  pub readonly cells: List<Cell> = [],
  loop_start: Size = 0,  // where `last_loop` lies in the cells
  loop_end: Size = 0,
} where loop_start <= loop_end <= cells.size

// The walk ends with the same closed path of `lap` steps twice over, cell for cell.
pub spec fn ends_in_two_laps(cells: [Cell], lap: Int) -> Bool {
  2 <= lap
    and 2 * lap < cells.size
    and every i in cells.size - 1 - lap..cells.size { cells[i] == cells[i - lap] }
}

// A closed path that one ant has just repeated. Only `Track.current_loop` can make one.
pub type Loop { pub readonly walk: [Cell], pub readonly lap: Size }
  claim ends_in_two_laps(@walk, @lap)

pub fn Loop.cells(self) -> [Cell] { @walk.last_items(@lap) }

pub fn Track.new() -> Track { Track {} }

pub fn Track.add(edit self, cell: Cell) { @cells.push(cell) }

pub fn Track.forget(edit self) {
  @loop_start = 0
  @loop_end = 0
  @cells.clear()
}

// The closed path that the ant last repeated while it was caught.
pub fn Track.last_loop(self) -> [Cell] { @cells[@loop_start..@loop_end] }

pub fn Track.note_loop(edit self, lap: Size) {
  proved require ends_in_two_laps(@cells, lap)
  claim @last_loop() == @cells.last_items(lap)

  @loop_end = @cells.size
  @loop_start = @cells.size - lap
}

// The shortest closed path that the walk has just gone around twice.
pub fn Track.current_loop(self) -> Loop? {
  // **A loop is real, and none is missed,** however long it is.
  claim if result is some(found) { found.walk == @cells }
  claim if result is none {
    every lap in 0..@cells.size { not ends_in_two_laps(@cells, lap) }
  }

  for lap in 2..(@cells.size + 1) / 2 {
    if repeats(@cells, lap) { return Loop { walk: @cells, lap } }
  }

  none
}

fn repeats(cells: [Cell], lap: Size) -> Bool {
  require 2 <= lap and 2 * lap < cells.size
  claim result == ends_in_two_laps(cells, lap)

  for i in reverse cells.size - 1 - lap..cells.size {
    if cells[i] != cells[i - lap] { return false }
  }

  true
}
