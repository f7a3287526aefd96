// Draws the map, with one character for each cell.
import ./census { crowds }
import ./colony { Colony }
import ./grid { Cell, height, width }
import ./ground { Patch }

const legend = """
  @ you  & scout  H home  F food  # rock  % leaf  B beetle
  O mill  ~ fresh scent  . : + ants (1, 3, 10 or more)
  """

table crowd_symbol(ants: Int) -> u8 {
  0     => ' '
  1..=2 => '.'
  3..=9 => ':'
  else  => '+'
}

fn symbol(patch: Patch, ants: Int) -> u8 {
  match patch.terrain {
    :rock => '#'
    :camp => 'H'
    :food => 'F'
    :soil if patch.leaves > 0 => '%'
    :soil if patch.lure is not none => '~'
    :soil => crowd_symbol(ants)
  }
}

fn ruler() -> Text {
  var line = "   "
  for x in 0..width by 5 { line.add("{x}".pad_end(5)) }

  line.trim_end()
}

fn frame(symbols: [u8]) -> Text {
  var page = "{ruler()}\n"
  for y in 0..height {
    row = symbols[y * width..(y + 1) * width].utf8_lossy()
    page.add("{y}".pad_start(2) + "|{row}|{y}\n")
  }

  "{page}{ruler()}\n{legend}"
}

// What all players see alike.
pub type Chart { symbols: List<u8> }

pub fn Chart.new(colony: Colony, scouts: [Cell]) -> Chart {
  counts = crowds(colony.ants)
  var symbols = List.filled_by(counts.size, i => symbol(colony.ground.patches[i], counts[i]))
  for mill in colony.mills.turning {
    for cell in mill.ring.cells() {
      if not colony.ground.at(cell).is_blocked() { symbols[cell.index()] = 'O' }
    }
  }

  for cell in scouts { symbols[cell.index()] = '&' }
  for beetle in colony.beetles.on_the_map() { symbols[beetle.cell.index()] = 'B' }
  Chart { symbols }
}

pub fn Chart.seen_from(self, you: Cell) -> Text {
  var symbols = copy @symbols
  symbols[you.index()] = '@'
  frame(symbols)
}
