// Draws the map, with one character for each cell.
import ./grid { Cell, height, width }
import ./ground { Ground }

const legend = "H home  F food  # rock"

fn symbol(ground: Ground, cell: Cell) -> u8 {
  match ground.at(cell).terrain {
    :rock => '#'
    :camp => 'H'
    :food => 'F'
    :soil => ' '
  }
}

fn ruler() -> Text {
  var line = "   "
  for x in 0..width by 5 { line.add("{x}".pad_end(5)) }

  line.trim_end()
}

pub fn draw(ground: Ground) -> Text {
  var page = "{ruler()}\n"
  for y in 0..height {
    page.add("{y}".pad_start(2) + "|")
    for x in 0..width {
      page.push_char(Char(symbol(ground, Cell { x: u8(x), y: u8(y) })))
    }

    page.add("|{y}\n")
  }

  "{page}{ruler()}\n{legend}"
}
