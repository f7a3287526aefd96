// Helpers that set a scene for the other tests.
import ./ant { Ant }
import ./colony { Colony, News }
import ./grid { Cell, Direction }
import ./ground { Ground }

pub fn at(x: Int, y: Int) -> Cell { Cell.at(x, y) else panic("that's off the map") }

// A colony with no ants, on bare ground, with its camp at 10,10.
pub fn empty_colony() -> Colony {
  var colony = Colony(1, 0)
  colony.ground = Ground.bare(at(10, 10))
  colony
}

// Lays a trail around an octagon of 16 cells, whose top side begins at `corner`, and spreads ants
// along it, all heading clockwise.
pub fn stage_ring(edit colony: Colony, corner: Cell, ants: Int) {
  var ring = List<(Cell, Direction)>(), cell = corner
  for step in 0..16 {
    heading = Direction.e.turned(step / 2)
    cell = cell.toward(heading) else panic("the ring is off the map")
    ring.push((cell, heading))
    colony.ground.strengthen_trail(cell, 5_000)
  }

  for index in 0..ants {
    (place, heading) = ring[index % ring.size]
    colony.add_ant(Ant(place, heading))
  }
}

// Lets time pass, and returns the news, without that of the beetles that fall in every scene.
pub fn run(edit colony: Colony, ticks: Int) -> List<News> {
  var news = List<News>()
  for _ in 0..ticks { news.append(colony.tick()) }

  news.filter(event => event is not :beetle(_))
}
