// Helpers that set a scene for the other tests, and play it without a Game.
import ./ant { Ant }
import ./colony { Colony, News }
import ./grid { Cell, Direction }
import ./ground { Ground }
import ./name { Name }
import ./orders { Order }
import ./reports
import ./scout { Scout }

// ## Setting a scene

pub fn at(x: Int, y: Int) -> Cell { Cell.at(x, y) else panic("that's off the map") }

// A colony with no ants, on bare ground, with its camp at 10,10.
pub fn empty_colony() -> Colony {
  var colony = Colony(1, 0)
  colony.ground = Ground.bare(at(10, 10))
  colony
}

pub fn add_ants(edit colony: Colony, cell: Cell, count: Int) {
  for _ in 0..count { colony.add_ant(Ant(cell, :n)) }
}

// Lays a trail around an octagon of 16 cells, whose top side begins at `corner`, and spreads ants
// along it, all heading clockwise.
pub fn stage_ring(edit colony: Colony, corner: Cell, ants: Int) {
  var ring = List<(Cell, Direction)>(), cell = corner
  for step in 0..16 {
    heading = Direction.e.turned(step / 2)
    cell = cell.toward(heading) else panic("the ring is off the map")
    ring.push((cell, heading))
    colony.ground.strengthen_trail(cell, 5_000)
  }

  for index in 0..ants {
    (place, heading) = ring[index % ring.size]
    colony.add_ant(Ant(place, heading))
  }
}

// An empty colony but for mill 1, which has caught all its ants. Unless `corner` is given, its west
// side is at 28,13.
pub fn colony_with_mill(corner: Cell = at(30, 10), ants: Int = 100) -> Colony {
  var colony = empty_colony()
  stage_ring(edit colony, corner, ants)
  _ = run(edit colony, 40)
  colony
}

pub fn scout_with(name: Name, cell: Cell, plan: [Order]) -> Scout {
  var scout = Scout(name, cell)
  for order in plan { expect scout.give(order) }

  scout
}

// ## Letting time pass

// Lets time pass, and returns the news, without that of the beetles that fall in every scene.
pub fn run(edit colony: Colony, ticks: Int) -> List<News> {
  var news = List<News>()
  for _ in 0..ticks { news.append(colony.tick()) }

  news.filter(event => event is not :beetle(_))
}

// The lines that the scouts have reported, and the colony's news.
pub data Heard { reports: List<Text> = [], news: List<News> = [] }

// The same, with scouts who act before each tick.
pub fn run_with(edit scouts: [Scout], edit colony: Colony, ticks: Int) -> Heard {
  var heard = Heard {}
  for _ in 0..ticks {
    for edit scout in scouts {
      if scout.act(edit colony) is some(report) {
        heard.reports.push(reports.from_scout(report, 4))
      }
    }

    heard.news.append(run(edit colony, 1))
  }

  heard
}

// Gives one scout the orders, lets time pass, and returns what it reports.
pub fn play(edit scout: Scout, edit colony: Colony, plan: [Order], ticks: Int) -> List<Text> {
  for order in plan { expect scout.give(order) }

  var alone = [scout]
  heard = run_with(edit alone, edit colony, ticks)
  scout = copy alone[0]
  heard.reports
}

// ## What a scout reports

pub fn led(party: Int) -> Text { "> You lead a party of {party}. Take it to food or home." }

pub const nobody_came = "> No ant came near enough to follow you."
pub const lifts = "> Your party lifts"
pub const starving = "> Your party is starving!"
pub const starved = "> Your party has starved."
pub const broken_up = "> Your party has broken up."
