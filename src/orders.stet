// What a player can have a scout do, the places that an order can name, and how it can fail.
import ./colony { Colony }
import ./grid { Cell, Direction }
import ./toll { toll }

pub type Stride = Int where 1 <= it <= grid.width

// `mill(none)` is the one with the most ants, and `beetle(none)` the nearest that isn't carried.
pub type Place = spot(Cell) | away(Direction, Stride) | home | food | mill(Int?) | beetle(Int?)

pub type Order = go(Place) | lay(Place) | drag(Place) | lead | call | lift | dismiss

// Why an order can't be carried out.
pub type Setback =
  | off_the_map
  | solid_rock
  | no_such_mill
  | no_beetle_lying
  | no_such_beetle
  | out_of_scent
  | leaf_gone
  | nobody_came
  | already_laden
  | nothing_to_lift
  | too_few_to_lift

// Mills and camps come and go, so a place is looked up when its order begins.
pub fn Place.find(self, from: Cell, colony: Colony) -> Cell {
  cell = match self {
    :spot(spot) => spot
    :away(direction, stride) => from.toward(direction, stride) else fail Setback.off_the_map
    :home => colony.ground.camp
    :food => colony.ground.piles.min_by(pile => pile.center.squared_distance_to(from))?.center
      else panic("an eaten pile is replaced")
    :mill(number) => ring_cell(number, from, colony) else fail Setback.no_such_mill
    :beetle(none) => nearest_beetle(from, colony) else fail Setback.no_beetle_lying
    :beetle(some(number)) => colony.beetles.on_the_map()
        .first_where(each => each.number == number)?.cell
      else fail Setback.no_such_beetle
  }

  if colony.ground.at(cell).terrain is :rock { fail Setback.solid_rock }
  cell
}

fn ring_cell(number: Int?, from: Cell, colony: Colony) -> Cell? {
  largest = colony.mills.turning.max_by(mill => toll(colony.ants, mill.number)?.caught else 0)
  (try colony.mills.get(try (number else largest?.number))).ring.nearest_to(from)
}

fn nearest_beetle(from: Cell, colony: Colony) -> Cell? {
  lying = colony.beetles.fallen.filter(beetle => beetle.state is :lying)
  lying.min_by(beetle => beetle.cell.squared_distance_to(from))?.cell
}
