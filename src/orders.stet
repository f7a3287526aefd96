// What a player can have a scout do, and the places that an order can name.
import ./beetles { fewest_bearers }
import ./colony { Colony }
import ./grid { Cell, Direction }
import ./mills { toll }

pub type Stride = Int where 1 <= it <= grid.width

// `mill(none)` is the one with the most ants, and `beetle(none)` the nearest that isn't carried.
pub type Place = spot(Cell) | away(Direction, Stride) | home | food | mill(Int?) | beetle(Int?)

pub type Order = go(Place) | lay(Place) | drag(Place) | lead | call | lift | dismiss

// Why an order can't be carried out.
pub table Setback | reason: Str {
  off_the_map     | "That's off the map."
  solid_rock      | "That's solid rock."
  no_such_mill    | "No such mill is turning."
  no_beetle_lying | "No beetle is lying anywhere."
  no_such_beetle  | "No such beetle is on the map."
  out_of_scent    | "You've run out of scent. Food or home will refill it."
  leaf_gone       | "The leaf has been taken from you."
  nobody_came     | "No ant came near enough to follow you."
  already_laden   | "Your party is already carrying a beetle."
  nothing_to_lift | "No beetle is lying within one cell of you."
  too_few_to_lift | "It takes {fewest_bearers} of your party, within one cell of the beetle, to lift it."
}

// Mills and camps come and go, so a place is looked up when its order begins.
pub fn Place.find(self, from: Cell, colony: Colony) -> Cell {
  cell = match self {
    :spot(spot) => spot
    :away(direction, stride) => from.toward(direction, stride) else fail Setback.off_the_map
    :home => colony.ground.camp
    :food => colony.ground.piles.min_by(pile => pile.center.squared_distance_to(from))?.center
      else panic("an eaten pile is replaced")
    :mill(number) => ring_cell(number, from, colony) else fail Setback.no_such_mill
    :beetle(none) => nearest_beetle(from, colony) else fail Setback.no_beetle_lying
    :beetle(some(number)) => colony.beetles.on_the_map()
        .first_where(each => each.number == number)?.cell
      else fail Setback.no_such_beetle
  }

  if colony.ground.at(cell).terrain is :rock { fail Setback.solid_rock }
  cell
}

fn ring_cell(number: Int?, from: Cell, colony: Colony) -> Cell? {
  largest = colony.mills.turning.max_by(mill => toll(colony.ants, mill.number)?.caught else 0)
  (try colony.mills.get(try (number else largest?.number))).ring.nearest_to(from)
}

fn nearest_beetle(from: Cell, colony: Colony) -> Cell? {
  lying = colony.beetles.fallen.filter(beetle => beetle.state is :lying)
  lying.min_by(beetle => beetle.cell.squared_distance_to(from))?.cell
}
