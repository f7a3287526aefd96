// Where a scout steps next. Ants can't smell a scout through a leaf, and a party breaks up in food
// or the camp, so most of this is about keeping a party.
import ./colony { Colony }
import ./grid { Cell }
import ./ground { Leaf }
import ./scout { Scout }

// ## On the move

// One order's way to a goal.
pub type Walk {
  goal: Cell,
  ahead: List<Cell> = [],  // in order, from the next step to the goal
  is_to_leaf: Bool,  // The scout has come to drag the leaf on the goal, so it can't stop short.
  pub readonly is_climbing: Bool = false,  // Its latest step was onto a leaf.
}

pub fn Walk.new(scout: Scout, goal: Cell, colony: Colony, is_to_leaf: Bool = false) -> Walk {
  var walk = Walk { goal, is_to_leaf }
  walk.plan(scout, scout.cell, colony)
  walk
}

pub fn Walk.is_over(self) -> Bool { @ahead.is_empty() }

// Returns the cell that the scout steps to, or none if the walk is over.
pub fn Walk.step(edit self, scout: Scout, colony: Colony) -> Cell? {
  // A scout who is climbing had no way around, so it doesn't hold back for its party.
  if not @is_climbing and colony.has_party(scout.name) {
    if back_to_party(scout, colony) is some(back) {
      @plan(scout, back, colony)
      return back
    }

    // It stops beside a goal that a leaf covers.
    if not @is_to_leaf and @ahead.size == 1 and colony.ground.at(@goal).is_blocked() {
      @ahead.clear()
    }
  }

  next = try @step_ahead(scout, colony, own_leaf: [])
  @is_climbing = colony.ground.at(next).is_blocked()
  next
}

// The same, for a scout who is dragging a leaf. It can't let go to step back to its party.
pub fn Walk.step_with_leaf(edit self, scout: Scout, leaf: Leaf, colony: Colony) -> Cell? {
  @step_ahead(scout, colony, own_leaf: leaf.cells())
}

// Things may have landed on the way since it was planned. So a scout thinks again if it sees a leaf
// before its goal, or is about to lead a party into food or the camp.
fn Walk.step_ahead(edit self, scout: Scout, colony: Colony, own_leaf: [Cell]) -> Cell? {
  ground = colony.ground
  is_entering = ground.at(try @ahead.first()).is_haven() and not ground.at(scout.cell).is_haven()
  sees_leaf = @ahead.any(cell => cell != @goal and ground.is_under_leaf(cell, own_leaf))
  if sees_leaf or (is_entering and colony.has_party(scout.name)) {
    @plan(scout, scout.cell, colony)
  }

  @ahead.remove(0)
}

fn Walk.plan(edit self, scout: Scout, from: Cell, colony: Colony) {
  @ahead = if colony.has_party(scout.name) {
    colony.ground.way_for_party(from, @goal)
  } else {
    colony.ground.way(from, @goal)
  }
}

// ## Standing

// Where a scout stands while it waits. That's where it is, unless it has to get back to its party.
pub fn place_to_wait(scout: Scout, colony: Colony) -> Cell {
  back_to_party(scout, colony) else scout.cell
}

// Where a scout stands to gather ants. It has to get off a leaf, even if it has no party yet.
pub fn place_to_recruit(scout: Scout, colony: Colony) -> Cell {
  back_to_party(scout, colony) else off_the_leaf(scout.cell, colony) else scout.cell
}

// ## Getting off a leaf

// A scout that has dragged a leaf, or has had one land on it, goes back to where its party can
// smell it. A drag leaves them two cells behind at most.
fn back_to_party(scout: Scout, colony: Colony) -> Cell? {
  ground = colony.ground
  if not ground.at(scout.cell).is_blocked() or not colony.has_party(scout.name) { return none }
  cells = colony.ants.filter_map(ant => if ant.leader == scout.name { ant.cell } else { none })
  nearest = try cells.min_by(cell => cell.steps_to(scout.cell))
  if nearest == scout.cell { return none }
  between = scout.cell.surroundings(1)
    .filter(cell => cell.steps_to(nearest) <= 1 and ground.at(cell).terrain is not :rock)
  between.max_by(
    cell => (cell == nearest, ground.at(cell).is_open_soil(), not ground.at(cell).is_haven())
  )
}

// Soil is better than food or the camp, since a party breaks up as it steps into those.
fn off_the_leaf(from: Cell, colony: Colony) -> Cell? {
  ground = colony.ground
  if not ground.at(from).is_blocked() { return none }
  from.surroundings(1).filter(cell => ground.can_lead_from(cell)).max_by(cell => {
    ants = colony.ants.count(ant => ant.leader is none and ant.cell.steps_to(cell) <= 1)
    (ground.has_way_out(cell), ground.at(cell).is_open_soil(), ants)
  })
}
