// A player's ant. It can see, so it goes where it's told. It carries out its orders in turn, and
// takes at most one step in a tick, however fast its player types.
part briefing

import ./colony { Colony, full_party }
import ./grid { Cell }
import ./ground { Leaf }
import ./mills { warning_ticks }
import ./name { Name }
import ./orders { Order, Setback }

pub const max_waiting_orders = 16
const recruiting_ticks = 24
const lifting_ticks = 24
const full_scent = 30  // A drop marks one cell.

// What a scout tells its own player. `reports` has the words.
pub type Report =
  | arrived(Cell)
  | scent_laid(end: Cell, drops_left: Size)
  | leaf_moved(Cell)
  | failed(Setback, had_more_orders: Bool)
  | party_gathered(ants: Size)
  | party_dismissed
  | party_starving(first_death: Int)
  | party_starved
  | party_broken_up
  | beetle_lifted(number: Int)
  | beetle_dropped(number: Int, place: Cell)

// The order that's under way. A path has the cells still to walk, with the next one last.
type Task =
  | walk(path: List<Cell>)
  | lay(path: List<Cell>)
  | fetch(path: List<Cell>, leaf: Size, goal: Cell)
  | haul(path: List<Cell>, leaf: Size)
  | recruit(ticks_left: Int, is_call: Bool)
  | lift(ticks_left: Int)
  | dismiss

pub type Scout {
  pub readonly name: Name,
  pub readonly cell: Cell,
  pub readonly scent: Size = full_scent,
  waiting: List<Order> = [],
  task: Task? = none,
  briefing: Briefing = Briefing {},
  is_climbing: Bool = false,  // Its latest order has taken it onto a leaf, away from any party.
}

pub fn Scout.new(name: Name, cell: Cell) -> Scout { Scout { name, cell } }

// Returns false if too many orders are waiting already.
pub fn Scout.give(edit self, order: Order) -> Bool {
  if @waiting.size >= max_waiting_orders { return false }
  @waiting.push(order)
  true
}

pub fn Scout.stop(edit self) {
  @waiting.clear()
  @task = none
  @is_climbing = false
}

// Passes one tick. Returns what to tell the player, if an order has ended.
pub fn Scout.act(edit self, edit colony: Colony) -> Report? {
  if colony.ground.at(@cell).is_haven() { @scent = full_scent }
  outcome = @follow_orders(edit colony) catch setback {
    // The later orders were given with this one's success in mind.
    had_more = not @waiting.is_empty()
    @stop()
    Report.failed(setback, had_more)
  }

  if outcome is some(report) { @briefing.note(report) }
  colony.ground.leave_footprint(@cell, @name)
  outcome
}

fn Scout.follow_orders(edit self, edit colony: Colony) -> Report? {
  if @task is none and not @waiting.is_empty() {
    @task = @begin(@waiting.remove(0), colony)
    @is_climbing = false
  }

  // A beetle is heavy, so it moves at every other tick. A leaf being hauled sets that pace already.
  is_walking = @task is some(:walk(_) | :lay(_) | :fetch(_, _, _))
  if is_walking and colony.age % 2 == 1 and colony.beetles.is_carrier(@name) { return none }

  // A scout who isn't going anywhere may still have to get off a leaf.
  if @task is none | some(:recruit(_, _) | :lift(_)) {
    @cell = @step_back_to_party(colony) else @step_off_to_recruit(colony) else @cell
  }

  match take (try @task.take()) {
    :walk(path) => @walk(path, colony)
    :lay(path) => @lay(path, edit colony)
    :fetch(path, leaf, goal) => @fetch(path, leaf, goal, colony)
    :haul(path, leaf) => @haul(path, leaf, edit colony)
    :recruit(ticks_left, is_call) => @recruit(ticks_left, is_call, edit colony)
    :lift(ticks_left) => @lift(ticks_left, edit colony)
    :dismiss => {
      colony.dismiss(@name)
      :party_dismissed
    }
  }
}

fn Scout.begin(self, order: Order, colony: Colony) -> Task {
  match order {
    :go(place) => :walk(@path_to(place.find(@cell, colony), colony))
    :lay(place) => :lay(@path_to(place.find(@cell, colony), colony))
    :lead | :call => :recruit(recruiting_ticks, order is :call)
    :lift => :lift(lifting_ticks)
    :dismiss => :dismiss
    :drag(place) => {
      leaves = colony.ground.leaves
      leaf = leaves.find_min_by(each => each.center.squared_distance_to(@cell))
        else panic("leaves are never removed")
      :fetch(@path_to(leaves[leaf].center, colony), leaf, place.find(@cell, colony))
    }
  }
}

fn Scout.path_to(self, goal: Cell, colony: Colony) -> List<Cell> {
  if not colony.has_party(@name) { return colony.ground.way(@cell, goal).reversed() }
  colony.ground.way_for_party(@cell, goal).reversed()
}

// Takes the next cell off a path. Things may have landed on it since it was planned, so a scout
// thinks again if it sees a leaf ahead, and before it leads a party into food or the camp.
fn Scout.next_on(self, edit path: List<Cell>, colony: Colony, hauled: [Cell] = []) -> Cell? {
  ground = colony.ground
  is_entering = ground.at(try path.last()).is_haven() and not ground.at(@cell).is_haven()
  sees_leaf = path[1..].any(cell => ground.is_under_leaf(cell, hauled))
  if sees_leaf or (is_entering and colony.has_party(@name)) { path = @path_to(path[0], colony) }

  path.pop()
}

// Takes a step along a path, or first back to the party. Returns false if there's none to take.
fn Scout.advance(edit self, edit path: List<Cell>, colony: Colony) -> Bool {
  if @step_back_to_party(colony) is some(back) {
    goal = path.first() else @cell
    @cell = back
    path = @path_to(goal, colony)
    return true
  }

  @cell = @next_on(edit path, colony) else return false
  @is_climbing = colony.ground.at(@cell).is_blocked()
  true
}

// A scout who has its party with it stops beside a goal that a leaf covers.
fn Scout.stop_short(self, edit path: List<Cell>, colony: Colony) {
  [goal] = path else return
  if not colony.has_party(@name) or @is_climbing or not colony.ground.at(goal).is_blocked() {
    return
  }

  if @step_back_to_party(colony) is none { path.clear() }
}

// Ants can't smell a scout through a leaf. So one that has dragged a leaf, or has had one land on
// it, goes back to where they can. A drag leaves them two cells behind at most.
fn Scout.step_back_to_party(self, colony: Colony) -> Cell? {
  ground = colony.ground
  if not colony.has_party(@name) or @is_climbing or not ground.at(@cell).is_blocked() {
    return none
  }

  cells = colony.ants.filter_map(ant => if ant.leader == @name { ant.cell } else { none })
  party = try cells.min_by(cell => cell.steps_to(@cell))
  if party == @cell { return none }
  between = @cell.surroundings(1)
    .filter(cell => cell.steps_to(party) <= 1 and ground.at(cell).terrain is not :rock)
  between.max_by(
    cell => (cell == party, ground.at(cell).is_open_soil(), not ground.at(cell).is_haven())
  )
}

// Where a scout who is on a leaf goes to gather a party. Soil is better than food or the camp,
// since a party breaks up as it steps into those.
fn Scout.step_off_to_recruit(self, colony: Colony) -> Cell? {
  ground = colony.ground
  if @task is not some(:recruit(_, _)) or not ground.at(@cell).is_blocked() { return none }
  @cell.surroundings(1).filter(cell => ground.can_lead_from(cell)).max_by(cell => {
    ants = colony.ants.count(ant => ant.leader is none and ant.cell.steps_to(cell) <= 1)
    (ground.has_way_out(cell), ground.at(cell).is_open_soil(), ants)
  })
}

// Each of these does a tick of a task, and puts the task back if there's more to do.

fn Scout.walk(edit self, take path: List<Cell>, colony: Colony) -> Report? {
  @stop_short(edit path, colony)
  _ = @advance(edit path, colony)
  if path.is_empty() { return :arrived(@cell) }
  @task = :walk(path)
  none
}

fn Scout.lay(edit self, take path: List<Cell>, edit colony: Colony) -> Report? {
  if @scent == 0 { fail Setback.out_of_scent }
  @scent -= 1
  colony.ground.lay_lure(@cell, @name)
  @stop_short(edit path, colony)
  if not @advance(edit path, colony) { return :scent_laid(@cell, @scent) }
  @task = :lay(path)
  none
}

fn Scout.fetch(
  edit self,
  take path: List<Cell>,
  leaf: Size,
  goal: Cell,
  colony: Colony,
) -> Report? {
  _ = @advance(edit path, colony)
  @task = if path.is_empty() {
    :haul(@path_to(goal, colony), leaf)
  } else {
    :fetch(path, leaf, goal)
  }

  none
}

// A leaf is heavy, so it moves at every other tick.
fn Scout.haul(edit self, take path: List<Cell>, leaf: Size, edit colony: Colony) -> Report? {
  hauled = colony.ground.leaves[leaf]
  if hauled.center != @cell { fail Setback.leaf_gone }
  @is_climbing = false
  if colony.age % 2 == 0 and @next_on(edit path, colony, hauled.cells()) is some(next) {
    @cell = next
    colony.ground.move_leaf(leaf, Leaf { center: next, dragged_by: @name })
  }

  if path.is_empty() { return :leaf_moved(@cell) }
  @task = :haul(path, leaf)
  none
}

// The scout waits for a while, and gathers the ants that pass, or that come to its call.
fn Scout.recruit(edit self, ticks_left: Int, is_call: Bool, edit colony: Colony) -> Report? {
  can_lead = colony.ground.can_lead_from(@cell)
  if can_lead { colony.recruit(@name, @cell, is_call) }
  party = if can_lead { colony.party_size(@name) } else { 0 }
  if party < full_party and ticks_left > 1 {
    if is_call and can_lead { colony.call(@name, @cell) }
    @task = :recruit(ticks_left - 1, is_call)
    return none
  }

  if party == 0 { fail Setback.nobody_came }
  :party_gathered(party)
}

// The scout waits for a while, in case some of its party are still on their way.
fn Scout.lift(edit self, ticks_left: Int, edit colony: Colony) -> Report? {
  if colony.beetles.is_carrier(@name) { fail Setback.already_laden }
  if not colony.beetles.fallen.any(each => each.lies_beside(@cell)) { fail Setback.nothing_to_lift }
  if colony.lift_beetle(@name, @cell) is some(number) { return :beetle_lifted(number) }
  if ticks_left == 1 { fail Setback.too_few_to_lift }
  @task = :lift(ticks_left - 1)
  none
}
