// A player's ant. It can see, so it goes where it's told. It carries out its orders in turn, and
// takes at most one step in a tick, however fast its player types. `walking` says which step.
part briefing

import ./ant { hunger_warning_ticks }
import ./colony { Colony, full_party }
import ./grid { Cell }
import ./ground { Leaf }
import ./name { Name }
import ./orders { Order, Setback }
import ./walking { Walk, place_to_recruit, place_to_wait }

pub const max_waiting_orders = 16
const recruiting_ticks = 24
const lifting_ticks = 24
const full_scent = 30  // A drop marks one cell.

// What a scout tells its own player. `reports` has the words.
pub type Report =
  | arrived(Cell)
  | scent_laid(end: Cell, drops_left: Size)
  | leaf_moved(Cell)
  | failed(Setback, had_more_orders: Bool)
  | party_gathered(ants: Size)
  | party_dismissed
  | party_starving(first_death: Int)
  | party_starved
  | party_broken_up
  | beetle_lifted(number: Int)
  | beetle_dropped(number: Int, place: Cell)

// The order that's under way, if there is one.
type Task =
  | idle
  | perched  // It's idle on a leaf that it has climbed, and doesn't go back down to its party.
  | walk(Walk)
  | lay(Walk)
  | fetch(Walk, leaf: Size, goal: Cell)
  | haul(Walk, leaf: Size)
  | recruit(ticks_left: Int, is_call: Bool)
  | lift(ticks_left: Int)
  | dismiss

pub type Scout {
  pub readonly name: Name,
  pub readonly cell: Cell,
  pub readonly scent: Size = full_scent,
  waiting: List<Order> = [],
  task: Task = :idle,
  briefing: Briefing = Briefing {},
}

pub fn Scout.new(name: Name, cell: Cell) -> Scout { Scout { name, cell } }

// Returns false if too many orders are waiting already.
pub fn Scout.give(edit self, order: Order) -> Bool {
  if @waiting.size >= max_waiting_orders { return false }
  @waiting.push(order)
  true
}

pub fn Scout.stop(edit self) {
  @waiting.clear()
  @task = :idle
}

// Passes one tick. Returns what to tell the player, if an order has ended.
pub fn Scout.act(edit self, edit colony: Colony) -> Report? {
  if colony.ground.at(@cell).is_haven() { @scent = full_scent }
  outcome = @follow_orders(edit colony) catch setback {
    // The later orders were given with this one's success in mind.
    had_more = not @waiting.is_empty()
    @stop()
    Report.failed(setback, had_more)
  }

  if outcome is some(report) { @briefing.note(report) }
  colony.ground.leave_footprint(@cell, @name)
  outcome
}

fn Scout.follow_orders(edit self, edit colony: Colony) -> Report? {
  if @task is :idle | :perched and not @waiting.is_empty() {
    @task = @begin(@waiting.remove(0), colony)
  }

  // A beetle is heavy, so it moves at every other tick. A leaf being hauled sets that pace already.
  is_walking = @task is :walk(_) | :lay(_) | :fetch(_, _, _)
  if is_walking and colony.age % 2 == 1 and colony.beetles.is_carrier(@name) { return none }

  match take replace(edit @task, :idle) {
    :idle => {
      @cell = place_to_wait(self, colony)
      none
    }
    :perched => @go_on_with(:perched)
    :walk(walk) => @walk(walk, colony)
    :lay(walk) => @lay(walk, edit colony)
    :fetch(walk, leaf, goal) => @fetch(walk, leaf, goal, colony)
    :haul(walk, leaf) => @haul(walk, leaf, edit colony)
    :recruit(ticks_left, is_call) => @recruit(ticks_left, is_call, edit colony)
    :lift(ticks_left) => @lift(ticks_left, edit colony)
    :dismiss => {
      colony.dismiss(@name)
      :party_dismissed
    }
  }
}

fn Scout.begin(self, order: Order, colony: Colony) -> Task {
  match order {
    :go(place) => :walk(Walk(self, place.find(@cell, colony), colony))
    :lay(place) => :lay(Walk(self, place.find(@cell, colony), colony))
    :lead | :call => :recruit(recruiting_ticks, order is :call)
    :lift => :lift(lifting_ticks)
    :dismiss => :dismiss
    :drag(place) => {
      leaves = colony.ground.leaves
      leaf = leaves.find_min_by(each => each.center.squared_distance_to(@cell))
        else panic("leaves are never removed")
      walk = Walk(self, leaves[leaf].center, colony, is_to_leaf: true)
      :fetch(walk, leaf, place.find(@cell, colony))
    }
  }
}

// ## Tasks

// Each function below does a tick of a task, and then either reports or ends with this.
fn Scout.go_on_with(edit self, take task: Task) -> Report? {
  @task = task
  none
}

fn Scout.walk(edit self, take walk: Walk, colony: Colony) -> Report? {
  @cell = walk.step(self, colony) else @cell
  if not walk.is_over() { return @go_on_with(:walk(walk)) }
  @task = task_after(walk)
  :arrived(@cell)
}

fn Scout.lay(edit self, take walk: Walk, edit colony: Colony) -> Report? {
  if @scent == 0 { fail Setback.out_of_scent }
  @scent -= 1
  colony.ground.lay_lure(@cell, @name)
  @cell = walk.step(self, colony) else {
    @task = task_after(walk)
    return :scent_laid(@cell, @scent)
  }

  @go_on_with(:lay(walk))
}

fn task_after(walk: Walk) -> Task {
  if walk.is_climbing { :perched } else { :idle }
}

fn Scout.fetch(edit self, take walk: Walk, leaf: Size, goal: Cell, colony: Colony) -> Report? {
  @cell = walk.step(self, colony) else @cell
  if not walk.is_over() { return @go_on_with(:fetch(walk, leaf, goal)) }
  @go_on_with(:haul(Walk(self, goal, colony), leaf))
}

// A leaf is heavy, so it moves at every other tick.
fn Scout.haul(edit self, take walk: Walk, leaf: Size, edit colony: Colony) -> Report? {
  hauled = colony.ground.leaves[leaf]
  if hauled.center != @cell { fail Setback.leaf_gone }
  if colony.age % 2 == 0 and walk.step_with_leaf(self, hauled, colony) is some(next) {
    @cell = next
    colony.ground.move_leaf(leaf, Leaf { center: next, dragged_by: @name })
  }

  if walk.is_over() { :leaf_moved(@cell) } else { @go_on_with(:haul(walk, leaf)) }
}

// The scout waits for a while, and gathers the ants that pass, or that come to its call.
fn Scout.recruit(edit self, ticks_left: Int, is_call: Bool, edit colony: Colony) -> Report? {
  @cell = place_to_recruit(self, colony)
  is_last_tick = ticks_left == 1
  if colony.ground.can_lead_from(@cell) {
    colony.recruit(@name, @cell, is_call)
    ants = colony.party_size(@name)
    if ants == full_party or (is_last_tick and ants > 0) { return :party_gathered(ants) }
    if is_call and not is_last_tick { colony.call(@name, @cell) }
  }

  if is_last_tick { fail Setback.nobody_came }
  @go_on_with(:recruit(ticks_left - 1, is_call))
}

// The scout waits for a while, in case some of its party are still on their way.
fn Scout.lift(edit self, ticks_left: Int, edit colony: Colony) -> Report? {
  @cell = place_to_wait(self, colony)
  if colony.beetles.is_carrier(@name) { fail Setback.already_laden }
  if not colony.beetles.fallen.any(each => each.lies_beside(@cell)) { fail Setback.nothing_to_lift }
  if colony.lift_beetle(@name, @cell) is some(number) { return :beetle_lifted(number) }
  if ticks_left == 1 { fail Setback.too_few_to_lift }
  @go_on_with(:lift(ticks_left - 1))
}
