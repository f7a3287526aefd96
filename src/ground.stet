// The forest floor: its rocks and leaves, the camp, the food, and the scents that lie on it.
import random { Rng }
import ./grid { Cell, all_cells, cell_count, route, walking_distances }
import ./name { Name }

const rock_count = 14
const leaf_count = 12
const pile_count = 6
const crumbs_per_pile = 2_500

// An aroma is this strong at its source, and weakens by 2 for each cell.
const home_aroma_strength = 26
const food_aroma_strength = 12
const lure_ticks = 160
const footprint_ticks = 8
const call_reach = 5  // in cells
const queen_scent = 20_000
const evaporation_percent = 3  // of each trail, at each tick

pub type Terrain = soil | rock | camp | food

// Scent that a scout has left. Its strength is the number of ticks until it has faded.
pub data Mark { scout: Name, strength: u8 }

// A scout who is calling, and where it stands.
pub data Caller { scout: Name, cell: Cell }

// The scent of a call, which is fainter for each of the steps that it has spread from its scout.
pub data Call { scout: Name, steps: Int }

// All that there is in one cell, apart from ants and scouts.
pub data Patch {
  terrain: Terrain = :soil,
  leaves: Size = 0,             // how many lie over it
  trail: Int = 0,               // the scent that followers have left
  lure: Mark? = none,           // the fresh scent that a scout has laid
  footprints: List<Mark> = [],  // of each scout that has just been here
  call: Call? = none,           // of the nearest scout who is calling
  home_aroma: Int = 0,
  food_aroma: Int = 0,
}

// A leaf never keeps ants out of the camp or the food that it overlaps.
pub fn Patch.is_blocked(self) -> Bool {
  // The claims that no ant walks into an obstacle rely on this.
  claim match @terrain {
    :rock => result
    :soil => result == (@leaves > 0)
    :camp | :food => not result
  }

  @terrain is :rock or (@terrain is :soil and @leaves > 0)
}

pub fn Patch.footprint_of(self, scout: Name) -> Int {
  @footprints.first_where(mark => mark.scout == scout)?.strength else 0
}

pub fn Patch.is_haven(self) -> Bool { @terrain is :camp | :food }

pub fn Patch.is_open_soil(self) -> Bool { @terrain is :soil and @leaves == 0 }

// A pile of food covers the cells around its center, as the camp does.
pub data Pile { center: Cell, crumbs: Int }

// A leaf covers its center and the four cells beside it.
pub data Leaf { center: Cell, dragged_by: Name? = none }

pub fn Leaf.cells(self) -> List<Cell> {
  @center.surroundings(1).filter(cell => cell.squared_distance_to(@center) <= 1)
}

pub type Ground {
  pub readonly patches: List<Patch>,
  pub readonly camp: Cell,
  pub readonly piles: List<Pile> = [],
  pub readonly leaves: List<Leaf> = [],
} where patches.size == cell_count

// Flat soil, with nothing on it but the camp.
pub fn Ground.bare(camp: Cell) -> Ground {
  var ground = Ground { patches: List.filled(cell_count, Patch {}), camp }
  ground.cover(camp, :camp)
  ground.spread_aromas()
  ground
}

pub fn Ground.generate(edit rng: Rng) -> Ground {
  var ground = Ground.bare(Cell { x: grid.width / 2, y: grid.height / 2 })
  ground.scatter_rocks(edit rng)
  for _ in 0..pile_count { ground.drop_food(edit rng) }
  for _ in 0..leaf_count { ground.add_leaf(ground.pick_leaf_site(edit rng)) }

  ground
}

pub fn Ground.at(self, cell: Cell) -> read Patch { @patches[cell.index()] }

fn Ground.cover(edit self, center: Cell, terrain: Terrain) {
  for cell in center.surroundings(1) { @patches[cell.index()].terrain = terrain }
}

// Picks the center for a camp, a pile or a leaf, with soil around it. It's `nearest` to `farthest`
// steps from the camp, or as close to that as there's room for.
fn Ground.pick_site(self, edit rng: Rng, nearest: Int, farthest: Int) -> Cell {
  var sites = all_cells().filter(
    site => site.margin() >= 3 and site.surroundings(2).all(cell => @at(cell).terrain is :soil)
  )
  rng.shuffle(edit sites)
  sites.min_by(site => max(0, max(nearest - site.steps_to(@camp), site.steps_to(@camp) - farthest)))
    else panic("the rocks and piles are too few to fill the map")
}

// A way that followers can walk if there is one, and otherwise one that climbs over leaves.
pub fn Ground.way(self, start: Cell, goal: Cell) -> List<Cell> {
  route(start, goal, cell => not @at(cell).is_blocked())
    else route(start, goal, cell => @at(cell).terrain is not :rock)
    else panic("all that isn't rock is connected")
}

// A party breaks up when it steps into food or the camp. So if it can, this way keeps out of them,
// apart from those that it starts or ends in.
pub fn Ground.way_for_party(self, start: Cell, goal: Cell) -> List<Cell> {
  (first, last) = (@haven_around(start), @haven_around(goal))
  cells = route(start, goal, cell => @at(cell).is_open_soil() or first.has(cell) or last.has(cell))
    else return @way(start, goal)

  // It mustn't step out of the first and back in.
  exit = cells.find_last_where(cell => first.has(cell)) else return cells
  inside = route(start, cells[exit], cell => first.has(cell)) else panic("a haven is a square")
  inside + cells[exit + 1..]
}

// Ants can't smell a scout through a leaf, and can't follow one that has no open cell beside it.
pub fn Ground.can_lead_from(self, cell: Cell) -> Bool {
  not @at(cell).is_blocked()
    and cell.surroundings(1).any(next => next != cell and not @at(next).is_blocked())
}

// Whether followers can walk from a cell to food or home.
pub fn Ground.has_way_out(self, cell: Cell) -> Bool {
  distances = walking_distances(cell, next => not @at(next).is_blocked())
  all_cells().any(each => @at(each).is_haven() and distances[each.index()] is not none)
}

// The cells of the camp or the pile that covers this one, if any does.
fn Ground.haven_around(self, cell: Cell) -> List<Cell> {
  centers = @piles.map(pile => pile.center) + [@camp]
  center = centers.first_where(each => each.steps_to(cell) <= 1) else return []
  center.surroundings(1)
}

// ## Rocks

pub fn Ground.add_rock(edit self, cell: Cell) { @patches[cell.index()].terrain = :rock }

fn Ground.scatter_rocks(edit self, edit rng: Rng) {
  // Rocks stay off the edge and away from the camp, so that they can't wall it in.
  sites = all_cells().filter(site => site.margin() >= 3 and site.steps_to(@camp) > 7)
  for center in rng.sample(sites, rock_count) {
    squared_radius = 1 + rng.below(5)
    for cell in center.surroundings(2) {
      if cell.squared_distance_to(center) <= squared_radius { @add_rock(cell) }
    }
  }

  // Fill in any pocket that the rocks have closed off.
  distances = walking_distances(@camp, cell => @at(cell).terrain is not :rock)
  for cell in all_cells() {
    if distances[cell.index()] is none { @add_rock(cell) }
  }
}

// ## Leaves

fn Ground.pick_leaf_site(self, edit rng: Rng) -> Cell { @pick_site(edit rng, 6, grid.width) }

// Whether a leaf blocks a cell, apart from a scout's own leaf, which covers the cells in `own`.
pub fn Ground.is_under_leaf(self, cell: Cell, own: [Cell]) -> Bool {
  @at(cell).is_blocked() and @at(cell).leaves > own.count(each => each == cell)
}

pub fn Ground.add_leaf(edit self, center: Cell) {
  leaf = Leaf { center }
  @leaves.push(leaf)
  @lay_down(leaf)
}

pub fn Ground.move_leaf(edit self, index: Size, leaf: Leaf) {
  for cell in @leaves[index].cells() { @patches[cell.index()].leaves -= 1 }
  @leaves[index] = leaf
  @lay_down(leaf)
}

// A leaf wipes out the scent under it.
fn Ground.lay_down(edit self, leaf: Leaf) {
  for cell in leaf.cells() {
    edit patch = @patches[cell.index()]
    patch.leaves += 1
    patch.wipe()
  }
}

// ## Moving camp

// Rain washes every trail away, and the wind scatters the leaves. The queen leaves a new trail on
// her way to the next camp.
pub fn Ground.move_camp(edit self, edit rng: Rng) {
  site = @pick_site(edit rng, 16, 30)
  for edit patch in @patches { patch.wipe() }

  old_camp = @camp
  @cover(old_camp, :soil)
  @camp = site
  @cover(site, :camp)
  @spread_aromas()
  for index in 0..@leaves.size {
    @move_leaf(index, Leaf { center: @pick_leaf_site(edit rng) })
  }

  for cell in @way(old_camp, site) { @strengthen_trail(cell, queen_scent) }
}

// ## Food

pub fn Ground.add_pile(edit self, pile: Pile) {
  @piles.push(pile)
  @cover(pile.center, :food)
  @spread_aromas()
}

fn Ground.drop_food(edit self, edit rng: Rng) {
  @add_pile(Pile { center: @pick_site(edit rng, 12, 22), crumbs: crumbs_per_pile })
}

// When a pile has been eaten, another falls somewhere else.
pub fn Ground.take_crumb(edit self, cell: Cell, edit rng: Rng) {
  index = @piles.find_where(pile => pile.center.steps_to(cell) <= 1) else panic("it's food")
  @piles[index].crumbs -= 1
  if @piles[index].crumbs == 0 {
    @drop_food(edit rng)
    @cover(@piles.remove(index).center, :soil)
    @spread_aromas()
  }
}

// ## Scent

fn aroma(source: Cell, strength: Int, cell: Cell) -> Int {
  dx = (Int(source.x) - Int(cell.x)).abs()
  dy = (Int(source.y) - Int(cell.y)).abs()
  max(0, strength - 2 * max(dx, dy) - min(dx, dy))
}

fn Ground.spread_aromas(edit self) {
  for cell in all_cells() {
    home = aroma(@camp, home_aroma_strength, cell)
    var food = 0
    for pile in @piles {
      food = max(food, aroma(pile.center, food_aroma_strength, cell))
    }

    edit patch = @patches[cell.index()]
    patch.home_aroma = home
    patch.food_aroma = food
  }
}

// The map's edge holds no scent. If it did, every trail would end up running along it.
pub fn Ground.strengthen_trail(edit self, cell: Cell, amount: Int) {
  if cell.margin() > 0 { @patches[cell.index()].trail += amount }
}

pub fn Ground.lay_lure(edit self, cell: Cell, scout: Name) {
  @patches[cell.index()].lure = Mark { scout, strength: lure_ticks }
}

pub fn Ground.leave_footprint(edit self, cell: Cell, scout: Name) {
  edit footprints = @patches[cell.index()].footprints
  footprints.retain(mark => mark.scout != scout)
  footprints.push(Mark { scout, strength: footprint_ticks })
}

// Replaces the last tick's calls with these.
pub fn Ground.spread_calls(edit self, callers: [Caller]) {
  // **A call lies only within five cells of a scout who is calling now.**
  claim every cell: Cell {
    if @at(cell).call is some(call) {
      any caller in callers {
        caller.scout == call.scout and caller.cell.steps_to(cell) <= 5
      }
    }
  }

  for edit patch in @patches { patch.call = none }
  for caller in callers { @spread_call(caller) }
}

fn Ground.spread_call(edit self, caller: Caller) {
  claim every cell: Cell {
    @at(cell).call == (old self).at(cell).call
      or (@at(cell).call?.scout == caller.scout and caller.cell.steps_to(cell) <= 5)
  }

  distances = walking_distances(
    caller.cell,
    cell => cell.steps_to(caller.cell) <= call_reach and not @at(cell).is_blocked(),
  )

  for cell in caller.cell.surroundings(call_reach) {
    steps = distances[cell.index()] else steps_from_under(cell, distances) else continue
    edit patch = @patches[cell.index()]
    if patch.call is some(other) and other.steps <= steps { continue }
    patch.call = Call { scout: caller.scout, steps }
  }
}

// No ant can walk into a leaf, but one that a leaf was dragged over can walk out.
fn steps_from_under(cell: Cell, distances: [Int?]) -> Int? {
  1 + try cell.surroundings(1).filter_map(next => distances[next.index()]).min()
}

fn Patch.wipe(edit self) {
  @trail = 0
  @lure = none
}

pub fn Ground.fade_scents(edit self) {
  for edit patch in @patches {
    patch.trail -= (patch.trail * evaporation_percent).ceil_div(100)
    if edit patch.lure is some(lure) { lure.strength -= 1 }
    if patch.lure?.strength == 0 { patch.lure = none }
    for edit mark in patch.footprints { mark.strength -= 1 }
    patch.footprints.retain(mark => mark.strength > 0)
  }
}
