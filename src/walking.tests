// Scouts and their parties among leaves. Walks on open ground are tested in scout.tests.
import ./chronicle { Delivery }
import ./grid { Direction, route }
import ./orders { Order }
import ./scene { Scene, lift_a_beetle, reports_in, usual_colony }
import ./staging { at, broken_up, empty_colony, led, lifts, nobody_came }

// Leaves and rocks around a cell, which is never a rock itself.
type Offset = Int where -2 <= it <= 2
type Offsets = List<(Offset, Offset)> where it.size <= 4
data Clutter { leaves: Offsets, rocks: Offsets }

fn Scene.add_clutter(edit self, center: Cell, clutter: Clutter) {
  @edit_colony(colony => {
    for (dx, dy) in clutter.leaves { colony.ground.add_leaf(at(center.x + dx, center.y + dy)) }
    for (dx, dy) in clutter.rocks {
      if (dx, dy) != (0, 0) { colony.ground.add_rock(at(center.x + dx, center.y + dy)) }
    }
  })
}

fn Scene.is_open(self, cell: Cell) -> Bool { not @colony().ground.at(cell).is_blocked() }

fn Scene.can_ants_walk(self, start: Cell, goal: Cell) -> Bool {
  @is_open(goal) and route(start, goal, cell => @is_open(cell)) is not none
}

// How many of her party are in ann's own cell.
fn Scene.ants_with_ann(self) -> Int {
  @colony().ants.count(ant => ant.leader == "ann" and ant.cell == @ann())
}

// Gives ann a party of that many ants, where she stands.
fn Scene.gather_party(edit self, ants: Int) {
  @add_ants(@ann(), ants)
  if ants > 0 { expect @play("ann", [:lead], 1) == [led(ants)] }
}

// ## Getting off a leaf to gather a party

fn judge_gathering(clutter: Clutter, order: Order) {
  start = at(24, 10)
  var scene = Scene(empty_colony(), ann: start)
  scene.add_clutter(start, clutter)
  for cell in start.surroundings(2) {
    if scene.colony().ground.at(cell).terrain is not :rock { scene.add_ants(cell, 1) }
  }

  told = scene.play("ann", [order], 24)
  party = scene.colony().party_size("ann")
  expect scene.ann().steps_to(start) <= if scene.is_open(start) { 0 } else { 1 }

  // A party could follow her from one of these, if only for a step.
  stands = start.surroundings(if scene.is_open(start) { 0 } else { 1 }).filter(
    cell => scene.is_open(cell) and cell.surroundings(1).count(next => scene.is_open(next)) > 1
  )

  expect told == [if stands.is_empty() { nobody_came } else { led(party) }]
  expect (party == 0) == stands.is_empty()
  expect scene.play("ann", [], 10) == [] and scene.ants_with_ann() == party
  if stands.any(cell => scene.can_ants_walk(cell, at(30, 20))) {
    _ = scene.play_until("ann", [:go(:spot(at(30, 20)))], "> You're at")
    expect scene.ants_with_ann() == party
  }
}

test "a party that's gathered on a leaf in a mill holds until it's home" {
  var scene = Scene(usual_colony(9))
  _ = scene.play_until("ann", [], "* MILL 1")
  _ = scene.play("ann", [], 40)
  plan: List<Order> = [:drag(:mill(none)), each<Order>(:call, :lead), :go(:home)]
  expect reports_in(scene.play_until("ann", plan, broken_up))[1..] == [led(40), broken_up]
  expect scene.colony().ground.at(scene.ann()).terrain is :camp
}

test "a party that's called on a leaf lifts the beetle under it, and brings it home" {
  var scene = Scene(usual_colony(1))
  _ = scene.play_until("ann", [], "* Beetle 1 has fallen at 53,6")
  plan: List<Order> = [:drag(:spot(at(53, 6))), :call, :lift, :go(:home)]
  expect scene.play_until("ann", plan, broken_up).has("* ann's party brought beetle 1 home.")
}

test "among any leaves and rocks, a scout gathers a party just if it could follow, and it does" (
  clutter: Clutter,
) {
  judge_gathering(clutter, each<Order>(:lead, :call))
}

test "a scout gathers no party in a heap of leaves or a hole, and picks a corner with a way out" {
  clutter = each(
    Clutter { leaves: [(0, -1), (0, 0), (0, 1)], rocks: [] },
    Clutter {
      leaves: [(0, -2), (0, 2), (-2, 0), (2, 0)],
      rocks: [(-1, -1), (1, -1), (-1, 1), (1, 1)],
    },
    Clutter { leaves: [(0, 0), (0, -2), (-2, 0)], rocks: [(-2, -2)] },
  )
  judge_gathering(clutter, each<Order>(:lead, :call))
}

test "a scout steps off a leaf toward the most ants, unless that's into the camp or a dead end" {
  (leaf, crowd, stand) = each(
    (at(30, 10), at(32, 12), at(31, 11)),
    (at(30, 10), at(28, 12), at(29, 11)),
    (at(12, 12), at(11, 11), at(13, 11)),
    (at(2, 2), at(1, 1), at(3, 1)),
  )

  var scene = Scene(empty_colony(), ann: leaf)
  scene.edit_colony(colony => {
    for center in [leaf, at(2, 0), at(0, 2)] { colony.ground.add_leaf(center) }
  })

  scene.add_ants(crowd, 40)
  scene.add_ants(at(leaf.x + 2, leaf.y - 2), 5)
  _ = scene.play("ann", [:lead], 1)
  expect scene.ann() == stand
}

// ## Going around leaves

// `fetch` goes to a leaf at the goal, and `haul` drags one there.
type Journey = go | lay | fetch | haul
type Delay = Int where 1 <= it <= 6  // in ticks

test "a scout takes its beetle around a leaf that's dragged into its way" {
  var scene = Scene(usual_colony(1))
  _ = scene.play_until("bo", [:go(:spot(at(46, 14)))], "* Beetle 1 has fallen")
  _ = scene.play_until("ann", lift_a_beetle + [:go(:home)], lifts)
  expect scene.game.give_order("bo", :drag(:spot(at(44, 12))))
  while scene.beetle(1).state is :carried(_) {
    _ = scene.play("ann", [], 1)
    expect scene.is_open(scene.ann())
  }

  expect scene.beetle(1).state == :home("ann")
  expect scene.play("bo", [], 0).has("> The leaf lies at 44,12.")
}

test "scent runs unbroken around a leaf that lands in its way" {
  var scene = Scene(empty_colony())
  _ = scene.play("ann", [:lay(:spot(at(30, 10)))], 4)
  expect scene.ann() == at(14, 10)
  scene.add_clutter(at(22, 10), Clutter { leaves: [(0, 0)], rocks: [] })
  expect scene.play("ann", [], 17) == ["> Your scent reaches 30,10. Drops left: 10."]

  ground = scene.colony().ground
  expect ground.patches.all(patch => patch.lure is none or patch.leaves == 0)
  expect route(at(10, 10), at(30, 10), cell => ground.at(cell).lure is not none) is not none
}

test "whatever lands ahead of a scout, it climbs nothing that it could go around" (
  clutter: Clutter,
  delay: Delay,
) {
  (start, goal) = (at(30, 14), at(50, 15))
  (journey, party) = (each(Journey.all), each(0, 40))
  var scene = Scene(empty_colony(), ann: start)
  scene.gather_party(party)
  scene.add_clutter(at(41, 14), Clutter { ..clutter, leaves: [] })
  if journey is :fetch | :haul {
    own = if journey is :fetch { goal } else { at(32, 14) }
    scene.edit_colony(colony => colony.ground.add_leaf(own))
  }

  order: Order = match journey {
    :go => :go(:spot(goal))
    :lay => :lay(:spot(goal))
    :fetch | :haul => :drag(:spot(goal))
  }

  _ = scene.play("ann", [order], delay)
  scene.add_clutter(at(41, 14), Clutter { ..clutter, rocks: [] })
  landed =
    scene.colony().ground.leaves.last_items(clutter.leaves.size).flat_map(leaf => leaf.cells())
  for _ in 0..60 {
    if scene.ann() == goal { break }
    _ = scene.play("ann", [], 1)
    expect not landed.has(scene.ann()) and scene.colony().party_size("ann") == party
  }

  expect scene.ann() == goal
}

test "a scout goes around the leaves that the wind moves, and keeps its party" {
  seed = each(1..=20)
  var scene = Scene(Colony(seed, 0))
  _ = scene.play("ann", [:go(:spot(at(1, 14)))], 712)
  scene.add_ants(scene.ann(), 40)
  _ = scene.play("ann", [:lead, :go(:spot(at(70, 14)))], 8)
  for _ in 0..80 {
    _ = scene.play("ann", [], 1)
    expect scene.is_open(scene.ann())
  }

  // With seed 4, the new camp lands on ann herself, so her party's next step takes it home.
  expect scene.ann() == at(70, 14) and scene.ants_with_ann() == if seed == 4 { 0 } else { 40 }
}

test "a scout climbs a wall of leaves that lands in its way, unless a gap opens" {
  var scene = Scene(empty_colony(), ann: at(20, 10))
  scene.gather_party(each(0, 40))
  _ = scene.play("ann", [:go(:spot(at(40, 10)))], 2)
  scene.edit_colony(colony => {
    for y in 0..28 by 3 { colony.ground.add_leaf(at(30, y)) }
  })

  _ = scene.play("ann", [], 2)
  has_gap = each(false, true)
  if has_gap {
    scene.edit_colony(colony => colony.ground.move_leaf(4, Leaf { center: at(60, 20) }))
  }

  var has_climbed = false
  for _ in 0..16 {
    _ = scene.play("ann", [], 1)
    if not scene.is_open(scene.ann()) { has_climbed = true }
  }

  expect scene.ann() == at(40, 10) and has_climbed == not has_gap
}

// ## Keeping a party beside a leaf

type ShortStride = Int where 1 <= it <= 6  // in cells

// Whether ann still has all 40 after waiting that long, and then walking to a cell that's far off.
fn Scene.keeps_party_on_the_way_to(edit self, goal: Cell, wait: Int) -> Bool {
  _ = @play("ann", [], wait)
  _ = @play_until("ann", [:go(:spot(goal))], "> You're at")
  @ann() == goal and @ants_with_ann() == 40
}

fn far_off(direction: Direction, steps: Int = 8) -> Cell {
  at(40, 14).toward(direction, steps) else panic("that's on the map")
}

test "a party brings home a beetle that was under a leaf" {
  var scene = Scene(usual_colony(5))
  _ = scene.play_until("bo", [], "* Beetle 1 has fallen at 13,8")
  _ = scene.play_until("bo", [:drag(:beetle(none))], "> The leaf lies at 13,8")
  told = scene.play_until("ann", lift_a_beetle + [:go(:home)], broken_up)
  expect told.has("* ann's party brought beetle 1 home.")
  expect scene.deliveries_to_save() == [Delivery { number: 1, scout: "ann" }]
}

test "a party stays with a scout whose walk ends among leaves, and it's told where they are" (
  clutter: Clutter,
  from: Direction,
  to: Direction,
) {
  goal = at(40, 14)
  var scene = Scene(empty_colony(), ann: far_off(from))
  scene.gather_party(40)
  is_late = each(false, true)
  expect scene.game.give_order("ann", each<Order>(:go(:spot(goal)), :lay(:spot(goal))))
  scene.add_clutter(goal, Clutter { ..clutter, leaves: [] })
  if is_late { _ = scene.play("ann", [], 2) }
  scene.add_clutter(goal, Clutter { ..clutter, rocks: [] })

  stands = goal.surroundings(if scene.is_open(goal) { 0 } else { 1 })
  can_follow = stands.any(cell => scene.can_ants_walk(scene.ann(), cell))
  told = scene.play_until("ann", [], ">")
  expect told[0].contains(" {scene.ann().label()}.")
  expect stands.has(scene.ann())
  if can_follow {
    expect scene.keeps_party_on_the_way_to(far_off(to), each(0, 10))
  }
}

test "a party stays with a scout who drags a leaf, however that ends and whatever comes next" (
  rocks: Offsets,
  from: Direction,
  to: Direction,
) {
  var scene = Scene(empty_colony(), ann: far_off(from))
  scene.gather_party(40)
  scene.add_clutter(far_off(from), Clutter { leaves: [(2, 1)], rocks: [] })
  scene.add_clutter(at(40, 14), Clutter { leaves: [], rocks })
  expect scene.game.give_order("ann", :drag(:spot(at(40, 14))))
  if each(false, true) {
    _ = scene.play("ann", [], 9)
    scene.game.stop_scout("ann")
  } else {
    _ = scene.play_until("ann", [], "> The leaf lies at 40,14.")
  }

  // This goal is beyond anywhere that the leaf can have stopped.
  expect scene.keeps_party_on_the_way_to(far_off(to, 12), each(0, 10))
}

test "a party stays with a scout who drags a leaf to and fro" {
  var scene = Scene(empty_colony(), ann: at(30, 14))
  scene.gather_party(40)
  scene.add_clutter(at(34, 14), Clutter { leaves: [(0, 0)], rocks: [] })
  _ = scene.play_until("ann", [:drag(:spot(at(40, 14)))], "> The leaf lies")
  for x in [39, 40, 39, 40, 39, 40] {
    told = scene.play_until("ann", [:drag(:spot(at(x, 14)))], ">")
    expect reports_in(told) == ["> The leaf lies at {x},14."]
  }

  expect scene.keeps_party_on_the_way_to(far_off(:s), 0)
}

// bo acts after ann and before the ants, so his leaf can come between her and her party.
test "a party stays with a scout when a leaf is dragged over them" (
  start: (Offset, Offset),
  direction: Direction,
  steps: ShortStride,
  stops_near: Bool,
) {
  leaf = at(40 + start.0, 14 + start.1)
  var scene = Scene(empty_colony(), ann: at(36, 14), bo: leaf)
  scene.gather_party(40)
  scene.add_clutter(leaf, Clutter { leaves: [(0, 0)], rocks: [] })
  expect scene.game.give_order("bo", :drag(:away(direction, steps)))
  _ = scene.play("ann", [], each(0..3))
  _ = scene.play_until("ann", [:go(:spot(at(if stops_near { 39 } else { 44 }, 14)))], "> You're at")
  expect scene.keeps_party_on_the_way_to(far_off(:n, 12), each(0, 10))
}

test "a scout who has climbed away from its party stays there, until it's told to stop" {
  var scene = Scene(empty_colony(), ann: at(29, 11))
  scene.gather_party(40)
  scene.edit_colony(colony => {
    for y in 0..28 by 3 { colony.ground.add_leaf(at(30, y)) }
  })

  expect scene.play("ann", [:go(:spot(at(31, 12)))], 4) == ["> You're at 31,12."]
  expect scene.ann() == at(31, 12)
  scene.game.stop_scout("ann")
  _ = scene.play("ann", [], 2)
  expect scene.ann() == at(29, 11) and scene.ants_with_ann() == 40
}
