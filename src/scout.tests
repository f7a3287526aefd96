import ./ant { Ant }
import ./census { Census }
import ./grid { Direction }
import ./ground { Pile }
import ./orders { Place }
import ./staging {
  add_ants, at, colony_with_mill, empty_colony, led, nobody_came, play, run, run_with, scout_with,
  stage_ring,
}

fn scout_with_party(edit colony: Colony, cell: Cell) -> Scout {
  var scout = Scout("ann", cell)
  add_ants(edit colony, cell, 40)
  _ = play(edit scout, edit colony, [:lead], 1)
  scout
}

test "a scout takes a step a tick, and follows its orders in turn" {
  var colony = empty_colony(), scout = Scout("ann", at(10, 10))
  colony.ground.add_pile(Pile { center: at(20, 20), crumbs: 9 })
  expect play(edit scout, edit colony, [:go(:spot(at(20, 10))), :go(:away(:s, 2))], 9) == []
  expect scout.cell == at(19, 10)
  expect play(edit scout, edit colony, [:go(:food), :go(:home)], 21)
    == ["> You're at 20,10.", "> You're at 20,12.", "> You're at 20,20.", "> You're at 10,10."]
}

test "a scout walks around rocks" {
  var colony = empty_colony(), scout = Scout("ann", at(19, 0))
  for y in 0..5 { colony.ground.add_rock(at(20, y)) }
  expect play(edit scout, edit colony, [:go(:spot(at(21, 0)))], 5) == []
  expect scout.cell == at(20, 5)
}

test "an order that can't be carried out drops the ones after it" {
  var colony = empty_colony(), scout = Scout("ann", at(10, 10))
  colony.ground.add_rock(at(20, 5))
  expect play(edit scout, edit colony, [:go(:spot(at(20, 5))), :go(:away(:e, 1))], 5)
    == ["> That's solid rock. Your other orders are dropped."]
  expect play(edit scout, edit colony, [:go(:away(:n, 11))], 5) == ["> That's off the map."]
  expect play(edit scout, edit colony, [:go(:mill(each(none, 1)))], 5)
    == ["> No such mill is turning."]
  expect scout.cell == at(10, 10)
}

test "a mill without a number is the largest" {
  var colony = empty_colony(), scout = Scout("ann", at(10, 13))
  stage_ring(edit colony, at(30, 10), 40)
  stage_ring(edit colony, at(50, 10), 60)
  _ = run(edit colony, 40)
  expect play(edit scout, edit colony, [:go(:mill(1)), :go(:mill(none))], 60)
    == ["> You're at 28,13.", "> You're at 48,13."]
}

test "a beetle is a place while it's on the map, and without a number it's the nearest" {
  var colony = empty_colony(), scout = Scout("ann", at(10, 10))
  expect play(edit scout, edit colony, [:go(:beetle(none))], 280)
    == ["> No beetle is lying anywhere."]
  expect play(edit scout, edit colony, [:go(:beetle(each(-1, 0, 1, 4)))], 1)
    == ["> No such beetle is on the map."]

  number = each(2, 3)
  arrived = "> You're at {colony.beetles.fallen[number - 1].cell.label()}."
  expect play(edit scout, edit colony, [:go(:beetle(number)), :go(:beetle(none))], 26)
    == [arrived, arrived]
}

test "only so many orders can wait, and stop drops them" {
  var colony = empty_colony(), scout = Scout("ann", at(10, 10))
  for _ in 0..max_waiting_orders { expect scout.give(:go(:away(:e, 2))) }
  expect not scout.give(:go(:home))
  expect play(edit scout, edit colony, [], 1) == []
  scout.stop()
  expect play(edit scout, edit colony, [], 5) == [] and scout.cell == at(11, 10)
}

test "scent laid from a mill to the camp draws the ants out" {
  var colony = colony_with_mill(), scout = Scout("ann", at(25, 13))
  expect play(edit scout, edit colony, [:go(:mill(1)), :lay(:home)], 60)
    == ["> You're at 28,13.", "> Your scent reaches 10,10. Drops left: 29."]
  expect colony.mills.turning.is_empty()
}

test "scent runs out after thirty cells, and home refills it" {
  var colony = empty_colony(), scout = Scout("ann", at(20, 20))
  expect play(edit scout, edit colony, [:lay(:away(:e, 40))], 50)
    == ["> You've run out of scent. Food or home will refill it."]
  expect colony.ground.patches.count(patch => patch.lure is not none) == 30
  _ = play(edit scout, edit colony, [:go(:home)], 50)
  expect scout.scent == 30
}

test "a scout fetches the nearest leaf, and drags it at half speed" {
  var colony = empty_colony(), scout = Scout("ann", at(20, 20))
  for x in [10, 24] { colony.ground.add_leaf(at(x, 20)) }
  expect play(edit scout, edit colony, [:drag(:spot(at(34, 20)))], 22) == []
  expect play(edit scout, edit colony, [], 1) == ["> The leaf lies at 34,20."]
  expect colony.ground.leaves
    == [Leaf { center: at(10, 20) }, Leaf { center: at(34, 20), dragged_by: "ann" }]
}

test "of two scouts who pull at a leaf, one gets it" {
  var colony = empty_colony()
  var scouts = [
    scout_with("ann", at(20, 20), [:drag(:away(:e, 3))]),
    scout_with("bo", at(20, 20), [:drag(:away(:w, 3))]),
  ]

  colony.ground.add_leaf(at(20, 20))
  expect run_with(edit scouts, edit colony, 10).reports
    == ["> The leaf has been taken from you.", "> The leaf lies at 23,20."]
}

test "a leaf across a ring turns the ants off it" {
  var colony = colony_with_mill(), scout = Scout("ann", at(22, 13))
  colony.ground.add_leaf(at(22, 13))
  expect play(edit scout, edit colony, [:drag(:mill(1))], 35) == ["> The leaf lies at 28,13."]
  expect colony.ants.count(ant => ant.is_caught()) < 100
  expect colony.ants.all(ant => not colony.ground.at(ant.cell).is_blocked())
}

test "a party follows its scout out of a mill, and breaks up at the food" {
  var colony = colony_with_mill(), scout = Scout("ann", at(28, 13))
  colony.ground.add_pile(Pile { center: at(10, 22), crumbs: 999 })
  for y in 12..25 { colony.ground.add_rock(at(20, y)) }
  expect play(edit scout, edit colony, [:lead], 24) == [led(40)]
  expect Census.of_ants(colony.ants) == Census { led: 40, caught: 60 }

  _ = play(edit scout, edit colony, [:go(:food)], 22)
  expect colony.party_size("ann") == 0 and colony.ground.piles[0].crumbs == 999 - 40
}

test "at a mill, a scout gathers the caught ants before any passer-by" {
  var colony = colony_with_mill(ants: 20), scout = Scout("ann", at(28, 13))
  stage_ring(edit colony, at(30, 10), 100)
  expect play(edit scout, edit colony, [:lead], 24) == [led(40)]
  expect colony.ants[..20].all(ant => ant.leader == "ann")
  expect Census.of_ants(colony.ants) == Census { led: 40, searching: 80 }
}

test "beside a turning mill, only caught ants join a caller" {
  var colony = colony_with_mill(), scout = Scout("ann", at(each(27, 28), 13))
  for _ in 0..50 { colony.add_ant(Ant(at(26, 13), :w)) }
  expect play(edit scout, edit colony, [:call], 24) == [led(40)]
  expect colony.ants[..100].count(ant => ant.leader == "ann") == 40
}

test "two scouts can lead parties along the same way, and don't share an ant" {
  plan: List<Order> = [:lead, :go(:away(:e, 30))]
  var colony = empty_colony()
  var scouts = ["ann", "bo"].map(name => scout_with(name, at(10, 10), plan))
  add_ants(edit colony, at(10, 10), 70)
  _ = run_with(edit scouts, edit colony, 60)
  expect colony.party_size("ann") == 40 and colony.party_size("bo") == 30
  expect colony.ants.all(ant => ant.cell == at(40, 10))
}

test "a party breaks up when it's dismissed, or its scout has gone" {
  var colony = empty_colony(), scout = scout_with_party(edit colony, at(30, 20))
  expect colony.party_size("ann") == 40
  if each(true, false) {
    _ = play(edit scout, edit colony, [:dismiss], 1)
  } else {
    _ = run(edit colony, 8)
  }

  expect colony.party_size("ann") == 0
}

test "where two parties part, each follows its own scout, and only that scout can dismiss it" {
  var colony = empty_colony()
  var scouts = [
    scout_with("ann", at(30, 20), [:lead, :go(:away(:e, 10))]),
    scout_with("bo", at(30, 20), [:lead, :go(:away(:w, 10))]),
  ]

  add_ants(edit colony, at(30, 20), 80)
  _ = run_with(edit scouts, edit colony, 11)
  expect colony.ants.count(ant => ant.leader == "ann" and ant.cell == at(40, 20)) == 40
  expect colony.ants.count(ant => ant.leader == "bo" and ant.cell == at(20, 20)) == 40
  _ = play(edit scouts[0], edit colony, [:dismiss], 1)
  expect colony.party_size("ann") == 0 and colony.party_size("bo") == 40
}

test "a party that's led in circles isn't a mill" {
  var colony = empty_colony(), scout = scout_with_party(edit colony, at(30, 20))
  for _ in 0..4 {
    square: List<Order> = [
      :go(:away(:n, 4)),
      :go(:away(:e, 4)),
      :go(:away(:s, 4)),
      :go(:away(:w, 4)),
    ]
    _ = play(edit scout, edit colony, square, 8)
    expect colony.ants.all(ant => ant.cell == at(34, 16))
    _ = play(edit scout, edit colony, [], 8)
    expect colony.mills.turning.is_empty()
    expect colony.ants.all(ant => ant.leader == "ann" and ant.cell == at(30, 20))
  }
}

// Leads 40 ants that many steps around a loop of eight cells, and lets them go.
fn lead_in_circles(edit colony: Colony, steps: Int) {
  var scout = scout_with_party(edit colony, at(40, 15))
  for step in 0..steps {
    _ = play(edit scout, edit colony, [:go(:away(Direction.e.turned(step), 1))], 1)
    expect colony.ants.all(ant => ant.cell == scout.cell)
  }

  expect scout.give(:dismiss) and scout.act(edit colony) is not none
}

test "laps behind a scout don't count toward a mill, but the ants' own laps after that do" {
  var colony = empty_colony()
  lead_in_circles(edit colony, each(15, 16, 17, 23, 40))
  expect run(edit colony, 16) == []
  expect run(edit colony, 1) is [:mill(:declared(1, _, _))]
}

test "with no ant near, there's no party" {
  var colony = empty_colony(), scout = Scout("ann", at(30, 20))
  expect play(edit scout, edit colony, [:lead], 24) == [nobody_came]
}

// ## Keeping a party

test "whatever the order, a scout leads its party around food and the camp" {
  var colony = empty_colony(), scout = scout_with_party(edit colony, at(30, 10))
  colony.ground.add_pile(Pile { center: at(25, 10), crumbs: 999 })
  colony.ground.add_leaf(at(18, 10))
  goal = Place.spot(at(3, 10))
  expect scout.give(each<Order>(:go(goal), :lay(goal), :drag(goal)))
  while play(edit scout, edit colony, [], 1) == [] {
    expect not colony.ground.at(scout.cell).is_haven()
  }

  expect scout.cell == at(3, 10) and colony.party_size("ann") == 40
}

test "a scout with no party walks straight through food" {
  var colony = empty_colony(), scout = Scout("ann", at(30, 10))
  colony.ground.add_pile(Pile { center: at(25, 10), crumbs: 999 })
  _ = play(edit scout, edit colony, [:go(:home)], 5)
  expect scout.cell == at(25, 10)
}

test "a party is led around food that falls after it has set out" {
  var colony = empty_colony(), scout = scout_with_party(edit colony, at(10, 10))
  _ = play(edit scout, edit colony, [:go(:away(:e, 20))], 5)
  colony.ground.add_pile(Pile { center: at(20, 10), crumbs: 999 })
  expect play(edit scout, edit colony, [], 20) == ["> You're at 30,10."]
  expect colony.party_size("ann") == 40
}

test "with no way around, a party is led through the food" {
  var colony = empty_colony(), scout = scout_with_party(edit colony, at(10, 10))
  for y in 0..28 { colony.ground.add_rock(at(20, y)) }
  colony.ground.add_pile(Pile { center: at(20, 10), crumbs: 999 })
  expect play(edit scout, edit colony, [:go(:away(:e, 20))], 20) == ["> You're at 30,10."]
  expect colony.party_size("ann") == 0
}

test "a party that sets out from the camp isn't led back through its corner" {
  var colony = empty_colony(), scout = scout_with_party(edit colony, at(9, 9))
  for y in 0..=8 { colony.ground.add_rock(at(11, y)) }
  expect colony.ground.way(at(9, 9), at(13, 5))[..2] == [at(10, 8), at(11, 9)]
  expect play(edit scout, edit colony, [:go(:spot(at(13, 5)))], 6) == ["> You're at 13,5."]
  expect colony.party_size("ann") == 40
}
