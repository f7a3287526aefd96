// These play out whole rescues, and look at who is credited.
import ./colony { Colony }
import ./ground { Pile }
import ./record { Record }
import ./scout { Scout }
import ./staging { at, colony_with_mill, led, play, run, run_with, scout_with }

// Plays until mill 1 is over.
fn final_record(take colony: Colony, take scouts: List<Scout>) -> Record {
  loop {
    for news in run_with(edit scouts, edit colony, 1).news {
      if news is :mill(:over(record)) and record.number == 1 { return record }
    }
  }
}

test "the scout who lays the scent is credited, and not one who stands by" {
  scouts: List<Scout> = [
    scout_with("ann", at(28, 13), [:lay(:home)]),
    scout_with("bo", at(28, 13), []),
  ]
  expect final_record(colony_with_mill(), scouts)
    == Record { number: 1, most_caught: 100, rescued: Map.of_pairs([("ann", 100)]) }
}

test "two scouts who work on one mill are each credited with their own ants" {
  var colony = colony_with_mill()
  var scouts = [
    scout_with("ann", at(28, 13), [:lead, :go(:home)]),
    scout_with("bo", at(34, 13), [:lead, :go(:home)]),
  ]

  _ = run_with(edit scouts, edit colony, 45)
  rescued = Map<Name, Int>.of_pairs([("ann", 40), ("bo", 40)])
  expect colony.mills.ledger.open_records == [Record { number: 1, most_caught: 100, rescued }]
  expect colony.ants.count(ant => ant.plight is not none) == 20
}

test "a scout who takes over while the ants are still caught gets the credit, but not after" {
  // The scent leaves the ring at 28,13. The step to 25,10 is the one that takes an ant clear.
  handover = each(26, 25, 24)
  var colony = colony_with_mill()
  for x in reverse 11..=27 {
    colony.ground.lay_lure(at(x, max(10, x - 15)), if x > handover { "ann" } else { "bo" })
  }

  record = final_record(colony, [])
  expect record.rescued.keys() == [if handover >= 25 { "bo" } else { "ann" }]
}

test "a leaf earns credit only if it covers part of the ring" {
  var colony = colony_with_mill()
  colony.ground.add_leaf(at(60, 20))
  center = each(at(26, 13), at(27, 13))
  colony.ground.move_leaf(0, Leaf { center, dragged_by: "ann" })
  _ = run(edit colony, 4)
  expect colony.ants.any(ant => ant.plight?.drawn_by == "ann") == (center.x == 27)
}

test "a party that starves on the way earns nothing" {
  record =
    final_record(colony_with_mill(), [scout_with("ann", at(28, 13), [:lead, :go(:away(:s, 9))])])
  expect record == Record { number: 1, most_caught: 100, starved: 100 }
}

test "a leaf earns credit only for a scout who dragged it there" {
  var colony = colony_with_mill()
  colony.ground.add_pile(Pile { center: at(22, 9), crumbs: 999 })
  colony.ground.add_leaf(at(60, 20))
  dragged_by = each<Name?>("ann", none)
  colony.ground.move_leaf(0, Leaf { center: at(29, 12), dragged_by })
  record = final_record(colony, [])
  if dragged_by is none {
    expect record.rescued.is_empty() and record.escaped_alone > 0
  } else {
    expect record.rescued_by("ann") > 0
  }
}

test "a leaf earns credit even if the step that it forces takes an ant out of its reach" {
  var colony = colony_with_mill(at(14, 7))  // Its west side runs along the camp.
  colony.ground.add_leaf(at(60, 20))
  colony.ground.move_leaf(0, Leaf { center: at(14, 8), dragged_by: "ann" })
  _ = run(edit colony, 60)
  expect colony.mills.ledger.open_records
    == [Record { number: 1, most_caught: 100, rescued: Map.of_pairs([("ann", 97)]) }]
}

test "scent that the ants only meet once they're out earns nothing" {
  var colony = colony_with_mill()
  for x in 22..=29 {
    colony.ground.strengthen_trail(at(x, 13 - (29 - x) / 3), 1_000_000)
  }

  record = final_record(colony, [scout_with("ann", at(22, 11), [:lay(:home)])])
  expect record.rescued.is_empty() and record.escaped_alone > 0
}

test "scent on the ring itself draws nobody out" {
  var colony = colony_with_mill()
  ring = colony.mills.turning[0].ring.cells()
  for cell in ring { colony.ground.lay_lure(cell, "ann") }
  _ = run(edit colony, 20)
  expect colony.ants.all(ant => ant.is_caught() and ant.plight?.drawn_by is none)
}

test "scent earns credit even if the step off the ring is the one that gets home" {
  colony = colony_with_mill(at(14, 7))  // Its west side runs along the camp.
  expect final_record(colony, [scout_with("ann", at(12, 10), [:lay(:home)])])
    == Record { number: 1, most_caught: 100, rescued: Map.of_pairs([("ann", 100)]) }
}

test "a party that's dropped back into its mill is caught again, and has no helper" {
  var colony = colony_with_mill(), ann = scout_with("ann", at(28, 13), [:lead, :dismiss])
  var helped = 0
  for _ in 0..120 {
    _ = play(edit ann, edit colony, [], 1)
    helped = max(helped, colony.ants.count(ant => ant.plight?.drawn_by == "ann"))
  }

  expect helped == 40
  expect colony.ants.count(ant => ant.is_caught()) > 60
  expect colony.ants.all(ant => not ant.is_caught() or ant.plight?.drawn_by is none)
}

test "a party that's called from three cells outside a mill is the caller's, once each" {
  var colony = colony_with_mill(), ann = scout_with("ann", at(25, 13), [:call])
  expect play(edit ann, edit colony, [], 8) == [led(40)]
  party = List.filled_by(100, index => index).filter(index => colony.ants[index].leader == "ann")
  expect party.all(index => colony.ants[index].plight?.drawn_by == "ann")

  // Some that were called off the ring, but found no room in the party, get home too.
  expect ann.give(:go(:home))
  var got_home = Set<Int>()
  for _ in 0..15 {
    _ = play(edit ann, edit colony, [], 1)
    for index, ant in colony.ants {
      if colony.ground.at(ant.cell).is_haven() { got_home.add(index) }
    }

    expect colony.mills.ledger.open_records[0].rescued_by("ann") == got_home.size
  }

  expect party.all(index => got_home.has(index)) and got_home.size > 40
}

test "a call earns credit for just the ants that it brings off the ring, though none joins" {
  var colony = colony_with_mill(), ann = scout_with("ann", at(25, 13), [:call])
  ring = copy colony.mills.turning[0].ring
  if each(true, false) {
    for y in 10..=16 { colony.ground.lay_lure(at(27, y), "bo") }
  }

  _ = play(edit ann, edit colony, [], 1)
  expect colony.party_size("ann") == 0 and colony.ants.any(ant => ant.cell.x == 27)
  expect colony.ants.any(ant => ant.is_answering and ring.has(ant.cell))
  for ant in colony.ants {
    expect ant.plight?.drawn_by == if ring.has(ant.cell) { none } else { "ann" }
  }
}

test "a call earns credit even if the step off the ring is the one that gets home" {
  // The 12 ants at 12,10 and 12,11 will step into the camp.
  var colony = colony_with_mill(at(14, 7), 96), ann = scout_with("ann", at(7, 10), [:call])
  _ = play(edit ann, edit colony, [], 1)
  expect colony.mills.ledger.open_records
    == [Record { number: 1, most_caught: 96, rescued: Map.of_pairs([("ann", 12)]) }]
}

test "a call earns nothing for ants that come into its reach as they get out" {
  // The step to 25,10 takes an ant clear, and to five cells from ann.
  var colony = colony_with_mill()
  for x in reverse 11..=27 { colony.ground.lay_lure(at(x, max(10, x - 15)), "bo") }

  record = final_record(colony, [scout_with("ann", at(20, 10), [:call, :go(:home)])])
  expect record.rescued.keys() == ["bo"]
}
