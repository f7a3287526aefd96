import ./census { Census }
import ./chart { Chart }
import ./colony { Colony }
import ./staging { at, empty_colony, run, stage_ring }

test "a mill is declared at the step that completes the second lap, and not before" {
  var colony = empty_colony()
  stage_ring(edit colony, at(40, 10), 100)
  expect run(edit colony, 32) == []
  expect run(edit colony, 1)
    == [:mill(:declared(1, at(40, 10), Toll { caught: 100, first_death: 567, last_death: 567 }))]
  expect Census.of_ants(colony.ants) == Census { caught: 100 }
}

test "it takes ten ants to make a mill" {
  ants = each(9, 10)
  var colony = empty_colony()
  stage_ring(edit colony, at(40, 10), ants)
  expect run(edit colony, 40).size == if ants == 10 { 1 } else { 0 }
}

test "two rings are two mills, and a latecomer joins one only after its own two laps" {
  var colony = empty_colony()
  stage_ring(edit colony, at(30, 10), 40)
  stage_ring(edit colony, at(50, 10), 60)
  expect run(edit colony, 33).size == 2

  stage_ring(edit colony, at(50, 10), 1)
  expect run(edit colony, 32) == []
  expect toll(colony.ants, 2)?.caught == 60
  expect run(edit colony, 1) == []
  expect toll(colony.ants, 1)?.caught == 40
  expect toll(colony.ants, 2) == Toll { caught: 61, first_death: 534, last_death: 567 }
}

test "left alone, the ants starve just when the report said" {
  var colony = empty_colony()
  stage_ring(edit colony, at(40, 10), 100)
  _ = run(edit colony, 50)
  forecast = toll(colony.ants, 1) else panic("there's a mill")
  expect run(edit colony, forecast.first_death - 1) is [:mill(:starving(1, _, _))]
  expect colony.starved == 0
  record = Record { number: 1, most_caught: 100, starved: 100 }
  expect run(edit colony, 1) == [:mill(:stopped(1)), :mill(:over(record))]
  expect colony.starved == 100
}

test "each mill gives one warning, when its weakest ant has 30 seconds left" {
  var colony = empty_colony()
  stage_ring(edit colony, at(30, 10), 10)
  _ = run(edit colony, 100)
  stage_ring(edit colony, at(30, 10), 5)
  stage_ring(edit colony, at(50, 10), 20)
  _ = run(edit colony, 40)

  expect run(edit colony, 339) == []
  expect run(edit colony, 1)
    == [:mill(:starving(1, at(30, 10), Toll { caught: 15, first_death: 120, last_death: 220 }))]
  expect run(edit colony, 179)
    == [:mill(:starving(2, at(50, 10), Toll { caught: 20, first_death: 120, last_death: 120 }))]
}

test "a mill that's broken in time gives no warning, even if its ants then starve" {
  var colony = empty_colony()
  stage_ring(edit colony, at(40, 10), 10)
  _ = run(edit colony, 479)
  ring = colony.mills.turning[0].ring.cells()
  for cell in ring { colony.recruit("ann", cell) }
  while colony.starved == 0 {
    for cell in ring { colony.ground.leave_footprint(cell, "ann") }
    expect run(edit colony, 1).all(news => news is not :mill(:starving(_, _, _)))
  }
}

test "a mill stops when its ants leave the ring" {
  var colony = empty_colony()
  stage_ring(edit colony, at(40, 10), 100)
  _ = run(edit colony, 50)
  for x in 43..65 { colony.ground.strengthen_trail(at(x, 10), 100_000) }

  expect run(edit colony, 25) == [:mill(:stopped(1))]
  expect Census.of_ants(colony.ants).caught == 0
}

test "an ant is caught at two cells from the ring, and out at three" {
  var colony = empty_colony()
  stage_ring(edit colony, at(40, 10), 100)
  _ = run(edit colony, 50)
  for x in 43..65 { colony.ground.strengthen_trail(at(x, 10), 100_000) }

  // The nearest of the ring's cells are 43,11 and 44,12.
  _ = run(edit colony, 10)
  for x in 43..=48 {
    here = colony.ants.filter(ant => ant.cell == at(x, 10))
    expect not here.is_empty() and here.all(ant => ant.is_caught() == (x <= 46))
  }
}

test "a ring drifts with its ants" {
  var colony = empty_colony()
  stage_ring(edit colony, at(40, 10), 100)
  _ = run(edit colony, 50)
  moved = colony.mills.turning[0].ring.cells().map(cell => at(cell.x + 1, cell.y))
  for cell in moved { colony.ground.strengthen_trail(cell, 1_000_000) }

  expect run(edit colony, 80) == []
  expect colony.mills.turning[0].ring.cells() == moved

  // A few meet the new trail at an angle that throws them off, and walk away.
  expect colony.ants.all(ant => ant.is_caught() == is_near(ant.cell, 2, moved))
  expect toll(colony.ants, 1)?.caught == 95
}

// This is written from the spec's words, and uses none of the code's tracks.
fn path_just_repeated(walk: [Cell]) -> [Cell]? {
  for lap in 1..walk.size {
    if 2 * lap >= walk.size { break }
    if walk.last_items(lap + 1) == walk[..walk.size - lap].last_items(lap + 1) {
      return walk.last_items(lap)
    }
  }

  none
}

test "in a living colony, mills form by themselves, and catch only ants that have repeated a path" {
  var colony = Colony(each(1..=3), 500), catches = 0
  var walks = List.filled(500, List<Cell>()), was_caught = List.filled(500, false)
  for _ in 0..1_000 {
    was_food = colony.ground.patches.map(patch => patch.terrain is :food)
    _ = colony.tick()
    if colony.starved > 0 { break }  // After that, the ants' positions in the list change.
    for index, ant in colony.ants {
      // The camp moves before the ants step, and a pile goes only once one has reached it.
      is_fed = was_food[ant.cell.index()] or ant.cell.steps_to(colony.ground.camp) <= 1
      if is_fed { walks[index].clear() } else { walks[index].push(ant.cell) }
      if ant.is_caught() and not was_caught[index] {
        expect path_just_repeated(walks[index]) is not none
        catches += 1
      }

      was_caught[index] = ant.is_caught()
    }
  }

  expect catches >= 10
}

test "both lobes of a mill stay counted, timed and marked when one of them wavers" {
  var colony = Colony(143, 3_000)
  _ = run(edit colony, 439)
  for _ in 440..=456 {
    _ = run(edit colony, 1)
    held = toll(colony.ants, 2) else panic("mill 2 is turning")
    expect held.caught >= 225 and held.first_death / 4 <= 30

    // The rock at 5,7 has a mark on each side.
    rows = Chart(colony, []).seen_from(at(70, 0)).lines()[1..].map(line => copy line[3..])
    for (dx, dy) in [(1, 0), (-1, 0), (0, 1), (0, -1)] {
      expect [1, 2, 3, 4, 5].any(steps => rows[7 + dy * steps][5 + dx * steps] == 'O')
    }
  }
}

fn is_near(cell: Cell, steps: Int, cells: [Cell]) -> Bool {
  cells.any(each => each.steps_to(cell) <= steps)
}

// An ant's loop is the last closed path that it repeated. This says nothing of how a ring is drawn.
test "in a living colony, an ant is counted while it keeps to its loop, and let go when it's away" {
  var colony = Colony(each(1..=8), 500), kept = 0
  var loops = List.filled(500, List<Cell>())
  for _ in 0..1_000 {
    mills = colony.ants.map(ant => if ant.is_caught() { ant.plight?.mill } else { none })
    _ = colony.tick()
    if colony.starved > 0 { break }  // After that, the ants' positions in the list change.
    var walked = Set<Cell>()
    for index, ant in colony.ants {
      if mills[index] is none and not ant.is_caught() { continue }
      if path_just_repeated(ant.track.cells) is some(path) { loops[index] = copy path }
      walked.extend(loops[index])
      number = mills[index] else continue
      if ant.track.cells.is_empty() or not is_near(ant.cell, 1, loops[index]) { continue }
      expect ant.is_caught_in(number)
      expect loops[index].all(cell => colony.mills.get(number)?.ring.has(cell) else false)
      kept += 1
    }

    cells = walked.keys()
    expect colony.ants.all(ant => not ant.is_caught() or is_near(ant.cell, 2, cells))
    expect colony.mills.turning.all(mill => walked.has_all(Set.of(mill.ring.cells())))
  }

  expect kept > 0
}
