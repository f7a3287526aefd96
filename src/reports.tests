// The numbers in each scene all differ, so that no two can be swapped unnoticed.
import random
import ./ant { Ant }
import ./ground { Pile }
import ./staging { add_ants, at, empty_colony, run, stage_ring }

test "status and who give each count under its own name" {
  var colony = empty_colony(), rng = random.new(1)
  stage_ring(edit colony, at(40, 10), 12)
  _ = run(edit colony, 39)
  colony.ground.add_pile(Pile { center: at(20, 20), crumbs: 9 })
  add_ants(edit colony, at(20, 20), 3)
  _ = run(edit colony, 1)
  add_ants(edit colony, at(60, 20), 4)
  colony.recruit("bo", at(60, 20))
  add_ants(edit colony, at(60, 20), 2)
  colony.add_ant(Ant.hatch(colony.ground.camp, edit rng))

  expect status(colony, 4) == """
    22 ants: 1 resting, 2 searching, 3 carrying, 4 led, 12 in mills.
    22 have hatched and 0 have starved. The larder has 0 crumbs.
    The camp is at 10,10, and moves in 170s.
    Camp 1: 0 of 5 beetles home (3 needed), 0 starved (0 at most).
    """
  expect who([Scout("ann", at(1, 2)), Scout("bo", at(60, 20))], colony) == """
    ann is at 1,2, with scent for 30 cells.
    bo is at 60,20, with scent for 30 cells and a party of 4.
    """
}

test "mills gives each mill's own count and times, at the game's pace" {
  var colony = empty_colony()
  expect open_mills(colony, 4) == "No mill is turning."
  stage_ring(edit colony, at(30, 10), 10)
  _ = run(edit colony, 100)
  stage_ring(edit colony, at(30, 10), 5)
  stage_ring(edit colony, at(50, 10), 20)
  _ = run(edit colony, 41)

  // The ants began with 600 ticks to live, so 459 and 559 are left.
  expect open_mills(colony, 10) == """
    Mill 1 at 30,10: 15 caught. The first starves in 45s, the last in 55s.
      So far: none saved or starved.
    Mill 2 at 50,10: 20 caught. The first starves in 55s, the last in 55s.
      So far: none saved or starved.
    """

  _ = run(edit colony, 459)
  expect open_mills(colony, 1).starts_with(
    "Mill 1 at 30,10: 5 caught. The first starves in 100s, the last in 100s.\n  So far: 10 starved."
  )
  expect status(colony, 1).contains("35 have hatched and 10 have starved.")
}

test "a mill that has stopped counts only its own ants that are still astray" {
  var colony = empty_colony()
  stage_ring(edit colony, at(30, 10), 12)
  stage_ring(edit colony, at(50, 10), 20)
  _ = run(edit colony, 40)
  for cell in colony.mills.turning[0].ring.cells() { colony.recruit("ann", cell) }
  _ = run(edit colony, 1)
  expect open_mills(colony, 4).starts_with("Mill 1 has stopped, with 12 yet to reach food or home.")
}

const ended = Record {
  number: 7,
  most_caught: 50,
  starved: 12,
  escaped_alone: 3,
  rescued: Map.of_pairs([("cy", 9), ("bo", 40), ("ann", 9)]),
}

const fates = "bo drew out 40, ann drew out 9, cy drew out 9, 3 got out alone, 12 starved"

test "news of a mill says what happened to it" {
  held = Toll { caught: 11, first_death: 427, last_death: 504 }
  expect announcement(:mill(:declared(7, at(32, 16), held)), 4)
    == "* MILL 7 at 32,16! 11 caught. The first starves in 106s, the last in 126s."
  weak = Toll { caught: 412, first_death: 120, last_death: 383 }
  expect announcement(:mill(:starving(3, at(32, 16), weak)), 4)
    == "* Mill 3 at 32,16 is starving! 412 caught. The first starves in 30s, the last in 95s."
  expect announcement(:mill(:stopped(7)), 4) == "* Mill 7 has stopped turning."
  expect announcement(:mill(:over(ended)), 4) == "* Mill 7 is over: {fates}."
}

test "beetles gives each one's place and time left, at the game's pace" {
  var colony = empty_colony()
  expect open_beetles(colony, 4) == "No beetle is on the map."
  _ = run(edit colony, 300)
  places = colony.beetles.fallen.map(beetle => beetle.cell.label())
  expect open_beetles(colony, 10) == """
    Beetle 2 at {places[1]}: lying. It spoils in 10s.
    Beetle 3 at {places[2]}: lying. It spoils in 22s.
    """
}

fn result_of(carriers: [Name], starved: Int) -> Text {
  announcement(:camp_ended(Tally { camp: 7, carriers, starved, most_starved: 30 }), 4)
}

test "a camp thrives, gets by or fails, and its scouts are listed by beetles and then by name" {
  expect result_of([], 30) == "* Camp 7 got by: 0 of 5 beetles came home, and 30 starved."
  expect result_of([], 31) == "* Camp 7 failed: 0 of 5 beetles came home, and 31 starved."
  expect result_of(["ann", "bo", "bo"], 30)
    == "* Camp 7 thrived: 3 of 5 beetles came home (bo 2, ann 1), and 30 starved."
  expect result_of(["ann", "bo", "bo"], 31)
    == "* Camp 7 got by: 3 of 5 beetles came home (bo 2, ann 1), and 31 starved."
  expect result_of(["bo", "ann"], 0)
    == "* Camp 7 got by: 2 of 5 beetles came home (ann 1, bo 1), and 0 starved."
}

test "a hundredth of the colony's full size may starve, rounded down" {
  (size, most) = each((199, 1), (200, 2), (3_000, 30))
  expect status(Colony(1, size), 4).ends_with("0 starved ({most} at most).")
}
