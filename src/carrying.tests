// Parties that lift beetles, carry them and drop them.
import ./colony { Colony }
import ./ground { Pile }
import ./orders { Order }
import ./reports
import ./scene { Scene, colony_with_beetle, lift_a_beetle }
import ./staging { at, broken_up, empty_colony, led, lifts }

test "a party carries a beetle home at half speed, around the food that's in its way" {
  var scene = Scene(colony_with_beetle(40))
  site = scene.beetle(1).cell
  center = scene.colony().ground.way(at(10, 10), site)[8]
  scene.edit_colony(colony => colony.ground.add_pile(Pile { center, crumbs: 999 }))
  expect scene.play_until("ann", lift_a_beetle + [:go(:home)], lifts)
    == [led(40), "> You're at {site.label()}.", "> Your party lifts beetle 1. Take it home."]

  way = scene.colony().ground.way_for_party(site, at(10, 10))
  for cell in way[..way.size - 2] {
    expect scene.play("ann", [], 2) == [] and scene.ann() == cell
    expect reports.status(scene.colony(), 4).contains(" 0 carrying, 40 led,")
    expect reports.open_beetles(scene.colony(), 4)
      .starts_with("Beetle 1 at {cell.label()}: carried by ann's party.")
  }

  home = "* ann's party brought beetle 1 home."
  expect scene.play("ann", [], 2) == [home, broken_up, "> You're at 10,10."]
  expect scene.play("bo", [], 0) == [home] and scene.colony().larder == 0
  expect not scene.play("bo", [], 200).has("* Beetle 1 has spoiled.")
}

test "lift waits 6 seconds for a twentieth ant, and then fails" {
  var scene = Scene(colony_with_beetle(19))
  scene.edit_colony(colony => colony.recruit("ann", at(10, 10)))
  _ = scene.play_until("ann", lift_a_beetle + [:go(:home)], "> You're at")
  scene.add_ants(scene.beetle(1).cell, 5)  // These aren't in the party.
  expect scene.play("ann", [], 23) == []
  expect scene.play("ann", [], 1) == [
    "> It takes 20 of your party, within one cell of the beetle, to lift it. Your other orders are dropped.",
  ]
}

test "lift needs a beetle within one cell, and a party that has none" {
  nothing = "> No beetle is lying within one cell of you."
  var scene = Scene(empty_colony())
  expect scene.play("ann", [:lift], 1) == [nothing]

  scene = Scene(colony_with_beetle(40))
  _ = scene.play_until("ann", [:lead, :go(:beetle(1)), :go(:away(:e, 2)), :lift], nothing)
  _ = scene.play_until("ann", [:go(:away(:w, 1)), :lift], lifts)
  expect scene.play("ann", [:lift], 1) == ["> Your party is already carrying a beetle."]
}

test "twenty can lift a beetle, and it drops when one of them starves" {
  var scene = Scene(colony_with_beetle(1))
  _ = scene.play("ann", [:lead, :go(:away(:e, 5))], 460)
  scene.add_ants(at(15, 10), 19)
  _ = scene.play_until("ann", [:lead, :go(:beetle(5)), :lift], lifts)
  site = scene.beetle(5).cell
  while scene.colony().starved == 0 {
    expect scene.beetle(5).state == :carried("ann")
    told = scene.play("ann", [], 1)
    expect told.has("> Your party has dropped beetle 5 at {site.label()}.")
      == (scene.colony().starved == 1)
  }

  expect scene.beetle(5).state == :lying and scene.colony().party_size("ann") == 19
  expect scene.colony().tally().starved == 1
  expect not scene.play("bo", [], 0).any(line => line.contains("dropped"))
}

test "a beetle that one scout lets go stays there, and counts for the one who brings it home" {
  var scene = Scene(colony_with_beetle(80))
  _ = scene.play("ann", lift_a_beetle, 0)
  _ = scene.play_until("bo", lift_a_beetle, "> No beetle is lying within one cell")
  expect scene.play("bo", [:go(:beetle(none))], 1) == ["> No beetle is lying anywhere."]
  site = scene.beetle(1).cell
  if each(true, false) {
    expect scene.play("ann", [:dismiss], 1).last()
      == "> Your party has dropped beetle 1 at {site.label()}."
  } else {
    scene.game.leave("ann")
    if each(true, false) { scene.join("ann") }
    _ = scene.play("bo", [], 1)
  }

  expect scene.beetle(1).state == :lying and scene.beetle(1).cell == site
  _ = scene.play_until("bo", [:lift, :go(:home)], "* bo's party brought beetle 1 home.")
  expect scene.colony().tally().carriers == ["bo"]
  expect reports.status(scene.colony(), 4).contains("Camp 1: 1 of 5 beetles home (3 needed),")
  expect scene.play_until("bo", [], "* Camp 1").any(line => line.contains("came home (bo 1),"))
  expect scene.colony().tally().carriers == []
}

test "when a carried beetle spoils, its scout keeps its party and its orders, at full speed" {
  var scene = Scene(colony_with_beetle(40))
  _ = scene.play("ann", lift_a_beetle, 235)
  expect scene.play("ann", [:go(:home)], 5).has("* Beetle 1 has spoiled.")
  steps = scene.ann().steps_to(at(10, 10))
  expect scene.play("ann", [], steps - 2) == [] and scene.colony().party_size("ann") == 40
  expect scene.play("ann", [], 2) == [broken_up, "> You're at 10,10."]
  expect scene.beetle(1).state == :spoiled and scene.colony().tally().carriers == []
}

test "a beetle doesn't come home with a scout who climbs in without its party" {
  var scene = Scene(colony_with_beetle(40))
  _ = scene.play_until("ann", lift_a_beetle, lifts)
  scene.edit_colony(colony => {
    for cell in at(10, 10).surroundings(2) { colony.ground.add_leaf(cell) }
  })

  scene.add_ants(at(10, 10), 40)
  _ = scene.play_until("ann", [:go(:home), :lead], "> Your party has dropped beetle 1")
  expect scene.beetle(1).state == :lying and scene.beetle(1).cell.steps_to(at(10, 10)) > 2
}

test "a party that's led to food drops its beetle outside, and scent laid on the way costs no more" {
  var scene = Scene(colony_with_beetle(40))
  _ = scene.play_until("ann", lift_a_beetle, lifts)
  center = scene.beetle(1).cell.toward(:e, 6) else panic("that's on the map")
  scene.edit_colony(colony => colony.ground.add_pile(Pile { center, crumbs: 999 }))
  expect scene.play_until("ann", [:lay(:food)], "> Your party has dropped").last() == broken_up
  expect scene.beetle(1).cell.steps_to(center) == 2 and scene.scout("ann").scent == 25
}

test "of two beetles beside it, a party lifts the lower-numbered" {
  var scene = Scene(colony_with_beetle(40))
  _ = scene.play("ann", [:lead], 120)
  plan: List<Order> = [:go(:beetle(2)), :lift, :go(:beetle(1)), :dismiss, :lead, :lift]
  lifted = scene.play("ann", plan, 119).filter(line => line.starts_with(lifts))
  expect lifted == [2, 1].map(number => "{lifts} beetle {number}. Take it home.")
}

test "in a living colony, no round trip for a beetle loses its party" {
  var scene = Scene(Colony(each(1..=12), 300))
  for number in 1..=4 {
    _ = scene.play_until("ann", [:lead], "* Beetle {number} has fallen")
    told = scene.play_until("ann", [:lead, :go(:beetle(number)), :lift, :go(:home)], broken_up)
    expect told.has("* ann's party brought beetle {number} home.")
  }
}
