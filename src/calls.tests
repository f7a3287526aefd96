// Scouts who call ants to them. How a call steers an ant is tested in colony.tests.
import random
import ./ant { Ant }
import ./grid { Cell, Direction }
import ./name { Name }
import ./reports
import ./scene { Scene, colony_with_beetle, lift_a_beetle }
import ./staging { at, broken_up, empty_colony, led, lifts, nobody_came }

// Spreads ants all around `center`, from `nearest` to five cells away and facing every way.
fn Scene.scatter_ants(edit self, center: Cell, nearest: Int, count: Int) {
  cells = center.surroundings(5).filter(cell => cell.steps_to(center) >= nearest)
  @edit_colony(colony => {
    for i in 0..count {
      colony.add_ant(Ant(cells[i * cells.size / count], Direction.all[i % 8]))
    }
  })
}

fn Scene.is_any_ant_drawn(self) -> Bool {
  @colony().ants.any(ant => ant.is_answering)
    or @colony().ground.patches.any(patch => patch.call is not none)
}

type Whim = call | lead | step(Direction) | dismiss | stop | reconnect

test "a call gathers 25 ants at a beetle in 6 seconds, for no scent, and they carry it home" {
  var scene = Scene(colony_with_beetle(0))
  site = scene.beetle(1).cell
  _ = scene.play_until("ann", [:go(:beetle(1))], "> You're at")
  scene.scatter_ants(site, 3, 25)
  expect scene.play("ann", [:call, :lift, :go(:home)], 23) == []
  expect scene.play("ann", [], 1) == [led(25)]
  expect reports.who(scene.game.all_scouts(), scene.colony())
    .starts_with("ann is at {site.label()}, with scent for 30 cells and a party of 25.")
  expect reports.status(scene.colony(), 4).contains(" 25 led,")
  expect scene.play_until("ann", [], broken_up).has("* ann's party brought beetle 1 home.")
}

test "a call ends as soon as the party has 40, and the other ants go their own way" {
  var scene = Scene(empty_colony(), ann: at(40, 14))
  scene.scatter_ants(at(40, 14), 3, 60)
  expect scene.play("ann", [:call], 5) == [led(40)]
  _ = scene.play("ann", [], 8)
  expect not scene.is_any_ant_drawn() and scene.colony().party_size("ann") == 40
  expect scene.colony().ants.count(ant => ant.cell.steps_to(at(40, 14)) > 1) == 20

  // With no room in the party, a call draws nobody.
  expect scene.play("ann", [:call], 1) == [led(40)] and not scene.is_any_ant_drawn()
}

test "an ant that's out of reach keeps to its trail, and the call fails after 6 seconds" {
  var scene = Scene(empty_colony(), ann: at(20, 20))
  scene.edit_colony(colony => {
    for x in 28..60 { colony.ground.strengthen_trail(at(x, 20), 5_000) }
    colony.add_ant(Ant(at(28, 20), :e))
  })

  expect scene.play("ann", [:call, :go(:home)], 23) == []
  expect scene.play("ann", [], 1) == ["{nobody_came} Your other orders are dropped."]
  expect scene.colony().ants[0].cell == at(52, 20)
}

test "a call takes nobody from another party, and fills up one that carries a beetle" {
  var scene = Scene(colony_with_beetle(30))
  _ = scene.play("ann", [:go(:beetle(1)), :go(:away(:e, 2))], 0)
  _ = scene.play_until("bo", lift_a_beetle, lifts)
  expect scene.play("ann", [:call], 24).last() == nobody_came
  expect scene.colony().party_size("bo") == 30 and scene.beetle(1).state == :carried("bo")

  scene.add_ants(scene.beetle(1).cell.toward(:e, 4) else panic("that's on the map"), 15)
  expect scene.play("bo", [:call], 24) == [led(40)]
  expect scene.colony().party_size("bo") == 40 and scene.beetle(1).state == :carried("bo")
}

test "a party follows its scout right through another's call" {
  var scene = Scene(empty_colony(), ann: at(30, 20), bo: at(22, 20))
  scene.add_ants(at(22, 20), 40)
  _ = scene.play("bo", [:lead, :go(:away(:e, 16))], 0)
  expect scene.play("ann", [:call], 24) == [nobody_came]
  expect scene.colony().ants.all(ant => ant.leader == "bo" and ant.cell == at(38, 20))
}

test "an ant in reach of two calls joins the nearer scout, even if it's beside both" {
  (near_ann, near_bo, bo) = each((22, 24, 26), (20, 21, 21), (16, 25, 21))
  var scene = Scene(empty_colony(), ann: at(20, 10), bo: at(bo, 10))
  for x in [near_ann, near_bo] { scene.add_ants(at(x, 10), 10) }
  _ = scene.play("bo", [:call], 0)
  expect scene.play("ann", [:call], 24) == [led(10)] and scene.play("bo", [], 0) == [led(10)]
  expect scene.colony().ants[..10].all(ant => ant.leader == "ann")
}

test "two callers in one place both fill their parties at once" {
  var scene = Scene(empty_colony(), ann: at(20, 10), bo: at(20, 10))
  scene.add_ants(at(24, 10), 90)
  _ = scene.play("bo", [:call], 0)
  expect scene.play("ann", [:call], 4) == [led(40)] and scene.play("bo", [], 0) == [led(40)]
}

test "a call draws no more ants once its scout stops or leaves" {
  var scene = Scene(empty_colony(), ann: at(40, 14))
  scene.scatter_ants(at(40, 14), 5, 25)
  expect scene.play("ann", [:call], each(1..=3)) == []
  expect scene.colony().ants.all(ant => ant.is_answering)
  if each(true, false) {
    scene.game.stop_scout("ann")
  } else {
    scene.game.leave("ann")
    if each(true, false) { scene.join("ann") }
  }

  for _ in 0..8 {
    _ = scene.play("bo", [], 1)
    expect not scene.is_any_ant_drawn() and scene.colony().party_size("ann") == 0
  }
}

test "a call wakes only the resting ants that are beside the scout" {
  x = each(11, 12)
  var scene = Scene(empty_colony(), ann: at(x, 10)), rng = random.new(1)
  scene.edit_colony(colony => {
    for _ in 0..30 { colony.add_ant(Ant.hatch(at(10, 10), edit rng)) }
  })

  var quiet = copy scene.colony(), never_woke = List.filled(30, true)
  for _ in 0..24 {
    _ = quiet.tick()
    for index, ant in quiet.ants {
      if not ant.is_resting() { never_woke[index] = false }
    }
  }

  expect never_woke.has(true)
  _ = scene.play("ann", [:call], 24)
  for index, ant in scene.colony().ants {
    expect ant.is_resting() == (x == 12 and never_woke[index])
    if never_woke[index] { expect (ant.leader == "ann") == (x == 11) }
  }
}

// It ends before any ant can starve or get to the camp, so only `dismiss` or leaving loses one.
test "whatever three scouts do in reach of each other, no party is robbed or overfilled" (
  plans: [[Whim; 6]; 3],
) {
  names: List<Name> = ["ann", "bo", "cy"]
  var scene = Scene(empty_colony(), ann: at(50, 14), bo: at(51, 14))
  scene.join("cy", at(54, 16))
  scene.scatter_ants(at(51, 14), 0, 100)
  for tick in 0..18 {
    for index, name in names {
      if tick % 3 != 0 { continue }
      whim = plans[index][tick / 3]
      scene.game.stop_scout(name)
      match whim {
        :call => expect scene.game.give_order(name, :call)
        :lead => expect scene.game.give_order(name, :lead)
        :step(direction) => expect scene.game.give_order(name, :go(:away(direction, 1)))
        :dismiss => scene.edit_colony(colony => colony.dismiss(name))
        :stop => {}
        :reconnect => {
          scene.game.leave(name)
          scene.join(name)
        }
      }
    }

    leaders = scene.colony().ants.map(ant => ant.leader)
    _ = scene.play("ann", [], 1)
    for index, leader in leaders {
      // A scout who has reconnected is back near the camp, without its party.
      if leader is some(name) and scene.scout(name).cell.x > 30 {
        expect scene.colony().ants[index].leader == name
      }
    }

    expect names.all(name => scene.colony().party_size(name) <= 40)
    if plans.all(plan => plan[tick / 3] is not :call) { expect not scene.is_any_ant_drawn() }
  }
}
