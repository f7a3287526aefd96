// What a scout is told of its party.
import random
import ./ant { Ant }
import ./ground { Ground, Pile }
import ./pace { Pace }
import ./scene { Scene, reports_in, usual_colony }
import ./staging { at, broken_up, empty_colony, led, nobody_came, starved, starving }

// An ant that has gone without food until it has only that many ticks left.
fn hungry_ant(cell: Cell, stamina: Int) -> Ant {
  var ground = Ground.bare(at(10, 10)), rng = random.new(1), ant = Ant(cell, :n)
  for rock in cell.surroundings(1) { ground.add_rock(rock) }
  while ant.stamina > stamina { _ = ant.live(edit ground, edit rng) }

  ant
}

fn Scene.party_of_ann(self) -> List<Ant> { @colony().ants.filter(ant => ant.leader == "ann") }

type Hunger = Int where 2 <= it <= 150  // the ticks that an ant has left
type Deed = lead(Hunger) | call(Hunger) | fill_up(Hunger) | cut_short(Hunger) | dismiss | go_home

// Ants arrive for most deeds: one with that much time left, and others with a little more.
fn Scene.begin_deed(edit self, deed: Deed) {
  if deed is :lead(hunger) | :call(hunger) | :fill_up(hunger) | :cut_short(hunger) {
    (weakest, other) = (hungry_ant(@ann(), hunger), hungry_ant(@ann(), hunger + 9))
    @edit_colony(colony => {
      colony.add_ant(weakest)
      for _ in 0..if deed is :fill_up(_) { 39 } else { 2 } { colony.add_ant(other) }
    })
  }

  plan: List<Order> = match deed {
    :lead(_) | :fill_up(_) | :cut_short(_) => [:lead]
    :call(_) => [:call]
    :dismiss => [:dismiss]
    :go_home => [:go(:home), :go(:spot(at(15, 10)))]
  }

  for order in plan { expect @game.give_order("ann", order) }
}

test "a scout is told once when its party feeds, starves or loses its scent" {
  var colony = empty_colony()
  colony.ground.add_pile(Pile { center: at(10, 20), crumbs: 999 })
  for y in 0..28 { colony.ground.add_leaf(at(20, y)) }
  var scene = Scene(colony)
  scene.add_ants(at(10, 10), 40)
  (goal, ending) = each((at(10, 20), broken_up), (at(15, 10), starved), (at(30, 10), broken_up))
  told = scene.play("ann", [:lead, :go(:spot(goal))], 610)
  expect told.filter(line => line.starts_with("> Your party has")) == [ending]
  expect not scene.play("bo", [], 0).has(ending)
}

test "a scout who dismisses its party is told only that" {
  var scene = Scene(empty_colony())
  scene.add_ants(at(10, 10), 40)
  expect scene.play("ann", [:lead, :dismiss], 10) == [led(40), "> Your party goes its own way."]
}

test "a party's scout alone is warned 30 seconds before it starves, and is told when it has" {
  var scene = Scene(usual_colony(9))
  expect reports_in(scene.play_until("ann", [:lead, :go(:away(:n, 5))], starving))
    == [led(40), "> You're at 36,9.", "{starving} The first starves in 30s."]
  expect scene.colony().age == 383  // That's 95.75 seconds.

  expect reports_in(scene.play("ann", [], 119)) == [] and scene.colony().party_size("ann") == 40
  expect reports_in(scene.play("ann", [], 1)) == [] and scene.colony().party_size("ann") < 40
  expect reports_in(scene.play_until("ann", [], ">")) == [starved] and scene.colony().age == 601
  expect reports_in(scene.play("ann", [], 20) + scene.play("bo", [], 0)) == []
}

test "a party that's taken home when the warning comes loses no ant" {
  var scene = Scene(usual_colony(9))
  _ = scene.play_until("ann", [:lead, :go(:away(:n, 5))], starving)
  expect reports_in(scene.play_until("ann", [:go(:home)], ">")) == [broken_up]
  expect scene.colony().ground.at(scene.ann()).terrain is :camp
  _ = scene.play("ann", [], 220)
  expect scene.colony().starved == 0
}

// A scout is warned once for each party, at the first tick when an ant has 30 seconds or less left
// and the party isn't still being gathered. It's told once when the party is gone, and whether it
// starved. A deed takes 30 ticks, and after the last, ann waits.
test "whatever a scout does with hungry ants, what it's told of its party is true and in time" (
  deeds: [Deed; 4],
) {
  pace: Pace = each(4, 1)
  var scene = Scene(empty_colony(), ann: at(15, 10), bo: at(15, 10), pace: pace)
  var is_gathering = false, knows_of_party = false, was_warned = false
  for tick in 0..280 {
    deed = deeds.get(tick / 30)
    had = scene.party_of_ann()
    if tick % 30 == 0 and deed is some(next) {
      scene.begin_deed(next)
      is_gathering = next is not :dismiss | :go_home
    }

    if tick % 30 == 3 and deed is some(:cut_short(_)) {
      scene.game.stop_scout("ann")
      is_gathering = false
    }

    told = scene.play("ann", [], 1)
    report = told.find_where(line => line.starts_with("> You lead") or line == nobody_came)
    if report is not none { is_gathering = false }
    if not is_gathering { knows_of_party = true }

    least = scene.party_of_ann().map(ant => ant.stamina).min()
    if least is some(ticks) and ticks <= 120 and knows_of_party and not was_warned {
      was_warned = true
      warning = "{starving} The first starves in {ticks / pace}s."
      expect told.count(line => line == warning) == 1
      if report is some(index) { expect told[index + 1] == warning }
    } else {
      expect not told.any(line => line.starts_with(starving))
    }

    is_gone = not had.is_empty() and least is none and deed != :dismiss
    has_starved = had.all(ant => ant.stamina == 1) and scene.ann().steps_to(at(10, 10)) > 1
    ending: List<Text> = if not is_gone {
      []
    } else if has_starved {
      [starved]
    } else {
      [broken_up]
    }

    expect told.filter(line => line.starts_with("> Your party has")) == ending
    expect reports_in(scene.play("bo", [], 0)) == []
    if least is none {
      was_warned = false
      knows_of_party = false
    }
  }
}
