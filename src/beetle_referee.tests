// A plain judge of what happens to each beetle, tick by tick, in games that two scouts play. It
// mustn't call the code that it checks, in beetles.
import ./beetles { Beetle }
import ./colony { Colony }
import ./grid { Direction }
import ./name { Name }
import ./orders { Order }
import ./scene { Scene, lift_a_beetle }

// Generated orders seldom lift a beetle, so most of these begin by trying to.
type Errand = home | food | drag(Direction) | lay(Direction) | hand_over | reconnect
type Errands = [Errand; 6]

fn Scene.begin_errand(edit self, name: Name, errand: Errand) {
  rest: List<Order> = match errand {
    :home => [:go(:home)]
    :food => [:go(:food), :go(:home)]
    :drag(direction) => [:drag(:away(direction, 2)), :go(:home)]
    :lay(direction) => [:lay(:away(direction, 2)), :lead, :go(:home)]
    :hand_over => [:dismiss]
    :reconnect => {
      @game.leave(name)
      @join(name)
      return
    }
  }

  for order in lift_a_beetle + rest { _ = @game.give_order(name, order) }
}

// Judges one beetle's tick by the rules in README.md and NOTES.md. No ant starves, so they keep
// their positions.
fn judge_beetle(was: Beetle, now: Beetle, before: Colony, after: Colony, left: Set<Name>) {
  if was.state is :home(_) | :spoiled {
    expect now == was
    return
  }

  expect now.cell.steps_to(was.cell) <= 1
  expect (now.state is :spoiled) == (after.age == 160 + 120 * now.number)
  match now.state {
    :spoiled => {}
    :lying => {
      expect now.cell == was.cell
      if was.state is :carried(scout) { expect after.party_size(scout) < 20 or left.has(scout) }
    }
    :carried(scout) => {
      expect after.ants.count(ant => ant.leader == scout and ant.cell.steps_to(now.cell) <= 1) >= 20
      expect not left.has(scout) and now.cell.steps_to(after.ground.camp) > 1
    }
    :home(scout) => {
      var bearers = 0
      for index, ant in before.ants {
        if ant.leader == scout and after.ants[index].cell.steps_to(now.cell) <= 1 { bearers += 1 }
      }

      expect bearers >= 20 and now.cell.steps_to(after.ground.camp) <= 1
    }
  }
}

// Returns how many beetles came home.
fn judge_game(seed: Int, plans: [Errands; 2]) -> Int {
  names: List<Name> = ["ann", "bo"]
  var scene = Scene(Colony(seed, 200)), credited = List<Name>()
  for name in names { expect scene.game.give_order(name, :lead) }
  for tick in 0..400 {
    var left = Set<Name>()
    if tick % 60 == 40 {
      for index, name in names {
        errand = plans[index][tick / 60]
        scene.begin_errand(name, errand)
        if errand is :reconnect { left.add(name) }
      }
    }

    before = copy scene.colony()
    _ = scene.play("ann", [], 1)
    for was in before.beetles.fallen {
      now = scene.beetle(was.number)
      judge_beetle(was, now, before, scene.colony(), left)
      if now.state is :home(scout) and now != was { credited.push(scout) }
    }

    expect scene.deliveries_to_save().map(delivery => delivery.scout) == credited
    expect scene.colony().tally().carriers.sorted() == credited.sorted()
  }

  credited.size
}

test "whatever two scouts do, a beetle ends once, and counts for the party that bore it" (
  seed: u8,
  plans: [Errands; 2],
) {
  set_time_limit(120s)
  _ = judge_game(seed, plans)
}

test "two scouts who race for every beetle bring some home" {
  expect judge_game(each(1..=3), [[:home; 6]; 2]) > 0
}
