import ./colony { Colony }
import ./ground { Pile }
import ./staging { at }

test "in each camp, five beetles fall and spoil on time" {
  var colony = Colony(1, 0), falls = List<(Int, Int, Int)>(), spoils = List<(Int, Int)>()
  for _ in 0..each(0, 720) { _ = colony.tick() }
  for tick in 1..=720 {
    for news in colony.tick() {
      if news is :beetle(:fell(number, _, ticks_left)) { falls.push((number, tick, ticks_left)) }
      if news is :beetle(:spoiled(number)) { spoils.push((number, tick)) }
    }
  }

  expect falls == [(1, 40, 240), (2, 160, 240), (3, 280, 240), (4, 400, 240), (5, 520, 200)]
  expect spoils == [(1, 280), (2, 400), (3, 520), (4, 640), (5, 720)]
}

test "a beetle lands 15 to 25 cells from the camp, on open soil that a party can reach" {
  var rng = random.new(each(0..10)), ground = Ground.generate(edit rng)
  for _ in 0..20 {
    cell = pick_landing(ground, edit rng)
    expect 15 <= cell.steps_to(ground.camp) <= 25
    expect ground.at(cell).terrain is :soil and ground.at(cell).leaves == 0
    for step in ground.way_for_party(ground.camp, cell) {
      expect not ground.at(step).is_blocked() and ground.at(step).terrain is not :food
    }

    ground.move_camp(edit rng)
  }
}

test "no beetle lands behind leaves, or where the only way is through food" {
  var ground = Ground.bare(at(36, 14)), rng = random.new(1)
  for y in 0..28 {
    ground.add_leaf(at(18, y))
    ground.add_rock(at(45, y))
  }

  ground.add_pile(Pile { center: at(45, 14), crumbs: 9 })
  for _ in 0..50 { expect pick_landing(ground, edit rng).x is 20..=21 }
}

test "a beetle still falls if the camp is walled in" {
  var ground = Ground.bare(at(36, 14)), rng = random.new(1)
  for cell in ground.camp.surroundings(2) { ground.add_leaf(cell) }
  expect 15 <= pick_landing(ground, edit rng).steps_to(ground.camp) <= 25
}
