import random

const here = Cell { x: 30, y: 10 }
const calm = Mood { follows_trail: true, seeks_home: false, seeks_food: true, is_lost: false }

fn far_from_camp() -> Ground { Ground.bare(Cell { x: 65, y: 20 }) }

fn beside(direction: Direction) -> Cell { here.toward(direction) else panic("it's mid-map") }

test "an ant follows a strong trail ahead, and ignores a stronger one behind" (luck: u64) {
  var ground = far_from_camp()
  ground.strengthen_trail(beside(:ne), 1_000)
  ground.strengthen_trail(beside(:w), 100_000)
  expect next_step(ground, here, :e, calm, luck) == :ne
}

test "the smell of home outweighs a trail, but only for an ant that seeks it" (luck: u64) {
  var ground = Ground.bare(Cell { x: 34, y: 14 })
  ground.strengthen_trail(beside(:ne), 100_000)
  expect next_step(ground, here, :e, calm, luck) == :ne
  expect next_step(ground, here, :e, Mood { ..calm, seeks_home: true }, luck) == :se
}

test "an ant takes any way out, and stays put only if there's none" (
  heading: Direction,
  gap: Direction,
) {
  var ground = far_from_camp()
  for direction in Direction.all {
    if direction != gap { ground.add_rock(beside(direction)) }
  }

  expect next_step(ground, here, heading, calm, 0) == gap
  ground.add_rock(beside(gap))
  expect next_step(ground, here, heading, calm, 0) is none
}

test "on bare soil, an ant mostly goes straight, and a lost one turns right" {
  ground = far_from_camp()
  var rng = random.new(1), straight = 0, right = 0
  for _ in 0..1_000 {
    if next_step(ground, here, :e, calm, rng.next()) == :e { straight += 1 }
    if next_step(ground, here, :e, Mood { ..calm, is_lost: true }, rng.next()) == :se { right += 1 }
  }

  expect straight > 380 and right > 450
}

test "a lure outweighs any trail or aroma, and the fresher of two wins" (luck: u64) {
  var ground = Ground.bare(Cell { x: 33, y: 13 })
  ground.strengthen_trail(beside(:e), 10_000_000)
  ground.lay_lure(beside(:e), "ann")
  ground.fade_scents()
  ground.lay_lure(beside(:ne), "bo")
  expect next_step(ground, here, :e, Mood { ..calm, seeks_home: true }, luck) == :ne
}
