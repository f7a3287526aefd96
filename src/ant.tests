import random
import ./ground { Pile }

// A walled passage from the camp at 10,10 to a pile of food at 30,10.
fn corridor() -> Ground {
  var ground = Ground.bare(Cell { x: 10, y: 10 })
  ground.add_pile(Pile { center: Cell { x: 30, y: 10 }, crumbs: 5 })
  for x in 12..=28 {
    for y in [9, 11] { ground.add_rock(Cell { x: u8(x), y: u8(y) }) }
  }

  ground
}

test "an ant fetches a crumb, strengthens the trail both ways, and rests at home" {
  var ground = corridor(), rng = random.new(each(0..5)), ant = Ant(Cell { x: 12, y: 10 }, :e)
  for _ in 0..17 { expect not ant.live(edit ground, edit rng) }
  expect ant.is_laden and ground.piles[0].crumbs == 4
  outward_scent = ground.at(Cell { x: 20, y: 10 }).trail
  expect outward_scent > 0

  var crumbs = 0
  for _ in 0..18 {
    if ant.live(edit ground, edit rng) { crumbs += 1 }
  }

  expect crumbs == 1 and ant.is_resting() and not ant.is_laden
  expect ground.at(Cell { x: 20, y: 10 }).trail > outward_scent
}

test "an ant that's boxed in lasts as long as its stamina" {
  cell = Cell { x: 40, y: 20 }
  var ground = corridor(), rng = random.new(1), ant = Ant(cell, :e)
  for wall in cell.surroundings(1) {
    if wall != cell { ground.add_rock(wall) }
  }

  for _ in 0..600 { _ = ant.live(edit ground, edit rng) }
  expect ant.stamina == 0 and ant.cell == cell
}

test "a round trip to food isn't a loop, however often it's repeated" {
  var ground = corridor(), rng = random.new(1), ant = Ant(Cell { x: 12, y: 10 }, :e)
  var crumbs = 0
  for _ in 0..150 {
    _ = ant.live(edit ground, edit rng)
    expect ant.track.current_loop() is none
    if ant.is_resting() {
      crumbs += 1
      ant = Ant { ..ant, heading: :e, rest_left: 0, is_explorer: false }
    }
  }

  expect crumbs >= 4
}
