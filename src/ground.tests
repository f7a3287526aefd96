test "the camp and the piles don't overlap, and all that isn't rock can be reached" {
  var rng = random.new(each(0..20))
  ground = Ground.generate(edit rng)
  expect ground.patches.count(patch => patch.terrain is :camp) == 9
  expect ground.patches.count(patch => patch.terrain is :food) == 9 * pile_count

  distances = walking_distances(ground.camp, cell => ground.at(cell).terrain is not :rock)
  for cell in all_cells() {
    expect (distances[cell.index()] is none) == (ground.at(cell).terrain is :rock)
  }
}

test "a trail that nobody walks fades to nothing" {
  cell = Cell { x: 5, y: 5 }
  var ground = Ground.bare(Cell { x: 30, y: 10 })
  ground.strengthen_trail(cell, 1_000)
  ground.fade_scents()
  expect ground.at(cell).trail == 970
  for _ in 0..200 { ground.fade_scents() }
  expect ground.at(cell).trail == 0
}

test "home can be smelled from twelve cells away, and food from five" {
  var ground = Ground.bare(Cell { x: 10, y: 10 })
  ground.add_pile(Pile { center: Cell { x: 40, y: 10 }, crumbs: 1 })
  expect ground.at(Cell { x: 22, y: 10 }).home_aroma > 0
  expect ground.at(Cell { x: 23, y: 10 }).home_aroma == 0
  expect ground.at(Cell { x: 45, y: 10 }).food_aroma > 0
  expect ground.at(Cell { x: 46, y: 10 }).food_aroma == 0
}

test "an eaten pile is replaced somewhere else" {
  center = Cell { x: 25, y: 10 }
  var ground = Ground.bare(Cell { x: 10, y: 10 }), rng = random.new(each(0..5))
  ground.add_pile(Pile { center, crumbs: 2 })
  for _ in 0..2 { ground.take_crumb(Cell { x: 24, y: 9 }, edit rng) }
  expect ground.at(center).terrain is :soil
  expect ground.piles.size == 1 and ground.piles[0].crumbs == crumbs_per_pile
  expect ground.patches.count(patch => patch.terrain is :food) == 9
}

test "a lure lasts for its time" {
  cell = Cell { x: 5, y: 5 }
  var ground = Ground.bare(Cell { x: 30, y: 10 })
  ground.lay_lure(cell, "ann")
  for _ in 1..lure_ticks { ground.fade_scents() }
  expect ground.at(cell).lure == Mark { scout: "ann", strength: 1 }
  ground.fade_scents()
  expect ground.at(cell).lure is none
}

test "where two scouts lay scent on one cell, it's the later one's" {
  cell = Cell { x: 5, y: 5 }
  var ground = Ground.bare(Cell { x: 30, y: 10 })
  ground.lay_lure(cell, "ann")
  for _ in 0..each(0, 50) { ground.fade_scents() }
  ground.lay_lure(cell, "bo")
  expect ground.at(cell).lure == Mark { scout: "bo", strength: 160 }
}

test "a leaf wipes out the fresh scent under it, and no other" {
  var ground = Ground.bare(Cell { x: 30, y: 10 })
  for x in 3..=7 { ground.lay_lure(Cell { x: u8(x), y: 5 }, "ann") }
  ground.add_leaf(Cell { x: 5, y: 5 })
  expect all_cells().filter(cell => ground.at(cell).lure is not none).map(cell => cell.x) == [3, 7]
}

test "a move of the camp leaves no scent or leaf that could earn credit" {
  var ground = Ground.bare(Cell { x: 30, y: 10 }), rng = random.new(1)
  ground.lay_lure(Cell { x: 1, y: 1 }, "ann")  // No leaf lands this near the edge.
  ground.add_leaf(Cell { x: 5, y: 5 })
  ground.move_leaf(0, Leaf { center: Cell { x: 6, y: 5 }, dragged_by: "ann" })
  ground.move_camp(edit rng)
  expect ground.patches.all(patch => patch.lure is none)
  expect ground.leaves[0].dragged_by is none
}

test "a cell stays blocked until the last leaf is off it" {
  cell = Cell { x: 5, y: 5 }
  var ground = Ground.bare(Cell { x: 30, y: 10 })
  ground.strengthen_trail(cell, 1_000)
  ground.add_leaf(Cell { x: 4, y: 5 })
  ground.add_leaf(Cell { x: 5, y: 6 })
  ground.move_leaf(0, Leaf { center: ground.camp })
  expect ground.at(cell).is_blocked() and ground.at(cell).trail == 0
  ground.move_leaf(1, Leaf { center: ground.camp })
  expect ground.patches.all(patch => not patch.is_blocked())
}
