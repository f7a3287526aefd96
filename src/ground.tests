test "the camp and the piles don't overlap, and all that isn't rock can be reached" {
  var rng = random.new(each(0..20))
  ground = Ground.generate(edit rng)
  expect ground.patches.count(patch => patch.terrain is :camp) == 9
  expect ground.patches.count(patch => patch.terrain is :food) == 9 * pile_count

  distances = walking_distances(ground.camp, cell => ground.at(cell).terrain is not :rock)
  for cell in all_cells() {
    expect (distances[cell.index()] is none) == (ground.at(cell).terrain is :rock)
  }
}
