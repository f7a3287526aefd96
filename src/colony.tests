test "left alone, a colony finds food and brings it home" {
  var colony = Colony(each(1..=3), 300)
  for _ in 0..300 { _ = colony.tick() }
  expect colony.larder > 100 and colony.ants.size == 300
}

test "a colony with no ants left recovers" {
  var colony = Colony { ..Colony(1, 0), full_size: 10 }
  for _ in 0..100 { _ = colony.tick() }
  expect colony.ants.size == 10
}

test "the camp moves on time, after a warning, and the ants find it again" {
  var colony = Colony(1, 200), told = List<(Int, News)>()
  first_camp = colony.ground.camp
  for _ in 0..1_000 {
    for news in colony.tick() {
      if news is not :mill(_) { told.push((colony.age, news)) }
    }
  }

  expect told == [(660, :rain_is_near(60)), (720, :camp_moved(colony.ground.camp))]
  expect colony.ground.camp.steps_to(first_camp) >= 16
  expect colony.ground.at(first_camp).terrain is not :camp
  expect colony.larder > 0
}
