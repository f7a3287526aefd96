import random
import ./staging { at, colony_with_mill }

fn Record.total(self) -> Int { @starved + @escaped_alone + @rescued.values().sum() }

// Rescued ants can follow their own trail back into the mill, which is then a second catch.
test "each catch ends in exactly one fate" {
  colony = colony_with_mill()
  var ants = copy colony.ants, ground = copy colony.ground, mills = copy colony.mills
  var rng = random.new(each(1..=3)), catches = 100, fates = 0
  for x in 10..=28 { ground.lay_lure(at(x, 11), "ann") }
  for _ in 0..2_000 {
    // The starved aren't buried here, so each ant keeps its position in the list.
    had_plight = ants.map(ant => ant.plight is not none)
    ground.fade_scents()
    for edit ant in ants {
      if ant.stamina > 0 { _ = ant.live(edit ground, edit rng) }
    }

    for news in mills.review(edit ants, ground) {
      if news is :over(record) { fates += record.total() }
    }

    for index, ant in ants {
      if ant.plight is not none and not had_plight[index] { catches += 1 }
    }

    unsettled = ants.count(ant => ant.plight is not none)
    expect catches == fates + mills.ledger.open_records.sum(record => record.total()) + unsettled
  }

  expect catches > 100 and fates >= 100
}
