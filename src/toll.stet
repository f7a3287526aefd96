// What a mill is costing the colony.
import ./ant { Ant }

// How many ants a mill holds, and the ticks until the first and the last of them starve in it.
pub data Toll { caught: Size, first_death: Int, last_death: Int }

// Returns none if the mill holds no ants.
pub fn toll(ants: [Ant], mill: Int) -> Toll? {
  // **The report is exact.**
  claim (result is none) == (ants.count(ant => ant.is_caught_in(mill)) == 0)
  claim if result is some(toll) {
    toll.caught == ants.count(ant => ant.is_caught_in(mill))
      and ants.any(ant => ant.is_caught_in(mill) and ant.stamina == toll.first_death)
      and ants.any(ant => ant.is_caught_in(mill) and ant.stamina == toll.last_death)
      and every ant in ants {
        if ant.is_caught_in(mill) { toll.first_death <= ant.stamina <= toll.last_death }
      }
  }

  var caught: Size = 0, first_death = 0, last_death = 0
  for ant in ants {
    if not ant.is_caught_in(mill) { continue }
    if caught == 0 or ant.stamina < first_death { first_death = ant.stamina }
    if caught == 0 or ant.stamina > last_death { last_death = ant.stamina }
    caught += 1
  }

  if caught == 0 { none } else { Toll { caught, first_death, last_death } }
}
