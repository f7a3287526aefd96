// Counts the ants, by what they're doing and by where they are.
import ./ant { Ant }
import ./grid { cell_count }
import ./name { Name }

pub data Census {
  resting: Size = 0,
  searching: Size = 0,
  carrying: Size = 0,
  led: Size = 0,
  caught: Size = 0,
}

pub fn Census.of_ants(ants: [Ant]) -> Census {
  // **Every ant is counted once.**
  claim result.resting + result.searching + result.carrying + result.led + result.caught
    == ants.size

  claim result.caught == ants.count(ant => ant.is_caught())

  var census = Census {}
  for ant in ants {
    if ant.is_caught() {
      census.caught += 1
    } else if ant.leader is not none {
      census.led += 1
    } else if ant.is_resting() {
      census.resting += 1
    } else if ant.is_laden {
      census.carrying += 1
    } else {
      census.searching += 1
    }
  }

  census
}

// The number of ants in each cell, by the cell's index.
pub fn crowds(ants: [Ant]) -> List<Int> {
  // **However crowded the trail,** each cell's count is exact, and no ant is left out.
  claim result.size == cell_count and result.sum() == ants.size
  claim every index, crowd in result { crowd == ants.count(ant => ant.cell.index() == index) }

  var counts = List.filled(cell_count, 0)
  for ant in ants { counts[ant.cell.index()] += 1 }

  counts
}

// The size of each party, by its leader.
pub fn parties(ants: [Ant]) -> Map<Name, Int> {
  var sizes = Map<Name, Int>()
  for ant in ants {
    if ant.leader is some(leader) { sizes.increment(leader) }
  }

  sizes
}
