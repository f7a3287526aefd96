// Counts the ants, by what they're doing and by where they are.
import ./ant { Ant }
import ./grid { cell_count }
import ./name { Name }

pub data Census {
  resting: Size = 0,
  searching: Size = 0,
  carrying: Size = 0,
  led: Size = 0,
  caught: Size = 0,
}

spec fn is_free(ant: Ant) -> Bool { not ant.is_caught() and ant.leader is none }

pub fn Census.of_ants(ants: [Ant]) -> Census {
  // **Every ant is counted once.**
  claim result.resting + result.searching + result.carrying + result.led + result.caught
    == ants.size

  // **And in the right group.**
  claim result.caught == ants.count(ant => ant.is_caught())
  claim result.led == ants.count(ant => ant.leader is not none)
  claim result.resting == ants.count(ant => is_free(ant) and ant.is_resting())
  claim result.carrying == ants.count(ant => is_free(ant) and not ant.is_resting() and ant.is_laden)

  var census = Census {}
  for ant in ants {
    if ant.is_caught() {
      census.caught += 1
    } else if ant.leader is not none {
      census.led += 1
    } else if ant.is_resting() {
      census.resting += 1
    } else if ant.is_laden {
      census.carrying += 1
    } else {
      census.searching += 1
    }
  }

  census
}

// The number of ants in each cell, by the cell's index.
pub fn crowds(ants: [Ant]) -> List<Int> {
  // **However crowded the trail,** each cell's count is exact, and no ant is left out.
  claim result.size == cell_count and result.sum() == ants.size
  claim every index, crowd in result { crowd == ants.count(ant => ant.cell.index() == index) }

  var counts = List.filled(cell_count, 0)
  for ant in ants { counts[ant.cell.index()] += 1 }

  counts
}

// The size of each party, by its leader.
pub fn party_sizes(ants: [Ant]) -> Map<Name, Int> {
  claim every leader: Name {
    (result.get(leader) else 0) == ants.count(ant => ant.leader == leader)
  }

  var sizes = Map<Name, Int>()
  for ant in ants {
    if ant.leader is some(leader) { sizes.increment(leader) }
  }

  sizes
}

// The ticks until the first ant of each party starves, by its leader.
pub fn first_deaths(ants: [Ant]) -> Map<Name, Int> {
  claim every leader: Name {
    if result.get(leader) is some(ticks) {
      ants.any(ant => ant.leader == leader and ant.stamina == ticks) and every ant in ants {
        if ant.leader == leader { ticks <= ant.stamina }
      }
    } else {
      every ant in ants { ant.leader != leader }
    }
  }

  var least = Map<Name, Int>()
  for ant in ants {
    leader = ant.leader else continue
    least[leader] = min(ant.stamina, least.get(leader) else ant.stamina)
  }

  least
}
