// Which ants are in a mill: when enough of them make a new one, and when each is caught or let go.
import ./ant { Ant }
import ./area { Area }
import ./mill { Mill, mill_holding }
import ./track { Loop }

const fewest_ants = 10  // Fewer than this that circle together are just lost.
const ring_reach = 2    // A caught ant is out once it's further than this from its mill's ring.

// The oldest mill whose ring touches the loop.
fn mill_touching(found: Loop, mills: [Mill]) -> read Mill? {
  mills.first_where(mill => mill.ring.has_any(found.cells()))
}

// Ants that are circling outside any mill, on loops that touch the first one's.
data Gathering { first_ant: Size, first_loop: Area, ants: Size = 1 }

// Returns a loop for each new mill to begin with.
pub fn find_new_mills(ants: [Ant], mills: [Mill]) -> List<Loop> {
  from ants

  var gatherings = List<Gathering>()
  for index, ant in ants {
    if ant.is_caught() { continue }
    found = ant.current_loop() else continue
    if mill_touching(found, mills) is not none { continue }
    if edit gatherings.first_where(each => each.first_loop.has_any(found.cells())) is some(near) {
      near.ants += 1
    } else {
      gatherings.push(Gathering { first_ant: index, first_loop: Area.of(found.cells()) })
    }
  }

  var loops = List<Loop>()
  for gathering in gatherings {
    if gathering.ants < fewest_ants { continue }
    loops.push(ants[gathering.first_ant].current_loop() else panic("it was just seen circling"))
  }

  loops
}

pub fn catch_circling(edit ants: [Ant], mills: [Mill]) {
  claim every i, ant in ants {
    if ant.is_caught() and not (old ants)[i].is_caught() { ant.track.current_loop() is not none }
  }

  claim every i, was in old ants {
    if was.is_caught() { ants[i].plight == was.plight }
  }

  if mills.is_empty() { return }  // Searching every ant's track is slow.
  for edit ant in ants {
    if ant.is_caught() { continue }
    found = ant.current_loop() else continue
    mill = mill_touching(found, mills) else continue
    lap = found.lap
    ant.get_caught(mill.number, lap)
  }
}

// Notes the loop of each caught ant that's circling, so that a ring can drift with its ants.
pub fn note_loops(edit ants: [Ant]) {
  for edit ant in ants {
    if not ant.is_caught() { continue }
    lap = ant.current_loop()?.lap else continue
    ant.note_loop(lap)
  }
}

pub fn release_clear(edit ants: [Ant], mills: [Mill]) {
  // **An ant is caught until it's more than two cells from the ring.** That's the number in
  // NOTES.md, and not `ring_reach`, so that the two can't change together by accident.
  claim every i, was in old ants {
    if mill_holding(was, mills) is some(mill) {
      ants[i].is_caught() == mill.ring.comes_within(2, was.cell)
        and ants[i].plight?.mill == was.plight?.mill
        and ants[i].plight?.drawn_by == was.plight?.drawn_by
    } else {
      ants[i].plight == was.plight
    }
  }

  for edit ant in ants {
    mill = mill_holding(ant, mills) else continue
    if not mill.ring.is_within(ring_reach, ant.cell) { ant.get_clear() }
  }
}
