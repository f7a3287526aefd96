// One turning mill, and the ring that its ants walk.
import ./ant { Ant, hunger_warning_ticks }
import ./area { Area }
import ./grid { Cell }
import ./toll { Toll }
import ./track { Loop }

pub type Mill {
  pub readonly number: Int,
  pub readonly ring: Area,  // the loop that each of its caught ants last repeated
  has_warned: Bool = false,
}

// It takes a Loop, so there's no mill without an ant that has repeated a closed path.
pub fn Mill.new(number: Int, evidence: Loop) -> Mill {
  claim every cell: Cell {
    result.ring.has(cell) == evidence.walk.last_items(evidence.lap).has(cell)
  }

  Mill { number, ring: Area.of(evidence.cells()) }
}

// A cell on the ring, to tell players where it is.
pub fn Mill.place(self) -> Cell { @ring.cells().first() else panic("a ring has cells") }

pub fn mill_holding(ant: Ant, mills: [Mill]) -> read Mill? {
  mills.first_where(mill => ant.is_caught_in(mill.number))
}

// Returns true just once, when the mill has begun to starve.
pub fn Mill.warn_if_due(edit self, held: Toll) -> Bool {
  if @has_warned or held.first_death > hunger_warning_ticks { return false }
  @has_warned = true
  true
}

pub fn Mill.draw_ring(edit self, ants: [Ant]) { @ring = loops_in(ants, @number) }

// An ant that has wavered isn't circling again for two laps, so its last loop stands until then.
fn loops_in(ants: [Ant], mill: Int) -> Area {
  // **A ring is the loops of all its caught ants,** and nothing else.
  claim every cell: Cell {
    result.has(cell)
      == any ant in ants { ant.is_caught_in(mill) and ant.track.last_loop().has(cell) }
  }

  var loops = Area.of([])
  for ant in ants {
    if ant.is_caught_in(mill) { loops.add_all(ant.track.last_loop()) }
  }

  loops
}
