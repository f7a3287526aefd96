// Watches the ants for mills, and follows each one until its ants are out or dead.
import ./ant { Ant }
import ./area { Area }
import ./grid { Cell }
import ./track { Ring }

const fewest_ants = 10  // Fewer than this on a ring are just lost.
const ring_reach = 2    // A caught ant is out once it's further than this from its mill's ring.

pub type Mill {
  pub readonly number: Int,
  pub readonly ring: Area,  // the cells that its ants were last seen to repeat
}

// It takes a Ring, so there's no mill without an ant that has repeated a closed path.
fn Mill.new(number: Int, evidence: Ring) -> Mill {
  Mill { number, ring: Area.of(evidence.cells()) }
}

// A cell on the ring, to tell players where it is.
pub fn Mill.place(self) -> Cell { @ring.cells().first() else panic("a ring has cells") }

// How many ants a mill holds, and the ticks until the first and the last of them starve in it.
pub data Toll { caught: Size, first_death: Int, last_death: Int }

// Returns none if the mill holds no ants.
pub fn toll(ants: [Ant], mill: Int) -> Toll? {
  // **The report is exact.**
  claim (result is none) == (ants.count(ant => ant.is_caught_in(mill)) == 0)
  claim if result is some(toll) {
    toll.caught == ants.count(ant => ant.is_caught_in(mill))
      and ants.any(ant => ant.is_caught_in(mill) and ant.stamina == toll.first_death)
      and ants.any(ant => ant.is_caught_in(mill) and ant.stamina == toll.last_death)
      and every ant in ants {
        if ant.is_caught_in(mill) { toll.first_death <= ant.stamina <= toll.last_death }
      }
  }

  var caught: Size = 0, first_death = 0, last_death = 0
  for ant in ants {
    if not ant.is_caught_in(mill) { continue }
    if caught == 0 or ant.stamina < first_death { first_death = ant.stamina }
    if caught == 0 or ant.stamina > last_death { last_death = ant.stamina }
    caught += 1
  }

  if caught == 0 { none } else { Toll { caught, first_death, last_death } }
}

pub type News = declared(number: Int, place: Cell, toll: Toll) | stopped(number: Int)

pub type Mills { pub readonly turning: List<Mill> = [], last_number: Int = 0 }

pub fn Mills.new() -> Mills { Mills {} }

pub fn Mills.get(self, number: Int) -> read Mill? {
  @turning.first_where(mill => mill.number == number)
}

// Call this after every tick's steps.
pub fn Mills.review(edit self, edit ants: [Ant]) -> List<News> {
  last_known = @last_number
  @declare_new(ants)
  @catch_circling(edit ants)
  @release_clear(edit ants)

  var news = List<News>()
  for mill in replace(edit @turning, []) {
    is_new = mill.number > last_known
    if toll(ants, mill.number) is some(held) {
      if is_new { news.push(:declared(mill.number, mill.place(), held)) }
      @turning.push(mill)
    } else if not is_new {
      news.push(:stopped(mill.number))
    }
  }

  news
}

// A party that its scout leads in circles isn't a mill.
fn ring_of(ant: Ant) -> Ring? {
  if ant.leader is none { ant.track.ring() } else { none }
}

// The position of the mill that a circling ant belongs in: the one that holds it already, or else
// the oldest that its ring touches.
fn Mills.find_for(self, ant: Ant, ring: Ring) -> Size? {
  if ant.is_caught() {
    return @turning.find_where(mill => ant.is_caught_in(mill.number))
  }

  @turning.find_where(mill => mill.ring.has_any(ring.cells()))
}

// Ants that are circling outside any mill, on rings that touch the first one's.
data Gathering { first_ant: Size, ring: Area, ants: Size = 1 }

fn Mills.declare_new(edit self, ants: [Ant]) {
  var gatherings = List<Gathering>()
  for index, ant in ants {
    if ant.is_caught() { continue }
    ring = ring_of(ant) else continue
    if @find_for(ant, ring) is not none { continue }
    if edit gatherings.first_where(each => each.ring.has_any(ring.cells())) is some(gathering) {
      gathering.ants += 1
    } else {
      gatherings.push(Gathering { first_ant: index, ring: Area.of(ring.cells()) })
    }
  }

  for gathering in gatherings {
    if gathering.ants < fewest_ants { continue }
    evidence = ants[gathering.first_ant].track.ring() else panic("it was just seen circling")
    @last_number += 1
    @turning.push(Mill(@last_number, evidence))
  }
}

// A ring can drift, so this also redraws each mill's from the ants that are circling now.
fn Mills.catch_circling(edit self, edit ants: [Ant]) {
  var redrawn = List<Area?>.filled(@turning.size, none)
  for edit ant in ants {
    ring = ring_of(ant) else continue
    index = @find_for(ant, ring) else continue
    if edit redrawn[index] is some(area) {
      area.add_all(ring.cells())
    } else {
      redrawn[index] = Area.of(ring.cells())
    }

    ant.get_caught(@turning[index].number, ring.lap)
  }

  for index, area in redrawn {
    if area is some(ring) { @turning[index].ring = ring }
  }
}

fn Mills.release_clear(self, edit ants: [Ant]) {
  for edit ant in ants {
    mill = @turning.first_where(each => ant.is_caught_in(each.number)) else continue
    if ant.has_just_fed() or not mill.ring.is_within(ring_reach, ant.cell) { ant.get_clear() }
  }
}
