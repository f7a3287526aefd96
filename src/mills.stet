// Watches the ants for mills, and follows each one until its ants are safe or dead.
import ./ant { Ant, hunger_warning_ticks }
import ./area { Area }
import ./grid { Cell }
import ./ground { Ground, Leaf }
import ./ledger { Ledger }
import ./name { Name }
import ./record { Record }
import ./toll { Toll, toll }
import ./track { Loop }

const fewest_ants = 10  // Fewer than this that circle together are just lost.
const ring_reach = 2    // A caught ant is out once it's further than this from its mill's ring.

pub type Mill {
  pub readonly number: Int,
  pub readonly ring: Area,  // the loop that each of its caught ants last repeated
  has_warned: Bool = false,
}

// It takes a Loop, so there's no mill without an ant that has repeated a closed path.
fn Mill.new(number: Int, evidence: Loop) -> Mill {
  claim every cell: Cell {
    result.ring.has(cell) == evidence.walk.last_items(evidence.lap).has(cell)
  }

  Mill { number, ring: Area.of(evidence.cells()) }
}

// A cell on the ring, to tell players where it is.
pub fn Mill.place(self) -> Cell { @ring.cells().first() else panic("a ring has cells") }

pub type News =
  | declared(number: Int, place: Cell, toll: Toll)
  | starving(number: Int, place: Cell, toll: Toll)
  | stopped(number: Int)
  | over(Record)

pub type Mills {
  pub readonly turning: List<Mill> = [],
  pub readonly ledger: Ledger = Ledger.new(),
  last_number: Int,
}

pub fn Mills.new(last_number: Int) -> Mills { Mills { last_number } }

pub fn Mills.get(self, number: Int) -> read Mill? {
  @turning.first_where(mill => mill.number == number)
}

fn Mills.holding(self, ant: Ant) -> read Mill? {
  @turning.first_where(mill => ant.is_caught_in(mill.number))
}

// Call this after every tick's steps, while the ants that have just starved are still there.
pub fn Mills.review(edit self, edit ants: [Ant], ground: Ground) -> List<News> {
  // **Watching doesn't steer.** Nothing about an ant changes but its plight.
  claim every i, ant in ants {
    ant.is_twin_of((old ants)[i])
      and ant.cell == (old ants)[i].cell
      and ant.track.cells == (old ants)[i].track.cells
  }

  // **No false alarms.** An ant that's newly caught has just walked its second lap.
  claim every i, ant in ants {
    if ant.is_caught() and not (old ants)[i].is_caught() { ant.track.current_loop() is not none }
  }

  // **No scout's act is forgotten.** One who acts on a caught ant ends the tick as its helper.
  claim every i, was in old ants {
    if (old self).scout_acting_on(was, ground) is some(scout) and not was.has_fed_or_starved() {
      ants[i].plight?.drawn_by == scout
    }
  }

  // **No ant is dropped while it keeps to its loop,** give or take a cell, whatever the others do.
  claim every i, was in old ants {
    if was.is_caught()
        and not was.has_fed_or_starved()
        and any cell in ants[i].track.last_loop() { was.cell.steps_to(cell) <= 1 } {
      ants[i].is_caught() and ants[i].plight?.mill == was.plight?.mill
    }
  }

  // This comes first, since one step can both leave the ring and reach food or home.
  @notice_scouts(edit ants, ground)
  @ledger.record_fates(edit ants)

  last_known = @last_number
  @declare_new(ants)
  @catch_circling(edit ants)
  for edit mill in @turning { mill.ring = loops_in(ants, mill.number) }
  @release_clear(edit ants)
  @take_stock(ants, last_known) + @ledger.close_settled(ants).map(record => News.over(record))
}

// Announces the mills that are newer than `last_known` or have begun to starve, and drops those
// that hold no ants.
fn Mills.take_stock(edit self, ants: [Ant], last_known: Int) -> List<News> {
  var news = List<News>()
  for mill in replace(edit @turning, []) {
    is_new = mill.number > last_known
    if toll(ants, mill.number) is some(held) {
      if is_new { news.push(:declared(mill.number, mill.place(), held)) }
      @ledger.note_caught(mill.number, held.caught)
      warns_now = not mill.has_warned and held.first_death <= hunger_warning_ticks
      if warns_now { news.push(:starving(mill.number, mill.place(), held)) }
      @turning.push(Mill { ..mill, has_warned: mill.has_warned or warns_now })
    } else {
      news.push(:stopped(mill.number))
    }
  }

  news
}

// An ant that has starved is past catching.
fn loop_of(ant: Ant) -> Loop? {
  if ant.stamina > 0 { ant.track.current_loop() } else { none }
}

// The position of the mill that a circling ant belongs in: the one that holds it already, or else
// the oldest whose ring its loop touches.
fn Mills.find_for(self, ant: Ant, found: Loop) -> Size? {
  if ant.is_caught() {
    return @turning.find_where(mill => ant.is_caught_in(mill.number))
  }

  @turning.find_where(mill => mill.ring.has_any(found.cells()))
}

// Ants that are circling outside any mill, on loops that touch the first one's.
data Gathering { first_ant: Size, first_loop: Area, ants: Size = 1 }

fn Mills.declare_new(edit self, ants: [Ant]) {
  var gatherings = List<Gathering>()
  for index, ant in ants {
    if ant.is_caught() { continue }
    found = loop_of(ant) else continue
    if @find_for(ant, found) is not none { continue }
    if edit gatherings.first_where(each => each.first_loop.has_any(found.cells()))
        is some(gathering) {
      gathering.ants += 1
    } else {
      gatherings.push(Gathering { first_ant: index, first_loop: Area.of(found.cells()) })
    }
  }

  for gathering in gatherings {
    if gathering.ants < fewest_ants { continue }
    evidence =
      ants[gathering.first_ant].track.current_loop() else panic("it was just seen circling")
    @last_number += 1
    @turning.push(Mill(@last_number, evidence))
    @ledger.open(@last_number)
  }
}

// This also notes the loop of each circling ant that's caught, so that a ring can drift.
fn Mills.catch_circling(self, edit ants: [Ant]) {
  claim every i, ant in ants {
    if ant.is_caught() and not (old ants)[i].is_caught() { ant.track.current_loop() is not none }
  }

  claim every i, was in old ants {
    if was.is_caught() { ants[i].plight == was.plight }
  }

  for edit ant in ants {
    found = loop_of(ant) else continue
    index = @find_for(ant, found) else continue
    lap = found.lap
    if not ant.is_caught() { ant.get_caught(@turning[index].number, lap) }
    ant.note_loop(lap)
  }
}

// An ant that has wavered isn't circling again for two laps, so its last loop stands until then.
fn loops_in(ants: [Ant], mill: Int) -> Area {
  // **A ring is the loops of all its caught ants,** and nothing else.
  claim every cell: Cell {
    result.has(cell)
      == any ant in ants { ant.is_caught_in(mill) and ant.track.last_loop().has(cell) }
  }

  var loops = Area.of([])
  for ant in ants {
    if ant.is_caught_in(mill) { loops.add_all(ant.track.last_loop()) }
  }

  loops
}

spec fn Mill.is_blocked_near(self, cell: Cell, leaf: Leaf) -> Bool {
  leaf.center.steps_to(cell) <= 2 and @ring.has_any(leaf.cells())
}

// The scout whose scent has taken an ant off the ring, or whose leaf blocks the ring beside it.
fn Mill.scout_acting_at(self, cell: Cell, ground: Ground) -> Name? {
  // **No bystander is credited,** and no scout who acts is overlooked.
  claim if result is some(scout) {
    (ground.at(cell).lure?.scout == scout and not @ring.has(cell))
      or any leaf in ground.leaves { leaf.dragged_by == scout and @is_blocked_near(cell, leaf) }
  } else {
    (ground.at(cell).lure is none or @ring.has(cell)) and every leaf in ground.leaves {
      leaf.dragged_by is none or not @is_blocked_near(cell, leaf)
    }
  }

  if ground.at(cell).lure is some(lure) and not @ring.has(cell) { return lure.scout }
  for leaf in ground.leaves {
    if leaf.dragged_by is none or leaf.center.steps_to(cell) > 2 { continue }
    if @ring.has_any(leaf.cells()) { return leaf.dragged_by }
  }

  none
}

// The scout whose call has an ant off the ring. It's not enough for the ant to be in the call's
// reach, since it may have only just walked in, by itself or on another scout's scent.
fn Mill.caller_of(self, ant: Ant, ground: Ground) -> Name? {
  if ant.is_answering and not @ring.has(ant.cell) { ground.at(ant.cell).call?.scout } else { none }
}

spec fn Mills.scout_acting_on(self, ant: Ant, ground: Ground) -> Name? {
  mill = @holding(ant) else return none
  if ant.is_answering and not mill.ring.has(ant.cell) and ground.at(ant.cell).call is some(call) {
    return call.scout
  }

  mill.scout_acting_at(ant.cell, ground)
}

// `review` calls this after the ants' steps. Call it before them too, since a leaf that has just
// been moved can turn an ant out of its reach in one step.
pub fn Mills.notice_scouts(self, edit ants: [Ant], ground: Ground) {
  // Nothing about an ant changes but its helper.
  claim every i, was in old ants {
    ants[i].is_twin_of(was)
      and ants[i].cell == was.cell
      and ants[i].track.cells == was.track.cells
      and ants[i].is_caught() == was.is_caught()
      and ants[i].plight?.mill == was.plight?.mill
  }

  // A scout who acts on a caught ant takes the place of any earlier one. If none does and the ant
  // is still circling, then nobody has drawn it out.
  claim every i, was in old ants {
    ants[i].plight?.drawn_by
      == if @scout_acting_on(was, ground) is some(scout) {
        scout
      } else if @holding(was) is not none and loop_of(was) is not none {
        none
      } else {
        was.plight?.drawn_by
      }
  }

  for edit ant in ants {
    mill = @holding(ant) else continue
    acting = mill.caller_of(ant, ground) else mill.scout_acting_at(ant.cell, ground)
    if acting is some(scout) {
      ant.feel_pull_of(scout)
    } else if ant.plight?.drawn_by is not none and loop_of(ant) is not none {
      ant.lose_helper()
    }
  }
}

fn Mills.release_clear(self, edit ants: [Ant]) {
  // **An ant is caught until it's more than two cells from the ring.** That's the number in
  // NOTES.md, and not `ring_reach`, so that the two can't change together by accident.
  claim every i, was in old ants {
    if @holding(was) is some(mill) {
      ants[i].is_caught() == mill.ring.comes_within(2, was.cell)
        and ants[i].plight?.mill == was.plight?.mill
        and ants[i].plight?.drawn_by == was.plight?.drawn_by
    } else {
      ants[i].plight == was.plight
    }
  }

  claim every i, was in old ants { ants[i].plight?.drawn_by == was.plight?.drawn_by }

  for edit ant in ants {
    mill = @holding(ant) else continue
    if not mill.ring.is_within(ring_reach, ant.cell) { ant.get_clear() }
  }
}
