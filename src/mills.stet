// Watches the ants for mills, and follows each one until its ants are safe or dead.
import ./ant { Ant }
import ./area { Area }
import ./credit
import ./grid { Cell }
import ./ground { Ground }
import ./ledger { Ledger }
import ./mill { Mill, mill_holding }
import ./record { Record }
import ./toll { Toll, toll }
import ./track { Loop }

const fewest_ants = 10  // Fewer than this that circle together are just lost.
const ring_reach = 2    // A caught ant is out once it's further than this from its mill's ring.

pub type News =
  | declared(number: Int, place: Cell, toll: Toll)
  | starving(number: Int, place: Cell, toll: Toll)
  | stopped(number: Int)
  | over(Record)

pub type Mills {
  pub readonly turning: List<Mill> = [],
  pub readonly ledger: Ledger = Ledger.new(),
  last_number: Int,
}

pub fn Mills.new(last_number: Int) -> Mills { Mills { last_number } }

pub fn Mills.get(self, number: Int) -> read Mill? {
  @turning.first_where(mill => mill.number == number)
}

// Call this after every tick's steps, while the ants that have just starved are still there.
pub fn Mills.review(edit self, edit ants: [Ant], ground: Ground) -> List<News> {
  // **Watching doesn't steer.** Nothing about an ant changes but its plight.
  claim every i, ant in ants {
    ant.is_twin_of((old ants)[i])
      and ant.cell == (old ants)[i].cell
      and ant.track.cells == (old ants)[i].track.cells
  }

  // **No false alarms.** An ant that's newly caught has just walked its second lap.
  claim every i, ant in ants {
    if ant.is_caught() and not (old ants)[i].is_caught() { ant.track.current_loop() is not none }
  }

  // **No scout's act is forgotten.** One who acts on a caught ant ends the tick as its helper.
  claim every i, was in old ants {
    if credit.scout_acting_on(was, old @turning, ground) is some(scout)
        and not was.has_fed_or_starved() {
      ants[i].plight?.drawn_by == scout
    }
  }

  // **No ant is dropped while it keeps to its loop,** give or take a cell, whatever the others do.
  claim every i, was in old ants {
    if was.is_caught()
        and not was.has_fed_or_starved()
        and any cell in ants[i].track.last_loop() { was.cell.steps_to(cell) <= 1 } {
      ants[i].is_caught() and ants[i].plight?.mill == was.plight?.mill
    }
  }

  // This comes first, since one step can both leave the ring and reach food or home.
  credit.notice_scouts(edit ants, @turning, ground)
  @ledger.record_fates(edit ants)

  last_known = @last_number
  @declare_new(ants)
  @catch_circling(edit ants)
  for edit mill in @turning { mill.draw_ring(ants) }
  @release_clear(edit ants)
  @take_stock(ants, last_known) + @ledger.close_settled(ants).map(record => News.over(record))
}

// Announces the mills that are newer than `last_known` or have begun to starve, and drops those
// that hold no ants.
fn Mills.take_stock(edit self, ants: [Ant], last_known: Int) -> List<News> {
  var news = List<News>()
  for edit mill in @turning {
    held = toll(ants, mill.number) else {
      news.push(:stopped(mill.number))
      continue
    }

    @ledger.note_caught(mill.number, held.caught)
    if mill.number > last_known { news.push(:declared(mill.number, mill.place(), held)) }
    if mill.warn_if_due(held) { news.push(:starving(mill.number, mill.place(), held)) }
  }

  @turning.retain(mill => not news.has(:stopped(mill.number)))
  news
}

// The position of the mill that a circling ant belongs in: the one that holds it already, or else
// the oldest whose ring its loop touches.
fn Mills.find_for(self, ant: Ant, found: Loop) -> Size? {
  if ant.is_caught() {
    return @turning.find_where(mill => ant.is_caught_in(mill.number))
  }

  @turning.find_where(mill => mill.ring.has_any(found.cells()))
}

// Ants that are circling outside any mill, on loops that touch the first one's.
data Gathering { first_ant: Size, first_loop: Area, ants: Size = 1 }

fn Mills.declare_new(edit self, ants: [Ant]) {
  var gatherings = List<Gathering>()
  for index, ant in ants {
    if ant.is_caught() { continue }
    found = ant.current_loop() else continue
    if @find_for(ant, found) is not none { continue }
    if edit gatherings.first_where(each => each.first_loop.has_any(found.cells()))
        is some(gathering) {
      gathering.ants += 1
    } else {
      gatherings.push(Gathering { first_ant: index, first_loop: Area.of(found.cells()) })
    }
  }

  for gathering in gatherings {
    if gathering.ants < fewest_ants { continue }
    evidence =
      ants[gathering.first_ant].track.current_loop() else panic("it was just seen circling")
    @last_number += 1
    @turning.push(Mill(@last_number, evidence))
    @ledger.open(@last_number)
  }
}

// This also notes the loop of each circling ant that's caught, so that a ring can drift.
fn Mills.catch_circling(self, edit ants: [Ant]) {
  claim every i, ant in ants {
    if ant.is_caught() and not (old ants)[i].is_caught() { ant.track.current_loop() is not none }
  }

  claim every i, was in old ants {
    if was.is_caught() { ants[i].plight == was.plight }
  }

  for edit ant in ants {
    found = ant.current_loop() else continue
    index = @find_for(ant, found) else continue
    lap = found.lap
    if not ant.is_caught() { ant.get_caught(@turning[index].number, lap) }
    ant.note_loop(lap)
  }
}

fn Mills.release_clear(self, edit ants: [Ant]) {
  // **An ant is caught until it's more than two cells from the ring.** That's the number in
  // NOTES.md, and not `ring_reach`, so that the two can't change together by accident.
  claim every i, was in old ants {
    if mill_holding(was, @turning) is some(mill) {
      ants[i].is_caught() == mill.ring.comes_within(2, was.cell)
        and ants[i].plight?.mill == was.plight?.mill
        and ants[i].plight?.drawn_by == was.plight?.drawn_by
    } else {
      ants[i].plight == was.plight
    }
  }

  claim every i, was in old ants { ants[i].plight?.drawn_by == was.plight?.drawn_by }

  for edit ant in ants {
    mill = mill_holding(ant, @turning) else continue
    if not mill.ring.is_within(ring_reach, ant.cell) { ant.get_clear() }
  }
}
