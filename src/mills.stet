// Watches the ants for mills, and follows each one until its ants are safe or dead. The rules are
// in the modules that `review` calls. This one runs them in order, and makes the news.
import ./ant { Ant }
import ./catching
import ./credit
import ./grid { Cell }
import ./ground { Ground }
import ./ledger { Ledger }
import ./mill { Mill }
import ./record { Record }
import ./toll { Toll, toll }

pub type News =
  | declared(number: Int, place: Cell, toll: Toll)
  | starving(number: Int, place: Cell, toll: Toll)
  | stopped(number: Int)
  | over(Record)

pub type Mills {
  pub readonly turning: List<Mill> = [],
  pub readonly ledger: Ledger = Ledger.new(),
  last_number: Int,
}

pub fn Mills.new(last_number: Int) -> Mills { Mills { last_number } }

pub fn Mills.get(self, number: Int) -> read Mill? {
  @turning.first_where(mill => mill.number == number)
}

// Call this after every tick's steps, while the ants that have just starved are still there.
pub fn Mills.review(edit self, edit ants: [Ant], ground: Ground) -> List<News> {
  // **Watching doesn't steer.** Nothing about an ant changes but its plight.
  claim every i, ant in ants {
    ant.is_twin_of((old ants)[i])
      and ant.cell == (old ants)[i].cell
      and ant.track.cells == (old ants)[i].track.cells
  }

  // **No false alarms.** An ant that's newly caught has just walked its second lap.
  claim every i, ant in ants {
    if ant.is_caught() and not (old ants)[i].is_caught() { ant.track.current_loop() is not none }
  }

  // **No scout's act is forgotten.** One who acts on a caught ant ends the tick as its helper.
  claim every i, was in old ants {
    if credit.scout_acting_on(was, old @turning, ground) is some(scout)
        and not was.has_fed_or_starved() {
      ants[i].plight?.drawn_by == scout
    }
  }

  // **No ant is dropped while it keeps to its loop,** give or take a cell, whatever the others do.
  claim every i, was in old ants {
    if was.is_caught()
        and not was.has_fed_or_starved()
        and any cell in ants[i].track.last_loop() { was.cell.steps_to(cell) <= 1 } {
      ants[i].is_caught() and ants[i].plight?.mill == was.plight?.mill
    }
  }

  // This comes first, since one step can both leave the ring and reach food or home.
  credit.notice_scouts(edit ants, @turning, ground)
  @ledger.record_fates(edit ants)

  last_known = @last_number
  @declare_new(ants)
  catching.catch_circling(edit ants, @turning)
  catching.note_loops(edit ants)
  for edit mill in @turning { mill.draw_ring(ants) }
  catching.release_clear(edit ants, @turning)
  @take_stock(ants, last_known) + @ledger.close_settled(ants).map(record => News.over(record))
}

fn Mills.declare_new(edit self, ants: [Ant]) {
  for evidence in catching.find_new_mills(ants, @turning) {
    @last_number += 1
    @turning.push(Mill(@last_number, evidence))
    @ledger.open(@last_number)
  }
}

// Announces the mills that are newer than `last_known` or have begun to starve, and drops those
// that hold no ants.
fn Mills.take_stock(edit self, ants: [Ant], last_known: Int) -> List<News> {
  var news = List<News>()
  for edit mill in @turning {
    held = toll(ants, mill.number) else {
      news.push(:stopped(mill.number))
      continue
    }

    @ledger.note_caught(mill.number, held.caught)
    if mill.number > last_known { news.push(:declared(mill.number, mill.place(), held)) }
    if mill.warn_if_due(held) { news.push(:starving(mill.number, mill.place(), held)) }
  }

  @turning.retain(mill => not news.has(:stopped(mill.number)))
  news
}
