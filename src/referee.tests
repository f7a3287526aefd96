// A slow, plain judge of mills, catches and credit, written from README.md and NOTES.md. It sees
// only where the ants are and what's on the ground, and keeps its own notes. It mustn't call the
// code that it checks, in track, area, mills or record.
import ./ant { Ant, Plight }
import ./grid { Cell }
import ./ground { Ground }
import ./name { Name }
import ./record { Record }

// `walk` has the ant's own steps since food, home or a party.
pub data Note {
  cell: Cell,
  walk: List<Cell> = [],
  last_loop: Set<Cell> = Set(),  // that it repeated in a mill
  plight: Plight? = none,
  acted_on_by: Name? = none,  // in this tick
  was_called: Bool = false,   // Its latest step began in a call.
}

pub data Referee {
  notes: List<Note> = [],              // one for each ant, in the colony's order
  rings: Map<Int, Set<Cell>> = Map(),  // of the mills that are turning, oldest first
  records: List<Record> = [],          // of every mill so far
}

fn Note.caught_in(self) -> Int? {
  if @plight is some(plight) and plight.is_caught { plight.mill } else { none }
}

// The cells of the shortest closed path that the ant has just walked twice.
fn Note.lap(self) -> Set<Cell>? {
  for size in 2..@walk.size {
    if 2 * size >= @walk.size { break }
    if @walk.last_items(size + 1) == @walk[..@walk.size - size].last_items(size + 1) {
      return Set.of(@walk.last_items(size))
    }
  }

  none
}

fn scout_acting_on(note: Note, ring: Set<Cell>, ground: Ground) -> Name? {
  cell = note.cell
  if not ring.has(cell) and note.was_called and ground.at(cell).call is some(call) {
    return call.scout
  }

  if not ring.has(cell) and ground.at(cell).lure is some(lure) { return lure.scout }
  near = ground.leaves.filter(leaf => leaf.center.steps_to(cell) <= 2)
  across = near.filter(leaf => ring.any(part => part.squared_distance_to(leaf.center) <= 1))
  across.filter_map(leaf => leaf.dragged_by).first()
}

// Call this after each scout has acted.
pub fn Referee.see_parties(edit self, ants: [Ant]) {
  for index, ant in ants {
    if index == @notes.size { @notes.push(Note { cell: ant.cell }) }
    leader = ant.leader else continue
    edit note = @notes[index]
    note.walk.clear()
    if note.caught_in() is some(mill) {
      note.plight = Plight { mill, is_caught: false, drawn_by: leader }
    }
  }
}

// Call this once all the scouts have acted, before the ants step.
pub fn Referee.see_ground(edit self, ground: Ground) {
  for edit note in @notes {
    mill = note.caught_in() else continue
    scout = scout_acting_on(note, @rings[mill], ground)
    if scout is not none or note.lap() is not none {
      note.plight = Plight { mill, drawn_by: scout }
    }
  }
}

// Call this after each tick's steps. `is_fed` says which of them ended at food or home.
pub fn Referee.see_steps(edit self, ants: [Ant], is_fed: [Bool], ground: Ground) {
  for index, ant in ants { @see_step(index, ant, is_fed[index], ground) }
  for index in reverse 0..ants.size {
    if ants[index].stamina == 0 { @notes.remove(index) }
  }

  @declare_mills()
  @catch_and_release()
  for edit record in @records {
    caught = @notes.count(note => note.caught_in() == record.number)
    record.most_caught = max(record.most_caught, caught)
  }

  @rings.retain((mill, _) => @notes.any(note => note.caught_in() == mill))
}

fn Referee.see_step(edit self, index: Size, ant: Ant, is_fed: Bool, ground: Ground) {
  edit note = @notes[index]
  if ant.cell != note.cell { note.walk.push(ant.cell) }
  if is_fed or ant.leader is not none { note.walk.clear() }
  note.was_called = ground.at(note.cell).call is not none
  note.cell = ant.cell

  note.acted_on_by = none
  if note.caught_in() is some(mill) and scout_acting_on(note, @rings[mill], ground) is some(scout) {
    note.acted_on_by = scout
    note.plight = Plight { mill, drawn_by: scout }
  }

  if not is_fed and ant.stamina > 0 { return }
  plight = note.plight.take() else return
  edit record = @records[plight.mill - 1]
  match plight.drawn_by {
    _ if not is_fed => record.starved += 1
    some(scout) => record.rescued.increment(scout)
    none => record.escaped_alone += 1
  }
}

fn Referee.mill_touching(self, lap: Set<Cell>) -> Int? {
  @rings.keys().first_where(mill => @rings[mill].has_any(lap))
}

fn Referee.declare_mills(edit self) {
  loose = @notes.filter(note => note.caught_in() is none)
  var laps = loose.filter_map(note => note.lap()).filter(lap => @mill_touching(lap) is none)
  while not laps.is_empty() {
    ring = copy laps[0]
    if laps.count(lap => lap.has_any(ring)) >= 10 {
      @records.push(Record { number: @records.size + 1 })
      @rings[@records.size] = ring
    }

    laps.retain(lap => not lap.has_any(ring))
  }
}

fn Referee.catch_and_release(edit self) {
  for index in 0..@notes.size {
    lap = @notes[index].lap() else continue
    mill = @notes[index].caught_in() else @mill_touching(lap) else continue
    @notes[index].plight = Plight { mill, drawn_by: @notes[index].acted_on_by }
    @notes[index].last_loop = lap
  }

  for mill in @rings.keys() {
    held = @notes.filter(note => note.caught_in() == mill)
    @rings[mill] = Set.of(held.flat_map(note => note.last_loop.keys()))
  }

  for edit note in @notes {
    mill = note.caught_in() else continue
    if @rings[mill].all(part => part.steps_to(note.cell) > 2) {
      note.plight = Plight { mill, is_caught: false, drawn_by: note.plight?.drawn_by }
    }
  }
}
