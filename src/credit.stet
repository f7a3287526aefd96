// Decides which scout is drawing a caught ant out, by a call, by scent or by a leaf. A scout who
// leads one away is credited in `Ant.join_party`.
import ./ant { Ant }
import ./grid { Cell }
import ./ground { Ground, Leaf }
import ./mill { Mill, mill_holding }
import ./name { Name }

spec fn is_blocked_near(mill: Mill, cell: Cell, leaf: Leaf) -> Bool {
  leaf.center.steps_to(cell) <= 2 and mill.ring.has_any(leaf.cells())
}

// The scout whose scent has taken an ant off the ring, or whose leaf blocks the ring beside it.
fn scout_acting_at(mill: Mill, cell: Cell, ground: Ground) -> Name? {
  // **No bystander is credited,** and no scout who acts is overlooked.
  claim if result is some(scout) {
    (ground.at(cell).lure?.scout == scout and not mill.ring.has(cell))
      or any leaf in ground.leaves {
        leaf.dragged_by == scout and is_blocked_near(mill, cell, leaf)
      }
  } else {
    (ground.at(cell).lure is none or mill.ring.has(cell)) and every leaf in ground.leaves {
      leaf.dragged_by is none or not is_blocked_near(mill, cell, leaf)
    }
  }

  if ground.at(cell).lure is some(lure) and not mill.ring.has(cell) { return lure.scout }
  for leaf in ground.leaves {
    if leaf.dragged_by is none or leaf.center.steps_to(cell) > 2 { continue }
    if mill.ring.has_any(leaf.cells()) { return leaf.dragged_by }
  }

  none
}

// The scout whose call has an ant off the ring. It's not enough for the ant to be in the call's
// reach, since it may have only just walked in, by itself or on another scout's scent.
fn caller_of(ant: Ant, mill: Mill, ground: Ground) -> Name? {
  if ant.is_answering and not mill.ring.has(ant.cell) {
    ground.at(ant.cell).call?.scout
  } else {
    none
  }
}

pub spec fn scout_acting_on(ant: Ant, mills: [Mill], ground: Ground) -> Name? {
  mill = mill_holding(ant, mills) else return none
  if ant.is_answering and not mill.ring.has(ant.cell) and ground.at(ant.cell).call is some(call) {
    return call.scout
  }

  scout_acting_at(mill, ant.cell, ground)
}

// `Mills.review` calls this after the ants' steps. Call it before them too, since a leaf that has
// just been moved can turn an ant out of its reach in one step.
pub fn notice_scouts(edit ants: [Ant], mills: [Mill], ground: Ground) {
  // Nothing about an ant changes but its helper.
  claim every i, was in old ants {
    ants[i].is_twin_of(was)
      and ants[i].cell == was.cell
      and ants[i].track.cells == was.track.cells
      and ants[i].is_caught() == was.is_caught()
      and ants[i].plight?.mill == was.plight?.mill
  }

  // A scout who acts on a caught ant takes the place of any earlier one. If none does and the ant
  // is still circling, then nobody has drawn it out.
  claim every i, was in old ants {
    ants[i].plight?.drawn_by
      == if scout_acting_on(was, mills, ground) is some(scout) {
        scout
      } else if mill_holding(was, mills) is not none and was.current_loop() is not none {
        none
      } else {
        was.plight?.drawn_by
      }
  }

  for edit ant in ants {
    mill = mill_holding(ant, mills) else continue
    acting = caller_of(ant, mill, ground) else scout_acting_at(mill, ant.cell, ground)
    if acting is some(scout) {
      ant.feel_pull_of(scout)
    } else if ant.plight?.drawn_by is not none and ant.current_loop() is not none {
      ant.lose_helper()
    }
  }
}
