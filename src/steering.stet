// How a blind follower picks its next step. `choose` is given what the ant smells in the eight
// cells around it, and never the map.
import ./grid { Cell, Direction }
import ./ground { Ground, Patch }
import ./name { Name }

// These are in percent. A lost ant's lean to the right is what bends a trail until it meets itself.
const straight_ahead_weight = 115
const lost_right_turn_weight = 150

const lure_pull = 100    // This is more than any aroma.
const faint_scent = 100  // A trail weaker than this is lost in the noise.
const misjudgment = 40   // An ant may overrate a trail by up to this many percent.

// Which scents an ant is paying attention to, and whether it's lost.
pub data Mood { follows_trail: Bool, seeks_home: Bool, seeks_food: Bool, is_lost: Bool }

// What an ant smells in one cell. Any difference in `pull` outweighs the trail.
data Whiff { pull: Int, trail: Int }

// A Whiff for each Direction, or none where there's an obstacle.
type Senses = [Whiff?; 8]

fn sniff(patch: Patch, mood: Mood) -> Whiff? {
  if patch.is_blocked() { return none }
  home = if mood.seeks_home { patch.home_aroma } else { 0 }
  food = if mood.seeks_food { patch.food_aroma } else { 0 }

  // The freshest lure pulls hardest, so ants follow it the way that the scout went.
  pull = if patch.lure is some(lure) { lure_pull + Int(lure.strength) } else { max(home, food) }
  Whiff { pull, trail: if mood.follows_trail { patch.trail } else { 0 } }
}

fn sniff_toward(ground: Ground, cell: Cell, direction: Direction, mood: Mood) -> Whiff? {
  sniff(ground.at(try cell.toward(direction)), mood)
}

fn sense(ground: Ground, cell: Cell, mood: Mood) -> Senses {
  claim every i in 0..8 {
    result[i] == sniff_toward(ground, cell, Direction.all[i], mood)
  }

  var senses: Senses = [none; 8]
  for i in 0..8 {
    senses[i] = sniff_toward(ground, cell, Direction.all[i], mood)
  }

  senses
}

// How strong a trail seems, to an ant that would have to make that turn to follow it.
fn appeal(trail: Int, turn: Int, is_lost: Bool, luck: u16) -> Int {
  weight = match turn {
    0 => straight_ahead_weight
    1 if is_lost => lost_right_turn_weight
    else => 100
  }

  noise = Int(luck) % faint_scent
  overrating = Int(luck) / faint_scent % misjudgment
  (trail + noise) * (100 + overrating) * weight
}

fn best_turn(
  senses: Senses,
  heading: Direction,
  turns: [Int],
  is_lost: Bool,
  luck: u64,
) -> Direction? {
  claim if result is some(direction) { senses[Int(direction)] is not none }

  var best: Direction? = none, best_score = (0, 0), luck_left = luck
  for turn in turns {
    direction = heading.turned(turn)
    whiff = senses[Int(direction)] else continue
    score = (whiff.pull, appeal(whiff.trail, turn, is_lost, u16.wrap(luck_left)))
    luck_left >>= 16
    if best is none or score > best_score {
      best = direction
      best_score = score
    }
  }

  best
}

// An ant goes ahead, or half left or half right. It turns further only if those are all blocked.
fn choose(senses: Senses, heading: Direction, is_lost: Bool, luck: u64) -> Direction? {
  best_turn(senses, heading, [0, 1, -1], is_lost, luck)
    else best_turn(senses, heading, [2, -2], is_lost, luck)
    else best_turn(senses, heading, [3, -3], is_lost, luck)
    else best_turn(senses, heading, [4], is_lost, luck)
}

// Returns none if the ant stays where it is. `luck` is random bits.
pub fn next_step(
  ground: Ground,
  cell: Cell,
  heading: Direction,
  mood: Mood,
  luck: u64,
) -> Direction? {
  claim if result is some(direction) {
    cell.toward(direction) is some(next) and not ground.at(next).is_blocked()
  }

  choose(sense(ground, cell, mood), heading, mood.is_lost, luck)
}

// What an ant does about a scout's footprints or call: it has lost that scent, or it stays where it
// is, or it steps to where the scent is stronger.
pub type Following = lost | stay | step(Direction)

fn sniff_footprint(ground: Ground, cell: Cell, direction: Direction, leader: Name) -> Int {
  patch = ground.at(cell.toward(direction) else return 0)
  if patch.is_blocked() { 0 } else { patch.footprint_of(leader) }
}

// `underfoot` and `around` are the strengths of the leader's footprints, here and in each
// Direction.
fn choose_footprint(underfoot: Int, around: [Int; 8]) -> Following {
  freshest = around.find_max_by(strength => strength) else panic("there are eight")
  if around[freshest] > max(underfoot, 0) { return :step(Direction.all[freshest]) }
  if underfoot > 0 { :stay } else { :lost }
}

fn sense_footprints(ground: Ground, cell: Cell, leader: Name) -> [Int; 8] {
  claim every i in 0..8 {
    result[i] == sniff_footprint(ground, cell, Direction.all[i], leader)
  }

  var strengths = [0; 8]
  for i in 0..8 {
    strengths[i] = sniff_footprint(ground, cell, Direction.all[i], leader)
  }

  strengths
}

pub fn next_step_behind(ground: Ground, cell: Cell, leader: Name) -> Following {
  claim if result is :step(direction) {
    cell.toward(direction) is some(next) and not ground.at(next).is_blocked()
  }

  choose_footprint(ground.at(cell).footprint_of(leader), sense_footprints(ground, cell, leader))
}

// How far the call in the next cell has spread, if there's one there and the way is open.
fn sniff_call(ground: Ground, cell: Cell, direction: Direction) -> Int? {
  patch = ground.at(try cell.toward(direction))
  if patch.is_blocked() { none } else { patch.call?.steps }
}

fn sense_calls(ground: Ground, cell: Cell) -> [Int?; 8] {
  claim every i in 0..8 { result[i] == sniff_call(ground, cell, Direction.all[i]) }

  var steps: [Int?; 8] = [none; 8]
  for i in 0..8 { steps[i] = sniff_call(ground, cell, Direction.all[i]) }

  steps
}

// An ant turns no further than it has to, to where the call is stronger than it is underfoot.
fn choose_call(underfoot: Int, around: [Int?; 8], heading: Direction) -> Following {
  claim if result is :step(direction) { around[Int(direction)] is not none }

  for turn in [0, 1, -1, 2, -2, 3, -3, 4] {
    direction = heading.turned(turn)
    if around[Int(direction)] is some(steps) and steps < underfoot { return :step(direction) }
  }

  :stay
}

// An ant answers only a call that's under it, and waits once it's beside the scout.
pub fn next_step_to_call(ground: Ground, cell: Cell, heading: Direction) -> Following {
  claim if result is :step(direction) {
    cell.toward(direction) is some(next) and not ground.at(next).is_blocked()
  }

  claim (result is :lost) == (ground.at(cell).call is none)

  underfoot = ground.at(cell).call?.steps else return :lost
  if underfoot <= 1 { :stay } else { choose_call(underfoot, sense_calls(ground, cell), heading) }
}

// An ant that's `here` on one ground has the same under it and beside it as one that's `there` on
// the other.
pub spec fn look_alike(one: Ground, here: Cell, other: Ground, there: Cell) -> Bool {
  identical(one.at(here), other.at(there)) and every direction: Direction {
    if here.toward(direction) is some(near) {
      there.toward(direction) is some(far) and identical(one.at(near), other.at(far))
    } else {
      there.toward(direction) is none
    }
  }
}

// **Followers are blind.** Nothing that's more than a step away makes any difference to an ant, and
// nor does where it is on the map.
pub proof fn only_what_is_near_matters(
  one: Ground,
  here: Cell,
  other: Ground,
  there: Cell,
  heading: Direction,
  mood: Mood,
  luck: u64,
) {
  require look_alike(one, here, other, there)
  claim next_step(one, here, heading, mood, luck) == next_step(other, there, heading, mood, luck)

  // It smells the same in each direction.
  prove every direction: Direction {
    sniff_toward(one, here, direction, mood) == sniff_toward(other, there, direction, mood)
  }

  // That's all that `choose` is told of the ground.
  prove sense(one, here, mood) == sense(other, there, mood)
}

// **So are those in a party.** They don't know where their leader is, only where it smells.
pub proof fn only_near_footprints_matter(
  one: Ground,
  here: Cell,
  other: Ground,
  there: Cell,
  leader: Name,
) {
  require look_alike(one, here, other, there)
  claim next_step_behind(one, here, leader) == next_step_behind(other, there, leader)

  // It smells the same in each direction.
  prove every direction: Direction {
    sniff_footprint(one, here, direction, leader)
      == sniff_footprint(other, there, direction, leader)
  }

  // With what's underfoot, that's all that `choose_footprint` is told.
  prove sense_footprints(one, here, leader) == sense_footprints(other, there, leader)
}

// **And so are those that answer a call.** They know only how it smells beside them.
pub proof fn only_near_calls_matter(
  one: Ground,
  here: Cell,
  other: Ground,
  there: Cell,
  heading: Direction,
) {
  require look_alike(one, here, other, there)
  claim next_step_to_call(one, here, heading) == next_step_to_call(other, there, heading)

  // It smells the same in each direction.
  prove every direction: Direction {
    sniff_call(one, here, direction) == sniff_call(other, there, direction)
  }

  // With what's underfoot, that's all that `choose_call` is told of the ground.
  prove sense_calls(one, here) == sense_calls(other, there)
}
