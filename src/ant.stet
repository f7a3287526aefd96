// One follower: how it walks, feeds, rests and tires. Times are in ticks, and a step takes one.
part blindness

import random { Rng }
import ./grid { Cell, Direction }
import ./ground { Ground, Terrain }
import ./name { Name }
import ./record { Fate }
import ./steering { Mood, next_step, next_step_behind, next_step_to_call }
import ./track { Loop, Track, ends_in_two_laps }

// Food or home gives an ant between these many ticks to live.
const least_full_stamina = 500
const most_full_stamina = 600
const longest_rest = 40

// Scouts are warned this long before the first ant of a mill or a party starves.
pub const hunger_warning_ticks = 120

// These count from when an ant last touched food or home.
const explores_for = 40
const lost_after = 60
const homesick_after = 150

const explorer_chance = 0.4  // that an ant leaving camp ignores the trails for a while

// Every step leaves the base scent. An ant that has just been at food or home adds to it, so trails
// that lead somewhere tend to win.
const base_scent = 20
const fresh_scent = 40

// A mill is concerned with an ant from when it's caught until it's safe or dead.
pub data Plight { mill: Int, is_caught: Bool = true, drawn_by: Name? = none }

pub type Ant {
  pub readonly cell: Cell,
  pub readonly heading: Direction,
  pub readonly stamina: Size = most_full_stamina,  // It starves when this reaches 0.
  pub readonly is_laden: Bool = false,
  pub readonly track: Track = Track.new(),
  pub readonly plight: Plight? = none,
  pub readonly leader: Name? = none,        // the scout whose party it's in
  pub readonly is_answering: Bool = false,  // A call steered it in its last tick.
  rest_left: Int = 0,
  time_away: Size = 0,
  is_explorer: Bool = false,
}
  // **A party isn't a mill.** An ant in one isn't caught, and leaves it with no laps to its name.
  claim if @leader is not none {
    @track.cells.is_empty() and not (@plight?.is_caught else false)
  }

pub fn Ant.new(cell: Cell, heading: Direction) -> Ant { Ant { cell, heading } }

pub fn Ant.hatch(camp: Cell, edit rng: Rng) -> Ant {
  var ant = Ant(camp, :n)
  ant.go_to_rest(edit rng)
  ant
}

pub fn Ant.is_resting(self) -> Bool { @rest_left > 0 }

pub fn Ant.wake(edit self) {
  if @is_resting() { @is_explorer = false }
  @rest_left = 0
}

// It will set out again in any direction.
fn Ant.go_to_rest(edit self, edit rng: Rng) {
  @rest_left = 1 + rng.below(longest_rest)
  @heading = Direction.all[rng.below(8)]
  @is_explorer = rng.chance(explorer_chance)
}

fn Ant.mood(self) -> Mood {
  Mood {
    follows_trail: @is_laden or not @is_explorer or @time_away >= explores_for,
    seeks_home: @is_laden or @time_away > homesick_after,
    seeks_food: not @is_laden,
    is_lost: @time_away > lost_after,
  }
}

fn Ant.scent(self) -> Int {
  freshness = fresh_scent * max(0, lost_after - @time_away) / lost_after
  base_scent + if @is_laden { 2 * freshness } else { freshness }
}

spec fn Ant.is_following(self, ground: Ground) -> Bool {
  @leader is some(leader) and next_step_behind(ground, @cell, leader) is not :lost
}

spec fn Ant.chosen_step(self, ground: Ground, luck: u64) -> Direction? {
  if @is_resting() { return none }
  if @leader is some(leader) and @is_following(ground) {
    return if next_step_behind(ground, @cell, leader) is :step(direction) {
      direction
    } else {
      none
    }
  }

  match next_step_to_call(ground, @cell, @heading) {
    :step(direction) => direction
    :stay => none
    :lost => next_step(ground, @cell, @heading, @mood(), luck)
  }
}

// Moves a step, unless the ant is resting, boxed in or waiting with a scout. Returns whether it
// moved.
fn Ant.walk(edit self, ground: Ground, luck: u64) -> Bool {
  // **No jumps.** An ant moves one cell at a time, and never into an obstacle.
  claim if result {
    @cell.steps_to(old @cell) == 1 and not ground.at(@cell).is_blocked()
  } else {
    @cell == old @cell
  }

  // It takes just the step that steering chose, from what's beside it, and never stays for any
  // other reason.
  claim result == ((old self).chosen_step(ground, luck) is not none)
  claim @heading == ((old self).chosen_step(ground, luck) else old @heading)
  claim if result { (old @cell).toward(@heading) == @cell }
  claim @leader
    == if old @is_resting() or (old self).is_following(ground) { old @leader } else { none }

  // **A call draws no ant out of a party,** and none that's resting or beyond its scent.
  claim @is_answering
    == (not @is_resting() and @leader is none and ground.at(old @cell).call is not none)

  @is_answering = false
  if @is_resting() { return false }
  @heading = @pick_direction(ground, luck) else return false
  @cell = @cell.toward(@heading) else panic("an ant never steps off the map")
  if @leader is none { @track.add(@cell) }
  true
}

fn Ant.pick_direction(edit self, ground: Ground, luck: u64) -> Direction? {
  if @leader is some(leader) {
    match next_step_behind(ground, @cell, leader) {
      :step(direction) => return direction
      :stay => return none
      :lost => @leader = none
    }
  }

  answer = next_step_to_call(ground, @cell, @heading)
  @is_answering = answer is not :lost
  match answer {
    :step(direction) => direction
    :stay => none
    :lost => next_step(ground, @cell, @heading, @mood(), luck)
  }
}

// Passes one tick. Returns true if the ant brought a crumb home.
pub fn Ant.live(edit self, edit ground: Ground, edit rng: Rng) -> Bool {
  require @stamina > 0

  claim @cell == old @cell
    or (@cell.steps_to(old @cell) == 1 and not (old ground).at(@cell).is_blocked())

  // **The track is true.** It gains each step, and starts again at food or home or in a party.
  claim if (old ground).at(@cell).is_haven() or @leader is not none {
    @track.cells.size == 0
  } else {
    @track.cells == if @cell == old @cell { old @track.cells } else { old @track.cells + [@cell] }
  }

  // **Stamina is a countdown.** Away from food and home, an ant loses exactly 1 for each tick.
  claim if (old ground).at(@cell).is_haven() { @stamina > 0 } else { @stamina == old @stamina - 1 }
  claim (@time_away == 0) == (old ground).at(@cell).is_haven()

  // **It's blind.** `twins_stay_twins` proves that of `a_tick_later`.
  claim identical(self, (old self).a_tick_later(old ground, old rng))

  came_from = ground.at(@cell).terrain
  if @walk(ground, rng.next()) { ground.strengthen_trail(@cell, @scent()) }
  was_laden = @is_laden
  @respond_to(ground.at(@cell).terrain, came_from, edit rng)
  if @is_laden and not was_laden { ground.take_crumb(@cell, edit rng) }
  was_laden and not @is_laden
}

// The part of a tick that comes after the step. It's given what's underfoot, and never the map.
fn Ant.respond_to(edit self, terrain: Terrain, came_from: Terrain, edit rng: Rng) {
  require @stamina > 0

  if @is_resting() { @rest_left -= 1 }
  @tire_or_feed(terrain, edit rng)

  // A party breaks up when it gets to food or home.
  if terrain is :camp | :food and terrain != came_from { @leader = none }
  match terrain {
    :camp if came_from is not :camp => {
      if not @is_answering { @go_to_rest(edit rng) }
      @is_laden = false
    }
    :food if not @is_laden => {
      @is_laden = true
      @heading = @heading.turned(4)
    }
    :camp | :food | :soil | :rock => {}
  }
}

fn Ant.tire_or_feed(edit self, terrain: Terrain, edit rng: Rng) {
  require @stamina > 0

  if terrain is :camp | :food {
    @stamina = rng.between(least_full_stamina, most_full_stamina)
    @time_away = 0
    @track.forget()
  } else {
    @stamina -= 1
    @time_away += 1
  }
}

// ## Parties

pub fn Ant.join_party(edit self, leader: Name) {
  // Leading a caught ant away draws it out. Leading any other earns nothing.
  claim @plight
    == if old @plight is some(was) and was.is_caught {
      Plight { mill: was.mill, is_caught: false, drawn_by: leader }
    } else {
      old @plight
    }

  claim @leader == leader and @cell == old @cell and @stamina == old @stamina

  @wake()
  @feel_pull_of(leader)
  @get_clear()
  @track.forget()
  @leader = leader
}

pub fn Ant.leave_party(edit self) { @leader = none }

// ## Mills

pub fn Ant.is_caught(self) -> Bool { @plight?.is_caught else false }

pub fn Ant.is_caught_in(self, mill: Int) -> Bool { @is_caught() and @plight?.mill == mill }

// The loop that the ant is circling. One that has starved isn't circling any.
pub fn Ant.current_loop(self) -> Loop? {
  if @stamina > 0 { @track.current_loop() } else { none }
}

pub fn Ant.get_caught(edit self, mill: Int, lap: Int) {
  // **No false alarms.** This is the only way into a mill.
  proved require ends_in_two_laps(@track.cells, lap)
  claim @is_caught_in(mill) and @plight?.drawn_by is none

  @plight = Plight { mill }  // Any scout who drew it out before has failed to save it.
}

pub fn Ant.note_loop(edit self, lap: Size) {
  proved require ends_in_two_laps(@track.cells, lap)

  @track.note_loop(lap)
}

pub fn Ant.feel_pull_of(edit self, scout: Name) {
  // **The last scout to act on a caught ant is the one who drew it out.** Once it's out, nobody
  // else can take the credit.
  claim @plight
    == if old @plight is some(was) and was.is_caught {
      Plight { mill: was.mill, is_caught: true, drawn_by: scout }
    } else {
      old @plight
    }

  if edit @plight is some(plight) and plight.is_caught { plight.drawn_by = scout }
}

pub fn Ant.lose_helper(edit self) {
  claim @plight == (old @plight).map(was => Plight { ..was, drawn_by: none })

  if edit @plight is some(plight) { plight.drawn_by = none }
}

pub fn Ant.get_clear(edit self) {
  claim @plight == (old @plight).map(was => Plight { ..was, is_caught: false })

  if edit @plight is some(plight) { plight.is_caught = false }
}

pub spec fn Ant.has_fed_or_starved(self) -> Bool { @stamina == 0 or @time_away == 0 }

// Ends the plight of an ant that has just starved or fed, and returns its mill's number and its
// fate.
pub fn Ant.settle(edit self) -> (Int, Fate)? {
  // **An ant is settled once,** and it's a rescue only if it's alive and has just fed.
  claim (result is not none) == (old @plight is not none and @has_fed_or_starved())
  claim if result is some((mill, fate)) {
    @plight is none
      and (old @plight)?.mill == mill
      and (fate is :starved) == (@stamina == 0)
      and if fate is :rescued(scout) { (old @plight)?.drawn_by == scout }
      and if fate is :escaped_alone { (old @plight)?.drawn_by is none }
  } else {
    @plight == old @plight
  }

  if @stamina > 0 and @time_away > 0 { return none }
  plight = try @plight.take()
  if @stamina == 0 { return (plight.mill, :starved) }
  (plight.mill, if plight.drawn_by is some(scout) { :rescued(scout) } else { :escaped_alone })
}
