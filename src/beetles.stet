// The beetles that fall during one camp. Times are in ticks since the camp was made.
import random { Rng }
import ./ant { Ant }
import ./colony { ticks_per_camp }
import ./grid { Cell, all_cells, walking_distances }
import ./ground { Ground }
import ./name { Name }

pub const beetles_per_camp = 5
pub const fewest_bearers = 20
const first_fall = 40
const ticks_between_falls = 120
const fresh_ticks = 240

// These are in steps from the camp.
const nearest_fall = 15
const farthest_fall = 25

pub type State = lying | carried(by: Name) | home(by: Name) | spoiled

pub type Beetle {
  pub readonly number: Int,
  pub readonly cell: Cell,
  pub readonly spoils_at: Int,
  pub readonly state: State = :lying,
}

pub type News =
  | fell(number: Int, place: Cell, ticks_left: Int)
  | spoiled(number: Int)
  | dropped(number: Int, place: Cell, by: Name)
  | home(number: Int, by: Name)

pub fn Beetle.has_ended(self) -> Bool { @state is :home(_) | :spoiled }

pub fn Beetle.lies_beside(self, cell: Cell) -> Bool {
  @state is :lying and @cell.steps_to(cell) <= 1
}

spec fn Beetle.may_become(self, later: Beetle) -> Bool {
  if @has_ended() { return later == self }
  later.number == @number and if later.state is :home(scout) { @state == :carried(scout) }
}

fn Beetle.spoil_if_due(edit self, now: Int) -> News? {
  if @has_ended() or now < @spoils_at { return none }
  @state = :spoiled
  :spoiled(@number)
}

pub type Beetles {
  pub readonly fallen: List<Beetle> = [],  // in order, with those that have ended
  rng: Rng,
}
  // **A beetle ends once,** and stays as it ended until the next camp clears them all away. It
  // comes home only for the scout who was carrying it.
  claim every method {
    @fallen.is_empty()
      or (@fallen.size >= old @fallen.size
        and every i, was in old @fallen { was.may_become(@fallen[i]) })
  }

// Beetles have luck of their own, so that they make no difference to what a seed's ants do.
pub fn Beetles.new(seed: Int) -> Beetles { Beetles { rng: random.stream(seed, 1) } }

pub fn Beetles.on_the_map(self) -> List<Beetle> { @fallen.filter(beetle => not beetle.has_ended()) }

// The scout who is credited with each beetle that has come home.
pub fn Beetles.credited(self) -> List<Name> {
  @fallen.filter_map(beetle => if beetle.state is :home(scout) { scout } else { none })
}

pub fn Beetles.begin_camp(edit self) { @fallen.clear() }

// Call this at every tick, before the ants step.
pub fn Beetles.spoil_and_fall(edit self, now: Int, ground: Ground) -> List<News> {
  // None outlasts its time, and none comes home by falling.
  claim every i, was in old @fallen {
    @fallen[i].has_ended() == (was.has_ended() or now >= was.spoils_at)
  }

  claim every i in old @fallen.size..@fallen.size { @fallen[i].state is :lying }

  var news = List<News>()
  for edit beetle in @fallen {
    if beetle.spoil_if_due(now) is some(event) { news.push(event) }
  }

  if @fallen.size < beetles_per_camp and now == first_fall + @fallen.size * ticks_between_falls {
    beetle = Beetle {
      number: @fallen.size + 1,
      cell: pick_landing(ground, edit @rng),
      spoils_at: min(now + fresh_ticks, ticks_per_camp),
    }

    news.push(:fell(beetle.number, beetle.cell, beetle.spoils_at - now))
    @fallen.push(beetle)
  }

  news
}

fn pick_landing(ground: Ground, edit rng: Rng) -> Cell {
  in_range = all_cells().filter(cell => nearest_fall <= cell.steps_to(ground.camp) <= farthest_fall)
  sites = in_range.filter(cell => ground.at(cell).is_open_soil())
  distances = walking_distances(
    ground.camp,
    cell => ground.at(cell).is_open_soil() or ground.at(cell).terrain is :camp,
  )

  // If scouts have walled the camp in with leaves, they'll have to open a way again.
  rng.choice(sites.filter(cell => distances[cell.index()] is not none))
    else rng.choice(sites)
    else panic("the rocks, piles and leaves are too few to fill the map")
}

// ## Carrying

pub fn Beetles.is_carrier(self, scout: Name) -> Bool {
  @fallen.any(beetle => beetle.state == :carried(scout))
}

spec fn Beetle.is_liftable(self, scout: Name, from: Cell, ants: [Ant]) -> Bool {
  @state is :lying
    and @cell.steps_to(from) <= 1
    and ants.count(ant => ant.leader == scout and ant.cell.steps_to(@cell) <= 1) >= 20
}

// Returns the number of the beetle that the party of a scout at `cell` has lifted, if it could.
pub fn Beetles.lift(edit self, scout: Name, cell: Cell, ants: [Ant]) -> Int? {
  proved require not @is_carrier(scout)

  // **It takes a scout and twenty of its party,** and those are enough.
  claim (result is none)
    == every beetle in old @fallen { not beetle.is_liftable(scout, cell, ants) }
  claim every i, was in old @fallen {
    @fallen[i] == was
      or (was.is_liftable(scout, cell, ants)
        and @fallen[i] == Beetle { ..was, state: :carried(scout) })
  }

  claim @is_carrier(scout) == (result is not none)

  index = try @fallen.find_where(
    beetle => beetle.lies_beside(cell) and party_beside(beetle.cell, scout, ants) >= fewest_bearers
  )
  @fallen[index].state = :carried(scout)
  @fallen[index].number
}

fn party_beside(cell: Cell, scout: Name, ants: [Ant]) -> Int {
  ants.count(ant => ant.leader == scout and ant.cell.steps_to(cell) <= 1)
}

pub fn Beetles.drop_from(edit self, scout: Name) {
  for edit beetle in @fallen {
    if beetle.state == :carried(scout) { beetle.state = :lying }
  }
}

// For each beetle, the indexes of the ants in the party that's carrying it. Note these before the
// ants step, since the step that takes one into the camp also takes it out of its party.
pub fn Beetles.party_indexes(self, ants: [Ant]) -> List<List<Size>> {
  @fallen.map(beetle => beetle.party_indexes(ants))
}

fn Beetle.party_indexes(self, ants: [Ant]) -> List<Size> {
  :carried(scout) = @state else return []
  var party = List<Size>()
  for index, ant in ants {
    if ant.leader == scout { party.push(index) }
  }

  party
}

// Call this at every tick, after the ants step and before the starved are buried.
pub fn Beetles.carry(
  edit self,
  party_indexes: [List<Size>],
  ants: [Ant],
  ground: Ground,
) -> List<News> {
  var news = List<News>()
  for index, edit beetle in @fallen {
    if beetle.go_with(party_indexes[index], ants, ground) is some(event) { news.push(event) }
  }

  news
}

// Whether an ant that was in a scout's party before its step still counts. One that lost the scent
// and then strayed into the camp has no footprint under it.
fn is_bearing(ant: Ant, scout: Name, ground: Ground) -> Bool {
  patch = ground.at(ant.cell)
  was_led_home = patch.terrain is :camp and patch.footprint_of(scout) > 0
  ant.stamina > 0 and (ant.leader == scout or was_led_home)
}

// A beetle keeps to the front of its party, where the scout's scent is freshest.
fn Beetle.go_with(edit self, party: [Size], ants: [Ant], ground: Ground) -> News? {
  claim (old self).may_become(self) and @cell.steps_to(old @cell) <= 1

  // **It's really carried.** It stays where it was unless twenty of the party are with it, alive.
  claim match @state {
    :carried(scout) | :home(scout) if old @state is :carried(_) => old @state == :carried(scout)
      and party.count(index => ants[index].stamina > 0 and ants[index].cell.steps_to(@cell) <= 1)
        >= 20
      and (@state is :home(_)) == (ground.at(@cell).terrain is :camp)
    else => @cell == old @cell
  }

  // Its coming home is announced just when it happens, under its carrier's name.
  claim every scout: Name {
    (result == :home(@number, scout)) == (@state == :home(scout) and not old @has_ended())
  }

  :carried(scout) = copy @state else return none
  bearers = party.filter(index => is_bearing(ants[index], scout, ground))
  holds = @cell.surroundings(1).filter(cell => can_hold(cell, bearers, ants))
  @cell = holds.max_by(cell => ground.at(cell).footprint_of(scout)) else {
    @state = :lying
    return :dropped(@number, @cell, scout)
  }

  if ground.at(@cell).terrain is not :camp { return none }
  @state = :home(scout)
  :home(@number, scout)
}

fn can_hold(cell: Cell, bearers: [Size], ants: [Ant]) -> Bool {
  bearers.any(index => ants[index].cell == cell)
    and bearers.count(index => ants[index].cell.steps_to(cell) <= 1) >= fewest_bearers
}
