// The colony and the ground that it lives on, a tick at a time.
import random { Rng }
import ./ant { Ant }
import ./beetles { Beetles }
import ./census
import ./credit
import ./goal { Tally }
import ./grid { Cell }
import ./ground { Caller, Ground }
import ./mills { Mills }
import ./name { Name }

pub const ticks_per_camp = 720
const rain_warning_ticks = 60  // how long before a move the scouts are told
pub const full_party = 40
const crumbs_per_egg = 10
const most_eggs = 3  // in a tick

// What players are told as it happens.
pub type News =
  | rain_is_near(ticks: Int)
  | camp_moved(Cell)
  | camp_ended(Tally)
  | mill(mills.News)
  | beetle(beetles.News)

pub type Colony {
  pub ground: Ground,
  pub readonly ants: List<Ant> = [],
  pub readonly mills: Mills,
  pub readonly beetles: Beetles,
  pub readonly hatched: Size = 0,
  pub readonly starved: Size = 0,
  pub readonly larder: Size = 0,  // in crumbs
  pub readonly age: Size = 0,  // in ticks
  pub readonly bereaved: Set<Name> = Set(),  // the scouts whose ants starved in the latest tick
  pub readonly first_deaths: Map<Name, Int> = Map(),  // of the parties, after the latest tick
  callers: List<Caller> = [],  // for the next tick
  camp_number: Int,
  starved_earlier: Size = 0,  // in the camps before this one
  full_size: Size,
  rng: Rng,
}
  // **No ant vanishes or is doubled.** Each that has hatched is either alive or counted as starved.
  claim @ants.size + @starved == @hatched

// Its mills and camps are numbered from after the last ones.
pub fn Colony.new(
  seed: Int,
  full_size: Size,
  last_mill_number: Int = 0,
  last_camp_number: Int = 0,
) -> Colony {
  var rng = random.new(seed)
  var colony = Colony {
    ground: Ground.generate(edit rng),
    mills: Mills(last_mill_number),
    beetles: Beetles(seed),
    camp_number: last_camp_number + 1,
    full_size,
    rng,
  }

  for _ in 0..full_size { colony.hatch() }

  colony
}

pub fn Colony.camp_age(self) -> Int { @age % ticks_per_camp }

pub fn Colony.ticks_until_move(self) -> Int { ticks_per_camp - @camp_age() }

pub fn Colony.tick(edit self) -> List<News> {
  // **Each starved ant counts in exactly one camp.** This tick's dead are added to the camp's. At a
  // move, they all go into its result, and the next camp starts with none.
  spec counted_before = old @starved - (old self).tally().starved
  claim if @camp_age() == 0 {
    result.last() is some(:camp_ended(ended))
      and ended.camp == old @camp_number
      and ended.starved == @starved - counted_before
      and @tally().camp == ended.camp + 1
      and @tally().starved == 0
      and @tally().carriers.is_empty()
  } else {
    @tally().camp == old @camp_number and @tally().starved == @starved - counted_before
  }

  var news = List<News>()
  @ground.spread_calls(replace(edit @callers, []))
  credit.notice_scouts(edit @ants, @mills.turning, @ground)
  for event in @beetles.spoil_and_fall(@camp_age() + 1, @ground) { news.push(:beetle(event)) }

  @age += 1
  if @ticks_until_move() == rain_warning_ticks { news.push(:rain_is_near(rain_warning_ticks)) }
  if @camp_age() == 0 {
    @move_camp()
    news.push(:camp_moved(@ground.camp))
  }

  @ground.fade_scents()
  party_indexes = @beetles.party_indexes(@ants)
  for edit ant in @ants {
    if ant.live(edit @ground, edit @rng) { @larder += 1 }
  }

  for event in @beetles.carry(party_indexes, @ants, @ground) { news.push(:beetle(event)) }
  for event in @mills.review(edit @ants, @ground) { news.push(:mill(event)) }

  @bury_starved()
  @lay_eggs()
  @first_deaths = census.first_deaths(@ants)
  if @camp_age() == 0 { news.push(:camp_ended(@end_camp())) }
  news
}

// How this camp has done so far.
pub fn Colony.tally(self) -> Tally {
  claim result.carriers.size == @beetles.fallen.count(beetle => beetle.state is :home(_))
  claim 100 * result.most_starved <= @full_size < 100 * (result.most_starved + 1)

  Tally {
    camp: @camp_number,
    carriers: @beetles.credited(),
    starved: @starved - @starved_earlier,
    most_starved: @full_size / 100,
  }
}

fn Colony.end_camp(edit self) -> Tally {
  tally = @tally()
  @camp_number += 1
  @starved_earlier = @starved
  @beetles.begin_camp()
  tally
}

fn Colony.move_camp(edit self) {
  @ground.move_camp(edit @rng)
  @larder = 0  // It's eaten on the march.
  for edit ant in @ants { ant.wake() }
}

fn Colony.bury_starved(edit self) {
  @starved += @ants.count(ant => ant.stamina == 0)
  @bereaved = Set.of(@ants.filter_map(ant => if ant.stamina == 0 { ant.leader } else { none }))
  @ants.retain(ant => ant.stamina > 0)
}

// The first egg needs no food, so that a colony that nobody looks after doesn't dwindle for good.
fn Colony.lay_eggs(edit self) {
  for egg in 0..most_eggs {
    cost = if egg == 0 { 0 } else { crumbs_per_egg }
    if @ants.size >= @full_size or @larder < cost { return }
    @larder -= cost
    @hatch()
  }
}

fn Colony.hatch(edit self) { @add_ant(Ant.hatch(@ground.camp, edit @rng)) }

pub fn Colony.add_ant(edit self, take ant: Ant) {
  @ants.push(ant)
  @hatched += 1
}

// ## Parties

// Whether a scout had a party after the latest tick. That's quick to ask, where `party_size` has to
// count. They differ only from a scout's own `recruit` or `dismiss` until the end of that tick, and
// a scout who does either has already taken its step.
pub fn Colony.has_party(self, leader: Name) -> Bool { @first_deaths.has(leader) }

pub fn Colony.party_size(self, leader: Name) -> Size { @ants.count(ant => ant.leader == leader) }

// Draws ants toward `cell` for the next tick only, so that no call can outlast its order.
pub fn Colony.call(edit self, scout: Name, cell: Cell) { @callers.push(Caller { scout, cell }) }

// Adds the ants beside `cell` to a scout's party, as far as there's room. The weakest come first.
pub fn Colony.recruit(edit self, leader: Name, cell: Cell, is_call: Bool = false) {
  // **No ant is taken from another party,** and only one that's beside the scout joins.
  claim @ants.size == old @ants.size and every i, was in old @ants {
    @ants[i].leader == was.leader
      or (was.leader is none and @ants[i].leader == leader and was.cell.steps_to(cell) <= 1)
  }

  // **No party grows past 40.**
  claim @ants.count(ant => ant.leader == leader) <= 40

  room = full_party - @party_size(leader)
  if room == 0 { return }

  // At a mill, passers-by would take the places of the ants that the scout came for.
  is_at_mill = @mills.turning.any(mill => mill.ring.is_within(1, cell))
  var willing = List<Size>()
  for index, ant in @ants {
    invariant every i in willing {
      i < index and @ants[i].leader is none and @ants[i].cell.steps_to(cell) <= 1
    }

    if is_at_mill and not ant.is_caught() { continue }
    steps = ant.cell.steps_to(cell)
    if ant.leader is not none or steps > 1 { continue }

    // A caller waits until the calls have spread, and leaves an ant that's nearer to another.
    if not is_call or @ground.at(ant.cell).call?.steps == steps { willing.push(index) }
  }

  willing.sort_by_int(index => @ants[index].stamina)
  for index in willing.first_items(room) { @ants[index].join_party(leader) }
}

pub fn Colony.dismiss(edit self, leader: Name) {
  for edit ant in @ants {
    if ant.leader == leader { ant.leave_party() }
  }
}

pub fn Colony.lift_beetle(edit self, leader: Name, cell: Cell) -> Int? {
  proved require not @beetles.is_carrier(leader)

  @beetles.lift(leader, cell, @ants)
}

pub fn Colony.drop_beetle(edit self, leader: Name) { @beetles.drop_from(leader) }
