// The beetles that fall during one camp. Times are in ticks since the camp was made.
import random { Rng }
import ./colony { ticks_per_camp }
import ./grid { Cell, all_cells, walking_distances }
import ./ground { Ground }

pub const beetles_per_camp = 5
const first_fall = 40
const ticks_between_falls = 120
const fresh_ticks = 240

// These are in steps from the camp.
const nearest_fall = 15
const farthest_fall = 25

pub type State = lying | spoiled

pub type Beetle {
  pub readonly number: Int,
  pub readonly cell: Cell,
  pub readonly spoils_at: Int,
  pub readonly state: State = :lying,
}

pub type News = fell(number: Int, place: Cell, ticks_left: Int) | spoiled(number: Int)

pub fn Beetle.has_ended(self) -> Bool { @state is :spoiled }

fn Beetle.spoil_if_due(edit self, now: Int) -> News? {
  if @has_ended() or now < @spoils_at { return none }
  @state = :spoiled
  :spoiled(@number)
}

pub type Beetles {
  pub readonly fallen: List<Beetle> = [],  // in order, with those that have ended
  rng: Rng,
}

// Beetles have luck of their own, so that they make no difference to what a seed's ants do.
pub fn Beetles.new(seed: Int) -> Beetles { Beetles { rng: random.stream(seed, 1) } }

pub fn Beetles.on_the_map(self) -> List<Beetle> { @fallen.filter(beetle => not beetle.has_ended()) }

pub fn Beetles.begin_camp(edit self) { @fallen.clear() }

// Call this at every tick, before the ants step.
pub fn Beetles.spoil_and_fall(edit self, now: Int, ground: Ground) -> List<News> {
  var news = List<News>()
  for edit beetle in @fallen {
    if beetle.spoil_if_due(now) is some(event) { news.push(event) }
  }

  if @fallen.size < beetles_per_camp and now == first_fall + @fallen.size * ticks_between_falls {
    beetle = Beetle {
      number: @fallen.size + 1,
      cell: pick_landing(ground, edit @rng),
      spoils_at: min(now + fresh_ticks, ticks_per_camp),
    }

    news.push(:fell(beetle.number, beetle.cell, beetle.spoils_at - now))
    @fallen.push(beetle)
  }

  news
}

fn pick_landing(ground: Ground, edit rng: Rng) -> Cell {
  in_range = all_cells().filter(cell => nearest_fall <= cell.steps_to(ground.camp) <= farthest_fall)
  sites = in_range.filter(cell => ground.at(cell).is_open_soil())
  distances = walking_distances(
    ground.camp,
    cell => ground.at(cell).is_open_soil() or ground.at(cell).terrain is :camp,
  )

  // If scouts have walled the camp in with leaves, they'll have to open a way again.
  rng.choice(sites.filter(cell => distances[cell.index()] is not none))
    else rng.choice(sites)
    else panic("the rocks, piles and leaves are too few to fill the map")
}
