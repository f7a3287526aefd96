// The colony and the ground that it lives on, a tick at a time.
import random { Rng }
import ./ant { Ant }
import ./ground { Ground }

const crumbs_per_egg = 10
const ticks_per_free_egg = 4  // The queen lays a few eggs unfed, so a colony can always recover.

pub type Colony {
  pub ground: Ground,
  pub readonly ants: List<Ant> = [],
  pub readonly hatched: Size = 0,
  pub readonly starved: Size = 0,
  pub readonly larder: Size = 0,  // in crumbs
  pub readonly age: Size = 0,     // in ticks
  full_size: Size,
  rng: Rng,
}
  // **No ant vanishes or is doubled.** Each that has hatched is either alive or counted as starved.
  claim @ants.size + @starved == @hatched

pub fn Colony.new(seed: Int, full_size: Size) -> Colony {
  var rng = random.new(seed)
  var colony = Colony { ground: Ground.generate(edit rng), full_size, rng }
  for _ in 0..full_size { colony.hatch() }

  colony
}

pub fn Colony.tick(edit self) {
  @age += 1
  @ground.fade_scents()
  for edit ant in @ants {
    if ant.live(edit @ground, edit @rng) { @larder += 1 }
  }

  @bury_starved()
  @lay_egg()
}

fn Colony.bury_starved(edit self) {
  @starved += @ants.count(ant => ant.stamina == 0)
  @ants.retain(ant => ant.stamina > 0)
}

fn Colony.lay_egg(edit self) {
  if @ants.size >= @full_size { return }
  if @larder >= crumbs_per_egg {
    @larder -= crumbs_per_egg
    @hatch()
  } else if @age % ticks_per_free_egg == 0 {
    @hatch()
  }
}

fn Colony.hatch(edit self) {
  @ants.push(Ant.hatch(@ground.camp, edit @rng))
  @hatched += 1
}
