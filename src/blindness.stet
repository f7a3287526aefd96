// The proof that an ant's whole tick depends only on what's beside it. The game never runs this.
part of ant

// The two are alike in all that an ant knows of itself. That leaves out where it is, and `track`
// and `plight`, which are the server's notes on it.
pub spec fn Ant.is_twin_of(self, other: Ant) -> Bool {
  @heading == other.heading
    and @stamina == other.stamina
    and @is_laden == other.is_laden
    and @leader == other.leader
    and @is_answering == other.is_answering
    and @rest_left == other.rest_left
    and @time_away == other.time_away
    and @is_explorer == other.is_explorer
}

// The ant as it will be after its next tick. `live` is proved to agree.
fn Ant.a_tick_later(self, ground: Ground, rng: Rng) -> Ant {
  require @stamina > 0

  (luck, rng_left) = draw(rng)
  walked = @after_walking(ground, luck)
  walked.after_responding(ground.at(walked.cell).terrain, ground.at(@cell).terrain, rng_left)
}

fn draw(take rng: Rng) -> (u64, Rng) {
  luck = rng.next()
  (luck, rng)
}

fn Ant.after_walking(self, ground: Ground, luck: u64) -> Ant {
  var ant = copy self
  _ = ant.walk(ground, luck)
  ant
}

fn Ant.after_responding(self, terrain: Terrain, came_from: Terrain, rng: Rng) -> Ant {
  require @stamina > 0

  var ant = copy self, luck = copy rng
  ant.respond_to(terrain, came_from, edit luck)
  ant
}

spec fn is_same_move(from: Cell, to: Cell, other_from: Cell, other_to: Cell) -> Bool {
  to.x - from.x == other_to.x - other_from.x and to.y - from.y == other_to.y - other_from.y
}

proof fn twins_walk_alike(ant: Ant, ground: Ground, twin: Ant, other: Ground, luck: u64) {
  require ant.is_twin_of(twin), steering.look_alike(ground, ant.cell, other, twin.cell)
  require ant.after_walking(ground, luck) returns _, twin.after_walking(other, luck) returns _

  spec walked = ant.after_walking(ground, luck)
  spec twin_walked = twin.after_walking(other, luck)
  claim walked.is_twin_of(twin_walked)
  claim is_same_move(ant.cell, walked.cell, twin.cell, twin_walked.cell)
  claim ground.at(walked.cell).terrain == other.at(twin_walked.cell).terrain

  steering.only_what_is_near_matters(
    ground,
    ant.cell,
    other,
    twin.cell,
    ant.heading,
    ant.mood(),
    luck,
  )
  steering.only_near_calls_matter(ground, ant.cell, other, twin.cell, ant.heading)
  if ant.leader is some(leader) {
    steering.only_near_footprints_matter(ground, ant.cell, other, twin.cell, leader)
  }
}

proof fn twins_respond_alike(ant: Ant, twin: Ant, terrain: Terrain, came_from: Terrain, rng: Rng) {
  require ant.is_twin_of(twin), ant.stamina > 0
  claim if ant.after_responding(terrain, came_from, rng) returns one {
    if twin.after_responding(terrain, came_from, rng) returns other { one.is_twin_of(other) }
  }
}

// **Followers are blind for the whole of a tick.** Put twins anywhere, on two grounds that differ
// in any way beyond the cells beside them, and give them the same luck. They make the same move,
// and they're still twins afterward.
pub proof fn twins_stay_twins(ant: Ant, ground: Ground, twin: Ant, other: Ground, rng: Rng) {
  require ant.stamina > 0,
    ant.is_twin_of(twin),
    steering.look_alike(ground, ant.cell, other, twin.cell)
  require ant.a_tick_later(ground, rng) returns _, twin.a_tick_later(other, rng) returns _
  claim ant.a_tick_later(ground, rng).is_twin_of(twin.a_tick_later(other, rng))
  claim is_same_move(
    ant.cell,
    ant.a_tick_later(ground, rng).cell,
    twin.cell,
    twin.a_tick_later(other, rng).cell,
  )

  (luck, rng_left) = draw(rng)
  twins_walk_alike(ant, ground, twin, other, luck)
  walked = ant.after_walking(ground, luck)
  twin_walked = twin.after_walking(other, luck)
  twins_respond_alike(
    walked,
    twin_walked,
    ground.at(walked.cell).terrain,
    ground.at(ant.cell).terrain,
    rng_left,
  )
}
