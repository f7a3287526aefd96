// A whole game for a test to play, with its players' reports and news as they would read them.
import shared_state { Tx }
import ./beetles { Beetle }
import ./chronicle { Delivery }
import ./colony { Colony }
import ./game { Game, edit_colony, game_around, place_scout }
import ./grid { Cell }
import ./name { Name }
import ./orders { Order }
import ./pace { Pace, usual_pace }
import ./scout { Scout }
import ./staging { add_ants, at, empty_colony, run }

// ## Setting it up

pub data Scene { game: Game }

// ann and bo have joined the game. They stand at the camp, unless they're given other places.
pub fn Scene.new(
  take colony: Colony,
  ann: Cell? = none,
  bo: Cell? = none,
  pace: Pace = usual_pace,
) -> Scene {
  var scene = Scene { game: game_around(colony, pace) }
  scene.join("ann", ann)
  scene.join("bo", bo)
  scene
}

// The colony that `--seed` gives.
pub fn usual_colony(seed: Int) -> Colony { Colony(seed, 3_000) }

// An empty colony in which beetle 1 has just fallen, with that many ants at the camp.
pub fn colony_with_beetle(ants: Int) -> Colony {
  var colony = empty_colony()
  _ = run(edit colony, 40)
  add_ants(edit colony, at(10, 10), ants)
  colony
}

pub fn Scene.join(edit self, name: Name, place: Cell? = none) {
  expect @game.join(name)
  if place is some(cell) { place_scout(edit @game, name, cell) }
}

pub fn Scene.edit_colony(edit self, change: nonblocking fn(edit Colony)) {
  edit_colony(edit @game, change)
}

pub fn Scene.add_ants(edit self, cell: Cell, count: Int) {
  @edit_colony(colony => add_ants(edit colony, cell, count))
}

// ## Playing it

// Gives the orders, lets time pass, and returns the lines that the player has been sent.
pub fn Scene.play(edit self, name: Name, plan: [Order], ticks: Int) -> List<Text> {
  for order in plan { expect @game.give_order(name, order) }

  var tx = Tx.for_test()
  for _ in 0..ticks { @game.tick(edit tx) }

  @game.take_outbox(name).text.lines().map(line => copy line)
}

// Plays until the player is sent a line that begins with those words, and returns all it was sent.
pub fn Scene.play_until(edit self, name: Name, plan: [Order], words: Str) -> List<Text> {
  var told = @play(name, plan, 0)
  for _ in 0..720 {
    latest = @play(name, [], 1)
    told += latest
    if latest.any(line => line.starts_with(words)) { return told }
  }

  panic("that line never came")
}

pub const lift_a_beetle: List<Order> = [:lead, :go(:beetle(none)), :lift]

// ## Looking at it

pub fn Scene.colony(self) -> read Colony { @game.colony }

pub fn Scene.scout(self, name: Name) -> Scout {
  @game.all_scouts().first_where(scout => scout.name == name) else panic("that scout is here")
}

pub fn Scene.ann(self) -> Cell { @scout("ann").cell }

pub fn Scene.beetle(self, number: Int) -> Beetle { @colony().beetles.fallen[number - 1] }

pub fn Scene.deliveries_to_save(self) -> List<Delivery> {
  @game.facts_to_save().filter_map(fact => if fact is :beetle(delivery) { delivery } else { none })
}

// The lines that are a scout's own reports, without the news.
pub fn reports_in(told: [Text]) -> List<Text> { told.filter(line => line.starts_with(">")) }
