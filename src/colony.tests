import ./grid { Direction, all_cells }
import ./ground { Pile }
import ./orders { Order, Place }
import ./record { Record }
import ./referee { Referee }
import ./scout { Scout }
import ./staging { at, empty_colony, run, stage_ring }

test "left alone, a colony finds food and brings it home" {
  var colony = Colony(each(1..=3), 300)
  for _ in 0..300 { _ = colony.tick() }
  expect colony.larder > 100 and colony.ants.size == 300
}

test "a colony with no ants left recovers" {
  var colony = Colony { ..Colony(1, 0), full_size: 10 }
  for _ in 0..100 { _ = colony.tick() }
  expect colony.ants.size == 10
}

test "the camp moves on time, after a warning, and the ants find it again" {
  var colony = Colony(1, 200), told = List<(Int, News)>()
  first_camp = colony.ground.camp
  for _ in 0..1_000 {
    for news in colony.tick() {
      if news is :rain_is_near(_) | :camp_moved(_) { told.push((colony.age, news)) }
    }
  }

  expect told == [(660, :rain_is_near(60)), (720, :camp_moved(colony.ground.camp))]
  expect colony.ground.camp.steps_to(first_camp) >= 16
  expect colony.ground.at(first_camp).terrain is not :camp
  expect colony.larder > 0
}

test "an ant that starves around a move counts in exactly one camp" {
  death = each(719, 720, 721)
  var colony = empty_colony()
  for cell in at(40, 20).surroundings(1) { colony.ground.add_rock(cell) }
  _ = run(edit colony, death - 600)
  colony.add_ant(Ant(at(40, 20), :n))

  var counts = List<(Int, Int)>()
  for news in run(edit colony, 1_400) {
    if news is :camp_ended(tally) { counts.push((tally.camp, tally.starved)) }
  }

  expect counts == if death <= 720 { [(1, 1), (2, 0)] } else { [(1, 0), (2, 1)] }
  expect colony.tally() == Tally { camp: 3, most_starved: 0 }
}

// ## Calls

fn Colony.call_for(edit self, cell: Cell, ticks: Int) {
  for _ in 0..ticks {
    @call("ann", cell)
    _ = @tick()
  }
}

test "a call draws each ant within five cells straight in, whatever else it smells" {
  scout = each(at(40, 14), at(71, 0))
  var colony = empty_colony()
  for cell in scout.surroundings(5) {
    for heading in Direction.all { colony.add_ant(Ant(cell, heading)) }
  }

  for cell in scout.surroundings(6) {
    if cell.steps_to(scout) >= 5 { colony.ground.lay_lure(cell, "bo") }
  }

  for _ in 0..5 {
    before = colony.ants.map(ant => ant.cell.steps_to(scout))
    colony.call_for(scout, 1)
    expect colony.ants.map(ant => ant.cell.steps_to(scout))
      == before.map(steps => if steps > 1 { steps - 1 } else { steps })
  }
}

test "a call makes no difference to an ant six cells away" {
  var colony = empty_colony()
  for heading in Direction.all { colony.add_ant(Ant(at(46, 14), heading)) }
  var quiet = copy colony
  colony.call_for(at(40, 14), 1)
  _ = quiet.tick()
  expect colony.ants == quiet.ants
}

test "a called ant comes around rocks, out from under a leaf, and across food or the camp" {
  var colony = empty_colony()
  for x in 12..=16 { colony.ground.add_rock(at(x, 7)) }
  colony.ground.add_leaf(at(19, 10))
  colony.ground.add_pile(Pile { center: at(14, 13), crumbs: 999 })
  for (x, y) in [(14, 6), (19, 10), (14, 15), (9, 8)] { colony.add_ant(Ant(at(x, y), :se)) }
  colony.call_for(at(14, 10), 5)
  expect colony.ants.all(ant => ant.cell.steps_to(at(14, 10)) == 1)
}

test "a call doesn't hold an ant that's walled off from it" {
  var colony = empty_colony()
  for y in 9..=19 { colony.ground.add_rock(at(42, y)) }
  colony.add_ant(Ant(at(43, 14), :e))
  colony.call_for(at(40, 14), 1)
  expect colony.ants[0].cell.x == 44
}

// ## Against the referee

// A game that's compared with the referee's view of it at every tick.
type Trial {
  colony: Colony,
  scouts: List<Scout>,
  referee: Referee = Referee {},
  over: List<Record> = [],
}

fn Trial.new(take colony: Colony, start: Cell) -> Trial {
  Trial { colony, scouts: ["ann", "bo"].map(name => Scout(name, start)) }
}

// Gives each ant one tick of life and nothing more, and returns which of them fed.
fn Colony.step_plainly(edit self) -> List<Bool> {
  if (@age + 1) % 720 == 0 { @move_camp() }
  @ground.fade_scents()
  var is_fed = List<Bool>()
  for edit ant in @ants {
    havens = ant.cell.surroundings(1).filter(cell => @ground.at(cell).is_haven())
    _ = ant.live(edit @ground, edit @rng)
    is_fed.push(havens.has(ant.cell))
  }

  is_fed
}

fn Trial.tick(edit self) {
  for edit scout in @scouts {
    _ = scout.act(edit @colony)
    @referee.see_parties(@colony.ants)
  }

  var plain = copy @colony
  plain.ground.spread_calls(@colony.callers)
  @referee.see_ground(plain.ground)
  is_fed = plain.step_plainly()
  @referee.see_steps(plain.ants, is_fed, plain.ground)
  for news in @colony.tick() {
    if news is :mill(:over(record)) { @over.push(record) }
  }

  survivors = plain.ants.filter(ant => ant.stamina > 0)
  expect @colony.starved == plain.starved + plain.ants.size - survivors.size
  for index, expected in survivors {
    ant = @colony.ants[index]
    expect (ant.cell, ant.heading, ant.stamina, ant.leader)
      == (expected.cell, expected.heading, expected.stamina, expected.leader)
    expect ant.plight == @referee.notes[index].plight
  }

  mills = @colony.mills
  expect Map.of(mills.turning, mill => (mill.number, Set.of(mill.ring.cells()))) == @referee.rings
  expect (@over + mills.ledger.open_records).sorted_by(record => record.number) == @referee.records
  for record in @referee.records {
    is_open = @referee.notes.any(note => note.plight?.mill == record.number)
    expect mills.ledger.open_records.has(record) == is_open
  }
}

// Generated orders seldom come near a mill, so each of these begins at one.
type Goal = home | food | other_mill | nearby(Direction)

type Tactic =
  | lay(Goal)
  | lead(Goal)
  | lead_and_drop(Goal)
  | block
  | clear_away(Goal)
  | call(Goal)
  | call_from(Goal)

type Tactics = List<Tactic> where it.size <= 4

fn Goal.place(self) -> Place {
  match self {
    :home => :home
    :food => :food
    :other_mill => :mill(2)
    :nearby(direction) => :away(direction, 3)
  }
}

fn Tactic.orders(self) -> List<Order> {
  match self {
    :lay(goal) => [:go(:mill(none)), :lay(goal.place())]
    :lead(goal) => [:go(:mill(none)), :lead, :go(goal.place())]
    :lead_and_drop(goal) => [:go(:mill(none)), :lead, :go(goal.place()), :dismiss]
    :call(goal) => [:go(:mill(none)), :call, :go(goal.place())]
    :call_from(goal) => [:go(:mill(none)), :go(goal.place()), :call, :go(:home)]
    :block => [:drag(:mill(none))]
    :clear_away(goal) => [:drag(:mill(none)), :drag(goal.place())]
  }
}

test "whatever two scouts do at two mills, the referee agrees" (plans: [Tactics; 2]) {
  var colony = empty_colony()
  colony.ground.add_pile(Pile { center: at(34, 20), crumbs: 20 })
  for y in [4, 18] { colony.ground.add_leaf(at(20, y)) }
  stage_ring(edit colony, at(14, 7), 14)  // Its west side runs along the camp.
  stage_ring(edit colony, at(24, 7), 12)
  var trial = Trial(colony, at(20, 10))
  for _ in 0..33 { trial.tick() }
  expect trial.referee.rings.size == 2

  for index, plan in plans {
    for order in plan.flat_map(tactic => tactic.orders()) { expect trial.scouts[index].give(order) }
  }

  for _ in 0..200 { trial.tick() }
}

test "the referee agrees about a living colony, first left alone and then helped" {
  set_time_limit(120s)
  var trial = Trial(Colony(each(2, 4), 500), at(36, 14))
  tactics: List<Tactic> = [
    :lead(:food),
    :block,
    :lay(:nearby(:ne)),
    :lead_and_drop(:nearby(:s)),
    :lay(:home),
  ]
  for tick in 0..2_000 {
    if tick >= 1_000 and tick % 100 == 0 {
      for order in tactics[tick / 100 % 5].orders() { _ = trial.scouts[tick / 100 % 2].give(order) }
    }

    trial.tick()
  }

  // These seeds were picked so that the referee sees every fate.
  expect trial.over.any(record => record.starved > 0)
  expect trial.over.any(record => record.escaped_alone > 0)
  expect trial.over.any(record => record.rescued.size > 0)
}
