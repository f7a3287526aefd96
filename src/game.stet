// The state that all connections share. A change runs on a draft, so if it fails or panics, the
// game stays as it was and the other players carry on.
import shared_state { Queue, SharedState, Table, Tx, Visitor }
import tasks
import ./chart { Chart }
import ./chronicle { Delivery, Fact }
import ./colony { Colony, News }
import ./name { Name }
import ./orders { Order }
import ./pace { Pace }
import ./reports
import ./scout { Report, Scout }

const seconds_per_frame = 2       // for a player who is watching
const max_outbox_size = 64 << 10  // A player who falls further behind than this is disconnected.
const output_added = tasks.Notify.new()

// What a player has yet to be sent. If `is_last` is set, the connection ends after that.
pub data Outbox { text: Text = "", has_frame: Bool = false, is_last: Bool = false }

pub type Game {
  // It's frozen so that only a tick copies the ants, and not every change that a player makes.
  pub readonly colony: Frozen<Colony>,
  pub readonly pace: Pace,
  scouts: Table<Name, Scout> = Table(),
  outboxes: Table<Name, Outbox> = Table(),
  watchers: Set<Name> = Set(),
  departed: Set<Name> = Set(),  // since the last tick
  unsaved: Queue<Fact> = Queue(),
  last_delivery: Int = 0,
}

pub shared port Shared = SharedState<Game>

fn Game.visit_tables(edit self, edit visitor: Visitor) {
  @scouts.visit(edit visitor)
  @outboxes.visit(edit visitor)
  @unsaved.visit(edit visitor)
}

pub fn share(take game: Game) -> SharedState<Game> { shared_state.new(game, Game.visit_tables) }

pub fn Game.new(
  seed: Int,
  colony_size: Size,
  pace: Pace,
  last_mill_number: Int,
  last_camp_number: Int = 0,
  last_delivery: Int = 0,
) -> Game {
  colony = Colony(seed, colony_size, last_mill_number, last_camp_number)
  Game { colony: Frozen.of(colony), pace, last_delivery }
}

// ## Time

pub fn Game.tick(edit self, edit tx: Tx) {
  // A party outlasts its scout by a few ticks, but its beetle doesn't, even if the name is back.
  for name in replace(edit @departed, Set()) {
    @colony.edit_value(colony => colony.drop_beetle(name))
  }

  for name in @names() {
    outcome = @colony.edit_value(colony => @scouts.at_to_edit(name).act(edit colony))
    if outcome is some(report) { @pass_on(edit tx, name, report) }
  }

  events = @colony.edit_value(colony => colony.tick())
  party_reports = @review_parties()

  // A warning comes right after the report of a weak party, and the end of one after its beetle's.
  for (name, report) in party_reports {
    if report is :party_starving(_) { @pass_on(edit tx, name, report) }
  }

  for news in events {
    @keep_until_saved(news)
    text = reports.announcement(news, @pace)
    for name in @audience_for(news) { @tell(edit tx, name, text) }
  }

  for (name, report) in party_reports {
    if report is not :party_starving(_) { @pass_on(edit tx, name, report) }
  }

  if @colony.age % (seconds_per_frame * @pace) == 0 { @send_frames(edit tx) }
}

// A beetle's carrier is always here, since one who leaves loses it before the ants next step.
fn Game.audience_for(self, news: News) -> List<Name> {
  if news is :beetle(:dropped(_, _, carrier)) { [carrier] } else { @names() }
}

fn Game.review_parties(edit self) -> List<(Name, Report)> {
  @names().filter_map(name => (name, try @scouts.at_to_edit(name).review_party(@colony)))
}

fn Game.send_frames(edit self, edit tx: Tx) {
  if @watchers.is_empty() { return }
  chart = @chart()
  for name in @watchers.keys() {
    // A player who hasn't read the last frame skips this one.
    if @outboxes.at(name).has_frame { continue }
    @outboxes.at_to_edit(name).has_frame = true
    @tell(edit tx, name, chart.seen_from(@scouts.at(name).cell))
  }
}

// Runs until it's canceled. A server that falls behind slows the game down, and skips no tick.
pub fn keep_time() {
  interval = 1s / shared_state.read(Shared, game => game.pace)
  var due = Clock.monotonic() + interval
  while tasks.sleep(due - Clock.monotonic()) is :woke {
    began = Clock.monotonic()
    shared_state.change(Shared, (game, tx) => game.tick(edit tx))

    // However slow the ticks are, the players get as much time as they do.
    now = Clock.monotonic()
    due = max(due + interval, now + (now - began))
  }
}

// ## Saving

fn Game.keep_until_saved(edit self, news: News) {
  if news is :mill(:over(record)) { @unsaved.push_back(:mill(record)) }
  if news is :camp_ended(tally) { @unsaved.push_back(:camp(tally)) }
  if news is :beetle(:home(_, scout)) {
    @last_delivery += 1
    @unsaved.push_back(:beetle(Delivery { number: @last_delivery, scout }))
  }
}

// What has ended since the last save, and the records so far of the mills that aren't over.
pub fn Game.facts_to_save(self) -> List<Fact> {
  var facts = List<Fact>()
  @unsaved.each(fact => facts.push(fact))
  facts + @colony.mills.ledger.open_records.map(record => Fact.mill(record))
}

// A mill may have ended while an earlier record of it was being saved. Its last one is then kept.
pub fn Game.forget_saved(edit self, saved: [Fact]) { @unsaved.retain(fact => not saved.has(fact)) }

// ## Players

// Returns false if someone is already playing under that name.
pub fn Game.join(edit self, name: Name) -> Bool {
  if @outboxes.has(name) { return false }
  @scouts.put(name, Scout(name, @colony.ground.camp))
  @outboxes.put(name, Outbox {})
  true
}

pub fn Game.leave(edit self, name: Name) {
  @scouts.remove(name)
  @outboxes.remove(name)
  @departed.add(name)
  @watchers.swap_remove(name)
}

pub fn Game.names(self) -> List<Name> { @outboxes.keys().sorted() }

pub fn Game.all_scouts(self) -> List<Scout> { @names().map(name => @scouts.at(name)) }

// Returns false if the scout has too many orders waiting.
pub fn Game.give_order(edit self, name: Name, order: Order) -> Bool {
  @scouts.at_to_edit(name).give(order)
}

pub fn Game.stop_scout(edit self, name: Name) { @scouts.at_to_edit(name).stop() }

fn Game.chart(self) -> Chart {
  Chart(@colony, @scouts.keys().map(name => @scouts.at(name).cell))
}

pub fn Game.chart_for(self, name: Name) -> Text { @chart().seen_from(@scouts.at(name).cell) }

// Returns whether the player is now watching.
pub fn Game.toggle_watching(edit self, name: Name) -> Bool {
  if @watchers.add(name) { return true }
  @watchers.swap_remove(name)
  false
}

// ## Notices

// Wakes a player's connection when there's something in its outbox.
pub fn outbox_filled(name: Name) -> tasks.Notify { output_added.derive_from_text(name) }

pub fn Game.has_output(self, name: Name) -> Bool { not @outboxes.at(name).text.is_empty() }

pub fn Game.take_outbox(edit self, name: Name) -> Outbox {
  replace(edit @outboxes.at_to_edit(name), Outbox {})
}

fn Game.pass_on(edit self, edit tx: Tx, name: Name, report: Report) {
  @tell(edit tx, name, reports.from_scout(report, @pace))
}

pub fn Game.tell(edit self, edit tx: Tx, name: Name, text: Str) {
  edit outbox = @outboxes.at_to_edit(name)
  if outbox.is_last { return }
  outbox.is_last = outbox.text.size + text.size > max_outbox_size
  outbox.text.add(if outbox.is_last { "You fell too far behind. Goodbye." } else { text })
  outbox.text.add("\n")
  tx.wake_all(outbox_filled(name))
}
