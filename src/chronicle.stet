// What's saved: each mill's record, each scout's score, and each camp's result.
import server/saved_state
import server/store
import ./goal { Tally }
import ./name { Name }
import ./record { Record }

const max_entries = 10_000  // Older mills are forgotten, but their rescues stay in the scores.

pub data Entry { began: Moment, record: Record }

// The ants that a scout has drawn out, the number of mills that they came from, and the beetles
// that it has brought home.
pub data Score { ants: Int = 0, mills: Int = 0, beetles: Int = 0 }

// A beetle that has come home. These are numbered through all games, since the number of a camp
// that's cut short is used again.
pub data Delivery { number: Int, scout: Name }

// Anything that the game hands over to be saved.
pub type Fact = mill(Record) | beetle(Delivery) | camp(Tally)

// How many camps in a row have thrived.
pub data Runs { current: Int = 0, longest: Int = 0 }

data ScoreIndexes { best_first: store.Index<(Int, Int)> }

ScoreIndexes is store.Indexes<Name, Score> {
  fn add_keys(edit self, _scout: Name, score: Score) {
    @best_first.add((-score.ants, -score.beetles))
  }
}

pub type Chronicle {
  entries: store.Table<Int, Entry> = store.Table(),
  scores: store.Table<Name, Score, store.InMemory, ScoreIndexes> = store.Table(),
  pub readonly last_delivery: Int = 0,
  results: store.Table<Int, Tally> = store.Table(),
  pub readonly runs: Runs = Runs {},
}

pub Chronicle is store.Tables

pub const database = saved_state.Database<Chronicle>.new()

pub Chronicle is saved_state.Stored {
  // This runs after every change, and nothing is saved if a rule is broken.
  fn rules(before: Chronicle, after: Chronicle, edit tx: saved_state.Tx) {
    only_rise = after.scores.all_changes(
      before.scores,
      (_, was, now) => (now?.ants else 0) >= (was?.ants else 0)
        and (now?.beetles else 0) >= (was?.beetles else 0),
    )
    tx.guard_rule("a score never falls", only_rise)
    only_new = after.results.all_changes(before.results, (_, was, _) => was is none)
    tx.guard_rule("a camp's result is final", only_new)
  }
}

pub fn Chronicle.score_of(self, scout: Name) -> Score { @scores.get(scout) else Score {} }

pub fn Chronicle.best_scouts(self, count: Size) -> List<(Name, Score)> {
  @scores.all_by(it => it.best_first).limit(count).to_list()
}

pub fn Chronicle.has(self, fact: Fact) -> Bool {
  match fact {
    :mill(record) => @has_mill(record)
    :beetle(delivery) => @has_delivery(delivery)
    :camp(tally) => @has_result(tally.camp)
  }
}

// `facts` has to be in the order that they happened, and include all that may be entered again.
pub fn Chronicle.enter(edit self, facts: [Fact], now: Moment) {
  var records = List<Record>()
  for fact in facts {
    match fact {
      :mill(record) => records.push(record)
      :beetle(delivery) => @enter_delivery(delivery)
      :camp(tally) => @enter_result(tally)
    }
  }

  @enter_mills(records, now)
}

// ## Mills

pub fn Chronicle.last_mill_number(self) -> Int {
  @entries.all().reversed().limit(1).keys().first() else 0
}

fn Chronicle.has_mill(self, record: Record) -> Bool {
  @entries.get(record.number)?.record == record
}

pub fn Chronicle.latest_entries(self, count: Size) -> List<Entry> {
  @entries.all().reversed().limit(count).values()
}

// Brings the entries up to date. `records` has to include every record that may be entered again.
fn Chronicle.enter_mills(edit self, records: [Record], now: Moment, limit: Size = max_entries) {
  // It's safe to repeat a save that may have gone through.
  claim if every record in records { (old self).has_mill(record) } {
    every scout: Name { @score_of(scout) == (old self).score_of(scout) }
  }

  for record in records {
    invariant if every each in records { (old self).has_mill(each) } { identical(self, old self) }

    if not @has_mill(record) { @enter_mill(record, now) }
  }

  // A forgotten record would be scored afresh if it were entered again.
  for number in @entries.all().limit(max(0, @entries.size() - limit)).keys() {
    if not records.any(record => record.number == number) { @entries.remove(number) }
  }
}

spec fn Chronicle.entered_for(self, scout: Name, mill: Int) -> Int {
  @entries.get(mill)?.record.rescued_by(scout) else 0
}

fn Chronicle.enter_mill(edit self, record: Record, now: Moment) {
  // **No rescue counts twice.** A score gains just what's new since the record was last entered.
  claim every scout: Name {
    @score_of(scout).ants
      == (old self).score_of(scout).ants
        + if record.rescued.has(scout) {
          record.rescued_by(scout) - (old self).entered_for(scout, record.number)
        } else {
          0
        }
  }

  claim every scout: Name {
    @score_of(scout).beetles == (old self).score_of(scout).beetles
  }

  claim @has_mill(record)

  earlier = @entries.get(record.number)
    else Entry { began: now, record: Record { number: record.number } }
  for scout, ants in record.rescued {
    counted = earlier.record.rescued_by(scout)
    var score = @score_of(scout)
    score.ants += ants - counted
    if counted == 0 { score.mills += 1 }
    @scores.put(scout, score)
  }

  @entries.put(record.number, Entry { began: earlier.began, record })
}

// ## Beetles

fn Chronicle.has_delivery(self, delivery: Delivery) -> Bool { delivery.number <= @last_delivery }

// Deliveries have to be entered in order.
fn Chronicle.enter_delivery(edit self, delivery: Delivery) {
  // **No beetle counts twice,** or for anyone but its own scout.
  claim @has_delivery(delivery) and @last_delivery == max(old @last_delivery, delivery.number)
  claim every scout: Name {
    @score_of(scout).beetles
      == (old self).score_of(scout).beetles
        + if scout == delivery.scout and delivery.number > old @last_delivery { 1 } else { 0 }
  }

  claim every scout: Name { @score_of(scout).ants == (old self).score_of(scout).ants }

  if @has_delivery(delivery) { return }
  var score = @score_of(delivery.scout)
  score.beetles += 1
  @scores.put(delivery.scout, score)
  @last_delivery = delivery.number
}

// ## Camps

pub fn Chronicle.last_camp_number(self) -> Int { @latest_results(1).first()?.camp else 0 }

pub fn Chronicle.latest_results(self, count: Size) -> List<Tally> {
  @results.all().reversed().limit(count).values()
}

fn Chronicle.has_result(self, camp: Int) -> Bool { @results.has(camp) }

// Results have to be entered in order.
fn Chronicle.enter_result(edit self, tally: Tally) {
  // **No camp counts twice.**
  claim @has_result(tally.camp)
  claim if (old self).has_result(tally.camp) { identical(self, old self) }

  if @has_result(tally.camp) { return }
  @results.put(tally.camp, tally)
  current = if tally.verdict() is :thrived { @runs.current + 1 } else { 0 }
  @runs = Runs { current, longest: max(@runs.longest, current) }
}
