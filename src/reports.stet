// The wording of what players are told about the colony and their scouts.
import time
import ./beetles { Beetle, beetles_per_camp, fewest_bearers }
import ./census { Census, party_sizes }
import ./chronicle { Chronicle, Entry, Score }
import ./colony { Colony, News }
import ./goal { Tally, beetles_needed }
import ./name { Name }
import ./orders { Setback }
import ./pace { Pace, in_seconds }
import ./record { Record }
import ./scout { Report, Scout }
import ./toll { Toll, toll }

const listed = 10  // scouts in the scores, mills in the history, and camps' results

pub fn status(colony: Colony, pace: Pace) -> Text {
  // **Each count is given under its own name.**
  claim if Census.of_ants(colony.ants) returns census {
    result.starts_with(
      "{colony.ants.size} ants: {census.resting} resting, {census.searching} searching, {census.carrying} carrying, {census.led} led, {census.caught} in mills.\n{colony.hatched} have hatched and {colony.starved} have starved."
    )
  }

  Census { resting, searching, carrying, led, caught } = Census.of_ants(colony.ants)
  next_move = in_seconds(colony.ticks_until_move(), pace)
  """
    {colony.ants.size} ants: {resting} resting, {searching} searching, {carrying} carrying, {led} led, {caught} in mills.
    {colony.hatched} have hatched and {colony.starved} have starved. The larder has {colony.larder} crumbs.
    The camp is at {colony.ground.camp.label()}, and moves in {next_move}.
    {describe_progress(colony.tally())}
    """
}

fn describe_progress(tally: Tally) -> Text {
  home = "{tally.carriers.size} of {beetles_per_camp} beetles home ({beetles_needed} needed)"
  "Camp {tally.camp}: {home}, {tally.starved} starved ({tally.most_starved} at most)."
}

// For example, " (ann 3, bo 1)".
fn describe_carriers(carriers: [Name]) -> Text {
  if carriers.is_empty() { return "" }
  var counts = Map<Name, Int>()
  for scout in carriers { counts.increment(scout) }

  scouts = counts.keys().sorted_by(scout => (-counts[scout], scout[..]))
  " ({scouts.map(scout => "{scout} {counts[scout]}").join(", ")})"
}

fn describe_result(tally: Tally) -> Text {
  Tally { camp, carriers, starved, .. } = tally
  home = "{carriers.size} of {beetles_per_camp} beetles came home{describe_carriers(carriers)}"
  "Camp {camp} {tally.verdict().words}: {home}, and {starved} starved."
}

fn describe_scout(scout: Scout, party: Int) -> Text {
  leading = if party > 0 { " and a party of {party}" } else { "" }
  "{scout.name} is at {scout.cell.label()}, with scent for {scout.scent} cells{leading}."
}

pub fn who(scouts: [Scout], colony: Colony) -> Text {
  sizes = party_sizes(colony.ants)
  scouts.map(scout => describe_scout(scout, sizes.get(scout.name) else 0)).join("\n")
}

// What a player has to be told of a mill's toll.
spec fn toll_in_words(held: Toll, pace: Pace) -> [u8] {
  "{held.caught} caught. The first starves in {held.first_death / pace}s, the last in {held.last_death / pace}s."
}

fn describe_toll(held: Toll, pace: Pace) -> Text {
  claim result == toll_in_words(held, pace)

  first = in_seconds(held.first_death, pace)
  last = in_seconds(held.last_death, pace)
  "{held.caught} caught. The first starves in {first}, the last in {last}."
}

// For example, "ann drew out 40, 3 got out alone, 12 starved".
fn describe_fates(record: Record) -> Text {
  rescuers = record.rescued.keys().sorted_by(scout => (-record.rescued_by(scout), scout[..]))
  var parts = rescuers.map(scout => "{scout} drew out {record.rescued_by(scout)}")
  if record.escaped_alone > 0 { parts.push("{record.escaped_alone} got out alone") }
  if record.starved > 0 { parts.push("{record.starved} starved") }
  if parts.is_empty() { "none saved or starved" } else { parts.join(", ") }
}

fn describe_open_mill(record: Record, colony: Colony, pace: Pace) -> Text {
  // **A turning mill's line has the toll of its own ants.**
  claim if colony.mills.get(record.number) is some(mill) {
    toll(colony.ants, record.number) is some(held)
      and result.starts_with(
        "Mill {record.number} at {mill.place().label()}: ".bytes + toll_in_words(held, pace)
      )
  }

  so_far = "\n  So far: {describe_fates(record)}."
  mill = colony.mills.get(record.number) else {
    astray = colony.ants.count(ant => ant.plight?.mill == record.number)
    return "Mill {record.number} has stopped, with {astray} yet to reach food or home.{so_far}"
  }

  held = toll(colony.ants, mill.number) else panic("a turning mill holds ants")
  "Mill {mill.number} at {mill.place().label()}: {describe_toll(held, pace)}{so_far}"
}

pub fn open_mills(colony: Colony, pace: Pace) -> Text {
  if colony.mills.ledger.open_records.is_empty() { return "No mill is turning." }
  colony.mills.ledger.open_records
    .map(record => describe_open_mill(record, colony, pace))
    .join("\n")
}

fn describe_beetle(beetle: Beetle, now: Int, pace: Pace) -> Text {
  time_left = in_seconds(beetle.spoils_at - now, pace)
  state = if beetle.state is :carried(scout) { "carried by {scout}'s party" } else { "lying" }
  "Beetle {beetle.number} at {beetle.cell.label()}: {state}. It spoils in {time_left}."
}

pub fn open_beetles(colony: Colony, pace: Pace) -> Text {
  open = colony.beetles.on_the_map()
  if open.is_empty() { return "No beetle is on the map." }
  open.map(beetle => describe_beetle(beetle, colony.camp_age(), pace)).join("\n")
}

pub fn announcement(news: News, pace: Pace) -> Text {
  claim if news is :mill(:declared(number, place, held)) {
    result == "* MILL {number} at {place.label()}! ".bytes + toll_in_words(held, pace)
  }

  claim if news is :mill(:starving(number, place, held)) {
    result == "* Mill {number} at {place.label()} is starving! ".bytes + toll_in_words(held, pace)
  }

  match news {
    :rain_is_near(ticks) => "* The sky darkens. The colony will move in {in_seconds(ticks, pace)}."
    :camp_moved(camp) => "* Rain has washed the trails away! The new camp is at {camp.label()}."
    :camp_ended(tally) => "* {describe_result(tally)}"
    :mill(:declared(number, place, held)) =>
      "* MILL {number} at {place.label()}! {describe_toll(held, pace)}"
    :mill(:starving(number, place, held)) =>
      "* Mill {number} at {place.label()} is starving! {describe_toll(held, pace)}"
    :mill(:stopped(number)) => "* Mill {number} has stopped turning."
    :mill(:over(record)) => "* Mill {record.number} is over: {describe_fates(record)}."
    :beetle(:fell(number, place, ticks)) =>
      "* Beetle {number} has fallen at {place.label()}. It spoils in {in_seconds(ticks, pace)}."
    :beetle(:spoiled(number)) => "* Beetle {number} has spoiled."
    :beetle(:dropped(number, place, _)) => from_scout(:beetle_dropped(number, place), pace)
    :beetle(:home(number, scout)) => "* {scout}'s party brought beetle {number} home."
  }
}

fn describe_setback(setback: Setback) -> Text {
  match setback {
    :off_the_map => "That's off the map."
    :solid_rock => "That's solid rock."
    :no_such_mill => "No such mill is turning."
    :no_beetle_lying => "No beetle is lying anywhere."
    :no_such_beetle => "No such beetle is on the map."
    :out_of_scent => "You've run out of scent. Food or home will refill it."
    :leaf_gone => "The leaf has been taken from you."
    :nobody_came => "No ant came near enough to follow you."
    :already_laden => "Your party is already carrying a beetle."
    :nothing_to_lift => "No beetle is lying within one cell of you."
    :too_few_to_lift =>
      "It takes {fewest_bearers} of your party, within one cell of the beetle, to lift it."
  }
}

pub fn from_scout(report: Report, pace: Pace) -> Text {
  words: Text = match report {
    :arrived(cell) => "You're at {cell.label()}."
    :scent_laid(end, drops) => "Your scent reaches {end.label()}. Drops left: {drops}."
    :leaf_moved(cell) => "The leaf lies at {cell.label()}."
    :failed(setback, false) => describe_setback(setback)
    :failed(setback, true) => "{describe_setback(setback)} Your other orders are dropped."
    :party_gathered(ants) => "You lead a party of {ants}. Take it to food or home."
    :party_dismissed => "Your party goes its own way."
    :party_starving(ticks) =>
      "Your party is starving! The first starves in {in_seconds(ticks, pace)}."
    :party_starved => "Your party has starved."
    :party_broken_up => "Your party has broken up."
    :beetle_lifted(number) => "Your party lifts beetle {number}. Take it home."
    :beetle_dropped(number, place) => "Your party has dropped beetle {number} at {place.label()}."
  }

  "> {words}"
}

fn describe_score(score: Score) -> Text {
  "{score.ants.with_noun("ant", "ants")} from {score.mills.with_noun("mill", "mills")}"
}

fn count_beetles(score: Score) -> Text { score.beetles.with_noun("beetle", "beetles") }

pub fn scores(chronicle: Chronicle, asker: Name) -> Text {
  var page = ""
  for rank, (scout, score) in chronicle.best_scouts(listed) {
    page.add("{rank + 1}. {scout}: {describe_score(score)}, and {count_beetles(score)}\n")
  }

  own = chronicle.score_of(asker)
  "{page}You have drawn out {describe_score(own)}, and brought home {count_beetles(own)}."
}

fn describe_entry(entry: Entry) -> Text {
  Entry { began, record } = entry
  minute = time.format(began).first_bytes(16).replace("T", " ")
  "Mill {record.number}, {minute} UTC, held up to {record.most_caught}: {describe_fates(record)}."
}

pub fn history(chronicle: Chronicle) -> Text {
  entries = chronicle.latest_entries(listed)
  if entries.is_empty() {
    "There has been no mill yet."
  } else {
    entries.map(describe_entry).join("\n")
  }
}

pub fn camps(chronicle: Chronicle) -> Text {
  var lines = chronicle.latest_results(listed).map(describe_result)
  if lines.is_empty() { lines.push("No camp has a result yet.") }
  runs = chronicle.runs
  lines.push(
    "The current run of thriving camps is {runs.current}, and the longest is {runs.longest}."
  )
  lines.join("\n")
}
