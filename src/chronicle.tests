import ./reports

fn rescue(number: Int, rescued: [(Name, Int)]) -> Record {
  Record { number, rescued: Map.of_pairs(rescued) }
}

test "a record that's entered again adds only what's new" {
  var chronicle = Chronicle {}
  for _ in 0..2 {
    chronicle.enter_mills([rescue(1, [("ann", 5)])], Moment.epoch())
  }

  for _ in 0..2 {
    later = [rescue(1, [("ann", 7), ("bo", 9)]), rescue(2, [("ann", 1)])]
    chronicle.enter_mills(later, Moment.epoch() + 1m)
  }

  expect chronicle.best_scouts(10)
    == [("bo", Score { ants: 9, mills: 1 }), ("ann", Score { ants: 8, mills: 2 })]
  expect chronicle.latest_entries(10).map(entry => entry.began)
    == [Moment.epoch() + 1m, Moment.epoch()]
  expect chronicle.last_mill_number() == 2
}

test "old mills are forgotten, but not their scores, nor a mill that's still open" {
  var chronicle = Chronicle {}
  for number in 2..10 {
    chronicle.enter_mills(
      [rescue(1, [("ann", 5)]), rescue(number, [("bo", 1)])],
      Moment.epoch(),
      limit: 3,
    )
  }

  expect chronicle.latest_entries(10).map(entry => entry.record.number) == [9, 8, 7, 1]
  expect chronicle.score_of("ann").ants == 5 and chronicle.score_of("bo").ants == 8
}

type Helper = ann | bo
type Slot = Int where 0 <= it < 3  // Three mills are open at a time.
type Event = rescue(Slot, Helper) | replace_mill(Slot) | save | save_without_hearing_back

test "however saves are repeated and mills forgotten, each rescue is scored once" (
  events: List<Event>,
) {
  var chronicle = Chronicle {}, rescues = List<(Name, Int)>(), last_number = 3
  var open = List.filled_by(3, slot => Record { number: slot + 1 }), over = List<Record>()
  for event in events + [:save] {
    match event {
      :rescue(slot, helper) => {
        open[slot].add(:rescued(helper.name))
        rescues.push((helper.name, open[slot].number))
      }
      :replace_mill(slot) => {
        last_number += 1
        over.push(replace(edit open[slot], Record { number: last_number }))
      }
      :save | :save_without_hearing_back => {
        chronicle.enter_mills(over + open, Moment.epoch(), limit: 2)
        if event is :save { over.clear() }
        expect chronicle.last_mill_number() == last_number
        for helper in Helper.all {
          own = rescues.filter(((scout, _)) => scout == helper.name)
          expect chronicle.score_of(helper.name)
            == Score { ants: own.size, mills: Set.of(own).size }
        }
      }
    }
  }
}

test "a change that lowers a score is refused" {
  var before = Chronicle {}
  before.enter_mills([rescue(1, [("ann", 5)])], Moment.epoch())
  before.enter_delivery(Delivery { number: 1, scout: "ann" })
  var after = copy before, tx = saved_state.fake_tx("", Moment.epoch())
  if each(true, false) {
    after.enter_mills([rescue(1, [("ann", 4)])], Moment.epoch())
  } else {
    after.scores.put("ann", Score { ..before.score_of("ann"), beetles: 0 })
  }

  saved_state.run_rules(before, after, edit tx)
  expect tx.broken_rule is not none
}

test "history and scores show what was saved" {
  var chronicle = Chronicle {}
  expect reports.history(chronicle) == "There has been no mill yet."
  earlier = Record { ..rescue(7, [("ann", 9), ("bo", 40), ("cy", 9)]), most_caught: 50, starved: 2 }
  later = Record { ..rescue(8, [("cy", 1)]), most_caught: 10 }
  chronicle.enter_mills([earlier, later], Moment.epoch() + 90m)
  expect reports.history(chronicle) == """
    Mill 8, 1970-01-01 01:30 UTC, held up to 10: cy drew out 1.
    Mill 7, 1970-01-01 01:30 UTC, held up to 50: bo drew out 40, ann drew out 9, cy drew out 9, 2 starved.
    """
  chronicle.enter_delivery(Delivery { number: 1, scout: "cy" })
  expect reports.scores(chronicle, "cy") == """
    1. bo: 40 ants from 1 mill, and 0 beetles
    2. cy: 10 ants from 2 mills, and 1 beetle
    3. ann: 9 ants from 1 mill, and 0 beetles
    You have drawn out 10 ants from 2 mills, and brought home 1 beetle.
    """
}

test "scouts are ranked by ants, then beetles, then name, however often a save is repeated" {
  var chronicle = Chronicle {}
  carriers: List<Name> = ["bo", "cy", "annabel", "cy", "di"]
  for _ in 0..each(1, 2) {
    for index, scout in carriers {
      chronicle.enter_delivery(Delivery { number: index + 1, scout })
    }

    chronicle.enter_mills([rescue(1, [("al", 1), ("di", 1)])], Moment.epoch())
  }

  expect chronicle.best_scouts(10).map(((scout, score)) => "{scout} {score.ants} {score.beetles}")
    == ["di 1 1", "al 1 0", "cy 0 2", "annabel 0 1", "bo 0 1"]
}

fn result_of(camp: Int, thrives: Bool) -> Tally {
  Tally {
    camp,
    carriers: ["ann", "bo", "bo"],
    starved: if thrives { 30 } else { 31 },
    most_starved: 30,
  }
}

test "camps lists the latest ten results, and then the runs" {
  var chronicle = Chronicle {}
  expect reports.camps(chronicle)
    == "No camp has a result yet.\nThe current run of thriving camps is 0, and the longest is 0."
  for camp in 1..=4 { chronicle.enter_result(result_of(camp, camp != 3)) }
  expect reports.camps(chronicle) == """
    Camp 4 thrived: 3 of 5 beetles came home (bo 2, ann 1), and 30 starved.
    Camp 3 got by: 3 of 5 beetles came home (bo 2, ann 1), and 31 starved.
    Camp 2 thrived: 3 of 5 beetles came home (bo 2, ann 1), and 30 starved.
    Camp 1 thrived: 3 of 5 beetles came home (bo 2, ann 1), and 30 starved.
    The current run of thriving camps is 1, and the longest is 2.
    """

  for camp in 5..=20 { chronicle.enter_result(result_of(camp, true)) }
  page = reports.camps(chronicle)
  expect page.lines().size == 11 and page.lines()[9].starts_with("Camp 11 ")
  expect page.ends_with("is 17, and the longest is 17.")
}

test "however saves are repeated, the runs are those of the results" (thrived: List<Bool>) {
  var chronicle = Chronicle {}
  for saved in 0..=thrived.size {
    for index, thrives in thrived[..saved] { chronicle.enter_result(result_of(index + 1, thrives)) }
  }

  marks = thrived.map(thrives => if thrives { "x" } else { " " }).join("")
  runs = marks.split(' ').map(run => run.size)
  expect runs.last() == chronicle.runs.current and runs.max() == chronicle.runs.longest
  expect chronicle.last_camp_number() == thrived.size
}

test "a change that alters or removes a camp's result is refused" {
  var before = Chronicle {}
  before.enter_result(result_of(1, true))
  var after = copy before, tx = saved_state.fake_tx("", Moment.epoch())
  if each(true, false) {
    after.results.put(1, result_of(1, false))
  } else {
    after.results.remove(1)
  }

  saved_state.run_rules(before, after, edit tx)
  expect tx.broken_rule is not none
}

test "facts of every kind are entered together, and only once" {
  facts: List<Fact> = [
    :beetle(Delivery { number: 1, scout: "ann" }),
    :mill(rescue(1, [("ann", 5)])),
    :camp(result_of(1, true)),
  ]

  var chronicle = Chronicle {}
  expect not facts.any(fact => chronicle.has(fact))
  for _ in 0..2 { chronicle.enter(facts, Moment.epoch()) }
  expect facts.all(fact => chronicle.has(fact))
  expect chronicle.score_of("ann") == Score { ants: 5, mills: 1, beetles: 1 }
  expect chronicle.runs == Runs { current: 1, longest: 1 }
}
