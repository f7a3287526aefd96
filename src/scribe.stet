// Copies the records from the game to the chronicle. It's a task of its own, so a slow or
// full disk doesn't stop the colony.
import shared_state
import tasks
import server/rules
import ./chronicle { database }
import ./game { Shared }

const save_interval = 1s

// If this fails, the game keeps the records for the next try.
pub fn save_records() {
  // These are read and saved together, so that no result is kept without its beetles' scores.
  (records, deliveries, results) = shared_state.read(
    Shared,
    game => (game.records_to_save(), game.unsaved_deliveries, game.unsaved_results),
  )
  has_news = records.any(record => not database.state().has(record))
    or deliveries.any(delivery => not database.state().has_delivery(delivery))
    or results.any(tally => not database.state().has_result(tally.camp))
  if has_news {
    database.change(rules.no_caller(), (chronicle, tx) => {
      chronicle.enter(records, tx.now)
      for delivery in deliveries { chronicle.enter_delivery(delivery) }
      for tally in results { chronicle.enter_result(tally) }
    })
  }

  shared_state.change(Shared, (game, _) => {
    game.forget_saved(records)
    game.forget_deliveries(deliveries)
    game.forget_results(results)
  })
}

// Runs until it's canceled.
pub fn keep_saving() {
  var is_failing = false
  while tasks.sleep(save_interval) is :woke {
    save_records() catch e {
      if not is_failing {
        Log.line("can't save the records, and will keep trying: {e}")
      }

      is_failing = true
      continue
    }

    is_failing = false
  }
}
