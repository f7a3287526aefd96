// Copies the mills' records from the game to the chronicle. It's a task of its own, so a slow or
// full disk doesn't stop the colony.
import shared_state
import tasks
import server/rules
import ./chronicle { database }
import ./game { Shared }

const save_interval = 1s

// If this fails, the game keeps the records for the next try.
pub fn save_records() {
  records = shared_state.read(Shared, game => game.records_to_save())
  if records.any(record => not database.state().has(record)) {
    database.change(rules.no_caller(), (chronicle, tx) => chronicle.enter(records, tx.now))
  }

  shared_state.change(Shared, (game, _) => game.forget_saved(records))
}

// Runs until it's canceled.
pub fn keep_saving() {
  var is_failing = false
  while tasks.sleep(save_interval) is :woke {
    save_records() catch e {
      if not is_failing {
        Log.line("can't save the mills' records, and will keep trying: {e}")
      }

      is_failing = true
      continue
    }

    is_failing = false
  }
}
