// Copies facts from the game to the chronicle. It's a task of its own, so a slow or
// full disk doesn't stop the colony.
import shared_state
import tasks
import server/rules
import ./chronicle { database }
import ./game { Shared }

const save_interval = 1s

// If this fails, the game keeps the facts for the next try.
pub fn save() {
  // These are read and saved together, so that no result is kept without its beetles' scores.
  facts = shared_state.read(Shared, game => game.facts_to_save())
  if facts.any(fact => not database.state().has(fact)) {
    database.change(rules.no_caller(), (chronicle, tx) => chronicle.enter(facts, tx.now))
  }

  shared_state.change(Shared, (game, _) => game.forget_saved(facts))
}

// Runs until it's canceled.
pub fn keep_saving() {
  var is_failing = false
  while tasks.sleep(save_interval) is :woke {
    save() catch e {
      if not is_failing {
        Log.line("can't save the records, and will keep trying: {e}")
      }

      is_failing = true
      continue
    }

    is_failing = false
  }
}
