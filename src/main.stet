// antmill --listen HOST:PORT [--data DIR] [--ants N] [--seed N] [--pace N]
//
// Break the Ant Mill: a living colony, with players as its scouts. README.md says how to play.
import cli
import net
import system
import tasks
import server/listener
import server/saved_state
import ./chronicle { Chronicle, database }
import ./game { Game, Shared }
import ./pace { Pace, usual_pace }
import ./scribe
import ./talk

type ColonySize = Int where 100 <= it <= 20_000

data Options is cli.Cli {
  listen: net.Address,       // where players connect
  data: cli.File?,           // the folder for the records and scores (data by default)
  ants: ColonySize = 3_000,  // the colony's full size, from 100 to 20000
  seed: Int?,                // picks the map and all that happens by chance (random by default)
  pace: Pace = usual_pace,   // ticks a second, from 1 to 100
}

// The colony is new, but the numbering goes on from what was saved.
fn new_game(seed: Int, options: Options, saved: Chronicle) -> Game {
  Game.new(
    seed,
    options.ants,
    options.pace,
    saved.last_mill_number(),
    saved.last_camp_number(),
    saved.last_delivery,
  )
}

fn serve(address: net.Address) {
  has_listened = listener.serve(
    address.host,
    address.port,
    talk.options,
    port => Console.line("listening on {address.line_with_port(port)}"),
    connection => talk.handle_connection(edit connection),
    talk.send_goodbye,
    background: () => { _ = tasks.all(game.keep_time, scribe.keep_saving) },
  )
  if not has_listened { tasks.quit(1) }
  scribe.save()
}

// The exit code is 2 for a bad option, 3 if the data is in use, 4 if it's damaged, and 1 for any
// other failure.
fn main() {
  system.private_file_modes()  // so that this machine's other users can't read what it saves
  options = cli.read<Options>("antmill")
  folder: Path = options.data?.path() else "data"
  seed = options.seed else Random.below(1 << 40)
  with saved_state.Store = database.open_in(folder, saved_state.Options {}) {
    with Shared = game.share(new_game(seed, options, database.state())) {
      database.upkeep().run(() => serve(options.listen))
    }
  }
}
