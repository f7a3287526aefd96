// antmill --listen HOST:PORT [--seed N] [--pace N]
//
// Break the Ant Mill: a living colony, with players as its scouts. README.md says how to play.
import cli
import net
import system
import tasks
import server/listener
import ./game { Game, Shared }
import ./pace { Pace, usual_pace }
import ./talk

data Options is cli.Cli {
  listen: net.Address,  // where players connect
  seed: Int?,  // picks the map and all that happens by chance (a random one by default)
  pace: Pace = usual_pace,  // ticks a second, from 1 to 100
}

fn serve(address: net.Address) -> Bool {
  listener.serve(
    address.host,
    address.port,
    talk.options,
    port => Console.line("listening on {address.line_with_port(port)}"),
    connection => talk.handle_connection(edit connection),
    talk.send_goodbye,
    background: game.keep_time,
  )
}

// The exit code is 2 for a bad option, and 1 for any other failure.
fn main() {
  system.private_file_modes()  // so that this machine's other users can't read what it saves
  options = cli.read<Options>("antmill")
  seed = options.seed else Random.below(1 << 40)
  with Shared = game.share(Game.new(seed, options.pace)) {
    if not serve(options.listen) { tasks.quit(1) }
  }
}
