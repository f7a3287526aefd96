// Handles one connection: it asks for a name, and then answers commands and passes on notices.
import net
import shared_state
import tasks
import server/listener
import ./chronicle { database }
import ./game { Shared, outbox_filled }
import ./name { Name, max_name_size, parse_name }
import ./protocol
import ./reports

const max_line_size = 256

pub const options: listener.Options = listener.Options {
  max_connections: 256,
  files_per_connection: 0,
  memory_per_connection: 256 << 10,
  read_timeout: 5m,
  shutdown_timeout: 4s,
  limits: tasks.Limits { cpu: :per_slice(10s), memory: 4 << 20 },
}

// However the connection ends, even in a panic, its Player is dropped, and that frees the name.
unique type Player { name: Name } cleanup leave(name)

fn leave(name: Name) { shared_state.change(Shared, (game, _) => game.leave(name)) }

pub fn handle_connection(edit connection: listener.Connection) {
  connection.send("BREAK THE ANT MILL\nWhat is your name, scout?\n")
  player = sign_in(edit connection) else return
  connection.idle_timeout = forever  // A player may only watch. TCP keepalive drops a dead one.
  connection.send("Welcome, {player.name}. Type help to learn the game.\n")
  play(edit connection, player)
}

// A line that isn't a name ends the connection, since the client may be speaking another protocol.
fn sign_in(edit connection: listener.Connection) -> Player? {
  loop {
    connection.mark_idle()
    name = parse_name(connection.read_line(max_line_size)) else {
      connection.send(
        "A name is a letter and then letters, digits or _, {max_name_size} at most.\n"
      )
      return none
    }

    if shared_state.change(Shared, (game, _) => game.join(name)) { return Player { name } }
    connection.send("Someone here has that name. Choose another.\n")
  }
}

fn play(edit connection: listener.Connection, player: Player) {
  name = player.name
  loop {
    outbox = shared_state.change(Shared, (game, _) => game.take_outbox(name))
    connection.send(outbox.text)
    if outbox.is_last { return }

    connection.mark_idle()  // A shutdown doesn't wait for a connection that is between commands.
    line = connection.read_line_or(
      max_line_size,
      outbox_filled(name),
      () => shared_state.read(Shared, game => game.has_output(name)),
    ) else continue
    if line.trim().is_empty() { continue }

    command = protocol.parse(line) else {
      connection.send("I don't understand that. Type help for the commands.\n")
      continue
    }

    connection.send("{respond(name, command)}\n")
    if command is :quit { return }
  }
}

fn respond(name: Name, command: protocol.Command) -> Text {
  match command {
    :order(order) => {
      is_accepted = shared_state.change(Shared, (game, _) => game.give_order(name, order))
      if is_accepted { "OK" } else { "You have too many orders waiting. Type stop to drop them." }
    }
    :stop => {
      shared_state.change(Shared, (game, _) => game.stop_scout(name))
      "OK"
    }
    :look => shared_state.read(Shared, game => game.chart_for(name))
    :watch => {
      is_watching = shared_state.change(Shared, (game, _) => game.toggle_watching(name))
      if is_watching { "Watching. Type watch again to stop." } else { "No longer watching." }
    }
    :status => shared_state.read(Shared, game => reports.status(game.colony, game.pace))
    :mills => shared_state.read(Shared, game => reports.open_mills(game.colony, game.pace))
    :beetles => shared_state.read(Shared, game => reports.open_beetles(game.colony, game.pace))
    :history => reports.history(database.state())
    :scores => reports.scores(database.state(), name)
    :camps => reports.camps(database.state())
    :help => protocol.help
    :who => shared_state.read(Shared, game => reports.who(game.all_scouts(), game.colony))
    :quit => "Goodbye."
  }
}

pub fn send_goodbye(socket: net.Conn, reason: listener.EndReason) {
  farewell = match reason {
    :full => "The colony has all the scouts it can take. Try later.\n"
    :draining => "The server is shutting down.\n"
    :idle => "You were silent for too long.\n"
    :too_long => "That line is too long.\n"
    :stopped(_) | :closed | :aborted => return
  }

  _ = Net.write(socket, farewell)
}
