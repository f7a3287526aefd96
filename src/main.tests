// These tests run the real main on a simulated network and clock.
import tasks
import server/scenarios {
  checkpoint, close, power_loss, send_sigterm, set_disk_fault, start, wait, write_bytes,
}

with scenarios

fn with_colony(seed: Str, ants: Str, scenario: fn()) {
  scenarios.run(
    main,
    settings: ["--listen", "127.0.0.1:8090", "--seed", seed, "--ants", ants],
    scenario,
  )
}

fn with_server(scenario: fn()) { with_colony("9", "3000", scenario) }

// Sends text on the named connection, which stays open, and returns what arrives within a second.
fn send(connection: Str, text: Str) -> Text {
  write_bytes(connection, text, 1s).bytes().utf8_lossy()
}

fn join(name: Str) { expect send(name, "{name}\n").contains("Welcome, {name}.") }

fn restart_and_join(name: Str) {
  start([])
  close(name)
  join(name)
}

// Asks a question, and returns the answer without any notices that came with it.
fn ask(name: Str, command: Str) -> Text {
  lines = send(name, "{command}\n").lines().map(line => copy line)
  lines.filter(line => not line.starts_with("* ") and not line.starts_with("> ")).join("\n")
}

fn wait_for_notice(name: Str, notice: Str) -> Text {
  for _ in 0..300 {
    told = send(name, "")
    if told.contains(notice) { return told }
  }

  panic("the notice never came")
}

// Types the lines, and returns the scout's own reports, up to the one that begins with those words.
fn reports_until(name: Str, typed: Str, words: Str) -> List<Text> {
  var told = send(name, typed)
  for _ in 0..300 {
    if told.contains(words) {
      return told.lines().filter(line => line.starts_with("> ")).map(line => copy line)
    }

    told += send(name, "")
  }

  panic("the report never came")
}

// ## Connections

test "a name is held until its connection ends" {
  with_server(() => {
    join("ann")
    expect send("other", "Ann\n").ends_with("Someone here has that name. Choose another.\n")
    close("ann")
    wait(1s)
    expect send("other", "ann\n").starts_with("Welcome, ann.")
    expect send("other", "who\n") == "ann is at 36,14, with scent for 30 cells.\n"
  })
}

test "when several players ask for a name at once, one gets it" {
  with_colony("1", "100", () => {
    replies = simulate(only: [], () => tasks.map_index(3, i => send("client-{i}", "ann\n")))
    expect replies.count(reply => reply.contains("Welcome")) == 1
  })
}

test "a first line that isn't a name closes the connection" {
  with_server(() => {
    reply = write_bytes("stranger", "EHLO example\nann\n", 1s)
    expect reply.bytes().ends_with("16 at most.\n") and reply.is_closed()
  })
}

test "a typing mistake is forgiven, but not an endless line" {
  with_server(() => {
    join("ann")
    expect send("ann", "\r\nhlep\r\n") == "I don't understand that. Type help for the commands.\n"
    reply = write_bytes("ann", "x".repeat(300), 1s)
    expect reply.bytes() == "That line is too long.\n" and reply.is_closed()
  })
}

test "quit closes the connection" {
  with_server(() => {
    join("ann")
    reply = write_bytes("ann", "quit\nwho\n", 1s)
    expect reply.bytes() == "Goodbye.\n" and reply.is_closed()
  })
}

test "a shutdown doesn't wait for an idle player" {
  with_server(() => {
    join("ann")
    since = checkpoint()
    send_sigterm()
    expect since.exit_codes() == [0]
    elapsed_ms = checkpoint().at - since.at
    expect elapsed_ms < 1000
    expect send("ann", "") == "The server is shutting down.\n"
  })
}

// ## Watching the colony

test "look draws the map, and so does l" {
  with_server(() => {
    join("ann")
    page = send("ann", each("look\n", "l\n"))
    expect page.contains("HHH") and page.contains("FFF") and page.contains("###")
  })
}

test "the ants set out as time passes" {
  with_server(() => {
    join("ann")
    wait(15s)
    status = ask("ann", "status")
    expect status.starts_with("3000 ants: ") and not status.contains(" 0 carrying")
  })
}

test "everyone is told when the camp moves" {
  with_server(() => {
    for name in ["ann", "bo"] { join(name) }
    wait(181s)
    for name in ["ann", "bo"] {
      told = send(name, "")
      expect told.contains("will move in 15s.") and told.contains("The new camp is at ")
    }
  })
}

test "watch sends the map every two seconds, until it's typed again or the player leaves" {
  with_server(() => {
    for name in ["ann", "bo"] { join(name) }
    expect send("ann", "watch\n") == "Watching. Type watch again to stop.\n"
    wait(6s)
    expect send("ann", "").count("@ you") == 3
    if each(true, false) {
      expect send("ann", "watch\n") == "No longer watching.\n"
    } else {
      close("ann")
      wait(3s)
      join("ann")
    }

    wait(6s)
    expect not (send("ann", "") + send("bo", "")).contains("@ you")
  })
}

test "a watcher still gets the map while its scout is reporting" {
  with_server(() => {
    join("ann")
    var told = send("ann", "watch\n" + "go e 1\ngo w 1\n".repeat(8))
    wait(4s)
    told += send("ann", "")
    expect told.count("> You're at") == 16 and told.count("@ you") == 2
  })
}

test "a camp that nobody plays loses its five beetles, and the next starts afresh" {
  with_server(() => {
    join("ann")
    wait(180s)
    told = send("ann", "")
    expect told.starts_with("* Beetle 1 has fallen at 17,3. It spoils in 60s.\n")
    expect told.count(" has fallen at ") == 5 and told.count(" has spoiled.\n") == 5
    expect told.contains("* Camp 1 got by: 0 of 5 beetles came home, and 10 starved.")
    expect ask("ann", "status")
      .ends_with("\nCamp 2: 0 of 5 beetles home (3 needed), 0 starved (30 at most).")
    expect ask("ann", "beetles") == "No beetle is on the map."
  })
}

// ## Orders and parties

test "a scout walks in real time, and only its player is told that it has arrived" {
  with_server(() => {
    for name in ["ann", "bo"] { join(name) }
    expect send("ann", "go e 4\n") == "OK\n"
    wait(2s)
    expect send("ann", "") == "> You're at 40,14.\n"
    expect send("bo", "who\n")
      == "ann is at 40,14, with scent for 30 cells.\nbo is at 36,14, with scent for 30 cells.\n"
  })
}

test "camp is another word for home" {
  with_server(() => {
    join("ann")
    expect reports_until("ann", "go e 4\ngo camp\n", "> You're at 36")
      == ["> You're at 40,14.", "> You're at 36,14."]
  })
}

test "a seventeenth waiting order is refused, and stop drops the rest" {
  with_server(() => {
    join("ann")
    expect send("ann", "go 0,0\n") == "OK\n"
    wait(1s)
    expect send("ann", "lead\n".repeat(17))
      == "OK\n".repeat(16) + "You have too many orders waiting. Type stop to drop them.\n"
    expect reports_until("ann", "stop\ngo home\n", "> ") == ["> You're at 36,14."]
    wait(30s)
    expect not send("ann", "").contains("> ")
  })
}

test "the wind takes a leaf from the scout who is dragging it" {
  with_server(() => {
    join("ann")
    _ = wait_for_notice("ann", "* The sky darkens.")
    expect send("ann", "drag 0,27\ngo home\n") == "OK\nOK\n"
    wait(16s)
    told = send("ann", "")
    after_rain = told.cut_text("* Rain has washed").1 else panic("it has rained")
    expect told.count("> ") == 1
    expect after_rain.contains(
      "> The leaf has been taken from you. Your other orders are dropped.\n"
    )
  })
}

test "whoever takes a name that has just left briefly inherits its party" {
  with_server(() => {
    join("ann")
    _ = reports_until("ann", "lead\ngo n 12\n", "> You're at 36,2.")
    expect send("ann", "quit\n") == "Goodbye.\n"
    close("ann")
    join("ann")
    expect ask("ann", "who") == "ann is at 36,14, with scent for 30 cells and a party of 40."
    wait(2s)
    expect send("ann", "") == "> Your party has broken up.\n"
    expect ask("ann", "who") == "ann is at 36,14, with scent for 30 cells."
  })
}

test "a party is walled off when its scout drags one leaf past another" {
  with_server(() => {
    join("ann")
    expect reports_until("ann", "lead\ndrag 46,20\n", "> The leaf") == [
      "> You lead a party of 40. Take it to food or home.",
      "> Your party has broken up.",
      "> The leaf lies at 46,20.",
    ]
  })
}

test "a scout who dismisses its starving party hears no more of it" {
  settings = ["--listen", "127.0.0.1:8090", "--seed", "9", "--pace", "10"]
  scenarios.run(main, settings: settings, () => {
    join("ann")
    expect reports_until("ann", "lead\ngo n 5\n", "> Your party").last()
      == "> Your party is starving! The first starves in 12s."
    expect reports_until("ann", "dismiss\n", "> ") == ["> Your party goes its own way."]
    wait(30s)
    expect not send("ann", "").contains("> ")
  })
}

// ## Rescues

// Plays until a party from the first mill has just got home.
fn rescue_a_party(name: Str) {
  join(name)
  _ = wait_for_notice(name, "* MILL 1 at ")
  wait(20s)
  _ = send(name, "go mill 1\nlead\ngo home\n")
  _ = wait_for_notice(name, "> You're at 36,14.")
}

const nothing = "You have drawn out 0 ants from 0 mills, and brought home 0 beetles."
const one_party = """
  1. ann: 40 ants from 1 mill, and 0 beetles
  You have drawn out 40 ants from 1 mill, and brought home 0 beetles.
  """

test "the rescue in README.md runs as shown" {
  with_server(() => {
    expect send("ann", "") == "BREAK THE ANT MILL\nWhat is your name, scout?\n"
    var told = send("ann", "ann\n")
    while not told.contains("* MILL") { told += send("ann", "") }
    wait(each(0s, 5s, 10s))
    told += send("ann", "go mill\nlead\ngo home\n")
    while not told.contains("> You're at 36,14.") { told += send("ann", "") }
    expect told.trim_end() == """
      Welcome, ann. Type help to learn the game.
      * Beetle 1 has fallen at 17,3. It spoils in 60s.
      * MILL 1 at 32,16! 11 caught. The first starves in 106s, the last in 126s.
      OK
      OK
      OK
      > You're at 33,16.
      > You lead a party of 40. Take it to food or home.
      > Your party has broken up.
      > You're at 36,14.
      """
    wait(2s)
    expect ask("ann", "scores") == one_party
  })
}

test "a rescue is reported and scored, and outlives a power failure" {
  with_server(() => {
    rescue_a_party("ann")
    wait(2s)
    expect ask("ann", "mills").contains("So far: ann drew out 40")
    expect ask("ann", "scores") == one_party
    history = ask("ann", "history")
    expect history.contains("Mill 1, ") and history.contains("ann drew out 40")

    power_loss()
    restart_and_join("ann")
    expect ask("ann", "scores") == one_party

    // The new colony's mills don't take the old ones' numbers.
    _ = wait_for_notice("ann", "* MILL {history.lines().size + 1} at ")
    expect ask("ann", "scores") == one_party
  })
}

test "the ants that a call draws out of a mill are in its record and in the scores" {
  with_colony("6", "300", () => {
    join("ann")
    _ = wait_for_notice("ann", "* MILL 1 at ")
    wait(20s)
    _ = send("ann", "go mill 1\ncall\ngo home\n")
    _ = wait_for_notice("ann", "> You lead a party of 40.")
    _ = wait_for_notice("ann", "> You're at 36,14.")
    wait(2s)
    shown = ask("ann", "scores\nhistory")
    score = shown.words().get(2)?.to_int() else panic("ann has a score")
    expect score >= 40 and shown.starts_with("1. ann: {score} ants from 1 mill,")
    expect shown.contains("ann drew out {score}")
  })
}

test "a shutdown saves the latest rescues" {
  with_server(() => {
    set_disk_fault(:full)
    rescue_a_party("ann")
    expect ask("ann", "scores") == nothing
    set_disk_fault(:ok)
    send_sigterm()
    restart_and_join("ann")
    expect ask("ann", "scores") == one_party
  })
}

test "the game goes on while the disk is full, and the scores catch up" {
  with_server(() => {
    set_disk_fault(:full)
    rescue_a_party("ann")
    wait(30s)
    expect ask("ann", "scores") == nothing
    set_disk_fault(:ok)
    wait(30s)
    expect ask("ann", "scores") == one_party
  })
}

test "a mill that ends while the disk is full is saved once there's room" {
  with_colony("6", "300", () => {
    set_disk_fault(:full)
    rescue_a_party("ann")
    told = wait_for_notice("ann", "* Mill 1 is over: ")
    fates = (told.cut_text("* Mill 1 is over: ").1 else panic("it was just seen")).cut('\n').0
    wait(5s)
    expect ask("ann", "history") == "There has been no mill yet."

    set_disk_fault(:ok)
    wait(30s)
    expect ask("ann", "scores") == one_party
    expect ask("ann", "history").ends_with(fates)
  })
}

fn seconds_after(words: Str, text: Str) -> Int {
  rest = text.cut_text(words).1 else panic("the reply lacks those words")
  rest.cut('s').0.to_int() else panic("that isn't a number")
}

test "at another pace, the times that a player is told are still real seconds" {
  settings = ["--listen", "127.0.0.1:8090", "--seed", "6", "--ants", "300", "--pace", "10"]
  scenarios.run(main, settings: settings, () => {
    join("ann")
    announced = seconds_after("last in ", wait_for_notice("ann", "* MILL 1 at "))
    reported = seconds_after("last in ", ask("ann", "mills"))
    expect (announced - reported).abs() <= 2

    until_move = seconds_after("moves in ", ask("ann", "status"))
    wait(Duration.from_seconds(until_move - 2))
    expect not send("ann", "").contains("The new camp is at ")
    wait(3s)
    expect send("ann", "").contains("The new camp is at ")
  })
}

// This runs many times, with a crash, a power loss or a disk error at each step of the save.
test "whatever fails, a rescue that the scores have shown is kept, and none counts twice" {
  set_time_limit(120s)
  with_colony("6", "300", () => {
    set_disk_fault(:full)
    rescue_a_party("ann")
    expect ask("ann", "mills").contains("ann drew out 40")
    set_disk_fault(:ok)
    shown = simulate(only: [:crash, :power_loss, :error], () => {
      wait(2s)
      ask("ann", "scores")
    })

    power_loss()
    start([])
    _ = send("later", "ann\n")
    kept = ask("later", "scores")
    expect kept == one_party or (kept == nothing and shown != one_party)
  })
}

// ## Beetles and camps

fn fetch_beetle(name: Str, number: Int) {
  _ = wait_for_notice(name, "* Beetle {number} has fallen")
  _ = send(name, "go home\nlead\ngo beetle {number}\nlift\ngo home\n")
  _ = wait_for_notice(name, "* {name}'s party brought beetle {number} home.")
}

const one_beetle = """
  1. ann: 0 ants from 0 mills, and 1 beetle
  You have drawn out 0 ants from 0 mills, and brought home 1 beetle.
  """

test "a party that's called in a new pile brings home the beetle under it" {
  with_colony("169", "3000", () => {
    for name in ["ann", "bo"] { join(name) }
    wait(37s)
    expect ask("ann", "beetles").starts_with("Beetle 1 at 13,10: lying.")
    told = reports_until("ann", "go beetle\ncall\nlift\ngo home\n", "> You're at 36,14.")
    expect told[1..3] == [
      "> You lead a party of 40. Take it to food or home.",
      "> Your party lifts beetle 1. Take it home.",
    ]
    expect send("bo", "").contains("* ann's party brought beetle 1 home.\n")
  })
}

test "a beetle stays in the scores after a shutdown, and its namesake in the next game counts too" {
  with_colony("6", "300", () => {
    join("ann")
    set_disk_fault(:full)
    fetch_beetle("ann", 1)
    wait(2s)
    expect ask("ann", "scores") == nothing
    set_disk_fault(:ok)
    send_sigterm()
    restart_and_join("ann")
    expect ask("ann", "scores") == one_beetle

    fetch_beetle("ann", 1)
    wait(2s)
    expect ask("ann", "scores").ends_with("brought home 2 beetles.")
  })
}

test "whatever fails, a beetle that the scores have shown is kept, and none counts twice" {
  set_time_limit(120s)
  with_colony("6", "100", () => {
    join("ann")
    set_disk_fault(:full)
    fetch_beetle("ann", 1)
    set_disk_fault(:ok)
    shown = simulate(only: [:crash, :power_loss, :error], () => {
      wait(2s)
      ask("ann", "scores")
    })

    power_loss()
    restart_and_join("ann")
    kept = ask("ann", "scores")
    expect kept == one_beetle or (kept == nothing and shown != one_beetle)
  })
}

test "a camp that a shutdown cuts short keeps its beetles, gives up its number and breaks no run" {
  with_colony("1", "300", () => {
    join("ann")
    for number in 1..=3 { fetch_beetle("ann", number) }
    _ = wait_for_notice("ann", "* Camp 1 thrived: 3 of 5 beetles came home (ann 3), and ")
    fetch_beetle("ann", 2)
    send_sigterm()
    restart_and_join("ann")
    expect ask("ann", "camps").lines().size == 2
    expect ask("ann", "scores").ends_with("brought home 4 beetles.")
    expect ask("ann", "status").contains("\nCamp 2: 0 of 5 beetles home")

    for number in 1..=3 { fetch_beetle("ann", number) }
    _ = wait_for_notice("ann", "* Camp 2 thrived: 3 of 5 beetles came home (ann 3), and ")
    wait(2s)
    expect ask("ann", "camps").ends_with("is 2, and the longest is 2.")
    expect ask("ann", "scores").ends_with("brought home 7 beetles.")
  })
}

test "whatever fails, a result that camps has shown is kept, along with its beetle" {
  set_time_limit(120s)
  with_colony("6", "100", () => {
    join("ann")
    set_disk_fault(:full)
    fetch_beetle("ann", 1)
    _ = wait_for_notice("ann", "* Camp 1 ")
    set_disk_fault(:ok)
    shown = simulate(only: [:crash, :power_loss, :error], () => {
      wait(2s)
      ask("ann", "camps")
    })

    power_loss()
    restart_and_join("ann")
    kept = ask("ann", "camps")
    if shown.starts_with("Camp 1 ") { expect kept == shown }
    is_kept = kept.starts_with("Camp 1 ")
    expect ask("ann", "scores") == if is_kept { one_beetle } else { nothing }
    expect ask("ann", "status").contains(if is_kept { "\nCamp 2: " } else { "\nCamp 1: " })
  })
}
