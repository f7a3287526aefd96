#!/usr/bin/env python3
"""Plays the built server over real sockets: scores that survive a kill, an old saved game, a second
server on the same data, and the largest game."""
import contextlib, os, random, re, socket, subprocess, time, zipfile

PORT = int(os.environ["PORT"])
MOST_PLAYERS = 256


@contextlib.contextmanager
def server(*options):
    command = [os.environ["PROGRAM"], "--listen", f"127.0.0.1:{PORT}", *options]
    process = subprocess.Popen(command, stdout=subprocess.PIPE)
    try:
        assert process.stdout.readline().startswith(b"listening on"), "the server didn't start"
        yield process
    finally:
        process.kill()
        process.wait()


class Player:
    def __init__(self):
        self.socket = socket.create_connection(("127.0.0.1", PORT), timeout=60)
        self.lines = self.socket.makefile()

    def send(self, *commands):
        self.socket.sendall("".join(f"{command}\n" for command in commands).encode())

    def expect(self, pattern):
        deadline = time.monotonic() + 60
        for line in self.lines:
            if match := re.match(pattern, line):
                return match
            assert time.monotonic() < deadline, f"no line matched {pattern}"
        raise AssertionError(f"the connection ended before {pattern}")

    def ask(self, command, pattern):
        self.send(command)
        return self.expect(pattern)


def join(name):
    player = Player()
    player.ask(name, f"Welcome, {name}")
    return player


def score(player):
    return int(player.ask("scores", r"You have drawn out ([\d,]+)")[1].replace(",", ""))


def a_rescue_survives_a_kill():
    with server("--data", "rescue", "--seed", "9", "--pace", "25"):
        ann = join("ann")
        ann.expect(r"\* MILL 1 at")
        deadline = time.monotonic() + 60
        while (shown := score(ann)) == 0:
            assert time.monotonic() < deadline, "no ant was rescued"
            ann.send("stop", "go mill", "lead", "go home")
            time.sleep(3)
    with server("--data", "rescue"):
        assert score(join("ann")) >= shown


def an_old_game_opens_and_gains_a_beetle_and_a_result():
    # The last build without beetles saved this.
    with zipfile.ZipFile(os.path.join(os.path.dirname(__file__), "before_beetles.zip")) as saved:
        saved.extractall("old")
    scores = r"1\. ann: 40 ants from 1 mill, and (\d+) beetle"
    with server("--data", "old", "--seed", "1", "--ants", "300", "--pace", "40"):
        ann = join("ann")
        assert ann.ask("scores", scores)[1] == "0"
        ann.ask("history", r"Mill 1, .* held up to 52: ann drew out 40, 5 got out alone\.")
        ann.ask("camps", "No camp has a result yet")
        ann.ask("status", "Camp 1: 0 of 5 beetles home")
        ann.expect(r"\* Beetle 2 has fallen")
        ann.send("lead", "go beetle 2", "lift", "go home")
        result = ann.expect(r"\* (Camp 1 .*: 1 of 5 beetles came home \(ann 1\).*)")[1]
        deadline = time.monotonic() + 60
        while ann.ask("camps", "Camp .*|No camp")[0] != result:
            assert time.monotonic() < deadline, "the result wasn't saved"
            time.sleep(0.2)
    with server("--data", "old"):
        ann = join("ann")
        assert ann.ask("scores", scores)[1] == "1"
        assert ann.ask("camps", "Camp .*|No camp")[0] == result
        ann.ask("status", "Camp 2: 0 of 5 beetles home")


def a_second_server_on_the_same_data_is_refused():
    with server("--data", "in_use", "--seed", "9"):
        second = [os.environ["PROGRAM"], "--listen", f"127.0.0.1:{PORT + 1}", "--data", "in_use"]
        assert subprocess.run(second, capture_output=True, timeout=60).returncode == 3
        join("ann")


def random_order(rng):
    spot = f"{rng.randrange(72)},{rng.randrange(28)}"
    place = rng.choice(["home", "food", "mill", "beetle", "ne 9", spot])
    walks = [f"go {place}", f"lay {place}", f"drag {place}"]
    return rng.choice([*walks, "lead", "call", "lift", "dismiss"])


def the_largest_game_counts_every_ant():
    rng = random.Random(1)
    with server("--data", "crowd", "--seed", "2", "--ants", "20000", "--pace", "100") as process:
        players = [join(f"scout{number}") for number in range(MOST_PLAYERS)]
        Player().expect("The colony has all the scouts it can take")
        for player in players:
            player.send("watch")
        for _ in range(8):
            for player in players:
                player.send("stop", *(random_order(rng) for _ in range(16)), "look", "mills", "who")
                player.send("beetles", "camps", "scores")
            for player in players:
                census = player.ask("status", r"\d+ ants: .*")[0]
                alive, *groups = map(int, re.findall(r"\d+", census))
                hatched, starved = player.expect(r"(\d+) have hatched and (\d+)").groups()
                assert alive == sum(groups) == int(hatched) - int(starved), census
            time.sleep(1)
        process.terminate()
        assert process.wait(20) == 0, "the server didn't stop cleanly"


a_rescue_survives_a_kill()
an_old_game_opens_and_gains_a_beetle_and_a_result()
a_second_server_on_the_same_data_is_refused()
the_largest_game_counts_every_ant()
