# Break the Ant Mill

Break the Ant Mill is a game for several players, who work together to keep an ant colony alive. It's a
TCP server, and you play with any line-by-line client, such as nc or telnet.

Three thousand blind ants follow scent and strengthen it as they walk. That works until a trail meets
itself, and then they march in a circle, called a *mill*, until they starve. You're a scout, and you can
see. You draw the ants out of mills, and lead parties of them to bring beetles home, so that each camp
thrives.

## Running it

Build the server and start it:

    stet build
    tmp/main --listen 127.0.0.1:9000 --seed 9

Then run `nc 127.0.0.1 9000` in another terminal. Type a name, and then `help` to see the commands. There
are no passwords, so anyone who can reach the port can play under any free name.

| Option | What it sets | Default |
|-|-|-|
| `--data DIR` | the folder where the mills' records, the camps' results and the scores are saved | `data` |
| `--ants N` | the colony's full size, from 100 to 20000 | 3000 |
| `--pace N` | the ticks in a second, from 1 to 100. An ant takes a step in each | 4 |
| `--seed N` | the map and all that happens by chance | random |

Times on this page are at the default pace.

## A first rescue

Start the server as above, with no saved game, and join as `ann` within ten seconds. The first mill forms
about 20 seconds after the start. Within ten seconds of that news, paste the three orders `go mill`,
`lead` and `go home` together, one on each line. You'll see this:

    BREAK THE ANT MILL
    What is your name, scout?
    ann
    Welcome, ann. Type help to learn the game.
    * Beetle 1 has fallen at 17,3. It spoils in 60s.
    * MILL 1 at 32,16! 11 caught. The first starves in 106s, the last in 126s.
    go mill
    lead
    go home
    OK
    OK
    OK
    > You're at 33,16.
    > You lead a party of 40. Take it to food or home.
    > Your party has broken up.
    > You're at 36,14.

News for everyone begins with `*`, and your own scout's reports begin with `>`. The mill grew while you
walked to it, so you found 40 ants there. Your party broke up because it was safely home, and a second
later `scores` credits you with all 40.

## Playing

| Type | To |
|-|-|
| `go PLACE` | walk there, around any leaves if there's a way |
| `lay PLACE` | walk there, laying fresh scent that ants prefer to any trail. It lasts 40 seconds. You carry enough for 30 cells, and refill at food or home |
| `drag PLACE` | fetch the nearest leaf and drag it there, at half speed. Ants can't cross it |
| `lead`, `dismiss` | gather up to 40 ants from beside you, who then follow your scent, or let them go |
| `call` | do as `lead` does, but stand while ants in no party come from up to five cells away. It ends when the party has 40, or after 6 seconds, and costs no scent |
| `lift` | have your party pick up a beetle, the lowest-numbered that you and 20 of them are within one cell of. It waits up to 6 seconds for them |
| `stop` | drop your orders, which otherwise run one after another |
| `look`, `watch` | see the map once, or every two seconds |
| `mills` | see how many ants each mill holds, and how long they can last |
| `history` | see who drew them out |
| `beetles` | see each beetle's place, carrier and time left |
| `scores` | see the best scouts, ranked by ants, then beetles, then name |
| `camps` | see the latest ten results, and the current and the longest run of thriving camps |
| `status`, `who`, `help`, `quit` | |

A PLACE is `X,Y`, `home`, `food` (the nearest), `mill` (the largest), `mill 3`, `beetle` (the nearest
that isn't carried), `beetle 2`, or a direction and a number of steps, such as `ne 5`.

### Mills

- An ant lives a little over two minutes without food or home. Every three minutes, rain washes the
  trails away and the camp moves. Lost ants lean to the right, and that's how mills begin.
- An ant's *loop* is a closed path that it has walked twice over, cell for cell, without passing through
  food or home. A mill is declared when ten ants are circling on loops that touch, and their loops
  together are its *ring*.
- Everyone is warned, once for each mill, when one of its caught ants has 30 seconds or less left.
- You act on a caught ant by leading it, by calling it off the ring, by having your scent under it off the
  ring, or by dragging a leaf so that it covers part of the ring and is centered within two cells of the
  ant.
- You score an ant if you were the last scout to act on it while it was caught, and it then reaches
  food or home without being caught again. A trail that ends nowhere may only start another mill.

### Parties

- A called ant joins once it's within one cell of you, and goes to the nearer of two callers. Ants
  resting in the camp don't come, and join only if they're that near already. When the call ends, those
  that haven't joined go back to their own business.
- Within one cell of a turning mill's ring, only caught ants join you, by `lead` or by `call`. A caught
  ant that your call brings off the ring counts as drawn out by you, even if it doesn't join.
- Ants can't smell you through a leaf. So you step off one to `lead` or `call`, and with a party you
  stop beside a place that a leaf covers, and step back toward your party after a `drag`. A leaf can
  still part you from it, as the limits below say.
- A party breaks up at food or home. So where there's a way, you lead it around those, except the ones
  that your order starts or ends in. You're told whenever your party is gone, and whether it starved.
- You're warned, once for each party, when one of its ants has 30 seconds or less left.

### Beetles and the camp's goal

A camp has two aims. At least three beetles should come home, and at most 1% of the colony's full size
should starve, in mills or not. At each move, everyone hears that the camp `thrived` if it met both aims,
`got by` if it met one, or `failed`. The last line of `status` says how it's doing.

- Five beetles fall in each camp, at 10, 40, 70, 100 and 130 seconds, 15 to 25 cells away. The map shows
  each as `B`. It spoils after 60 seconds or in the rain, even if it's being carried.
- To fetch one from the camp, type `lead`, `go beetle`, `lift` and `go home`. Away from the camp, try
  `go beetle`, `call`, `lift` and `go home`. You can also `call` to fill up a party, even one that's
  carrying a beetle.
- A party carries one beetle, and you then walk at half speed. If the party falls below 20 on the way,
  or you leave, the beetle drops for anyone to lift. Only the scout who brings it in is credited.
- A camp that a shutdown cuts short has no result and breaks no run, but its beetles stay in the scores.
  After a restart, the camps' numbers go on from the last saved result.

## Limits

These are known, and are meant to stay as they are.

- Dragging a leaf past another can wall your party off from you, and it then breaks up.
- A party breaks up in a new pile that covers a beetle, so `call` there. A beetle whose only open
  neighbors are food can't be reached by a party.
- After a `drag`, stepping back to your party can put a beetle out of reach of `lift`.
- Repeating `call` and `dismiss` on a trail can make a mill, which you may then score from.
- A call three cells outside a mill also gathers passers-by, who don't score.
- Whoever takes a name within two seconds of its leaving briefly inherits its party.
- Ants that circle but are too few for a mill are in no report. If a scout drew them out of an earlier
  mill, that scout is still their helper.

## What's proved, and what's only tested

The compiler has checked what's proved for every possible input. What's tested has been checked only on
the games that the tests play. Two cautions apply throughout:

- The proofs are about the parts of a tick, and don't rule out a panic. It's only tested that each part
  runs once, and in the right order. For that, whole games are compared, tick by tick, with a plain
  referee of mills, catches and credit (src/referee.tests), and with one of beetles
  (src/beetle_referee.tests).
- The proofs about saving assume that the store's tables work as documented.

**Followers are blind.**
- It's proved that an ant's step depends only on its own state, its luck, and the ground under it and
  beside it, whether it's led, called or alone. It makes no difference where the ant is on the map, or
  whether it's in a mill. It moves one cell at most, and never into a rock or a leaf. Watching for mills
  never moves or turns an ant.
- Only tests check which scent an ant prefers, how scent is laid, spreads and fades, and that a seed's
  ants always walk the same way when no scout is in the game.

**A call robs no party, and overfills none.**
- It's proved that `lead` and `call` take only ants that are in no party and within one cell of the
  scout, and leave the party with 40 at most. A call's scent lies only within five cells of its scout. An
  ant heeds it just when it's standing on that scent, and is neither resting nor in a party.
- Only tests check that a called ant gets to the nearer scout, joins and stays, that only caught ants
  join beside a mill, and that a call ends with its order.

**There are no false alarms.**
- It's proved that an ant is caught only when it has just walked the same closed path twice over, since
  it last touched food or home or left a party. The search for such a loop misses none, and a new mill's
  ring begins as one. An ant in a party is never caught.
- Only tests check how the ants are grouped into mills, and that it takes ten.

**Every ant is counted once.**
- It's proved that the living and the starved always add up to the hatched. `status` puts each living ant
  in its one right group, and prints each count under its own name. The count for each cell and each
  party is exact, however crowded it is.
- Only tests check how `look` and `who` show those counts.

**A mill's report is true.** Its times are at the pace that was asked for, so on a server that can't keep
up, the ants last longer than it says.
- It's proved that a turning mill's line in `mills` gives the exact number of its caught ants, and the
  least and the most ticks that they have left, in seconds rounded down. Away from food and home, an ant
  has exactly one less after each tick. An ant counts as having wandered off just when it's more than two
  cells from the ring. A ring is drawn from the loops noted for all its caught ants, and from nothing
  else. An ant within one cell of its noted loop stays caught, unless it feeds, starves or joins a party.
- Only tests check that the loop noted for an ant is the last that it repeated, that `look` marks the
  ring, and that an ant dies just when its time runs out. The same goes for using the game's pace, for a
  mill's announcement and warning having its own numbers, and for when the warning comes.

**What you're told of your party is true.**
- It's proved that the time worked out for a party is the least that any of its ants has left. Given that
  time, a scout who hasn't been warned is warned just when it's 30 seconds or less, unless it's still
  gathering a new party.
- Only tests check that the time is worked out afresh at each tick, the warning's words and seconds, that
  it comes just once for each party, and that a party that starved is told from one that broke up.

**Credit goes to the right scout.** An ant's *helper* is the scout who will score it if it gets to safety.
- It's proved that a scout who acts on a caught ant becomes its helper, in place of any earlier one, even
  if that comes after the ant's step. A caught ant that goes on circling with no scout acting on it has no
  helper. Once it's out, nobody else can take the credit. Each catch is settled once, when the ant starves
  or feeds, and adds one to just that fate's count. A starved ant is never a rescue.
- Only tests check whose call, scent or leaf it is, that an ant keeps its helper until it's safe, and that
  its fate goes into its own mill's record.

**No rescue counts twice.**
- It's proved that saving a mill's record adds to a scout's ants just those that are new since it was last
  saved, and that saving the same records again changes no score.
- Only tests check that every record is handed over to be saved, the number of mills in a score, and that
  forgetting an old mill never lets it be scored again.

**A beetle ends once, and is really carried.**
- It's proved that once a beetle is home or spoiled, it stays so until the beetles are cleared away. It
  comes home only for the scout who was carrying it. A party with no beetle can lift a lying one just when
  its scout and 20 of its ants are within one cell of it. A carried beetle moves one cell at most, and
  only to where 20 living ants of the party are within one cell. It's home just if that cell is in the
  camp.
- Only tests check how the party's ants are picked out, that 20 who keep together don't drop a beetle,
  where and when beetles fall, and that they're cleared away only at a move.

**A camp's result is true, and each starved ant counts in one camp.**
- It's proved that each tick's dead are added to the camp's count. At a move, that whole count goes into
  the result, and the next camp starts with no dead and no beetles home. A camp's progress counts just the
  beetles that are home, and allows 1% of the full size to starve. A verdict is the one that the goal
  gives for the result's numbers.
- Only tests check that the result at a move has the same beetles and the same 1% as the camp's progress,
  the names in it, and its wording.

**No beetle or camp counts twice.**
- It's proved that saving a beetle adds one to its own scout's score if it's newer than any saved before,
  and otherwise nothing. Saving a camp's result again changes nothing.
- Only tests check that every beetle and result is handed over to be saved, in order, and the lengths of
  the runs.

On every save, the running server checks that no score falls and no result changes.

The rest is only tested. That includes the scouts' orders, the ways that they walk and keep a party among
leaves, the wording of the other reports, that mills form by themselves, and that a score or a result that
has been shown survives crashes, power cuts and a full disk. test/run.py plays the built server with 256
players and 20,000 ants, and opens a game that was saved before there were beetles.

To run every check, type `stet prove --thorough` and then `stet test --thorough --scripts`.

## The code

NOTES.md has the rules that must always hold, and the smaller ones that this page leaves out. The code is
in src/, and only the modules in the table's last two rows do any input or output.

| Job | Modules |
|-|-|
| The basics | `grid` has cells and routes, `area` is a set of cells, and `name` and `pace` are small types. |
| The living world | `ground` holds rocks, leaves, food and scent. `steering` picks an `ant`'s step, `beetles` fall and are carried, and `colony` runs a tick of it all. `blindness` is a proof about `ant` that the game never runs. |
| Mills | `track` finds an ant's loop, `catching` decides which ants are in a `mill`, and `credit` decides who draws them out. `ledger` keeps each mill's `record`. `mills` runs those in order, and makes the news. |
| Counting | `census` counts the ants, `toll` counts and times a mill's, and `goal` judges a camp. |
| Scouts | A `scout` carries out `orders`, `walking` says where it steps, and `briefing` says when it reports a hungry or lost party. |
| Words | `protocol` reads the commands, `reports` words the news and the answers, and `chart` draws the map. |
| Serving | `main` starts the server, `talk` serves one player, and `game` is the state that connections share. |
| Saving | `scribe` copies the game's unsaved facts to the `chronicle`. |

A module's tests are beside it, in a .tests file of the same name, and main.tests plays the whole server
on a simulated network. calls.tests and carrying.tests cover rules that span several modules. For a new
test, staging.tests sets up a colony and its scouts, and scene.tests sets up a whole game. The two
referees are kept apart from the code that they check, so that one slip can't change both.
