# Break the Ant Mill

Three thousand blind ants follow scent and strengthen it as they walk. That works until a trail meets
itself, and then they march in a circle, a *mill*, until they starve. You're a scout, and you can see.
Draw them out, and lead parties to bring beetles home, so that each camp thrives.
This is a TCP server for that game, which you play with any line-by-line client, such as nc or telnet.

## Running it

    stet build
    tmp/main --listen 127.0.0.1:9000

Then, in another terminal, `nc 127.0.0.1 9000`. Type a name, and then `help`.

| Option | |
|-|-|
| `--data DIR` | where the mills' records, the camps' results and the scores are saved (`data`) |
| `--ants N` | the colony's full size, from 100 to 20000 (3000) |
| `--pace N` | ticks a second, from 1 to 100 (4). An ant takes a step in each |
| `--seed N` | the map and all that happens by chance (random) |

There are no passwords, so anyone who can reach the port can play under any free name.

## Playing

News begins with `*`, and your own scout's reports with `>`. With `--seed 9`, the first mill forms in
about 20 seconds, and a rescue goes much like this:

    * MILL 1 at 32,16! 11 caught. The first starves in 106s, the last in 126s.
    go mill
    OK
    lay food
    OK
    > You're at 33,16.
    > Your scent reaches 19,10. Drops left: 29.
    * Mill 1 has stopped turning.
    * Mill 1 is over: ann drew out 1121, 420 got out alone.

| Type | To |
|-|-|
| `go PLACE` | walk there |
| `lay PLACE` | walk there, laying fresh scent that ants prefer to any trail. It lasts 40 seconds. You carry enough for 30 cells, and refill at food or home |
| `drag PLACE` | fetch the nearest leaf and drag it there, at half speed. Ants can't cross it |
| `lead`, `dismiss` | gather up to 40 ants from beside you, who then follow your scent, or let them go |
| `call` | do as `lead` does, but stand while ants in no party come from up to five cells away. It ends when the party has 40, or after 6 seconds, and costs no scent |
| `lift` | have your party pick up a beetle, the lowest-numbered that you and 20 of them are within one cell of. It waits up to 6 seconds for them |
| `stop` | drop your orders, which otherwise run one after another |
| `look`, `watch` | see the map once, or every two seconds |
| `mills` | see how many ants each mill holds, and how long they can last |
| `history` | see who drew them out |
| `beetles` | see each beetle's place, carrier and time left |
| `scores` | see the best scouts, ranked by ants, then beetles, then name |
| `camps` | see the latest ten results, and the current and the longest run of thriving camps |
| `status`, `who`, `help`, `quit` | |

A PLACE is `X,Y`, `home`, `food` (the nearest), `mill` (the largest), `mill 3`, `beetle` (the nearest
that isn't carried), `beetle 2`, or a way to go, such as `ne 5`.

- An ant lives a little over two minutes without food or home. Every three minutes, rain washes the
  trails away and the camp moves. Lost ants lean to the right, and that's how mills begin.
- A mill is declared when ten ants have each walked a closed path twice over, cell for cell. A loop
  that passes through food or home isn't one, however it looks.
- You score an ant if you were the last scout to act on it while it was caught, and it then reaches
  food or home without going back to circling. A trail that ends nowhere may only start another mill.
- A called ant joins once it's within one cell of you, and goes to the nearer of two callers. Ants
  resting in the camp don't come, and join only if they're that near already. When the call ends, those
  that haven't joined go back to their own business.
- Within one cell of a turning mill's ring, only caught ants join you, by `lead` or by `call`. A caught
  ant that your call brings off the ring counts as drawn out by you, even if it doesn't join.
- Everyone is warned, once for each mill, when one of its caught ants has 30 seconds or less left.
- A party breaks up at food or home. So where there's a way, you lead it around those, except the ones
  that your order starts or ends in. You're told whenever your party is gone.

### The camp's goal

A camp has two aims: that at least three beetles come home, and that at most 1% of the colony's full
size starves, in mills or not. At each move, everyone hears that it `thrived` (both), `got by` (one) or
`failed` (neither). The last line of `status` says how it's doing.

Five beetles fall in each camp, at 10, 40, 70, 100 and 130 seconds, 15 to 25 cells away. The map shows
each as `B`. It spoils after 60 seconds or in the rain, even if it's being carried. To fetch one, type
`lead`, `go beetle`, `lift` and `go home` at the camp:

    * Beetle 1 has fallen at 17,3. It spoils in 60s.
    > You lead a party of 40. Take it to food or home.
    > You're at 17,3.
    > Your party lifts beetle 1. Take it home.
    * ann's party brought beetle 1 home.
    > Your party has broken up.

- Away from the camp, try `go beetle`, `call`, `lift` and `go home`. You can also `call` to fill up a
  party, even one that's carrying a beetle.
- A party carries one beetle, and you then walk at half speed. If the party falls below 20 on the way,
  or you leave, the beetle drops for anyone to lift. Only the scout who brings it in is credited.
- A camp that a shutdown cuts short has no result and breaks no run, but its beetles stay in the scores.
  After a restart, the camps' numbers go on from the last saved result.

## What's proved

**Followers are blind.** How an ant moves and changes in a tick, led, called or alone, depends only on its
own state, its luck, and the ground under it and beside it. It doesn't depend on where the ant is on the
map, the track that the server keeps of it, or whether it's in a mill. It moves one cell at most, and
never into a rock or a leaf. Watching for mills never moves or turns an ant. Which scent an ant prefers,
and how scent is laid, spreads and fades, are only tested.

**A call robs no party, and overfills none.** Gathering ants, by `lead` or by `call`, takes only those
that are in no party and within one cell of the scout, and leaves the party with 40 at most. A call is a
scent, and spreading a tick's calls leaves it only within five cells of their scouts. An ant answers
just when that scent is under it and it's neither resting nor in a party. That it then gets to the
nearer scout and joins, that a call ends with its order, and that a game without calls goes as it did
before, are only tested.

**No false alarms.** An ant is caught only when its own steps, since it last touched food or home or
left a party, end in the same closed path twice over. The search for that path misses none, and a new
mill's ring is such a path. An ant in a party is never caught. Grouping the ants into mills, the
threshold of ten, and redrawing a ring that drifts are only tested.

**Every ant is counted once.** The living and the starved always add up to the hatched. `status` puts
each living ant in exactly one group, the right one, and prints each count under its own name. The count
for each cell and each party is exact, however crowded it is. How `look` and `who` show those is only
tested.

**A mill's report is true.** A turning mill's line in `mills` gives the exact number of its caught ants,
and then the least and the most stamina among them, in seconds rounded down. Stamina falls by exactly
one at each tick away from food and home. The check for ants that have wandered off lets go just those
that are more than two cells from the ring. An announcement is worded like that line. So is a
warning. That those are given their mill's numbers, that all are given the game's pace, and when a
warning comes, are only tested. The seconds are at the pace that was asked for, so on a server that
can't keep up, the ants last longer than it says.

**Credit goes to the right scout.** A scout acts on a caught ant by leading it, by a call that it's
answering off the ring, by scent under it off the ring, or by a dragged leaf that covers part of the
ring and is centered within two cells of it. That scout becomes the ant's helper, in place of any
earlier one. A call, scent or a leaf that acts on it after its step still has the credit when the tick
ends. An ant that goes on circling with no scout acting on it has no helper, and nobody can take the
credit once the ant is out. Its fate is settled just when it starves or feeds, and only once for that
catch. A starved ant is never a rescue. Recording a fate adds one to that tally and to no other. Whose
call, scent or leaf it is, that the helper lasts from then until the ant is safe, and that a fate goes
into its own mill's record, are only tested.

**No rescue counts twice.** Entering a mill's record adds to a score just what's new since its saved
entry, and repeating a save changes no score. That assumes that the store's tables work as documented.
That forgetting old mills never lets one be scored again is only tested.

**A beetle ends once, and is really carried.** Once it's home or spoiled, it stays so until the beetles
are cleared away, and it comes home only for the scout who was carrying it. A party with no beetle can
lift a lying one just when its scout and 20 of its ants are within one cell of it. Carrying moves it one
cell at most, and only to where 20 living ants of that party are within one cell. It's then home just if
that cell is in the camp. Picking out that party's ants before they step, where and when beetles fall,
clearing them only at a move, and that 20 ants that keep together don't drop one, are only tested.

**Each starved ant counts in one camp.** A tick adds its dead to the camp's count. At a move, that whole
count goes into the result, and the next camp starts with no dead and no beetles home. A result counts
just the beetles that are home, allows 1% of the full size, and has the verdict that the goal gives. The
names in it and its wording are only tested.

**No beetle or camp counts twice.** Saving a beetle adds one to its own scout's score if it's newer than
any saved before, and otherwise nothing. Saving a camp's result again changes nothing. That the game
hands over each of them, numbered in order, and the lengths of the runs, are only tested.

These proofs are about the parts of a tick, and don't rule out a panic. That the parts are run once
each, and in the right order, is only tested: whole games are compared, tick by tick, with a plain
referee of mills, catches and credit (src/referee.tests), and with one of beetles (src/game.tests).

That a saved score never falls, and that a saved result never changes, are checked at run time, on every
save.

The rest is only tested too. That includes the scouts' orders, the wording of the other reports, that
mills form by themselves, and that a score or a result that has been shown survives crashes, power cuts
and a full disk. test/run.py plays the built server with 256 players and 20,000 ants, and opens a game
that was saved before there were beetles.

## The code

In src/, `grid`, `ground`, `steering`, `ant`, `beetles` and `colony` are the living world. `track`,
`mills`, `record`, `goal` and `census` watch it, and `scout` and `orders` act on it. None of those does
any input or output. `game` is the state that connections share, `talk` and `protocol` serve a player,
`chart` and `reports` word the answers, and `scribe` saves to the `chronicle`. `blindness` holds the
proof about an ant's whole tick, and the game never runs it.
