# Break the Ant Mill

Three thousand blind ants follow scent and strengthen it as they walk. That works until a trail meets
itself, and then they march in a circle, a *mill*, until they starve. You're a scout, and you can see.
Draw them out, and lead parties to bring beetles home, so that each camp thrives.
This is a TCP server for that game, which you play with any line-by-line client, such as nc or telnet.

## Running it

    stet build
    tmp/main --listen 127.0.0.1:9000

Then, in another terminal, `nc 127.0.0.1 9000`. Type a name, and then `help`.

| Option | |
|-|-|
| `--data DIR` | where the mills' records, the camps' results and the scores are saved (`data`) |
| `--ants N` | the colony's full size, from 100 to 20000 (3000) |
| `--pace N` | ticks a second, from 1 to 100 (4). An ant takes a step in each |
| `--seed N` | the map and all that happens by chance (random) |

There are no passwords, so anyone who can reach the port can play under any free name.

## Playing

News begins with `*`, and your own scout's reports with `>`. With `--seed 9`, the first mill forms in
about 20 seconds, and a rescue goes much like this:

    * MILL 1 at 32,16! 11 caught. The first starves in 106s, the last in 126s.
    go mill
    OK
    lay food
    OK
    > You're at 33,16.
    > Your scent reaches 19,10. Drops left: 29.
    * Mill 1 has stopped turning.
    * Mill 1 is over: ann drew out 1121, 420 got out alone.

| Type | To |
|-|-|
| `go PLACE` | walk there, around any leaves if there's a way |
| `lay PLACE` | walk there, laying fresh scent that ants prefer to any trail. It lasts 40 seconds. You carry enough for 30 cells, and refill at food or home |
| `drag PLACE` | fetch the nearest leaf and drag it there, at half speed. Ants can't cross it |
| `lead`, `dismiss` | gather up to 40 ants from beside you, who then follow your scent, or let them go |
| `call` | do as `lead` does, but stand while ants in no party come from up to five cells away. It ends when the party has 40, or after 6 seconds, and costs no scent |
| `lift` | have your party pick up a beetle, the lowest-numbered that you and 20 of them are within one cell of. It waits up to 6 seconds for them |
| `stop` | drop your orders, which otherwise run one after another |
| `look`, `watch` | see the map once, or every two seconds |
| `mills` | see how many ants each mill holds, and how long they can last |
| `history` | see who drew them out |
| `beetles` | see each beetle's place, carrier and time left |
| `scores` | see the best scouts, ranked by ants, then beetles, then name |
| `camps` | see the latest ten results, and the current and the longest run of thriving camps |
| `status`, `who`, `help`, `quit` | |

A PLACE is `X,Y`, `home`, `food` (the nearest), `mill` (the largest), `mill 3`, `beetle` (the nearest
that isn't carried), `beetle 2`, or a way to go, such as `ne 5`.

- An ant lives a little over two minutes without food or home. Every three minutes, rain washes the
  trails away and the camp moves. Lost ants lean to the right, and that's how mills begin.
- A mill is declared when ten ants have each walked a closed path twice over, cell for cell. A loop
  that passes through food or home isn't one, however it looks.
- You score an ant if you were the last scout to act on it while it was caught, and it then reaches
  food or home without being caught again. A trail that ends nowhere may only start another mill.
- A called ant joins once it's within one cell of you, and goes to the nearer of two callers. Ants
  resting in the camp don't come, and join only if they're that near already. When the call ends, those
  that haven't joined go back to their own business.
- Within one cell of a turning mill's ring, only caught ants join you, by `lead` or by `call`. A caught
  ant that your call brings off the ring counts as drawn out by you, even if it doesn't join.
- Everyone is warned, once for each mill, when one of its caught ants has 30 seconds or less left.
- Ants can't smell you through a leaf. So you step off one to `lead` or `call`, and with a party you
  stop beside a place that a leaf covers, and step back to your party after a `drag`.
- A party breaks up at food or home. So where there's a way, you lead it around those, except the ones
  that your order starts or ends in. You're told whenever your party is gone, and whether it starved.
- You're warned, once for each party, when one of its ants has 30 seconds or less left.

### The camp's goal

A camp has two aims: that at least three beetles come home, and that at most 1% of the colony's full
size starves, in mills or not. At each move, everyone hears that it `thrived` (both), `got by` (one) or
`failed` (neither). The last line of `status` says how it's doing.

Five beetles fall in each camp, at 10, 40, 70, 100 and 130 seconds, 15 to 25 cells away. The map shows
each as `B`. It spoils after 60 seconds or in the rain, even if it's being carried. To fetch one, type
`lead`, `go beetle`, `lift` and `go home` at the camp:

    * Beetle 1 has fallen at 17,3. It spoils in 60s.
    > You lead a party of 40. Take it to food or home.
    > You're at 17,3.
    > Your party lifts beetle 1. Take it home.
    * ann's party brought beetle 1 home.
    > Your party has broken up.

- Away from the camp, try `go beetle`, `call`, `lift` and `go home`. You can also `call` to fill up a
  party, even one that's carrying a beetle.
- A party carries one beetle, and you then walk at half speed. If the party falls below 20 on the way,
  or you leave, the beetle drops for anyone to lift. Only the scout who brings it in is credited.
- A camp that a shutdown cuts short has no result and breaks no run, but its beetles stay in the scores.
  After a restart, the camps' numbers go on from the last saved result.

## What's proved

Each rule below says which part of it is proved, and which is only tested. Two limits apply throughout:

- The proofs are about the parts of a tick, and don't rule out a panic. That each part runs once, and in
  the right order, is only tested. For that, whole games are compared, tick by tick, with a plain
  referee of mills, catches and credit (src/referee.tests), and with one of beetles (src/game.tests).
- The proofs about saving assume that the store's tables work as documented.

**Followers are blind.**
- Proved: an ant's step depends only on its own state, its luck, and the ground under it and beside it,
  whether it's led, called or alone. It makes no difference where the ant is on the map, or whether it's
  in a mill. It moves one cell at most, and never into a rock or a leaf. Watching for mills never moves
  or turns an ant.
- Only tested: which scent an ant prefers, how scent is laid, spreads and fades, and that with no scout
  in the game, a seed's ants walk as they always have.

**A call robs no party, and overfills none.**
- Proved: `lead` and `call` take only ants that are in no party and within one cell of the scout, and
  leave the party with 40 at most. A call's scent lies only within five cells of its scout. An ant heeds
  it just when it's standing on that scent, and is neither resting nor in a party.
- Only tested: that a called ant gets to the nearer scout, joins and stays, that only caught ants join
  beside a mill, and that a call ends with its order.

**No false alarms.**
- Proved: an ant is caught only when it has just walked the same closed path twice over, since it last
  touched food or home or left a party. The search for such a path misses none, and a new mill's ring is
  one. An ant in a party is never caught.
- Only tested: grouping the ants into mills, and that it takes ten.

**Every ant is counted once.**
- Proved: the living and the starved always add up to the hatched. `status` puts each living ant in its
  one right group, and prints each count under its own name. The count for each cell and each party is
  exact, however crowded it is.
- Only tested: how `look` and `who` show those counts.

**A mill's report is true.** Its times are at the pace that was asked for, so on a server that can't keep
up, the ants last longer than it says.
- Proved: a turning mill's line in `mills` gives the exact number of its caught ants, and the least and
  the most stamina that they have left, in seconds rounded down. Away from food and home, stamina falls
  by exactly one at each tick. An ant counts as having wandered off just when it's more than two cells
  from the ring. A ring is drawn from the loops noted for all its caught ants, and from nothing else. An
  ant within one cell of its noted loop stays caught, unless it feeds, starves or joins a party.
- Only tested: that the loop noted for an ant is the last that it repeated, that `look` marks the ring,
  that an ant dies just when its stamina runs out, that the seconds use the game's pace, that a mill's
  announcement and warning have its own numbers, and when the warning comes.

**What you're told of your party is true.**
- Proved: the time worked out for a party is the least stamina that any of its ants has left. Given that
  time, a scout who hasn't been warned is warned just when it's 30 seconds or less at the usual pace,
  unless it's still gathering a new party.
- Only tested: the warning's words and seconds, that it comes just once for each party, telling a party
  that starved from one that broke up, and that a party stays with its scout around leaves.

**Credit goes to the right scout.** A scout acts on a caught ant by leading it, by calling it off the
ring, by scent under it off the ring, or by a dragged leaf that covers part of the ring and is centered
within two cells of the ant.
- Proved: a scout who acts on a caught ant becomes its helper, in place of any earlier one, even if that
  comes after the ant's step. An ant that goes on circling with no scout acting on it has no helper.
  Once it's out, nobody else can take the credit. Each catch is settled once, when the ant starves or
  feeds, and adds one to just that fate's count. A starved ant is never a rescue.
- Only tested: whose call, scent or leaf it is, that an ant keeps its helper until it's safe, and that
  its fate goes into its own mill's record.

**No rescue counts twice.**
- Proved: saving a mill's record adds to a scout's ants just those that are new since it was last saved,
  and repeating a save changes no score.
- Only tested: the number of mills in a score, and that forgetting an old mill never lets it be scored
  again.

**A beetle ends once, and is really carried.**
- Proved: once a beetle is home or spoiled, it stays so until the beetles are cleared away. It comes home
  only for the scout who was carrying it. A party with no beetle can lift a lying one just when its scout
  and 20 of its ants are within one cell of it. A carried beetle moves one cell at most, and only to
  where 20 living ants of the party are within one cell. It's home just if that cell is in the camp.
- Only tested: picking out the party's ants, that 20 who keep together don't drop a beetle, where and
  when beetles fall, and that they're cleared away only at a move.

**A camp's result is true, and each starved ant counts in one camp.**
- Proved: each tick's dead are added to the camp's count. At a move, that whole count goes into the
  result, and the next camp starts with no dead and no beetles home. A camp's progress counts just the
  beetles that are home, and allows 1% of the full size to starve. A verdict is the one that the goal
  gives for the result's numbers.
- Only tested: that the result at a move has the same beetles and the same 1% as the camp's progress, the
  names in it, and its wording.

**No beetle or camp counts twice.**
- Proved: saving a beetle adds one to its own scout's score if it's newer than any saved before, and
  otherwise nothing. Saving a camp's result again changes nothing.
- Only tested: that every beetle and result is handed over to be saved, in order, and the lengths of the
  runs.

That a saved score never falls, and that a saved result never changes, are checked at run time, on every
save.

The rest is only tested. That includes the scouts' orders and the ways that they walk, the wording of the
other reports, that mills form by themselves, and that a score or a result that has been shown survives
crashes, power cuts and a full disk. test/run.py plays the built server with 256 players and 20,000 ants,
and opens a game that was saved before there were beetles.

## The code

In src/, `grid`, `ground`, `steering`, `ant`, `beetles` and `colony` are the living world. `track`,
`mills`, `record`, `goal` and `census` watch it, and `scout` and `orders` act on it. None of those does
any input or output. `game` is the state that connections share, `talk` and `protocol` serve a player,
`chart` and `reports` word the answers, and `scribe` saves to the `chronicle`. `blindness` holds the
proof about an ant's whole tick, and the game never runs it.
