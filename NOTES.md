# Notes

## Open questions
None.

## Rules that must always hold
1. Followers choose their steps only from nearby scent and obstacles, even when a scout leads or calls
   them.
2. No follower jumps, or walks into a rock or a leaf.
3. A mill is declared only when ants have really repeated a closed path without reaching food or home.
4. Every ant is counted exactly once, however crowded the trail.
5. What a player is told about a mill or a party is true: how many ants there are, and how long they can
   last. A caught ant that keeps to its loop, give or take a cell, stays counted, timed and marked.
6. A rescued ant is credited once, to the scout who drew it out, and only if it lives.
7. What `camps` or `scores` has shown is never lost or counted again.
8. Every beetle ends at most once, home or spoiled, and is credited only to the scout whose party
   really carried it in.
9. A camp's result is true, and each starved ant counts in exactly one camp.
10. A call never takes an ant from another party, and never makes a party larger than 40.

## Other rules that a player would notice
Neither SPEC.md nor README.md gives these. Times are at the usual pace.

### Players and orders
- **Names.** A name is lower-cased. It's a letter and then letters, digits or `_`, 16 at most. A first
  line that isn't a name ends the connection, as does any line of over 256 bytes.
- **Room.** There's room for 256 connections, and one machine may take them all and stay silent. A player
  who is 64 KB behind on notices is disconnected, and a watcher who hasn't been sent the last frame skips
  the next.
- **Scouts.** A scout starts at the camp, and is gone when its connection ends. It never starves.
- **Orders.** Sixteen can wait. A place is looked up when its order begins, and an order that fails drops
  those after it. Within a tick, scouts act in the order of their names.

### The colony and the ground
- **Time.** A server that can't keep its pace slows down, and skips no tick.
- **Eggs.** Each start hatches a new colony. The queen replaces dead ants: one a tick for nothing, and
  two more at 10 crumbs each. The larder is emptied by a move.
- **Scent.** Where two scouts lay scent on one cell, it's the later one's. The map's edge holds no trail.
- **Leaves.** A leaf wipes out the trail and fresh scent under it, and never blocks the camp or food.
  Anyone may drag any leaf. The wind scatters them all when the camp moves.

### Walking
- **A scout's way.** A scout also goes around the leaves that land in its way after it has set out, and
  with a party, around food or a camp that does. If no way is clear of leaves, it takes the shortest, and
  climbs those on it. With a party, it doesn't step back into the food or camp that it started in, even
  to drag a leaf past it, and if the only way around one is over a leaf, it walks as it would alone.
- **A scout on a leaf.** One who is there after a drag, or because the leaf landed on it, first steps back
  to a party that's one or two cells off. One who has climbed there doesn't, until its next order or
  `stop`, and it does climb to a covered place if its party has no way to any cell beside that. To `lead`
  or `call`, it steps one cell off, preferring a cell with a way to food or home, then soil, then the
  most ants. If it can't get off, or leaves and rocks box it in, it gathers and calls nobody, and the
  order fails after its 6 seconds.

### Parties and calls
- **Gathering.** `lead` waits up to 6 seconds for its 40 ants. A new party's hunger warning waits until
  the order that's gathering it ends, or is stopped. One that's being filled up is the same party, so its
  warning doesn't wait, and isn't given again.
- **A party's end.** An ant also leaves its party when it loses the scout's scent. The scout is told once,
  when the last ant has left, and after `dismiss` only by that order's own report.
- **A call's reach.** A call spreads around rocks and leaves, and an ant with no way to the scout inside
  its five cells isn't drawn. The nearer of two callers has the shorter walk. Ants join from the call's
  second tick, once it has spread, and it stops drawing them in the tick that it ends.
- **A called ant.** It prefers the call to any other scent, and comes as soon as any rest of its own ends.
  It feeds in food or a camp that it crosses, but doesn't stop to rest. Until it joins, another scout's
  `lead` may take it. If it can't join, as beside a mill that it isn't caught in, it waits by the scout.
  It leaves a trail as it comes, so a large crowd that finds no room can start a mill.

### Mills and credit
- **Loops and rings.** A caught ant's loop is the last closed path that it walked twice, and a mill's ring
  is the loops of all its caught ants. An ant joins a mill by repeating a loop that touches the ring, and
  is caught until it's more than two cells from the ring, joins a party, feeds or starves. Laps before or
  in a party don't count, so a party that's led in circles isn't a mill.
- **A late mill.** One that's declared with 30 seconds or less left gives its warning at once.
- **Credit.** A scout's act counts whether it comes before or after the ant's step. If several act on an
  ant in one tick, a call beats scent, scent beats a leaf, and between leaves the choice is arbitrary. A
  call earns nothing for an ant that has only just walked into its reach. An ant that's caught again
  before it's safe counts only in its latest mill. One that's caught again after it was safe is a new
  catch, so a mill's fates can add up to more than it ever held at once.

### Beetles and camps
- **Where a beetle falls.** Its distance is in steps from the camp's center, as if nothing were in the
  way, and a party can reach it without crossing food. If scouts have walled the camp in with leaves, it
  falls beyond the wall. On the map, it hides anything but your own scout.
- **Lifting.** A beetle can be lifted even if a leaf or a new pile has covered it. `lift` fails at once if
  no beetle lies beside the scout, or if its party already has one.
- **Carrying.** A beetle goes with the ants, and not with a scout who climbs a leaf. It drops once fewer
  than 20 of the party are within one cell of it, however many are elsewhere. If they step into food, it
  drops outside, and if their scout leaves, it drops at the next tick. Only its carrier is told of a drop.
  Dragging a leaf as well doesn't slow the scout any further.
- **Spoiling.** A beetle's time left allows for the rain, so the fifth has 50 seconds. It spoils before
  the ants step, so it can't come home in that tick.
- **A move.** An ant that starves in the very tick of a move counts in the camp that's ending.

### Saving
- **When.** Saving happens every second and at shutdown, so `scores` and `camps` can lag by a second, and
  a crash can lose what they hadn't shown yet. If the disk is full, play goes on and saving catches up.
  `history` dates a mill by its first save, which is then late.
- **What's kept.** A mill that's turning at shutdown keeps the record that it had then. The latest 10,000
  mills are kept, and scores and camps' results are kept for good.
