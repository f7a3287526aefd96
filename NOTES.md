# Notes

## Open questions
None.

## Rules that must always hold
1. Followers choose their steps only from nearby scent and obstacles, even when a scout leads or calls
   them.
2. No follower jumps, or walks into a rock or a leaf.
3. A mill is declared only when ants have really repeated a closed path without reaching food or home.
4. Every ant is counted exactly once, however crowded the trail.
5. What I'm told about a mill or about my party is true: how many ants there are, and how long they can
   last. A caught ant that keeps to its loop, give or take a cell, stays counted, timed and marked.
6. A rescued ant is credited once, to the scout who drew it out, and only if it lives.
7. What `camps` or `scores` has shown is never lost or counted again.
8. Every beetle ends at most once, home or spoiled, and is credited only to the scout whose party
   really carried it in.
9. A camp's result is true, and each starved ant counts in exactly one camp.
10. A call never takes an ant from another party, and never makes a party larger than 40.
11. With no scout in the game, every ant walks exactly as it always has. Only what's said about mills
    may change.

## Other rules that a player would notice
Times are at the usual pace.
- Each start hatches a new colony.
- A server that can't keep its pace slows down and skips no tick, but still tells times at the pace
  that was asked for.
- A name is lower-cased. It's a letter and then letters, digits or `_`, 16 at most. A first line that
  isn't a name ends the connection, as does a line of over 256 bytes.
- There's room for 256 connections, and one machine may take them all and stay silent. A player who is
  64 KB behind on notices is disconnected, and a watcher who hasn't been sent the last frame skips the
  next.
- A scout starts at the camp, and is gone when its connection ends. It never starves.
- Sixteen orders can wait. A place is looked up when its order begins, and an order that fails drops
  those after it. Within a tick, scouts act in the order of their names.
- A scout walks around leaves, including any that land in its way after it has set out. If no way to its
  goal is clear of them, it takes the shortest, and climbs whatever leaves lie on that.
- A scout with a party also walks around food or a camp that lands in its way after it has set out. It
  doesn't step back into the one that it started in, even to drag a leaf past it. If the only way
  around is over a leaf, it walks as it would alone.
- With a party, `go` and `lay` stop one cell short of a place that a leaf covers. If the party has no way
  to any cell beside that place, the scout climbs as it would alone.
- A scout who is on a leaf after a drag, or because one landed on it, steps back to a party that's one or
  two cells off before it does anything else. One who has climbed away from its party doesn't, until its
  next order or `stop`.
- A scout is told once that its party is gone, when the last ant has left. After `dismiss`, that
  order's own report says so.
- A new party's warning waits until the `lead` or `call` that's gathering it ends, or is stopped. One
  that's being filled up is the same party, so its warning doesn't wait, and isn't given again.
- A leaf wipes out the trail and fresh scent under it, and never blocks the camp or food. Anyone may
  drag any leaf. The wind scatters them all when the camp moves.
- Where two scouts lay scent on one cell, it's the later one's.
- `lead` waits up to 6 seconds for its 40 ants. Beside a turning mill, it takes only caught ants.
  A party breaks up at food or home, or when it loses its scout's scent. Its ants can starve.
- A scout on a leaf steps one cell off it to `lead` or `call`. It picks a cell with a way to food or
  home, then soil, then the most ants. If it can't get off, or leaves and rocks box it in, it gathers and
  calls nobody, and the order fails after its 6 seconds.
- A call outweighs any other scent for an ant in no party, and stops drawing ants in the tick that it
  ends. Ants join from its second tick, once it has spread, so that the nearer of two callers gets them.
- A call spreads around rocks and leaves, but never more than five cells from the scout, and an ant with
  no way to the scout inside that reach isn't drawn. The nearer of two callers has the shorter walk.
- An ant whose rest ends during a call comes to it like any other.
- A called ant feeds in any food or camp that it crosses, but doesn't stop to rest. Until it joins,
  another scout's `lead` may take it.
- Called ants leave a trail as they come, so a large crowd that finds no room can start a mill there.
- Beside a turning mill, a call also draws the ants that aren't caught. They wait beside the scout.
- A party that's led in circles isn't a mill. An ant that leaves a party needs two whole laps of its
  own before it can be caught, even if it was circling when it joined.
- Once a mill is declared, an ant joins it by repeating a ring that touches the mill's. It's caught
  until it's more than two cells from the ring, joins a party, feeds or starves.
- A caught ant's loop is the last closed path that it walked twice, and a mill's ring is the loops of all
  its caught ants. So a cell leaves the ring only once each ant whose loop had it has repeated another,
  or is no longer caught.
- A mill that's declared with 30 seconds or less left gives its warning at once.
- A scout may cause a mill and then be credited for breaking it.
- A leaf earns credit only if a scout dragged it and it covers part of the ring. Scent earns credit
  only off the ring. Nothing that a scout does to an ant that's already out earns any.
- A leaf acts on the caught ants within two cells of its center. If several things act on an ant in
  one tick, a call beats scent, scent beats a leaf, and between leaves the choice is arbitrary.
- A call acts on a caught ant that's answering it and is off the ring. It earns nothing for one that it
  has only moved along the ring, or that has only just walked into its reach.
- A scout's act counts whether it comes before or after the ant's step. A caught ant that's still
  circling loses its helper as soon as no scout is acting on it.
- An ant that's caught again before it's safe loses its helper, and counts only in its latest mill.
  One that's caught again after it was safe is a new catch. So a mill's fates can add up to more than
  it ever held at once.
- The queen replaces dead ants: one a tick for nothing, and two more at 10 crumbs each. The larder is
  emptied by a move.
- The map's edge holds no trail.
- A beetle's distance is in steps from the camp's center, as if nothing were in the way. A party can
  reach it without crossing food. A leaf or a new pile may cover it later, and it can still be lifted.
- If scouts have walled the camp in with leaves, a beetle falls at the usual distance, beyond the wall.
- `lift` fails at once if no beetle lies beside the scout, or if its party already has one.
- A beetle drops once fewer than 20 of the party are within one cell of it, however many are elsewhere.
- A beetle's time left allows for the rain, so the fifth has 50 seconds. It spoils before the ants
  step, so it can't come home in that tick.
- A carried beetle goes with the ants, and not with a scout who climbs a leaf. If they step into food,
  it drops outside. If their scout leaves, it drops at the next tick. Only its carrier is told of a drop.
- A scout who drags a leaf while its party carries a beetle still goes at half speed, and `lay` still
  takes one drop a cell.
- On the map, a beetle hides anything but your own scout.
- An ant that starves in the very tick of a move counts in the camp that's ending.
- Records are saved every second and at shutdown, so `scores` and `camps` can lag by a second, and a
  crash can lose what they hadn't shown yet. If the disk is full, play goes on and saving catches up.
- `history` dates a mill by its first save, which is late if the disk was full.
- A mill that's turning at shutdown keeps the record that it had then. The latest 10,000 mills are
  kept, and scores and camps' results are kept for good.
