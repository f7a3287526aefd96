# Notes

## Open questions
- **What outlives a restart?** The spec says that the server "records who drew them out". So the
  mills' records and the scouts' scores are saved, but the colony isn't: each start hatches a new one.
- **Do scouts need passwords?** The spec has none, so a name belongs to whoever is connected under it.
  Someone who borrows a name can only add to its score.
- **May a scout cause a mill and then be credited for breaking it?** The spec doesn't forbid it, so yes.
- **Do laps that a party walks behind its scout count toward a mill?** The spec's words would allow
  it, but those ants weren't trapped, and a scout could have a mill declared at will. So they don't.
- **What if the server can't keep its pace?** The game slows down and skips no tick, but times are
  still told at the pace that was asked for.
- **May one machine take every place?** The spec sets no limit, so yes, and a player may stay silent.

## Rules that must always hold
1. Followers choose their steps only from nearby scent and obstacles, even when a scout leads them.
2. No follower jumps, or walks into a rock or a leaf.
3. A mill is declared only when ants have really repeated a closed path without reaching food or home.
4. Every ant is counted exactly once, however crowded the trail.
5. What I'm told about a mill is true: how many ants are caught, and how long they can last.
6. A rescued ant is credited once, to the scout who drew it out, and only if it lives.
7. A rescue that the scores have shown is never lost or counted again.

## Other rules that a player would notice
Times are at the usual pace.
- A name is lower-cased. It's a letter and then letters, digits or `_`, 16 at most. A first line that
  isn't a name ends the connection, as does a line of over 256 bytes.
- There's room for 256 connections. A player who is 64 KB behind on notices is disconnected, and a
  watcher who hasn't been sent the last frame skips the next.
- A scout starts at the camp, and is gone when its connection ends. It never starves.
- Sixteen orders can wait. A place is looked up when its order begins, and an order that fails drops
  those after it. Within a tick, scouts act in the order of their names.
- A scout walks around leaves if it can, and climbs over them if it can't.
- A leaf wipes out the trail and fresh scent under it, and never blocks the camp or food. Anyone may
  drag any leaf. The wind scatters them all when the camp moves.
- Where two scouts lay scent on one cell, it's the later one's.
- `lead` waits up to 6 seconds for its 40 ants. Beside a turning mill, it takes only caught ants.
  A party breaks up at food or home, or when it loses its scout's scent. Its ants can starve.
- A party that's led in circles isn't a mill. An ant that leaves a party needs two whole laps of its
  own before it can be caught, even if it was circling when it joined.
- Once a mill is declared, an ant joins it by repeating a ring that touches the mill's. It's caught
  until it's more than two cells from the ring, joins a party, feeds or starves.
- A leaf earns credit only if a scout dragged it and it covers part of the ring. Scent earns credit
  only off the ring. Nothing that a scout does to an ant that's already out earns any.
- A leaf acts on the caught ants within two cells of its center. If several things act on an ant in
  one tick, scent beats a leaf, and between leaves the choice is arbitrary.
- A scout's act counts whether it comes before or after the ant's step. A caught ant that's still
  circling loses its helper as soon as no scout is acting on it.
- An ant that's caught again before it's safe loses its helper, and counts only in its latest mill.
  One that's caught again after it was safe is a new catch. So a mill's fates can add up to more than
  it ever held at once.
- The queen replaces dead ants: one a tick for nothing, and two more at 10 crumbs each. The larder is
  emptied by a move.
- The map's edge holds no trail.
- Records are saved every second and at shutdown, so `scores` can lag by a second, and a crash can
  lose rescues that it hadn't shown yet. If the disk is full, play goes on and saving catches up.
- `history` dates a mill by its first save, which is late if the disk was full.
- A mill that's turning at shutdown keeps the record that it had then. The latest 10,000 mills are
  kept, and scores are kept for good.
