# Notes

## Open questions
- **What outlives a restart?** The spec says that the server "records who drew them out". So the
  mills' records and the scouts' scores are saved, but the colony isn't: each start hatches a new one.
- **Do scouts need passwords?** The spec has none, so a name belongs to whoever is connected under it.
  Someone who borrows a name can only add to its score.
- **May a scout cause a mill and then be credited for breaking it?** The spec doesn't forbid it, so yes.

## Rules that must always hold
1. Followers choose their steps only from nearby scent and obstacles, even when a scout leads them.
2. No follower jumps, or walks into a rock or a leaf.
3. A mill is declared only when ants have really repeated a closed path without reaching food or home.
4. Every ant is counted exactly once, however crowded the trail.
5. What I'm told about a mill is true: how many ants are caught, and how long they can last.
6. A rescued ant is credited once, to the scout who drew it out, and only if it lives.
7. A rescue that the scores have shown is never lost or counted again.
