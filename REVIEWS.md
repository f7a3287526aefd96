# Reviews

## 2027-01-06: an independent review

**Tried,** on the built server unless it says otherwise:
- Odd names and commands, lines of 256 and 257 bytes, half a line, and a half-closed connection.
- The smallest and largest seeds, a second server on the same data or port, and Ctrl-C with a client
  that had stopped reading.
- Each data file cut in half or with a bit flipped, and the folder reached through a link. A damaged
  journal is refused.
- 100 clients flooding `look`, orders or a taken name beside 20,000 ants. The game kept its pace.
- In code: 12 colonies left alone for 6,000 ticks, a leaf dragged to the first large mill on 60 seeds,
  and a leaf on each cell that touches a staged ring.

**Bugs,** worst first. Both have been fixed since.
1. **Ants that a leaf turned out of a mill "got out alone".** Stage a mill of 100 whose top side begins
   at 14,7, with the camp at 10,10, and put ann's leaf at 14,8. It acts on every caught ant within two
   cells, so the 97 that get home are hers. She got 4. With `drag mill` on seed 42, 68 of the 132 ants
   that the leaf acted on left the mill with no helper.
2. **`watch` dropped the map whenever a notice fell in the same tick.** Type `watch`, and keep giving
   `go e 1` and `go w 1` for 20 seconds. A player who reads everything should get 10 maps, and got none.

**For the owner to decide:**
- **A server that can't keep up still gives times at the pace that was asked for.** With
  `--ants 20000 --pace 100`, the countdown in `status` lost about one second in four. A mill's times are
  worked out the same way, so ants last longer than players are told. It could use the measured pace.
- **One machine can take all 256 places, and stay silent for good.** test/run.py fills them from one
  address. A limit for each address would stop that, but would also limit a classroom.
- **Anyone can play under a name that isn't connected,** and so add to its score.
- **A scout can make a mill and then score by breaking it.** A party that's dismissed after laps on bare
  ground becomes one. Eleven tries at that beside a busy camp made none, so it's no easy way to score.
- **Not every lost ant is in a report.** Only exact laps by ten ants make a mill. Left alone, up to 13%
  of a colony's starved ants were in no mill's record, though on most seeds it was under 1%.
