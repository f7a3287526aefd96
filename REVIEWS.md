# Reviews

## 2027-01-06: an independent review

**Tried,** on the built server unless it says otherwise:
- Odd names and commands, lines of 256 and 257 bytes, half a line, and a half-closed connection.
- The smallest and largest seeds, a second server on the same data or port, and Ctrl-C with a client
  that had stopped reading.
- Each data file cut in half or with a bit flipped, and the folder reached through a link. A damaged
  journal is refused.
- 100 clients flooding `look`, orders or a taken name beside 20,000 ants. The game kept its pace.
- In code: 12 colonies left alone for 6,000 ticks, a leaf dragged to the first large mill on 60 seeds,
  and a leaf on each cell that touches a staged ring.

**Bugs,** worst first. Both have been fixed since.
1. **Ants that a leaf turned out of a mill "got out alone".** Stage a mill of 100 whose top side begins
   at 14,7, with the camp at 10,10, and put ann's leaf at 14,8. It acts on every caught ant within two
   cells, so the 97 that get home are hers. She got 4. With `drag mill` on seed 42, 68 of the 132 ants
   that the leaf acted on left the mill with no helper.
2. **`watch` dropped the map whenever a notice fell in the same tick.** Type `watch`, and keep giving
   `go e 1` and `go w 1` for 20 seconds. A player who reads everything should get 10 maps, and got none.

**For the owner to decide:**
- **A server that can't keep up still gives times at the pace that was asked for.** With
  `--ants 20000 --pace 100`, the countdown in `status` lost about one second in four. A mill's times are
  worked out the same way, so ants last longer than players are told. It could use the measured pace.
- **One machine can take all 256 places, and stay silent for good.** test/run.py fills them from one
  address. A limit for each address would stop that, but would also limit a classroom.
- **Anyone can play under a name that isn't connected,** and so add to its score.
- **A scout can make a mill and then score by breaking it.** A party that's dismissed after laps on bare
  ground becomes one. Eleven tries at that beside a busy camp made none, so it's no easy way to score.
- **Not every lost ant is in a report.** Only exact laps by ten ants make a mill. Left alone, up to 13%
  of a colony's starved ants were in no mill's record, though on most seeds it was under 1%.

## 2027-01-07: a review after beetles and `call`

**Tried,** on the built server:
- Odd commands, a full queue of orders, and reconnecting with a party.
- Five kills and restarts while three scouts scored. `scores` and `camps` came back as they were shown.
- 256 scouts calling among 20,000 ants. The game kept its pace, in 18 MB, and stopped cleanly.

And in code:
- 60 games of four scouts giving random orders, judged tick by tick for who answers a call, who joins
  and who is credited. Nothing was wrong but bug 2.
- A call from each of 420 cells around a staged mill, and `call` against `lead` at 32 living mills.
- `go beetle`, `call`, `lift` and `go home` at 200 beetles. All 167 calls that got 20 ants brought it home.

**Bugs,** worst first. Both were seen on the built server, with `--seed 1` and no other option. Both have
been fixed since.
1. **A scout climbs a leaf that lands in its way, though it could walk around, and loses its party.**
   bo types `go 46,14`. When beetle 1 falls, ann types `lead`, `go beetle`, `lift` and `go home`. Just
   after she lifts it, bo types `drag 44,12`. The leaf is at rest while she's still six cells off, with
   open soil north of it.
   - She should walk around it and bring the beetle home, as she does if bo drags nothing. NOTES.md says
     "A scout walks around leaves if it can, and climbs over them if it can't."
   - She walks over it, is told `> Your party has dropped beetle 1 at 45,11.` and
     `> Your party has broken up.`, and gets home alone.
   - It needs no second player, since the wind moves the leaves too. In code, of 52 parties that set out
     on a walk of 20 cells just before the rain, 18 were lost with their scout walking over a leaf.
2. **A call from on top of a leaf reports a party, but no ant stays in it.** Every `drag` leaves its
   scout there. When beetle 1 falls, ann types `drag 53,6`, `call`, `lift` and `go home`.
   - The ants that come should join and follow her, since README.md says "A called ant joins once it's
     within one cell of you". NOTES.md says that a beetle under a leaf can still be lifted. At the least,
     she shouldn't be told to take home a party that can't follow her.
   - She's told `> You lead a party of 40. Take it to food or home.`, and at once
     `> Your party has broken up.` `who` shows no party, and `lift` fails after 6 seconds.
   - `drag mill`, `call` and `go home` at the first mill of `--seed 9` gives the same two lines.

**For the owner to decide:**
- **Calling again and again makes a mill.** On a busy trail near the camp, eight rounds of `call` and
  `dismiss` made one within six cells on 33 of 40 seeds. One round, or none, did so on 1. So making a
  mill is now easy, which it wasn't when credit for a self-made one was settled. Then `go mill` and
  `lay home` scored within 30 seconds on 16 of the 33, from 4 to 76 ants.
- **Three cells outside a living mill, a call often gets mostly passers-by.** That's the ticket's case 7
  with other ants about. At 26 mills of 40 or more, the party always had 40, but in 12 of them fewer
  than 20 were the caller's to score, and in two, none. The report doesn't say so.
- **On an edge cell of the camp or of food, a call can lose the party that it has just reported.** With
  the camp at 10,10 and ann at 11,10, 60 ants called from 14,10 give her a party of 40, which steps in
  and breaks up in that tick. One cell to either side, she keeps it.
- **Whoever takes a name within two seconds of its leaving inherits its party, wherever that is.** ann
  leads 40 ants 12 cells away, quits, comes back and types `lead` at the camp. She's told that she leads
  40, gathers none, and is then told that the party has broken up.

## 2027-01-07: a second review, of living mills, credit and long games

The two bugs of the review above were still open, and aren't repeated here. Since then, bug 1 below, the
starving party and the beetle under a leaf have been fixed. The owner has settled that every other open
finding in this file stays as built.

**Tried,** on the built server:
- Two games of 35 camps or so at `--pace 100`, with six scouts whose lines end in CR LF. `scores` matched
  the sum of the news for ants, mills and beetles, and was the same after a restart. Each used 16 MB.
- In one of those, every write to disk failed for a minute, and the other was suspended for 20 seconds.
  Nothing was lost. In a third game with failing writes, no score that had been shown ever fell.
- A shutdown while writes fail says so, and exits with 1. Half a line doesn't hold up the notices.

And in code, following each ant tick by tick:
- 500 colonies left alone for a camp, and 40 for three, watching who is caught and who is let go.
- Seven ways to break a mill on 30 seeds each, `drag mill` on 300, and 1,057 walks by `go mill`.
- 60 games of errands with a party, sorting the lost parties by cause, and 400 trips for a beetle.

**Bugs,** worst first. Both were seen on the built server, with no option but the seed. Following single
ants took a replay in code, which gave the same reports.
1. **`mills` stops counting ants that are still going round, and promises time that they don't have.**
   With `--seed 143`, give no order. After `* Mill 2 at 2,0 is starving!`, at 109 seconds, type `mills`
   four times a second. The mill has two lobes, one of them around the rock at 5,7.
   - It should go on saying about 234 caught, and 28s for the first. No ant has left, fed or starved.
     Rule 5 in NOTES.md says "What I'm told about a mill is true".
   - From one tick to the next, `Mill 2 at 2,0: 234 caught. The first starves in 28s` becomes
     `Mill 2 at 2,9: 191 caught. The first starves in 32s`. `look` no longer marks the lobe around the
     rock with `O`, though its ants are still marching there.
   - None of the 43 that are dropped goes more than one cell from the ring as it was. All are caught in
     mill 2 again within 15 seconds, and the weakest starves in it after 28 seconds.
   - Ten or more were dropped at once from 11 of 1,027 mills that were left alone, though in some of
     those most then wandered off. The most was 142 of 1,044, on seed 440.
2. **A scout scores ants that went back to circling, if they're too few to make a new mill.** With
   `--seed 30`, ann types `drag mill` as soon as mill 1 is announced.
   - Four of the ants that her leaf turns out go on to circle an eight-cell loop by 69,13, cell for cell,
     for three to five laps, and later leave it by themselves. She should get 25. README.md says that you
     score an ant that "reaches food or home without going back to circling".
   - She's told `* Mill 1 is over: ann drew out 29, 15 got out alone.`, and `scores` gives her 29.
   - It's small: the same order did this on 27 of 300 seeds, for one to seven ants. NOTES.md only says
     that an ant loses its helper if it's "caught again", so the owner may prefer to reword README.md.

**For the owner to decide:**
- **A party starves without warning, and one party is enough to spoil the camp's goal.** With `--seed 9`,
  type `lead` and `go n 5`, and wait. At 150 seconds the only word is `> Your party has broken up.`, as
  if it had fed. Then comes `* Camp 1 failed: 0 of 5 beetles came home, and 40 starved.`, where 30 may.
  With no orders, that camp gets by, and so did five other seeds that failed this way. NOTES.md says that
  a party can starve, but nothing tells a player how long it has. So anyone who is idle, or means harm,
  can end everyone's run of thriving camps.
- **A covered beetle can be lifted, but `lead`, `go beetle`, `lift` and `go home` may not bring it home.**
  - Under a leaf: with `--seed 5`, bo types `drag beetle` when the first falls, and ann sets out once the
    leaf lies there. She lifts the beetle and walks off the leaf without her party, which drops it and
    breaks up. That happened on 34 of 100 seeds, and on none without the leaf.
  - Under a new pile, as 50 of 2,500 beetles were: with `--seed 169`, set out at 37 seconds. The party
    breaks up in the food, and `lift` fails. `go beetle`, `call`, `lift` and `go home` works there.
