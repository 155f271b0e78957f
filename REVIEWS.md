# Reviews

## 2027-01-06, at 6ab143a

Two bugs, both in the dawn report's stories, and both seen in the built program. Neither is among the limits that README.md gives for rule 5.

### Bugs

**1. A steam order that tripped a line is left out of the story, and less steam isn't advised.**

- **Input:** `tmp/main 1`. Press Space twice, to be paused at 00:00. Press ↑ five times (steam to 30 MW) and 4 (cut off Harbor), and then Q and W.
- **Right answer:** the story of line L's trip names "You ordered steam up from 20 to 30 MW", and less steam is among the advice. SPEC.md wants the events that actually caused a blackout, and rule 5 names all that were needed. This one was needed: without the five presses no line trips, and the hospital stays lit until 01:25. The towns didn't need that steam, since the wind farm ran until 00:49. Pressing ↓ five times as the tree falls, at 00:16, prevents the trip too.
- **What it did:** the hospital and three towns go dark at 00:49, and the steam order is nowhere in the report. The player is told that a tree did it, and to cut off more towns:

      00:16  A tree fell across line F (Old Town to Highfield)
      00:36  Line L tripped after 21 min overloaded, carrying 9.6 MW, rated 8.0
             ↳ Would have helped: cutting off Highfield, or cutting off Sandend,
               or cutting off Northwick

- **How often:** with those keys, 94 of storms 1 to 300 have a first trip that needed the steam order (without it, nothing trips or collapses until at least 25 minutes later). None of the 94 is blamed on it. Ramping steam and cutting off a town are both what the briefing teaches.
- **Another:** storm 7, with 2 in place of 4. At 00:40 the desk says "Ease off steam" just above line F's countdown. The story of F's trip at 00:44 has only the tree, and advises three cuts.

**2. Cutting off a town is named as a cause of a later shortage.** This one is rare.

- **Input:** `tmp/main 6871`, with these keys as the clock turns to each minute (a takeover gets there exactly), and then Q and W. 00:35 `S N ↑`, 00:36 `↑`, 00:40 `↑ ↑`, 00:53 `4`, 00:54 `N`, 01:06 `D ↑`, 01:11 `G`, 01:25 `↓`, 01:28 `4`, 01:32 `↓`, 01:38 `↓`, 01:44 `↓`, 01:45 `S 6`.
- **Right answer:** the story of the hospital's cut at 01:45 leaves out the cut of Harbor at 00:53, by rule 5. That cut only lowered demand, and ended at 01:28. If Harbor is never cut, the shortage is the same: 28.4 MW against 35.2, where this night has 28.3 against 35.2.
- **What it did:** "00:53 You cut off Harbor" is among the events that led to "You cut off Hospital, easing the shortage".

### For the owner to decide

- **Advice that nobody could have followed in time.** In storm 5253 with no orders, a branch knocks out line M at 01:07, and the hospital goes dark in that instant. The report says that "reclosing line M" would have helped, though M was closed until then. Storm 5397 advises reclosing C, which was under a tree until the instant of the blackout. Either would only have let the player end the blackout.
- **Double speed halves the time to answer a sinking frequency,** as NOTES.md says. In storm 7 with no orders, the island collapses 9 real seconds after the gusts, and not 17.
- **One Q too many loses the sitting.** Q closes a look back, and at the report it quits without asking. So Z, Q, Q ends the program, and the night and all best scores go with it, since nothing is saved.

### Also tried, with no bug found

- About 30,000 drawn nights, over all 9,999 storms, by four kinds of dispatcher. None panicked, and every trip, collapse, stranding and easing cut in a story had a cause. I read 14 odd stories from them, and replayed some, which led to the two bugs.
- In a real terminal: the shortest warning at double speed (12.3 s), a key held down at double speed, a look back from a scrolled report, up to 13 takeovers in a night, a retry after practice, the storm after 9999, a grid in four pieces, sizes from 1 by 1 to 300 by 100, pasted text, keys outside ASCII, and bad arguments.
- Up to 2,000 orders in one pause, to a town in a shortage, to a line that strands the hospital, and to steam. Each run took under 2 seconds and at most 91 MB, and its report came at once.

## 2027-01-07, at 54ff9a9

Two more bugs, both seen in the built program: one in the stories, and a small one at the desk. The review above still stands, since the code hasn't changed.

### Bugs

**1. Cuts that tripped a line are left out of the story.** This is like bug 1 above, but it takes no steam order, so a fix for that one should be tried on this too.

- **Input:** `tmp/main 66`. Press Space twice, to be paused at 00:00. Press 2 and 4 (cut off Old Town and Harbor), and then Q and W.
- **Right answer:** the hospital's story names both cuts, by rule 5, since each was needed for line F's trip. At 00:38 a look back shows F at 109% with both cuts, at 98% with only Old Town's, and at 95% with only Harbor's. With one cut, nothing fails until 01:25 or later, and with none, F never trips. README.md's limits don't cover it: each cut added over 10% to the flow, the tree wasn't enough without them, and no town would have gone short without them.
- **What it did:** the hospital and three towns go dark at 00:51. Their story has neither cut, and only a tree is behind the first trip:

      00:12  A tree fell across line L (Harbor to Sandend)
      00:39  Line F tripped after 27 min overloaded, carrying 10.9 MW, rated 10.0

- **How often:** with those keys, 69 of storms 1 to 300 have a first trip that needed Old Town's cut (without it, nothing fails until at least 25 minutes later). None of the 69 is blamed on it. Harbor's cut is needed in 77, and left out of 46.
- **Another:** storm 24, with the same keys, names Harbor's cut for line L's trip at 00:37, but not Old Town's. With either cut alone, no line trips until 01:12.

**2. The desk says that a line is too hot to reclose, after it has cooled.** This one is small.

- **Input:** `tmp/main 7`. Press Space, C and E, so that line H trips at 00:25. Press H at 00:32, when it has a second left to cool, and watch.
- **Right answer:** the wait runs down, and the message goes when H can be reclosed.
- **What it did:** a second and a half later, the map shows "H open", which means that it can be reclosed, while the news still says "Line H is too hot to reclose for another 1s."

### For the owner to decide

- **Advice to cut off the only town that a collapse took.** In storm 148, press F and S at 00:00, and 4, 5 and 6 at 00:14. Highfield is later left alone with the south diesel, and collapses at 01:38. Its story says that "cutting off Highfield" would have helped. That saves the diesel, but leaves Highfield just as dark. Rule 10 forbids such advice only where no generator was left. 682 of 12,000 drawn nights have it.
- **Alt with a letter answers "Leave the desk?" unseen.** The terminal sends it as Esc and then the letter. So at the desk, one press of Alt-Y quits, Alt-R drops the night for a retry, and Alt-W walks away. After the first two, the night can't be got back.

### Also tried, with no other bug found

- The last review found a cause for every failure, so this one looked for causes that are missing. In several thousand drawn nights, I replayed each failure without each of the 30 events before it that its story leaves out, and read about 30 of the simplest nights in which that prevented it. Apart from bug 1 and the last review's bugs, those looked to be within README.md's limits. I didn't read the rest.
- In 12,000 drawn nights, I listed which kinds of event are blamed for which kinds of failure, and which advice is given. No story began with a trip or a collapse.
- Keys pressed 30 times a second from midnight to dawn, in real time, which is 10,500 keys: at random, on steam, on a town, and on the hospital and its line. The clock kept time, the report came at once, and the most memory was 188 MB.
- Ctrl-Z and `fg` (the clock waits), Ctrl-S, Ctrl-C, no terminal, `TERM=dumb`, `NO_COLOR`, `LANG=C`, and a retry from a scrolled report.
