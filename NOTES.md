# Notes

## Open questions
None.

## Rules that must always hold
1. Power divides among the lines that remain. A line that's out carries nothing, and no power appears or vanishes on the way.
2. A line trips only from the flow that it really carried, and only after I've had 12 seconds of unbroken warning. Those are real seconds, at either speed. After a takeover, the warning that I'd had by that minute counts.
3. The frequency sinks whenever demand outruns supply, and never otherwise.
4. Each piece of a split network lives on its own generation, with its own frequency. No town is lit without a generator in its piece.
5. The report traces every blackout through the events that caused it, and leaves out those that had nothing to do with it. Events that were each needed are all named, even if the part that they cut away has since gone dark or lost its generator. Of two that would each have been enough, the first is named. That includes my own orders, when a trip needed them. It's enough that this holds nearly always, so long as README.md gives its limits.
6. The report's times in the dark are the ones that I saw in the night as it finally ran, and it never says that the hospital stayed lit if it didn't.
7. The same storm brings the same weather, whatever I do.
8. Every blackout that I didn't simply order is traced back to the weather, the fuel, the demand or my own orders. No story begins with a trip or a collapse.
9. Towns that lose their last generator together, in one piece, get one story, with the same causes and the same advice.
10. The report never tells me that cutting off a town would have helped where no generator was left, or in a collapse that took only that town.
11. After a takeover, the night and its stories are exactly those of a night played straight through with the orders that I kept, at the same moments.
12. Looking back shows what really happened, and changes nothing.
13. A practice night never becomes my best.
14. Speed changes nothing on the island. The same storm, with the same orders at the same moments, gives the same night and the same report.
15. A refusal in the news is true for as long as it's shown.

## Other rules that a player would notice

### The island
- Every storm splits the island at least once. None strikes the hospital's cable, K, or has both of the steam plant's lines down together. Trees aren't forecast.
- Demand rises at 01:45, 04:10 and 05:20, to 130% of midnight's.
- A town that loses its last path to a generator goes dark at once, and can't be reconnected until its piece has one running. The hospital has no backup of its own.
- A tripped line cools for 8 minutes, and a tree takes 35 to 50 to clear. A line that a branch hit can be reclosed at once.
- A line's countdown assumes that its flow stays the same, so it shortens if the overload gets worse. Only the worst line trips in a tick, and the others are judged again on their new flows.
- Steam gives up to 2 MW more or 4 MW less than its setting, to hold the frequency. Wind and diesels give all they have, and back off above 50.2 Hz.
- The steam plant trips at 53 Hz only while its piece is still speeding up. A collapse stops every generator in its piece. Steam takes 15 minutes to relight, and comes back at 4 MW.
- The wind farm restarts by itself, after five minutes of wind at 80 km/h or less.
- An idling diesel burns a third as much fuel as one at full output. There's no refueling.
- Pieces that are joined take the average of their sites' frequencies. That's the one exception to rule 3.

### The desk
- The clock stops during the briefing and the question about leaving, and while the terminal is too small.
- Double speed starts off, and X changes it only at the desk, where it ends neither a pause nor a skip. The top row shows "×2" whenever it's on, except in a look back. Only the first 12 seconds of a warning slow it, however mild the overload, so a runaway frequency doesn't.
- A gauge always has a whole name, its supply and its demand. Where they don't fit, it uses the map's name, and then the nearest whole megawatts.
- A refusal stays in the news for three of the island's minutes, or until my next order, or until its reason goes. It doesn't come back, or change to another reason. A wait in it runs down with the map's.
- Alt with a letter may count as Esc and then that letter.

### The report
- Times in the dark are rounded up to the minute, and a blackout counts even if it began and ended within one pause.
- An event is blamed for a trip only if it added to the line's flow. A deeper shortage doesn't, if the line already carried all that was made.
- A steam order, a cut or a diesel that I started is blamed for an overload if it made most of it, once the other generators have answered, at either of the two moments in README.md. Otherwise it isn't blamed if it kept the towns supplied, even if it added to the flow. A cut doesn't count as doing so just because I eased off steam after it.
- A steam order is blamed only for what it has done to the boiler. A drop in steam, a steam trip or a stop of the wind farm counts until the plant has ramped back up.
- Only lost lines and lost generators are blamed for leaving a piece with no generator. A diesel there counts if it had run dry or tripped, or if I stopped it in the last 15 minutes. If a split made the steam plant race, the generators that were lost on the far side don't count for its towns.
- A reclose that brought a town into a collapse is in that town's story, even if it helped the rest of the piece.
- If a line or a town was switched the same way several times, only the last time is blamed. Presses of a steam key are told as one order if they go the same way within 10 minutes, with no other event between them.
- A cut or a piece of advice is said to ease an overload only if it lowers the line's flow, once the generators have answered, though less steam may have done so only early on. Less steam is advised if the line would have been within its rating with just the steam that the towns needed, at either of the two moments. It comes first, unless it was among the best three anyway.
- The advice for a piece with no generator is whatever would have left it a generator, even one too small for its towns, with the best first. Relighting the steam plant counts if it tripped more than 15 minutes before.

### Looking back
- A look back shows a minute as the clock first turned to it, before any order given in it, with any refusal as it read then. The minutes run from 00:00 to the current one, or to 05:59 after dawn.
- A lead-up is counted from its blackout's printed start, and is never before 00:00. There the screen says who goes dark, and when. If a town goes dark in more than three of the minutes that share 00:00, it gives just the first and the last.
- From the desk, a look back opens at the current minute, and returns to a paused desk. From the report, it opens at the lead-up to the hospital's first blackout, or else to the one blackout with the most people times time in the dark, or else at 05:59. That time isn't rounded, and the earliest wins a tie. It returns to the report, scrolled as it was.
- A takeover drops all that came later, with the orders given in that minute. Even one at the current minute makes the night practice. An ordinary night that had reached dawn keeps its score.
- A practice night's report counts the takeovers since the last retry or new storm, in place of the line on my best. After a takeover from a dawn report, it also gives that one's score, and each town whose printed time in the dark differs. Takeovers from the desk keep that comparison, and a retry or a new storm drops it.
