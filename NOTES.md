# Notes

## Open questions
- SPEC.md asks for "a warning long enough to act on" and gives no length. It's taken as 12 seconds of play, which is longer than a diesel takes to start.
- SPEC.md doesn't say whether the dispatcher may cut off the hospital. Here they may, like any neighborhood.

## Rules that must always hold
1. Power divides among the lines that remain. A line that's out carries nothing, and no power appears or vanishes on the way.
2. A line trips only from the flow that it really carried, and only after I've had 12 seconds of unbroken warning.
3. The frequency sinks whenever demand outruns supply, and never otherwise.
4. Each piece of a split network lives on its own generation, with its own frequency. No town is lit without a generator in its piece.
5. The report traces every blackout through the events that caused it, and leaves out those that had nothing to do with it.
6. The report's times in the dark are the ones that I saw, and it never says that the hospital stayed lit if it didn't.
7. The same storm brings the same weather, whatever I do.
