# Notes

## Open questions
- **Should a first heat be sorted?** SPEC.md only calls restlessness a sign about three weeks after the last episode. So any other episode gets a `watch` line, and isn't sorted. That includes every heat in a collar's first three weeks, one after a heat that went unheard, and one after a false alarm in mid-cycle.
- **Should anyone be told when a whole group changes?** Whatever most of a group does is subtracted. That also hides a sickness that most of them share, as in a hospital mob, and a synchronized heat.
- **Are the thresholds right?** SPEC.md gives none. Those in README.md have only been tried on made-up cows, and need a season of real ones.
- **How short is a short list?** It has no cap, since a cap would drop a sick cow without a word.
- **Do real collars speak this protocol?** SPEC.md gives no format, so README.md's is ours.

## Rules that must always hold
1. A long walk that her whole group shared never puts a cow on the list.
2. An hour that I never heard about is never taken for an hour in which she stood still.
3. When I move a collar, what it counted before the move stays with the first cow, however late it's uploaded. No hour counts for two cows.
4. Once a collar is told that an hour is saved, that hour is never lost, changed or counted twice.
5. A cow who is chewing much less than usual, or is restless three weeks after the last time, is on the list before milking, with the reason. If a cow couldn't be checked, I'm told.
6. Only my own collars can add readings, and only my own people can see or change the herd.

## Other rules
- An hour that's uploaded as zeros is real stillness. A collar has to leave out an hour that it didn't measure.
- Readings are kept for good. Those from a collar that's on no cow are saved too, and count once a fitting is backdated to cover them.
- The hour of a `place` or a `fit` is left out even if the cow already had that group or collar.
- A time in the future is refused, and so is one in the hour that the clocks skip or repeat. A milking in that hour takes the earlier time.
- Tags and groups ignore case. A tag that's used again is the same cow, so leave a month between its wearers.
- The herd has room for 10,000 tags, counting cows that have left.
- A cow is named as unchecked if fewer than 12 hours of her latest day could be compared. She can still be sorted for restlessness in the hours that were.
- A cow stays on the list for as long as her sign is in her latest day, so one heat is usually on two or three lists. A sign that lasts for weeks becomes her habit, and she drops off.
- Lists aren't saved. Someone who wasn't following before a milking asks for a fresh one.
