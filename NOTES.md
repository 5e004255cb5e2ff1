# Notes

## Open questions
- **Should a cow ever be sorted for doing just what she always does?** Today she can be, since whatever most of her group does is subtracted. src/sorting.tests shows how that lists a healthy cow. Refusing to would stop it, but would miss one who fails to keep up when her whole group chews more, so it's left as a false alarm.
  - A slow walk at the same hours on all of the days that she's learned from, or all but one, is taken for the routine. When it stops, a cow who chews less than her group at those hours seems ill. This falls short of rule 1.
- **Is 150 extra steps an hour the right mark of a slow walk?** In such an hour a keen chewer only has to keep up with her group, so she has to be sicker to be sorted. After a move to a steeper paddock, that can last for two or three weeks. A higher mark would let slower walks list her.
- **Should a cow be named if only a few of her newest hours were heard, and those can't be compared?** With fewer than 12 heard, she's treated like a cow whose hours are still on her collar. So one who is on her own with a patchy collar can go unnamed until her last compared hour is over 30 hours old.

## Rules that must always hold
1. A long walk that her whole group shared never puts a cow on the list. Naming her as unchecked doesn't count as that.
2. An hour that I never heard about is never taken for an hour in which she stood still.
3. When I move a collar, what it counted before the move stays with the first cow, however late it's uploaded. No hour counts for two cows.
4. Once a collar is told that an hour is saved, that hour is never lost, changed or counted twice.
5. A cow who is chewing much less than usual, or is restless three weeks after the last time, is on the list before milking, with the reason. If a cow couldn't be checked, I'm told.
6. Only my own collars can add readings, and only my own people can see or change the herd.
7. When my cow's collar is being heard but her newest day can't be compared with her group, the list tells me so.
8. Being unchecked never gets a cow sorted, and never hides a sign that was found.

## Other rules
- An hour that's uploaded as zeros is real stillness. A collar has to leave out an hour that it didn't measure.
- Readings are kept for good. Those from a collar that's on no cow are saved too, and count once a fitting is backdated to cover them.
- The hour of a `place` or a `fit` is left out even if the cow already had that group or collar.
- A time in the future is refused, and so is one in the hour that the clocks skip or repeat. A milking in that hour takes the earlier time.
- Tags and groups ignore case. A tag that's used again is the same cow, so leave a month between its wearers.
- The herd has room for 10,000 tags, counting cows that have left.
- A brisk walk's hours can't be compared, so a group that walked briskly for over 12 hours of a day is named as unchecked. A slow walk's are compared, so a cow can still be sorted for a sign of her own during one.
- A cow stays on the list for as long as her sign is in her latest day, so one heat is usually on two or three lists. A sign that lasts for weeks becomes her habit, and she drops off.
- Lists aren't saved. Someone who wasn't following before a milking asks for a fresh one.
