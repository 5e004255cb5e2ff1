# Notes

## Rules that must always hold
1. A long walk that her whole group shared never puts a cow on the list.
2. An hour that I never heard about is never taken for an hour in which she stood still.
3. When I move a collar, what it counted before the move stays with the first cow, however late it's uploaded. No hour counts for two cows.
4. Once a collar is told that an hour is saved, that hour is never lost, changed or counted twice.
5. A cow who is chewing much less than usual, or is restless three weeks after the last time, is on the list before milking, with the reason. If a cow couldn't be checked, I'm told.
6. Only my own collars can add readings, and only my own people can see or change the herd.
