# Notes

## Rules that must always hold
1. Neither a long walk that her whole group shared nor her usual steps put a cow on the list, whichever group she came from. Naming her as unchecked doesn't count as that. The one exception is that when most of her group go quiet, her usual steps can be called restless.
2. An hour that I never heard about is never taken for an hour in which she stood still.
3. When I move a collar, what it counted before the move stays with the first cow, however late it's uploaded. No hour counts for two cows. A correction to the move never gets `ok` while her present fitting would keep hours from before it.
4. Once a collar is told that an hour is saved, that hour is never lost, changed or counted twice.
5. A cow who is chewing much less than usual, or is restless three weeks after the last time, is on the list before milking, with the reason. Rule 8 says what her records change.
   - That also holds when her group's daily walks have just stopped.
   - If she was moved, and chews two hours less than both her own usual and her new group on an ordinary day for that group, she's called ill or named as unchecked.
   - She's also called ill or named as unchecked if she chewed two hours less than usual in the compared hours of her day, and her group was off its routine in at least 12 of those.
6. A cow who chewed as much as she usually does is never called ill.
7. If a cow couldn't be checked, I'm told, even when her collar is being heard and it's only that her newest day can't be compared with her group. Being unchecked never gets a cow sorted, and never hides a sign that was found.
8. No record hides an illness, an unchecked cow, or a heat that began after her last mating. Restlessness that a mating has answered gives her no line, and she's named as already mated unless she has another sign of heat. A cow who's recorded in calf is never called ready to breed, so her restlessness gets her watched and not sorted.
9. A record that got its `ok` stays with that cow until I strike it, and the order in which I enter records never matters.
10. A cow who may be carrying a calf by my records is never named for the vet.
11. Nothing that I enter wipes out a later placing or fitting unless I say `replace`. A refused line changes nothing, and nor does asking for a list.
12. Only my own collars can add readings, and only my own people can see or change the herd.

## Other rules
- A move between groups that are alike makes no difference to either list.
- A collar has to leave out an hour that it didn't measure, since an hour of zeros is real stillness.
- Readings are kept for good. Those from a collar that's on no cow are saved too, and count once a fitting is backdated to cover them.
- The hour of a `place` or a `fit` is left out even if the cow already had that group or collar.
- A later `place` or `fit` is protected even from a line that names the same group, or the same collar and cow.
- `replace` without a TIME before it is refused as a bad time.
- A time in the future is refused, and so is one in the hour that the clocks skip or repeat. A milking in that hour takes the earlier time.
- Tags and groups ignore case. A tag that's used again is the same cow, so leave a month between its wearers.
- The herd has room for 10,000 tags, counting cows that have left.
- In a slow walk's hours a cow can still be sorted for a sign of her own, but a keen chewer has to be sicker, and a quiet cow more restless. After a move to a steeper paddock that can last for two or three weeks, and so can being named for chewing less there.
- A cow stays on the list for as long as her sign is in her latest day, so one heat is usually on two or three lists.
- A cow who has left is on no list, whatever her records say. A collar can be fitted to her, which doesn't bring her back.
- A `not-in-calf` clears even a mating that's too recent for a scan to show.
- A `heat` that's dated later than now, because the clock was set back, doesn't count for the vet's list until its time comes.
- On both lists, an hour that's uploaded a few minutes early counts once it has ended.
- A record's KIND is in lower case. `record` or `strike` with no KIND isn't a command, and nor is an empty line.
- A follower can leave a line half typed for any time, and still gets the lists.
- Lists aren't saved. Someone who wasn't following before a milking asks for a fresh one.
