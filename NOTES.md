# Notes

## Open questions
- **Should a cow's usual steps be a heat when most of her group go quiet?** Today they can be, whether or not she was moved, though rule 19 read strictly says never. The ticket that gave that rule also keeps this finding as it is. It looks just like a heat on the first day after a daily walk has stopped, which rule 20 puts on the list.

## Rules that must always hold
1. A long walk that her whole group shared never puts a cow on the list. Naming her as unchecked doesn't count as that.
2. An hour that I never heard about is never taken for an hour in which she stood still.
3. When I move a collar, what it counted before the move stays with the first cow, however late it's uploaded. No hour counts for two cows.
4. Once a collar is told that an hour is saved, that hour is never lost, changed or counted twice.
5. A cow who is chewing much less than usual, or is restless three weeks after the last time, is on the list before milking, with the reason. But if a mating has answered her restlessness, it gives her no line, and she's named as already mated unless she has another sign of heat. If she's recorded in calf, it gets her watched and not sorted. If a cow couldn't be checked, I'm told.
6. Only my own collars can add readings, and only my own people can see or change the herd.
7. When my cow's collar is being heard but her newest day can't be compared with her group, the list tells me so.
8. Being unchecked never gets a cow sorted, and never hides a sign that was found.
9. Nothing that I enter wipes out a later placing or fitting unless I say `replace`, and a refused line changes nothing.
10. If my cow chewed two hours less than usual in the compared hours of her day, and her group was off its routine in at least 12 of those hours, she's called ill or named as unchecked.
11. A cow who chewed as much as she usually does is never called ill.
12. A record that got its `ok` stays with that cow until I strike it, and the order in which I enter records never matters.
13. A cow who's recorded in calf is never called ready to breed.
14. No record hides an illness, an unchecked cow, or a heat that began after her last mating.
15. A cow who may be carrying a calf by my records is never named for the vet.
16. Asking for the vet's list changes nothing, and has no effect on the sorting list.
17. If a moved cow chews two hours less than both her own usual and her new group, on an ordinary day for that group, she's called ill or named as unchecked.
18. A move between groups that are alike makes no difference to either list.
19. Neither her usual steps nor a long walk that her whole group shared puts a cow on the list, whichever group she came from.
20. A cow who's restless three weeks after the last time is on the list, also when her group's daily walks have just stopped.
21. A correction to a collar's move never gets `ok` while her present fitting would keep hours from before it.

## Other rules
- An hour that's uploaded as zeros is real stillness. A collar has to leave out an hour that it didn't measure.
- Readings are kept for good. Those from a collar that's on no cow are saved too, and count once a fitting is backdated to cover them.
- The hour of a `place` or a `fit` is left out even if the cow already had that group or collar.
- A later `place` or `fit` is protected even from a line that names the same group, or the same collar and cow.
- `replace` needs a TIME before it. Without one it's refused as a bad time.
- A time in the future is refused, and so is one in the hour that the clocks skip or repeat. A milking in that hour takes the earlier time.
- Tags and groups ignore case. A tag that's used again is the same cow, so leave a month between its wearers.
- The herd has room for 10,000 tags, counting cows that have left.
- A brisk walk's hours can't be compared, so a group that walked briskly for over 12 hours of a day is named as unchecked. A slow walk's are compared, so a cow can still be sorted for a sign of her own during one.
- In a slow walk's hours a keen chewer has to be sicker to be sorted, and a quiet cow more restless. After a move to a steeper paddock that can last for two or three weeks, and so can being named for chewing less there.
- A cow stays on the list for as long as her sign is in her latest day, so one heat is usually on two or three lists. A sign that lasts for weeks becomes her habit, and she drops off.
- A collar can be fitted to a cow who has left, which doesn't bring her back.
- A cow who has left is on no list, whatever her records say.
- Records are kept for good, so a tag's next wearer has them too until they're struck.
- A `not-in-calf` clears a mating even in the same minute, or one that's too recent for a scan to show.
- A `heat` that's dated later than now, because the clock was set back, doesn't count for the vet's list until its time comes.
- The vet's list uses the same hours as the sorting list, so an hour that's uploaded a few minutes early counts once it has ended.
- A record's KIND is in lower case. `record` or `strike` with no KIND isn't a command, so it closes the connection.
- A follower can leave a line half typed for any time, and still gets the lists. An empty line isn't a command, so it closes the connection.
- Lists aren't saved. Someone who wasn't following before a milking asks for a fresh one.
