# What the lists get wrong
The steps and terms here are those of [RULES.md](RULES.md). Its "Times and corrections" also warns of entries that get an `ok` without doing what you meant.

## It can misjudge a moved cow
After a move, the readings can't always show which level she's at. These last until her habits come from her new group, which takes about 18 days.
- **A cow who's moved to lighter chewers can fall far below her own usual and get no line,** since she may only have taken up their level. Say that she has always chewed 20 minutes an hour, like her old group, and joins one that chews 15. If she then chews 11 all day, she's over three and a half hours under her own usual, and the list says nothing. At 10 she's two hours under her new group too, and is sorted.
- A light chewer who goes on trailing her new group as she did her old one is sorted as ill, if that puts her two hours under both it and her own usual.
- A heat that's under 150 steps an hour above the higher of her levels only has her named as unchecked. So does one of under twice that level, in her first three days or on a slow walk. If that was her last heat, her next is only watched.
- If fewer than five of a group's own cows are heard, its newcomers count toward its hour. Those who keep their own level then look like a change in the whole group, which can hide a sign or invent one.

## It can miss a sick cow
- Whatever most of a group share is subtracted. Step 8 catches a shared sickness only if the group is off its routine, as when half of them chew under half as much. So a quiet list doesn't clear a hospital mob, or a mob that all ate the same bad feed.
- Step 8 doesn't name her if her group was off its routine in 11 compared hours or fewer, or if she's under 120 minutes short of her own usual. In a small group her own drop can then still hide itself, by moving the median.
- A brisk walk's hours aren't compared, so they count toward neither step 8's 12 hours nor its 120 minutes. And a group isn't found to be off its routine while most of its collars are too new to have habits.
- A cow who only fails to keep up when her group chews more is missed, until she's 60 minutes under her own usual. If she was walked at the same hours on most of the days that she's learned from, her usual then is what she chewed on the walk.
- A cow who's on her own with a patchy collar is named only once her last compared hour is over 30 hours old.
- An illness that lasts about 18 days becomes her habit, and she drops off the list. In a collar's first days that takes only three, so a cow who falls ill then is cleared.
- A cow whose collar is off is named only after 30 hours. **Undoing a mistaken `remove` with `place` leaves her collar off,** so `fit` it again too.

## It can miss a heat
- A heat that's over a day old when it's uploaded gets no line.
- So does one that's left with under four restless hours, because the rest weren't heard or were on a brisk walk. She isn't named as unchecked while 12 hours of her day can be compared.
- Once a daily walk stops, a cow who only outwalked her group on the walk needs a stronger heat in those hours, for two or three weeks. If the walk took the whole of every day, so does any cow who outwalks her group.
- A heat is hidden if half of the group are restless in the same hours, as they may be after synchronizing.
- There's no record for a calving. She counts as in calf until she's recorded `not-in-calf` or `mated`, so her heats only get a `watch` line. **Record `not-in-calf` when she calves.**
- If she grows restless again after a mating, but within two days of the episode that it answered, that's the same episode. It's listed again only once it has a restless hour that begins 24 hours or more after the mating.

## It can list a healthy cow
- A walk of under 150 extra steps an hour isn't taken for one, so it can get a keen chewer sorted.
- A cow who's 60 minutes under her own usual can be sorted though the rest of her shortfall is only that her group chewed more, as it may after a walk or a move.
- In a small group that's off its routine, or whose collars are mostly new or were heard at different times of the month, it still matters which cow is in the middle.
- Step 8 can't tell illness from a hard day, which is why it only names her.
- When most of a group go quiet, a cow who goes on taking her usual steps is called restless. She's sorted if that's three weeks after a heat or a mating.
- After a brisk walk her latest day ends where the walk began, which can bring back a heat that's over.

## The vet's list can be wrong too
- It names a cow whose heats neither showed as an episode nor were recorded. A heat can be hidden by half of her group being restless too, as above, or by up to 12 hours of a day that were heard but can't be compared, as on a brisk walk, in a pen of her own, or when she uploads before the rest of her group.
- Her whole month is judged by the habits that she has now. So if she changes her own pace for weeks, a heat from before can be lost, or her old pace be taken for one. That goes for the days between episodes on the sorting list too.
- Restless hours that aren't among four within eight don't prolong an episode, so they don't bring one into the 25 days.
- It names a cow whose collar sends zeros, which count as real stillness.
- One gap of four hours keeps a cow off `no heat:`, as unchecked, until it's 25 days old.
- It knows nothing of a calf that isn't in the records. A `not-in-calf` clears every mating up to its minute, so **give a calving's `not-in-calf` its TIME** if you enter it after she has been mated again.
- A cow who has calved stays off it until she's recorded `not-in-calf`. So does a tag's next wearer, who has its records until they're struck.
