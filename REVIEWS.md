# Reviews

## 2027-01-09, of 332aad2
I ran the built server over TCP and UDP. I tried the edges of the vet's 25 days, odd times, tags and lines, a line cut short, strangers, bad and repeated hours, and a follower who waited 12 minutes with half a line typed. I also tried 10,000 cows in 2,000 groups with four vet's lists at once, `kill -9` and a restart, a second server on the same folder, a linked folder, and data files cut short. None of those showed a bug. Herds whose pace changed during the month showed two.

Unless a case says otherwise, cows 1 to 10 have been in `milkers` for 31 days, and each of the last 720 hours has 150 steps, 20 minutes of grazing and 20 of chewing. "Hours ago" counts back from the start of the present hour to the start of that one.

### Bugs
Both main inputs use this herd. Cow 1 always takes 1.3 times the others' steps, so 195 in an ordinary hour. For 18 days, the whole group takes 700 steps (cow 1 takes 910) in six hours of each day: 54 to 49 hours ago, 78 to 73, and so on up to 462 to 457 hours ago. Every other hour is ordinary.

**1. A cow whose heat was on the sorting list 21 days ago is named for the vet.**
- *Input:* That herd, and cow 1 takes 600 steps in each hour from 510 to 505 hours ago, two days before the first walk.
- *Right answer:* `9 of 10`, without cow 1. The server reported that episode at the time: with the readings up to its end dated 504 hours later, after an ordinary month, `list` gives `watch 1 (milkers): Restless from …: 3600 steps in 6 h (expected 1170)`. The ticket counts any episode, and README.md says that a cow is wrongly named if her heats "neither showed as an episode nor were recorded". Hers showed, every hour was heard, and none of her heat was on a walk.
- *What it did:* `10 of 10 cows with no heat in 25 days` and `no heat: 1 2 3 4 5 6 7 8 9 10`, with no warning. So a cycling cow is treated. Without the later walks it gives 9 of 10.
- It also happens if she's moved after her heat to a group that walks like that, or if she alone takes 310 steps an hour from the day after her heat.
- It goes the other way too. If cow 1 took 320 steps an hour until 551 hours ago, and 150 since, `vet` leaves her out as having had a heat. She was only doing her usual then, and the list of the time has no line for her.

**2. A cow who's restless three weeks after her last heat gets no line, two days after her group's walks stopped.**
- *Input:* The same as in 1, and cow 1 also takes 600 steps in each hour from 6 to 1 hours ago, while the others take 150.
- *Right answer:* `sort 1 (milkers): May be ready to breed. Restless from …, 21 days after the last time`, by SPEC.md and rule 5 of NOTES.md. That's what it gives without the walks. She took three times her usual steps for such an hour, and four times her group's. NOTES.md only allows for a weaker sign in a slow walk's own hours, and neither heat was in one.
- *What it did:* `0 of 10 cows to sort` and `end`, so she isn't watched or named as unchecked either. It's the same if her first heat is replaced by a `mated` record. Without that record, `vet` names her on `no heat:` while she's in heat.
- README.md's steps 2, 3 and 5, followed to the letter, give both of these answers. "What the list gets wrong" has neither.

### For the owner to decide
README.md or NOTES.md admits to each of these, except the last. I saw each happen, and each could hurt.

**A cycling cow is put on `no heat:`, with no warning.**
1. Her heat was heard, but couldn't be compared. Cow 1 took 600 steps an hour for 11 hours, during 12 hours in a pen of her own. The same goes for 2,500 an hour on a six-hour brisk walk where the rest took 1,200. Four *unheard* hours would have made her unchecked.
2. She's first past the receiver. Cow 1 uploads ten hours of 600 steps before the others upload theirs. `vet` gives `no heat: 1`, and has the other nine as waiting.
3. Five of the ten were in heat in the same hours, as after synchronizing. All ten are named.
4. She was mated 610 hours ago, and her calving's `not-in-calf` is entered today with no TIME. She's named, and may be carrying. This is the third question in NOTES.md.
5. Her collar has sent zeros for 27 days. She's named for the vet, and the sorting list says nothing of her.

**A cow who isn't cycling is kept off `no heat:`.**

6. One four-hour gap in every collar, 17 days ago, makes all ten unchecked until it's 25 days old. So do four hours since the last upload. These are the first two questions in NOTES.md.
7. An `in-calf` from 11 months ago leaves her off every line, and her heats only get a `watch`. A tag's new wearer inherits it.

**The sorting list misses a cow, or lists a healthy one.**

8. Six of the ten chew 11 minutes an hour in place of 20, for a day. The list is empty.
9. Cow 1 has chewed 8 minutes an hour in place of 20, for 20 days. The list is empty.
10. Cow 1 has been on her own for a day, chewing 2 minutes an hour, with every third hour heard. She gets no line.
11. An on-cycle heat that ended 24 hours before her last uploaded hour did gets no line, even if no list has had it.
12. A 12-hour walk at 290 steps gets a keen chewer (26 minutes an hour, to the others' 15) sorted as ill for chewing 15 on it.

**Other**

13. A `place` that's dated before a `remove` gets `ok`, and brings a sold cow back. A `fit` undoes a later `unfit` likewise.
14. Step 5 says that an episode "goes on until there's a lull of two days", but only restless hours that are among four within eight prolong it. A cow who's restless 606 to 601 hours ago, and again 590 to 588 hours ago, is on `no heat:`.
