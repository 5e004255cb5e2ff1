# Reviews

## 2027-01-09, of 332aad2
I ran the built server over TCP and UDP. I tried the edges of the vet's 25 days, odd times, tags and lines, a line cut short, strangers, bad and repeated hours, and a follower who waited 12 minutes with half a line typed. I also tried 10,000 cows in 2,000 groups with four vet's lists at once, `kill -9` and a restart, a second server on the same folder, a linked folder, and data files cut short. None of those showed a bug. Herds whose pace changed during the month showed two.

Unless a case says otherwise, cows 1 to 10 have been in `milkers` for 31 days, and each of the last 720 hours has 150 steps, 20 minutes of grazing and 20 of chewing. "Hours ago" counts back from the start of the present hour to the start of that one.

### Bugs
Both main inputs use this herd. Cow 1 always takes 1.3 times the others' steps, so 195 in an ordinary hour. For 18 days, the whole group takes 700 steps (cow 1 takes 910) in six hours of each day: 54 to 49 hours ago, 78 to 73, and so on up to 462 to 457 hours ago. Every other hour is ordinary.

**1. A cow whose heat was on the sorting list 21 days ago is named for the vet.**
- *Input:* That herd, and cow 1 takes 600 steps in each hour from 510 to 505 hours ago, two days before the first walk.
- *Right answer:* `9 of 10`, without cow 1. The server reported that episode at the time: with the readings up to its end dated 504 hours later, after an ordinary month, `list` gives `watch 1 (milkers): Restless from …: 3600 steps in 6 h (expected 1170)`. The ticket counts any episode, and README.md says that a cow is wrongly named if her heats "neither showed as an episode nor were recorded". Hers showed, every hour was heard, and none of her heat was on a walk.
- *What it did:* `10 of 10 cows with no heat in 25 days` and `no heat: 1 2 3 4 5 6 7 8 9 10`, with no warning. So a cycling cow is treated. Without the later walks it gives 9 of 10.
- It also happens if she's moved after her heat to a group that walks like that, or if she alone takes 310 steps an hour from the day after her heat.
- It goes the other way too. If cow 1 took 320 steps an hour until 551 hours ago, and 150 since, `vet` leaves her out as having had a heat. She was only doing her usual then, and the list of the time has no line for her.

**2. A cow who's restless three weeks after her last heat gets no line, two days after her group's walks stopped.**
- *Input:* The same as in 1, and cow 1 also takes 600 steps in each hour from 6 to 1 hours ago, while the others take 150.
- *Right answer:* `sort 1 (milkers): May be ready to breed. Restless from …, 21 days after the last time`, by SPEC.md and rule 5 of NOTES.md. That's what it gives without the walks. She took three times her usual steps for such an hour, and four times her group's. NOTES.md only allows for a weaker sign in a slow walk's own hours, and neither heat was in one.
- *What it did:* `0 of 10 cows to sort` and `end`, so she isn't watched or named as unchecked either. It's the same if her first heat is replaced by a `mated` record. Without that record, `vet` names her on `no heat:` while she's in heat.
- README.md's steps 2, 3 and 5, followed to the letter, give both of these answers. "What the list gets wrong" has neither.

### For the owner to decide
README.md or NOTES.md admits to each of these, except the last. I saw each happen, and each could hurt.

**A cycling cow is put on `no heat:`, with no warning.**
1. Her heat was heard, but couldn't be compared. Cow 1 took 600 steps an hour for 11 hours, during 12 hours in a pen of her own. The same goes for 2,500 an hour on a six-hour brisk walk where the rest took 1,200. Four *unheard* hours would have made her unchecked.
2. She's first past the receiver. Cow 1 uploads ten hours of 600 steps before the others upload theirs. `vet` gives `no heat: 1`, and has the other nine as waiting.
3. Five of the ten were in heat in the same hours, as after synchronizing. All ten are named.
4. She was mated 610 hours ago, and her calving's `not-in-calf` is entered today with no TIME. She's named, and may be carrying. This is the third question in NOTES.md.
5. Her collar has sent zeros for 27 days. She's named for the vet, and the sorting list says nothing of her.

**A cow who isn't cycling is kept off `no heat:`.**

6. One four-hour gap in every collar, 17 days ago, makes all ten unchecked until it's 25 days old. So do four hours since the last upload. These are the first two questions in NOTES.md.
7. An `in-calf` from 11 months ago leaves her off every line, and her heats only get a `watch`. A tag's new wearer inherits it.

**The sorting list misses a cow, or lists a healthy one.**

8. Six of the ten chew 11 minutes an hour in place of 20, for a day. The list is empty.
9. Cow 1 has chewed 8 minutes an hour in place of 20, for 20 days. The list is empty.
10. Cow 1 has been on her own for a day, chewing 2 minutes an hour, with every third hour heard. She gets no line.
11. An on-cycle heat that ended 24 hours before her last uploaded hour did gets no line, even if no list has had it.
12. A 12-hour walk at 290 steps gets a keen chewer (26 minutes an hour, to the others' 15) sorted as ill for chewing 15 on it.

**Other**

13. A `place` that's dated before a `remove` gets `ok`, and brings a sold cow back. A `fit` undoes a later `unfit` likewise.
14. Step 5 says that an episode "goes on until there's a lull of two days", but only restless hours that are among four within eight prolong it. A cow who's restless 606 to 601 hours ago, and again 590 to 588 hours ago, is on `no heat:`.

## 2027-01-09, of 3fa284a
I looked where the review above didn't, again with the built server. The program hasn't changed, so that review's two bugs are still there.

I set the server's clock to both changes of daylight saving, New Year and a leap day, with a follower waiting. I tried noisy herds of 400 like the demo's, with milking an hour earlier or later, paddocks at different distances, once-a-day milking and drying off. I also tried 10,000 cows each moved twice a day (a list took 5 s), a year of hours for 400, a flipped bit in each data file, each file removed, the folder replaced while in use, twelve people moving collars and asking for lists at once, extreme counts and bad settings. None of those showed a bug. Moving a cow between groups that differ showed three.

Unless a case says otherwise, every cow has been in her group for 31 days, and each of the last 720 hours has 150 steps, 20 minutes of grazing and 20 of chewing. "Hours ago" is as above. All three bugs follow README.md's steps to the letter, and "What the list gets wrong" has none of them.

### Bugs
**1. A cow whose chewing has halved gets an all-clear, for 18 days after a move.**
- *Input:* Cows 1 to 10 are in `milkers`, where cow 1 always chews 20 and the rest 26. Cows 11 to 20 are in `heifers`, and chew 20. Send `place 1 heifers`, dated 48 hours ago. Cow 1 chews 10 in each of the last 24 hours.
- *Right answer:* `sort 1 (heifers): May be ill. Chewed 240 min (expected 480) …`, by SPEC.md and rule 5 of NOTES.md. She's four hours under both her own usual and her group, every hour was heard, and neither group did anything differently. She's sorted like that if she stays in `milkers`, or was always in `heifers`. The owner accepted missing a cow who only fails to keep up when her group chews more, "and no more".
- *What it did:* `0 of 20 cows to sort` and `end`, with no unchecked line. It's the same if she was moved 7, 14 or 18 days ago, and after five days of illness. At 20 days she's sorted. If the other milkers chew 30, she can fall to 6 with no line.
- In a noisy herd of 400, ten moved cows halved their chewing. Six were missed when their old group chewed 8 minutes an hour more than they did, and none when it chewed 6 more. Without the move all ten were sorted.

**2. A walk that her whole group shared gets a moved cow sorted, as ill or as ready to breed.**
- *Input:* Cows 2 to 10 are in `milkers`. Cows 1 and 11 to 20 are in `hill`, and take 400 steps an hour. Send `place 1 milkers`, dated 72 hours ago, and from then on she takes 150 like the rest. She always chews 35 in the same eight hours of the day, which today are 8 to 1 hours ago. In those eight today, all ten milkers take 500 steps, graze 10 and chew 10.
- *Right answer:* `0 of 20 cows to sort`, by SPEC.md and rule 1 of NOTES.md. She did just what the others did, on a walk of 350 steps an hour more than `milkers` has ever taken. README.md only excuses a walk of under 150 extra. Nobody is sorted without the walk, or if she was always in `milkers`, or if the walk is 550 steps.
- *What it did:* `sort 1 (milkers): May be ill. Chewed 400 min (expected 520) …`. It's the same 14 days after the move.
- *As a heat:* Take the same groups and move, with everyone chewing 20. Cow 1 takes 1.6 times her group's steps, except for 50 in the same four hours of each day, which today are 4 to 1 hours ago. She was mated 508 hours ago. In those four today the milkers take 500 steps, graze 10 and chew 10, and she keeps up with 650. The list has `sort 1 (milkers): May be ready to breed. Restless from …: 2600 steps in 4 h (expected 740). Mated 21 days before.` She has no line without the walk, or if she was always in `milkers`.

**3. A cow who's moved to a quieter mob is called ready to breed for taking her usual steps, and isn't when she really is in heat.**
- *Input:* Cows 1 to 10 are in `milkers`, and always take 300 steps. Cows 11 to 15 are in `lame`, and always take 100. Cow 1 was mated 516 hours ago. Send `place 1 lame`, dated 12 hours ago. She goes on taking 300.
- *Right answer:* No `May be ready to breed.` Neither she nor either group has changed in any hour of the month, and SPEC.md only subtracts what a group "did differently". Inseminating her could cost a calf. The owner called it a wrong answer when a cow who joined keener chewers was sorted for chewing her usual.
- *What it did:* `sort 1 (lame): May be ready to breed. Restless from …: 3600 steps in 12 h (expected 1200). Mated 21 days before.` Without the mating she gets a `watch` line, and `vet` leaves her out as having had a heat.
- *The real heat:* With no mating, move her 120 hours ago, and give her 1,200 steps in each hour from 510 to 505 and from 6 to 1 hours ago. Rule 5 has her sorted, `21 days after the last time`, as she is without the move. She only gets `watch 1 (lame): Restless from …, 16 days after the last time: 41400 steps in 120 h`.

### For the owner to decide
Each follows from README.md's rules, but it doesn't warn of them. I saw each happen to cows 1 to 10 in `milkers`, and each could hurt.

1. **Correcting a collar's move to a later time leaves the hours with the wrong cow.** Send `fit 1 2` dated 48 hours ago, and then correct it as README.md says, with `fit 1 2 TIME replace` dated 10 hours ago. It gets `ok`, but cow 2 keeps cow 1's 38 hours between. Cow 1 was ill in them, so cow 2 is sorted and cow 1 is only unchecked. It comes right if both old fittings are first entered again, at the mistaken time.
2. **A heat that's partly unheard or on a brisk walk gets no line, and she isn't unchecked.** Cow 1 has a six-hour heat, 21 days after her last. If three of its hours are missing, or are on a brisk walk, the list is empty. It's also empty if 12 missing hours cover all of it. The vet's list calls a cow unchecked for four.
3. **A cow who falls ill in a collar's first days is cleared.** Cow 1's readings begin 144 hours ago. She chewed 20 for two days, and has chewed 5 for the four since. The list is empty, and a day earlier she was only `still learning her habits`. NOTES.md says that it takes weeks for a sign to become her habit.
4. **When most of a group go quiet, the healthy ones are called restless.** All take 300 steps, until six fall to 100 for a day. The other four, still at 300, are watched, or sorted as ready to breed if they were mated three weeks before.
5. **A brisk walk brings back a heat that's over.** Cow 1's on-cycle heat ended 30 hours ago, and she has no line. If the group spent the last eight hours on a brisk walk, she's sorted as ready to breed.
6. **Undoing a mistaken `remove` leaves her collar off.** Cow 1 is removed, dated 24 hours ago, and placed again at that time with `replace`. Her collar shows her chewing 5 for the last 20 hours, and the list is empty. Any cow whose collar is off is named only after 30 hours.
