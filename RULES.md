# The exact rules
[README.md](README.md) introduces the server and lists the farmer's commands. This page says just how it decides, and [WARNINGS.md](WARNINGS.md) says where that goes wrong.

## How cows are chosen
Each list is worked out afresh from the last 30 days. A cow is *heard* in an hour if her collar has uploaded it. An hour of hers is *compared* if she was heard, her group has that hour too (step 1), and she has a habit for that time of day (step 2).

### Step 1: her group's hour
A group's hour is the median of the cows in it that were heard. The hour is left out if fewer than five were heard. It's also left out if the group was on a *brisk walk*, meaning that at least half of them took 1,000 steps.

- Each cow's usual lead over the group is taken off her counts first, so that it doesn't matter which cow is in the middle. Those leads are learned as in step 2, from plain medians.
- The plain median is used if the group is *off its routine*. That's when at least half of its cows took 150 more steps than they usually do, or 150 fewer, or chewed under half as much, or over twice as much.
- Newcomers from a group that differs are left out if five other cows were heard. "After a move" says who is a newcomer.

### Step 2: her habit
Her *lead* in an hour is her count less her group's, and is negative if she did less. Her *habit* is her median lead at each hour of the day.

A habit takes five days to learn. It's never learned from her latest day, and it leaves out the week before that as soon as it can. If just half of the remaining days had a slow walk, it leaves out one more.

Two other medians come from the same days. *Her group's usual* is the median of its counts, and *her own usual* is the median of hers.

### Step 3: what's expected of her
She's expected to do what her group did, plus her habit. If she usually chews 5 minutes more than her group at noon, and today it chewed 18, then 23 are expected of her.

Signs are looked for in her *latest day*. That's the 24 hours up to the last that she shares with her group, if that one was within 30 hours.

Walks change what's expected, in the four ways below.

**When her group goes further than usual.** A cow with short legs needs more steps for the same distance. Her *gait* is how many times her group's steps she takes over a usual day, and counts as one if it's less. Any steps that her group takes beyond its usual are multiplied by her gait. So if her gait is 1.5 and her group takes 100 extra steps, she's expected to take 150 extra.

**On a slow walk.** Her group is on a *slow walk* if it takes 150 more steps than its usual at that hour.
- She has to go the whole way, even at an hour when she usually lies down. So she's expected to take at least its steps times her gait.
- She can't chew while she's walked, so she isn't expected to chew more than it did. The same goes for any hour in which it chewed less than half of its usual.

**When a slow daily walk stops.** If her group is walked at the same hour on most days, its usual is itself a walk, and her habit only shows what she does on one. Two things can give that away. The group has *calm days* if its two calmest days at that hour both had 150 fewer steps than its usual. It has *calm hours* if it usually takes 150 fewer at some other hours of the day. With either, the walk is taken to have stopped whenever the group takes 150 fewer steps than its usual.
- Once it has stopped, her lead in steps shrinks in proportion to her group's steps, but not below her mean lead in any calm hours.
- Once it has stopped, she may trail her group in chewing by as much as she did on both calm days.
- Whether or not it has stopped, she may outwalk her group by as much as she did on both calm days.

**When a brisk daily walk stops.** A brisk walk's hours are left out, so a daily one leaves her with no habit at that time of day. Her own steps then have to show that there was a walk. It's taken to have stopped if she was heard on five or more such days, and her group now takes 150 fewer steps than her median on them. Only her steps are checked in that hour. She may outwalk her group by the largest of these:
- The lead that she has reached on two other days at that hour.
- The largest lead that was expected of her in any hour of the day before.
- That same lead, increased in proportion if her group now goes further than it did then.

For that, 12 hours of the day before have to have been compared, and in one of them she has to have been expected to take half of what her group takes now. Otherwise the hour isn't checked.

### Step 4: illness
She may be ill if at least 12 hours of her latest day can be compared, and in those she chewed at least 120 minutes less than expected, and at least 60 less than her own usual.

### Step 5: restlessness
An hour is *restless* if she took twice the expected steps, and 150 more than both those and her group's. Four restless hours within eight make an *episode*, which goes on until there are two days without another such four.

### Step 6: being ready to breed
She may be ready to breed if an episode reaches her latest day, and began 18 to 24 days after her last one began. Any other episode that reaches that day gets a `watch` line. Her records can change both, as "How the list uses the records" says.

### Step 7: too few hours
She's named as unchecked, with the reason, if fewer than 12 hours of her latest day can be compared.

Her collar may also go on sending hours that her group doesn't have. Her *newest day* is the 24 hours up to the last that was heard from her. If at least 12 of those were heard, but fewer than 12 in an hour that her group has too, she's named under `too few hours from her group to compare with`.

She's on one unchecked line at most, and can still be sorted or watched for a sign that was found.

### Step 8: chewing less on an unusual day
She's also named as unchecked if her group was off its routine in at least 12 of the compared hours of her latest day, and over all of the compared hours she chewed at least 120 minutes less than her own usual.

That line comes last, and is `unchecked, chewed less while her group was off its routine`. It leaves out a cow who's called ill or is named in step 7, but not one who's only restless. After a long slow walk it may name the whole group.

The list has no cap.

## After a move
Her habit is a lead over her old group, and may not fit her new one. Say that she takes 300 steps an hour, like the other milkers, and is moved to a lame mob that takes 100. She may slow down to 100, or go on taking 300. Step 3 alone would expect 100, and take her usual 300 for a heat. So both are allowed for.

### Who this applies to
A group's *routine* is its median at each hour of the day, leaving out the last eight days once it can. Until a group has six days it's *new*, and its calmest day stands in for a routine.

Two groups *differ* unless they have just the same routine. These rules apply to a cow who has been in groups that differ in the last 30 days, and then to all of her hours, from both before and after her move.

### Her two levels
Step 3 is worked out twice more. Both times, a walk is told by the routine of the group that she was in at that hour.
- At *her own level*, she goes on as she always has. Her habit is her own usual less that group's routine. Her gait is the one that this habit gives, or her gait from step 3 if that's larger.
- At *her group's level*, she has fitted in. Her habit is the one from step 2, but her lead in steps shrinks in proportion if this group usually takes fewer than her old one.

In the example, her own level is 300 steps, and her group's level is 100.

### Her chewing
She may chew as she used to, or like her new group, but not less than both. So over her latest day, she's expected to chew at least the smallest of three totals: her own usual, her group's, and what her own level gives. If step 3 expects more than that, it stands.

She isn't expected to chew more than her group when it's on a slow walk, or chews less than half of its routine.

Nothing says yet whether a new group's day is an ordinary one. So until it has a routine, her own level can only have her named as unchecked for her chewing, and can't have her called ill.

### Her steps
She's expected to be somewhere between her two levels.
- At first, and on any slow walk, the higher level is expected.
- Once she has had two days in a group before her latest day, her median lead over it at that hour says where she is between them. Of two middle days, the higher counts.
- She may yet change her pace. So after her move, an hour is never restless unless she also took 150 more steps than both her own level and step 3 give.

### When that can't settle it
She's named on `unchecked, can't tell a sign from her change of group` in either of these cases, unless step 7 or 8 names her:
- She has no episode, but would have one if only the lower of her levels, or the lower of those two middle days, were expected.
- She isn't called ill, but would be if a new group's day were taken for an ordinary one.

So if the cow in the example keeps her pace, she's named as unchecked for about three days.

### Newcomers
Cows who keep their own level would look like a change in their new group, which is why step 1 leaves them out. She's a *newcomer* in an hour if the group that her habit was learned beside usually differs from this one's routine by 50 steps or 3 minutes of chewing.

## How the list uses the records
A *sign of heat* is an episode that reaches her latest day, or her latest `heat` if it's under 24 hours old.
- **Counting from them.** Such an episode is also counted from her latest `heat` or `mated` that's over 48 hours before it began, to the nearest day, with halves up. If that's 48 days or less, her line says `Mated 21 days before.` or `In heat 21 days before.` She may be ready to breed at 18 to 24 days, and also at 36 to 48, since one heat can pass unseen. Step 6 still counts too.
- **A heat that was seen.** With that sign she may be ready to breed, even without a collar, and her line says `Seen in heat Fri 08 Jan 09:00.`
- **Already mated.** A mating answers a sign that began no later than it, except an episode with a restless hour that begins 24 hours or more after the mating. An answered sign neither sorts her nor gets a `watch` line, and its sentences go. If she has signs and all are answered, she's named on `already mated: 3 7`, just before the unchecked lines.
- **In calf.** She's in calf if her latest record, leaving out `heat`, is `in-calf`. Then she's never ready to breed. An unanswered sign gets a `watch` line, or goes on her `sort` line if she may be ill, and the line ends `Recorded in calf, so have her checked.`

A line gives her illness first, then `May be ready to breed.`, her restlessness, and the sentences above in their order.

## The vet's list
`vet` names the cows who aren't coming into heat, in the order of their tags:

    vet list at Fri 08 Jan 20:36: 2 of 10 cows with no heat in 25 days
    no heat: 3 7
    end

- The 25 days run from 600 hours before the start of the present hour until now.
- She had a heat in them if a restless hour of any episode began in them, on cycle or not, or if she has a `heat` or `mated` record in them.
- She's never named if her latest record, leaving out `heat`, is `mated` or `in-calf`, however old it is.
- The first number counts the cows on `no heat:`, and the second is the herd. A cow who has left is in neither, and an empty line is left out.

A cow who would be on `no heat:` goes on one of these lines instead, if a heat could have been missed. **So ask just after milking,** when the collars have uploaded.

| Line | Why |
|-|-|
| `unchecked, waiting for her latest hours` | She had no heat up to her last uploaded hour, which ended within 30 hours, but she could have had one since. Four hours are enough |
| `unchecked, too few hours from her collar` | She'd have had a heat if she was restless in the hours that weren't heard. That covers a cow with no collar, or a new one |
| `unchecked, too few hours from her group to compare with` | In some 24 hours of the 25 days, fewer than 12 can be compared, as when she was on her own |
| `unchecked, can't tell a sign from her change of group` | She'd have had a heat by the lower of her levels, as "After a move" says |

## Times and corrections
A TIME is New Zealand time, and says when the change really happened. An hour in which a collar moved counts for neither cow.

Records are the cow's, whatever her collar or group, even if she has left. Their times are cut to the minute and take no `replace`, and the same record twice is one. They're kept oldest first, and within a minute in the order `heat`, `mated`, `not-in-calf`, `in-calf`. Her *latest* record goes by that order.

`strike` refuses the same times as `remove` does. So a record that's entered with no TIME, in the hour that the clocks repeat each April, can never be struck. Nor can one that was entered while the server's clock was ahead, until its time comes.

Any other change takes the place of what was recorded after its time for that cow or collar. If that would wipe out a later `place` or `fit`, nothing changes, and the reply is `error that would undo a later place or fit, so end the line with replace if you mean it`. So to correct a mistake, put `replace` after the TIME, as in `fit 1 1 2027-03-01T05:30 replace`. To tell which is later, both times are rounded up to a whole hour.

**To correct a collar's move to a later time,** first put both cows back as they were. A `fit` with `replace` is refused if her present fitting is of that very collar and began in an earlier hour, as it would leave the hours between with her. The reply is `error she has had that collar since earlier, so first fit both cows as they were, at the mistaken time`. If collar 1 went from cow 1 to cow 2 on the 3rd, and you had entered the 1st, send:

    fit 1 1 2027-03-01T06:00 replace
    fit 2 2 2027-03-01T06:00 replace
    fit 1 2 2027-03-03T06:00

Leave out the second line if cow 2 had no collar. If collar 1 was on no cow, the first is `unfit 1 2027-03-01T06:00 replace`. A `place` has no such refusal, but needs the same care: first place her in her old group, at the mistaken time.

**A wrong time still gets an `ok` if it wipes out no later `place` or `fit`.** So it can undo a later `unfit` or `remove`, replace an entry that rounds up to the same hour, or take a collar's hours from a cow who was fitted earlier still. A `place` or a `fit` that was ended before it had a whole hour isn't kept, so it isn't protected either.

## The collars' datagrams
Numbers are big-endian. Each datagram ends with a signature, which is the 32-byte HMAC-SHA-256 of all that comes before it.

- **An upload** is `U`, the collar's number (4 bytes), and 1 to 144 hours in any order. Each has the hours from 1970 UTC to its start (4 bytes), steps (2), minutes grazing (1) and minutes chewing (1).
- **A receipt** is `R`, the first 8 bytes of the upload's signature, and a code for each hour.

| Code | The hour |
|-|-|
| 0 | is on disk, from this upload or an earlier one |
| 1 | was saved before with other counts, which are kept |
| 2 | has more than 60 minutes of grazing and chewing |
| 3 | doesn't end for over five minutes yet, so send it again later |
| 4 | is over a year old |

A collar sends its hours again until it gets a receipt. A datagram that's malformed or wrongly signed gets none.
