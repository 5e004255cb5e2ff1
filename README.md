# The Cow Who Acts Differently
A server for a New Zealand dairy farm. Collars upload hourly counts of walking, grazing and chewing over UDP. It compares each cow with her own habits and her group's day, and sends the farmer a sorting list before each milking:

    list at Fri 08 Jan 20:36: 3 of 400 cows to sort
    sort 3 (milkers): May be ill. Chewed 203 min (expected 386) and grazed 264 min (expected 385) in 18 h of the day to Fri 08 Jan 20:00.
    sort 5 (milkers): May be ready to breed. Seen in heat Fri 08 Jan 20:36.
    sort 7 (milkers): May be ready to breed. Restless from Fri 08 Jan 09:00, 21 days after the last time: 8252 steps in 11 h (expected 1774).
    watch 11 (milkers): Restless from Fri 08 Jan 09:00, with no earlier episode seen: 10390 steps in 11 h (expected 2619).
    already mated: 9
    unchecked, too few hours from her collar: 15
    end

## Running it
This starts the server, and has a demo fill it with a made-up herd and print a list like the one above.

    stet build && stet build demo/main.stet -o tmp/demo
    export TOKEN=$(openssl rand -hex 16) COLLAR_KEY=$(openssl rand -hex 16)
    DATA=tmp/demo-data TOKENS=aroha:$TOKEN tmp/main --listen 127.0.0.1:7400 --collars 127.0.0.1:7400 &
    sleep 1; tmp/demo --server 127.0.0.1:7400

Remove tmp/demo-data before you run it again.

| Setting | What it is |
|-|-|
| `--listen`, `--collars` | Where the farmer connects by TCP, and where collars upload by UDP |
| `--milking HH:MM` | Give one for each milking. They're at 05:00 and 15:00 by default |
| `TOKENS` | The staff, as `name:token,name:token` |
| `COLLAR_KEY` | The text, of 16 bytes or more, that all of the farm's collars sign with |
| `DATA` | The data folder, which is ./data by default |

Nothing is encrypted, so keep it on the farm's own network. Either list takes about 0.1 s for 400 cows, and about 3 s and 200 MB for 10,000. It takes a quarter longer if all of them have been moved.

## The farmer's commands
Send lines of text, as with `nc`. A reply is one line that begins with `ok` or `error`, or a report whose last line is `end`. A wrong token, or a line that isn't a command, closes the connection.

| Line | What it does |
|-|-|
| `token TOKEN` | Signs in, and has to come first |
| `place COW GROUP [TIME]` | Adds a cow, or moves her to another group |
| `fit COLLAR COW [TIME]` | Puts a collar on her in place of any other, and takes it off whoever had it |
| `unfit COLLAR [TIME]` | Takes a collar off |
| `remove COW [TIME]` | Says that she has left the farm |
| `record COW KIND [TIME]` | Records a `heat`, a mating (`mated`) or a scan (`in-calf` or `not-in-calf`) |
| `strike COW KIND TIME` | Removes a record |
| `show COW` | Reports her group, her collar, her last seven days and all of her records |
| `list` | Reports the sorting list now, with the worst chewers first |
| `vet` | Reports the cows who have gone 25 days without a heat |
| `follow` | From now on, also sends `milking at …` and the sorting list, 30 minutes before each milking, or at once if it's later than that |

A TIME, such as `2027-03-01T05:30`, is New Zealand time, and says when the change really happened. An hour in which a collar moved counts for neither cow.

Records are the cow's, whatever her collar or group, even if she has left. Their times are cut to the minute and take no `replace`, and the same record twice is one. They're kept oldest first, and within a minute in the order `heat`, `mated`, `not-in-calf`, `in-calf`. Her *latest* record goes by that order.

`strike` refuses the same times as `remove` does. So a record that's entered with no TIME, in the hour that the clocks repeat each April, can never be struck. Nor can one that was entered while the server's clock was ahead, until its time comes.

Any other change takes the place of what was recorded after its time for that cow or collar. If that would wipe out a later `place` or `fit`, nothing changes, and the reply is `error that would undo a later place or fit, so end the line with replace if you mean it`. So to correct a mistake, put `replace` after the TIME, as in `fit 1 1 2027-03-01T05:30 replace`. To tell which is later, both times are rounded up to a whole hour.

**To correct a collar's move to a later time,** first put both cows back as they were. A `fit` with `replace` is refused if her present fitting is of that very collar and began in an earlier hour, as it would leave the hours between with her. The reply is `error she has had that collar since earlier, so first fit both cows as they were, at the mistaken time`. If collar 1 went from cow 1 to cow 2 on the 3rd, and you had entered the 1st, send:

    fit 1 1 2027-03-01T06:00 replace
    fit 2 2 2027-03-01T06:00 replace
    fit 1 2 2027-03-03T06:00

Leave out the second line if cow 2 had no collar. If collar 1 was on no cow, the first is `unfit 1 2027-03-01T06:00 replace`. A `place` has no such refusal, but needs the same care: first place her in her old group, at the mistaken time.

**A wrong time still gets an `ok` if it wipes out no later `place` or `fit`.** So it can undo a later `unfit` or `remove`, replace an entry that rounds up to the same hour, or take a collar's hours from a cow who was fitted earlier still. A `place` or a `fit` that was ended before it had a whole hour isn't kept, so it isn't protected either.

## The collars' datagrams
Numbers are big-endian. Each datagram ends with a signature, which is the 32-byte HMAC-SHA-256 of all that comes before it.

- **An upload** is `U`, the collar's number (4 bytes), and 1 to 144 hours in any order. Each has the hours from 1970 UTC to its start (4 bytes), steps (2), minutes grazing (1) and minutes chewing (1).
- **A receipt** is `R`, the first 8 bytes of the upload's signature, and a code for each hour.

| Code | The hour |
|-|-|
| 0 | is on disk, from this upload or an earlier one |
| 1 | was saved before with other counts, which are kept |
| 2 | has more than 60 minutes of grazing and chewing |
| 3 | doesn't end for over five minutes yet, so send it again later |
| 4 | is over a year old |

A collar sends its hours again until it gets a receipt. A datagram that's malformed or wrongly signed gets none.

## How cows are chosen
1. **Her group's hour** is the median of the cows in it that were heard. It's left out if they're fewer than five, or if the group was on a brisk walk, meaning that at least half took 1,000 steps.
   - Each cow's usual lead is taken off first, so that it doesn't matter which cow is in the middle. Those leads are learned as in step 2, from plain medians.
   - Newcomers from a group that differs are left out if five other cows were heard, as "After a move" says.
   - The plain median is used if the group is off its routine. That's when at least half took 150 more steps than they usually do, or 150 fewer, or chewed under half as much, or over twice as much.
2. **Her habit** is her median lead over her group at each hour of the day, in the last 30 days. It takes five days to learn, and leaves out the latest week once it can, and a day more if just half of the rest had a slow walk. What her group usually does is its median on the same days, and *her own usual* is the median of her own counts on them.
3. **What's expected of her** is her group's hour plus her habit. Her latest day is the 24 hours up to the last that she shares with her group, if that was within 30 hours.
   - If her group took 150 more steps than it usually does at that hour, as on a slow walk, or chewed less than half as much, she isn't expected to chew more than it did.
   - If her group's two calmest days at that hour had 150 fewer steps than usual, its usual may be a walk, which hides her habits. So she may outwalk it by as much as she did on both. When it takes 150 fewer again, she may also trail it in chewing by as much as she did on both.
   - If her group took 150 fewer steps than usual, a daily walk may have stopped. That's if its two calmest days were like that too, or it usually takes 150 fewer at some other hours of the day. Then her lead in steps shrinks in proportion, but not below her mean lead in those other hours, or her lead on both of those days.
   - A brisk daily walk leaves her with no habit at its hours. Once her group takes 150 fewer steps than her own median on five or more such days, just her steps are checked. She may outwalk it by as much as she has on two other days at that hour. Or it may be by as much as was expected in any hour of the day before, and by more in proportion if it goes further. That takes 12 compared hours of that day, and one in which she was expected to take half of what her group takes now.
   - Her gait is how many times her group's steps she takes over a usual day. If that's over one, any steps that her group takes beyond its usual are multiplied by it. On a slow walk she's expected to take at least its steps, multiplied likewise, even at an hour when she usually lies down.
4. **She may be ill** if at least 12 hours of that day can be compared, and in those she chewed at least 120 minutes less than expected, and at least 60 less than her own usual.
5. **An hour is restless** if she took twice the expected steps, and 150 more than both those and her group's. Four within eight hours make an episode, which goes on until there are two days without another such four.
6. **She may be ready to breed** if an episode reaches her latest day, and began 18 to 24 days after her last one began. Any other episode that reaches that day gets a `watch` line. Her records can change both, as the next section says.
7. **She's named as unchecked,** with the reason, if fewer than 12 hours of her latest day can be compared. Failing that, take her newest day, which is the 24 hours up to the last that was heard from her. If at least 12 of those were heard, but fewer than 12 in an hour that her group has too, she's named under `too few hours from her group to compare with`. She's on one such line at most, and can still be sorted or watched for a sign that was found.
8. **She's also named as unchecked** if her group was off its routine in at least 12 of the compared hours of her latest day, and over all of the compared hours she chewed at least 120 minutes less than her own usual. That line comes last, and is `unchecked, chewed less while her group was off its routine`. It leaves out a cow who's called ill or is named in step 7, but not one who's only restless. After a long slow walk it may name the whole group.

The list has no cap.

## After a move
A moved cow may keep her own level or take up her new group's. So both are allowed for, in all of her hours, if she has been in groups that differ in the last 30 days. Groups differ unless they have just the same *routine*, which is a group's median at each hour of the day, leaving out the last eight days once it can. Until it has six days it's *new*, and its calmest day stands in.

- **Her two levels.** At *her own level*, her habit is her own usual less the routine of the group that she's in, and her gait is the larger of what that gives and step 3's. At *her group's level*, it's her habit from step 2, and her lead in steps shrinks in proportion if this group usually takes fewer. Either way, a walk is told by this group's routine.
- **Chewing.** Over her latest day, she's expected to chew at least the least of three totals: her own usual, her group's, and what her own level gives. She isn't expected to outchew her group when it's walked or kept from its cud.
- **Steps.** She's expected to be between her two levels. Once she has had two days of a stay before her latest day, her median lead at that hour says where, and of two middle days the higher counts. Until then, and on a slow walk, it's the higher level. After her move, an hour is never restless unless she also took 150 more steps than both her own level and step 3 give.
- **Where that can't settle it,** she's named on `unchecked, can't tell a sign from her change of group`, unless step 7 or 8 names her. That's if she has no episode, but would have one by the lower of those levels or days alone. It's also if she isn't called ill, but would be if a new group's day were taken for an ordinary one. Until it has a routine, her own level doesn't count for her chewing in any other way.
- **Newcomers.** She's a newcomer in an hour if the group that her habit was learned beside usually differs from this one's routine by 50 steps or 3 minutes of chewing.

So a cow who keeps her pace in a much quieter mob is named as unchecked for about three days.

## How the list uses the records
A *sign of heat* is an episode that reaches her latest day, or her latest `heat` if it's under 24 hours old.
- **Counting from them.** Such an episode is also counted from her latest `heat` or `mated` that's over 48 hours before it began, to the nearest day, with halves up. If that's 48 days or less, her line says `Mated 21 days before.` or `In heat 21 days before.` She may be ready to breed at 18 to 24 days, and also at 36 to 48, since one heat can pass unseen. Step 6 still counts too.
- **A heat that was seen.** With that sign she may be ready to breed, even without a collar, and her line says `Seen in heat Fri 08 Jan 09:00.`
- **Already mated.** A mating answers a sign that began no later than it, except an episode with a restless hour that begins 24 hours or more after the mating. An answered sign neither sorts her nor gets a `watch` line, and its sentences go. If she has signs and all are answered, she's named on `already mated: 3 7`, just before the unchecked lines.
- **In calf.** She's in calf if her latest record, leaving out `heat`, is `in-calf`. Then she's never ready to breed. An unanswered sign gets a `watch` line, or goes on her `sort` line if she may be ill, and the line ends `Recorded in calf, so have her checked.`

A line gives her illness first, then `May be ready to breed.`, her restlessness, and the sentences above in their order.

## The vet's list
`vet` names the cows who aren't coming into heat, in the order of their tags:

    vet list at Fri 08 Jan 20:36: 2 of 10 cows with no heat in 25 days
    no heat: 3 7
    end

- The 25 days run from 600 hours before the start of the present hour until now.
- She had a heat in them if a restless hour of any episode began in them, on cycle or not, or if she has a `heat` or `mated` record in them.
- She's never named if her latest record, leaving out `heat`, is `mated` or `in-calf`, however old it is.
- The first number counts the cows on `no heat:`, and the second is the herd. A cow who has left is in neither, and an empty line is left out.

A cow who would be on `no heat:` goes on one of these lines instead, if a heat could have been missed. **So ask just after milking,** when the collars have uploaded.

| Line | Why |
|-|-|
| `unchecked, waiting for her latest hours` | She had no heat up to her last uploaded hour, which ended within 30 hours, but she could have had one since. Four hours are enough |
| `unchecked, too few hours from her collar` | She'd have had a heat if she was restless in the hours that weren't heard. That covers a cow with no collar, or a new one |
| `unchecked, too few hours from her group to compare with` | In some 24 hours of the 25 days, fewer than 12 can be compared, as when she was on her own |
| `unchecked, can't tell a sign from her change of group` | She'd have had a heat by the lower of her levels, as "After a move" says |

## What the list gets wrong
**After a move, the readings can't always show which level she's at.** These last until her habits come from her new group, which takes about 18 days.
- A light chewer who goes on trailing her new group as she did her old one is sorted as ill, if that puts her two hours under both it and her own usual.
- A heat that's under 150 steps an hour above the higher of her levels only has her named as unchecked. So does one of under twice that level, in her first three days or on a slow walk. If that was her last heat, her next is only watched.
- If fewer than five of a group's own cows are heard, its newcomers count toward its hour. Those who keep their own level then look like a change in the whole group, which can hide a sign or invent one.

**It can miss a sick cow.**
- Whatever most of a group share is subtracted. Step 8 catches a shared sickness only if the group is off its routine, as when half of them chew under half as much. So a quiet list doesn't clear a hospital mob, or a mob that all ate the same bad feed.
- Step 8 doesn't name her if her group was off its routine in 11 compared hours or fewer, or if she's under 120 minutes short of her own usual. In a small group her own drop can then still hide itself, by moving the median.
- A brisk walk's hours aren't compared, so they count toward neither step 8's 12 hours nor its 120 minutes. And a group isn't found to be off its routine while most of its collars are too new to have habits.
- A cow who only fails to keep up when her group chews more is missed, until she's 60 minutes under her own usual. If she was walked at the same hours on most of the days that she's learned from, her usual then is what she chewed on the walk.
- A cow who's on her own with a patchy collar is named only once her last compared hour is over 30 hours old.
- An illness that lasts about 18 days becomes her habit, and she drops off the list. In a collar's first days that takes only three, so a cow who falls ill then is cleared.
- A cow whose collar is off is named only after 30 hours. **Undoing a mistaken `remove` with `place` leaves her collar off,** so `fit` it again too.

**It can miss a heat.**
- A heat that's over a day old when it's uploaded gets no line.
- So does one that's left with under four restless hours, because the rest weren't heard or were on a brisk walk. She isn't named as unchecked while 12 hours of her day can be compared.
- Once a daily walk stops, a cow who only outwalked her group on the walk needs a stronger heat in those hours, for two or three weeks. If the walk took the whole of every day, so does any cow who outwalks her group.
- A heat is hidden if half of the group are restless in the same hours, as they may be after synchronizing.
- There's no record for a calving. She counts as in calf until she's recorded `not-in-calf` or `mated`, so her heats only get a `watch` line. **Record `not-in-calf` when she calves.**
- If she grows restless again after a mating, but within two days of the episode that it answered, that's the same episode. It's listed again only once it has a restless hour that begins 24 hours or more after the mating.

**It can list a healthy cow.**
- A walk of under 150 extra steps an hour isn't taken for one, so it can get a keen chewer sorted.
- A cow who's 60 minutes under her own usual can be sorted though the rest of her shortfall is only that her group chewed more, as it may after a walk or a move.
- In a small group that's off its routine, or whose collars are mostly new or were heard at different times of the month, it still matters which cow is in the middle.
- Step 8 can't tell illness from a hard day, which is why it only names her.
- When most of a group go quiet, a cow who goes on taking her usual steps is called restless. She's sorted if that's three weeks after a heat or a mating.
- After a brisk walk her latest day ends where the walk began, which can bring back a heat that's over.

**The vet's list can be wrong too.**
- It names a cow whose heats neither showed as an episode nor were recorded. A heat can be hidden by half of her group being restless too, as above, or by up to 12 hours of a day that were heard but can't be compared, as on a brisk walk, in a pen of her own, or when she uploads before the rest of her group.
- Her whole month is judged by the habits that she has now. So if she changes her own pace for weeks, a heat from before can be lost, or her old pace be taken for one. That goes for the days between episodes on the sorting list too.
- Restless hours that aren't among four within eight don't prolong an episode, so they don't bring one into the 25 days.
- It names a cow whose collar sends zeros, which count as real stillness.
- One gap of four hours keeps a cow off `no heat:`, as unchecked, until it's 25 days old.
- It knows nothing of a calf that isn't in the records. A `not-in-calf` clears every mating up to its minute, so **give a calving's `not-in-calf` its TIME** if you enter it after she has been mated again.
- A cow who has calved stays off it until she's recorded `not-in-calf`. So does a tag's next wearer, who has its records until they're struck.

## What's proved, and what's only tested
The proofs take it that the store and the checks of tokens and signatures work as documented. They say nothing of a request that panics.

Two gaps apply throughout:
- **The yardstick is only tested.** That's her habits, her own usual and her gait, each group's routine, which hours can be compared, and what's expected of her in them (steps 2 and 3, and "After a move"). "Given the yardstick" means that a rule is proved for whatever those come to, right or wrong. They're worked out afresh for each list, so nothing proves that a heat on one list still counts on a later one.
- **Finding isn't printing.** "Called ill" and "found to be" are about what the server decides. That she's then printed on the right line is only tested, except where a rule below names the line.

**Her hours and her group's**
- *Proved:* A cow's hour holds what the collar that she wore then uploaded, and is otherwise missing. A group's hour comes from just the cows in it that were heard, and is left out exactly when step 1 says. She's set beside the group that she was in at the time. A missing hour is never compared.
- *Only tested:* Working out the group's counts, which use a proved median, and who is a newcomer. In drawn groups of any mix of cows, her own sickness doesn't move her group's hour, and nor do a few cows going silent or leaving.

**Walks and gaps**
- *Proved, given her habits and her gait:* She isn't called ill if, in each compared hour of her latest day, she kept her usual lead in chewing, or chewed as much as her group on a slow walk. The exception is a moved cow who's two hours under both her own usual and her group.
- *Proved, given her habits and her gait:* She isn't called restless if she only kept up in every compared hour. That means no more than her usual lead in steps plus what her gait adds, or on a slow walk, no more than her gait needed. Once a daily walk has stopped, it means a lead that has shrunk in proportion. In an hour from before her first move, or of a brisk walk that has stopped, it means no more than was expected. Steps that she and her group both add never make an hour restless by step 3.
- *Only tested:* That shared walks and gaps then list nobody, on drawn herds. The walks last up to 30 hours or come daily, at 150 or more extra steps an hour, and a cow naps for up to six hours while her group is up. Scattered gaps are drawn in herds where most cows are alike.
- *Not true of every herd:* See "What the list gets wrong".

**Moves**
- *Proved:* Nothing in "After a move" changes the comparison of a cow who has had just one placing in the month, given her group's hours. A move changes neither her counts nor which of her hours are compared.
- *Proved, given her habits and the routine:* In an hour that's just her group's routine, her own level comes to her own usual. After a move, the steps that her own level gives are never more than is expected of her. Matching each of her hours to the right routine is only tested.
- *Only tested, on drawn herds:* That a moved cow who's two hours under both her own usual and her new group is called ill or named as unchecked. So is that neither her usual steps nor a shared walk gives her a line, that her heat gets her a line or has her named, and that a move between groups that are just alike changes neither list.

**Signs**
- *Proved, given the yardstick:* She's called ill exactly when step 4 and "After a move" say, and so never if she chewed as much as her own usual. She's called restless if four restless hours within eight reach her latest day, and never without four hours in which she outwalked both her group and what was expected.
- *Proved, whatever her habits:* A cow who chews far less than her group all day is called ill or found to be unchecked. That means that in each hour of her latest day that her group has too, she trailed it by at least ten minutes, and by ten more than in any earlier hour. The one exception is a cow who was under 60 minutes short of her own usual, on a day when her group chewed more than its usual in some hour.
- *Proved, whatever her habits:* She isn't called ill if, in each of those hours, she chewed at least as much as she had at that hour on every earlier day that her group has too.
- *Proved of the list:* Given their hours, every cow on the farm is assessed. One who's called ill, or may be ready to breed, has a `sort` line. Any other cow with a sign of heat that no mating has answered has a `watch` line.
- *Only tested, on drawn herds:* That a heat is found once daily walks of any pace have stopped.
- *Only tested:* Where episodes begin and end and so the days between them, fetching every cow's hours for the list, the lines' words and order, and sending it before a milking. The lines are compared with a plain model on drawn herds, and drawn signs are followed from upload to list.

**Records**
- *Proved:* A record that's accepted stays with that cow until that very one is struck. No other command or upload adds or removes any. Any cow that's been placed can be given one. Two cows with the same records have them in the same order, however they were entered.
- *Proved, given her episode:* Whether she's in calf, which of her signs are answered, and whether she may be ready to breed are just as "How the list uses the records" says. A cow in calf never has `May be ready to breed.` among her reasons.
- *Proved, whatever her records:* The proved rules on illness and unchecked cows still hold, and a cow who's called ill has that among her reasons. A sign of heat that began after her last mating gets her a line.
- *Only tested:* Reading `record` and `strike`, cutting times to the minute, what `show` prints, and that a record survives a crash or a power cut. So are the other sentences on a line, the days that they give, the names on `already mated`, and that a cow whose signs are all answered gets no line for them.

**The vet's list**
- *Proved:* A cow whose latest stored record, leaving out `heat`, is `mated` or `in-calf` is named on no line. Asking for a report makes no change to the store.
- *Proved, given the herd's hours and the yardstick:* Every cow on the farm is assessed. She's found to have had no heat exactly when "The vet's list" says, and never if her own unheard hours could have held an episode. A restless hour only counts here if it's one of four within eight.
- *Only tested:* That `no heat:` names just the cows who were found to have had none, and which unchecked line a cow is on. So are reading `vet`, fetching every cow's hours for it, the heading's numbers, and the lines' words and order. The lines are compared with a plain model on drawn herds. It's also only tested that the sorting list is the same afterward, and that `follow` doesn't send it.

**Unchecked cows**
- *Proved:* She's found to be unchecked if fewer than 12 hours of her latest day were compared. She's also found to be unchecked if at least 12 hours of her newest day were heard, but her group has fewer than 12 of them.
- *Proved, given the yardstick and which hours were off her group's routine:* In step 8's case she's called ill or found to be unchecked. Step 8's reason is given in no other case, and never to a cow who's called ill.
- *Only tested:* Her name on the list, which reason she gets, who is named for a move on the sorting list, that nobody is named without cause in step 7, and that being unchecked changes no other line.

**Collars**
- *Proved:* No command changes who wore what in an hour that ended before the command's time. After a move, the collar counts for the new cow alone, and only in whole hours. Starting from an empty data folder, no hour ever counts for two cows.
- *Proved:* Without `replace`, no command removes or alters a later placing or fitting that's on record. A refused change leaves everything as it was. A `fit` of a known cow with `replace` is refused exactly when her present fitting is of that collar, and began in an earlier hour.
- *Only tested:* Reading the command, its time and `replace`, and passing them on. It's also only tested that `place` puts her in the group, that `unfit` and `remove` stop the later hours from counting, that a line which undoes nothing isn't refused as if it did, and that the steps for correcting a collar's move give each cow her hours.

**Uploads**
- *Proved:* No change to the store alters or removes a saved hour, which is also checked as the server runs. An hour gets code 0 only if just that reading is stored. A possible reading that isn't early or too old is stored unless that hour has one already, and no other hour is touched. No receipt is sent until the store has confirmed. Parsing a datagram can't crash.
- *Only tested:* The layout of uploads and receipts, which hours are early or too old, and that what's saved survives a crash or a power cut.

**Who gets in**
- *Proved:* A connection neither reads nor changes the store until it has given a right token. A datagram changes nothing until the bytes that are parsed from it have been checked against the farm's key.
- *Only tested:* Reading the tokens and the key at startup, and that the right ones are let in.

The tests use made-up cows. slow/ has a run of the largest herd, in which none of the 10,000 is wrongly sorted.
