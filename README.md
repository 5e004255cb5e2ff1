# The Cow Who Acts Differently
A server for a New Zealand dairy farm. Collars upload hourly counts of walking, grazing and chewing over UDP. It compares each cow with her own habits and her group's day, and sends the farmer a sorting list before each milking:

    list at Fri 08 Jan 20:36: 3 of 400 cows to sort
    sort 3 (milkers): May be ill. Chewed 203 min (expected 386) and grazed 264 min (expected 385) in 18 h of the day to Fri 08 Jan 20:00.
    sort 5 (milkers): May be ready to breed. Seen in heat Fri 08 Jan 20:36.
    sort 7 (milkers): May be ready to breed. Restless from Fri 08 Jan 09:00, 21 days after the last time: 8252 steps in 11 h (expected 1774).
    watch 11 (milkers): Restless from Fri 08 Jan 09:00, with no earlier episode seen: 10390 steps in 11 h (expected 2619).
    already mated: 9
    unchecked, too few hours from her collar: 15
    end

## Running it
This starts the server, and has a demo fill it with a made-up herd and print a list like the one above.

    stet build && stet build demo/main.stet -o tmp/demo
    export TOKEN=$(openssl rand -hex 16) COLLAR_KEY=$(openssl rand -hex 16)
    DATA=tmp/demo-data TOKENS=aroha:$TOKEN tmp/main --listen 127.0.0.1:7400 --collars 127.0.0.1:7400 &
    sleep 1; tmp/demo --server 127.0.0.1:7400

Remove tmp/demo-data before you run it again.

| Setting | What it is |
|-|-|
| `--listen`, `--collars` | Where the farmer connects by TCP, and where collars upload by UDP |
| `--milking HH:MM` | Give one for each milking. They're at 05:00 and 15:00 by default |
| `TOKENS` | The staff, as `name:token,name:token` |
| `COLLAR_KEY` | The text, of 16 bytes or more, that all of the farm's collars sign with |
| `DATA` | The data folder, which is ./data by default |

Nothing is encrypted, so keep it on the farm's own network. Either list takes about 0.1 s for 400 cows, and about 3 s and 200 MB for 10,000. It takes a quarter longer if all of them have been moved.

## The farmer's commands
Send lines of text, as with `nc`. A reply is one line that begins with `ok` or `error`, or a report whose last line is `end`. A wrong token, or a line that isn't a command, closes the connection.

| Line | What it does |
|-|-|
| `token TOKEN` | Signs in, and has to come first |
| `place COW GROUP [TIME]` | Adds a cow, or moves her to another group |
| `fit COLLAR COW [TIME]` | Puts a collar on her in place of any other, and takes it off whoever had it |
| `unfit COLLAR [TIME]` | Takes a collar off |
| `remove COW [TIME]` | Says that she has left the farm |
| `record COW KIND [TIME]` | Records a `heat`, a mating (`mated`) or a scan (`in-calf` or `not-in-calf`) |
| `strike COW KIND TIME` | Removes a record |
| `show COW` | Reports her group, her collar, her last seven days and all of her records |
| `list` | Reports the sorting list now, with the worst chewers first |
| `vet` | Reports the cows who have gone 25 days without a heat |
| `follow` | From now on, also sends `milking at …` and the sorting list, 30 minutes before each milking, or at once if it's later than that |

[RULES.md](RULES.md) has the exact rules, and [WARNINGS.md](WARNINGS.md) says what the lists get wrong.

## What's proved, and what's only tested
The proofs take it that the store and the checks of tokens and signatures work as documented. They say nothing of a request that panics.

Two gaps apply throughout:
- **The yardstick is only tested.** That's her habits, her own usual and her gait, each group's routine, which hours can be compared, and what's expected of her in them (steps 2 and 3, and "After a move"). "Given the yardstick" means that a rule is proved for whatever those come to, right or wrong. They're worked out afresh for each list, so nothing proves that a heat on one list still counts on a later one.
- **Finding isn't printing.** "Called ill" and "found to be" are about what the server decides. That she's then printed on the right line is only tested, except where a rule below names the line.

**Her hours and her group's**
- *Proved:* A cow's hour holds what the collar that she wore then uploaded, and is otherwise missing. A group's hour comes from just the cows in it that were heard, and is left out exactly when step 1 says. She's set beside the group that she was in at the time. A missing hour is never compared.
- *Only tested:* Working out the group's counts, which use a proved median, and who is a newcomer. In drawn groups of any mix of cows, her own sickness doesn't move her group's hour, and nor do a few cows going silent or leaving.

**Walks and gaps**
- *Proved, given her habits and her gait:* She isn't called ill if, in each compared hour of her latest day, she kept her usual lead in chewing, or chewed as much as her group on a slow walk. The exception is a moved cow who's two hours under both her own usual and her group.
- *Proved, given her habits and her gait:* She isn't called restless if she only kept up in every compared hour. That means no more than her usual lead in steps plus what her gait adds, or on a slow walk, no more than her gait needed. Once a daily walk has stopped, it means a lead that has shrunk in proportion. In an hour from before her first move, or of a brisk walk that has stopped, it means no more than was expected. Steps that she and her group both add never make an hour restless by step 3.
- *Only tested:* That shared walks and gaps then list nobody, on drawn herds. The walks last up to 30 hours or come daily, at 150 or more extra steps an hour, and a cow naps for up to six hours while her group is up. Scattered gaps are drawn in herds where most cows are alike.
- *Not true of every herd:* See "What the list gets wrong".

**Moves**
- *Proved:* Nothing in "After a move" changes the comparison of a cow who has had just one placing in the month, given her group's hours. A move changes neither her counts nor which of her hours are compared.
- *Proved, given her habits and the routine:* In an hour that's just her group's routine, her own level comes to her own usual. After a move, the steps that her own level gives are never more than is expected of her. Matching each of her hours to the right routine is only tested.
- *Only tested, on drawn herds:* That a moved cow who's two hours under both her own usual and her new group is called ill or named as unchecked. So is that neither her usual steps nor a shared walk gives her a line, that her heat gets her a line or has her named, and that a move between groups that are just alike changes neither list.

**Signs**
- *Proved, given the yardstick:* She's called ill exactly when step 4 and "After a move" say, and so never if she chewed as much as her own usual. She's called restless if four restless hours within eight reach her latest day, and never without four hours in which she outwalked both her group and what was expected.
- *Proved, whatever her habits:* A cow who chews far less than her group all day is called ill or found to be unchecked. That means that in each hour of her latest day that her group has too, she trailed it by at least ten minutes, and by ten more than in any earlier hour. The one exception is a cow who was under 60 minutes short of her own usual, on a day when her group chewed more than its usual in some hour.
- *Proved, whatever her habits:* She isn't called ill if, in each of those hours, she chewed at least as much as she had at that hour on every earlier day that her group has too.
- *Proved of the list:* Given their hours, every cow on the farm is assessed. One who's called ill, or may be ready to breed, has a `sort` line. Any other cow with a sign of heat that no mating has answered has a `watch` line.
- *Only tested, on drawn herds:* That a heat is found once daily walks of any pace have stopped.
- *Only tested:* Where episodes begin and end and so the days between them, fetching every cow's hours for the list, the lines' words and order, and sending it before a milking. The lines are compared with a plain model on drawn herds, and drawn signs are followed from upload to list.

**Records**
- *Proved:* A record that's accepted stays with that cow until that very one is struck. No other command or upload adds or removes any. Any cow that's been placed can be given one. Two cows with the same records have them in the same order, however they were entered.
- *Proved, given her episode:* Whether she's in calf, which of her signs are answered, and whether she may be ready to breed are just as "How the list uses the records" says. A cow in calf never has `May be ready to breed.` among her reasons.
- *Proved, whatever her records:* The proved rules on illness and unchecked cows still hold, and a cow who's called ill has that among her reasons. A sign of heat that began after her last mating gets her a line.
- *Only tested:* Reading `record` and `strike`, cutting times to the minute, what `show` prints, and that a record survives a crash or a power cut. So are the other sentences on a line, the days that they give, the names on `already mated`, and that a cow whose signs are all answered gets no line for them.

**The vet's list**
- *Proved:* A cow whose latest stored record, leaving out `heat`, is `mated` or `in-calf` is named on no line. Asking for a report makes no change to the store.
- *Proved, given the herd's hours and the yardstick:* Every cow on the farm is assessed. She's found to have had no heat exactly when "The vet's list" says, and never if her own unheard hours could have held an episode. A restless hour only counts here if it's one of four within eight.
- *Only tested:* That `no heat:` names just the cows who were found to have had none, and which unchecked line a cow is on. So are reading `vet`, fetching every cow's hours for it, the heading's numbers, and the lines' words and order. The lines are compared with a plain model on drawn herds. It's also only tested that the sorting list is the same afterward, and that `follow` doesn't send it.

**Unchecked cows**
- *Proved:* She's found to be unchecked if fewer than 12 hours of her latest day were compared. She's also found to be unchecked if at least 12 hours of her newest day were heard, but her group has fewer than 12 of them.
- *Proved, given the yardstick and which hours were off her group's routine:* In step 8's case she's called ill or found to be unchecked. Step 8's reason is given in no other case, and never to a cow who's called ill.
- *Only tested:* Her name on the list, which reason she gets, who is named for a move on the sorting list, that nobody is named without cause in step 7, and that being unchecked changes no other line.

**Collars**
- *Proved:* No command changes who wore what in an hour that ended before the command's time. After a move, the collar counts for the new cow alone, and only in whole hours. Starting from an empty data folder, no hour ever counts for two cows.
- *Proved:* Without `replace`, no command removes or alters a later placing or fitting that's on record. A refused change leaves everything as it was. A `fit` of a known cow with `replace` is refused exactly when her present fitting is of that collar, and began in an earlier hour.
- *Only tested:* Reading the command, its time and `replace`, and passing them on. It's also only tested that `place` puts her in the group, that `unfit` and `remove` stop the later hours from counting, that a line which undoes nothing isn't refused as if it did, and that the steps for correcting a collar's move give each cow her hours.

**Uploads**
- *Proved:* No change to the store alters or removes a saved hour, which is also checked as the server runs. An hour gets code 0 only if just that reading is stored. A possible reading that isn't early or too old is stored unless that hour has one already, and no other hour is touched. No receipt is sent until the store has confirmed. Parsing a datagram can't crash.
- *Only tested:* The layout of uploads and receipts, which hours are early or too old, and that what's saved survives a crash or a power cut.

**Who gets in**
- *Proved:* A connection neither reads nor changes the store until it has given a right token. A datagram changes nothing until the bytes that are parsed from it have been checked against the farm's key.
- *Only tested:* Reading the tokens and the key at startup, and that the right ones are let in.

The tests use made-up cows. slow/ has a run of the largest herd, in which none of the 10,000 is wrongly sorted.
