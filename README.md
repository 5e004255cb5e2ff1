# The Cow Who Acts Differently
This server tells a New Zealand dairy farmer which cows need a look at milking.

Each cow wears a collar that counts her steps, grazing and chewing in every hour, and uploads them when she passes a receiver. The server learns each cow's daily pattern, and allows for whatever her whole group did differently, such as a long walk. A cow who chews much less than expected may be ill. One who grows restless about three weeks after the last time may be in heat, and so ready to breed.

Before each milking, the farmer gets a short list of cows to sort from the rest, with the reasons. A second list names the cows who aren't coming into heat, for the vet.

## Try it
Run these lines in bash, from the project's folder. They build and start the server, have a demo fill it with a month of 400 made-up cows and print the sorting list, and then stop the server.

```sh
stet build && stet build demo/main.stet -o tmp/demo
export TOKEN=$(openssl rand -hex 16) COLLAR_KEY=$(openssl rand -hex 16)
DATA=$(mktemp -d tmp/demo-data.XXXXXX) TOKENS=aroha:$TOKEN \
  tmp/main --listen 127.0.0.1:7400 --collars 127.0.0.1:7400 &
server=$!
sleep 1
tmp/demo --server 127.0.0.1:7400
kill $server; wait $server
```

The server first logs that its data folder is new and has no backup. Then the demo prints this list, with today's dates:

    list at Sat 09 Jan 17:20: 3 of 400 cows to sort
    sort 3 (milkers): May be ill. Chewed 203 min (expected 386) and grazed 264 min (expected 385) in 18 h of the day to Sat 09 Jan 17:00.
    sort 5 (milkers): May be ready to breed. Seen in heat Sat 09 Jan 17:20.
    sort 7 (milkers): May be ready to breed. Restless from Sat 09 Jan 06:00, 21 days after the last time: 8252 steps in 11 h (expected 1774).
    watch 11 (milkers): Restless from Sat 09 Jan 06:00, with no earlier episode seen: 10390 steps in 11 h (expected 2619).
    already mated: 9
    unchecked, too few hours from her collar: 15
    end

The `sort` lines are the cows to take aside, with the worst chewers first. A cow on a `watch` line shows a sign of heat, but either isn't due or is recorded in calf. Cow 9 is restless too, but has been mated for that heat. The server couldn't check cow 15, so it says so.

## A farmer's session
The farmer sends lines of text over TCP. To try that, run `nc 127.0.0.1 7400` before the example's last line, and sign in with the token that `echo $TOKEN` prints. Here the farmer records that cow 7 has been mated, adds a cow with her collar, and asks for the list again. The farmer's lines are marked with `>`.

    > token 5f1c09d2b7e84a36a0d41c9e7b52f688
    ok hello aroha
    > record 7 mated
    ok recorded 7 mated 2027-01-09T17:20
    > place 401 milkers
    ok 401 is in milkers from Sat 09 Jan 17:20
    > fit 401 401
    ok collar 401 is on 401 from Sat 09 Jan 17:20
    > list
    list at Sat 09 Jan 17:20: 2 of 401 cows to sort
    sort 3 (milkers): May be ill. Chewed 203 min (expected 386) and grazed 264 min (expected 385) in 18 h of the day to Sat 09 Jan 17:00.
    sort 5 (milkers): May be ready to breed. Seen in heat Sat 09 Jan 17:20.
    watch 11 (milkers): Restless from Sat 09 Jan 06:00, with no earlier episode seen: 10390 steps in 11 h (expected 2619).
    already mated: 7 9
    unchecked, too few hours from her collar: 15 401
    end

A reply is one line that begins with `ok` or `error`, or a report whose last line is `end`. A wrong token, or a line that isn't a command, closes the connection.

| Line | What it does |
|-|-|
| `token TOKEN` | Signs in, and has to come first |
| `place COW GROUP [TIME]` | Adds a cow, or moves her to another group |
| `fit COLLAR COW [TIME]` | Puts a collar on her in place of any other, and takes it off whoever had it |
| `unfit COLLAR [TIME]` | Takes a collar off |
| `remove COW [TIME]` | Says that she has left the farm |
| `record COW KIND [TIME]` | Records a `heat`, a mating (`mated`) or a scan (`in-calf` or `not-in-calf`) |
| `strike COW KIND TIME` | Removes a record |
| `show COW` | Reports her group, her collar, her last seven days and all of her records |
| `list` | Reports the sorting list now |
| `vet` | Reports the cows who have gone 25 days without a heat. Ask just after milking, when the collars have uploaded |
| `follow` | From now on, also sends `milking at …` and the sorting list, 30 minutes before each milking, or at once if it's later than that |

A TIME, such as `2027-03-01T05:30`, is New Zealand time, and says when the change really happened. Read [Times and corrections](RULES.md#times-and-corrections) before you correct a mistake.

## Running it on a farm
| Setting | What it is |
|-|-|
| `--listen`, `--collars` | Where the farmer connects by TCP, and where collars upload by UDP |
| `--milking HH:MM` | Give one for each milking. They're at 05:00 and 15:00 by default |
| `TOKENS` | The staff, as `name:token,name:token` |
| `COLLAR_KEY` | The text, of 16 bytes or more, that all of the farm's collars sign with |
| `DATA` | The data folder, which is ./data by default |

Nothing is encrypted, so keep it on the farm's own network. A cow can be checked once she has about six days of readings, in a group of at least five. Either list takes about 0.1 s for 400 cows, and about 3 s and 200 MB for 10,000. It takes a quarter longer if all of them have been moved.

[RULES.md](RULES.md) says exactly how cows are chosen, and what the collars send.

## Before you rely on it
A quiet list doesn't mean that every cow is well. [WARNINGS.md](WARNINGS.md) has all the known ways in which the lists go wrong, and these matter most:
- A sickness that most of a group share can go unseen, because the server allows for what the group did.
- A cow who's moved to lighter chewers can fall far below her own usual and get no line.
- When most of a group go quiet, a cow who takes her usual steps is called restless.
- There's no record for a calving, so record `not-in-calf` when she calves. While she counts as in calf, she's never called ready to breed.

## What's proved, and what's only tested
A proved rule has been shown by the compiler to hold for every input. A tested one has been tried on made-up cows, both in chosen cases and in herds that are drawn at random. The proofs take it that the store and the checks of tokens and signatures work as documented, and they say nothing of a request that panics.

In short, it's proved that saved readings are never changed, that no hour counts for two cows, that a missing hour is never compared, and that strangers can't get in. It's also proved that the server draws the right conclusion from what it expects of a cow. But two things are only tested throughout:
- **What it expects of her is only tested.** This *yardstick* is her habits, her own usual and her gait, each group's routine, which hours can be compared, and what's expected of her in them. "Given the yardstick" means that a rule is proved for whatever those come to, right or wrong. They're worked out afresh for each list, so nothing proves that a heat on one list still counts on a later one.
- **Printing the lists is mostly only tested.** "Called ill" and "found to be" are about what the server decides. That she's then printed on the right line is only tested, except where a rule below names the line.

The rest of this page goes into detail, and uses the steps and terms of RULES.md.

### Uploads
It's proved that no change to the store alters or removes a saved hour, which is also checked as the server runs. A receipt only calls an hour saved if just that reading is stored, and none is sent until the store has confirmed. A possible reading that isn't early or too old is stored unless that hour has one already, and no other hour is touched. Parsing a datagram can't crash.

The layout of uploads and receipts is only tested. So are which hours are early or too old, and that what's saved survives a crash or a power cut.

### Who gets in
It's proved that a connection neither reads nor changes the store until it has given a right token. A datagram changes nothing until the bytes that are parsed from it have been checked against the farm's key.

Reading the tokens and the key at startup is only tested, and so is that the right ones are let in.

### Collars
These are proved:
- No command changes who wore what in an hour that ended before the command's time. After a move, the collar counts for the new cow alone, and only in whole hours. Starting from an empty data folder, no hour ever counts for two cows.
- Without `replace`, no command removes or alters a later placing or fitting that's on record. A refused change leaves everything as it was.
- A `fit` of a known cow with `replace` is refused exactly when her present fitting is of that collar, and began in an earlier hour.

Reading a command and passing it on are only tested. It's also only tested that `place` puts her in the group, that `unfit` and `remove` stop the later hours from counting, that a line which undoes nothing isn't refused as if it did, and that the steps for correcting a collar's move give each cow her hours.

### Her hours and her group's
It's proved that a cow's hour holds what the collar that she wore then uploaded, and is otherwise missing. A group's hour comes from just the cows in it that were heard, and is left out exactly when step 1 says. She's set beside the group that she was in at the time, and a missing hour is never compared.

Working out a group's counts is only tested, though it uses a proved median. So is who counts as a newcomer. Tests on drawn groups show that her own sickness doesn't move her group's hour, and nor do a few cows going silent or leaving.

### Signs of illness and heat
These are proved:
- Given the yardstick, she's called ill exactly when step 4 and "After a move" say, and so never if she chewed as much as her own usual.
- Given the yardstick, she's called restless if four restless hours within eight reach her latest day. She's never called restless without four hours in which she outwalked both her group and what was expected.
- Whatever her habits, a cow who chews far less than her group all day is called ill or found to be unchecked. That means that in each hour of her latest day that her group has too, she trailed it by at least ten minutes, and by ten more than in any earlier hour. The one exception is a cow who was under 60 minutes short of her own usual, on a day when her group chewed more than its usual in some hour.
- Whatever her habits, she isn't called ill if, in each of those hours, she chewed at least as much as she had at that hour on every earlier day that her group has too.
- Given their hours, every cow on the farm is assessed. One who's called ill, or may be ready to breed, has a `sort` line. Any other cow with a sign of heat that no mating has answered has a `watch` line.

Where episodes begin and end is only tested, and so are the days between them. So are fetching every cow's hours for the list, the lines' words and order, and sending the list before a milking. The tests compare the lines with a slow, plain model on drawn herds, and follow drawn signs from upload to list.

### Walks and gaps
These are proved, given her habits and her gait:
- She isn't called ill if, in each compared hour of her latest day, she kept her usual lead in chewing, or chewed as much as her group on a slow walk. The exception is a moved cow who's two hours under both her own usual and her group.
- She isn't called restless if she only kept up in every compared hour. That means taking no more than her usual lead in steps plus what her gait adds, or on a slow walk, no more than her gait needed. Once a daily walk has stopped, it means a lead that has shrunk in proportion. In an hour from before her first move, or of a brisk walk that has stopped, it means no more than was expected.
- Steps that she and her group both add never make an hour restless by step 3.

It's only tested that shared walks and gaps then list nobody, and WARNINGS.md has herds of which it isn't true. The drawn walks last up to 30 hours or come daily, at 150 or more extra steps an hour, and a cow naps for up to six hours while her group is up. Scattered gaps are drawn in herds where most cows are alike. It's also only tested that a heat is found once daily walks of any pace have stopped.

### Moves
These are proved:
- Given her group's hours, nothing in "After a move" changes the comparison of a cow who has had just one placing in the month. A move changes neither her counts nor which of her hours are compared.
- Given her habits and the routine, her own level comes to her own usual in an hour that's just her group's routine. After a move, the steps that her own level gives are never more than is expected of her.

Matching each of her hours to the right routine is only tested. The rules that a farmer relies on after a move are only tested too, on drawn herds. Those are that a cow who's two hours under both her own usual and her new group is called ill or named as unchecked, that neither her usual steps nor a shared walk gives her a line, that her heat gets her a line or has her named, and that a move between groups that are just alike changes neither list.

### Unchecked cows
These are proved:
- She's found to be unchecked if fewer than 12 hours of her latest day were compared. So is a cow who was heard in at least 12 hours of her newest day, if her group has fewer than 12 of them.
- Given the yardstick and which hours were off her group's routine, a cow in step 8's case is called ill or found to be unchecked. Step 8's reason is given in no other case, and never to a cow who's called ill.

Her name on the list is only tested, and so are which reason she gets and who is named for a move. It's also only tested that nobody is named without cause in step 7, and that being unchecked changes no other line.

### Records
These are proved:
- A record that's accepted stays with that cow until that very one is struck, and no other command or upload adds or removes any. Any cow that's been placed can be given one. Two cows with the same records have them in the same order, however they were entered.
- Given her episode, the server follows "How the list uses the records" in deciding whether she's in calf, which of her signs are answered, and whether she may be ready to breed. A cow in calf never has `May be ready to breed.` among her reasons.
- Whatever her records, the proved rules on illness and unchecked cows still hold, and a cow who's called ill has that among her reasons. A sign of heat that began after her last mating gets her a line.

Reading `record` and `strike` is only tested. So are cutting times to the minute, what `show` prints, and that a record survives a crash or a power cut. On the list, the same goes for a line's other sentences, the days that they give, the names on `already mated`, and that a cow whose signs are all answered gets no line for them.

### The vet's list
These are proved:
- A cow whose latest stored record, leaving out `heat`, is `mated` or `in-calf` is named on no line. Asking for a report makes no change to the store.
- Given the herd's hours and the yardstick, every cow on the farm is assessed. She's found to have had no heat exactly when RULES.md says, and never if her own unheard hours could have held an episode. A restless hour only counts here if it's one of four within eight.

It's only tested that `no heat:` names just the cows who were found to have had none, and which unchecked line a cow is on. So are reading `vet`, fetching every cow's hours for it, the heading's numbers, and the lines' words and order, which are compared with the plain model. It's also only tested that the sorting list is the same afterward, and that `follow` doesn't send the vet's list.

### Checking it yourself
`stet prove` checks the proofs, and `stet test --scripts` runs the tests. slow/ has a run of the largest herd, in which none of the 10,000 cows is wrongly sorted.
