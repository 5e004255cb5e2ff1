# The Cow Who Acts Differently
A server for a New Zealand dairy farm. Collars upload hourly counts of walking, grazing and chewing over UDP. It compares each cow with her own habits and her group's day, and sends the farmer a sorting list before each milking:

    list at Fri 08 Jan 20:36: 2 of 400 cows to sort
    sort 3 (milkers): May be ill. Chewed 203 min (expected 390) and grazed 264 min (expected 389) in 18 h of the day to Fri 08 Jan 20:00.
    sort 7 (milkers): May be ready to breed. Restless from Fri 08 Jan 09:00, 21 days after the last time: 8252 steps in 11 h (expected 1800).
    watch 11 (milkers): Restless from Fri 08 Jan 09:00, with no earlier episode seen: 10390 steps in 11 h (expected 2641).
    unchecked, too few hours from her collar: 15
    end

## Running it
This starts the server, and has a demo fill it with a made-up herd and print a list like the one above.

    stet build && stet build demo/main.stet -o tmp/demo
    export TOKEN=$(openssl rand -hex 16) COLLAR_KEY=$(openssl rand -hex 16)
    DATA=tmp/demo-data TOKENS=aroha:$TOKEN tmp/main --listen 127.0.0.1:7400 --collars 127.0.0.1:7400 &
    sleep 1; tmp/demo --server 127.0.0.1:7400

Remove tmp/demo-data before you run it again.

| Setting | What it is |
|-|-|
| `--listen`, `--collars` | Where the farmer connects by TCP, and where collars upload by UDP |
| `--milking HH:MM` | Give one for each milking. They're at 05:00 and 15:00 by default |
| `TOKENS` | The staff, as `name:token,name:token` |
| `COLLAR_KEY` | The text, of 16 bytes or more, that all of the farm's collars sign with |
| `DATA` | The data folder, which is ./data by default |

Nothing is encrypted, so keep it on the farm's own network. A list takes under 0.1 s for 400 cows, and about 3 s and 130 MB for 10,000.

## The farmer's commands
Send lines of text, as with `nc`. A reply is one line that begins with `ok` or `error`, or a report whose last line is `end`. A wrong token, or a line that isn't a command, closes the connection.

| Line | What it does |
|-|-|
| `token TOKEN` | Signs in, and has to come first |
| `place COW GROUP [TIME]` | Adds a cow, or moves her to another group |
| `fit COLLAR COW [TIME]` | Puts a collar on her in place of any other, and takes it off whoever had it |
| `unfit COLLAR [TIME]` | Takes a collar off |
| `remove COW [TIME]` | Says that she has left the farm |
| `show COW` | Reports her group, her collar and her last seven days |
| `list` | Reports the sorting list now, with the worst chewers first |
| `follow` | From now on, also sends `milking at …` and the list, 30 minutes before each milking, or at once if it's later than that |

A TIME, such as `2027-03-01T05:30`, is New Zealand time, and says when the change really happened. It replaces whatever was recorded after that time, which is also how to correct a mistake. An hour in which a collar moved counts for neither cow.

## The collars' datagrams
Numbers are big-endian. Each datagram ends with a signature, which is the 32-byte HMAC-SHA-256 of all that comes before it.

- **An upload** is `U`, the collar's number (4 bytes), and 1 to 144 hours in any order. Each has the hours from 1970 UTC to its start (4 bytes), steps (2), minutes grazing (1) and minutes chewing (1).
- **A receipt** is `R`, the first 8 bytes of the upload's signature, and a code for each hour.

| Code | The hour |
|-|-|
| 0 | is on disk, from this upload or an earlier one |
| 1 | was saved before with other counts, which are kept |
| 2 | has more than 60 minutes of grazing and chewing |
| 3 | doesn't end for over five minutes yet, so send it again later |
| 4 | is over a year old |

A collar sends its hours again until it gets a receipt. A datagram that's malformed or wrongly signed gets none.

## How cows are chosen
1. **Her group's hour** is the median of the cows in it that were heard. It's left out if they're fewer than five, or if the group was on a walk, meaning that at least half took 1,000 steps.
2. **Her habit** is her median lead over her group at each hour of the day, in the last 30 days. It takes five days to learn, and leaves out the latest week once it can.
3. **What's expected of her** is her group's hour plus her habit. Her latest day is the 24 hours up to the last that she shares with her group, if that was within 30 hours.
   - If her group took 150 more steps than it usually does at that hour, as on a slow walk, or chewed less than half as much, she isn't expected to chew more than it did.
   - If she takes more steps than her group over a usual day, say twice as many, then so many are expected for each step that it takes beyond its usual.
4. **She may be ill** if at least 12 hours of that day can be compared, and in those she chewed 120 minutes less than expected.
5. **An hour is restless** if she took twice the expected steps, and 150 more than both those and her group's. Four within eight hours make an episode, which goes on until there's a lull of two days.
6. **She may be ready to breed** if an episode reaches her latest day, and began 18 to 24 days after her last one began. Any other episode that reaches that day gets a `watch` line.
7. **She's named as unchecked,** with the reason, if fewer than 12 hours of her latest day can be compared. Failing that, take her newest day, which is the 24 hours up to the last that was heard from her. If at least 12 of those were heard, but fewer than 12 in an hour that her group has too, she's named under `too few hours from her group to compare with`. She's on one such line at most, and can still be sorted or watched for a sign that was found.

The list has no cap.

**A sickness that most of a group has can be hidden,** because whatever most of them share is subtracted. So a quiet list doesn't clear a hospital mob, or a mob that all ate the same bad feed.

## What's proved, and what's only tested
These are proved, given that the store works as documented:
- **Walks.** Given the cows that were heard in it, a group's hour is left out exactly when step 1 says. Adding the same amount to every cow moves a median by just that much, and for a given habit, steps that a cow and her group both add never make her hour restless.
- **Missing hours.** A cow's hour holds what the collar that she wore then uploaded, and is otherwise missing. A missing hour is never compared. Given her compared hours, she's called ill exactly when step 4 says, and never if she chewed as expected in each. She's never called restless without four hours in which she outwalked her group.
- **Unchecked cows.** Given her group's hours, a cow is always found to be unchecked if at least 12 hours of her newest day were heard, but fewer than 12 in an hour that her group has too.
- **Moving a collar** changes no hour before the move, for any cow. After it, the collar counts for the new cow alone, and only in whole hours.
- **Uploads.** An hour gets code 0 only if just that reading is stored, and an upload never changes a stored one. Nothing is stored until a signature has been checked, and no receipt is sent until the store has confirmed. Parsing a datagram can't crash.

The store also checks, on every change, that no saved hour is altered or removed.

The rest is only tested. That includes gathering each group's cows, and how those parts fit together, so that walks with uneven strides and gaps in the readings put nobody on the list. It includes the rest of step 7: which reason a cow gets, that nobody is named without cause, and that being unchecked changes no other line. It also includes learning habits, finding episodes, the list's words and timing, sign-in, and that saved hours survive a crash or a power cut. The tests use made-up cows, of whom about 3 in 10,000 are wrongly called ill on a day. slow/ has a run of the largest herd.
