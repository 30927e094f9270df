# Reviews

## 2027-01-08, at bc8621c
Two bugs, both in `trouble()`. It names the wrong setting for most people of some kinds, and keeps doing so.

### What was tried
I called the library from programs that aren't committed, and found nothing else wrong in these:
- The target and the rhythm, for simulated people with a known answer, in 300 drawn cases each with no
  bounds, and with bounds set before the first round, after it and after 100. Over rounds 201 to 500, the
  worst miss was 5.0 points, and the most that a rhythm added was 3.1, in means of 20 people. With 300
  people that was 2.8, and it was gone later.
- Streaks of 200,000 wins or losses, followed by a sudden change of skill.
- Odd names and the extreme Ints as values, with a save and a load between calls, and a save cut at every
  byte.
- 1.6 million rounds with settings that revisions stretch and thin, and that bounds then force along.
  Nothing panicked, and the restored keepers played the same rounds.
- The times for rounds, saves and revisions, with 1,000 settings or with a million values. The demo.

### Bugs
Each case has 100 people, with the default pace. A setting's values are 0, 1, 2 and so on, and it starts at 0
unless another level is given. The person never changes, and wins if `rng.chance(1 / (1 + e^-x))`, where x is
their log-odds and `rng` is `random.new(seed)`, for the seeds 0 to 99.

**1. `trouble()` names a setting that isn't the costliest, for a beginner or an expert.** There are no
bounds, locks or revisions. The right answer is the setting whose whole range costs the most, or none
(NOTES.md). README.md says that it "seldom names one that isn't there", and NOTES.md that "a false weakness
does more harm than a late one".

| Values | Log-odds | Ranges cost | Right | Named | After 300 rounds | After 1,000 |
|-|-|-|-|-|-|-|
| a 0-9, b 0-1 | 3 - 0.8a - 12b | 7.2, 12 | b or none | a | 53 people | 98 |
| a 0-9, b 0-1 | 2 - 0.7a - 6.3b | 6.3, 6.3 | none | a | 54 | 94 |
| a 0-3 from 1, b 0-2 | 14 - 2a - 4b | 6, 8 | b or none | a | 64 | 94 |
| a 0-4, b 0-4 | 18 - 2.25a - 2.25b | 9, 9 | none | a | 84 | 95 |
| a 0-10, b 0-8, c 0-5 | 29 - 1.1a - 1.125b - 1.8c | 11, 9, 9 | a or none | c | 57 | 89 |

In the first row, nobody was told b at any of those checks, and all 100 were told a after 5,000 rounds. In 38
of 300 drawn cases where every range costs the same, at least 8 of 20 people had a trouble after 500 rounds.

**2. A bound that moves the first round makes another setting the trouble.** a and b have the values 0 to
9, and both start at 5. Before the first round, give a `Bounds { hardest: 0 }`. The log-odds are
5 - 1.5a - 0.9b, so a's range costs 13.5 and b's 8.1.
- The right answer is none, or else a. Every round has a at 0, and "nothing is learned about a setting that
  has never moved". The trouble compares whole ranges, bounded or not (NOTES.md).
- b was named for 64 people after 100 rounds, for 95 after 300, and for all 100 after 1,000 and 5,000. With
  a declared at 0, and bounded or locked there, nobody had a trouble. With no bound, nobody was told b.

An easiest value does it too, with a setting that can still move. Start both at 0, give a
`Bounds { easiest: 8 }`, and use 7 - 0.45a - 0.45b, where the right answer is none. b was named for 42 people
after 300 rounds. With a declared at 8, or with no bound, nobody had a trouble then.

### For the owner to decide
README.md or NOTES.md gives each of these rules, but they could hurt a user.
- **A pupil can play past a teacher's bound.** A speed at level 19 that's given a hardest level of 2 plays
  16 more rounds over it, even if all are failed. One that's locked at 50, with a hardest of 40, was still at
  50 after 100 failures. `set_bounds` accepts both, and says nothing.
- **"At least one distraction" waits for a success.** After a failure, noise was given an easiest value of 1.
  It was still 0 after 100 more failures.
- **A setting that a revision adds can be outside its bounds in its first round.** One that was added at 5,
  and at once given a hardest of 1, was first played at 4. A new keeper would have started it at 1.
- **An idle setting hides a lone setting's trouble.** With one setting, all 100 people had it as their
  trouble after 300 rounds. Beside a second that had one value, or was locked, none did. NOTES.md says so,
  but README.md says that such a setting "makes no difference ... to the trouble".

## 2027-01-08, at 07a533a
Three more bugs: one in the target, one in `trouble()` and one in the rhythm. The code is the same as in the
review above, so its two bugs are still there.

### What was tried
I looked where that review didn't, from programs that aren't committed, and found nothing else wrong in these:
- The target, in 600 drawn cases each of: targets from 0.02 to 0.99, people who guess or slip, a sudden change
  of skill, a change of costs, and a revision to uneven steps. Over rounds 201 to 500, the worst miss was 7
  points, in means of 20 people, where a revision had left one very coarse step. The worst cases settled later.
- What a rhythm adds to the miss, in 1,162 drawn cases with revisions, up to 10 settings, extreme targets, and
  people who guess, slip or improve. It was at most 1.8 points.
- False troubles, for people who improve, who win or lose every round, or whose settings are unlocked, added
  or revised. Most were gone by round 300. In the worst case that lasted, a switch was revised to 13 values,
  and 9 of 30 people had it as their trouble 1,000 rounds later.
- 1,800 saves that six earlier releases wrote, some during a round or after a change of pace. Each one loaded,
  and could be revised, bounded, played and saved again. Nothing panicked in any of this.

### Bugs
People are simulated as in the review above, 100 to a case, and the target is 0.75.

**1. Restarting the rhythm, as README.md says to, takes people off the target for good.** Before every 20th
round, as a game might at each level, call `set_pace(Pace { target: 0.5 })` and then set your own pace again.
No round is played at the other pace. The rhythm is easy, normal, hard, normal, with the default swing, so it
was at its first beat anyway, and the beats are the same with or without the restart.

The right answer is about 75%, by rule 5 in NOTES.md. README.md promises 3 to 5 points "even with coarse
steps", and NOTES.md says that a new pace "keeps what has been learned".

| Values | Log-odds | Won with no restarts | With them, rounds 201-1,000 | Rounds 4,001-5,000 |
|-|-|-|-|-|
| a 0-4 | 6 - 3a | 74% to 75% | 69% | 64% |
| a 0-1 | 3.4 - 4a | 75% | 61% | 59% |
| a, b, c 0-19 | 3 + 0.02 a round - 0.5(a + b + c) | 75% | 80.5% | (past the hardest) |

With the default pace, the first two rows end at 59% and 55%, and 5.3 - 3a ends at 84%. For steady people and
steps of up to 2 log-odds, the miss stayed under 5 points in 300 drawn cases.

**2. Locking or bounding a setting during play makes a cheaper one the trouble.** The right answer is the
setting whose whole range costs the most, "whether or not it's locked or bounded" (NOTES.md), or none. That's
a in each row. The pace is the default, and no bound moves the first round, so this isn't bug 2 above. The
rounds are counted from the lock.

| Values | Log-odds | Ranges cost | a is locked after | Told b, 300 rounds on | 1,000 | 3,000 |
|-|-|-|-|-|-|-|
| a 0-4, b 0-14 | 7.5 - 2.5a - 0.45b | 10, 6.3 | 3 rounds | 97 people | 100 | |
| a, b 0-9 | 8 - 1.2a - 0.8b | 10.8, 7.2 | 5 rounds | 84 | 97 | |
| a, b, c 0-9 | 11 - 1.4a - 0.9b - 0.2c | 12.6, 8.1, 1.8 | 300 rounds | 7 | 48 | 81 |

With no lock, nobody was told b in any row, nor in the first two if a was locked from the start. In the first,
`Bounds { easiest: 2, hardest: 2 }` does the same as the lock. The last row is what README.md's example does,
which is to lock the trouble. There, 65 people had rightly been told a at the lock, and with no lock, 97 are
told a after 3,000 rounds.

**3. In some rhythms, the hard round is easier than the normal ones, and can be the easiest of all.** A hard
beat's chance should be under a normal one's, and an easy one's over it (`swing` in README.md). One step a
round can make a rhythm faint, as README.md warns, but these come out backward, with the 5 to 20 values that
it advises. It also says that "easy beats are won more often than hard ones". These are the people's true mean
chances in rounds 201 to 2,600.

| Values | Log-odds | Rhythm | Swing | Easy | Normal | Hard |
|-|-|-|-|-|-|-|
| a 0-19 | 3 - 0.2a | 4 normal, 4 easy, 1 hard | 0.2 | 77.3% | 72.1% | 78.3% |
| a 0-19 | 3 - 0.2a | the same | 0.1 | 77.7% | 72.2% | 76.2% |
| a 0-9 | 3.4 - 0.5a | the same | 0.2 | 81.9% | 67.3% | 78.8% |
| a 0-19 | 3 - 0.2a | 6 normal, 5 hard, 1 easy | 0.15 | 72.2% | 78.3% | 71.7% |

In the last row, the easy round is harder than the normal ones. In 945 drawn rhythms of 3 to 10 beats, with
swings of up to 0.15, the easy beats were never harder than the hard ones.

### For the owner to decide
- **Two settings that tie make one of them the trouble, if a third is cheap.** With a, b and c at 0-9 and
  10 - a - b - 0.2c, 45 people were told a after 3,000 rounds, and 48 were told b. Both are costly, so either
  may be a fair answer, but README.md says that it's none "if none stands out". A setting that's second by far
  can be named too: with a and c at 0-4, b at 0-19 and 11.6 - 3a - 0.4b - 0.5c, b (7.6) was named over a (12)
  for 63 people after 3,000 rounds. That one is wrong, and is another input for bug 1 of the review above.
