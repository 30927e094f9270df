# Reviews

## 2027-01-08, at bc8621c
Two bugs, both in `trouble()`. It names the wrong setting for most people of some kinds, and keeps doing so.

### What was tried
I called the library from programs that aren't committed, and found nothing else wrong in these:
- The target and the rhythm, for simulated people with a known answer, in 300 drawn cases each with no
  bounds, and with bounds set before the first round, after it and after 100. Over rounds 201 to 500, the
  worst miss was 5.0 points, and the most that a rhythm added was 3.1, in means of 20 people. With 300
  people that was 2.8, and it was gone later.
- Streaks of 200,000 wins or losses, followed by a sudden change of skill.
- Odd names and the extreme Ints as values, with a save and a load between calls, and a save cut at every
  byte.
- 1.6 million rounds with settings that revisions stretch and thin, and that bounds then force along.
  Nothing panicked, and the restored keepers played the same rounds.
- The times for rounds, saves and revisions, with 1,000 settings or with a million values. The demo.

### Bugs
Each case has 100 people, with the default pace. A setting's values are 0, 1, 2 and so on, and it starts at 0
unless another level is given. The person never changes, and wins if `rng.chance(1 / (1 + e^-x))`, where x is
their log-odds and `rng` is `random.new(seed)`, for the seeds 0 to 99.

**1. `trouble()` names a setting that isn't the costliest, for a beginner or an expert.** There are no
bounds, locks or revisions. The right answer is the setting whose whole range costs the most, or none
(NOTES.md). README.md says that it "seldom names one that isn't there", and NOTES.md that "a false weakness
does more harm than a late one".

| Values | Log-odds | Ranges cost | Right | Named | After 300 rounds | After 1,000 |
|-|-|-|-|-|-|-|
| a 0-9, b 0-1 | 3 - 0.8a - 12b | 7.2, 12 | b or none | a | 53 people | 98 |
| a 0-9, b 0-1 | 2 - 0.7a - 6.3b | 6.3, 6.3 | none | a | 54 | 94 |
| a 0-3 from 1, b 0-2 | 14 - 2a - 4b | 6, 8 | b or none | a | 64 | 94 |
| a 0-4, b 0-4 | 18 - 2.25a - 2.25b | 9, 9 | none | a | 84 | 95 |
| a 0-10, b 0-8, c 0-5 | 29 - 1.1a - 1.125b - 1.8c | 11, 9, 9 | a or none | c | 57 | 89 |

In the first row, nobody was told b at any of those checks, and all 100 were told a after 5,000 rounds. In 38
of 300 drawn cases where every range costs the same, at least 8 of 20 people had a trouble after 500 rounds.

**2. A bound that moves the first round makes another setting the trouble.** a and b have the values 0 to
9, and both start at 5. Before the first round, give a `Bounds { hardest: 0 }`. The log-odds are
5 - 1.5a - 0.9b, so a's range costs 13.5 and b's 8.1.
- The right answer is none, or else a. Every round has a at 0, and "nothing is learned about a setting that
  has never moved". The trouble compares whole ranges, bounded or not (NOTES.md).
- b was named for 64 people after 100 rounds, for 95 after 300, and for all 100 after 1,000 and 5,000. With
  a declared at 0, and bounded or locked there, nobody had a trouble. With no bound, nobody was told b.

An easiest value does it too, with a setting that can still move. Start both at 0, give a
`Bounds { easiest: 8 }`, and use 7 - 0.45a - 0.45b, where the right answer is none. b was named for 42 people
after 300 rounds. With a declared at 8, or with no bound, nobody had a trouble then.

### For the owner to decide
README.md or NOTES.md gives each of these rules, but they could hurt a user.
- **A pupil can play past a teacher's bound.** A speed at level 19 that's given a hardest level of 2 plays
  16 more rounds over it, even if all are failed. One that's locked at 50, with a hardest of 40, was still at
  50 after 100 failures. `set_bounds` accepts both, and says nothing.
- **"At least one distraction" waits for a success.** After a failure, noise was given an easiest value of 1.
  It was still 0 after 100 more failures.
- **A setting that a revision adds can be outside its bounds in its first round.** One that was added at 5,
  and at once given a hardest of 1, was first played at 4. A new keeper would have started it at 1.
- **An idle setting hides a lone setting's trouble.** With one setting, all 100 people had it as their
  trouble after 300 rounds. Beside a second that had one value, or was locked, none did. NOTES.md says so,
  but README.md says that such a setting "makes no difference ... to the trouble".
