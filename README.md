# challenge

Games, typing tutors and practice apps lose people when their tasks stay too hard or too easy. This Stet
package adjusts several difficulty settings to hold a person's success rate near a target. You declare the
settings, and report each success or failure. The package proposes each round along a rhythm of easy and
hard ones, follows the person as they improve, and learns which setting is causing them trouble.

## A first program
Make a program, and add this package to it.

```sh
stet new tutor tool empty
cd tutor
stet add PATH/TO/THIS/FOLDER local/challenge
```

Put this in src/main.stet, and run it with `stet run src/main.stet`.

```stet
import json
import local/challenge { Keeper, Pace, Setting }

fn main() {
  // List each setting's values from the easiest to the hardest.
  var keeper = Keeper.new(
    [
      Setting { name: "speed", values: [20, 25, 30, 40, 50], level: 1 },
      Setting { name: "seconds", values: [60, 45, 30, 20] },
    ],
    Pace { target: 0.75, rhythm: [:easy, :normal, :hard, :normal] },
  )

  var wins = 0
  for _ in 0..100 {
    round = keeper.next_round()
    is_won = round.values["speed"] <= 30  // Play the round here.
    keeper.report(if is_won { :success } else { :failure })
    if is_won { wins += 1 }
  }

  Console.print("Won {wins} of 100 rounds")
  Console.print("The trouble is {keeper.trouble() else "unclear"}")

  // Save the keeper, and carry on in a later session.
  saved = json.encode(keeper)
  var restored = json.decode_saved<Keeper>(saved)
  next = restored.next_round()
  Console.print("Next is speed {next.values["speed"]}, with {next.values["seconds"]} seconds")
}
```

It prints this:

```text
Won 77 of 100 rounds
The trouble is speed
Next is speed 30, with 20 seconds
```

For a longer example, run `stet run demo/main.stet` in this folder. It's a typing tutor with a simulated
pupil.

## The calls
A `Keeper` looks after one person. A call that's given a bad name, value or pace fails with a `Problem`,
which names any setting that's at fault, and any value that's missing.

| Call | What it does |
|-|-|
| `Keeper.new(settings, pace)` | Makes a keeper. A setting starts at its `level`, which is 0, the easiest, unless you say otherwise. It may start with `is_locked: true`. |
| `next_round()` | Begins a round, and returns its `values`, its `beat` and the predicted `chance` of success. |
| `report(outcome)` | Ends the round with `:success` or `:failure`. A second report is refused. |
| `lock(name)`, `unlock(name)` | Holds a setting at the value of the latest round, or lets it move again. |
| `chance_at(values)` | Predicts the chance of success at a Map of values. Settings that it leaves out stay as they are. |
| `trouble()` | Names the setting that the person finds hardest, or returns none until the rounds have shown one. |
| `set_pace(pace)`, `pace()` | Changes or reads the target and the rhythm. |
| `set_bounds(name, bounds)`, `bounds(name)` | Changes or reads the easiest and the hardest value that a setting may have. |
| `revise(settings)` | Replaces the settings with a whole new declaration, and keeps what has been learned. |
| `settings` | This field has each setting's present `level`, `value()` and lock. |

Values are integers. For anything else, such as word sets, use indexes into your own list. Only one step is
taken each round, so 5 to 20 values for a setting work well. With many more, the keeper is slow to find a
person's level, and the rhythm is faint.

### The pace
A `Pace` has a `target` (0.75 by default), a `rhythm` of `:easy`, `:normal` and `:hard` beats (all normal by
default), and a `swing` (0.1). The swing is how far the chance on an easy or a hard beat is from a normal
one's.

The keeper gives up swing to hold the target, so for a strong rhythm, use coarse steps or several easy and
hard beats in a row. Near the easiest or hardest settings that the locks and bounds allow, the rhythm fades
away, though rounds still name their beats. So does a rhythm that would come out backward, as when one hard
beat follows four easy ones and a step can't undo them.

You may change the pace at any moment, and the keeper keeps what it has learned. The new pace starts with the
next round. To restart your rhythm, set another pace and then your own again.

### The trouble
The trouble is the setting whose whole range costs the person the most, wherever it stands now, and
whether or not it's locked or bounded. Costs are in log-odds, where 1 takes a chance from 75% to 52%.
**The trouble is named once the rounds have shown that it costs more than each other setting that has
moved.** For each of those, that takes two things:
- It has been tried, which means that the person has twice won at a harder value of it than they've lost
  at. Until then, the keeper supposes that its range might cost as much as 20.
- The trouble's range costs at least 1 more, with 2.3 standard deviations to spare.

The rule has these limits:
- A setting that has never moved is left out, even though it might be the costliest. A lone setting beside
  one that has never moved isn't the trouble. A keeper's only setting is, once it clearly costs something.
- A setting that has moved but was hardly tried keeps the answer at none. That's usual for a beginner or an
  expert, and for a setting that was locked or tightly bounded after a few rounds.
- People change, so what was shown about a setting fades while it stays put. Locking the trouble leads to
  none, over hundreds or thousands of rounds.
- A rightly named trouble can also go back to none for a steady person, with nothing locked. With a, b and c
  from 0 to 9, and log-odds of 11 − 1.4a − 0.9b − 0.2c, 67 of 100 people were told a after 300 rounds, and
  23 after 3,300.
- A setting's whole range is judged by the steps that were played, as if the others were like them.
- Luck can still name a setting, most often when two cost the same. That usually happens to under 1 person
  in 20, and to as many as 1 in 10 in the first 100 rounds.
- After a thousand rounds or more at an end of the settings, the answer can be wrong for most people of a
  few kinds. That has been seen with a setting of 40 steps, and with ranges that cost 18 or more.

### Bounding a setting
Import `Bounds`, and give it the easiest value allowed, the hardest, or both. Those values are allowed too,
and the setting goes on adapting between them. Each call replaces both of the setting's earlier bounds.

```stet
keeper.set_bounds("speed", Bounds { hardest: 40 })
keeper.set_bounds("seconds", Bounds { easiest: 45, hardest: 30 })  // These go by the list's order.
keeper.set_bounds("speed", Bounds {})  // This lifts them.
```

Bounds take effect from the next round to begin. For the target and the rhythm, a bound is the end of the
setting's values, but `chance_at` and `trouble()` still cover them all. The call is refused if there's no
such setting (`:unknown_setting`), if it doesn't list a bound's value (`:unknown_value`), or if it lists the
easiest after the hardest (`:bounds_reversed`).

**A setting that's outside its new bounds may take some rounds to come inside.** It takes a step each
round, whatever the target and the beat say. But only one setting moves at a time, a locked one doesn't, and
none gets harder after a failure. Bounds that are set before a keeper's first round override the declared
levels, since there's nothing yet to step from.

### Revising the settings
When an update changes your settings, give `revise` the whole new declaration, as you would `Keeper.new`.
You may do that at any moment, even during a round, and it's safe to do at every launch.

- Settings are matched by name, and take the new order. One that's left out is forgotten, and a new one
  starts at its declared level and lock, with no bounds.
- A kept setting has the value, the lock and the bounds that it had, whatever is declared. It may gain and
  lose values anywhere in its list.
- The chances at the values that you keep are as before. New values between them are taken to be evenly
  spaced in log-odds, and each new step past an end to cost the setting's average step.

A revision is refused if a new keeper would refuse the declaration. It's also refused if it lists a
setting's kept values in another order (`:values_reordered`), or leaves out the value of a bound
(`:bound_dropped`) or the value that the setting is at (`:present_value_dropped`).

**So to retire a value, keep it in the list of any player who's at it.** The first revision after they've
moved off it drops it.

```stet
var values: List<Int> = [20, 40, 50, 60]  // This update retires 30.
for setting in keeper.settings {
  if setting.name == "speed" { values.push_unique(setting.value()) }
}

// Put the extra value where it belongs, from the easiest to the hardest.
keeper.revise([Setting { name: "speed", values: values.sorted() }])
```

An expert may never move off your top values by themselves. To retire those, first set the hardest value
that you'll keep as a bound. It stays after the revision, so lift it if you later add harder values.

### Saves from other releases
Saves from earlier releases load with the same settings, locks, bounds, pace and chances. If one is from
before the keeper kept evidence for the trouble, that's none until the rounds have shown it again. Don't give
a save to an earlier release, which would refuse it, misread it or drop parts of it.

## What's proved
These are the main promises. They hold for any settings and any history of play, unless a call panics. They
hold even if you lock, unlock, set bounds, change the pace, or save and load between two rounds.

1. **From one round to the next, at most one setting changes, and only by one step.**
2. **A locked setting keeps its value until it's unlocked.**
3. **After a failure, no setting is harder in the next round.**
4. **A setting that's inside its bounds stays inside until they're set again.**
5. **`chance_at` never gives harder values a better chance,** even by a rounding error. That compares two
   predictions from one keeper, with no report between them.

The first four also hold across a revision, for the settings that it keeps. A step is then counted in the
new list, and a new setting's is counted from its declared level. No proof says that the target is met, that
a prediction is accurate or that `trouble()` is right. The claims are in proved.stet and challenge.stet, and
they also prove the following.

**Rounds and predictions**
- Until it's reported, a round stays the same, and its `chance` is what `chance_at` gives for its values.
  `chance_at` answers for all declared values.
- Rounds name their beats in the rhythm's order, from its first beat for a new keeper or a new pace.
- Locking, unlocking, and changing the pace or the bounds don't change what `chance_at` or `trouble()`
  answers. Nor does beginning a round, unless your Map leaves out a setting that moves.
- Changing the pace or the bounds just before a report leaves the keeper as changing them just after it
  would. So the round counts under those that it began with.

**Refusals and repeats**
- A call that's refused changes nothing. Nor does setting the bounds in force, setting a pace with the same
  target, swing and list of beats, or declaring the same names and values in the same order.
- `set_bounds` and `revise` refuse just what's described above. A pace is accepted just when it has a
  target between 0 and 1, a rhythm, a swing of 0 or more, and a chance between 0 and 1 on each beat.

**Bounds and revisions**
- A new keeper has no bounds. Those that you set read back as given, and leave the other settings' alone.
  No setting moves until a round begins.
- The first round has each unlocked setting that was outside its bounds at the nearer one, and the others at
  their declared levels.
- A setting that's outside its bounds never gets further out. If promises 2 and 3 let any such setting come
  closer, the next round brings one of them a step closer.
- A revision leaves the settings, locks and bounds as described above. It keeps the pace, the place in the
  rhythm, the last outcome and the exact chance at the present values. A round in play goes on with its beat,
  its chance and the revised settings.

**Saves**
- Every keeper's save can be read back, with the same settings, locks, bounds, last outcome, pace, place in
  the rhythm and predictions. The proof is of the steps that Stet says `json.encode` and `json.decode_saved`
  take. That they take them is only tested here.
- Each save checks the keeper's doubt, which is how unsure it is of its estimates, and its evidence for the
  trouble. If both pass, the restored keeper is identical. If rounding has spoiled one, the save resets the
  doubt or leaves out the evidence, and the trouble can then change.

**Panics**
- For any keeper, new or loaded, `next_round`, `lock`, `unlock`, `set_pace`, `set_bounds`, `bounds`,
  `chance_at`, `trouble` and `json.encode` never panic, short of running out of memory. Nor does
  `json.decode_saved`, whatever it's given.
- Three calls have one panic each, which is checked for on every call. `report` and `revise` panic if the
  estimates overflow or stop being numbers. `Keeper.new` panics if the target's log-odds are beyond 1,000.
  They can't be, but the prover can't follow a logarithm.

## What's only tested
The package hasn't been tried on real people. These main promises are tested on simulated ones, who share no
code with its model. NOTES.md says more about the cases that fall short.

1. **People succeed about as often as the target says,** while the settings have room to move. After a
   warm-up, they're within 3 to 5 points of it over a few hundred rounds. That's with up to 20 settings, any
   starting levels, coarse steps, locks, bounds, revisions or quick improvement. It's also with any rhythm,
   if the target is at least 1.5 log-odds from each end of the settings' range. With 12 or 20 settings, a
   person who improves quickly is within 7 points, and faster improvement leaves the keeper further behind.
2. **Changing the pace doesn't lose the target.** However often it's changed or restarted, people are within
   3 points of the mean of their targets. A restart where the rhythm begins anyway changes no round.
3. **A rhythm costs little.** In the long run, it takes people at most 3 points further from the target than
   no rhythm does, on average, even near an end or a bound, or past it. Very coarse steps with a very strong
   swing take longer to settle.
4. **A rhythm runs the right way.** In the long run, hard rounds are no easier than normal ones, and easy
   rounds no harder, to within a point. That's for rhythms of up to 32 beats, and it can miss by 4 points with
   both a target under 40% and steps of over 2 log-odds. Away from the ends, the tests' rhythms that aren't
   backward are won more often on easy beats than on hard ones, and fading takes at most a tenth of that lead.
5. **`trouble()` usually finds a clear weakness, and seldom names a wrong one.** Finding it takes up to 300
   rounds among 6 settings, and 600 among 12. With up to 20 settings, or with beginners, experts, ties, locks
   and bounds, at most 5 of 30 people are told a wrong one. Those tests stop by round 1,000.

These are only tested too:
- Settings move at all inside their bounds. A keeper that only moved when its bounds made it would pass the
  proofs. Which setting moves, what a refusal names and how a beat's chance is worked out are also unproved.
- A long streak at an end or a bound isn't paid back afterward.
- A setting that has one value, or is locked from the start, makes no difference to the success rate, or to
  which of two or more others is the trouble.
- A revision keeps the chance at every value that both declarations have, and spaces new values as described
  above. The keeper stays as sure of the person as it was. With two or more settings, adding one, adding
  values between kept ones or reordering them leaves the trouble as it was.
- None of the three panics happens, over long play, generated calls, extreme targets, extreme saves and
  thousands of revisions.
- Only an edited save has been seen to spoil the doubt or the evidence, so a restored keeper plays the same
  rounds as one that was never saved. A save whose variances are negative or huge, or whose bounds don't fit
  its settings, is refused.
- Earlier releases' saves load and play on. tests/earlier_saves.tests lists them.

To check all of this, run `stet prove --thorough` and then `stet test --thorough`.

## How it works
The log-odds of success are the person's skill, less a cost for each step that each setting is above its
easiest. The keeper uses no clock, files or random numbers, and keeps no history. A round takes about 5
microseconds with 10 settings, a millisecond with 100, and a second with 1,000.

| Files | What they do |
|-|-|
| challenge.stet, problem.stet | These have the public calls, and the reasons for refusing one. |
| settings.stet, pace.stet, bounding.stet | These check what a game declares. |
| model.stet | A Kalman filter fits the skill and the costs, and lets them drift. |
| evidence.stet | A second filter names the trouble. It starts from a much wider guess, so a setting that was hardly tried stays in doubt. |
| fitting.stet, covariance.stet, logistic.stet | These have what the two filters share. |
| pacing.stet, ordering.stet | Each round's aim comes from the target, the beat, the room that's left and the recent outcomes. A rhythm is faded while it comes out backward. |
| steering.stet | The keeper takes a step toward that aim. It prefers one that eases the setting that's hurting most, raises one that's hurting least, or would teach it something. So settings keep moving a little, even for a steady player. |
| revising.stet, spacing.stet | A revision carries over what was learned, and can leave a setting's steps uneven. |
| saving.stet, earlier_saves.stet | These have the saved form, and what's there only for earlier releases' saves. |
| tests/people.tests, tests/fixtures.tests | The tests share one kit for simulating people, and one small keeper. |
