# challenge

A Stet package that adjusts several difficulty settings to hold a person's success rate near a
target, for games, typing tutors and practice apps. You declare the settings, and report each
success or failure. It learns which setting is causing the trouble, follows the person as they
improve, and proposes each round along a rhythm of easy and hard ones.

## Using it
Add it to your program with `stet add PATH/TO/THIS/FOLDER local/challenge`.

```stet
import json
import local/challenge { Keeper, Pace, Setting }

fn main() {
  // List each setting's values from the easiest to the hardest.
  var keeper = Keeper.new(
    [
      Setting { name: "speed", values: [20, 25, 30, 40, 50], level: 1 },
      Setting { name: "seconds", values: [60, 45, 30, 20] },
    ],
    Pace { target: 0.75, rhythm: [:easy, :normal, :hard, :normal] },
  )

  for _ in 0..100 {
    round = keeper.next_round()
    is_won = round.values["speed"] <= 30  // Play the round here.
    keeper.report(if is_won { :success } else { :failure })
  }

  Console.print("The trouble is {keeper.trouble() else "unclear"}")  // The trouble is speed

  // Carry on in a later session, at a speed that stays put.
  saved = json.encode(keeper)
  var restored = json.decode_saved<Keeper>(saved)
  restored.lock("speed")
  Console.print("{restored.next_round().values}")
}
```

| Call | What it does |
|-|-|
| `Keeper.new(settings, pace)` | Makes a keeper for one person. A setting starts at its `level`, which is 0, the easiest, unless you say otherwise. It may start with `is_locked: true`. |
| `next_round()` | Begins a round, and returns its `values`, its `beat` and the predicted `chance` of success. Until you report that round, it returns the same one. |
| `report(outcome)` | Ends the round with `:success` or `:failure`. A second report is refused. |
| `lock(name)`, `unlock(name)` | Holds a setting at the value of the latest round, or lets it move again. |
| `set_bounds(name, bounds)`, `bounds(name)` | Changes or reads the easiest and the hardest value that a setting may have. It goes on adapting between them (below). |
| `trouble()` | Names the setting that the person finds hardest, or returns none until the rounds have shown one (below). |
| `chance_at(values)` | Predicts the chance of success at a Map of values. Settings that it leaves out stay as they are. |
| `set_pace(pace)`, `pace()` | Changes or reads the target and the rhythm. A change may come at any moment, and takes effect from the next round. Setting the pace that's already in force changes nothing, so you can do that every round. To restart your rhythm, set another pace and then your own again. However often you do, the person wins about as often as their targets say. |
| `revise(settings)` | Replaces the settings with a whole new declaration, and keeps what has been learned (below). |
| `settings` | A field with each setting's present `level`, `value()` and lock. |

A `Pace` has a `target` (0.75 by default), a `rhythm` of `:easy`, `:normal` and `:hard` beats (all
normal by default), and a `swing` (0.1), which is how far the chance on an easy or a hard beat is from
a normal one's. A call that's given a bad name, value or pace fails with a `Problem`.

Values are integers. For anything else, such as a list of word sets, use positions in your own list.
Only one step is taken each round, so 5 to 20 values for a setting work well. With many more, the
keeper is slow to find a person's level, and the rhythm is faint. The keeper gives up swing to hold
the target, so for a strong rhythm, use coarse steps or several easy and hard beats in a row. Near the
easiest or hardest settings that the locks and bounds allow, the rhythm fades away, though rounds still
name their beats. So does a rhythm that would come out backward, as when one hard beat follows four easy
ones and a step can't undo them.

demo/main.stet is a typing tutor with a simulated pupil. Build it with
`stet build demo/main.stet -o tmp/demo`, and run `tmp/demo`.

## The trouble
The trouble is the setting whose whole range costs the person the most, wherever it stands now, and
whether or not it's locked or bounded. **It's named once the rounds have shown that it costs more than each
other setting that has moved.** For each of those, that takes two things:
- It has been tried: twice, the person has won at a harder value of it than they've lost at. Until then,
  it's supposed that its range might cost as much as 20 log-odds.
- The trouble's range costs at least 1 log-odds more (as from 75% to 52%), with 2.3 standard deviations to
  spare.

Until then it's none. The rule has these limits:
- A setting that has never moved is left out, even though it might be the costliest. A lone setting beside
  one that has never moved isn't the trouble. A keeper's only setting is, once it clearly costs something.
- A setting that has moved but was hardly tried keeps the answer at none. That's usual for a beginner or an
  expert, and for a setting that was locked or tightly bounded after a few rounds.
- People change, so what was shown about a setting fades while it stays put. Locking the trouble leads to
  none, over hundreds or thousands of rounds.
- A setting's whole range is judged by the steps that were played, as if the others were like them.
- Luck can still name a setting, most often when two cost the same. That's usually for under 1 person in
  20, and up to 1 in 10 in the first 100 rounds.
- After a thousand rounds or more at an end of the settings, it can be wrong for most people of a few
  kinds. That has been seen with a setting of 40 steps, and with ranges that cost 18 or more.

## Bounding a setting
Import `Bounds`, and give it the easiest value allowed, the hardest, or both. Those values are allowed
too. Each call replaces both of the setting's earlier bounds, and a setting starts with none.

```stet
keeper.set_bounds("speed", Bounds { hardest: 40 })
keeper.set_bounds("seconds", Bounds { easiest: 45, hardest: 30 })  // By the list's order.
keeper.set_bounds("speed", Bounds {})  // This lifts them.
```

Bounds take effect from the next round to begin, and are saved. For the target and the rhythm, a bound
is the end of the setting's values, but `chance_at` and `trouble()` still cover them all. The call is
refused with `:unknown_setting`, `:unknown_value` or `:bounds_reversed`.

**A setting that's outside its new bounds may take some rounds to come inside.** It takes a step each
round, whatever the target says, but only one setting moves at a time, a locked one doesn't, and none
gets harder after a failure. Before a keeper's first round there's nothing to step from, so that round
starts with each unlocked setting inside its bounds.

## Revising the settings
When an update changes your settings, give `revise` the whole new declaration, as you would
`Keeper.new`. It may come at any moment, even during a round. Declaring the same names and values in the
same order changes nothing, so you can do it at every launch.

- Settings are matched by name. One that's left out is forgotten, and a new one starts at its declared
  level and lock.
- A kept setting stays at its present value and keeps its lock, whatever is declared. It may gain and
  lose values anywhere in its list, but the ones that it keeps have to stay in the same order
  (`:values_reordered`).
- Its bounds stay at their values, so the list has to keep those (`:bound_dropped(name, value)`). To drop
  one, change the bounds first.
- The chances at the values that you keep are as before. New values between them are taken to be evenly
  spaced, and each new step past an end to cost the setting's average step.

**A revision can't leave out the value that a kept setting is at,** since that would move the player.
It's refused with `:present_value_dropped(name, value)`, and nothing changes. So to retire a value, keep
it in the list of any player who's at it. The first revision after they've moved off it drops it.

```stet
var values: List<Int> = [20, 40, 50, 60]  // This update retires 30.
for setting in keeper.settings {
  if setting.name == "speed" { values.push_unique(setting.value()) }
}

// Put the extra value where it belongs, from the easiest to the hardest.
keeper.revise([Setting { name: "speed", values: values.sorted() }])
```

An expert may never move off your top values by themselves. To retire those, first set the hardest value
that you'll keep as a bound. It stays after the revision, so lift it if you later add harder values.

Saves from earlier releases load with the same settings, locks, bounds, pace and chances, and can be
revised. Their trouble is none until the rounds have shown it again. Don't give a save to an earlier
release, which would refuse it, misread it or drop parts of it.

## How it works
The log-odds of success are the person's skill, less a cost for each step that each setting is above its
easiest. A Kalman filter fits the skill and the costs, and lets them drift (model.stet). A revision can
make some of a setting's steps count for more or less than others (spacing.stet). Each round's aim comes
from the target, the beat, the room that the settings have left and the recent outcomes (pacing.stet),
and a rhythm is faded while its beats come out backward (ordering.stet). Unless a setting has to come
inside its bounds (bounding.stet), the keeper takes a step toward that aim. It prefers one that eases
the setting that's hurting most, that raises one that's hurting least, or that it would learn from, so
settings keep moving a little even for a steady player (steering.stet). For the trouble, a second filter
fits the same rounds from a much wider first guess, so that a setting that was hardly tried stays in
doubt (evidence.stet).

It uses no clock, files or random numbers, and keeps no history. A round takes about 5 microseconds
with 10 settings, a millisecond with 100, and a second with 1,000.

## What's proved
These rules hold for any settings and any history of play, unless a call panics (see Panics). None of
them says that the target is met, that a predicted chance is accurate, or that `trouble()` is right.

**Rounds.** Between two rounds, you may lock, unlock, set bounds, change the pace, and save and load the
keeper, in any order. For a revision between them, see Revisions.
- From one round to the next, at most one setting changes, and only to a value that's listed beside
  its last one.
- A locked setting keeps its value until it's unlocked.
- After a failure, no setting is harder in the next round.
- `chance_at` answers for all declared values, and never gives harder ones a better chance, even by a
  rounding error. That compares two predictions from one keeper, with no report between them.
- A round's `chance` is what `chance_at` gives for its values. Until it's reported, a round stays the
  same.
- The rounds' beats follow the rhythm, from its first beat for a new keeper or a new pace, however
  often that pace is set again. That's about the `beat` that a round names. That an easy one is really
  easier is only tested.
- Setting a pace with the same target, swing and list of beats as the one in force is accepted, and
  changes nothing, between rounds or during one.
- Locking, unlocking, and changing the pace or the bounds don't change what `chance_at` or `trouble()`
  answers. Nor does saving and loading, except that a save that resets the doubt or leaves out the
  evidence (see Saves) can change the trouble. Beginning a round doesn't change them either, unless your
  Map leaves out a setting that moves.
- `Keeper.new` and `set_pace` accept just the paces that have a target between 0 and 1, a rhythm, a
  swing of 0 or more, and a chance between 0 and 1 on each beat. Working out that chance is only tested.
- Changing the pace or the bounds just before a report leaves the keeper as changing them just after it
  would. That's with no other call between the two.
- A `set_pace`, `report`, `lock` or `unlock` that's refused changes nothing.

**Bounds.**
- A new keeper has none. `set_bounds` accepts just those whose values the named setting lists, with the
  easiest no later than the hardest. They then read back as given, and the other settings keep their
  bounds. No setting moves until a round begins. What a refusal names is only tested.
- Bounds that are refused change nothing, and nor do the ones that a setting already has.
- A setting that's inside its bounds stays inside until they're set again. One that's outside never gets
  further out.
- If an unlocked setting is harder than its bounds allow, the next round moves some setting that's
  outside its bounds a step toward them. After a success, the same goes for one that's easier than they
  allow. Which setting moves is only tested.
- In the first round, each unlocked setting that was outside its bounds is at the nearer one, and the
  others haven't moved.

**Revisions.**
- `revise` accepts just the declarations that a new keeper would, and that list each kept setting's
  present value and bounds, with its kept values in their order. One that's refused changes nothing. What
  a refusal names is only tested.
- The settings are then as declared, except that each kept one has the value and the lock that it had.
- A kept setting has the bounds that it had, and stays inside them if it was. A new one has none.
- Declaring the same names and values again, in the same order, changes nothing.
- The pace, the place in the rhythm and the last outcome are kept. A round in play keeps its beat, its
  chance and its kept settings' values, and can be reported.
- The chance at the present values is exactly as before. For other values, that's only tested.
- With a revision between two rounds, at most one setting moves, by one step in its new list. A locked
  one that's kept doesn't, and after a failure none gets harder. A new setting counts from its declared
  level.

The claims are in proved.stet and challenge.stet.

**Saves.** Every keeper's save can be read back, with the same settings, locks, bounds, last outcome,
pace, place in the rhythm and estimates. The proof stops in two places:
- It covers converting the keeper to its saved form, writing that as JSON, reading it and converting it
  back. Stet says that `json.encode` and `json.decode_saved` take those same steps, which is only tested
  here.
- The keeper also records its doubt, which is how unsure it is of its estimates, and its evidence for the
  trouble. Those are checked on every save. If both pass, the restored keeper is identical. If rounding has
  spoiled one, the save resets the doubt or leaves out the evidence, so that it can still be read.

**Panics.** For any keeper, new or loaded, `next_round`, `lock`, `unlock`, `set_pace`, `set_bounds`,
`bounds`, `chance_at`, `trouble` and `json.encode` never panic. Nor does `json.decode_saved`, whatever
it's given. That leaves out running out of memory. Three calls have one panic each, which is checked for
on every call:
- `report` and `revise` panic if the estimates overflow or stop being numbers.
- `Keeper.new` panics if the target's log-odds are beyond 1,000. They can't be, but the prover can't
  follow a logarithm.

## What's only tested
- The success rate stays near the target while the settings have room to move. After a warm-up, the
  tests' simulated people are within 3 to 5 points of it over a few hundred rounds, even with coarse
  steps, a locked setting or quick improvement. They have up to 20 settings, and start at the easiest,
  middle, hardest or mixed levels. With 12 or 20 settings, one who improves quickly is within 7 points,
  and faster improvement leaves the keeper further behind. It hasn't been tried on real people.
- That holds for any rhythm and swing, in 300 drawn cases with the target at least 1.5 log-odds from
  each end of the settings' range.
- In the long run, a rhythm takes people at most 3 points further from the target than no rhythm does,
  on average. That's in 240 drawn cases, with people near the ends, past them and between them, with
  locks, and with up to 60 like beats in a row. Very coarse steps with a very strong swing can take
  longer to settle (NOTES.md).
- Away from the ends a rhythm keeps its swing, and a long streak at an end isn't paid back.
- However often the pace is restarted or changed, people are within 3 points of the mean of their targets, in
  300 drawn cases with levels of 1 to 100 rounds. A restart where the rhythm begins anyway changes no round.
- A setting that has one value, or is locked from the start, makes no difference to the success rate. Nor does
  it to the trouble, except that a lone setting beside it is never named.
- A bound acts as an end. The other settings make up for a bounded one, to within 3 points of the target,
  a rhythm adds at most 3 points to the miss in 120 drawn cases near bounds, and a streak at a bound isn't
  paid back. The target is also held when bounds move the first round by up to 900 steps. The keeper
  learns the same from that round as one that was declared there.
- That a setting moves at all within its bounds, and which one. A keeper that only moved when its bounds
  made it would pass the proofs.
- In the long run, hard rounds are no easier than normal ones, and easy rounds no harder, to within a point.
  That's in 150 drawn rhythms of up to 32 beats, with and without restarts. It can miss by up to 4 points with
  both a target under 40% and steps of over 2 log-odds (NOTES.md). In the tests' rhythms that aren't backward,
  easy beats are won more often than hard ones, and fading takes at most a tenth of that lead.
- `trouble()` usually finds a clear weakness within 300 rounds among up to 6 settings, and within 600
  among 12. With up to 20 settings, it seldom names one that isn't there. In each of 150 drawn cases with
  beginners, experts, ties, locks and bounds, at most 5 of 30 people are told a wrong one, up to round 1,000.
- A revision keeps the chance at every value that both declarations have, in 1,200 drawn revisions, and
  gives new values the chances that a plain model of the rules does. The keeper learns as much from the
  round in play as it would have. Adding a setting, adding values between kept ones or reordering leaves
  the trouble as it was.
- After a revision, the success rate is within 3.5 points of the target once the keeper has settled, with
  steps that were added, split or merged. In 30 drawn cases with uneven steps, a rhythm adds at most 3.
- None of those panics happens, over long play, generated calls, extreme targets, saves with extreme
  numbers and thousands of revisions that stretch or shrink a setting.
- Playing and revising a new keeper never spoils the doubt or the evidence, so a restored keeper plays the same rounds as one that
  was never saved. Only edited saves have been seen to need the reset.
- A save in the first release's layout still loads, and one whose variances are negative or huge, or whose
  bounds don't fit its settings, is refused. One from before bounds plays the 100 rounds that it did then.
