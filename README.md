# challenge

A Stet package that adjusts several difficulty settings to hold a person's success rate near a
target, for games, typing tutors and practice apps. You declare the settings, and report each
success or failure. It learns which setting is causing the trouble, follows the person as they
improve, and proposes each round along a rhythm of easy and hard ones.

## Using it
Add it to your program with `stet add PATH/TO/THIS/FOLDER local/challenge`.

```stet
import json
import local/challenge { Keeper, Pace, Setting }

fn main() {
  // List each setting's values from the easiest to the hardest.
  var keeper = Keeper.new(
    [
      Setting { name: "speed", values: [20, 25, 30, 40, 50], level: 1 },
      Setting { name: "seconds", values: [60, 45, 30, 20] },
    ],
    Pace { target: 0.75, rhythm: [:easy, :normal, :hard, :normal] },
  )

  for _ in 0..100 {
    round = keeper.next_round()
    is_won = round.values["speed"] <= 30  // Play the round here.
    keeper.report(if is_won { :success } else { :failure })
  }

  Console.print("The trouble is {keeper.trouble() else "unclear"}")  // The trouble is speed

  // Carry on in a later session, at a speed that stays put.
  saved = json.encode(keeper)
  var restored = json.decode_saved<Keeper>(saved)
  restored.lock("speed")
  Console.print("{restored.next_round().values}")
}
```

| Call | What it does |
|-|-|
| `Keeper.new(settings, pace)` | Makes a keeper for one person. A setting starts at its `level`, which is 0, the easiest, unless you say otherwise. It may start with `is_locked: true`. |
| `next_round()` | Begins a round, and returns its `values`, its `beat` and the predicted `chance` of success. Until you report that round, it returns the same one. |
| `report(outcome)` | Ends the round with `:success` or `:failure`. A second report is refused. |
| `lock(name)`, `unlock(name)` | Holds a setting at the value of the latest round, or lets it move again. |
| `trouble()` | Names the setting that the person finds hardest, or returns none if none stands out. |
| `chance_at(values)` | Predicts the chance of success at a Map of values. Settings that it leaves out stay as they are. |
| `set_pace(pace)`, `pace()` | Changes or reads the target and the rhythm. A change may come at any moment, and takes effect from the next round. |
| `settings` | A field with each setting's present `level`, `value()` and lock. |

A `Pace` has a `target` (0.75 by default), a `rhythm` of `:easy`, `:normal` and `:hard` beats (all
normal by default), and a `swing` (0.1), which is how far the chance on an easy or a hard beat is from
a normal one's. A call that's given a bad name, value or pace fails with a `Problem`.

Values are integers. For anything else, such as a list of word sets, use positions in your own list.
Only one step is taken each round, so 5 to 20 values for a setting work well. With many more, the
keeper is slow to find a person's level, and the rhythm is faint.

demo/main.stet is a typing tutor with a simulated pupil. Build it with
`stet build demo/main.stet -o tmp/demo`, and run `tmp/demo`.

## How it works
The log-odds of success are the person's skill, less a cost for each step that each setting is above
its easiest. A Kalman filter fits the skill and the costs, and lets them drift (model.stet). Each
round's aim comes from the target, the beat and the recent outcomes (pacing.stet). The keeper takes a
step toward that aim. It prefers one that eases the setting that's hurting most, that raises one
that's hurting least, or that it would learn from, so settings keep moving a little even for a
steady player (steering.stet).

It uses no clock, files or random numbers, and keeps no history. A round takes about 5 microseconds
with 10 settings, a millisecond with 100, and a second with 1,000.

## What's proved
These hold for every declaration and every history, for calls that return:
- From one round to the next, at most one setting changes, and only to a value that's listed beside
  its last one.
- A locked setting keeps its value until it's unlocked.
- After a failure, no setting is harder in the next round.
- `chance_at` answers for all declared values, and never gives harder ones a better chance, even by a
  rounding error. That compares two predictions from one keeper, with no report between them.
- `set_pace` accepts just the paces that `Keeper.new` does, at any moment, and one that it refuses
  changes nothing. A round that's in play keeps its values, and its report is still accepted.

The first three are in proved.stet, and the others are in challenge.stet.

For any keeper, new or loaded, `next_round`, `lock`, `unlock`, `set_pace`, `chance_at` and `trouble`
never panic. Nor does `report`, unless the model's estimates overflow or stop being numbers. That's
checked on every report, and it's only tested that it never happens.

## What's only tested
- The success rate stays near the target while the settings have room to move. After a warm-up, the
  tests' simulated people are within 3 to 5 points of it over a few hundred rounds, even with coarse
  steps, a locked setting or quick improvement. It hasn't been tried on real people.
- Easy beats are won more often than hard ones.
- `trouble()` usually finds a clear weakness within 300 rounds, and seldom names one that isn't there.
- A round's `chance` is what `chance_at` gives for its values.
- A restored keeper plays the same rounds as one that was never saved.
- A change of pace during a round leaves the keeper just as one after the report would.
- The model's estimates stay in range, over long play, generated calls and saves with extreme numbers.
- Making, saving and loading a keeper don't panic. Each save is checked as it's read.
