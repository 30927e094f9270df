// The target and the rhythm that a game asks for. pacing.stet follows them from round to round.

import ./problem { Problem }

// A round's part in the rhythm. `ease` is how many swings it adds to the chance of success.
pub table Beat | ease: Int {
  easy         | 1
  normal       | 0
  hard         | -1
}

// How often the person should succeed, and when.
pub data Pace {
  // The share of all rounds that should succeed. It's above 0 and below 1.
  target: F64 = 0.75,
  // A beat for each round, which repeats.
  rhythm: List<Beat> = [:normal],
  // How much higher the chance is on an easy beat than on a normal one, and lower on a hard one.
  swing: F64 = 0.1,
}

// The beats' chances average out to the target, even in a rhythm that's mostly hard or mostly easy.
fn Pace.chance_on(self, beat: Beat) -> F64 {
  mean_ease = @rhythm.sum(each => F64(each.ease)) / F64(@rhythm.size)
  @target + @swing * (F64(beat.ease) - mean_ease)
}

// How far a beat's chance is above the target. It's negative for one that's below.
internal fn Pace.lift_on(self, beat: Beat) -> F64 { @chance_on(beat) - @target }

// How much of a swing is played, from none of it to all.
pub type Strength = F64 where 0.0 <= it <= 1.0

// At any one strength, the beats still average out to the target.
internal fn Pace.faded_chance_on(self, beat: Beat, strength: Strength) -> F64 {
  part_way(@target, @chance_on(beat), strength)
}

// Rounding mustn't take it past the end, which may be next to 0 or 1.
fn part_way(from: F64, to: F64, share: F64) -> F64 {
  (from + share * (to - from)).clamp(min(from, to), max(from, to))
}

// The wins beyond the target's share that a rhythm's easier beats ask for, each time through.
internal fn Pace.extra_wins(self) -> F64 {
  proved require @is_playable()

  claim 0.0 <= result <= 1e18

  // A hard beat is never above the target.
  max(@wins_ahead_on(:easy, @rhythm.size), 0.0) + max(@wins_ahead_on(:normal, @rhythm.size), 0.0)
}

// The wins beyond the target's share that the rhythm's first beats ask for, which the rest of it
// would have made up for.
internal fn Pace.wins_ahead(self, played: Size) -> F64 {
  proved require @is_playable(), played <= @rhythm.size

  claim result.abs() <= 1e18

  @wins_ahead_on(:easy, played) + @wins_ahead_on(:normal, played) + @wins_ahead_on(:hard, played)
}

// The same, counting only the rounds that have this beat.
fn Pace.wins_ahead_on(self, beat: Beat, played: Size) -> F64 {
  proved require @is_playable(), played <= @rhythm.size

  claim result.abs() <= 1e17

  if not @rhythm.has(beat) { return 0.0 }
  F64(@rhythm[..played].count(each => each == beat)) * @lift_on(beat)
}

// With only two beats, settings that lag are still easier on the easier one, on average.
internal fn Pace.can_run_backward(self) -> Bool { Beat.all.all(beat => @rhythm.has(beat)) }

internal fn Pace.problem(self) -> Problem? {
  claim (result is none) == @is_playable()

  if not (0.0 < @target < 1.0) { return :target_out_of_range }
  if @rhythm.is_empty() { return :empty_rhythm }
  beats_fit = Beat.all.all(beat => not @rhythm.has(beat) or 0.0 < @chance_on(beat) < 1.0)
  if @swing >= 0.0 and beats_fit { none } else { :swing_out_of_range }
}

pub spec fn Pace.is_playable(self) -> Bool {
  0.0 < @target < 1.0
    and @swing >= 0.0
    and @rhythm.size > 0
    and every beat in @rhythm { 0.0 < @chance_on(beat) < 1.0 }
}
