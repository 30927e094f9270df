# Notes

## Open questions
- Should a setting that has never moved stop any other from being the trouble? It might be the costliest,
  and rule 17 says "whatever was locked or bounded". I took it that it's still left out, since the ticket
  compares "all that have moved", and a game that always locks one setting would never get a trouble.
- Should bounds that are set before the very first round override the declared levels? I took it that
  they do, since they "take effect from the next round to begin", and there's no earlier round to step
  from. Otherwise a new pupil's first rounds would pass the teacher's bound.

## Rules that always hold
1. From one round to the next, at most one of my settings changes, and by exactly one step.
2. A setting that I've locked stays where it is.
3. After I fail, no setting is harder in the next round.
4. I'm never told that harder settings give me a better chance.
5. As long as the settings have room to move, I succeed about as often as the target says, even
   while I improve.
6. Whenever I change the pace, I can still finish the round and carry on.
7. A keeper that was accepted, whether new or loaded, never crashes my game, whatever order I call it
   in.
8. A rhythm never takes me much further from my target than I'd be without it, however good or bad I
   am. That's at most 3 points in the long run, on average over many people like me.
9. Setting the pace that I already have changes nothing.
10. Revising my settings never moves one that I keep, nor changes its lock.
11. A revision doesn't change what I'm told about my chance at values that I could already play. That's
    to within 0.0001, taking a dropped setting to stay at its present value, and a new one to have been
    at its starting value all along.
12. Once a setting is inside its bounds, it stays inside until I change them.
13. Setting bounds doesn't change what I'm told about my chance or my trouble.
14. Setting the bounds that I already have changes nothing at all.
15. However often I restart or change my pace, I succeed about as often as the targets that I played
    under say, on average.
16. On average, my hard rounds are no easier than my normal ones, and my easy rounds are no harder.
    That's to within a point in the long run, over many people like me.
17. I'm seldom told a trouble that isn't the costliest of my settings that have moved, however good or bad
    I am, and whatever was locked or bounded.

They all hold across a revision and after it, for the settings then in force. They hold with bounds
too, and for rules 5 and 8 a bound is the end of its setting's values.

## Other rules
- "The long run" in rule 8 means once the keeper has settled, which is usually within 200 rounds. That
  takes longer with steps of about 4 log-odds (from 88% to 12%) and nearly the largest swing that's
  accepted. With one such switch among other settings, a rhythm added 7 points to the miss in rounds 101
  to 400, and under 1 later. With 15 such steps, stretches of 100 beats and a person near an end, it
  added 10 points at first, and took about 2,000 rounds to settle.
- A failure overrides a hard beat, so no setting gets harder. The rhythm keeps its count and doesn't
  wait, so that a game's every fifth round stays its fifth.
- A failure may be followed by a round that's just as hard. At a target of 75%, one round in four is
  meant to fail, so a failure doesn't always ease a setting.
- A success may be followed by an easier round, as when the rhythm asks for one.
- The first round has the rhythm's first beat. It's at the declared levels, except that each unlocked
  setting that's outside its bounds starts at the nearer one.
- The beats' chances are shifted so that a whole rhythm averages out to the target. A pace is refused
  if that would put a beat's chance at or beyond 0 or 1.
- The target comes before the rhythm. While the person is winning more than the target, the easy beats
  get fainter, and while they're winning less, the hard ones do. The rounds still name their beats.
- Near an end of what can move, counting locks and bounds, all the beats get fainter together, and at or
  past the end they're all alike. They start to fade sooner at the hardest end. The keeper goes by its own
  estimate of the ends, so one that starts at the easiest levels doesn't swing until its first wins.
- A rhythm with all three beats is faded as a whole, perhaps to nothing, for as long as its hard rounds
  come out easier than its normal ones, or its easy ones harder. The keeper goes by the chances that it
  predicted, each time through the rhythm. So it takes a few times through to fade, or to come back after
  a change of pace, which is more than 200 rounds for a rhythm of dozens of beats.
- With a target under 40% and steps of over 2 log-odds, one time through a rhythm says little. A lone hard
  beat after easy ones can then stay up to 4 points easier than the normal ones, which falls short of rule 16.
- No beat aims more than nine tenths of the way from the target to a certain success or failure.
- A pace is new unless it has the same target, the same swing and the same list of beats as the one in
  force. A new pace starts from its first beat at the next round, and keeps what has been learned.
- A change of pace during a round is the same as one just after its report. The round keeps its
  values and its beat, and counts toward the target that it began with.
- A surplus or a shortage of wins is carried from one pace to the next. That includes what a rhythm was
  ahead or behind by when it was cut short, so a game that only ever reaches its easy beats gets them at
  the target's chance. A restart where the rhythm begins anyway makes no difference.
- Targets that change faster than one step a round can follow are met on average, and not one by one.
- With 12 to 20 settings, a person who improves very quickly (0.05 log-odds a round) can win 6 points
  more often than the target on average, and up to 9, for a few hundred rounds. That's near enough for
  rule 5.
- A long streak at the hardest or the easiest settings isn't paid back afterward.
- Two settings can't share a name, and a setting can't list a value twice. Its values needn't be in
  numeric order.
- A setting with one value is accepted, and so is a keeper with no settings.
- Naming the trouble is careful rather than quick, since a false weakness does more harm than a late
  one. When two settings tie for the costliest, it's usually none, even if another is cheap.
- Skill drifts by the round and not by the clock, so time between sessions changes nothing.
- A save is refused if it was edited so that a setting has more or fewer steps than its model.
- Every save that a keeper writes can be loaded, even if the keeper came from an edited save. If play
  has taken its covariance past what a save may have, the save keeps the estimates, and is as unsure of
  them as at first. If that happens to the evidence for the trouble, the save leaves that out.

## Revisions
- Settings are matched by name, and take the new declaration's order. One that's left out is forgotten.
  A new one starts at its declared level and lock, and may take a step as soon as the next round begins.
- A kept setting may gain and lose values anywhere, and a step is then to a neighbor in the new list.
- The pace, the place in the rhythm and the last outcome are kept. A round in play goes on with its beat
  and chance, and has the revised settings.
- Declaring the same names and values, in the same order, changes nothing at all.
- New values between two kept ones are evenly spaced in log-odds. Each new step past the first or last
  kept value costs the setting's average step before the revision.
- A new setting, or one that had a single value, gets a new keeper's guess at its steps. One that's cut
  down to a single value is forgotten in the same way.
- The keeper stays as sure of the player as it was, and goes on learning. It learns one cost for each
  setting, so a setting's steps keep the proportions that the revision gave them. No step is learned to
  cost more than 40 log-odds for each of the first declaration's steps that it covers.
- A step that stands for several earlier ones is tried sooner than its predicted chance suggests, for as
  long as its cost is very doubtful. Otherwise a poor first guess could strand a player.
- Revisions can't stretch a setting without end. Its range stops growing at 33,000 of its first steps
  if it was first a switch, and at more if it had more values, with half of the room that's left going to
  each end. New values past that are taken to be no easier or harder than their neighbors.
- With two or more settings, adding a setting, adding values between kept ones or reordering the settings
  leaves the trouble as it was. A keeper with one setting has no trouble once it gains a second, until
  both have moved.
- The evidence for a setting's cost is scaled with its range. If that leaves it far more doubtful than a new
  setting's, or the range has shrunk to nothing, the setting has to be tried again before there's a trouble.
- A kept setting's bounds stay at their values, even one at the end of a list that then grows. A setting
  that's left out loses its bounds, and a new one has none.
- A revision is refused if a new keeper would refuse the declaration, even for a kept setting's level,
  which is otherwise ignored. It's also refused if it leaves out a kept setting's present value or the
  value of one of its bounds, or lists its kept values in another order. A refusal names the setting and
  any value that's missing, and changes nothing.

## Bounds
- A setting may have an easiest value allowed, a hardest, or both, and those values are allowed. It
  starts with none, and so does each setting of a save from before there were bounds. New bounds replace
  both of its earlier ones.
- Bounds are refused for an unknown setting, for a value that the setting doesn't have, or if the easiest
  is listed after the hardest. A refusal names the setting, and changes nothing.
- Bounds take effect from the next round to begin. A round in play keeps its values, and counts toward
  the target by the room that the settings had just before the change.
- If bounds move the first round, its predicted chance is still the one for those values from the declared
  levels. From its report on, the keeper is as one that was declared at that round's values.
- A setting that's outside its bounds takes the round's one step, whatever the target and the beat say.
  Rules 1 to 3 come first: it comes in a step a round, not while it's locked, and from below its easiest
  value only after a success. While it waits it gets no further out, and the others move as usual.
- If several are outside, those that are too hard come in first, and then those that are too easy. Among
  each kind, they go in the declared order.
- I can ask about the chance at any declared value, inside the bounds or not.
