# Notes

## Rules that always hold
These hold across a revision, for the settings then in force, and with any bounds. For rules 5 and 6, a
bound is the end of its setting's values.

1. From one round to the next, at most one of my settings changes, and by exactly one step.
2. A setting that I've locked stays where it is.
3. After I fail, no setting is harder in the next round.
4. I'm never told that harder settings give me a better chance.
5. As long as the settings have room to move, I succeed about as often as the targets that I played under
   say, on average. That's so even while I improve, and however often I restart or change my pace.
   - Targets that change faster than one step a round can follow aren't met one by one.
   - With 12 to 20 settings, a person who improves very quickly (0.05 log-odds a round) can win 6 points
     more often than the target on average, and up to 9, for a few hundred rounds. That's near enough.
6. A rhythm never takes me much further from my target than I'd be without it, however good or bad I
   am. That's at most 3 points in the long run, on average over many people like me.
   - The long run begins once the keeper has settled, which is usually within 200 rounds. That takes
     longer with steps of about 4 log-odds (from 88% to 12%) and nearly the largest swing that's accepted.
     With one such switch among other settings, a rhythm added 7 points to the miss in rounds 101 to 400,
     and under 1 later. With 15 such steps, stretches of 100 beats and a person near an end, it added 10
     points at first, and took about 2,000 rounds to settle.
7. On average, my hard rounds are no easier than my normal ones, and my easy rounds are no harder.
   That's to within a point in the long run, over many people like me.
   - With a target under 40% and steps of over 2 log-odds, a lone hard beat after easy ones can stay up to
     4 points easier than the normal ones.
   - A rhythm of dozens of beats takes more than 200 rounds to settle.
8. I'm seldom told a trouble that isn't the costliest of my settings that have moved, however good or bad
   I am, and whatever was locked or bounded.
   - After a thousand rounds or more at an end of the settings, most people of a few kinds can be told a
     wrong one. That has been seen with a setting of 40 steps, and with ranges that cost 18 or more.
9. A keeper that was accepted, whether new or loaded, never crashes my game, whatever order I call it
   in. Whenever I change the pace, I can still finish the round and carry on.
10. Setting the pace or the bounds that I already have changes nothing at all.
11. Revising my settings never moves one that I keep, nor changes its lock.
12. Setting bounds doesn't change what I'm told about my chance or my trouble. Nor does a revision change
    my chance at values that I could already play. For a revision that's to within 0.0001, taking a
    dropped setting to stay at its present value, and a new one to have been at its starting value all
    along.
13. Once a setting is inside its bounds, it stays inside until I change them.

## Other rules

### Settings and rounds
- Two settings can't share a name, and a setting can't list a value twice. Its values needn't be in
  numeric order.
- A setting with one value is accepted, and so is a keeper with no settings.
- A failure may be followed by a round that's just as hard, since some rounds are meant to fail. A success
  may be followed by an easier round, as when the rhythm asks for one.
- Skill drifts by the round and not by the clock, so time between sessions changes nothing.
- When two settings tie for the costliest, the trouble is usually none, even if another is cheap. A false
  weakness does more harm than a late one.
- A save is refused if it was edited so that a setting has more or fewer steps than its model.

### Rhythms
- The beats' chances are shifted so that a whole rhythm averages out to the target. No beat aims more than
  nine tenths of the way from the target to a certain success or failure.
- A failure overrides a hard beat. The rhythm doesn't wait, so a game's every fifth round stays its fifth.
- While the person is winning more than the target, the easy beats get fainter, and while they're winning
  less, the hard ones do.
- Near an end of what can move, the beats fade together, and they start to sooner at the hardest end. The
  keeper goes by its own estimate of the ends, so one that starts at the easiest levels doesn't swing until
  its first wins.
- Only a rhythm with all three beats is faded for running backward. It's faded as a whole, perhaps to
  nothing, going by the chances that the keeper predicted each time through. So it takes a few times
  through to fade, or to come back after a change of pace.
- A surplus or a shortage of wins is carried from one pace to the next. That includes what a rhythm was
  ahead or behind by when it was cut short, so a game that only ever reaches its easy beats gets them at
  the target's chance.

### Bounds
- If several settings are outside their bounds, those that are too hard come in first, and then those that
  are too easy. Among each kind, they go in the declared order. While one waits, the others move as usual.
- If bounds move the first round, its predicted chance is the one for its values as seen from the declared
  levels. From its report on, the keeper is as one that was declared at that round's values.

### Revisions
- A new setting may take a step as soon as the next round begins.
- A new setting, or one that had a single value, gets a new keeper's guess at its steps. One that's cut
  down to a single value is forgotten in the same way.
- A kept setting's declared level has to be one of its levels, though it's otherwise ignored.
- The keeper learns one cost for each setting, so a setting's steps keep the proportions that the revision
  gave them. No step is learned to cost more than 40 log-odds for each of the first declaration's steps
  that it covers.
- A step that stands for several earlier ones is tried sooner than its predicted chance suggests, for as
  long as its cost is very doubtful. Otherwise a poor first guess could strand a player.
- Revisions can't stretch a setting without end. Its range stops growing at 33,000 of its first steps
  if it was first a switch, and at more if it had more values, with half of the room that's left going to
  each end. New values past that are taken to be no easier or harder than their neighbors.
- A keeper with one setting has no trouble once it gains a second, until both have moved.
- The evidence for a setting's cost is scaled with its range. If that leaves it far more doubtful than a new
  setting's, or the range has shrunk to nothing, the setting has to be tried again before there's a trouble.
