# Notes

## Open questions
- **What if the rhythm asks for a hard round just after a failure?** The failure wins, so no setting
  gets harder. The rhythm keeps its count and doesn't wait, so that a game's every fifth round stays
  its fifth.
- **Can a failure be followed by a round that's just as hard?** Yes. At a target of 75%, one round in
  four is meant to fail, so a failure doesn't always ease a setting.

## Rules that always hold
1. From one round to the next, at most one of my settings changes, and by exactly one step.
2. A setting that I've locked stays where it is.
3. After I fail, no setting is harder in the next round.
4. I'm never told that harder settings give me a better chance.
5. As long as the settings have room to move, I succeed about as often as the target says, even
   while I improve.
