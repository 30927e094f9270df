// Watches whether a rhythm's beats come out in order, and fades it for as long as they don't.
//
// One step a round lags behind a rhythm, so a short beat can be stuck with the chance of the long
// one before it. Whether it is depends on the steps, the outcomes and the restarts, so it's
// measured and not worked out.

import json { Json }
import ./logistic { Chance }
import ./pace { Beat, Strength }

// A rhythm has its whole swing at a credit of 1. What's over that keeps a little bad luck from
// fading one that works. These were tuned on simulated people.
const first_credit = 1.5
const max_credit = 3.0

// The share of a lead that counts while the rhythm is faded. Luck alone would otherwise keep
// bringing back some of a swing that's backward, and faint is the lesser harm.
const regain = 0.75

// No rhythm is this long. Proofs about floats need some range.
const max_rounds = 1 << 50

type Credit = F64 where 0.0 <= it <= max_credit
type Rounds = Int where 0 <= it <= max_rounds

// The rounds that a beat has had, this time through the rhythm, and their mean chance.
data Tally { rounds: Rounds = 0, chance: Chance = 0.0 }

fn Tally.add(edit self, chance: Chance) {
  @rounds = min(@rounds + 1, max_rounds)
  mean = @chance + (chance - @chance) / F64(@rounds)
  prove 1.0 <= F64(@rounds) <= 1e17
  prove -2.0 <= mean <= 3.0

  // Rounding mustn't take it past 0 or 1.
  @chance = mean.clamp(0.0, 1.0)
}

// Easy and hard beats each have their own credit, so that one's lead can't hide the other's fault.
pub type Order {
  easy: Tally = Tally {},
  normal: Tally = Tally {},
  hard: Tally = Tally {},
  easy_credit: Credit = first_credit,
  hard_credit: Credit = first_credit,
}

pub Order is Json

pub fn Order.new() -> Order { Order {} }

// Counts a round that had this beat and this chance.
pub fn Order.note(edit self, beat: Beat, chance: Chance) {
  match beat {
    :easy => @easy.add(chance)
    :normal => @normal.add(chance)
    :hard => @hard.add(chance)
  }
}

// What the rhythm may keep of this strength.
pub fn Order.fade(self, strength: Strength) -> Strength {
  kept: Strength = min(min(@easy_credit, @hard_credit), 1.0)
  prove 0.0 <= strength * kept <= 1.0
  strength * kept
}

// Ends a time through the rhythm. A longer one counts for more, since there will be fewer of them.
pub fn Order.review(edit self) {
  weight = F64(@easy.rounds + @normal.rounds + @hard.rounds).sqrt()
  self = Order {
    easy_credit: credited(@easy_credit, @easy, @normal, weight),
    hard_credit: credited(@hard_credit, @normal, @hard, weight),
  }
}

// The credit rises by as much as the beat that should be easier was, and falls if it was harder.
fn credited(credit: Credit, easier: Tally, harder: Tally, weight: F64) -> Credit {
  proved require 0.0 <= weight <= 1e9

  if easier.rounds == 0 or harder.rounds == 0 { return credit }
  lead = easier.chance - harder.chance
  counted = if lead > 0.0 and credit < 1.0 { regain * lead } else { lead }
  (credit + weight * counted).clamp(0.0, max_credit)
}
