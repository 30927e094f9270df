// The checks that a report makes only for saves that earlier releases wrote. For a keeper that
// began in this release, it never finds either of them true.
//
// Nothing else about those saves takes code. A field that one lacks gets its default, and the
// pacer's `is_restarted` is skipped. tests/earlier_saves.tests has the saves themselves.

import ./model { Model }
import ./pacing { Pacer }

// With more variance than this in a round's log-odds, each outcome would swing the estimates
// wildly.
const wild_doubt = 16.0

// Whether the round in play began under a pace that's gone, which left it with no aim. Earlier
// releases didn't save the pace that was changed during a round.
pub fn has_lost_aim(pacer: Pacer) -> Bool {
  claim result == not pacer.has_aim()

  not pacer.round_pace().rhythm.has(pacer.beat)
}

// Whether a keeper that's marked as having jumped has since learned something, and is sure enough
// of these levels to go on learning. The release that added bounds never cleared that mark.
pub fn has_settled_since_jump(model: Model, levels: [Size]) -> Bool {
  proved require model.has_levels(levels)

  model.have_moved().has(true) and model.doubt(levels) <= wild_doubt
}
