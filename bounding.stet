// The part of a setting's values that a game allows.

import ./problem { Problem }
import ./settings { Direction, Setting }

// The easiest and the hardest of a setting's values that are allowed. An end that's none is open.
pub data Bounds { easiest: Int? = none, hardest: Int? = none }

// The same, as levels. An open end isn't the same as one at the last value, since a revision may
// add values past that.
pub data Limits { easiest: Size? = none, hardest: Size? = none }

pub fn Limits.of(bounds: Bounds, setting: Setting) -> Limits fails Problem {
  proved require setting.values.size > 0

  claim succeeds == can_bound(setting, bounds)
  claim if succeeds { result.fit(setting) and result.stand_for(bounds, setting) }
  claim if lists(setting.values, bounds) { succeeds or fails :bounds_reversed(_) }

  var limits = Limits {}
  if bounds.easiest is some(value) { limits.easiest = setting.level_of(value) }
  if bounds.hardest is some(value) { limits.hardest = setting.level_of(value) }
  if not limits.fit(setting) { fail :bounds_reversed(setting.name) }
  limits
}

pub fn Limits.bounds(self, setting: Setting) -> Bounds {
  proved require @fit(setting)

  claim if setting.values.all_distinct(value => value) { @stand_for(result, setting) }

  Bounds {
    easiest: @easiest.map(level => setting.values[level]),
    hardest: @hardest.map(level => setting.values[level]),
  }
}

// Whether they allow some of the setting's levels, and no others.
pub fn Limits.fit(self, setting: Setting) -> Bool {
  @lowest() <= @highest(setting) < setting.values.size
}

fn Limits.lowest(self) -> Size { @easiest else 0 }

fn Limits.highest(self, setting: Setting) -> Int { @hardest else (setting.values.size - 1) }

// A setting that's outside its limits can only move toward them.
pub fn Limits.can_move(self, setting: Setting, direction: Direction) -> Bool {
  proved require @fit(setting)

  end = @last_level(setting, direction)
  if direction is :easier { end < setting.level } else { end > setting.level }
}

// Where the setting's values end, counting its lock and its limits.
pub fn Limits.last_level(self, setting: Setting, direction: Direction) -> Size {
  proved require @fit(setting)

  if setting.is_locked { return setting.level }
  if direction is :easier { @lowest() } else { @highest(setting) }
}

// The level that's nearest to the setting's own and is allowed, unless it's locked.
pub fn Limits.nearest_level(self, setting: Setting) -> Size {
  proved require @fit(setting)

  setting.level.clamp(@last_level(setting, :easier), @last_level(setting, :harder))
}

// The limits for the settings `after` a revision, which leave each kept one's bounds at their
// values.
pub fn revised(limits: [Limits], before: [Setting], after: [Setting]) -> List<Limits>
    fails Problem {
  proved require all_fit(limits, before), settings.are_valid(before), settings.are_valid(after)
  proved require settings.can_revise(before, after)

  claim succeeds == keeps_bounds(limits, before, after)
  claim if succeeds {
    all_fit(result, after) and were_revised(limits, before, result, after)
  }

  after.map(setting => {
    at = settings.find(before, setting.name) else return Limits {}
    Limits.of(limits[at].bounds(before[at]), setting) catch :unknown_value(name, value) {
      fail Problem.bound_dropped(name, value)
    }
  })
}

// Whether there are limits for each setting, which fit it.
pub fn all_fit(limits: [Limits], current: [Setting]) -> Bool {
  limits.size == current.size and every at, setting in current { limits[at].fit(setting) }
}

// Each bound is one of these values.
spec fn lists(values: [Int], bounds: Bounds) -> Bool {
  (if bounds.easiest is some(value) { values.has(value) })
    and if bounds.hardest is some(value) { values.has(value) }
}

// The setting lists each bound, and not the easiest after the hardest.
pub spec fn can_bound(setting: Setting, bounds: Bounds) -> Bool {
  lists(setting.values, bounds)
    and if bounds.easiest is some(first) and bounds.hardest is some(last) {
      setting.values.find(first) is some(low)
        and setting.values.find(last) is some(high)
        and low <= high
    }
}

// Each end is open if its bound is, and is otherwise where the setting lists that bound.
pub spec fn Limits.stand_for(self, bounds: Bounds, setting: Setting) -> Bool {
  is_level_of(@easiest, bounds.easiest, setting) and is_level_of(@hardest, bounds.hardest, setting)
}

spec fn is_level_of(end: Size?, bound: Int?, setting: Setting) -> Bool {
  if bound is some(value) {
    end is not none and end == setting.values.find(value)
  } else {
    end is none
  }
}

pub spec fn Limits.is_too_easy(self, level: Int) -> Bool { @easiest is some(end) and level < end }

pub spec fn Limits.is_too_hard(self, level: Int) -> Bool { @hardest is some(end) and level > end }

pub spec fn Limits.allow(self, level: Int) -> Bool {
  not @is_too_easy(level) and not @is_too_hard(level)
}

// The declaration lists the bounds of each setting that it keeps.
pub spec fn keeps_bounds(limits: [Limits], before: [Setting], declared: [Setting]) -> Bool {
  all_fit(limits, before) and every setting in declared {
    every at, earlier in before {
      earlier.name != setting.name or lists(setting.values, limits[at].bounds(earlier))
    }
  }
}

// Each kept setting has the bounds that it had, and each new one has none.
pub spec fn were_revised(
  earlier: [Limits],
  before: [Setting],
  later: [Limits],
  after: [Setting],
) -> Bool {
  all_fit(earlier, before) and all_fit(later, after) and every at, setting in after {
    if settings.find(before, setting.name) is some(from) {
      later[at].bounds(setting) == earlier[from].bounds(before[from])
    } else {
      later[at] == Limits {}
    }
  }
}

// Whether the setting is outside its limits, and the rules let it take a step toward them.
pub spec fn Limits.can_pull(self, setting: Setting, has_failed: Bool) -> Bool {
  not setting.is_locked
    and (@is_too_hard(setting.level) or (@is_too_easy(setting.level) and not has_failed))
}

// Whether going between these levels is a move toward the limits, from outside them.
pub spec fn Limits.is_inward(self, from: Int, to: Int) -> Bool {
  (@is_too_hard(from) and to < from) or (@is_too_easy(from) and to > from)
}

// Whether it's a move out of the limits, or further from them.
pub spec fn Limits.is_outward(self, from: Int, to: Int) -> Bool {
  (@is_too_hard(to) and to > from) or (@is_too_easy(to) and to < from)
}
