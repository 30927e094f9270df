// The part of a setting's values that a game allows.

import ./problem { Problem }
import ./settings { Direction, Setting }

// The easiest and the hardest of a setting's values that are allowed. An end that's none is open.
pub data Bounds { easiest: Int? = none, hardest: Int? = none }

// The same, as levels. An open end isn't the same as one at the last value, since a revision may
// add values past that.
pub data Limits { easiest: Size? = none, hardest: Size? = none }

pub fn Limits.of(bounds: Bounds, setting: Setting) -> Limits fails Problem {
  var limits = Limits {}
  if bounds.easiest is some(value) { limits.easiest = setting.level_of(value) }
  if bounds.hardest is some(value) { limits.hardest = setting.level_of(value) }
  if not limits.fit(setting) { fail :bounds_reversed(setting.name) }
  limits
}

pub fn Limits.bounds(self, setting: Setting) -> Bounds {
  proved require @fit(setting)

  Bounds {
    easiest: @easiest.map(level => setting.values[level]),
    hardest: @hardest.map(level => setting.values[level]),
  }
}

// Whether they allow some of the setting's levels, and no others.
pub fn Limits.fit(self, setting: Setting) -> Bool {
  @lowest() <= @highest(setting) < setting.values.size
}

fn Limits.lowest(self) -> Size { @easiest else 0 }

fn Limits.highest(self, setting: Setting) -> Int { @hardest else (setting.values.size - 1) }

// A setting that's outside its limits can only move toward them.
pub fn Limits.can_move(self, setting: Setting, direction: Direction) -> Bool {
  proved require @fit(setting)

  end = @last_level(setting, direction)
  if direction is :easier { end < setting.level } else { end > setting.level }
}

// Where the setting's values end, counting its lock and its limits.
pub fn Limits.last_level(self, setting: Setting, direction: Direction) -> Size {
  proved require @fit(setting)

  if setting.is_locked { return setting.level }
  if direction is :easier { @lowest() } else { @highest(setting) }
}

// The level that's nearest to the setting's own and is allowed, unless it's locked.
pub fn Limits.nearest_level(self, setting: Setting) -> Size {
  proved require @fit(setting)

  setting.level.clamp(@last_level(setting, :easier), @last_level(setting, :harder))
}

// The limits for the settings `after` a revision, which leave each kept one's bounds at their
// values.
pub fn revised(limits: [Limits], before: [Setting], after: [Setting]) -> List<Limits>
    fails Problem {
  proved require all_fit(limits, before)

  after.map(setting => {
    at = settings.find(before, setting.name) else return Limits {}
    Limits.of(limits[at].bounds(before[at]), setting) catch :unknown_value(name, value) {
      fail Problem.bound_dropped(name, value)
    }
  })
}

// Whether there are limits for each setting, which fit it.
pub fn all_fit(limits: [Limits], current: [Setting]) -> Bool {
  limits.size == current.size and every at, setting in current { limits[at].fit(setting) }
}
