// Relates a revised setting to the one before, so that what was learned about it can carry over.

import ./settings { Setting }

// What a revision makes of a setting.
pub data Revision {
  // Its index before, or none if it starts afresh.
  source: Size?,
  // For each of its values, the level that it had before, if any.
  old_levels: List<Size?>,
  level: Size,
}

// A setting that had one value has taught nothing, and one that's left with one mustn't count
// toward the trouble, so both start afresh.
pub fn Revision.of(setting: Setting, before: [Setting]) -> Revision {
  proved require settings.are_valid(before)

  if settings.find(before, setting.name) is some(at)
      and before[at].values.size > 1
      and setting.values.size > 1 {
    Revision { source: at, old_levels: before[at].levels_of(setting.values), level: setting.level }
  } else {
    Revision {
      source: none,
      old_levels: List.filled(setting.values.size, none),
      level: setting.level,
    }
  }
}
