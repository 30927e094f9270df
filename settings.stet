import ./problem { Problem }

// Something that makes a round easier or harder, such as its speed.
pub data Setting {
  name: Text,
  // From the easiest to the hardest, as in [20, 25, 30] or [60, 45, 20]. A step is from one value
  // to its neighbor.
  values: List<Int>,
  // The index in `values` of the one in use, so 0 is the easiest.
  level: Size = 0,
  // A locked setting stays at its level.
  is_locked: Bool = false,
}

pub table Direction | step: Int {
  easier            | -1
  harder            | 1
}

pub fn Setting.value(self) -> Int {
  require @level < @values.size

  @values[@level]
}

pub fn levels(settings: [Setting]) -> List<Size> { settings.map(setting => setting.level) }

pub fn values(settings: [Setting]) -> Map<Text, Int> {
  proved require are_valid(settings)

  claim has_values_of(result, settings)

  Map.of(settings, setting => (setting.name, setting.value()))
}

// The level of the value that `chosen` has for this setting, or else its present level.
fn Setting.level_in(self, chosen: Map<Text, Int>) -> Size fails Problem {
  value = chosen.get(@name) else return @level
  @level_of(value)
}

pub fn Setting.level_of(self, value: Int) -> Size fails Problem {
  @values.find(value) else fail :unknown_value(@name, value)
}

pub fn levels_in(settings: [Setting], chosen: Map<Text, Int>) -> List<Size> fails Problem {
  claim succeeds == are_declared(chosen, settings)
  claim if succeeds { result.size == settings.size }
  claim if succeeds {
    every at, setting in settings { result[at] == chosen_level(setting, chosen) }
  }

  for name, _ in chosen { _ = index_of(settings, name) }
  settings.map(setting => setting.level_in(chosen))
}

pub fn find(settings: [Setting], name: Str) -> Size? {
  settings.find_where(setting => setting.name == name)
}

pub fn index_of(settings: [Setting], name: Str) -> Size fails Problem {
  find(settings, name) else fail :unknown_setting(name)
}

pub fn set_lock(edit settings: List<Setting>, name: Str, is_locked: Bool) fails Problem {
  at = index_of(settings, name)
  settings[at].is_locked = is_locked
}

pub fn check(settings: [Setting]) fails Problem {
  claim succeeds == are_valid(settings)

  var names = Set<Text>()
  for at, setting in settings {
    invariant every name: Text {
      names.has(name) == settings[..at].any(other => other.name == name)
    }

    if not names.add(setting.name) { fail :repeated_name(setting.name) }
    if setting.level >= setting.values.size { fail :level_out_of_range(setting.name) }
    if Set.of(setting.values).size < setting.values.size { fail :repeated_value(setting.name) }
  }
}

// The declared settings, with the present value and the lock of each one that's kept.
pub fn revised(current: [Setting], declared: [Setting]) -> List<Setting> fails Problem {
  proved require are_valid(current)

  claim succeeds == can_revise(current, declared)
  claim if succeeds { are_valid(result) and was_revised(current, declared, result) }
  claim if are_valid(declared) and same_lists(current, declared) { succeeds and result == current }

  check(declared)
  declared.map(setting => {
    if find(current, setting.name) is some(at) {
      current[at].with_values(setting.values)
    } else {
      setting
    }
  })
}

fn Setting.with_values(self, values: [Int]) -> Setting fails Problem {
  proved require @level < @values.size and @values.all_distinct(value => value)

  claim succeeds == can_take_values(self, values)

  level = values.find(@value()) else fail :present_value_dropped(@name, @value())
  if not are_in_order(@levels_of(values)) { fail :values_reordered(@name) }
  Setting { ..self, values: copy values, level }
}

fn are_in_order(found: [Size?]) -> Bool {
  claim result == never_fall(found)

  var highest: Size = 0
  for at, each in found {
    invariant every done in 0..at {
      if found[done] is some(level) { level <= highest }
    }

    level = each else continue
    if level < highest { return false }
    highest = level
  }

  true
}

spec fn never_fall(found: [Size?]) -> Bool {
  every second in 0..found.size {
    every first in 0..second {
      if found[first] is some(low) and found[second] is some(high) { low <= high }
    }
  }
}

// The level that this setting has for each of these values, if any.
pub fn Setting.levels_of(self, values: [Int]) -> List<Size?> {
  proved require @values.all_distinct(value => value)

  claim result.size == values.size
    and every at, value in values { result[at] == @values.find(value) }

  var by_value = Map<Int, Size>()
  for level, value in @values { by_value[value] = level }
  values.map(value => by_value.get(value))
}

pub spec fn are_valid(settings: [Setting]) -> Bool {
  settings.all_distinct(setting => setting.name) and every setting in settings {
    setting.level < setting.values.size and setting.values.all_distinct(value => value)
  }
}

// The declaration is valid, and each setting that it keeps can take its new values.
pub spec fn can_revise(before: [Setting], declared: [Setting]) -> Bool {
  are_valid(declared) and every setting in declared {
    every earlier in before {
      earlier.name != setting.name or can_take_values(earlier, setting.values)
    }
  }
}

// The list has the setting's present value, and no two of its values in the other order.
spec fn can_take_values(setting: Setting, values: [Int]) -> Bool {
  setting.values.get(setting.level) is some(present)
    and values.has(present)
    and every second in 0..values.size {
      every first in 0..second {
        if setting.values.find(values[first]) is some(low)
            and setting.values.find(values[second]) is some(high) {
          low <= high
        }
      }
    }
}

// The settings are as declared, except that each one that's kept has the value and lock that it
// had.
pub spec fn was_revised(before: [Setting], declared: [Setting], after: [Setting]) -> Bool {
  same_lists(declared, after) and every at, setting in after {
    (setting == declared[at] or before.any(earlier => earlier.name == setting.name))
      and every earlier in before {
        if earlier.name == setting.name {
          setting.values.get(setting.level) == earlier.values.get(earlier.level)
            and setting.is_locked == earlier.is_locked
        }
      }
  }
}

// The same names and values, in the same order.
pub spec fn same_lists(before: [Setting], after: [Setting]) -> Bool {
  after.size == before.size and every at, setting in before {
    after[at].name == setting.name and after[at].values == setting.values
  }
}

// The level that a question about `chosen` means for this setting, if it has that value.
pub spec fn chosen_level(setting: Setting, chosen: Map<Text, Int>) -> Int? {
  if chosen.get(setting.name) is some(value) { setting.values.find(value) } else { setting.level }
}

// Each name in `chosen` is a setting's, and has one of that setting's values.
pub spec fn are_declared(chosen: Map<Text, Int>, settings: [Setting]) -> Bool {
  (every name, _ in chosen { settings.any(setting => setting.name == name) })
    and every setting in settings { chosen_level(setting, chosen) is not none }
}

// The map has each setting's present value under its name, and nothing else.
pub spec fn has_values_of(map: Map<Text, Int>, settings: [Setting]) -> Bool {
  map.size == settings.size
    and every setting in settings { map.get(setting.name) == setting.values.get(setting.level) }
}

// The same settings, each at the same value.
pub spec fn none_moved(before: [Setting], after: [Setting]) -> Bool {
  at_most_one_step(before, after)
    and every at, setting in before { after[at].level == setting.level }
}

// The same settings, of which at most one is at another value, which is a neighbor of its last.
pub spec fn at_most_one_step(before: [Setting], after: [Setting]) -> Bool {
  after.size == before.size and every at, setting in before {
    after[at].name == setting.name
      and after[at].values == setting.values
      and (after[at].level - setting.level).abs() <= 1
      and every other in 0..at {
        after[at].level == setting.level or after[other].level == before[other].level
      }
  }
}

pub spec fn same_locks(before: [Setting], after: [Setting]) -> Bool {
  after.size == before.size
    and every at, setting in before { after[at].is_locked == setting.is_locked }
}

// The named setting's lock is as given, and the others' are as they were.
pub spec fn lock_was_set(before: [Setting], after: [Setting], name: Str, is_locked: Bool) -> Bool {
  after.size == before.size and every at, setting in before {
    after[at].is_locked == if setting.name == name { is_locked } else { setting.is_locked }
  }
}
