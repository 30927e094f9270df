// Draws calls, and checks each round against a plain record of the bounds that were accepted.

import challenge { Bounds, Keeper, Outcome, Pace, Setting }
import json
import random { Rng }

const names: List<Text> = ["a", "b", "c"]

// Every list is some of 0 to 7, in order, so a larger value is a harder one.
fn is_too_easy(value: Int, bounds: Bounds) -> Bool { value < (bounds.easiest else 0) }

fn is_too_hard(value: Int, bounds: Bounds) -> Bool { value > (bounds.hardest else 7) }

data Game { keeper: Keeper, bounds: Map<Text, Bounds>, rng: Rng }

fn Game.bounds_of(self, name: Str) -> Bounds { @bounds.get(name) else Bounds {} }

fn Game.setting(self, name: Str) -> Setting? { @keeper.settings.first_where(it => it.name == name) }

fn any_declaration(edit rng: Rng) -> List<Setting> {
  var declared = List<Setting>()
  for name in names {
    values = [0, 1, 2, 3, 4, 5, 6, 7].filter(_ => rng.chance(0.8))
    if values.is_empty() or rng.chance(0.1) { continue }
    declared.push(Setting { name, values, level: rng.below(values.size) })
  }

  rng.shuffle(edit declared)
  declared
}

fn any_end(edit rng: Rng) -> Int? {
  if rng.chance(0.4) { none } else { rng.below(8) }
}

fn named_values(bounds: Bounds) -> List<Int> {
  [bounds.easiest, bounds.hardest].filter_map(end => end)
}

fn Game.set_bounds(edit self) {
  name = names[@rng.below(3)]
  bounds = Bounds { easiest: any_end(edit @rng), hardest: any_end(edit @rng) }
  values = named_values(bounds)
  is_valid = @setting(name) is some(setting)
    and values.all(value => setting.values.has(value))
    and values.is_sorted()

  before = copy @keeper
  @keeper.set_bounds(name, bounds) catch problem {
    expect not is_valid and "{problem}".contains("\"{name}\"") and @keeper == before
    return
  }

  expect is_valid and @keeper.settings == before.settings and @keeper.trouble() == before.trouble()
  for setting in before.settings {
    for value in setting.values {
      asked: Map<Text, Int> = Map.of_pairs([(setting.name, value)])
      expect @keeper.chance_at(asked) == before.chance_at(asked)
    }
  }

  if bounds == @bounds_of(name) { expect @keeper == before }
  @bounds[name] = bounds
}

fn Game.revise(edit self) {
  declared = any_declaration(edit @rng)
  var missing = List<(Text, Int)>()
  for setting in declared {
    earlier = @setting(setting.name) else continue
    for value in named_values(@bounds_of(setting.name)) + [earlier.value()] {
      if not setting.values.has(value) { missing.push((setting.name, value)) }
    }
  }

  before = copy @keeper
  @keeper.revise(declared) catch problem {
    expect problem is :bound_dropped(name, value) | :present_value_dropped(name, value)
      and missing.has((name, value))

    expect @keeper == before
    return
  }

  expect missing.is_empty()
  @bounds.retain((name, _) => declared.any(setting => setting.name == name))
}

fn Game.begin_round(edit self) {
  before = copy @keeper
  round = @keeper.next_round()
  var steps = 0, could_come_in = false, came_in = false
  for at, setting in before.settings {
    bounds = @bounds_of(setting.name)
    (from, to) = (setting.value(), round.values[setting.name])
    steps += (@keeper.settings[at].level - setting.level).abs()

    // Nothing leaves its bounds, or gets further from them.
    if is_too_easy(to, bounds) { expect to >= from }
    if is_too_hard(to, bounds) { expect to <= from }
    if before.stage is :reported(:failure) { expect to <= from }
    if setting.is_locked or before.stage is :playing {
      expect to == from
    } else if is_too_hard(from, bounds) {
      could_come_in = true
      came_in = came_in or to < from
      if before.stage is :not_started { expect to == bounds.hardest }
    } else if is_too_easy(from, bounds) {
      could_come_in = could_come_in or before.stage is not :reported(:failure)
      came_in = came_in or to > from
      if before.stage is :not_started { expect to == bounds.easiest }
    } else if before.stage is :not_started {
      expect to == from
    }
  }

  expect came_in == could_come_in and (steps <= 1 or before.stage is :not_started)
}

fn Game.toggle_lock(edit self) {
  setting = copy (@setting(names[@rng.below(3)]) else return)
  if setting.is_locked { @keeper.unlock(setting.name) } else { @keeper.lock(setting.name) }
}

test "settings come inside their bounds when they can, and stay there, whatever is called" {
  var rng = random.new(each(0..200))
  keeper = Keeper.new(any_declaration(edit rng), Pace { rhythm: [:easy, :normal, :hard] })
  var game = Game { keeper, bounds: Map(), rng }
  for _ in 0..game.rng.below(4) { game.set_bounds() }
  for _ in 0..200 {
    match game.rng.below(12) {
      0 | 1 => game.set_bounds()
      2 => game.revise()
      3 => game.toggle_lock()
      4 => game.keeper = json.decode_saved<Keeper>(json.encode(game.keeper))
      5 => game.begin_round()
      else => {
        game.begin_round()
        game.keeper.report(Outcome.all[game.rng.below(2)])
      }
    }

    for setting in game.keeper.settings {
      expect game.keeper.bounds(setting.name) == game.bounds_of(setting.name)
    }
  }
}
