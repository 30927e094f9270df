// Which refusal a call with several mistakes gets, and how each refusal reads.

import challenge { Bounds, Keeper, Pace, Problem, Setting }
import ./fixtures { speed, speeds }

test "a new keeper is refused for its settings, then its target, then its rhythm" {
  expect Keeper.new([speed, speed], Pace { target: 1.0 }) fails :repeated_name("speed")
  expect Keeper.new([Setting { ..speeds([20, 20]), level: 2 }]) fails :level_out_of_range("speed")

  pace = Pace { target: 1.0, rhythm: [], swing: -1.0 }
  expect Keeper.new([speed], pace) fails :target_out_of_range
  expect Keeper.new([speed], Pace { ..pace, target: 0.75 }) fails :empty_rhythm
}

test "bounds are refused for their easiest value first" {
  var keeper = Keeper.new([speed])
  bounds = Bounds { easiest: 45, hardest: 25 }
  expect keeper.set_bounds("speed", bounds) fails :unknown_value("speed", 45)
}

test "a revision is refused for a present value, and then for its order, before a bound" {
  var keeper = Keeper.new([speed])
  keeper.set_bounds("speed", Bounds { hardest: 40 })
  expect keeper.revise([speeds([50, 20])]) fails :present_value_dropped("speed", 30)
  expect keeper.revise([speeds([50, 30, 20])]) fails :values_reordered("speed")
}

fn message(problem: Problem) -> Text { "{problem}" }

test message {
  :repeated_name("speed")             => `two settings are named "speed"`
  :repeated_value("speed")            => `the setting "speed" lists a value twice`
  :level_out_of_range("speed")        => `the setting "speed" has no value at its starting level`
  :unknown_setting("timer")           => `no setting is named "timer"`
  :unknown_value("speed", 21)         => `the setting "speed" doesn't have the value 21`
  :target_out_of_range                => "the target must be above 0 and below 1"
  :empty_rhythm                       => "the rhythm needs at least one beat"
  :swing_out_of_range                 => "the swing must be 0 or more, and keep each chance between 0 and 1"
  :no_round_in_play                   => "there's no round to report, since none has begun or it was reported"
  :present_value_dropped("speed", 30) => `the setting "speed" must keep its present value, 30`
  :values_reordered("speed")          => `the setting "speed" lists the values that it keeps in another order`
  :bounds_reversed("speed")           => `the setting "speed" lists the easiest value allowed after the hardest`
  :bound_dropped("speed", 40)         => `the setting "speed" must keep its bound, 40`
}
