// Why a call was refused. A refused call changes nothing. Each Text is a setting's name.
pub type Problem =
  | repeated_name(Text)
  | repeated_value(Text)
  | level_out_of_range(Text)
  | unknown_setting(Text)
  | unknown_value(Text, Int)
  | target_out_of_range
  | empty_rhythm
  | swing_out_of_range
  | no_round_in_play
  | present_value_dropped(Text, Int)
  | values_reordered(Text)
  | bounds_reversed(Text)
  | bound_dropped(Text, Int)

pub Problem is Shown {
  fn text(self) -> Text {
    match self {
      :repeated_name(name) => "two settings are named \"{name}\""
      :repeated_value(name) => "the setting \"{name}\" lists a value twice"
      :level_out_of_range(name) => "the setting \"{name}\" has no value at its starting level"
      :unknown_setting(name) => "no setting is named \"{name}\""
      :unknown_value(name, value) => "the setting \"{name}\" doesn't have the value {value}"
      :target_out_of_range => "the target must be above 0 and below 1"
      :empty_rhythm => "the rhythm needs at least one beat"
      :swing_out_of_range => "the swing must be 0 or more, and keep each chance between 0 and 1"
      :no_round_in_play => "there's no round to report, since none has begun or it was reported"
      :present_value_dropped(name, value) =>
        "the setting \"{name}\" must keep its present value, {value}"
      :values_reordered(name) =>
        "the setting \"{name}\" lists the values that it keeps in another order"
      :bounds_reversed(name) =>
        "the setting \"{name}\" lists the easiest value allowed after the hardest"
      :bound_dropped(name, value) => "the setting \"{name}\" must keep its bound, {value}"
    }
  }
}
