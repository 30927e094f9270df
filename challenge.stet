// Adjusts several difficulty settings to hold a person's success rate near a target.

pub module

import ./logistic
import ./model { Model }
import ./pacing
import ./problem
import ./settings

pub type Pace = pacing.Pace
pub type Problem = problem.Problem
pub type Setting = settings.Setting

// Keeps the level of challenge for one person.
pub type Keeper { pub readonly settings: List<Setting>, pub readonly pace: Pace, model: Model }
  claim settings.are_valid(@settings)
  claim @model.size() == @settings.size

// Until it learns better, a keeper supposes that the settings' starting levels are about right.
pub fn Keeper.new(take declared: List<Setting>, take pace: Pace = Pace {}) -> Keeper fails Problem {
  claim if succeeds { result.settings == old declared }

  settings.check(declared)
  pacing.check(pace)
  steps = declared.map(setting => Size(setting.values.size - 1))
  first_guess = Model.new(steps, settings.levels(declared), logistic.log_odds(pace.target))
  Keeper { settings: declared, pace, model: first_guess }
}

// The person's chance of success, from 0 to 1, if the named settings had these values and the
// others stayed as they are.
pub fn Keeper.chance_at(self, values: Map<Text, Int>) -> F64 fails Problem {
  claim if succeeds { 0.0 <= result <= 1.0 }

  @model.chance(settings.levels_in(@settings, values))
}

// Harder settings are never given a better chance, whatever has been reported.
pub proof fn harder_is_never_likelier(
  keeper: Keeper,
  easier: Map<Text, Int>,
  harder: Map<Text, Int>,
) {
  require every setting in keeper.settings {
    settings.chosen_level(setting, easier) is some(low)
      and settings.chosen_level(setting, harder) is some(high)
      and low <= high
  }

  claim if keeper.chance_at(easier) returns better and keeper.chance_at(harder) returns worse {
    worse <= better
  }

  if settings.levels_in(keeper.settings, easier) returns low
      and settings.levels_in(keeper.settings, harder) returns high {
    model.harder_is_never_likelier(keeper.model, low, high)
  }
}
