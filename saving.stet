// A keeper's saved form, and the checks that a save has to pass as it's read.

part of challenge

internal data SavedKeeper {
  settings: List<Setting>,
  stage: Stage,
  // These three are left out until bounds need them.
  limits: List<Limits>? = none,
  earlier_room: Room? = none,
  has_jumped: Bool? = none,
  pacer: Pacer,
  model: SavedModel,
  evidence: SavedEvidence? = none,
}

pub SavedKeeper is Json { is_saved = true }

// A keeper can be saved as JSON, by itself or as a field of your own data. It's checked as it's
// read.
pub Keeper is StandIn {
  fn stand_in(self) -> SavedKeeper {
    SavedKeeper {
      settings: copy @settings,
      stage: @stage,
      limits: if @limits.all(each => each == Limits {}) { none } else { copy @limits },
      earlier_room: @earlier_room,
      has_jumped: if @has_jumped { true } else { none },
      pacer: copy @pacer,
      model: @model.to_saved(),
      evidence: if @evidence is some(shown) { shown.to_saved() } else { none },
    }
  }

  rejection =
    "must have valid settings and bounds, and a model that play with them could have led to"

  fn from_stand_in(take saved: SavedKeeper) -> Keeper? {
    settings.check(saved.settings) catch _ { return none }
    limits = saved.limits else List.filled(saved.settings.size, Limits {})
    if not bounding.all_fit(limits, saved.settings) { return none }
    restored = try Model.from_saved(saved.model)
    if restored.size() != saved.settings.size { return none }
    for at, setting in saved.settings {
      if not restored.has_steps(at, setting.values.size - 1) { return none }
    }

    var shown: Evidence? = none
    if saved.evidence is some(written) {
      checked = try Evidence.from_saved(written)
      if checked.size() != saved.settings.size { return none }
      shown = checked
    }

    Keeper {
      settings: saved.settings,
      stage: saved.stage,
      limits,
      earlier_room: saved.earlier_room,
      has_jumped: saved.has_jumped else false,
      pacer: saved.pacer,
      model: restored,
      evidence: shown,
    }
  }
}

// Whether a save would have all of the keeper's doubt and evidence, as it does unless rounding has
// spoiled them.
internal fn Keeper.is_stable(self) -> Bool {
  @model.is_stable() and if @evidence is some(shown) { shown.to_saved() is not none } else { true }
}

// Saving and loading, as a program writes them. They're here so that saved/ has a copy of the
// checks on a keeper, and `stet check` notices a change that would refuse an earlier save.
internal fn save(keeper: Keeper) -> Text {
  claim never panics

  json.encode(keeper)
}

internal fn load(saved: [u8]) -> Keeper fails json.Error {
  claim never panics

  json.decode_saved<Keeper>(saved)
}
