import challenge { Bounds, Keeper, Outcome, Pace, Setting }
import json { Json }
import ./earlier_saves { first_layout }

fn new_keeper() -> Keeper {
  Keeper.new(
    [
      Setting { name: "speed", values: [20, 25, 30, 40, 50], level: 2 },
      Setting { name: "seconds", values: [60, 45, 30], is_locked: true },
      Setting { name: "noise", values: [0, 1] },
    ],
    Pace { rhythm: [:easy, :normal, :hard] },
  )
}

test "a keeper that's saved and restored at every turn plays the same rounds" (
  outcomes: [Outcome],
) {
  var kept = new_keeper(), restored = new_keeper()
  for outcome in outcomes {
    restored = json.decode_saved<Keeper>(json.encode(restored))
    expect restored.next_round() == kept.next_round()
    restored = json.decode_saved<Keeper>(json.encode(restored))
    restored.report(outcome)
    kept.report(outcome)
  }

  expect json.encode(restored) == json.encode(kept)
}

test "a save can still be read after long streaks, and stays small" {
  var keeper = new_keeper()
  streak = each(1, 100, 20_000)
  for round in 0..60_000 {
    _ = keeper.next_round()
    keeper.report(if round / streak % 2 == 0 { :success } else { :failure })
    if round % 500 == 499 {
      restored = json.decode_saved<Keeper>(json.encode(keeper))
      expect restored == keeper
      keeper = restored
    }
  }

  expect json.encode(keeper).size < 1800
}

data Profile is Json { player: Text, keeper: Keeper }

test "a keeper can be a field of the caller's own save" {
  saved = json.encode(Profile { player: "Ada", keeper: new_keeper() })
  expect json.decode<Profile>(saved).keeper.settings == new_keeper().settings
}

test "a save that would break a rule is refused" {
  (good, bad) = each(
    (`"level":1`, `"level":3`),
    ("20,25,30", "20,25,20"),
    ("0.75", "1"),
    (`["normal"]`, "[]"),
    (`"next_beat":0`, `"next_beat":1`),
    ("0.04", `"NaN"`),
    (`"skill":1.1`, `"skill":1e300`),
    (`"step_cost":1.2`, `"step_cost":-1.2`),
    (`"steps":2`, `"steps":0`),
    (`"settings":[`, `"settings":[{"name":"noise","values":[0,1]},`),
    ("[[3.8,2.2],[2.2,2.3]]", "[[3.8]]"),
    ("3.8", "0.1"),
    ("3.8", "1e300"),
    ("2.3", "1e300"),
  )

  expect json.decode_saved<Keeper>(first_layout.replace(good, bad)) fails json.Error { .. }
}

test "the refusal of a save with a bad pacer names the fields at fault" {
  (good, bad, expected) = each(
    ("0.75", "1", `"pacer": breaks a rule on "pace"`),
    (`"next_beat":0`, `"next_beat":1`, `"pacer": breaks a rule on "pace" and "next_beat"`),
  )

  edited = first_layout.replace(good, bad)
  expect json.decode_saved<Keeper>(edited) fails refusal and "{refusal}" == expected
}

test "a save whose model is for a setting with other steps is refused" {
  (good, bad) = each(("20,25,30", "20,25,30,40"), ("20,25,30", "20,25"), (`"steps":2`, `"steps":1`))
  expect json.decode_saved<Keeper>(first_layout.replace(good, bad)) fails json.Error { .. }
}

test "a save with a great many settings and no model for them is refused promptly" {
  extra = List.filled_by(300_000, at => `{"name":"` + at.zero_pad(6) + `","values":[0]},`).join("")
  padded = first_layout.replace(`"settings":[`, `"settings":[` + extra)
  expect json.decode_saved<Keeper>(padded) fails json.Error { .. }
}

test "a save keeps uneven steps, and is refused unless it has them all, in order" {
  with_places = first_layout.replace("1.2}", `1.2,"places":[-1,0,2.5]}`)
  keeper = json.decode_saved<Keeper>(with_places)
  expect keeper.chance_at(Map.of_pairs([("speed", 30)])).is_near(0.130, 0.001)
  expect json.decode_saved<Keeper>(json.encode(keeper)) == keeper

  bad = each("", "0", "-1,0", "-1,0,1,2", "-1,2.5,0", "-1,0,1e300", `-1,0,"NaN"`)
  expect json.decode_saved<Keeper>(with_places.replace("-1,0,2.5", bad)) fails json.Error { .. }
}

test "a save keeps bounds, and is refused unless they fit its settings" {
  bounded = first_layout.replace(`"pacer"`, `"limits":[{"easiest":1,"hardest":2}],"pacer"`)
  expect json.decode_saved<Keeper>(bounded).bounds("speed") == Bounds { easiest: 25, hardest: 30 }

  bad = each(
    "",
    "\{},\{}",
    `{"easiest":-1}`,
    `{"easiest":3}`,
    `{"hardest":3}`,
    `{"easiest":2,"hardest":1}`,
  )

  edited = bounded.replace(`{"easiest":1,"hardest":2}`, bad)
  expect json.decode_saved<Keeper>(edited) fails json.Error { .. }
}

const with_evidence = first_layout.replace(
  "]]}}",
  `]]},"evidence":{"skill":1,"trials":[{"cost":9,"anchor":0.5,"upsets":2}],"covariance":[[3,1],[1,4]]}}`,
)

test "a save keeps its evidence, and is refused unless that fits its settings" {
  expect json.decode_saved<Keeper>(with_evidence).trouble() == "speed"
  (good, bad) = each(
    (`"cost":9`, `"cost":1e40`),
    (`"skill":1,`, `"skill":-1e40,`),
    (`"anchor":0.5`, `"anchor":2`),
    (`"upsets":2`, `"upsets":3`),
    ("[[3,1],[1,4]]", "[[3]]"),
    ("[[3,1],[1,4]]", "[[3,4],[4,4]]"),
    ("[[3,1],[1,4]]", "[[1e300,1],[1,4]]"),
    ("[[3,1],[1,4]]", "[[3,1],[1,1e300]]"),
    (`[{"cost":9,"anchor":0.5,"upsets":2}],"covariance":[[3,1],[1,4]]`, `[],"covariance":[[3]]`),
  )

  expect json.decode_saved<Keeper>(with_evidence.replace(good, bad)) fails json.Error { .. }
}
