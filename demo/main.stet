// A typing tutor, played by a simulated pupil who is easily distracted and slowly improves.

import challenge { Keeper, Outcome, Pace, Round, Setting }
import random

const lessons = 10
const rounds_per_lesson = 40

fn new_keeper() -> Keeper {
  Keeper.new(
    [
      Setting { name: "speed", values: [20, 25, 30, 35, 40, 45, 50, 55, 60, 65, 70] },
      Setting { name: "distractions", values: [0, 1, 2, 3, 4, 5, 6, 7, 8] },
      Setting { name: "hints", values: [5, 4, 3, 2, 1, 0] },
    ],
    Pace { target: 0.75, rhythm: [:easy, :normal, :hard, :normal] },
  )
}

// This stands in for your game and its player. The keeper only ever sees the outcomes.
type Pupil { skill: F64, rng: random.Rng }

fn Pupil.play(edit self, round: Round) -> Outcome {
  strain = 0.08 * F64(round.values["speed"])
    + 1.2 * F64(round.values["distractions"])
    - 0.5 * F64(round.values["hints"])

  @skill += 0.015
  if @rng.chance(1.0 / (1.0 + (strain - @skill).exp())) { :success } else { :failure }
}

fn main() {
  var keeper = new_keeper(), pupil = Pupil { skill: 3.0, rng: random.new(1) }
  Console.print(
    "lesson  {"rounds (x failed)".pad_end(rounds_per_lesson)}  won  speed  distractions  hints  trouble"
  )

  for lesson in 1..=lessons {
    var outcomes = List<Outcome>()
    for _ in 0..rounds_per_lesson {
      outcome = pupil.play(keeper.next_round())
      keeper.report(outcome)
      outcomes.push(outcome)
    }

    Console.print(summary(lesson, outcomes, keeper))
  }
}

fn summary(lesson: Int, outcomes: [Outcome], keeper: Keeper) -> Text {
  marks = outcomes.map(outcome => if outcome is :success { "." } else { "x" }).join("")
  percent = 100 * outcomes.count(outcome => outcome is :success) / outcomes.size
  values = keeper.settings.map(setting => "{setting.value()}".pad_start(setting.name.size))
  trouble = keeper.trouble() else "unclear"
  "{"{lesson}".pad_start(6)}  {marks}  {percent}%  {values.join("  ")}  {trouble}"
}
