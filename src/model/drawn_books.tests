// Draws books from a seed. Generated values seldom make two faults meet, cancel or come to the
// right value. So these books are drawn from a few values, and each setup mostly stands on the shot
// before.
import random { Rng }
import ./model { Action, Aim, Limits, Number, Sight, Small, Values, modelled }

fn pick<T: Copy>(edit rng: Rng, choices: [T]) -> T { choices[rng.below(choices.size)] }

fn mostly<T: Copy>(edit rng: Rng, usual: T, odd: T) -> T {
  if rng.below(5) == 0 { odd } else { usual }
}

fn any_height(edit rng: Rng) -> Small? { pick<Small?>(edit rng, [none, 1, 2, 3]) }

fn any_aim(edit rng: Rng, below: Int) -> Aim {
  (number, circle) = (rng.below(below), pick(edit rng, [0, 0, 90]))
  pick<Aim>(edit rng, [:backsight(number, circle), :azimuth(circle, circle), :azimuth(270, circle)])
}

fn any_sight(edit rng: Rng, number: Number) -> Sight {
  (circle, target) = (pick(edit rng, [0, 90, 200]), any_height(edit rng))
  Sight { number, circle, tilt: 1, length: 1, target: mostly(edit rng, none, target) }
}

pub fn crowded_book(edit rng: Rng) -> List<Action> {
  var actions: List<Action> = [:shot(any_sight(edit rng, 2))]
  for station in 2..7 {
    usual = Values { station, height: 1, target: 2, aim: any_aim(edit rng, below: station) }
    odd = pick(edit rng, [
      Values { ..usual, station: rng.below(8) },
      Values { ..usual, height: none },
      Values { ..usual, target: none },
      Values { ..usual, aim: none },
      Values { ..usual, aim: :backsight(rng.below(8), 0) },
    ])

    stray = any_sight(edit rng, rng.below(8))
    early = mostly<Sight?>(edit rng, none, stray)
    actions.push(:setup(mostly(edit rng, usual, odd), early, any_sight(edit rng, station + 1)))
    for _ in 0..rng.below(4) {
      setup = u8(rng.below(station))
      actions.push(pick<Action>(edit rng, [
        :control(rng.below(8), 1 + rng.below(2), 1 + rng.below(2)),
        :shot(any_sight(edit rng, rng.below(8))),
        :correct(setup, rng.below(8), none, none, none),
        :correct(setup, none, any_height(edit rng), any_height(edit rng), none),
        :correct(setup, none, none, none, any_aim(edit rng, below: 8)),
      ]))
    }

    for _ in 0..rng.below(3) {
      limits = Limits { plan: rng.below(8), elevation: rng.below(8), growth: any_height(edit rng) }
      number = rng.below(station + 2)
      actions.push(
        mostly<Action>(edit rng, :check(any_sight(edit rng, number)), :tolerance(limits))
      )
    }
  }

  actions
}

// A book has from a quarter to all of its shots struck.
pub fn any_strikes(edit rng: Rng, actions: [Action]) -> Set<Int> {
  one_in = pick(edit rng, [1, 2, 3, 3, 4, 4])
  var strikes = Set<Int>()
  for line in 1..=modelled(actions).lines.size {
    if rng.below(one_in) == 0 { _ = strikes.add(line) }
  }

  strikes
}

pub fn struck_book(seed: u64) -> List<Text> {
  var rng = random.new(seed)
  actions = crowded_book(edit rng)
  modelled(actions, any_strikes(edit rng, actions)).lines
}
