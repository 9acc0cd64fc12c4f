// Plants one mistake in a sound traverse, so the right cause is known without any rule for tracing.
import ./entries { entries_of }
import /src/helpers { Compared, old_positions, replay_of }

type Turn = Int where 150 <= it <= 210
type SetupIndex = Int where 1 <= it <= 4

// Something that looks like a fault, but moves no point.
type Decoy =
  | rebooked          // A correction gives the same height and direction.
  | raised(Tenths)    // A correction raises the instrument and the target alike.
  | leftover_heights  // Neither height is booked, and the last setup's are out by the same amount.
  | repeated_shot     // The shot's line is entered twice.

type Tenths = Int where 1 <= it <= 9

data Leg { turn: Turn, has_backsight: Bool, decoy: Decoy? }

table Plant       | cause: Str {
  wrong_station   | "corrected station"
  wrong_direction | "corrected direction"
  wrong_height    | "corrected instrument height"
  wrong_target    | "corrected target height"
  no_station      | "leftover station"
  no_direction    | "leftover direction"
  no_height       | "leftover instrument height"
  no_target       | "leftover target height"
  reused_number   | "reused number"
  struck_shot     | "struck shot"
}

const marks = "control 0 0 0 5\ncontrol 1 50 1 6\ncontrol 2 100 0 7\ncontrol 99 -900 700 8\n"

// Setup N stands on point N + 2, may sight point N, and shoots point N + 3.
fn leg_text(index: Int, leg: Leg, plant: Plant?) -> Text {
  var station = " on {index + 2}", height = " height 1.{index}", target = " target 2.{index}"
  var direction = if leg.has_backsight {
    "backsight {index} {index}-00-00"
  } else {
    "azimuth 170-00-00 {index}-00-00"
  }

  right = "correct S{index}{station}{height}{target} {direction}"
  var after: Text = if plant is none { "" } else { right }
  match plant {
    some(:wrong_station) => station = " on 99"
    some(:wrong_direction) => direction = "azimuth 5-00-00 0-00-00"
    some(:wrong_height) => height = " height 9"
    some(:wrong_target) => target = " target 9"
    some(:no_station) => station = " on 77"
    some(:no_direction) => direction = "backsight 77 0-00-00"
    some(:no_height) => height = ""
    some(:no_target) => target = ""
    some(:reused_number) => after = "control {index + 3} 800 -600 9"
    some(:struck_shot) => after = "struck shot {index + 3} 90-00-00 80-00-00 900"
    none => {}
  }

  // Equal legs could double back onto a backsight, and that would be a second fault.
  var shot = "shot {index + 3} {leg.turn}-00-30 88-00-00 {40 + index}"
  match leg.decoy {
    some(:rebooked) => {
      same = if leg.has_backsight { "" } else { " azimuth 10-00-00 {index + 200}-00-00" }
      after += "\ncorrect S{index} height 1.{index}{same}"
    }
    some(:raised(tenths)) => after += "\ncorrect S{index} height 11.{tenths} target 12.{tenths}"
    some(:leftover_heights) => {
      after += "\ncorrect S{index}{height}{target}"
      height = ""
      target = ""
    }
    some(:repeated_shot) => shot = "{shot}\n{shot}"
    none => {}
  }

  "setup S{index}{station}{height}{target}\n{direction}\n{shot}\n{after}\n"
}

// Heights cancel only where both are sound, so these decoys would be real faults by the mistake.
fn is_harmless(decoy: Decoy?, index: Int, at: Int) -> Bool {
  match decoy {
    some(:raised(_)) => index != at
    some(:leftover_heights) => index != 0 and index != at and index != at + 1
    else => true
  }
}

fn traverse(legs: [Leg], at: Int, plant: Plant?) -> Text {
  var text = copy marks
  for index, leg in legs {
    decoy = if is_harmless(leg.decoy, index, at) { leg.decoy } else { none }
    text += leg_text(index, Leg { ..leg, decoy }, if index == at { plant } else { none })
  }

  text
}

test "one mistake moves the points after it, and is the only cause of each" (
  legs: [Leg; 6],
  at: SetupIndex,
) {
  for plant in Plant.all {
    compared = Compared.of(traverse(legs, at, plant))
    moves = compared.comparison.moves
    expect moves.map(move => Int(move.number))
      == [3, 4, 5, 6, 7, 8].filter(number => number >= at + 3)
    for move in moves {
      expect move.causes.size == 1
      text = compared.describe(move.causes)[0]
      expect text.starts_with(plant.cause)
      expect text.contains(match plant {
        :reused_number => "overwrote point {at + 3}"
        :struck_shot => "as point {at + 3}"
        else => "setup S{at} "
      })

      expect text.contains("carried") == (move.number > at + 3)
    }
  }
}

// The other job shoots point 52 from a short backsight, which a reused number has slipped sideways.
test "another job in the book changes no point's causes, however slight its own fault" (
  legs: [Leg; 6],
  at: SetupIndex,
  plant: Plant,
) {
  text = traverse(legs, at, plant)
  alone = Compared.of(text).comparison.moves
  for slip in ["0.1", "0.0001", "0.00000002", "0.000000005"] {
    other_job = """
      control 50 0 0 0
      control 51 0.001 0 0
      control 51 0.001 {slip} 0
      setup Other on 50 height 1 target 1
      backsight 51 0-00-00
      shot 52 0-00-00 90-00-00 1000
      """

    moves = Compared.of(text + other_job).comparison.moves
    expect moves.filter(move => move.number < 50) == alone
    expect moves.last() is some(move) and move.number == 52 and move.causes.size == 1
  }
}

test "a book with no mistake has the old module's coordinates, to the last bit" (legs: [Leg; 6]) {
  text = traverse(legs.map(leg => Leg { ..leg, decoy: none }), 0, none)
  (reduced, positions) = (replay_of(text).survey, old_positions(text))
  expect positions.size == 10
  for number, position in positions { expect reduced.position(number) == position }
}

type Overwrite = control | shot | struck_shot

// From one leg of a straight traverse, a line overwrites any earlier point with any of the
// traverse's, perhaps higher. So the next setup's backsight can land on its station.
test "the one line that's wrong in a book is a cause of every move" (
  leg: SetupIndex,
  form: Overwrite,
  is_higher: Bool,
) {
  for number in 0..=leg + 1 {
    for onto in 0..=5 {
      var lines: List<Text> = ["control 0 0 0 0", "control 1 10 0 0"], wrong_line = 0
      for at in 1..=5 {
        lines += [
          "setup S{at} on {at} height 2 target 2",
          "backsight {at - 1} {at}-00-00",
          "shot {at + 1} {at + 180}-00-00 90-00-00 10",
        ]

        if at != leg { continue }
        (circle, steps) = if onto < at { (at, at - onto) } else { (at + 180, onto - at) }
        sight = if steps == 0 { "0-00-00 1" } else { "90-00-00 {steps * 10}" }
        shot = "shot {number} {circle}-00-00 {sight}{if is_higher { " target 1" } else { "" }}"
        lines.push(match form {
          :control => "control {number} {onto * 10} 0 {if is_higher { 1 } else { 0 }}"
          :shot => shot
          :struck_shot => "struck {shot}"
        })

        wrong_line = lines.size
      }

      for _, causes in entries_of(lines) {
        expect causes.any(cause => "{cause.cut(',').0} ".contains("line {wrong_line} "))
      }
    }
  }
}
