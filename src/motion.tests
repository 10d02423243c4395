import /tests/keypad { directions }
import /tests/plain_motion

fn is_made_at(motion: Motion, held: [Direction], press: Size) -> Bool {
  var recent = Trail()
  for direction in held { recent.record(direction) }
  motion.is_made(recent, motion.timing(press))
}

// Each digit is a frame, and the press is on the one before the *.
fn Motion.fits(self, frames: Str) -> Bool {
  star = frames.find('*') else panic("there's no press")
  is_made_at(self, directions(frames.replace("*", "")), star - 1)
}

const quarter_circle = Motion.roll([:down, :down_forward, :forward])

test "a roll needs its steps in order, and forgives strays between them" {
  expect quarter_circle.fits(each("236*", "222336666*", "21356*", "2369*"))
  expect not quarter_circle.fits(each("26*", "36*", "23*", "326*", "632*"))
}

test "the window runs from the last frame at the first step to the press" {
  quick = Motion { ..quarter_circle, window: 4 }
  expect quick.fits("22222223336*")
  expect not quick.fits("233336*")
}

test "the press may be a little early or late" {
  motion = Motion { ..quarter_circle, early: 2, late: 3 }
  expect motion.fits("23*36") and not motion.fits("23*336")
  expect motion.fits("236555*") and not motion.fits("2365555*")
}

test "only inner steps may be skipped" {
  half_circle = Motion.roll(directions("41236"), skips: 1)
  expect half_circle.fits(each("41236*", "4236*", "4136*", "4126*"))
  expect not half_circle.fits(each("426*", "1236*", "4123*"))
}

test "a charge needs every one of its frames" {
  motion = Motion { ..Motion.charge(:back, 4, :forward), skips: 9 }
  expect motion.fits(each("44446*", "1147553*", "444454456*"))
  expect not motion.fits(each("4446*", "445446*", "64444*"))
}

test "a double tap isn't found in other movement" {
  dash = Motion.double_tap(:forward)
  expect dash.fits("26656*")
  expect not dash.fits(each("666*", "65236*", "65456*", "6562*"))
}

test "one position doesn't count as two steps" {
  motion = Motion { steps: [:toward(:down), :toward(:forward)] }
  expect motion.fits("23*") and not motion.fits("3333*")
}

test "a held direction has to be there on the frame of the press" {
  crouching = Motion.holding(:down)
  expect crouching.fits("1*") and not crouching.fits("25*2")
}

// With few directions and short times, generated motions are often made.
type Spot = Int where 0 <= it <= 3
type Few = Int where 0 <= it <= 3
type Window = Int where 0 <= it <= 12
type StepPlan = at(Spot) | toward(Spot) | charge(Spot, Few)

const spots: [Direction; 4] = [:down, :down_forward, :forward, :neutral]

test "the search agrees with trying every placement" (
  plans: [StepPlan; 5],
  path: [Spot; 12],
  window: Window,
  late: Few,
  early: Few,
  skips: Few,
  is_strict: Bool,
) {
  steps = plans.map(plan => match plan {
    :at(spot) => Step.at(spots[spot])
    :toward(spot) => Step.toward(spots[spot])
    :charge(spot, frames) => Step.charge(spots[spot], frames)
  })

  held = path.map(spot => spots[spot])
  for length in 0..=steps.size {
    motion = Motion { steps: steps[..length], window, late, early, skips, is_strict }
    for press in 0..held.size {
      expect is_made_at(motion, held, press) == plain_motion.is_made(motion, held, press)
    }
  }
}
