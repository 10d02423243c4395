// Motions, and finding them in the trail of directions around a press.
import ./direction { Direction }
import ./motion_rule { Trial, is_met, start_of, takes }
import ./trail { Trail }

part proofs/motion

pub type Frames = Size

// One position of a motion. `at` takes just that direction, and `toward` also takes its diagonals.
// `charge` is `toward`, held for at least this many frames in a row.
pub type Step = at(Direction) | toward(Direction) | charge(Direction, Frames)

internal fn Step.direction(self) -> Direction {
  :at(direction) | :toward(direction) | :charge(direction, _) = self
  direction
}

Step is Shown {
  fn text(self) -> Text {
    match self {
      :at(direction) | :toward(direction) => direction.arrow
      :charge(direction, _) => "the {direction.arrow} charge"
    }
  }
}

// Positions to pass through in order, with the stick moving between each and the next.
pub data Motion {
  steps: List<Step> = [],

  // How long before the press the stick may have last been at the first step.
  window: Frames = 15,

  // How long after the stick was last at the final step, and how long before it gets there, the
  // press may come.
  late: Frames = 8,
  early: Frames = 2,

  // How many steps may be missed. The first, the last and charges never may.
  skips: Size = 0,

  // Whether a direction that no step takes spoils the motion.
  is_strict: Bool = false,
}

// A roll of the stick, such as a quarter circle.
pub fn Motion.roll(directions: [Direction], window: Frames = 15, skips: Size = 0) -> Motion {
  Motion { steps: directions.map(direction => Step.at(direction)), window, skips }
}

// Holding one direction, and then moving to another.
pub fn Motion.charge(hold: Direction, frames: Frames, release: Direction) -> Motion {
  Motion { steps: [:charge(hold, frames), :toward(release)], window: 10 }
}

// Two taps, as for a dash. It's strict so that walking and then rolling to forward isn't one.
pub fn Motion.double_tap(direction: Direction, window: Frames = 10) -> Motion {
  Motion { steps: [:at(direction), :at(:neutral), :at(direction)], window, is_strict: true }
}

// Holding a direction on the frame of the press, as for a crouching kick.
pub fn Motion.holding(direction: Direction) -> Motion {
  Motion { steps: [:toward(direction)], late: 0, early: 0 }
}

// The frames on which a motion has to happen for one press. Each limit is inclusive.
pub data Timing { press: Int, start_from: Int, finish_from: Int, finish_by: Int }

internal fn Timing.finishing_by(self, frame: Int) -> Timing {
  Timing { ..self, finish_by: min(@finish_by, frame) }
}

internal fn Timing.earlier_by(self, frames: Frames) -> Timing {
  Timing {
    press: @press - frames,
    start_from: @start_from - frames,
    finish_from: @finish_from - frames,
    finish_by: @finish_by - frames,
  }
}

internal fn Motion.timing(self, press: Size) -> Timing {
  Timing {
    press,
    start_from: press - @window,
    finish_from: press - @late,
    finish_by: press + @early,
  }
}

// Whether the stick made this motion in time.
internal fn Motion.is_made(self, trail: Trail, timing: Timing) -> Bool {
  spec trial = Trial { motion: self, timing, all: trail.all }
  spec is_exact = timing.is_remembered(trail)
  claim if is_exact { result == trial.is_made() }
  claim never panics

  final = @steps.last() else return true
  (earliest, latest) = @frames_to_search(trail, timing)
  proof if is_exact { search_starts(trial, earliest, latest) }
  before_final =
    final.latest_start(trail, max(earliest, timing.finish_from), latest) else return false

  // The search goes backward and puts each step as late as it can, which leaves the most room for
  // the ones before it. starts[n] is where the steps so far begin if up to n of them are missed.
  var starts = List.filled(min(@skips, @steps.size) + 1, some(before_final))
  for index in reverse 0..@steps.size - 1 {
    invariant if is_exact { is_searching(trial, index, starts) }
    invariant any start in starts { start is not none }
    invariant every start in starts { 0 <= (start else 0) and (start else latest) <= latest }

    step = @steps[index]
    may_skip = index > 0 and step is not :charge(_, _)
    spec before = starts
    for missed in reverse 0..starts.size {
      invariant starts.size == before.size and every at in 0..missed { starts[at] == before[at] }
      invariant every start in starts { 0 <= (start else 0) }
      invariant every done in missed..starts.size {
        starts[done] == next_start(trial, index, earliest, before, done)
      }

      if starts[missed] is some(next) {
        starts[missed] = step.latest_start(trail, earliest, next - 1)
      }

      if may_skip and missed > 0 { starts[missed] = later(starts[missed], starts[missed - 1]) }
    }

    proof if is_exact {
      search_goes_on(trial, index, earliest, latest, before, starts)
    }

    if starts.all(start => start is none) { return false }
  }

  true
}

// The first and last frame that steps may be on. For a strict motion, they stop at the stray
// directions on either side of the press.
fn Motion.frames_to_search(self, trail: Trail, timing: Timing) -> (Int, Int) {
  spec trial = Trial { motion: self, timing, all: trail.all }
  claim result.0 >= timing.start_from and result.1 <= timing.finish_by
  claim result.0 >= trail.start and result.1 < trail.end
  claim if timing.is_remembered(trail) { has_range(trial, result.0, result.1) }

  var earliest = max(timing.start_from, trail.start), latest = min(timing.finish_by, trail.end - 1)
  if not @is_strict { return (earliest, latest) }
  spec first = earliest
  for frame in earliest..latest + 1 {
    invariant first <= earliest <= frame
      and (earliest == first or (earliest <= timing.press and trial.is_spoiled(earliest - 1)))
    invariant every at in earliest..frame { not trial.is_spoiled(at) }

    if @steps.any(step => step.accepts(trail.direction(frame))) { continue }
    if frame <= timing.press { earliest = frame + 1 }
    if frame >= timing.press { return (earliest, frame - 1) }
  }

  (earliest, latest)
}

internal fn Step.accepts(self, held: Direction) -> Bool {
  claim result == takes(self, held)

  match self {
    :at(direction) => held == direction
    :toward(direction) | :charge(direction, _) => held.includes(direction)
  }
}

// Finds the last frame in a range on which this step is met, and returns the frame on which it
// began. The step before it has to be met earlier than that.
fn Step.latest_start(self, trail: Trail, earliest: Int, latest: Int) -> Int? {
  claim if result is some(start) { 0 <= start <= latest }
  claim if trail.start <= earliest and latest < trail.end {
    result == last_start(self, trail.all, earliest, latest)
  }

  for frame in reverse max(earliest, trail.start)..min(latest, trail.end - 1) + 1 {
    invariant if trail.start <= earliest and latest < trail.end {
      last_start(self, trail.all, earliest, latest)
        == last_start(self, trail.all, earliest, frame - 1)
    }

    if not @accepts(trail.direction(frame)) { continue }
    :charge(direction, frames) = self else return trail.arrival(frame)
    if trail.charge(direction, frame) >= frames {
      return min(trail.arrival(frame), frame - frames + 1)
    }
  }

  none
}

fn later(a: Int?, b: Int?) -> Int? {
  if a is some(first) and b is some(second) { max(first, second) } else { a else b }
}

// Whether the trail has every frame that a motion with this timing could be on.
pub spec fn Timing.is_remembered(self, trail: Trail) -> Bool {
  trail.start <= max(@start_from, 0) and @start_from <= @press <= @finish_by
}
