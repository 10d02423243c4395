// What was wrong with a motion that wasn't made.
part of near_miss

// What was wrong with a motion, if it was just one thing. `records` are those that may have cut
// its time short, and `explained` is the length of the motion that came out instead.
fn Review.slip(
  self,
  command: Command<Button, Action>,
  timing: Timing,
  records: [Record<Button, Action>],
  explained: Int,
) -> Reason<Action>? {
  motion = command.motion
  if fewest(@margin, less => @would_match(command, with_shorter_charges(motion, less), timing))
      is some(frames) {
    return :short_charge(frames)
  }

  if @mistiming(command, timing, records) is some(reason) { return reason }
  if motion.is_strict and @would_match(command, Motion { ..motion, is_strict: false }, timing) {
    return :stray_direction
  }

  if @lateness(command, timing) is some(frames) { return :pressed_late(frames) }
  :missed(try @missed_step(command, timing, explained))
}

// This, `lateness` and `missed_step` are inline so that the prover can see that their frames don't
// overflow.
inline fn Review.mistiming(
  self,
  command: Command<Button, Action>,
  timing: Timing,
  records: [Record<Button, Action>],
) -> Reason<Action>? {
  slow = fewest(@margin, extra => command.has_motion(@trail, Timing {
    ..timing,
    start_from: timing.start_from - extra,
  }))

  if slow is some(frames) { return :too_slow(frames) }
  if command.buttons.is_empty() { return none }

  early = fewest(@margin, extra => command.has_motion(@trail, Timing {
    ..timing,
    finish_by: timing.finish_by + extra,
  }))

  // An action that took a press before the motion's end may have had to wait for a recovery or a
  // freeze. A later press couldn't count on that wait.
  finish = timing.finish_by + (try early)
  var deadline = timing.finish_by
  for record in records {
    if record.taker is some(taker) and record.outcome.frame() is some(frame) and frame < finish {
      deadline = min(deadline, max(taker.ready, timing.press))
    }
  }

  if finish - deadline <= @margin { :pressed_early(finish - deadline) } else { none }
}

// How much sooner the press should have come. Waiting uses up the window as well as `late`, so this
// moves the press, and doesn't widen either.
inline fn Review.lateness(self, command: Command<Button, Action>, timing: Timing) -> Frames? {
  if command.buttons.is_empty() { return none }
  for frames in 1..=min(@margin, timing.press) {
    if command.has_motion(@trail, timing.earlier_by(frames)) { return frames }
  }

  none
}

fn Review.would_match(
  self,
  command: Command<Button, Action>,
  take motion: Motion,
  timing: Timing,
) -> Bool {
  Command { ..command, motion }.has_motion(@trail, timing)
}

fn with_shorter_charges(motion: Motion, less: Frames) -> Motion {
  steps = motion.steps.map(step => if step is :charge(direction, frames) {
    Step.charge(direction, max(frames - less, 0))
  } else {
    step
  })

  Motion { ..motion, steps }
}
