// What was wrong with a motion that wasn't made.
part of near_miss

// The first of these that would have made the motion, had it alone been put right.
fn Try.slip(self) -> Reason<Action>? {
  if @charge_shortfall() is some(frames) { return :short_charge(frames) }
  if @slowness() is some(frames) { return :too_slow(frames) }
  if @earliness() is some(frames) { return :pressed_early(frames) }
  if @has_strayed() { return :stray_direction }
  if @lateness() is some(frames) { return :pressed_late(frames) }
  :missed(try @missed_step())
}

// How much longer the charges had to be held.
fn Try.charge_shortfall(self) -> Frames? {
  fewest(@margin, less => @would_match(with_shorter_charges(@command.motion, less)))
}

// How much longer the window had to be.
fn Try.slowness(self) -> Frames? {
  fewest(@margin, extra => @command.has_motion(@trail, Timing {
    ..@timing,
    start_from: @timing.start_from - extra,
  }))
}

// How much later the press should have come.
fn Try.earliness(self) -> Frames? {
  if @command.buttons.is_empty() { return none }
  needed = try fewest(@margin, extra => @command.has_motion(@trail, Timing {
    ..@timing,
    finish_by: @timing.finish_by + extra,
  }))

  // An action that took a press before the motion's end may have had to wait for a recovery or a
  // freeze. A later press couldn't count on that wait.
  finish = @timing.finish_by + needed
  var deadline = @timing.finish_by
  for cutoff in @presses.cutoffs {
    if cutoff.frame < finish { deadline = min(deadline, max(cutoff.ready, @presses.last)) }
  }

  if finish - deadline <= @margin { finish - deadline } else { none }
}

// Whether a strict motion was spoiled by a direction that's in none of its steps.
fn Try.has_strayed(self) -> Bool {
  @command.motion.is_strict and @would_match(Motion { ..@command.motion, is_strict: false })
}

// How much sooner the press should have come. Waiting uses up the window as well as `late`, so this
// moves the press, and doesn't widen either.
fn Try.lateness(self) -> Frames? {
  if @command.buttons.is_empty() { return none }
  for frames in 1..=min(@margin, @presses.last) {
    if @command.has_motion(@trail, @timing.earlier_by(frames)) { return frames }
  }

  none
}

fn with_shorter_charges(motion: Motion, less: Frames) -> Motion {
  steps = motion.steps.map(step => if step is :charge(direction, frames) {
    Step.charge(direction, max(frames - less, 0))
  } else {
    step
  })

  Motion { ..motion, steps }
}
