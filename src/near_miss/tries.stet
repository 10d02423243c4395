// Gathers the presses of a try at a command, and works out how much time they left for its motion.
part of near_miss

// Some presses, taken as a try at a command that they didn't give.
type Try<Button: Equal + Copy + Owned, Action: Equal + Copy + Owned> {
  command: read Command<Button, Action>,
  log: read InputLog<Button, Action>,
  trail: read Trail,
  margin: Frames,
  presses: Presses<Action>,

  // The last frame of the command's buffer, which ends with its first press's.
  expiry: Int,

  // How much sooner the last press had to come, to be within the spread of the first and for that
  // one to outlast the delay.
  too_far_apart: Int,

  // When the motion had to be made.
  timing: Timing,

  // The length of the motion that came out instead, which accounts for that many of the steps.
  steps_explained: Int,
}
  claim @trail.start <= @presses.first <= @presses.last < @trail.end
  claim @too_far_apart <= @margin
  claim 0 <= @expiry <= @presses.last + @command.buffer + @command.freeze_allowance

  // The try is over, since its buffer has run out or one of its presses is gone.
  claim @expiry < @trail.end or (@presses.outcome.frame() is some(gone) and gone < @trail.end)

  // The motion's frames are near the last press, so moving them by the margin can't overflow.
  claim @timing.press == @presses.last
    and @timing.start_from == @presses.last - @command.motion.window
    and @presses.last - @command.motion.late <= @timing.finish_from <= @presses.last
    and @presses.last <= @timing.finish_by <= @presses.last + @command.motion.early

// The frames of a command's first and last press, the outcome of the one that was gone soonest, and
// the actions that took any of them.
data Presses<Action: Equal + Copy + Owned> {
  first: Size,
  last: Size,
  outcome: Outcome<Action>,
  cutoffs: List<Cutoff> = [],
}

// An action took a press on `frame`, which left the motion no more time. That action's delay had
// been over since `ready`.
data Cutoff { frame: Size, ready: Int }

// The try at a command that ends with the press `last`, if its buttons were close to making one.
fn Review.try_at(
  self,
  command: Command<Button, Action>,
  last: Record<Button, Action>,
  steps_explained: Int,
) -> Try<Button, Action>? {
  proved require @trail.start <= last.press.frame < @trail.end
  proved require every other in @log.records.items() { @trail.start <= other.press.frame }
  proved require if last.outcome.frame() is some(gone) {
    gone < @trail.end
  } else {
    not is_in_buffer(command, last.press, @trail.frozen, @trail.end)
  }

  claim never panics

  presses = try @presses_for(command, last)
  expiry = command.expiry(presses.first, @trail)

  // If the last press's buffer has run out, so has the first's.
  proof counts_between(@trail.frozen, presses.first, presses.last)
  too_far_apart = presses.last - min(presses.first + command.spread, expiry - command.delay)
  if too_far_apart > @margin { return none }

  timing = command.timing(presses.last).finishing_by(presses.deadline(expiry))
  Try {
    command,
    log: @log,
    trail: @trail,
    margin: @margin,
    presses,
    expiry,
    too_far_apart,
    timing,
    steps_explained,
  }
}

// Gathers `last` and the latest press of each of the command's other buttons. Returns none if a
// button has no press nearby, or if one of them went to the command's own action.
fn Review.presses_for(
  self,
  command: Command<Button, Action>,
  last: Record<Button, Action>,
) -> Presses<Action>? {
  proved require @trail.start <= last.press.frame
  proved require every other in @log.records.items() { @trail.start <= other.press.frame }
  claim never panics
  claim if result is some(found) {
    @trail.start <= found.first <= found.last
      and found.last == last.press.frame
      and if last.outcome.frame() is some(gone) {
        found.outcome.frame() is some(soonest) and soonest <= gone
      }
  }

  if last.outcome.action() == command.action { return none }
  pressed = last.press.frame
  var presses = Presses { first: pressed, last: pressed, outcome: last.outcome }
  if cutoff_of(last) is some(cutoff) { presses.cutoffs.push(cutoff) }

  widest = min(command.spread, command.buffer + command.freeze_allowance)
  for button in command.buttons {
    if last.press.origin().trigger == :button(button) { continue }
    other = try @log.latest(:button(button), pressed - widest - @margin, pressed)
    if other.outcome.action() == command.action { return none }
    presses.first = min(presses.first, other.press.frame)
    if other.outcome.is_before(presses.outcome) { presses.outcome = other.outcome }
    if cutoff_of(other) is some(cutoff) { presses.cutoffs.push(cutoff) }
  }

  presses
}

// Dropping a release takes no time from its motion, since a later one would have been dropped too.
fn cutoff_of<Button: Equal + Copy + Owned, Action: Equal + Copy + Owned>(
  record: Record<Button, Action>,
) -> Cutoff? {
  if record.press.trigger is :release(_, _) and record.outcome is :dropped(_, _) { return none }
  Cutoff { frame: try record.outcome.frame(), ready: try record.taker?.ready }
}

// The last frame on which the motion could end. The player can't foresee a clear, so that takes no
// time from it.
fn Presses.deadline(self, expiry: Int) -> Int {
  var deadline = expiry
  if @outcome is not :cleared(_) {
    for cutoff in @cutoffs { deadline = min(deadline, cutoff.frame) }
  }

  max(deadline, @last)
}

// Whether the try would have made the command, if that had this motion.
fn Try.would_match(self, take motion: Motion) -> Bool {
  Command { ..@command, motion }.has_motion(@trail, @timing)
}

// Whether the command's action was permitted on any frame of an inclusive range.
fn Try.was_permitted(self, first: Int, last: Int) -> Bool {
  @log.was_permitted(@command.action, first, last)
}
