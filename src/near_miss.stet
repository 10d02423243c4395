// Explains why a press didn't give a command that it came close to. It asks the real matcher again
// with one thing changed at a time, so an explanation can't drift from the rules.
import ./command { Command }
import ./command_rule { is_in_buffer, is_pressed_for }
import ./direction { Direction }
import ./log { InputLog, Outcome, Record }
import ./motion { Frames, Motion, Step, Timing }
import ./trail { Trail, counts_between }

part near_miss/missed_step, near_miss/obstacle, near_miss/slip

// Each number is by how many frames the player missed.
pub type Reason<Action: Equal + Copy + Owned> =
  | short_charge(Frames)
  | too_slow(Frames)
  | pressed_early(Frames)  // The press came before the motion was finished.
  | pressed_late(Frames)
  | missed(Step)
  | stray_direction
  | buttons_apart(Frames)
  | buffer_ran_out(Frames)  // The input was right, but the action was permitted too late.
  | not_permitted
  | lost_to(Action)

Reason<Action: Shown + Equal + Copy + Owned> is Shown {
  fn text(self) -> Text {
    match self {
      :short_charge(frames) => "charged {frames.with_noun("frame", "frames")} too little"
      :too_slow(frames) => "{frames.with_noun("frame", "frames")} too slow"
      :pressed_early(frames) => "pressed {frames.with_noun("frame", "frames")} too early"
      :pressed_late(frames) => "pressed {frames.with_noun("frame", "frames")} too late"
      :missed(step) => "missed {step}"
      :stray_direction => "the stick strayed"
      :buttons_apart(frames) => "buttons {frames.with_noun("frame", "frames")} too far apart"
      :buffer_ran_out(frames) => "the buffer ran out {frames.with_noun("frame", "frames")} too soon"
      :not_permitted => "not permitted"
      :lost_to(action) => "lost to {action}"
    }
  }
}

// `command` is a position in the game's list.
pub data NearMiss<Action: Equal + Copy + Owned> {
  action: Action,
  command: Size,
  reason: Reason<Action>,
}

// A look back over recent frames. A miss by more than `margin` frames isn't a near one.
pub data Review<Button: Equal + Copy + Owned, Action: Equal + Copy + Owned> {
  commands: [Command<Button, Action>],
  log: read InputLog<Button, Action>,
  trail: read Trail,
  margin: Frames,
}

internal fn Review.near_misses(self, record: Record<Button, Action>) -> List<NearMiss<Action>> {
  proved require has_happened(record, @commands, @trail)
  proved require every other in @log.records.items() { @trail.start <= other.press.frame }
  claim never panics
  claim terminates

  var misses = List<NearMiss<Action>>()
  if record.outcome is :waiting { return misses }
  performed = @steps_performed(record)

  // The motion that a press was dropped for may have been made long before or after it.
  dropped_for = if record.outcome is :dropped(_, _) and record.taker is some(taker) {
    taker.steps
  } else {
    0
  }

  explained = max(performed else 0, dropped_for)
  for index, command in @commands {
    if not command.needs(record.press.trigger) { continue }

    // A player who got a fireball doesn't wonder why it wasn't a punch.
    if performed is some(steps)
        and command.buttons.size <= 1
        and command.motion.steps.size <= min(steps, 1) {
      continue
    }

    if @reason(command, record, explained) is some(reason) {
      misses.push(NearMiss { action: command.action, command: index, reason })
    }
  }

  misses
}

// If the press gave an action, the length of the longest motion for it that the player made.
fn Review.steps_performed(self, record: Record<Button, Action>) -> Int? {
  action = try record.outcome.action()
  var longest = 0
  for command in @commands {
    if command.action == action and command.has_motion(@trail, command.timing(record.press.frame)) {
      longest = max(longest, command.motion.steps.size)
    }
  }

  longest
}

// The one thing that went wrong, if `last` was meant as the command's last press.
fn Review.reason(
  self,
  command: Command<Button, Action>,
  last: Record<Button, Action>,
  explained: Int,
) -> Reason<Action>? {
  proved require @trail.start <= last.press.frame < @trail.end
  proved require every other in @log.records.items() { @trail.start <= other.press.frame }
  proved require if last.outcome.frame() is some(gone) {
    gone < @trail.end
  } else {
    not is_in_buffer(command, last.press, @trail.frozen, @trail.end)
  }

  claim never panics

  pressed = last.press.frame
  widest = min(command.spread, command.buffer + command.freeze_allowance)

  // Of the command's presses, these are the frame of the first and the one that was gone soonest.
  var first = pressed, soonest = last.outcome
  var records: List<Record<Button, Action>> = [last]
  for button in command.buttons {
    invariant @trail.start <= first <= pressed
    invariant if last.outcome.frame() is not none {
      soonest.frame() is some(gone) and gone < @trail.end
    }

    if last.press.origin().trigger == :button(button) { continue }
    other = try @log.latest(:button(button), pressed - widest - @margin, pressed)
    if other.outcome.action() == command.action { return none }
    first = min(first, other.press.frame)
    if other.outcome.is_before(soonest) { soonest = other.outcome }
    records.push(other)
  }

  if last.outcome.action() == command.action { return none }
  expiry = command.expiry(first, @trail)
  proof counts_between(@trail.frozen, first, pressed)

  // The first press has to be within the spread of the last, and to outlast its delay.
  excess = pressed - min(first + command.spread, expiry - command.delay)
  if excess > @margin { return none }

  // The player can't foresee a clear, so that takes no time from the motion. Nor does the drop of a
  // release, since a later one would have been dropped too.
  is_spent = last.press.trigger is :release(_, _) and soonest is :dropped(_, _)
  deadline = if not is_spent and soonest is :performed(_, frame) | :dropped(_, frame) {
    min(expiry, frame)
  } else {
    expiry
  }

  timing = command.timing(pressed).finishing_by(max(deadline, pressed))
  is_made = command.has_motion(@trail, timing)
  if is_made and excess <= 0 { return @obstacle(command, first, pressed, expiry, soonest) }

  // A better input wouldn't have helped if the action wasn't permitted.
  if not @log.was_permitted(command.action, pressed, command.expiry(pressed, @trail)) {
    return none
  }

  if is_made { return :buttons_apart(excess) }
  if excess > 0 { return none }
  @slip(command, timing, if is_spent { [] } else { records }, explained)
}

// The fewest frames, from 1 to a limit, that are enough.
fn fewest(limit: Frames, is_enough: fn(Frames) -> Bool) -> Frames? {
  if limit == 0 or not is_enough(limit) { return none }
  var too_few = 0, enough: Frames = limit
  while enough - too_few > 1 {
    middle = (too_few + enough) / 2
    if is_enough(middle) { enough = middle } else { too_few = middle }
  }

  enough
}

// Whether a press is on the trail, and its outcome came about before the trail's end. It expires
// only once the buffer of each command that needs it has run out.
pub spec fn has_happened<Button: Equal + Copy + Owned, Action: Equal + Copy + Owned>(
  record: Record<Button, Action>,
  commands: [Command<Button, Action>],
  trail: Trail,
) -> Bool {
  trail.start <= record.press.frame < trail.end and match record.outcome {
    :waiting => true
    :performed(_, frame) | :dropped(_, frame) | :cleared(frame) => frame < trail.end
    :expired => every command in commands {
      not is_pressed_for(command, record.press.trigger)
        or not is_in_buffer(command, record.press, trail.frozen, trail.end)
    }
  }
}
