// Explains why a press didn't give a command that it came close to. It asks the real matcher again
// with one thing changed at a time, so an explanation can't drift from the rules.
import ./command { Command }
import ./command_rule { is_in_buffer, is_pressed_for }
import ./direction { Direction }
import ./log { InputLog, Outcome, Record }
import ./motion { Frames, Motion, Step, Timing }
import ./trail { Trail, counts_between }

part near_miss/missed_step, near_miss/obstacle, near_miss/slip, near_miss/tries

// Each number is by how many frames the player missed.
pub type Reason<Action: Equal + Copy + Owned> =
  | short_charge(Frames)
  | too_slow(Frames)
  | pressed_early(Frames)  // The press came before the motion was finished.
  | pressed_late(Frames)
  | missed(Step)
  | stray_direction
  | buttons_apart(Frames)
  | buffer_ran_out(Frames)  // The input was right, but the action was permitted too late.
  | not_permitted
  | lost_to(Action)

Reason<Action: Shown + Equal + Copy + Owned> is Shown {
  fn text(self) -> Text {
    match self {
      :short_charge(frames) => "charged {frames.with_noun("frame", "frames")} too little"
      :too_slow(frames) => "{frames.with_noun("frame", "frames")} too slow"
      :pressed_early(frames) => "pressed {frames.with_noun("frame", "frames")} too early"
      :pressed_late(frames) => "pressed {frames.with_noun("frame", "frames")} too late"
      :missed(step) => "missed {step}"
      :stray_direction => "the stick strayed"
      :buttons_apart(frames) => "buttons {frames.with_noun("frame", "frames")} too far apart"
      :buffer_ran_out(frames) => "the buffer ran out {frames.with_noun("frame", "frames")} too soon"
      :not_permitted => "not permitted"
      :lost_to(action) => "lost to {action}"
    }
  }
}

// `command` is a position in the game's list.
pub data NearMiss<Action: Equal + Copy + Owned> {
  action: Action,
  command: Size,
  reason: Reason<Action>,
}

// A look back over recent frames. A miss by more than `margin` frames isn't a near one.
pub data Review<Button: Equal + Copy + Owned, Action: Equal + Copy + Owned> {
  commands: [Command<Button, Action>],
  log: read InputLog<Button, Action>,
  trail: read Trail,
  margin: Frames,
}

internal fn Review.near_misses(self, record: Record<Button, Action>) -> List<NearMiss<Action>> {
  proved require has_happened(record, @commands, @trail)
  proved require every other in @log.records.items() { @trail.start <= other.press.frame }
  claim never panics
  claim terminates

  var misses = List<NearMiss<Action>>()
  if record.outcome is :waiting { return misses }
  performed = @steps_performed(record)

  // The motion that a press was dropped for may have been made long before or after it.
  dropped_for = if record.outcome is :dropped(_, _) { record.taker?.steps else 0 } else { 0 }
  steps_explained = max(performed else 0, dropped_for)
  for index, command in @commands {
    if not command.needs(record.press.trigger) { continue }

    // A player who got a fireball doesn't wonder why it wasn't a punch.
    if performed is some(steps)
        and command.buttons.size <= 1
        and command.motion.steps.size <= min(steps, 1) {
      continue
    }

    if @try_at(command, record, steps_explained)?.reason() is some(reason) {
      misses.push(NearMiss { action: command.action, command: index, reason })
    }
  }

  misses
}

// If the press gave an action, the length of the longest motion for it that the player made.
fn Review.steps_performed(self, record: Record<Button, Action>) -> Int? {
  action = try record.outcome.action()
  var longest = 0
  for command in @commands {
    if command.action == action and command.has_motion(@trail, command.timing(record.press.frame)) {
      longest = max(longest, command.motion.steps.size)
    }
  }

  longest
}

// The one thing that went wrong, if there was just one.
fn Try.reason(self) -> Reason<Action>? {
  claim never panics

  is_made = @command.has_motion(@trail, @timing)
  if is_made and @too_far_apart <= 0 { return @obstacle() }

  // A better input wouldn't have helped if the action wasn't permitted.
  if not @was_permitted(@presses.last, @command.expiry(@presses.last, @trail)) { return none }
  if is_made { return :buttons_apart(@too_far_apart) }
  if @too_far_apart > 0 { return none }
  @slip()
}

// The fewest frames, from 1 to a limit, that are enough.
fn fewest(limit: Frames, is_enough: fn(Frames) -> Bool) -> Frames? {
  if limit == 0 or not is_enough(limit) { return none }
  var too_few = 0, enough: Frames = limit
  while enough - too_few > 1 {
    middle = (too_few + enough) / 2
    if is_enough(middle) { enough = middle } else { too_few = middle }
  }

  enough
}

// Whether a press is on the trail, and its outcome came about before the trail's end. It expires
// only once the buffer of each command that needs it has run out.
pub spec fn has_happened<Button: Equal + Copy + Owned, Action: Equal + Copy + Owned>(
  record: Record<Button, Action>,
  commands: [Command<Button, Action>],
  trail: Trail,
) -> Bool {
  trail.start <= record.press.frame < trail.end and match record.outcome {
    :waiting => true
    :performed(_, frame) | :dropped(_, frame) | :cleared(frame) => frame < trail.end
    :expired => every command in commands {
      not is_pressed_for(command, record.press.trigger)
        or not is_in_buffer(command, record.press, trail.frozen, trail.end)
    }
  }
}
