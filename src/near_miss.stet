// Explains why a press didn't give a command that it came close to. It asks the real matcher again
// with one thing changed at a time, so an explanation can't drift from the rules.
import ./command { Command }
import ./command_rule { is_in_buffer, is_pressed_for }
import ./direction { Direction }
import ./log { InputLog, Outcome, Record }
import ./motion { Frames, Motion, Step, Timing }
import ./trail { Trail, counts_between }

// Each number is by how many frames the player missed.
pub type Reason<Action: Equal + Copy + Owned> =
  | short_charge(Frames)
  | too_slow(Frames)
  | pressed_early(Frames)  // The press came before the motion was finished.
  | pressed_late(Frames)
  | missed(Step)
  | stray_direction
  | buttons_apart(Frames)
  | buffer_ran_out(Frames)  // The input was right, but the action was permitted too late.
  | not_permitted
  | lost_to(Action)

Reason<Action: Shown + Equal + Copy + Owned> is Shown {
  fn text(self) -> Text {
    match self {
      :short_charge(frames) => "charged {frames.with_noun("frame", "frames")} too little"
      :too_slow(frames) => "{frames.with_noun("frame", "frames")} too slow"
      :pressed_early(frames) => "pressed {frames.with_noun("frame", "frames")} too early"
      :pressed_late(frames) => "pressed {frames.with_noun("frame", "frames")} too late"
      :missed(step) => "missed {step}"
      :stray_direction => "the stick strayed"
      :buttons_apart(frames) => "buttons {frames.with_noun("frame", "frames")} too far apart"
      :buffer_ran_out(frames) => "the buffer ran out {frames.with_noun("frame", "frames")} too soon"
      :not_permitted => "not permitted"
      :lost_to(action) => "lost to {action}"
    }
  }
}

// `command` is a position in the game's list.
pub data NearMiss<Action: Equal + Copy + Owned> {
  action: Action,
  command: Size,
  reason: Reason<Action>,
}

// A look back over recent frames. A miss by more than `margin` frames isn't a near one.
pub data Review<Button: Equal + Copy + Owned, Action: Equal + Copy + Owned> {
  commands: [Command<Button, Action>],
  log: read InputLog<Button, Action>,
  trail: read Trail,
  margin: Frames,
}

internal fn Review.near_misses(self, record: Record<Button, Action>) -> List<NearMiss<Action>> {
  proved require has_happened(record, @commands, @trail)
  proved require every other in @log.records.items() { @trail.start <= other.press.frame }
  claim never panics
  claim terminates

  var misses = List<NearMiss<Action>>()
  if record.outcome is :waiting { return misses }
  performed = @steps_performed(record)

  // The motion that a press was dropped for may have been made long before or after it.
  dropped_for = if record.outcome is :dropped(_, _) and record.taker is some(taker) {
    taker.steps
  } else {
    0
  }

  explained = max(performed else 0, dropped_for)
  for index, command in @commands {
    if not command.needs(record.press.trigger) { continue }

    // A player who got a fireball doesn't wonder why it wasn't a punch.
    if performed is some(steps)
        and command.buttons.size <= 1
        and command.motion.steps.size <= min(steps, 1) {
      continue
    }

    if @reason(command, record, explained) is some(reason) {
      misses.push(NearMiss { action: command.action, command: index, reason })
    }
  }

  misses
}

// If the press gave an action, the length of the longest motion for it that the player made.
fn Review.steps_performed(self, record: Record<Button, Action>) -> Int? {
  action = try record.outcome.action()
  var longest = 0
  for command in @commands {
    if command.action == action and command.has_motion(@trail, command.timing(record.press.frame)) {
      longest = max(longest, command.motion.steps.size)
    }
  }

  longest
}

// The one thing that went wrong, if `last` was meant as the command's last press.
fn Review.reason(
  self,
  command: Command<Button, Action>,
  last: Record<Button, Action>,
  explained: Int,
) -> Reason<Action>? {
  proved require @trail.start <= last.press.frame < @trail.end
  proved require every other in @log.records.items() { @trail.start <= other.press.frame }
  proved require if last.outcome.frame() is some(gone) {
    gone < @trail.end
  } else {
    not is_in_buffer(command, last.press, @trail.frozen, @trail.end)
  }

  claim never panics

  pressed = last.press.frame
  widest = min(command.spread, command.buffer + command.freeze_allowance)

  // Of the command's presses, these are the frame of the first and the one that was gone soonest.
  var first = pressed, soonest = last.outcome
  var records: List<Record<Button, Action>> = [last]
  for button in command.buttons {
    invariant @trail.start <= first <= pressed
    invariant if last.outcome.frame() is not none {
      soonest.frame() is some(gone) and gone < @trail.end
    }

    if last.press.origin().trigger == :button(button) { continue }
    other = try @log.latest(:button(button), pressed - widest - @margin, pressed)
    if other.outcome.action() == command.action { return none }
    first = min(first, other.press.frame)
    if other.outcome.is_before(soonest) { soonest = other.outcome }
    records.push(other)
  }

  if last.outcome.action() == command.action { return none }
  expiry = command.expiry(first, @trail)
  proof counts_between(@trail.frozen, first, pressed)

  // The first press has to be within the spread of the last, and to outlast its delay.
  excess = pressed - min(first + command.spread, expiry - command.delay)
  if excess > @margin { return none }

  // The player can't foresee a clear, so that takes no time from the motion. Nor does the drop of a
  // release, since a later one would have been dropped too.
  is_spent = last.press.trigger is :release(_, _) and soonest is :dropped(_, _)
  deadline = if not is_spent and soonest is :performed(_, frame) | :dropped(_, frame) {
    min(expiry, frame)
  } else {
    expiry
  }

  timing = command.timing(pressed).finishing_by(max(deadline, pressed))
  is_made = command.has_motion(@trail, timing)
  if is_made and excess <= 0 { return @obstacle(command, first, pressed, expiry, soonest) }

  // A better input wouldn't have helped if the action wasn't permitted.
  if not @log.was_permitted(command.action, pressed, command.expiry(pressed, @trail)) {
    return none
  }

  if is_made { return :buttons_apart(excess) }
  if excess > 0 { return none }
  @slip(command, timing, if is_spent { [] } else { records }, explained)
}

// Why a correct input didn't give its action. Its presses were on the frames from `first` to
// `pressed`, and `outcome` is that of the one that was gone soonest.
fn Review.obstacle(
  self,
  command: Command<Button, Action>,
  first: Size,
  pressed: Size,
  expiry: Int,
  outcome: Outcome<Action>,
) -> Reason<Action>? {
  proved require 0 <= expiry
    and (expiry < @trail.end or (outcome.frame() is some(gone) and gone < @trail.end))
  proved require @trail.start <= first
    and expiry <= pressed + command.buffer + command.freeze_allowance
  claim never panics

  // A command lost to what held it back as its buffer ran out. Failing that, it lost to the first
  // action that came out in its place, or else to the last that held it back.
  last = min(expiry, outcome.frame() else expiry)
  if last == expiry
      and @log.awaited_on(last) is some(better)
      and @was_ready(command, pressed, last) {
    return loss(command, better)
  }

  var held_by: Action? = none
  for frame in pressed + command.delay..last + 1 {
    if not @was_ready(command, pressed, frame) { continue }
    if @log.awaited_on(frame) is some(better) {
      held_by = better
    } else if @log.action_on(frame) is some(winner) {
      return loss(command, winner)
    }
  }

  if outcome is :cleared(frame) and frame < expiry { return none }
  if held_by is some(better) { return loss(command, better) }
  if outcome is :performed(winner, frame) | :dropped(winner, frame) and frame <= expiry {
    // A finished input had its chance when it was taken. Any other has until its buffer runs out,
    // and nothing is called not permitted before then.
    is_finished = pressed <= frame and @was_made_by(command, pressed, frame)
    (since, until) = if is_finished { (frame, frame) } else { (pressed, expiry) }
    if @log.was_permitted(command.action, since, until) { return :lost_to(winner) }
    return if until < @trail.end { :not_permitted } else { none }
  }

  since_expiry = @trail.end - 1 - expiry
  wait = fewest(
    min(@margin, since_expiry),
    extra => @log.was_permitted(command.action, expiry + 1, command.expiry(first, @trail, extra)),
  )
  if wait is some(frames) { :buffer_ran_out(frames) } else { :not_permitted }
}

// Whether a command was permitted on a frame, and its motion was finished by then.
fn Review.was_ready(self, command: Command<Button, Action>, pressed: Size, frame: Int) -> Bool {
  @log.was_permitted(command.action, frame, frame) and @was_made_by(command, pressed, frame)
}

fn Review.was_made_by(self, command: Command<Button, Action>, pressed: Size, frame: Int) -> Bool {
  command.has_motion(@trail, command.timing(pressed).finishing_by(frame))
}

// Losing to another way of asking for the same action isn't a miss.
fn loss<Button: Equal + Copy + Owned, Action: Equal + Copy + Owned>(
  command: Command<Button, Action>,
  winner: Action,
) -> Reason<Action>? {
  if winner == command.action { none } else { :lost_to(winner) }
}

// What was wrong with a motion, if it was just one thing. `records` are those that may have cut
// its time short, and `explained` is the length of the motion that came out instead.
fn Review.slip(
  self,
  command: Command<Button, Action>,
  timing: Timing,
  records: [Record<Button, Action>],
  explained: Int,
) -> Reason<Action>? {
  motion = command.motion
  if fewest(@margin, less => @would_match(command, with_shorter_charges(motion, less), timing))
      is some(frames) {
    return :short_charge(frames)
  }

  if @mistiming(command, timing, records) is some(reason) { return reason }
  if motion.is_strict and @would_match(command, Motion { ..motion, is_strict: false }, timing) {
    return :stray_direction
  }

  if @lateness(command, timing) is some(frames) { return :pressed_late(frames) }
  :missed(try @missed_step(command, timing, explained))
}

// The one step that a try lacks. If any of several would have done, it's the first of those that
// need the fewest stand-ins.
inline fn Review.missed_step(
  self,
  command: Command<Button, Action>,
  timing: Timing,
  explained: Int,
) -> Step? {
  // Without a button, a whole motion gives nothing if it was already made on the frame before.
  motion = command.motion
  if command.buttons.is_empty() and motion.is_made(@trail, timing) { return none }
  under_way = if command.buttons.is_empty() { @under_way(motion, timing) } else { [] }
  var candidates = List<(Step, Int)>()
  for forgiven in 0..min(motion.skips + 1, motion.steps.size) {
    for index, step in motion.steps {
      // Without a button, every motion that's under way would be missing its end.
      if command.buttons.is_empty() and index == motion.steps.size - 1 { continue }
      rest = without_step(motion, index, forgiven) else continue
      if not (@is_a_try(rest, timing, explained) and @would_match(command, rest, timing)) {
        continue
      }

      // The last push could be the one that's lacking, if that fits the stick's path no worse.
      stand_ins = @stand_ins(rest, motion, timing)
      could_be_last = under_way.any(
        start => @stand_ins(start, motion, timing) <= stand_ins
          and not @is_a_try(rest, timing, start.steps.count(is_push) - start.skips)
      )

      if could_be_last { continue }
      if stand_ins == 0 { return step }
      candidates.push((step, stand_ins))
    }
  }

  candidates.min_by(((_, stand_ins)) => stand_ins)?.0
}

// The beginnings of a motion that the stick has just made, and that its last push would complete.
fn Review.under_way(self, motion: Motion, timing: Timing) -> List<Motion> {
  var starts = List<Motion>()
  for skips in 0..min(motion.skips + 1, motion.steps.size) {
    for forgiven in 0..=skips {
      start = without_last_push(motion, forgiven, skips - forgiven) else continue
      if start.is_made(@trail, timing) { starts.push(start) }
    }
  }

  starts
}

// How many steps of `made` the stick met only at a diagonal that another step of the whole motion
// names, as when ↘ stands in for toward →.
fn Review.stand_ins(self, made: Motion, whole: Motion, timing: Timing) -> Int {
  // Each step in turn is narrowed to one direction, which mustn't make strays of its others.
  var narrowed = Motion { ..made, is_strict: false }, count = 0
  for index, step in made.steps {
    named = whole.steps
      .map(other => other.direction())
      .filter(held => held != step.direction() and step.accepts(held))

    if named.is_empty() { continue }
    own = Direction.all.filter(held => step.accepts(held) and not named.has(held))
    if own.first_where(held => with_step(narrowed, index, :at(held)).is_made(@trail, timing))
        is some(held) {
      narrowed.steps[index] = :at(held)
    } else {
      count += 1
    }
  }

  count
}

// Whether the player made enough of these steps to have meant them: more than one, and more than
// the motion that came out has. A resting stick doesn't count, and nor does a step that's skipped.
fn Review.is_a_try(self, motion: Motion, timing: Timing, explained: Int) -> Bool {
  pushes = motion.steps.count(is_push)
  needed = max(explained, 1)
  pushes > needed
    and Motion { ..motion, skips: min(motion.skips, pushes - needed - 1) }.is_made(@trail, timing)
}

// This, `lateness` and `missed_step` are inline so that the prover can see that their frames don't
// overflow.
inline fn Review.mistiming(
  self,
  command: Command<Button, Action>,
  timing: Timing,
  records: [Record<Button, Action>],
) -> Reason<Action>? {
  slow = fewest(@margin, extra => command.has_motion(@trail, Timing {
    ..timing,
    start_from: timing.start_from - extra,
  }))

  if slow is some(frames) { return :too_slow(frames) }
  if command.buttons.is_empty() { return none }

  early = fewest(@margin, extra => command.has_motion(@trail, Timing {
    ..timing,
    finish_by: timing.finish_by + extra,
  }))

  // An action that took a press before the motion's end may have had to wait for a recovery or a
  // freeze. A later press couldn't count on that wait.
  finish = timing.finish_by + (try early)
  var deadline = timing.finish_by
  for record in records {
    if record.taker is some(taker) and record.outcome.frame() is some(frame) and frame < finish {
      deadline = min(deadline, max(taker.ready, timing.press))
    }
  }

  if finish - deadline <= @margin { :pressed_early(finish - deadline) } else { none }
}

// How much sooner the press should have come. Waiting uses up the window as well as `late`, so this
// moves the press, and doesn't widen either.
inline fn Review.lateness(self, command: Command<Button, Action>, timing: Timing) -> Frames? {
  if command.buttons.is_empty() { return none }
  for frames in 1..=min(@margin, timing.press) {
    if command.has_motion(@trail, timing.earlier_by(frames)) { return frames }
  }

  none
}

fn Review.would_match(
  self,
  command: Command<Button, Action>,
  take motion: Motion,
  timing: Timing,
) -> Bool {
  Command { ..command, motion }.has_motion(@trail, timing)
}

// What's left of a motion if the step at `index` is missed. Taking off an end makes an end of its
// neighbor, which the matcher then can't skip, so this also takes off `forgiven` steps beside it.
// Returns none if one of those is a charge, or if there's no missed end for them to be beside.
fn without_step(motion: Motion, index: Size, forgiven: Size) -> Motion? {
  require index < motion.steps.size and forgiven < motion.steps.size and forgiven <= motion.skips

  if forgiven > 0 and 0 < index < motion.steps.size - 1 { return none }
  first = max(index - forgiven, 0)
  end = first + forgiven + 1
  if any at in first..end { at != index and motion.steps[at] is :charge(_, _) } { return none }
  steps = motion.steps[..first] + motion.steps[end..]
  Motion { ..motion, steps, skips: motion.skips - forgiven }
}

// What's left of a motion without its last push, the neutral steps that lead up to that, and
// `forgiven` steps before those. Returns none if one of those is a charge or the first step.
// `skips` is how many of the rest may be missed.
fn without_last_push(motion: Motion, forgiven: Size, skips: Size) -> Motion? {
  last = try motion.steps.find_last_where(is_push)
  end = (try motion.steps[..last].find_last_where(is_push)) + 1
  if forgiven >= end { return none }
  if motion.steps[end - forgiven..end].any(step => step is :charge(_, _)) { return none }
  steps = motion.steps[..end - forgiven] + motion.steps[last + 1..]
  Motion { ..motion, steps, skips }
}

fn is_push(step: Step) -> Bool { step.direction() is not :neutral }

fn with_step(motion: Motion, index: Size, step: Step) -> Motion {
  require index < motion.steps.size

  Motion { ..motion, steps: motion.steps[..index] + [step] + motion.steps[index + 1..] }
}

fn with_shorter_charges(motion: Motion, less: Frames) -> Motion {
  steps = motion.steps.map(step => if step is :charge(direction, frames) {
    Step.charge(direction, max(frames - less, 0))
  } else {
    step
  })

  Motion { ..motion, steps }
}

// The fewest frames, from 1 to a limit, that are enough.
fn fewest(limit: Frames, is_enough: fn(Frames) -> Bool) -> Frames? {
  if limit == 0 or not is_enough(limit) { return none }
  var too_few = 0, enough: Frames = limit
  while enough - too_few > 1 {
    middle = (too_few + enough) / 2
    if is_enough(middle) { enough = middle } else { too_few = middle }
  }

  enough
}

// Whether a press is on the trail, and its outcome came about before the trail's end. It expires
// only once the buffer of each command that needs it has run out.
pub spec fn has_happened<Button: Equal + Copy + Owned, Action: Equal + Copy + Owned>(
  record: Record<Button, Action>,
  commands: [Command<Button, Action>],
  trail: Trail,
) -> Bool {
  trail.start <= record.press.frame < trail.end and match record.outcome {
    :waiting => true
    :performed(_, frame) | :dropped(_, frame) | :cleared(frame) => frame < trail.end
    :expired => every command in commands {
      not is_pressed_for(command, record.press.trigger)
        or not is_in_buffer(command, record.press, trail.frozen, trail.end)
    }
  }
}
