// A slow, plain statement of when a near miss is true, and when the player is owed one. It looks
// like src/near_miss.stet, but has to share no code with it, or one slip would change both.
import motions { Motion, Outcome, Press, Reason, Step }
import ./plain_motion
import ./random_game { Move }
import ./replay { Replay }

// A press, taken as the last of a command's presses.
pub data Try {
  replay: read Replay,
  command: read Move,
  press: Int,
  first_press: Int,
  outcomes: List<Outcome<Int>>,
  is_dropped_release: Bool,

  // The command that came out and dropped the press, if one did.
  dropped_by: Move?,

  // By how much the buttons were too far apart, and the end of the first one's buffer.
  excess: Int,
  expiry: Int,
}

// Returns none if one of the command's other buttons hadn't been pressed yet.
pub fn Try.of(replay: Replay, command: Move, last: Press<Int>) -> Try? {
  var first = last.frame, outcomes: List<Outcome<Int>> = [replay.outcome_as_judged(last)]
  is_release = last.trigger is :release(_, _)
  for button in if is_release { [] } else { command.buttons } {
    press = try replay.latest(:button(button), last.frame)
    first = min(first, press.frame)
    outcomes.push(replay.outcome_as_judged(press))
  }

  // The first press also has to outlast the delay of the last.
  expiry = replay.expiry(command, first)
  excess = last.frame - first - min(command.spread, expiry - first - command.delay)
  is_dropped_release = is_release and replay.outcome(last) is :dropped(_, _)
  Try {
    replay,
    command,
    press: last.frame,
    first_press: first,
    outcomes,
    is_dropped_release,
    dropped_by: replay.command_that_dropped(last),
    excess,
    expiry,
  }
}

// The last frame on which all of the presses were in the buffer, or else that of the last press.
fn Try.deadline(self) -> Int {
  var deadline = min(@expiry, @replay.held.size - 1)
  for outcome in @outcomes {
    if outcome is :performed(_, frame) | :cleared(frame) { deadline = min(deadline, frame) }
  }

  max(deadline, @press)
}

// Whether the game cleared one of the presses while the command could still have used them all.
fn Try.was_cleared(self) -> Bool {
  @outcomes.any(
    outcome => outcome is :cleared(frame) and frame < @expiry and not @was_taken_by(frame)
  )
}

fn Try.was_taken_by(self, frame: Int) -> Bool {
  @outcomes.any(outcome => outcome is :performed(_, when) and when <= frame)
}

// The command's motion, which has to be finished while the presses last. The player can't foresee a
// clear, so that takes no time from it. Nor could they have saved a release by making it later.
fn Try.motion(self) -> Motion {
  finish_by = if @was_cleared() or @is_dropped_release { max(@expiry, @press) } else { @deadline() }
  Motion { ..@command.motion, early: min(@command.motion.early, finish_by - @press) }
}

fn Try.has(self, motion: Motion) -> Bool {
  plain_motion.is_made_for(@command.buttons, motion, @replay.directions, @press)
}

// Whether the same movements would have made the motion, had the press come this much sooner.
fn Try.has_sooner(self, motion: Motion, frames: Int) -> Bool {
  not @command.buttons.is_empty()
    and frames <= @press
    and plain_motion.is_made(motion, @replay.directions, @press - frames)
}

fn Try.is_permitted(self, frame: Int) -> Bool {
  @replay.game.frames.get(frame)?.permits(@command.action) else false
}

fn Try.was_wanted(self) -> Bool {
  any frame in @press..=@replay.expiry(@command, @press) { @is_permitted(frame) }
}

// Whether the action has been permitted since the last press, within the command's buffer.
fn Try.was_permitted_in_time(self) -> Bool {
  any frame in @press..=@expiry { @is_permitted(frame) }
}

// The actions that took one of the presses before the last of them, or before the motion's end.
fn Try.early_takers(self) -> List<Int> {
  @outcomes.filter_map(outcome => {
    :performed(action, when) = outcome else return none
    if when < @press or not @was_made_by(when) { action } else { none }
  })
}

fn Try.was_made_by(self, frame: Int) -> Bool {
  @has(Motion { ..@command.motion, early: min(@command.motion.early, frame - @press) })
}

// By how much the press was too early, if it's within the margin. An action that took a press
// before the motion's end counts as having come out as soon as its delay allowed.
fn Try.earliness(self) -> Int? {
  motion = @motion()
  margin = @replay.game.settings.near_miss_frames
  for needed in motion.early + 1..=motion.early + margin {
    if not @has(Motion { ..motion, early: needed }) { continue }
    var had = motion.early
    for outcome in @outcomes {
      if outcome is :performed(_, when) and when < @press + needed and not @is_dropped_release {
        had = min(had, max(@replay.end_of_delay(when) - @press, 0))
      }
    }

    return if needed - had <= margin { needed - had } else { none }
  }

  none
}

// Whether a press was taken early, and the game may yet permit the action within the buffer.
fn Try.is_undecided(self) -> Bool {
  not @early_takers().is_empty() and not @was_permitted_in_time() and @expiry >= @replay.held.size
}

// Whether a buffer that's this much longer would have lasted until the action was permitted.
fn Try.would_have_lasted(self, extra: Int) -> Bool {
  longer = Move { ..@command, buffer: @command.buffer + extra }
  any frame in @expiry + 1..=@replay.expiry(longer, @first_press) { @is_permitted(frame) }
}

// The frames on which only a better command could have kept this one from coming out.
fn Try.chances(self) -> List<Int> {
  var chances = List<Int>()
  for frame in @press + @command.delay..=@deadline() {
    if @is_permitted(frame) and @was_made_by(frame) and not @was_gone_before(frame) {
      chances.push(frame)
    }
  }

  chances
}

fn Try.was_gone_before(self, frame: Int) -> Bool {
  @outcomes.any(outcome => outcome is :performed(_, when) | :cleared(when) and when < frame)
}

// The action that was holding the command back when its buffer ran out.
pub fn Try.outlasted_by(self) -> Int? {
  if @chances().has(@expiry) { @replay.awaited(@expiry) } else { none }
}

// The motion that would have been made if a miss by `frames` had been forgiven.
fn forgiving(motion: Motion, reason: Reason<Int>, frames: Int) -> Motion {
  match reason {
    :too_slow(_) => Motion { ..motion, window: motion.window + frames }
    :pressed_late(_) => Motion { ..motion, late: motion.late + frames }
    else => Motion { ..motion, steps: motion.steps.map(step => shortened(step, frames)) }
  }
}

fn shortened(step: Step, less: Int) -> Step {
  if step is :charge(direction, frames) { :charge(direction, max(frames - less, 0)) } else { step }
}

// What a player may have made if this step is all that they lack. Beside a missed end, they may
// also have skipped steps that the motion forgives.
fn without_step(motion: Motion, index: Int) -> List<Motion> {
  var rest = Motion { ..motion, steps: motion.steps[..index] + motion.steps[index + 1..] }
  var ways: List<Motion> = [rest]
  while (index == 0 or index == motion.steps.size - 1) and rest.skips > 0 and rest.steps.size > 1 {
    if rest.steps.remove(if index == 0 { 0 } else { rest.steps.size - 1 }) is :charge(_, _) {
      break
    }

    rest.skips -= 1
    ways.push(rest)
  }

  ways
}

// Checks that a reason is true, and that nothing else was wrong.
pub fn Try.check(self, reason: Reason<Int>) {
  margin = @replay.game.settings.near_miss_frames
  deadline = @deadline()
  motion = @motion()
  was_right = reason is :buffer_ran_out(_) | :not_permitted | :lost_to(_)
  expect @has(motion) == (was_right or reason is :buttons_apart(_))
  expect (@excess > 0) == (reason is :buttons_apart(_))
  expect was_right or @was_wanted()
  expect not @gave_its_action()
  expect reason is :lost_to(_) or not was_right or @chances().is_empty()
  match reason {
    :pressed_late(by) => {
      expect 1 <= by <= margin
      expect every frames in 1..=by { @has_sooner(motion, frames) == (frames == by) }
    }
    :pressed_early(by) => expect 1 <= by <= margin and by == @earliness()
    :too_slow(by) | :short_charge(by) => {
      expect 1 <= by <= margin and @has(forgiving(motion, reason, by))
      expect not @has(forgiving(motion, reason, by - 1))
    }
    :missed(step) => expect any index, each in motion.steps {
      each == step and without_step(motion, index).any(rest => @has(rest))
    }
    :stray_direction => expect @has(Motion { ..motion, is_strict: false })
    :buttons_apart(by) => expect by == @excess and by <= margin
    :buffer_ran_out(by) => {
      expect deadline == @expiry and not @is_permitted(deadline)
      expect not @was_taken_by(@expiry) and not @was_cleared()
      expect 1 <= by <= margin
      expect every extra in 1..=by { @would_have_lasted(extra) == (extra == by) }
    }
    :not_permitted => {
      expect not @is_permitted(deadline) and not @was_cleared()
      expect @early_takers().is_empty() or not (@was_permitted_in_time() or @is_undecided())
    }
    :lost_to(winner) => {
      expect winner != @command.action
      expect (any frame in @press..=deadline { @is_permitted(frame) and @lost(frame, winner) })
        or @chances().any(frame => @replay.awaited(frame) == winner)
        or (@early_takers().has(winner) and @was_permitted_in_time())
      expect (@outlasted_by() else winner) == winner
    }
  }
}

fn Try.gave_its_action(self) -> Bool {
  @outcomes.any(outcome => outcome is :performed(action, _) and action == @command.action)
}

// Whether another action came out on a frame, or had taken one of the presses by then.
fn Try.lost(self, frame: Int, winner: Int) -> Bool {
  @replay.choices[frame]?.action == winner
    or @outcomes.any(
      outcome => outcome is :performed(action, when) and action == winner and when < frame
    )
}

// Whether the player plainly tried the motion, and lacks only one step.
fn Try.lacks_a_step(self) -> Bool {
  motion = @motion()
  if @command.buttons.is_empty() and @is_at_end_of(motion) { return false }
  any index in 0..motion.steps.size - (if @command.buttons.is_empty() { 1 } else { 0 }) {
    without_step(motion, index).any(rest => @has(rest) and @is_plain(rest))
  }
}

// How many pushes the player has made, if the command has no button and the only one that it lacks
// could be its last. The stick needn't have been to neutral for that yet, and may have skipped
// steps.
fn Try.pushes_under_way(self) -> Int {
  if not @command.buttons.is_empty() { return 0 }
  motion = @command.motion
  last = motion.steps.find_last_where(is_push) else return 0
  var most = 0, start = copy motion.steps[..last], spare = motion.skips
  while start.last() is some(step) and not is_push(step) { start.pop() }
  while not start.is_empty() {
    for skips in 0..=spare {
      if @is_at_end_of(Motion { ..motion, steps: start + motion.steps[last + 1..], skips }) {
        most = max(most, start.count(is_push) - skips)
      }
    }

    if spare == 0 or start.pop() is some(:charge(_, _)) { break }
    spare -= 1
  }

  most
}

// Whether the stick is at a motion's last step on the frame of the press, having made the others.
fn Try.is_at_end_of(self, motion: Motion) -> Bool {
  plain_motion.is_made(Motion { ..motion, early: 0, late: 0 }, @replay.directions, @press)
}

fn is_push(step: Step) -> Bool {
  step is not :at(:neutral) | :toward(:neutral) | :charge(:neutral, _)
}

// A plain try has two pushes, and more than the action that came out needed. It also has more than
// the player made if they're still under way.
fn Try.is_plain(self, made: Motion) -> Bool {
  pushes = made.steps.count(is_push)
  explained = max(@longest_motion_made_for_taker(), @dropped_by?.motion.steps.size else 0)
  to_beat = max(explained, @pushes_under_way())
  any skips in 0..=made.skips {
    pushes - skips > max(to_beat, 1) and @has(Motion { ..made, skips })
  }
}

// The length of the longest motion that the player made around the press, for the action that used
// or dropped it.
fn Try.longest_motion_made_for_taker(self) -> Int {
  :performed(action, _) = @outcomes[0] else return 0
  made = @replay.game.commands.filter(
    other => other.action == action
      and plain_motion.is_made_for(other.buttons, other.motion, @replay.directions, @press)
  )

  made.map(other => other.motion.steps.size).max() else 0
}

// Whether the player is owed a reason.
pub fn Try.was_close(self) -> Bool {
  margin = @replay.game.settings.near_miss_frames
  deadline = @deadline()
  motion = @motion()
  if @gave_its_action() or @outcomes[0] is :waiting { return false }
  if @outcomes[0] is :performed(_, _) and @command.buttons.size <= 1 and motion.steps.size <= 1 {
    return false
  }

  if @excess > 0 { return @excess <= margin and @has(motion) and @was_wanted() }
  if @has(motion) {
    if @outlasted_by() is some(better) { return better != @command.action }
    return not @was_cleared()
      and not @is_undecided()
      and not @chances().any(frame => @replay.awaited(frame) == @command.action)
      and not @replay.choices[@press..deadline + 1].any(choice => choice?.action == @command.action)
  }

  slips: List<Reason<Int>> = [:too_slow(0), :pressed_late(0), :short_charge(0)]
  @was_wanted()
    and (@has(Motion { ..motion, is_strict: false })
      or @lacks_a_step()
      or @earliness() is not none
      or slips.any(reason => @has(forgiving(motion, reason, margin)))
      or any frames in 1..=margin { @has_sooner(motion, frames) })
}
