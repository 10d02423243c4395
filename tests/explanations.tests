// Checks the history of random games against what really happened in them.
import motions {
  Attempt, Choice, Direction, Entry, Motion, Outcome, Press, Reason, Settings, Step, Trigger,
}
import ./plain_choice { Past, age, going_down, spent_by }
import ./plain_input { Held, held_in, is_pressed, release_on }
import ./plain_motion
import ./random_game { Game, Move, Player }

// A finished game. `choices` has what came out on each frame.
data Replay {
  game: Game,
  held: List<Held>,
  directions: List<Direction>,
  choices: List<Choice<Int, Int>?>,
  history: List<Entry<Int, Int>>,
}

fn Replay.new(seed: u32, has_freezes: Bool, has_releases: Bool) -> Replay {
  game = Game(seed, has_freezes, has_releases)
  held = held_in(game)
  var player = game.new_player()
  choices = game.frames.map(frame => game.play(edit player, frame))
  Replay {
    game,
    held,
    directions: held.map(each => each.direction),
    choices,
    history: player.history(),
  }
}

fn Replay.is_pressed(self, trigger: Trigger<Int>, frame: Int) -> Bool {
  is_pressed(trigger, frame, @game.frames, @held)
}

fn Replay.presses(self) -> List<Press<Int>> {
  triggers: List<Trigger<Int>> = [:button(0), :button(1), :button(2), :movement]
  var presses = List<Press<Int>>()
  for frame in 0..@held.size {
    for trigger in triggers {
      if @is_pressed(trigger, frame) { presses.push(Press { trigger, frame }) }
    }

    presses.extend([0, 1, 2].filter_map(button => release_on(button, frame, @game.frames)))
  }

  presses
}

fn Replay.latest(self, trigger: Trigger<Int>, last: Size) -> Press<Int>? {
  for frame in reverse 0..last + 1 {
    if @is_pressed(trigger, frame) { return Press { trigger, frame } }
  }

  none
}

// What the history says of a press.
fn Replay.attempts(self, press: Press<Int>) -> List<Attempt<Int, Int>> {
  entry = @history.first_where(each => each.frame == press.frame) else return []
  entry.attempts.filter(attempt => attempt.trigger == press.trigger)
}

// What really became of a press.
fn Replay.outcome(self, press: Press<Int>) -> Outcome<Int> {
  // A release may have been dropped before it was made.
  for frame in going_down(press).frame..press.frame {
    if @spender(press, frame) is some(action) { return :dropped(action, frame) }
  }

  users = @game.commands.filter(command => needs(command, press))
  for frame in press.frame..@held.size {
    if frame > press.frame and @game.frames[frame].is_hit { return :cleared(frame - 1) }
    if @choices[frame] is some(choice) and choice.presses.has(press) {
      return :performed(choice.action, frame)
    }

    if @spender(press, frame) is some(action) { return :dropped(action, frame) }
    if users.all(command => @expiry(command, press.frame) <= frame) { return :expired }
  }

  :waiting
}

// The action that used or dropped a press on a frame.
fn Replay.spender(self, press: Press<Int>, frame: Int) -> Int? {
  choice = try @choices[frame]
  if spent_by(choice.presses, @game.frames).has(going_down(press)) { choice.action } else { none }
}

// A dropped press is explained as if the action had used it.
fn Replay.outcome_as_judged(self, press: Press<Int>) -> Outcome<Int> {
  outcome = @outcome(press)
  if outcome is :dropped(action, frame) { :performed(action, frame) } else { outcome }
}

// The last frame on which a press is within a command's buffer.
fn Replay.expiry(self, command: Move, pressed: Int) -> Int {
  var now = pressed
  while age(command, @game.frames, pressed, now) <= command.buffer { now += 1 }
  now - 1
}

// The action that was in its delay on a frame, if that's why nothing came out.
fn Replay.awaited(self, frame: Int) -> Int? {
  if @choices[frame] is not none { return none }
  used = @choices[..frame].flat_map(choice => choice?.presses else [])
  gone = spent_by(used, @game.frames)
  past = Past { frames: @game.frames[..frame + 1], held: @held[..frame + 1], used: gone }
  past.best(@game.commands)?.action
}

// The first frame on which the action that came out on this one had waited out its delay.
fn Replay.end_of_delay(self, frame: Int) -> Int {
  choice = @choices[frame] else panic("an action came out on that frame")
  last = choice.presses.map(press => press.frame).max() else panic("every action has a press")
  last + @game.commands[choice.command].delay
}

// The length of the motion that came out, if this was the last of its presses or was dropped for
// it.
fn Replay.steps_performed(self, press: Press<Int>) -> Int {
  :performed(_, frame) = @outcome(press) else return @steps_dropped_for(press)
  choice = @choices[frame] else panic("an action came out on that frame")
  if choice.presses.any(other => other.frame > press.frame) { return 0 }
  @game.commands[choice.command].motion.steps.size
}

fn Replay.steps_dropped_for(self, press: Press<Int>) -> Int {
  :dropped(_, frame) = @outcome(press) else return 0
  choice = @choices[frame] else panic("an action came out on that frame")
  @game.commands[choice.command].motion.steps.size
}

// How many positions other than neutral the stick was at, one after another, in a range of frames.
fn Replay.positions(self, first: Int, last: Int) -> Int {
  var visited = copy @directions[max(first, 0)..min(last + 1, @directions.size)]
  visited.dedup()
  visited.count(direction => direction is not :neutral)
}

fn needs(command: Move, press: Press<Int>) -> Bool {
  match press.trigger {
    :button(button) => command.buttons.has(button)
    :movement => command.buttons == []
    :release(button, _) => command.accepts_release and command.buttons == [button]
  }
}

// A press, taken as the last of a command's presses.
data Try {
  replay: read Replay,
  command: read Move,
  press: Int,
  first_press: Int,
  outcomes: List<Outcome<Int>>,
  is_spent_release: Bool,
  steps_dropped_for: Int,

  // By how much the buttons were too far apart, and the end of the first one's buffer.
  excess: Int,
  expiry: Int,
}

// Returns none if one of the command's other buttons hadn't been pressed yet.
fn Try.of(replay: Replay, command: Move, last: Press<Int>) -> Try? {
  var first = last.frame, outcomes: List<Outcome<Int>> = [replay.outcome_as_judged(last)]
  is_release = last.trigger is :release(_, _)
  for button in if is_release { [] } else { command.buttons } {
    press = try replay.latest(:button(button), last.frame)
    first = min(first, press.frame)
    outcomes.push(replay.outcome_as_judged(press))
  }

  // The first press also has to outlast the delay of the last.
  expiry = replay.expiry(command, first)
  excess = last.frame - first - min(command.spread, expiry - first - command.delay)
  is_spent_release = is_release and replay.outcome(last) is :dropped(_, _)
  Try {
    replay,
    command,
    press: last.frame,
    first_press: first,
    outcomes,
    is_spent_release,
    steps_dropped_for: replay.steps_dropped_for(last),
    excess,
    expiry,
  }
}

// The last frame on which all of the presses were in the buffer, or else that of the last press.
fn Try.deadline(self) -> Int {
  var deadline = min(@expiry, @replay.held.size - 1)
  for outcome in @outcomes {
    if outcome is :performed(_, frame) | :cleared(frame) { deadline = min(deadline, frame) }
  }

  max(deadline, @press)
}

// Whether the game cleared one of the presses while the command could still have used them all.
fn Try.was_dropped(self) -> Bool {
  @outcomes.any(
    outcome => outcome is :cleared(frame) and frame < @expiry and not @was_taken_by(frame)
  )
}

fn Try.was_taken_by(self, frame: Int) -> Bool {
  @outcomes.any(outcome => outcome is :performed(_, when) and when <= frame)
}

// The command's motion, which has to be finished while the presses last. The player can't foresee a
// clear, so that takes no time from it. Nor could they have saved a release by making it later.
fn Try.motion(self) -> Motion {
  finish_by = if @was_dropped() or @is_spent_release { max(@expiry, @press) } else { @deadline() }
  Motion { ..@command.motion, early: min(@command.motion.early, finish_by - @press) }
}

fn Try.has(self, motion: Motion) -> Bool {
  plain_motion.is_made_for(@command.buttons, motion, @replay.directions, @press)
}

// Whether the same movements would have made the motion, had the press come this much sooner.
fn Try.has_sooner(self, motion: Motion, frames: Int) -> Bool {
  not @command.buttons.is_empty()
    and frames <= @press
    and plain_motion.is_made(motion, @replay.directions, @press - frames)
}

fn Try.is_permitted(self, frame: Int) -> Bool {
  @replay.game.frames.get(frame)?.permits(@command.action) else false
}

fn Try.was_wanted(self) -> Bool {
  any frame in @press..=@replay.expiry(@command, @press) { @is_permitted(frame) }
}

// Whether the action has been permitted since the last press, within the command's buffer.
fn Try.was_permitted_in_time(self) -> Bool {
  any frame in @press..=@expiry { @is_permitted(frame) }
}

// The actions that took one of the presses before the last of them, or before the motion's end.
fn Try.early_takers(self) -> List<Int> {
  @outcomes.filter_map(outcome => {
    :performed(action, when) = outcome else return none
    if when < @press or not @was_made_by(when) { action } else { none }
  })
}

fn Try.was_made_by(self, frame: Int) -> Bool {
  @has(Motion { ..@command.motion, early: min(@command.motion.early, frame - @press) })
}

// By how much the press was too early, if it's within the margin. An action that took a press
// before the motion's end counts as having come out as soon as its delay allowed.
fn Try.earliness(self) -> Int? {
  motion = @motion()
  margin = @replay.game.settings.near_miss_frames
  for needed in motion.early + 1..=motion.early + margin {
    if not @has(Motion { ..motion, early: needed }) { continue }
    var had = motion.early
    for outcome in @outcomes {
      if outcome is :performed(_, when) and when < @press + needed and not @is_spent_release {
        had = min(had, max(@replay.end_of_delay(when) - @press, 0))
      }
    }

    return if needed - had <= margin { needed - had } else { none }
  }

  none
}

// Whether a press was taken early, and the game may yet permit the action within the buffer.
fn Try.is_undecided(self) -> Bool {
  not @early_takers().is_empty() and not @was_permitted_in_time() and @expiry >= @replay.held.size
}

// Whether a buffer that's this much longer would have lasted until the action was permitted.
fn Try.would_have_lasted(self, extra: Int) -> Bool {
  longer = Move { ..@command, buffer: @command.buffer + extra }
  any frame in @expiry + 1..=@replay.expiry(longer, @first_press) { @is_permitted(frame) }
}

// The frames on which only a better command could have kept this one from coming out.
fn Try.chances(self) -> List<Int> {
  var chances = List<Int>()
  for frame in @press + @command.delay..=@deadline() {
    if @is_permitted(frame) and @was_made_by(frame) and not @was_gone_before(frame) {
      chances.push(frame)
    }
  }

  chances
}

fn Try.was_gone_before(self, frame: Int) -> Bool {
  @outcomes.any(outcome => outcome is :performed(_, when) | :cleared(when) and when < frame)
}

// The action that was holding the command back when its buffer ran out.
fn Try.outlasted_by(self) -> Int? {
  if @chances().has(@expiry) { @replay.awaited(@expiry) } else { none }
}

// The motion that would have been made if a miss by `frames` had been forgiven.
fn forgiving(motion: Motion, reason: Reason<Int>, frames: Int) -> Motion {
  match reason {
    :too_slow(_) => Motion { ..motion, window: motion.window + frames }
    :pressed_late(_) => Motion { ..motion, late: motion.late + frames }
    else => Motion { ..motion, steps: motion.steps.map(step => shortened(step, frames)) }
  }
}

fn shortened(step: Step, less: Int) -> Step {
  if step is :charge(direction, frames) { :charge(direction, max(frames - less, 0)) } else { step }
}

// What a player may have made if this step is all that they lack. Beside a missed end, they may
// also have skipped steps that the motion forgives.
fn without_step(motion: Motion, index: Int) -> List<Motion> {
  var rest = Motion { ..motion, steps: motion.steps[..index] + motion.steps[index + 1..] }
  var ways: List<Motion> = [rest]
  while (index == 0 or index == motion.steps.size - 1) and rest.skips > 0 and rest.steps.size > 1 {
    if rest.steps.remove(if index == 0 { 0 } else { rest.steps.size - 1 }) is :charge(_, _) {
      break
    }

    rest.skips -= 1
    ways.push(rest)
  }

  ways
}

// Checks that a reason is true, and that nothing else was wrong.
fn Try.check(self, reason: Reason<Int>) {
  margin = @replay.game.settings.near_miss_frames
  deadline = @deadline()
  motion = @motion()
  was_right = reason is :buffer_ran_out(_) | :not_permitted | :lost_to(_)
  expect @has(motion) == (was_right or reason is :buttons_apart(_))
  expect (@excess > 0) == (reason is :buttons_apart(_))
  expect was_right or @was_wanted()
  expect not @gave_its_action()
  expect reason is :lost_to(_) or not was_right or @chances().is_empty()
  match reason {
    :pressed_late(by) => {
      expect 1 <= by <= margin
      expect every frames in 1..=by { @has_sooner(motion, frames) == (frames == by) }
    }
    :pressed_early(by) => expect 1 <= by <= margin and by == @earliness()
    :too_slow(by) | :short_charge(by) => {
      expect 1 <= by <= margin and @has(forgiving(motion, reason, by))
      expect not @has(forgiving(motion, reason, by - 1))
    }
    :missed(step) => expect any index, each in motion.steps {
      each == step and without_step(motion, index).any(rest => @has(rest))
    }
    :stray_direction => expect @has(Motion { ..motion, is_strict: false })
    :buttons_apart(by) => expect by == @excess and by <= margin
    :buffer_ran_out(by) => {
      expect deadline == @expiry and not @is_permitted(deadline)
      expect not @was_taken_by(@expiry) and not @was_dropped()
      expect 1 <= by <= margin
      expect every extra in 1..=by { @would_have_lasted(extra) == (extra == by) }
    }
    :not_permitted => {
      expect not @is_permitted(deadline) and not @was_dropped()
      expect @early_takers().is_empty() or not (@was_permitted_in_time() or @is_undecided())
    }
    :lost_to(winner) => {
      expect winner != @command.action
      expect (any frame in @press..=deadline { @is_permitted(frame) and @lost(frame, winner) })
        or @chances().any(frame => @replay.awaited(frame) == winner)
        or (@early_takers().has(winner) and @was_permitted_in_time())
      expect (@outlasted_by() else winner) == winner
    }
  }
}

fn Try.gave_its_action(self) -> Bool {
  @outcomes.any(outcome => outcome is :performed(action, _) and action == @command.action)
}

// Whether another action came out on a frame, or had taken one of the presses by then.
fn Try.lost(self, frame: Int, winner: Int) -> Bool {
  @replay.choices[frame]?.action == winner
    or @outcomes.any(
      outcome => outcome is :performed(action, when) and action == winner and when < frame
    )
}

// Whether the player plainly tried the motion, and lacks only one step.
fn Try.lacks_a_step(self) -> Bool {
  motion = @motion()
  if @command.buttons.is_empty() and @is_at_end_of(motion) { return false }
  any index in 0..motion.steps.size - (if @command.buttons.is_empty() { 1 } else { 0 }) {
    without_step(motion, index).any(rest => @has(rest) and @is_plain(rest))
  }
}

// How many pushes the player has made, if the command has no button and the only one that it lacks
// could be its last. The stick needn't have been to neutral for that yet, and may have skipped
// steps.
fn Try.pushes_under_way(self) -> Int {
  if not @command.buttons.is_empty() { return 0 }
  motion = @command.motion
  last = motion.steps.find_last_where(is_push) else return 0
  var most = 0, start = copy motion.steps[..last], spare = motion.skips
  while start.last() is some(step) and not is_push(step) { start.pop() }
  while not start.is_empty() {
    for skips in 0..=spare {
      if @is_at_end_of(Motion { ..motion, steps: start + motion.steps[last + 1..], skips }) {
        most = max(most, start.count(is_push) - skips)
      }
    }

    if spare == 0 or start.pop() is some(:charge(_, _)) { break }
    spare -= 1
  }

  most
}

// Whether the stick is at a motion's last step on the frame of the press, having made the others.
fn Try.is_at_end_of(self, motion: Motion) -> Bool {
  plain_motion.is_made(Motion { ..motion, early: 0, late: 0 }, @replay.directions, @press)
}

fn is_push(step: Step) -> Bool {
  step is not :at(:neutral) | :toward(:neutral) | :charge(:neutral, _)
}

// A plain try has two pushes, and more than the action that came out needed. It also has more than
// the player made if they're still under way.
fn Try.is_plain(self, made: Motion) -> Bool {
  pushes = made.steps.count(is_push)
  explained = max(max(@steps_rewarded(), @steps_dropped_for), @pushes_under_way())
  any skips in 0..=made.skips {
    pushes - skips > max(explained, 1) and @has(Motion { ..made, skips })
  }
}

// The length of the longest motion that the player made for the action that the press gave.
fn Try.steps_rewarded(self) -> Int {
  :performed(action, _) = @outcomes[0] else return 0
  made = @replay.game.commands.filter(
    other => other.action == action
      and plain_motion.is_made_for(other.buttons, other.motion, @replay.directions, @press)
  )

  made.map(other => other.motion.steps.size).max() else 0
}

// Whether the player is owed a reason.
fn Try.was_close(self) -> Bool {
  margin = @replay.game.settings.near_miss_frames
  deadline = @deadline()
  motion = @motion()
  if @gave_its_action() or @outcomes[0] is :waiting { return false }
  if @outcomes[0] is :performed(_, _) and @command.buttons.size <= 1 and motion.steps.size <= 1 {
    return false
  }

  if @excess > 0 { return @excess <= margin and @has(motion) and @was_wanted() }
  if @has(motion) {
    if @outlasted_by() is some(better) { return better != @command.action }
    return not @was_dropped()
      and not @is_undecided()
      and not @chances().any(frame => @replay.awaited(frame) == @command.action)
      and not @replay.choices[@press..deadline + 1].any(choice => choice?.action == @command.action)
  }

  slips: List<Reason<Int>> = [:too_slow(0), :pressed_late(0), :short_charge(0)]
  @was_wanted()
    and (@has(Motion { ..motion, is_strict: false })
      or @lacks_a_step()
      or @earliness() is not none
      or slips.any(reason => @has(forgiving(motion, reason, margin)))
      or any frames in 1..=margin { @has_sooner(motion, frames) })
}

test "the history has what was held on each frame" (seed: u32) {
  replay = Replay(seed, has_freezes: each(false, true), has_releases: each(false, true))
  by_frame = replay.history.flat_map(entry => List.filled(entry.frames, entry))
  expect by_frame.map(entry => entry.direction) == replay.directions
  expect by_frame.map(entry => entry.is_frozen) == replay.game.frames.map(frame => frame.is_frozen)
  expect by_frame.map(entry => (entry.facing, entry.buttons.sorted()))
    == replay.game.frames.map(frame => (frame.facing, Set.of(frame.buttons).keys().sorted()))

  // An entry has each button once, in the order in which its reading first lists them.
  for entry in replay.history {
    listed = replay.game.frames[entry.frame].buttons
    expect entry.buttons.sorted_by(button => listed.find(button) else -1) == entry.buttons
  }
}

test "the history has each press once, with what became of it" (seed: u32) {
  replay = Replay(seed, has_freezes: each(false, true), has_releases: each(false, true))
  for entry in replay.history {
    expect entry.attempts.all(attempt => replay.is_pressed(attempt.trigger, entry.frame))
  }

  for press in replay.presses() {
    outcome = replay.outcome(press)
    listed = replay.attempts(press).map(attempt => attempt.outcome)
    is_shown = press.trigger is :button(_)
      or outcome is :performed(_, _)
      or replay.attempts(press).any(attempt => not attempt.near_misses.is_empty())
    expect listed == if is_shown { [outcome] } else { [] }
  }
}

test "each near miss is true" (seed: u32) {
  replay = Replay(seed, has_freezes: each(false, true), has_releases: each(false, true))
  for press in replay.presses() {
    for miss in replay.attempts(press).flat_map(attempt => attempt.near_misses) {
      command = replay.game.commands[miss.command]
      expect command.action == miss.action and needs(command, press)
      attempt = Try.of(replay, command, press) else panic("a near miss has all of its buttons")
      attempt.check(miss.reason)
    }
  }
}

test "one push, or the motion that came out, never counts as missing a step" (seed: u32) {
  replay = Replay(seed, has_freezes: each(false, true), has_releases: each(false, true))
  for press in replay.presses() {
    for miss in replay.attempts(press).flat_map(attempt => attempt.near_misses) {
      if miss.reason is not :missed(_) { continue }
      motion = replay.game.commands[miss.command].motion
      positions = replay.positions(press.frame - motion.window, press.frame + motion.early)
      expect positions > max(replay.steps_performed(press), 1)
    }
  }
}

test "each close try has a near miss" (seed: u32) {
  replay = Replay(seed, has_freezes: each(false, true), has_releases: each(false, true))
  for press in replay.presses() {
    misses = replay.attempts(press).flat_map(attempt => attempt.near_misses)
    for index, command in replay.game.commands {
      if needs(command, press)
          and Try.of(replay, command, press) is some(attempt)
          and attempt.was_close() {
        expect misses.count(miss => miss.command == index) == 1
      }
    }
  }
}

// The tests above would pass on games that had no near misses.
test "the random games have every reason, for commands with no button, one and several" {
  has_freezes = each(false, true)
  var reasons = List.filled(4, List<Reason<Int>>())
  for seed in 0..1000 {
    replay = Replay(u32(seed), has_freezes, has_releases: false)
    for attempt in replay.history.flat_map(entry => entry.attempts) {
      for miss in attempt.near_misses {
        reasons[replay.game.commands[miss.command].buttons.size].push(miss.reason)
      }
    }
  }

  for buttons, found in reasons {
    expect found.has(:short_charge(1)) and found.has(:too_slow(1)) and found.has(:stray_direction)
    expect found.has(:buffer_ran_out(1)) and found.has(:not_permitted) and found.has(:lost_to(0))
    expect found.any(reason => reason is :missed(_))
    expect found.has(:pressed_early(1)) == (buttons > 0)
    expect found.has(:pressed_late(1)) == (buttons > 0)
    expect found.has(:buttons_apart(1)) == (buttons > 1)
  }
}

test "the random games have commands whose buffer ran out while they were held back" {
  has_freezes = each(false, true)
  var outlasted = 0
  for seed in 0..500 {
    replay = Replay(u32(seed), has_freezes, has_releases: false)
    for press in replay.presses() {
      for miss in replay.attempts(press).flat_map(attempt => attempt.near_misses) {
        attempt = Try.of(replay, replay.game.commands[miss.command], press) else continue
        if miss.reason is :lost_to(_) and attempt.outlasted_by() is not none { outlasted += 1 }
      }
    }
  }

  expect outlasted >= 10
}

test "the random games have presses that a freeze kept, and ones that were dropped" {
  var kept = 0, dropped = 0
  for seed in 0..100 {
    replay = Replay(u32(seed), has_freezes: true, has_releases: false)
    dropped += replay.presses().count(press => replay.outcome(press) is :dropped(_, _))
    for now, result in replay.choices {
      choice = result else continue
      buffer = replay.game.commands[choice.command].buffer
      kept += choice.presses.count(press => now > press.frame + buffer)
    }
  }

  expect kept >= 30 and dropped >= 30
}

test "the random games have releases with each outcome and each reason" {
  has_freezes = each(false, true)
  var shown = List<Attempt<Int, Int>>()
  for seed in 0..500 {
    attempts =
      Replay(u32(seed), has_freezes, has_releases: true).history.flat_map(entry => entry.attempts)
    shown.extend(attempts.filter(attempt => attempt.trigger is :release(_, _)))
  }

  expect shown.count(attempt => attempt.outcome is :performed(_, _)) >= 100
  expect shown.count(attempt => attempt.outcome is :dropped(_, _)) >= 100
  expect shown.count(attempt => attempt.outcome is :expired) >= 100
  expect shown.count(attempt => attempt.outcome is :cleared(_)) >= 10
  found = shown.flat_map(attempt => attempt.near_misses.map(miss => miss.reason))
  expect found.has(:short_charge(1)) and found.has(:too_slow(1)) and found.has(:stray_direction)
  expect found.has(:buffer_ran_out(1)) and found.has(:not_permitted) and found.has(:lost_to(0))
  expect found.has(:pressed_early(1)) and found.has(:pressed_late(1))
  expect found.any(reason => reason is :missed(_))
}

test "a short history explains its presses as a long one does" (seed: u32) {
  game = Game(seed, has_freezes: each(false, true), has_releases: each(false, true))
  history_frames = each(1, 8)
  var short = Player.new(game.commands, Settings { ..game.settings, history_frames })
  var long = game.new_player()
  for frame in game.frames {
    expect game.play(edit short, frame) == game.play(edit long, frame)
  }

  recent = long.history().filter(entry => entry.frame >= game.frames.size - history_frames)
  expect short.history().flat_map(entry => entry.attempts)
    == recent.flat_map(entry => entry.attempts)
}
