// One player's controller, which the game updates once on each frame.
import ./buffer { drop_presses, expire_presses, remove_presses }
import ./charge_rule { entering_needs_charges, is_charged }
import ./command { Choice, Command, choose, is_oldest_first }
import ./command_rule {
  age_of, are_mashed, beats, is_dropped_with, is_entered, is_in_buffer, is_in_delay, is_paid_for,
  is_pressed_for, origin_of,
}
import ./direction { Direction, Facing, seen_by }
import ./drop { Drop }
import ./grip {
  Grip, are_all_in_turn, can_release, drop_releases, let_go, releases_of, start_grips, turns_go_on,
}
import ./history { Entry, entries }
import ./input { Input, Press, Reading }
import ./log { Hold, InputLog, Taker }
import ./motion { Frames }
import ./near_miss { Review, has_happened }
import ./pad { Opposites, Pad, is_faithful }
import ./stick { DeadZone }
import ./trail { Trail, counts_between, out_of_frames, was_held }

pub data Settings {
  dead_zone: DeadZone = DeadZone {},
  opposites: Opposites = :cancel,

  // How far back the history goes, and by how many frames a command can be missed and still be
  // explained there. Neither affects which actions come out.
  history_frames: Frames = 300,
  near_miss_frames: Frames = 10,
}

// It's an ordinary value, so a game with rollback can save a copy and go back to it.
pub type Controller<Button: Equal + Copy + Owned, Action: Equal + Copy + Owned> {
  commands: Frozen<List<Command<Button, Action>>>,
  settings: Settings,

  // How many frames before the current one can still matter. Each frozen one adds another, up to
  // the longest of the commands' allowances, so a game that never freezes doesn't pay for those.
  memory: Int,
  longest_freeze_allowance: Frames,
  input: Input<Button>,
  trail: Trail,
  log: InputLog<Button, Action>,

  // The buffer, oldest first. A press leaves when it's used, so it can't be used again.
  waiting: List<Press<Button>>,

  // The buttons that are down, if a command accepts their release.
  grips: List<Grip<Button, Action>>,

  // Whether any command does, so that other games don't pay for it.
  has_releases: Bool,
} where memory >= 0
  claim @input.dead_zone == @settings.dead_zone and @input.resolver.rule == @settings.opposites
  claim is_oldest_first(@waiting)
    and every press in @waiting { origin_of(press).frame <= press.frame < @trail.end }
  claim @has_releases
    or (@grips.is_empty() and every command in @commands { not command.accepts_release })
  claim are_all_in_turn(@grips, @waiting)
  claim every grip in @grips {
    @input.buttons.has(grip.button) and grip.is_before(@trail.end)
  }

  // It forgets old frames, but none that a command or a buffered press still needs.
  claim @trail.start >= @trail.end - 1 - @memory - @longest_freeze_allowance
  claim @trail.start == 0
    or age_of(@trail.start, @longest_freeze_allowance, @trail.frozen, @trail.end - 1) >= @memory
  claim every command in @commands {
    command.buffer + command.motion.window < @memory
      and command.freeze_allowance <= @longest_freeze_allowance
  }
  claim every press in @waiting {
    press.frame >= @trail.start
      and age_of(press.frame, @longest_freeze_allowance, @trail.frozen, @trail.end) <= @memory
      and @log.has(press)
  }
  claim every record in @log.records.items() { has_happened(record, @commands, @trail) }

pub fn Controller.new(
  take commands: List<Command<Button, Action>>,
  settings: Settings = Settings {},
) -> Controller<Button, Action> {
  claim never panics
  claim result.commands == commands and result.settings == settings
  claim result.waiting.is_empty() and result.trail.end == 0

  reach = commands.map(command => command.reach()).max() else 0
  Controller {
    memory: settings.history_frames + settings.near_miss_frames + reach,
    longest_freeze_allowance: commands.map(command => command.freeze_allowance).max() else 0,
    has_releases: commands.any(command => command.accepts_release),
    commands: Frozen.of(commands),
    settings,
    input: Input.new(settings.dead_zone, settings.opposites),
    trail: Trail(),
    log: InputLog.new(),
    waiting: [],
    grips: [],
  }
}

// Advances by one frame, and returns the action to perform on it, if any. A frozen frame, as in
// hit-stop, is read like any other, but nothing is permitted on it, whatever `permitted` has.
pub fn Controller.update(
  edit self,
  reading: Reading<Button>,
  facing: Facing,
  permitted: [Action],
  is_frozen: Bool = false,
) -> Choice<Button, Action>? {
  spec frame = old @trail.end
  spec pressed = (old @input).after(reading).presses_since(old @input, frame)
  spec released = releases_of(old @grips, reading.buttons, frame)
  spec offered = old @waiting + pressed + released
  spec used = if result is some(choice) { choice.presses } else { [] }

  claim never panics except [out_of_frames]
  claim terminates
  claim @trail.all == old @trail.all + [seen_by(facing, @input.right, @input.up)]
  claim @trail.frozen == old @trail.frozen + [is_frozen]
  claim @trail.end == frame + 1 and @commands == old @commands and @settings == old @settings
  claim identical(@input, (old @input).after(reading)) and @input.ignores_resting_stick(reading)

  // Nothing comes out during a freeze.
  claim if is_frozen { result is none }

  // A press stays in the buffer exactly until it's used, it's dropped or it expires.
  claim every press: Press<Button> {
    @waiting.has(press)
      == (offered.has(press)
        and not used.has(press)
        and (every other in used { not is_dropped_with(press, other, @trail.frozen) })
        and any command in @commands {
          is_pressed_for(command, press.trigger)
            and is_in_buffer(command, press, @trail.frozen, frame + 1)
        })
  }

  // If a command accepts it, a press can be released exactly until its button comes up, or an
  // action uses or drops it.
  claim every press: Press<Button> {
    can_release(@grips, press)
      == (press.trigger is :button(button)
        and reading.buttons.has(button)
        and (every other in used { not is_dropped_with(press, other, @trail.frozen) })
        and (can_release(old @grips, press)
          or (pressed.has(press) and any command in @commands {
            is_pressed_for(command, :release(button, press.frame))
          })))
  }

  // Letting go gives only a command that accepts it, and never once its buffer has run out.
  claim if result is some(choice) and @commands.get(choice.command) is some(command) {
    every press in used {
      if press.trigger is :release(_, _) {
        command.accepts_release and is_in_buffer(command, press, @trail.frozen, frame)
      }
    }
  }

  // An action is permitted, and uses up presses that were really made, have waited out its delay,
  // haven't expired, and together with the stick make up its command.
  claim every press in used { offered.has(press) }
  claim if result is some(choice) {
    @commands.get(choice.command) is some(command)
      and command.action == choice.action
      and permitted.has(choice.action)
      and is_paid_for(command, used, @trail.frozen, frame)
      and (every press in used { press.frame + command.delay <= frame })
      and is_entered(command, used, @trail.all, @trail.frozen, frame)
  }

  // Each of its charges was held in full, recently enough, and before the step that came next.
  claim if result is some(choice) and @commands.get(choice.command) is some(command) {
    any press in used {
      every index in 0..command.motion.steps.size {
        is_charged(command.motion, index, @trail.all, press.frame - command.motion.window)
      }
    }
  } by {
    // That follows from the command's having been entered.
    if result is some(choice) {
      entering_needs_charges(@commands[choice.command], used, @trail.all, @trail.frozen, frame)
    }
  }

  // The player never gets a lesser command than a permitted one that they entered, whatever the
  // delays. They get nothing only while one that's at least as good waits out its delay.
  claim every command in @commands {
    if not is_frozen
        and permitted.has(command.action)
        and is_entered(command, offered, @trail.all, @trail.frozen, frame) {
      if result is some(choice) {
        @commands.get(choice.command) is some(chosen) and not beats(command, chosen)
      } else {
        any other in @commands {
          permitted.has(other.action)
            and is_in_delay(other, offered, @trail.all, @trail.frozen, frame)
            and not beats(command, other)
        }
      }
    }
  }

  // Record the frame, and forget those that can't matter any more.
  now = @trail.end
  held = @input.after(reading)
  presses = held.presses_since(@input, now)
  direction = seen_by(facing, held.right, held.up)
  @input = held
  @trail.record(direction, is_frozen)
  @log.add_frame(
    Hold { frame: now, direction, facing, buttons: reading.buttons, is_frozen },
    presses,
    if is_frozen { [] } else { permitted },
  )
  forget_old_frames(edit @trail, edit @log, @memory, @longest_freeze_allowance)

  // A press that had expired still has, though there's one more frame.
  prove every record in @log.records.items() { has_happened(record, @commands, @trail) }

  // Buffer the frame's presses, and the releases of the buttons that were let go.
  @waiting.append(presses)
  if @has_releases {
    @waiting.append(let_go(edit @grips, edit @log, reading.buttons, now))
    start_grips(edit @grips, presses, @commands)
  }

  // All that's new is on this frame, so the log holds nothing that's still to come, and the buffer
  // stays in order and in turn. It now has just what the claims call `offered`.
  prove every record in @log.records.items() { has_happened(record, @commands, @trail) }
  prove is_oldest_first(@waiting) and @waiting == offered
  proof turns_go_on(old @grips, old @waiting, presses, reading.buttons, now, @grips)

  // Choose an action. On most frames, there's nothing in the buffer.
  if @waiting.is_empty() { return none }
  decision = if is_frozen { :nothing } else { choose(@commands, permitted, @waiting, @trail, now) }
  if decision is :wait_for(action) { @log.add_wait(now, action) }

  // Use up the action's presses, and drop whatever would give a second one for the same input.
  if decision is :perform(choice) {
    taker = taker_of(@commands[choice.command], choice.presses)
    remove_presses(edit @waiting, edit @log, choice.presses, :performed(choice.action, now), taker)

    // Dropping looks up the freezes of what's left, so those have to be on the trail.
    prove every press in @waiting { offered.has(press) and @trail.start <= press.frame <= now }
    drop = Drop { action: choice.action, frame: now, taker }
    drop_presses(edit @waiting, edit @log, choice.presses, @trail, drop)
    drop_releases(edit @grips, choice.presses, @trail, drop)
  }

  // Expire the presses whose time is up.
  expire_presses(edit @waiting, edit @log, @commands, @trail)
  if decision is :perform(choice) { choice } else { none }
}

// Keeps the newest frame, the `memory` frames before it, and one more for each that was frozen, up
// to the allowance.
fn forget_old_frames<Button: Equal + Copy + Owned, Action: Equal + Copy + Owned>(
  edit trail: Trail,
  edit log: InputLog<Button, Action>,
  memory: Int,
  allowance: Frames,
) {
  proved require memory >= 0 and trail.end > 0
  spec newest = old trail.end - 1
  claim never panics
  claim trail.all == old trail.all and trail.frozen == old trail.frozen
  claim trail.end == old trail.end and trail.start >= newest - memory - allowance
  claim trail.start == old trail.start
    or age_of(trail.start, allowance, trail.frozen, newest) >= memory
  claim every press: Press<Button> {
    if (old log).has(press)
        and old trail.start <= press.frame <= newest
        and age_of(press.frame, allowance, trail.frozen, newest) <= memory {
      log.has(press) and trail.start <= press.frame
    }
  }

  claim every record in log.records.items() {
    (old log.records.items()).has(record)
      and if record.press.frame >= old trail.start { record.press.frame >= trail.start }
  }

  now = trail.end - 1
  oldest = now - memory - min(trail.frozen_in(trail.start, now), allowance)
  trail.forget_before(oldest)
  log.forget_before(oldest)

  // The frames that went had no more frozen ones than there were of them.
  proof counts_between(trail.frozen, old trail.start, trail.start)
}

// Drops every buffered press, as when the character is hit. Charges are kept, and a button that's
// still held isn't pressed again, though it can be released.
pub fn Controller.clear_buffer(edit self) {
  claim never panics
  claim @waiting.is_empty()
  claim identical(self, Controller { ..old self, waiting: @waiting, log: @log })

  if @waiting.is_empty() { return }
  remove_presses(edit @waiting, edit @log, @waiting, :cleared(@trail.end - 1))
}

// What the log keeps of a command that came out with these presses.
fn taker_of<Button: Equal + Copy + Owned, Action: Equal + Copy + Owned>(
  command: Command<Button, Action>,
  used: [Press<Button>],
) -> Taker {
  var last: Size = 0
  for press in used { last = max(last, press.frame) }
  Taker { ready: last + command.delay, steps: command.motion.steps.size }
}

// What was held and pressed on recent frames, oldest first.
pub fn Controller.history(self) -> List<Entry<Button, Action>> {
  claim never panics
  claim terminates

  review = Review {
    commands: @commands,
    log: @log,
    trail: @trail,
    margin: @settings.near_miss_frames,
  }

  entries(review, @trail.end - @settings.history_frames)
}

// The direction that's held, as the character sees it.
pub fn Controller.direction(self) -> Direction {
  claim never panics
  claim result == (@trail.all.last() else :neutral)

  if @trail.end == 0 { :neutral } else { @trail.direction(@trail.end - 1) }
}

// The directions that are held, as they point on the screen.
pub fn Controller.screen_direction(self) -> Pad {
  claim never panics
  claim not (result.left and result.right) and not (result.down and result.up)
  claim is_faithful(@input.right, result.left, result.right)
  claim is_faithful(@input.up, result.down, result.up)

  Pad { left: @input.right < 0, right: @input.right > 0, down: @input.up < 0, up: @input.up > 0 }
}

// For how many frames in a row a direction, or one of its diagonals, has been held.
pub fn Controller.charge(self, toward: Direction) -> Int {
  claim never panics
  claim was_held(@trail.all, toward, result, @trail.end - 1)
  claim not was_held(@trail.all, toward, result + 1, @trail.end - 1)

  if @trail.end == 0 { 0 } else { @trail.charge(toward, @trail.end - 1) }
}

// The settings that the game gave to `new`.
pub spec fn Controller.game_settings(self) -> Settings { @settings }

// Whether a press is in the past, and neither it nor its release can be used any more.
pub spec fn Controller.is_done_with(self, press: Press<Button>) -> Bool {
  origin_of(press).frame < @trail.end
    and not can_release(@grips, origin_of(press))
    and every other in @waiting { origin_of(other) != origin_of(press) }
}

// Whether each frame so far was frozen.
pub spec fn Controller.frozen_frames(self) -> List<Bool> { @trail.frozen }

// Whether any freeze that a press was made in is over, and no other press of that button from it
// can be used any more, even by its release.
pub spec fn Controller.is_done_with_freeze_of(self, press: Press<Button>) -> Bool {
  (any frame in origin_of(press).frame..@trail.frozen.size { not @trail.frozen[frame] })
    and (every other in @waiting {
      not are_mashed(origin_of(other), origin_of(press), @trail.frozen)
    })
    and every other: Press<Button> {
      not (can_release(@grips, other) and are_mashed(other, origin_of(press), @trail.frozen))
    }
}
