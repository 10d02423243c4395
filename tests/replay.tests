// Plays a random game, and works out what really became of each press without asking its history.
import motions { Attempt, Choice, Direction, Entry, Outcome, Press, Trigger }
import ./plain_choice { Past, age, going_down, spent_by }
import ./plain_input { Held, held_in, is_pressed, release_on }
import ./random_game { Game, Move }

// A finished game. `choices` has what came out on each frame.
pub data Replay {
  game: Game,
  held: List<Held>,
  directions: List<Direction>,
  choices: List<Choice<Int, Int>?>,
  history: List<Entry<Int, Int>>,
}

pub fn Replay.new(seed: u32, has_freezes: Bool, has_releases: Bool) -> Replay {
  game = Game(seed, has_freezes, has_releases)
  held = held_in(game)
  var player = game.new_player()
  choices = game.frames.map(frame => game.play(edit player, frame))
  Replay {
    game,
    held,
    directions: held.map(each => each.direction),
    choices,
    history: player.history(),
  }
}

pub fn Replay.is_pressed(self, trigger: Trigger<Int>, frame: Int) -> Bool {
  is_pressed(trigger, frame, @game.frames, @held)
}

pub fn Replay.presses(self) -> List<Press<Int>> {
  triggers: List<Trigger<Int>> = [:button(0), :button(1), :button(2), :movement]
  var presses = List<Press<Int>>()
  for frame in 0..@held.size {
    for trigger in triggers {
      if @is_pressed(trigger, frame) { presses.push(Press { trigger, frame }) }
    }

    presses.extend([0, 1, 2].filter_map(button => release_on(button, frame, @game.frames)))
  }

  presses
}

pub fn Replay.latest(self, trigger: Trigger<Int>, last: Size) -> Press<Int>? {
  for frame in reverse 0..last + 1 {
    if @is_pressed(trigger, frame) { return Press { trigger, frame } }
  }

  none
}

// What the history says of a press.
pub fn Replay.attempts(self, press: Press<Int>) -> List<Attempt<Int, Int>> {
  entry = @history.first_where(each => each.frame == press.frame) else return []
  entry.attempts.filter(attempt => attempt.trigger == press.trigger)
}

// What really became of a press.
pub fn Replay.outcome(self, press: Press<Int>) -> Outcome<Int> {
  // A release may have been dropped before it was made.
  for frame in going_down(press).frame..press.frame {
    if @spender(press, frame) is some(action) { return :dropped(action, frame) }
  }

  users = @game.commands.filter(command => needs(command, press))
  for frame in press.frame..@held.size {
    if frame > press.frame and @game.frames[frame].is_hit { return :cleared(frame - 1) }
    if @choices[frame] is some(choice) and choice.presses.has(press) {
      return :performed(choice.action, frame)
    }

    if @spender(press, frame) is some(action) { return :dropped(action, frame) }
    if users.all(command => @expiry(command, press.frame) <= frame) { return :expired }
  }

  :waiting
}

// The action that used or dropped a press on a frame.
fn Replay.spender(self, press: Press<Int>, frame: Int) -> Int? {
  choice = try @choices[frame]
  if spent_by(choice.presses, @game.frames).has(going_down(press)) { choice.action } else { none }
}

// A dropped press is explained as if the action had used it.
pub fn Replay.outcome_as_judged(self, press: Press<Int>) -> Outcome<Int> {
  outcome = @outcome(press)
  if outcome is :dropped(action, frame) { :performed(action, frame) } else { outcome }
}

// The last frame on which a press is within a command's buffer.
pub fn Replay.expiry(self, command: Move, pressed: Int) -> Int {
  var now = pressed
  while age(command, @game.frames, pressed, now) <= command.buffer { now += 1 }
  now - 1
}

// The action that was in its delay on a frame, if that's why nothing came out.
pub fn Replay.awaited(self, frame: Int) -> Int? {
  if @choices[frame] is not none { return none }
  used = @choices[..frame].flat_map(choice => choice?.presses else [])
  gone = spent_by(used, @game.frames)
  past = Past { frames: @game.frames[..frame + 1], held: @held[..frame + 1], used: gone }
  past.best(@game.commands)?.action
}

// What came out on a frame on which something did.
fn Replay.choice_on(self, frame: Int) -> Choice<Int, Int> {
  @choices[frame] else panic("an action came out on that frame")
}

// The first frame on which the action that came out on this one had waited out its delay.
pub fn Replay.end_of_delay(self, frame: Int) -> Int {
  choice = @choice_on(frame)
  last = choice.presses.map(press => press.frame).max() else panic("every action has a press")
  last + @game.commands[choice.command].delay
}

// The command that came out with this as the last of its presses.
pub fn Replay.command_completed_by(self, press: Press<Int>) -> Move? {
  :performed(_, frame) = @outcome(press) else return none
  choice = @choice_on(frame)
  if choice.presses.any(other => other.frame > press.frame) { return none }
  @game.commands[choice.command]
}

// The command that came out and dropped this press.
pub fn Replay.command_that_dropped(self, press: Press<Int>) -> Move? {
  :dropped(_, frame) = @outcome(press) else return none
  @game.commands[@choice_on(frame).command]
}

// How many positions other than neutral the stick was at, one after another, in a range of frames.
pub fn Replay.positions(self, first: Int, last: Int) -> Int {
  var visited = copy @directions[max(first, 0)..min(last + 1, @directions.size)]
  visited.dedup()
  visited.count(direction => direction is not :neutral)
}

pub fn needs(command: Move, press: Press<Int>) -> Bool {
  match press.trigger {
    :button(button) => command.buttons.has(button)
    :movement => command.buttons == []
    :release(button, _) => command.accepts_release and command.buttons == [button]
  }
}
