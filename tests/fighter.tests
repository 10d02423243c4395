// A small fighting game for the tests to play.
import motions { Choice, Command, Controller, Facing, Motion, Pad, Reading, Reason, Settings }
import ./keypad { directions }

pub type Action =
  | jab
  | kick
  | throw
  | fireball
  | uppercut
  | boom
  | dash
  | run
  | super
  | spin
  | parry

pub type Player = Controller<Char, Action>
pub type Move = Command<Char, Action>

// All that these don't name is at its default. A test that needs a variation makes its own.
pub const jab = Move { action: :jab, buttons: ['P'] }
pub const kick = Move { action: :kick, buttons: ['K'] }
pub const throw = Move { action: :throw, buttons: ['P', 'K'] }
pub const fireball = Move { ..jab, action: :fireball, motion: Motion.roll(directions("236")) }
pub const boom = Move { ..jab, action: :boom, motion: Motion.charge(:back, 45, :forward) }
pub const dash = Move { action: :dash, motion: Motion.double_tap(:forward) }

pub const uppercut = Move {
  ..jab,
  action: :uppercut,
  motion: Motion.roll(directions("623")),
  priority: 1,
}

pub const released_fireball = Move { ..fireball, accepts_release: true }

// A whole fighter. Its kick has a delay, so that a punch can join it for a throw.
pub fn moves() -> List<Move> {
  [jab, Move { ..kick, delay: 2 }, throw, fireball, uppercut, boom, dash]
}

pub fn new_player(settings: Settings = Settings {}) -> Player { Player.new(moves(), settings) }

// Plays frames such as "4x45 6P", which is 45 frames of back and then one of forward with P held.
// The digits are directions on the screen, so 6 is right. A word that begins with * is frozen, and
// one that begins with ! permits nothing. Returns the actions that came out.
pub fn play(
  edit player: Player,
  script: Str,
  permitted: [Action] = Action.all,
  facing: Facing = :right,
) -> List<Action> {
  choices(edit player, script, permitted, facing).filter_map(choice => choice?.action)
}

// Plays the same way, and returns what came out on each frame.
pub fn choices(
  edit player: Player,
  script: Str,
  permitted: [Action] = Action.all,
  facing: Facing = :right,
) -> List<Choice<Char, Action>?> {
  var results = List<Choice<Char, Action>?>()
  for word in script.words() {
    is_frozen = word.starts_with("*")
    allowed = if word.starts_with("!") { permitted[..0] } else { permitted }
    (held, count) = word.trim_prefix("*").trim_prefix("!").cut('x')
    way = directions(held[..1])[0]
    pad = Pad { left: way.x < 0, right: way.x > 0, down: way.y < 0, up: way.y > 0 }
    reading = Reading { pad, buttons: held[1..].char_list() }
    frames = (count else "1").to_int() else panic("x needs a number")
    for _ in 0..frames {
      results.push(player.update(reading, facing, allowed, is_frozen))
    }
  }

  results
}

// Plays the same way, and lists the actions as in "jab on 4". The script's first frame is 0.
pub fn timeline(edit player: Player, script: Str, permitted: [Action] = Action.all) -> List<Text> {
  var actions = List<Text>()
  for frame, result in choices(edit player, script, permitted) {
    if result is some(choice) { actions.push("{choice.action} on {frame}") }
  }

  actions
}

// The history's lines about presses.
pub fn notes(player: Player) -> List<Text> {
  player.history().flat_map(entry => "{entry}".lines()[1..].map(line => "{line.trim()}"))
}

// The history's near misses, each with the action that didn't come out.
pub fn misses(player: Player) -> List<(Action, Reason<Action>)> {
  attempts = player.history().flat_map(entry => entry.attempts)
  attempts.flat_map(attempt => attempt.near_misses.map(miss => (miss.action, miss.reason)))
}

// A finished game's `timeline`, `notes` and `misses`.
pub data Played { actions: List<Text>, notes: List<Text>, misses: List<(Action, Reason<Action>)> }

// Plays a script on a new player, and then twenty neutral frames.
pub fn whole_game(commands: [Move], script: Str, permitted: [Action] = Action.all) -> Played {
  var player = Player.new(commands)
  actions = timeline(edit player, "{script} 5x20", permitted)
  Played { actions, notes: notes(player), misses: misses(player) }
}
