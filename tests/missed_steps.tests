// A try that lacks only one step is told which. These tests start from a motion and leave steps
// out, so they know the answer without searching for it.
import motions { Direction, Motion, Settings, Step }
import random { Rng }
import ./fighter {
  Move, Player, fireball, jab, misses, notes, play, released_fireball, uppercut, whole_game,
}
import ./keypad { digit_of, directions }

const half_circle = Motion.roll(directions("41236"), skips: 1)

test "a roll that stops short is told its last step" {
  var player = Player.new([jab, fireball])
  expect play(edit player, "2x2 3 3P") == [:jab]
  expect play(edit player, "3x20 5x20") == []
  expect notes(player) == ["P gave jab", "no fireball: missed →"]
}

test "a missed super is explained when the press gave a fireball" {
  motion = Motion.roll(directions("236236"), window: 25)
  var player = Player.new([jab, fireball, Move { ..jab, action: :super, motion }])
  expect play(edit player, "2 6 2 3 6P") == [:fireball]
  expect play(edit player, "5x20") == []
  expect notes(player) == ["P gave fireball", "no super: missed ↘"]
}

test "a motion that forgives a step is explained when two are missed" {
  var player = Player.new([jab, Move { ..jab, action: :spin, motion: half_circle }])
  expect play(edit player, "4 2 6P") == [:jab]
  expect play(edit player, "5x20") == []
  expect notes(player) == ["P gave jab", "no spin: missed ↙"]
}

test "a missed first or last step is explained when the one beside it was forgiven" {
  (script, expected) = each(("2 3 6P", "no spin: missed ←"), ("4 1 2P", "no spin: missed →"))
  var player = Player.new([jab, Move { ..jab, action: :spin, motion: half_circle }])
  expect play(edit player, "{script} 5x20") == [:jab]
  expect notes(player) == ["P gave jab", expected]
}

test "a charge beside a missed first step isn't forgiven" {
  steps: List<Step> = [:at(:up), :charge(:back, 45), :at(:down), :at(:forward)]
  var player = Player.new([jab, Move { ..jab, action: :spin, motion: Motion { steps, skips: 1 } }])
  expect play(edit player, "2 6P 5x20") == [:jab]
  expect notes(player) == ["P gave jab"]
}

// A roll whose last forward takes the diagonals too.
fn loose_roll(digits: Str) -> Motion {
  var motion = Motion.roll(directions(digits))
  motion.steps[digits.find_last('6') else panic("the roll has a forward")] = :toward(:forward)
  motion
}

test "a position that fits two steps counts for the one that names it" {
  (path, script, action, missed) = each(
    ("236", "2x3 3x3 3P", "jab on 6", "→"),
    ("236", "2x3 6x3 6P", "jab on 6", "↘"),
    ("41236", "4 1 2 3P", "jab on 3", "→"),
    ("2369", "2 3 9P", "jab on 2", "→"),
  )

  played = whole_game([jab, Move { ..fireball, motion: loose_roll(path) }], script)
  expect played.actions == [action]
  expect played.notes == ["P gave jab", "no fireball: missed {missed}"]
}

test "a roll that may end on a diagonal comes out when it's finished" {
  played = whole_game([jab, Move { ..fireball, motion: loose_roll("236") }], "2x3 3x3 6P")
  expect played.actions == ["fireball on 6"]
  expect played.notes == ["P gave fireball"]
}

test "a diagonal isn't a stand-in if the other step was met too, or there's no other way to count" {
  expect whole_game([jab, Move { ..fireball, motion: loose_roll("236") }], "2 6 3P").notes
    == ["P gave jab", "no fireball: missed ↘"]

  spin = Move { ..jab, action: :spin, motion: Motion { ..loose_roll("41236"), skips: 1 } }
  expect whole_game([jab, spin], "1 2 3P").notes == ["P gave jab", "no spin: missed ←"]
}

test "a motion that begins and ends toward forward can miss either of those steps" {
  steps: List<Step> = [:toward(:forward), :at(:down), :at(:down_forward), :toward(:forward)]
  (motion, script, action) = each(
    (Motion { steps }, "3 2 3P", "jab on 2"),
    (Motion { steps, is_strict: true, skips: 1 }, "2 3 6 9P", "jab on 3"),
  )

  played = whole_game([jab, Move { ..fireball, motion }], script)
  expect played.actions == [action]
  expect played.notes == ["P gave jab", "no fireball: missed →"]
}

test "a longer motion has a missed step only if the player made more than the move that came out" {
  spin = Move { ..jab, action: :spin, motion: Motion.roll(directions("41236")) }
  super = Move { ..jab, action: :super, motion: Motion.roll(directions("241236")) }
  clean = whole_game([spin, super], "4 1 2 3 6P")
  expect clean.actions == ["spin on 4"]
  expect clean.notes == ["P gave spin"]

  longer = Move { ..super, motion: Motion.roll(directions("2141236")) }
  tried = whole_game([spin, longer], "2 4 1 2 3 6P")
  expect tried.actions == ["spin on 5"]
  expect tried.notes == ["P gave spin", "no super: missed ↙"]
}

test "a step that's older than the window and the margin together is called missed" {
  (script, action, reason) = each(
    ("2x5 3x24 6P", "jab on 29", "10 frames too slow"),
    ("2x5 3x25 6P", "jab on 30", "missed ↓"),
  )

  played = whole_game([jab, fireball], script)
  expect played.actions == [action]
  expect played.notes == ["P gave jab", "no fireball: {reason}"]
}

// The steps that the history says a spin missed.
fn missed_steps(player: Player) -> List<Step> {
  misses(player).filter_map(miss => if miss is (:spin, :missed(step)) { step } else { none })
}

test "each step of a well-known motion is named when it's the one that's missed" {
  path = each("236", "214", "623", "421", "41236", "63214", "236236", "632146", "6321478")
  at = each(0..path.size)
  motion = Motion.roll(directions(path))
  var player = Player.new([jab, Move { ..jab, action: :spin, motion }])
  made = (path[..at] + path[at + 1..]).char_list().map(digit => "{digit}")
  expect play(edit player, "{made.join(" ")}P") == [:jab]
  expect missed_steps(player) == [motion.steps[at]]
}

test "a roll that lacks one more step than it forgives is told which" (seed: u32) {
  var rng = random.new(seed), path = Direction.all.filter(direction => direction is not :neutral)
  rng.shuffle(edit path)
  path.truncate(3 + rng.below(6))
  buttons = "PK".first_bytes(rng.below(3))
  skips = rng.below(path.size - 2)

  // Any step can be the one too many, except that with no button the last is the press.
  missed = path[rng.below(if buttons == "" { path.size - 1 } else { path.size })]
  var left_out = path[1..path.size - 1].filter(direction => direction != missed)
  rng.shuffle(edit left_out)
  left_out.truncate(skips)
  left_out.push(missed)
  made = path.filter(direction => not left_out.has(direction))

  // An end is never forgiven. Any of the others would have done, and the first is named.
  is_an_end = missed == path[0] or missed == path[path.size - 1]
  expected = if is_an_end { missed } else { path.filter(direction => left_out.has(direction))[0] }

  // The press gives a lesser move, whose motion is the end of what the player made, or nothing.
  motion = Motion { ..Motion.roll(path, window: 30, skips), is_strict: rng.below(4) == 0 }
  lesser = Motion.roll(made.last_items(rng.below(made.size)), window: 30)
  var commands: List<Move> = [Move { action: :spin, buttons: buttons.char_list(), motion }]
  if rng.below(4) > 0 and (buttons != "" or not lesser.steps.is_empty()) {
    commands.push(Move { action: :fireball, buttons: buttons.char_list(), motion: lesser })
  }

  var player = Player.new(commands), script = "5x3"
  for direction in made { script.add(" {digit_of(direction)}x{1 + rng.below(3)}") }
  script.add(" {digit_of(made[made.size - 1])}{buttons}x20")
  expect play(edit player, script) == commands[1..].map(command => command.action)

  // Each of the command's presses has the near miss.
  expect missed_steps(player) == List.filled(max(buttons.size, 1), Step.at(expected))
}

test "it's told the same if its steps take diagonals, even ones that other steps name" (seed: u32) {
  var rng = random.new(seed), path = directions(each("6321478963214789", "6987412369874123"))
  path = copy path[rng.below(8)..][..3 + rng.below(6)]
  if rng.below(3) == 0 { rng.shuffle(edit path) }
  steps = path.map(way => if rng.below(3) > 0 { Step.toward(way) } else { Step.at(way) })
  skips = rng.below(path.size - 2)
  missed = rng.below(path.size)
  var left_out = List.filled_by(path.size - 2, at => at + 1).filter(at => at != missed)
  rng.shuffle(edit left_out)
  left_out.truncate(skips)
  left_out.push(missed)

  // Each position is its step's own direction, or a diagonal that no other step has a part in.
  var script = "5x3"
  for at, step in steps {
    if left_out.has(at) { continue }
    ways = Direction.all.filter(
      way => way == path[at]
        or (step is :toward(_) and path.filter(other => way.includes(other)) == [path[at]])
    )
    script.add(" {digit_of(ways[rng.below(ways.size)])}x{1 + rng.below(3)}")
  }

  motion = Motion { steps, window: 30, skips }
  var player = Player.new([jab, Move { ..jab, action: :spin, motion }])
  expect play(edit player, "{script} 5P 5x20") == [:jab]
  is_an_end = missed == 0 or missed == path.size - 1
  expect missed_steps(player) == [steps[if is_an_end { missed } else { left_out.sorted()[0] }]]
}

test "the other end of a clean move's press isn't a botched try at another" {
  commands = [jab, released_fireball, Move { ..uppercut, accepts_release: true }]

  pressed = whole_game(commands, "6x3 2x4 3x2 3Px10 3")
  expect pressed.actions == ["uppercut on 9"]
  expect pressed.notes == ["P gave uppercut"]

  released = whole_game(commands, "!2x3 !3x2 !3Px4 6 !5x30")
  expect released.actions == ["fireball on 9"]
  expect released.notes == ["P was dropped for fireball", "letting go of P gave fireball"]

  // A roll is more than a jab needs.
  jabbed = whole_game(commands, "5Px20 2P 3P 3")
  expect jabbed.actions == ["jab on 0"]
  expect jabbed.notes == [
    "P gave jab",
    "letting go of P was dropped for jab",
    "no fireball: missed →",
    "no uppercut: missed →",
  ]
}

test "nor is mashing after a clean move in a freeze" {
  played = whole_game([jab, fireball, uppercut], "*6x3 *2x4 *3x2 *3P *3x9 *3P")
  expect played.actions == ["uppercut on 20"]
  expect played.notes == ["P gave uppercut", "P was dropped for uppercut"]
}

fn any_path(edit rng: Rng, size: Size) -> List<Direction> {
  var path = Direction.all.filter(direction => direction is not :neutral)
  rng.shuffle(edit path)
  path.first_items(size)
}

// One frame for each direction, with `before` and `after` around its digit.
fn rolling(path: [Direction], before: Str, after: Str) -> Text {
  path.map(direction => "{before}{digit_of(direction)}{after}").join(" ")
}

type Drop = released | mashed_after | mashed_before

test "a dropped try has a missed step only if it's longer than the move, however far apart" (
  seed: u32,
) {
  var rng = random.new(seed)
  (drop, gap) = (each(Drop.all), each(20, 500))
  clean = any_path(edit rng, rng.below(6))
  tried = any_path(edit rng, 3 + rng.below(5))
  made = tried[..tried.size - 1]
  move = Move { ..jab, freeze_allowance: 600, accepts_release: drop is :released }
  commands = [
    Move { ..move, action: :uppercut, motion: Motion.roll(clean), priority: 1 },
    Move { ..move, action: :spin, motion: Motion.roll(tried) },
  ]

  script = match drop {
    :released => "{rolling(clean, "", "")} 5Px{gap} {rolling(made, "", "P")}"
    :mashed_after => "{rolling(clean, "*", "")} *5P *5x{gap} {rolling(made, "*", "")} *5P"
    :mashed_before => "{rolling(made, "*", "")} *5P *5x{gap} {rolling(clean, "*", "")} *5P"
  }

  // A press that's held for long enough is forgotten before its release.
  history_frames = if drop is :released { 30 } else { 600 }
  var player = Player.new(commands, Settings { history_frames })
  expect play(edit player, "{script} 5x20") == [:uppercut]
  expect missed_steps(player) == if made.size > clean.size { [:at(tried[made.size])] } else { [] }
}

const triple_tap = Move { action: :run, motion: Motion.roll(directions("65656"), window: 20) }

test "a triple tap that's under way hasn't missed a step" {
  three = whole_game([triple_tap], "5x5 6x2 5x2 6x2 5x2 6x2")
  expect three.actions == ["run on 13"]
  expect three.notes == ["the movement gave run"]

  two = whole_game([triple_tap], "5x5 6x2 5x2 6x2")
  expect two.actions == []
  expect two.notes == []
}

test "nor has a roll with no button, when it reaches a diagonal that its last step takes" {
  run = Move { action: :run, motion: loose_roll("236") }
  played = whole_game([run], "2x3 3x3 6x3")
  expect played.actions == ["run on 6"]
  expect played.notes == ["the movement gave run"]
  expect whole_game([run], "2x3 6x3").notes == ["the movement expired", "no run: missed ↘"]
}

test "nor has one that came out on that diagonal, when the stick goes on to its end" {
  run = Move { action: :run, motion: Motion { ..loose_roll("236236"), skips: 1 } }
  played = whole_game([run], "2 3 6 2 3 6")
  expect played.actions == ["run on 4"]
  expect played.notes == ["the movement gave run"]
}

test "a command with no button still misses a step that can't be its last push" {
  expect whole_game([triple_tap], "5x5 6 5 6 2 6").notes
    == ["the movement expired", "no run: missed ·"]
  expect whole_game([Move { action: :run, motion: loose_roll("2369") }], "2 3 9").notes
    == ["the movement expired", "no run: missed →"]

  // The → could begin this motion, but that wouldn't account for the ↓ and the ↘.
  run = Move { action: :run, motion: Motion.roll(directions("6236"), skips: 2) }
  expect whole_game([run], "2 3 6").notes == ["the movement expired", "no run: missed →"]
}

test "a clean input with no button has missed no step, wherever the player stops" (seed: u32) {
  // A motion repeats a few directions, so that its beginning looks like its end.
  var rng = random.new(seed)
  cycle = directions(each("65", "56", "62", "63", "36", "236", "623", "6535", "23698"))
  path = List.filled_by(2 + rng.below(7), at => cycle[at % cycle.size])
  steps = path.map(way => if rng.below(2) == 0 { Step.toward(way) } else { Step.at(way) })
  motion = Motion { steps, window: 30, skips: rng.below(3), is_strict: rng.below(4) == 0 }

  made = path[..1 + rng.below(path.size)]
  var player = Player.new([Move { action: :spin, motion }]), script = "5x3"
  for direction in made { script.add(" {digit_of(direction)}x{1 + rng.below(3)}") }
  actions = play(edit player, "{script} {digit_of(made[made.size - 1])}x40")
  expect made.size < path.size or actions.has(:spin)
  expect missed_steps(player) == []
}
