import ./motion { Motion }
import ./near_miss { Reason }

test "a long game needs no more memory than a short one" {
  var controller = Controller<Int, Int>.new([Command { action: 1, buttons: [0] }])
  for frame in 0..5000 {
    _ = controller.update(Reading { buttons: [frame % 2] }, :right, [frame % 3])
  }

  kept = controller.memory + 1
  expect kept < 400 and controller.trail.end - controller.trail.start == kept
  expect controller.log.holds.size == kept and controller.log.records.size == kept
  expect controller.waiting.size <= 3
}

test "a long game of delays needs no more memory than a short one" {
  var controller = Controller<Int, Int>.new([Command { action: 1, buttons: [0], delay: 1 }])
  for frame in 0..5000 {
    _ = controller.update(Reading { buttons: [frame % 2] }, :right, [1])
  }

  expect controller.log.awaited_on(4998) == 1 and controller.log.awaited_on(4000) is none
}

test "an hour of mashing in a freeze needs no more memory than ten seconds" {
  var controller = Controller<Int, Int>.new([Command { action: 1, buttons: [0] }])
  for frame in 0..each(600, 60 * 60 * 60) {
    _ = controller.update(Reading { buttons: [frame % 2] }, :right, [frame % 3], is_frozen: true)
  }

  kept = controller.memory + 1 + 60
  expect kept < 400 and controller.trail.end - controller.trail.start == kept
  expect controller.log.holds.size == kept and controller.log.records.size == kept
  expect controller.waiting.size == 32
}

test "an allowance needs no memory once its freezes are long past" {
  patient = Command<Int, Int> { action: 1, buttons: [0], freeze_allowance: 1 << 56 }
  var controller = Controller<Int, Int>.new([patient])
  for frame in 0..5000 {
    _ = controller.update(Reading { buttons: [frame % 2] }, :right, [], is_frozen: frame < 100)
  }

  expect controller.trail.end - controller.trail.start == controller.memory + 1
}

test "every allowance can be as large as its type" {
  most: Frames = 1 << 56
  motion = Motion {
    steps: [:at(:neutral), :at(:up), :at(:down)],
    window: most,
    late: most,
    early: most,
    skips: most,
  }

  patient = Command<Int, Int> {
    action: 1,
    buttons: [0, 1],
    motion,
    buffer: most,
    spread: most,
    freeze_allowance: most,
    priority: Int.min_value(),
  }

  commands = [
    patient,
    Command { ..patient, action: 2, delay: most },
    Command { ..patient, action: 3, motion: Motion.charge(:neutral, most, :down) },
  ]
  var controller =
    Controller<Int, Int>.new(commands, Settings { history_frames: most, near_miss_frames: most })
  is_frozen = each(false, true)
  for _ in 0..500 {
    expect controller.update(Reading { buttons: [0] }, :right, [1, 2, 3], is_frozen) is none
  }

  expect controller.update(Reading { pad: Pad { down: true }, buttons: [1] }, :right, [
    1, 2, 3,
  ])?.action == 1

  // A freeze lets the first press outlast the second command's delay.
  delayed: Reason<Int> = if is_frozen { :lost_to(1) } else { :buttons_apart(500) }
  reasons = controller.history()[1].attempts[0].near_misses.map(miss => miss.reason)
  expect reasons == [delayed, :short_charge(most - 500)]
}
