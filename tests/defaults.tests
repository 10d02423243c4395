// A game's timing depends on each default that the README lists.
import motions { Command, DeadZone, Motion, Settings, Stick }

test "the default settings" {
  expect Settings {} == Settings {
    dead_zone: DeadZone { center: Stick { x: 0, y: 0 }, radius: 25, margin: 5 },
    opposites: :cancel,
    history_frames: 300,
    near_miss_frames: 10,
  }
}

test "a command's defaults" {
  jab = Command<Int, Int> { action: 1, buttons: [0] }
  expect (jab.priority, jab.buffer, jab.delay, jab.spread, jab.freeze_allowance) == (0, 5, 0, 2, 60)
  expect not jab.accepts_release
}

fn allowances(motion: Motion) -> (Int, Int, Int, Int, Bool) {
  (motion.window, motion.late, motion.early, motion.skips, motion.is_strict)
}

test allowances {
  Motion {}                          => (15, 8, 2, 0, false)
  Motion.roll([:down, :forward])     => (15, 8, 2, 0, false)
  Motion.charge(:back, 45, :forward) => (10, 8, 2, 0, false)
  Motion.double_tap(:forward)        => (10, 8, 2, 0, true)
  Motion.holding(:down)              => (15, 0, 0, 0, false)
}
