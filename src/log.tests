test "old permissions are forgotten, except the one that's still in force" {
  var log = InputLog<Int, Int>.new()
  for frame in 0..100 {
    log.add_frame(
      Hold { frame, direction: :neutral, facing: :right, buttons: [] },
      [],
      [frame / 10],
    )
  }

  log.forget_before(85)
  expect log.permissions.size == 2 and log.was_permitted(8, 85, 85)
}
