fn triggers(readings: [Reading<Char>]) -> List<List<Trigger<Char>>> {
  var input = Input<Char>.new(DeadZone {}, :cancel)
  readings.map(reading => {
    before = input
    input = before.after(reading)
    input.presses_since(before, 0).map(press => press.trigger)
  })
}

test "a button is pressed once, until it's let go" {
  down = Reading<Char> { buttons: ['P'] }
  expect triggers([down, down, Reading {}, down]) == [[:button('P')], [], [], [:button('P')]]
}

test "a button that's listed twice, as when two keys are bound to it, is one press" {
  expect triggers([Reading { buttons: ['P', 'K', 'P'] }]) == [[:button('P'), :button('K')]]
}

test "only a change of direction is a movement" {
  drifting = Reading<Char> { stick: Stick { x: 5000, y: -4000 } }
  by_stick = Reading<Char> { stick: Stick { x: 30_000 } }
  by_pad = Reading<Char> { pad: Pad { right: true } }
  expect triggers([drifting, by_stick, by_pad, drifting]) == [[], [:movement], [], [:movement]]
}

test "the stick and the pad can oppose each other" {
  reading = Reading<Char> { stick: Stick { x: 20_000, y: -20_000 }, pad: Pad { left: true } }
  input = Input<Char>.new(DeadZone {}, :cancel).after(reading)
  expect (input.right, input.up) == (0, -1)
}
