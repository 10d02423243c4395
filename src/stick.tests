fn tilted(degrees: Int, tilt: F64 = 1.0) -> Stick {
  angle = F64(degrees).to_radians()
  Stick.from_floats(tilt * angle.cos(), tilt * angle.sin()) else panic("the tilt is finite")
}

fn followed(sticks: [Stick], zone: DeadZone = DeadZone {}) -> List<Pad> {
  var pads = List<Pad>()
  for stick in sticks { pads.push(switches(stick, zone, pads.last() else Pad {})) }
  pads
}

const right = Pad { right: true }
const up_right = Pad { right: true, up: true }

test "each of the eight directions has its own slice of the circle" {
  slices = [
    right,
    up_right,
    Pad { up: true },
    Pad { up: true, left: true },
    Pad { left: true },
    Pad { left: true, down: true },
    Pad { down: true },
    Pad { down: true, right: true },
  ]

  slice = each(0..8)
  expect followed([tilted(slice * 45 + each(-19, 0, 19), each(0.35, 1.0))]) == [slices[slice]]
}

test "trembling on the dead zone's edge isn't tapping" {
  sticks = [0.24, 0.29, 0.24, 0.31, 0.29, 0.31, 0.26, 0.24].map(tilt => tilted(0, tilt))
  expect followed(sticks) == [Pad {}, Pad {}, Pad {}, right, right, right, right, Pad {}]
}

test "trembling between two slices stays in one" {
  sticks = [21, 24, 21, 26, 24, 21, 19].map(degrees => tilted(degrees))
  expect followed(sticks) == [right, right, right, up_right, up_right, up_right, right]
}

test "a worn stick is measured from where it rests" {
  zone = DeadZone { center: Stick { x: 12_000 } }
  sticks = [Stick { x: 13_000, y: -900 }, Stick { x: 12_000, y: 15_000 }]
  expect followed(sticks, zone) == [Pad {}, Pad { up: true }]
  expect followed(sticks) == [right, up_right]
}

test "floats may overshoot, but have to be numbers" {
  expect Stick.from_floats(-1.00003, 0.5) == Stick { x: -32_767, y: 16_384 }
  expect Stick.from_floats(F64.max_value(), 0.0) == Stick { x: 32_767 }
  expect Stick.from_floats(0.0 / 0.0, 0.0) is none
  expect Stick.from_floats(0.0, F64.infinity()) is none
}
