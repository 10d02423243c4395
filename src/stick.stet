// Turns an analog stick into direction switches, without its drift and jitter.
import ./pad { Pad }

// A stick's position. Right and up are positive, and full tilt is 32,767.
pub data Stick { x: i16 = 0, y: i16 = 0 }

const full_tilt = 32_767

// Converts axes that run from -1 to 1. An axis beyond that is at full tilt, as drivers often
// overshoot a little. Returns none for an infinity or a NaN.
pub fn Stick.from_floats(x: F64, y: F64) -> Stick? {
  claim never panics

  if not x.is_finite() or not y.is_finite() { return none }
  Stick { x: scaled(x), y: scaled(y) }
}

fn scaled(axis: F64) -> i16 {
  i16((axis * F64(full_tilt)).round().to_int_clamped(-full_tilt, full_tilt))
}

// A share of full tilt.
pub type Percent = Int where 0 <= it <= 100

// The circle in which a stick counts as let go.
pub data DeadZone {
  // Where this stick comes to rest.
  center: Stick = Stick {},
  radius: Percent = 25,

  // How much further the stick has to go to leave neutral. Without this, a stick that trembles on
  // the circle's edge would tap out dashes.
  margin: Percent = 5,
}

// An axis joins a diagonal at 25 degrees and leaves it at 20, for the same reason. These are the
// angles' tangents, in hundredths.
const joining_slope = 47
const leaving_slope = 36

// Returns the directions that a stick holds, given those that it held on the frame before.
pub fn switches(stick: Stick, zone: DeadZone, before: Pad) -> Pad {
  claim if is_within(stick, zone.center, zone.radius) { result == Pad {} }
  claim if not is_within(stick, zone.center, zone.radius + zone.margin) { result != Pad {} }

  // Between those two circles, it stays in neutral or out of it.
  claim if is_on_edge(stick, zone) { (result == Pad {}) == (before == Pad {}) }
  claim if result.left { stick.x < zone.center.x }
  claim if result.right { stick.x > zone.center.x }
  claim if result.down { stick.y < zone.center.y }
  claim if result.up { stick.y > zone.center.y }

  x = Int(stick.x) - zone.center.x
  y = Int(stick.y) - zone.center.y
  percent = if before == Pad {} { zone.radius + zone.margin } else { zone.radius }
  reach = full_tilt * percent / 100
  if x * x + y * y <= reach * reach { return Pad {} }

  Pad {
    left: is_pushed(-x, y, before.left),
    right: is_pushed(x, y, before.right),
    down: is_pushed(-y, x, before.down),
    up: is_pushed(y, x, before.up),
  }
}

fn is_pushed(along: Int, across: Int, was_pushed: Bool) -> Bool {
  slope = if was_pushed { leaving_slope } else { joining_slope }
  along * 100 > across.abs() * slope
}

pub spec fn is_on_edge(stick: Stick, zone: DeadZone) -> Bool {
  not is_within(stick, zone.center, zone.radius)
    and is_within(stick, zone.center, zone.radius + zone.margin)
}

pub spec fn is_within(stick: Stick, center: Stick, percent: Int) -> Bool {
  x = Int(stick.x) - center.x
  y = Int(stick.y) - center.y
  radius = 32_767 * percent / 100
  x * x + y * y <= radius * radius
}
