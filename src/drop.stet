// An action drops the presses and releases that could otherwise give a second action for one input.
import ./command_rule { is_dropped_with, origin_of }
import ./input { Press }
import ./log { Outcome, Taker }
import ./trail { Trail }

// The action that something is dropped for, and the frame on which it came out.
pub data Drop<Action: Equal + Copy + Owned> { action: Action, frame: Size, taker: Taker }

pub fn Drop.outcome(self) -> Outcome<Action> { :dropped(@action, @frame) }

// Whether an action that used these presses drops this one. A press and its release give one action
// between them, and so do all of a button's presses during one freeze.
pub fn is_dropped<Button: Equal + Copy + Owned>(
  press: Press<Button>,
  used: [Press<Button>],
  trail: Trail,
) -> Bool {
  proved require every other in used {
    origin_of(press).trigger != origin_of(other).trigger
      or origin_of(press).frame == origin_of(other).frame
      or trail.start <= max(origin_of(press).frame, origin_of(other).frame)
  }

  claim never panics
  claim result == any other in used { is_dropped_with(press, other, trail.frozen) }

  used.any(other => {
    (a, b) = (press.origin(), other.origin())
    a.trigger == b.trigger and (a.frame == b.frame or trail.is_one_freeze(a.frame, b.frame))
  })
}
