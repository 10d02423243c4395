// Follows a button from its press to its release, if any command accepts that.
import ./command { Command, are_on_trail }
import ./command_rule { is_dropped_with, is_pressed_for, origin_of }
import ./drop { Drop, is_dropped }
import ./input { Press }
import ./log { InputLog, Record }
import ./trail { Trail }

// A button that's been down since a frame. Once an action has used or dropped the press, the
// release is dropped too, and can't give another. The grip keeps that drop for the log, which may
// have forgotten the action by the time that the button comes up.
pub type Grip<Button: Equal + Copy + Owned, Action: Equal + Copy + Owned> {
  pub readonly button: Button,
  since: Size,
  drop: Drop<Action>? = none,
}

fn Grip.press(self) -> Press<Button> { Press { trigger: :button(@button), frame: @since } }

fn Grip.release(self, frame: Size) -> Press<Button> {
  Press { trigger: :release(@button, @since), frame }
}

// Starts a grip for each of these presses whose release a command accepts.
pub fn start_grips<Button: Equal + Copy + Owned, Action: Equal + Copy + Owned>(
  edit grips: List<Grip<Button, Action>>,
  presses: [Press<Button>],
  commands: [Command<Button, Action>],
) {
  claim every grip: Grip<Button, Action> {
    grips.has(grip)
      == ((old grips).has(grip)
        or (grip.drop is none and presses.has(grip.press()) and any command in commands {
          is_pressed_for(command, :release(grip.button, grip.since))
        }))
  }

  for press in presses {
    :button(button) = press.trigger else continue
    if commands.any(command => command.needs(:release(button, press.frame))) {
      grips.push(Grip { button, since: press.frame })
    }
  }
}

// Ends the grips whose buttons aren't down any more, and logs their releases. Returns those that
// can give an action.
pub fn let_go<Button: Equal + Copy + Owned, Action: Equal + Copy + Owned>(
  edit grips: List<Grip<Button, Action>>,
  edit log: InputLog<Button, Action>,
  down: [Button],
  now: Size,
) -> List<Press<Button>> {
  proved require every record in log.records.items() { record.press.frame <= now }
  proved require every grip in grips { grip.is_before(now) }
  claim every grip: Grip<Button, Action> {
    grips.has(grip) == ((old grips).has(grip) and down.has(grip.button))
  }

  claim result == releases_of(old grips, down, now)
  claim every press: Press<Button> {
    if (old log).has(press) or result.has(press) { log.has(press) }
  }

  claim every record in log.records.items() {
    (old log.records.items()).has(record)
      or (record.press.frame == now
        and (record.outcome is :waiting or (record.outcome is :dropped(_, frame) and frame < now)))
  }

  var releases = List<Press<Button>>()
  for grip in grips {
    if down.has(grip.button) { continue }
    press = grip.release(now)
    if grip.drop is some(drop) {
      log.add_record(Record { press, outcome: drop.outcome(), taker: drop.taker })
    } else {
      log.add_record(Record { press })
      releases.push(press)
    }
  }

  grips.retain(grip => down.has(grip.button))
  releases
}

// Drops the releases that are still to come, where an action that used these presses drops them.
pub fn drop_releases<Button: Equal + Copy + Owned, Action: Equal + Copy + Owned>(
  edit grips: List<Grip<Button, Action>>,
  used: [Press<Button>],
  trail: Trail,
  drop: Drop<Action>,
) {
  proved require are_on_trail(used, trail, trail.end) and are_all_in_turn(grips, used)
  claim never panics
  claim grips.size == (old grips).size and every at, grip in old grips {
    grips[at]
      == if any other in used { is_dropped_with(grip.press(), other, trail.frozen) } {
        Grip { ..grip, drop }
      } else {
        grip
      }
  }

  claim every press: Press<Button> {
    can_release(grips, press)
      == (can_release(old grips, press)
        and every other in used { not is_dropped_with(press, other, trail.frozen) })
  }

  for edit grip in grips {
    if is_dropped(grip.press(), used, trail) { grip.drop = drop }
  }
}

// Whether the button went down before a frame, and any action that dropped its release came out
// before it too.
pub spec fn Grip.is_before(self, end: Int) -> Bool {
  @since < end and if @drop is some(drop) { drop.frame < end }
}

// A frame's releases that can give an action, if these buttons are down on it.
pub spec fn releases_of<Button: Equal + Copy + Owned, Action: Equal + Copy + Owned>(
  grips: [Grip<Button, Action>],
  down: [Button],
  frame: Size,
) -> List<Press<Button>> {
  opaque

  claim every press: Press<Button> {
    result.has(press)
      == (press.frame == frame
        and press.trigger is :release(button, _)
        and not down.has(button)
        and can_release(grips, origin_of(press)))
  }

  grips
    .filter(grip => grip.drop is none and not down.has(grip.button))
    .map(grip => Press<Button> { trigger: :release(grip.button, grip.since), frame })
}

// Whether a press's button is still down, and letting go of it could give an action.
pub spec fn can_release<Button: Equal + Copy + Owned, Action: Equal + Copy + Owned>(
  grips: [Grip<Button, Action>],
  press: Press<Button>,
) -> Bool {
  press.trigger is :button(button) and grips.has(Grip { button, since: press.frame })
}

// A button is let go before it's pressed again, and its one grip is from its last press. So of any
// two presses behind the buffer and the grips, only the earlier can be too old for the trail.
pub spec fn are_all_in_turn<Button: Equal + Copy + Owned, Action: Equal + Copy + Owned>(
  grips: [Grip<Button, Action>],
  waiting: [Press<Button>],
) -> Bool {
  (every a in waiting {
    every b in waiting { are_in_turn(a, b) }
  })
    and every grip in grips {
      (every other in grips { other.button != grip.button or other.since == grip.since })
        and every press in waiting {
          origin_of(press).trigger != :button(grip.button) or press.frame <= grip.since
        }
    }
}

pub spec fn are_in_turn<Button: Equal + Copy + Owned>(a: Press<Button>, b: Press<Button>) -> Bool {
  origin_of(a).trigger != origin_of(b).trigger
    or origin_of(a).frame == origin_of(b).frame
    or min(a.frame, b.frame) <= max(origin_of(a).frame, origin_of(b).frame)
}

// A frame keeps that order, since it only presses buttons that have no grip.
pub proof fn turns_go_on<Button: Equal + Copy + Owned, Action: Equal + Copy + Owned>(
  grips: [Grip<Button, Action>],
  waiting: [Press<Button>],
  presses: [Press<Button>],
  down: [Button],
  now: Size,
  next: [Grip<Button, Action>],
) {
  require are_all_in_turn(grips, waiting) and every press in waiting { press.frame <= now }
  require every press in presses {
    press.frame == now
      and press.trigger is not :release(_, _)
      and every grip in grips { press.trigger != :button(grip.button) }
  }

  require every grip in next {
    down.has(grip.button) and (grips.has(grip) or presses.has(grip.press()))
  }

  claim are_all_in_turn(next, waiting + presses + releases_of(grips, down, now))
}
