// Follows a button from its press to its release, if any command accepts that.
import ./command { Command }
import ./input { Press }
import ./log { InputLog, Outcome, Record }

// A button that's been down since a frame. `outcome` is what its release will start with, which is
// `dropped` once an action has used or dropped the press.
pub data Grip<Button: Equal + Copy + Owned, Action: Equal + Copy + Owned> {
  button: Button,
  since: Size,
  outcome: Outcome<Action> = :waiting,
}

pub fn Grip.press(self) -> Press<Button> { Press { trigger: :button(@button), frame: @since } }

pub fn Grip.release(self, frame: Size) -> Press<Button> {
  Press { trigger: :release(@button, @since), frame }
}

// Starts a grip for each of these presses whose release a command accepts.
pub fn take_hold<Button: Equal + Copy + Owned, Action: Equal + Copy + Owned>(
  edit grips: List<Grip<Button, Action>>,
  presses: [Press<Button>],
  commands: [Command<Button, Action>],
) {
  for press in presses {
    :button(button) = press.trigger else continue
    if commands.any(command => command.needs(:release(button, press.frame))) {
      grips.push(Grip { button, since: press.frame })
    }
  }
}

// Ends the grips whose buttons aren't down any more, and logs their releases. Returns those that
// can give an action.
pub fn let_go<Button: Equal + Copy + Owned, Action: Equal + Copy + Owned>(
  edit grips: List<Grip<Button, Action>>,
  edit log: InputLog<Button, Action>,
  down: [Button],
  now: Size,
) -> List<Press<Button>> {
  var releases = List<Press<Button>>()
  for grip in grips {
    if down.has(grip.button) { continue }
    log.add_record(Record { press: grip.release(now), outcome: grip.outcome })
    if grip.outcome is :waiting { releases.push(grip.release(now)) }
  }

  grips.retain(grip => down.has(grip.button))
  releases
}
