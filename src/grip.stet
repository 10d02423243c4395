// Follows a button from its press to its release, if any command accepts that.
import ./command { Command }
import ./input { Press }

// A button that's been down since a frame.
pub data Grip<Button: Equal + Copy + Owned> { button: Button, since: Size }

pub fn Grip.release(self, frame: Size) -> Press<Button> {
  Press { trigger: :release(@button, @since), frame }
}

// Starts a grip for each of these presses whose release a command accepts.
pub fn take_hold<Button: Equal + Copy + Owned, Action: Equal + Copy + Owned>(
  edit grips: List<Grip<Button>>,
  presses: [Press<Button>],
  commands: [Command<Button, Action>],
) {
  for press in presses {
    :button(button) = press.trigger else continue
    if commands.any(command => command.needs(:release(button, press.frame))) {
      grips.push(Grip { button, since: press.frame })
    }
  }
}

// Removes and returns the grips whose buttons aren't down any more.
pub fn let_go<Button: Equal + Copy + Owned>(
  edit grips: List<Grip<Button>>,
  down: [Button],
) -> List<Grip<Button>> {
  ended = grips.filter(grip => not down.has(grip.button))
  grips.retain(grip => down.has(grip.button))
  ended
}
