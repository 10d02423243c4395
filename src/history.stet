// The input history, as a training mode would show it.
import ./direction { Direction, Facing }
import ./input { Trigger }
import ./log { Hold, InputLog, Outcome }

// A run of frames on which nothing changed. Its presses were all on the first of them.
pub data Entry<Button: Equal + Copy + Owned, Action: Equal + Copy + Owned> {
  frame: Size,
  frames: Int,
  direction: Direction,
  facing: Facing,
  buttons: List<Button>,
  attempts: List<Attempt<Button, Action>>,
}

// A press, and what came of it.
pub data Attempt<Button: Equal + Copy + Owned, Action: Equal + Copy + Owned> {
  trigger: Trigger<Button>,
  outcome: Outcome<Action>,
}

// The entries that overlap the frames from `start` up to `end`, with the presses in that range.
pub fn entries<Button: Equal + Copy + Owned, Action: Equal + Copy + Owned>(
  log: InputLog<Button, Action>,
  start: Int,
  end: Size,
) -> List<Entry<Button, Action>> {
  var listed = List<Entry<Button, Action>>(), next_record = 0
  for at, hold in log.holds {
    var attempts = List<Attempt<Button, Action>>()
    while log.records.get(next_record) is some(record) and record.press.frame <= hold.frame {
      next_record += 1
      if record.press.frame < start { continue }
      attempt = Attempt { trigger: record.press.trigger, outcome: record.outcome }
      if attempt.is_worth_showing() { attempts.push(attempt) }
    }

    until = log.holds.get(at + 1)?.frame else end
    if until <= start { continue }
    Hold { frame, direction, facing, buttons } = hold
    listed.push(Entry { frame, frames: until - frame, direction, facing, buttons, attempts })
  }

  listed
}

// Most movements aren't meant as commands.
fn Attempt.is_worth_showing(self) -> Bool { @trigger is :button(_) or @outcome is :performed(_, _) }
