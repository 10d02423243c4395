// The input history, as a training mode would show it.
import ./direction { Direction, Facing }
import ./input { Trigger }
import ./log { Hold, Outcome }
import ./near_miss { NearMiss, Review, has_happened }

// A run of frames on which nothing changed. Its presses were all on the first of them.
pub data Entry<Button: Equal + Copy + Owned, Action: Equal + Copy + Owned> {
  frame: Size,
  frames: Int,
  direction: Direction,
  facing: Facing,
  is_frozen: Bool = false,

  // Each button that's down, once, in the order in which the reading first lists them.
  buttons: List<Button>,
  attempts: List<Attempt<Button, Action>>,
}

// A press, and what came of it. It has no near misses while it's still waiting.
pub data Attempt<Button: Equal + Copy + Owned, Action: Equal + Copy + Owned> {
  trigger: Trigger<Button>,
  outcome: Outcome<Action>,
  near_misses: List<NearMiss<Action>>,
}

// A line such as "  3 → punch", and an indented line for each press and each near miss.
Entry<Button: Shown + Equal + Copy + Owned, Action: Shown + Equal + Copy + Owned> is Shown {
  fn text(self) -> Text {
    var text = "{"{@frames}".pad_start(3)} {@direction.arrow}"
    for button in @buttons { text.add(" {button}") }
    if @is_frozen { text.add(" (frozen)") }
    for attempt in @attempts {
      text.add(match attempt.trigger {
        :button(button) => "\n      {button}"
        :movement => "\n      the movement"
        :release(button, _) => "\n      letting go of {button}"
      })

      text.add(match attempt.outcome {
        :waiting => " is waiting"
        :performed(action, _) => " gave {action}"
        :expired => " expired"
        :cleared(_) => " was cleared"
        :dropped(action, _) => " was dropped for {action}"
      })

      for miss in attempt.near_misses { text.add("\n      no {miss.action}: {miss.reason}") }
    }

    text
  }
}

// The entries that overlap the frames from `start` on, with the presses on those frames.
internal fn entries<Button: Equal + Copy + Owned, Action: Equal + Copy + Owned>(
  review: Review<Button, Action>,
  start: Int,
) -> List<Entry<Button, Action>> {
  proved require every record in review.log.records.items() {
    has_happened(record, review.commands, review.trail)
  }

  claim never panics
  claim terminates

  log = review.log
  var listed = List<Entry<Button, Action>>(), next_record = 0
  for at, hold in log.holds {
    var attempts = List<Attempt<Button, Action>>()
    while log.records.get(next_record) is some(record) and record.press.frame <= hold.frame {
      next_record += 1
      if record.press.frame < start { continue }
      attempt = Attempt {
        trigger: record.press.trigger,
        outcome: record.outcome,
        near_misses: review.near_misses(record),
      }

      if attempt.is_worth_showing() { attempts.push(attempt) }
    }

    until = log.holds.get(at + 1)?.frame else review.trail.end
    if until <= start { continue }
    Hold { frame, direction, facing, is_frozen, .. } = hold
    var buttons = List<Button>()
    for button in hold.buttons { buttons.push_unique(button) }
    frames = until - frame
    listed.push(Entry { frame, frames, direction, facing, is_frozen, buttons, attempts })
  }

  listed
}

// Most movements and releases aren't meant as commands.
fn Attempt.is_worth_showing(self) -> Bool {
  @trigger is :button(_) or @outcome is :performed(_, _) or not @near_misses.is_empty()
}
