// The ways in which a press leaves the buffer. Each of them logs what became of it.
import ./command { Command, are_on_trail, is_oldest_first }
import ./command_rule { is_dropped_with, is_in_buffer, is_pressed_for }
import ./drop { Drop, is_dropped }
import ./grip { are_in_turn }
import ./input { Press }
import ./log { InputLog, Outcome, Taker }
import ./trail { Trail }

// Takes presses out of the buffer, and logs why.
pub fn remove_presses<Button: Equal + Copy + Owned, Action: Equal + Copy + Owned>(
  edit waiting: List<Press<Button>>,
  edit log: InputLog<Button, Action>,
  presses: [Press<Button>],
  outcome: Outcome<Action>,
  taker: Taker? = none,
) {
  proved require every press in presses { log.has(press) }
  proved require (taker is not none) == (outcome is :performed(_, _) | :dropped(_, _))
  claim only_shrinks(old waiting, waiting) and only_settles(old log, log, presses, outcome)
  claim every press: Press<Button> {
    waiting.has(press) == ((old waiting).has(press) and not presses.has(press))
  }

  if presses.is_empty() { return }
  for press in presses { log.settle(press, outcome, taker) }
  waiting.retain(press => not presses.has(press))
}

// Takes out the presses that an action drops by using these.
pub fn drop_presses<Button: Equal + Copy + Owned, Action: Equal + Copy + Owned>(
  edit waiting: List<Press<Button>>,
  edit log: InputLog<Button, Action>,
  used: [Press<Button>],
  trail: Trail,
  drop: Drop<Action>,
) {
  proved require every press in waiting { log.has(press) }
  proved require are_on_trail(used, trail, trail.end) and are_on_trail(waiting, trail, trail.end)
  proved require every press in waiting {
    every other in used { are_in_turn(press, other) }
  }

  claim never panics
  claim only_shrinks(old waiting, waiting)
    and only_settles(old log, log, old waiting, drop.outcome())
  claim every press: Press<Button> {
    waiting.has(press)
      == ((old waiting).has(press)
        and every other in used { not is_dropped_with(press, other, trail.frozen) })
  }

  dropped = waiting.filter(press => is_dropped(press, used, trail))

  // This restates the filter in the claim's terms.
  prove every press in waiting {
    dropped.has(press) == any other in used { is_dropped_with(press, other, trail.frozen) }
  }

  remove_presses(edit waiting, edit log, dropped, drop.outcome(), drop.taker)
}

// Takes out the presses that no command can use on the next frame.
pub fn expire_presses<Button: Equal + Copy + Owned, Action: Equal + Copy + Owned>(
  edit waiting: List<Press<Button>>,
  edit log: InputLog<Button, Action>,
  commands: [Command<Button, Action>],
  trail: Trail,
) {
  proved require every press in waiting { log.has(press) }
  proved require are_on_trail(waiting, trail, trail.end)
  claim never panics
  claim only_shrinks(old waiting, waiting)
  claim only_settles(old log, log, (old waiting).filter(press => not waiting.has(press)), :expired)
  claim every press: Press<Button> {
    waiting.has(press)
      == ((old waiting).has(press) and any command in commands {
        is_pressed_for(command, press.trigger)
          and is_in_buffer(command, press, trail.frozen, trail.end)
      })
  }

  expired =
    waiting.filter(press => not commands.any(command => command.can_use(press, trail, trail.end)))

  // This restates the filter in the claim's terms.
  prove every press in waiting {
    expired.has(press) == not any command in commands {
      is_pressed_for(command, press.trigger)
        and is_in_buffer(command, press, trail.frozen, trail.end)
    }
  }

  remove_presses(edit waiting, edit log, expired, :expired)
}

// Whether a buffer has no new press, and is in order if it was before.
pub spec fn only_shrinks<Button: Equal + Copy + Owned>(
  before: [Press<Button>],
  after: [Press<Button>],
) -> Bool {
  (every press in after { before.has(press) })
    and if is_oldest_first(before) { is_oldest_first(after) }
}

// Whether a log has the same presses, and any record that changed is one of these, with this
// outcome.
pub spec fn only_settles<Button: Equal + Copy + Owned, Action: Equal + Copy + Owned>(
  before: InputLog<Button, Action>,
  after: InputLog<Button, Action>,
  presses: [Press<Button>],
  outcome: Outcome<Action>,
) -> Bool {
  (every press: Press<Button> { after.has(press) == before.has(press) })
    and every record in after.records.items() {
      before.records.items().has(record)
        or (record.outcome == outcome and presses.has(record.press))
    }
}
