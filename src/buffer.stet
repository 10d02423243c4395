// The ways in which a press leaves the buffer. Each of them logs what became of it.
import ./command { Command, are_on_trail, is_oldest_first }
import ./command_rule { is_dropped_with, is_in_buffer, is_pressed_for }
import ./drop { Drop, is_dropped }
import ./grip { are_in_turn }
import ./input { Press }
import ./log { InputLog, Outcome, Taker }
import ./trail { Trail }

// Takes presses out of the buffer, and logs why.
pub fn remove_presses<Button: Equal + Copy + Owned, Action: Equal + Copy + Owned>(
  edit waiting: List<Press<Button>>,
  edit log: InputLog<Button, Action>,
  presses: [Press<Button>],
  outcome: Outcome<Action>,
  taker: Taker? = none,
) {
  proved require every press in presses { log.has(press) }
  claim every press: Press<Button> { log.has(press) == (old log).has(press) }
  claim every record in log.records.items() {
    (old log.records.items()).has(record)
      or (record.outcome == outcome and presses.has(record.press))
  }

  claim every press: Press<Button> {
    waiting.has(press) == ((old waiting).has(press) and not presses.has(press))
  }

  claim every press in waiting { (old waiting).has(press) }
  claim if is_oldest_first(old waiting) { is_oldest_first(waiting) }

  if presses.is_empty() { return }
  for press in presses { log.settle(press, outcome, taker) }
  waiting.retain(press => not presses.has(press))
}

// Drops the waiting presses that go with those that an action used.
pub fn drop_presses<Button: Equal + Copy + Owned, Action: Equal + Copy + Owned>(
  edit waiting: List<Press<Button>>,
  edit log: InputLog<Button, Action>,
  used: [Press<Button>],
  trail: Trail,
  drop: Drop<Action>,
) {
  dropped = presses_to_drop(waiting, used, trail)
  remove_presses(edit waiting, edit log, dropped, drop.outcome(), drop.taker)
}

fn presses_to_drop<Button: Equal + Copy + Owned>(
  waiting: [Press<Button>],
  used: [Press<Button>],
  trail: Trail,
) -> List<Press<Button>> {
  proved require are_on_trail(used, trail, trail.end) and are_on_trail(waiting, trail, trail.end)
  proved require every press in waiting {
    every other in used { are_in_turn(press, other) }
  }

  claim never panics
  claim every press: Press<Button> {
    result.has(press)
      == (waiting.has(press) and any other in used { is_dropped_with(press, other, trail.frozen) })
  }

  waiting.filter(press => is_dropped(press, used, trail))
}

// Takes out the presses that no command can use on the next frame.
pub fn expire_presses<Button: Equal + Copy + Owned, Action: Equal + Copy + Owned>(
  edit waiting: List<Press<Button>>,
  edit log: InputLog<Button, Action>,
  commands: [Command<Button, Action>],
  trail: Trail,
) {
  remove_presses(edit waiting, edit log, presses_to_expire(waiting, commands, trail), :expired)
}

fn presses_to_expire<Button: Equal + Copy + Owned, Action: Equal + Copy + Owned>(
  waiting: [Press<Button>],
  commands: [Command<Button, Action>],
  trail: Trail,
) -> List<Press<Button>> {
  proved require are_on_trail(waiting, trail, trail.end)
  claim never panics
  claim every press: Press<Button> {
    result.has(press)
      == (waiting.has(press) and not any command in commands {
        is_pressed_for(command, press.trigger)
          and is_in_buffer(command, press, trail.frozen, trail.end)
      })
  }

  waiting.filter(press => not commands.any(command => command.can_use(press, trail, trail.end)))
}
