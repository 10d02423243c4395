// What happened on recent frames. It's only for explaining: no action depends on it.
import ./direction { Direction, Facing }
import ./input { Press }

// What became of a press. `performed` has the frame on which the action came out.
pub type Outcome<Action: Equal + Copy + Owned> = waiting | performed(Action, Size) | expired

pub data Record<Button: Equal + Copy + Owned, Action: Equal + Copy + Owned> {
  press: Press<Button>,
  outcome: Outcome<Action>,
}

// A Hold lasts from its frame until the next one begins.
pub data Hold<Button: Equal + Copy + Owned> {
  frame: Size,
  direction: Direction,
  facing: Facing,
  buttons: List<Button>,
}

// Each of these has its oldest item first.
pub type InputLog<Button: Equal + Copy + Owned, Action: Equal + Copy + Owned> {
  pub readonly holds: Deque<Hold<Button>>,
  pub readonly records: Deque<Record<Button, Action>>,
}

pub fn InputLog.new() -> InputLog<Button, Action> { InputLog { holds: Deque(), records: Deque() } }

pub fn InputLog.add_frame(edit self, take hold: Hold<Button>, presses: [Press<Button>]) {
  if not (@holds.last() is some(last) and hold.continues(last)) { @holds.push_back(hold) }
  for press in presses { @records.push_back(Record { press, outcome: :waiting }) }
}

fn Hold.continues(self, before: Hold<Button>) -> Bool {
  @direction == before.direction
    and @facing == before.facing
    and @buttons.all(button => before.buttons.has(button))
    and before.buttons.all(button => @buttons.has(button))
}

// Notes why a press left the buffer.
pub fn InputLog.settle(edit self, press: Press<Button>, take outcome: Outcome<Action>) {
  for at in reverse 0..@records.size {
    if @records[at].press != press { continue }
    @records[at].outcome = outcome
    return
  }

  panic("the log remembers a press for longer than the buffer does")
}

pub fn InputLog.forget_before(edit self, frame: Int) {
  while @holds.get(1) is some(next) and next.frame <= frame { @holds.pop_front() }
  while @records.first() is some(oldest) and oldest.press.frame < frame { @records.pop_front() }
}
