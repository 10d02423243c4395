// What happened on recent frames. It's only for explaining: no action depends on it.
import ./direction { Direction, Facing }
import ./input { Press, Trigger }

// What became of a press. `performed` has the frame on which the action came out, and `cleared`
// has the last frame before the game cleared the buffer. `dropped` is like `performed`, but the
// action used another press of the same button from the same freeze, or the other end of this one.
// So a release may be dropped for an action that came out long before it.
pub type Outcome<Action: Equal + Copy + Owned> =
  | waiting
  | performed(Action, Size)
  | expired
  | cleared(Size)
  | dropped(Action, Size)

// The action that used or dropped the press. Near misses treat the two alike.
internal fn Outcome.action(self) -> Action? {
  if self is :performed(action, _) | :dropped(action, _) { action } else { none }
}

// The frame on which the press was taken from the buffer, unless it was left to expire.
internal fn Outcome.frame(self) -> Size? {
  match self {
    :performed(_, frame) | :dropped(_, frame) | :cleared(frame) => frame
    :waiting | :expired => none
  }
}

// Whether this press was taken from the buffer before another. A clear comes after its frame's
// action.
internal fn Outcome.is_before(self, other: Outcome<Action>) -> Bool {
  gone = @frame() else return false
  other_gone = other.frame() else return true
  gone < other_gone or (gone == other_gone and self is not :cleared(_) and other is :cleared(_))
}

// What near misses need to know of the command that used or dropped a press. `ready` is the frame
// on which its delay was over, and `steps` is the length of its motion.
pub data Taker { ready: Int, steps: Size }

// A press has a taker once it's been used or dropped.
pub data Record<Button: Equal + Copy + Owned, Action: Equal + Copy + Owned> {
  press: Press<Button>,
  outcome: Outcome<Action> = :waiting,
  taker: Taker? = none,
}

// A Hold or a Permission lasts from its frame until the next one begins.
pub data Hold<Button: Equal + Copy + Owned> {
  frame: Size,
  direction: Direction,
  facing: Facing,
  buttons: List<Button>,
  is_frozen: Bool = false,
}

data Permission<Action: Equal + Copy + Owned> { frame: Size, actions: List<Action> }

// A frame on which nothing came out, because this action's command was the best and was in its
// delay.
data Wait<Action: Equal + Copy + Owned> { frame: Size, action: Action }

// Each of these has its oldest item first.
pub type InputLog<Button: Equal + Copy + Owned, Action: Equal + Copy + Owned> {
  pub readonly holds: Deque<Hold<Button>>,
  pub readonly records: Deque<Record<Button, Action>>,
  permissions: Deque<Permission<Action>>,
  waits: Deque<Wait<Action>>,
}
  claim every at, record in @records.items() {
    every earlier in 0..at { @records.items()[earlier].press.frame <= record.press.frame }
  }

pub fn InputLog.new() -> InputLog<Button, Action> {
  InputLog { holds: Deque(), records: Deque(), permissions: Deque(), waits: Deque() }
}

pub fn InputLog.add_frame(
  edit self,
  take hold: Hold<Button>,
  presses: [Press<Button>],
  permitted: [Action],
) {
  proved require every record in @records.items() { record.press.frame <= hold.frame }
  proved require every press in presses { press.frame == hold.frame }
  claim @records.items()
    == old @records.items() + presses.map(press => Record<Button, Action> { press })

  if not (@permissions.last() is some(last) and last.actions == permitted) {
    @permissions.push_back(Permission { frame: hold.frame, actions: permitted })
  }

  if not (@holds.last() is some(last) and hold.continues(last)) { @holds.push_back(hold) }
  for press in presses { @records.push_back(Record { press }) }
}

fn Hold.continues(self, before: Hold<Button>) -> Bool {
  @direction == before.direction
    and @facing == before.facing
    and @is_frozen == before.is_frozen
    and @buttons.all(button => before.buttons.has(button))
    and before.buttons.all(button => @buttons.has(button))
}

pub fn InputLog.add_record(edit self, take record: Record<Button, Action>) {
  proved require every other in @records.items() { other.press.frame <= record.press.frame }
  claim @records.items() == old @records.items() + [record]

  @records.push_back(record)
}

pub fn InputLog.add_wait(edit self, frame: Size, take action: Action) {
  @waits.push_back(Wait { frame, action })
}

// Notes why a press left the buffer.
internal fn InputLog.settle(
  edit self,
  press: Press<Button>,
  take outcome: Outcome<Action>,
  taker: Taker?,
) {
  proved require @has(press)
  claim never panics
  claim every other: Press<Button> { @has(other) == (old self).has(other) }
  claim every record in @records.items() {
    (old @records.items()).has(record) or record == Record { press, outcome, taker }
  }

  for at in reverse 0..@records.size {
    if @records[at].press != press { continue }
    @records[at].outcome = outcome
    @records[at].taker = taker
    return
  }

  panic("the log remembers a press for longer than the buffer does")
}

pub fn InputLog.forget_before(edit self, frame: Int) {
  claim every press: Press<Button> {
    if (old self).has(press) and press.frame >= frame { @has(press) }
  }

  claim every record in @records.items() {
    (old @records.items()).has(record) and record.press.frame >= frame
  }

  while @holds.get(1) is some(next) and next.frame <= frame { @holds.pop_front() }
  while @permissions.get(1) is some(next) and next.frame <= frame { @permissions.pop_front() }
  while @records.first() is some(oldest) and oldest.press.frame < frame { @records.pop_front() }
  while @waits.first() is some(oldest) and oldest.frame < frame { @waits.pop_front() }
}

// The last press of a trigger in an inclusive range of frames.
pub fn InputLog.latest(
  self,
  trigger: Trigger<Button>,
  first: Int,
  last: Int,
) -> Record<Button, Action>? {
  claim if result is some(record) { @records.items().has(record) }

  for at in reverse 0..count_until(@records, last, record => record.press.frame) {
    if @records[at].press.frame < first { break }
    if @records[at].press.trigger == trigger { return @records[at] }
  }

  none
}

// The action that came out on a frame.
pub fn InputLog.action_on(self, frame: Int) -> Action? {
  for at in reverse 0..count_until(@records, frame, record => record.press.frame) {
    if @records[at].outcome is :performed(action, when) and when == frame { return action }
  }

  none
}

// The action that held the others back on a frame.
pub fn InputLog.awaited_on(self, frame: Int) -> Action? {
  latest = try @waits.get(count_until(@waits, frame, wait => wait.frame) - 1)
  if latest.frame == frame { latest.action } else { none }
}

// Whether an action was permitted on any frame of an inclusive range, whose start has been logged.
pub fn InputLog.was_permitted(self, action: Action, first: Int, last: Int) -> Bool {
  for at in reverse 0..count_until(@permissions, last, permission => permission.frame) {
    if @permissions[at].actions.has(action) { return true }
    if @permissions[at].frame <= first { break }
  }

  false
}

// Whether there's a record of this press.
pub spec fn InputLog.has(self, press: Press<Button>) -> Bool {
  any record in @records.items() { record.press == press }
}

// How many items are on or before a frame.
fn count_until<Item>(items: Deque<Item>, frame: Int, frame_of: fn(Item) -> Size) -> Int {
  claim 0 <= result <= items.size

  var low = 0, high = items.size
  while low < high {
    middle = (low + high) / 2
    if frame_of(items[middle]) <= frame { low = middle + 1 } else { high = middle }
  }

  low
}
