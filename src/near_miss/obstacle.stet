// What kept a correct input from giving its action.
part of near_miss

// Why a correct input didn't give its action. Its presses were on the frames from `first` to
// `pressed`, and `outcome` is that of the one that was gone soonest.
fn Review.obstacle(
  self,
  command: Command<Button, Action>,
  first: Size,
  pressed: Size,
  expiry: Int,
  outcome: Outcome<Action>,
) -> Reason<Action>? {
  proved require 0 <= expiry
    and (expiry < @trail.end or (outcome.frame() is some(gone) and gone < @trail.end))
  proved require @trail.start <= first
    and expiry <= pressed + command.buffer + command.freeze_allowance
  claim never panics

  // A command lost to what held it back as its buffer ran out. Failing that, it lost to the first
  // action that came out in its place, or else to the last that held it back.
  last = min(expiry, outcome.frame() else expiry)
  if last == expiry
      and @log.awaited_on(last) is some(better)
      and @was_ready(command, pressed, last) {
    return loss(command, better)
  }

  var held_by: Action? = none
  for frame in pressed + command.delay..last + 1 {
    if not @was_ready(command, pressed, frame) { continue }
    if @log.awaited_on(frame) is some(better) {
      held_by = better
    } else if @log.action_on(frame) is some(winner) {
      return loss(command, winner)
    }
  }

  if outcome is :cleared(frame) and frame < expiry { return none }
  if held_by is some(better) { return loss(command, better) }
  if outcome is :performed(winner, frame) | :dropped(winner, frame) and frame <= expiry {
    // A finished input had its chance when it was taken. Any other has until its buffer runs out,
    // and nothing is called not permitted before then.
    is_finished = pressed <= frame and @was_made_by(command, pressed, frame)
    (since, until) = if is_finished { (frame, frame) } else { (pressed, expiry) }
    if @log.was_permitted(command.action, since, until) { return :lost_to(winner) }
    return if until < @trail.end { :not_permitted } else { none }
  }

  since_expiry = @trail.end - 1 - expiry
  wait = fewest(
    min(@margin, since_expiry),
    extra => @log.was_permitted(command.action, expiry + 1, command.expiry(first, @trail, extra)),
  )
  if wait is some(frames) { :buffer_ran_out(frames) } else { :not_permitted }
}

// Whether a command was permitted on a frame, and its motion was finished by then.
fn Review.was_ready(self, command: Command<Button, Action>, pressed: Size, frame: Int) -> Bool {
  @log.was_permitted(command.action, frame, frame) and @was_made_by(command, pressed, frame)
}

fn Review.was_made_by(self, command: Command<Button, Action>, pressed: Size, frame: Int) -> Bool {
  command.has_motion(@trail, command.timing(pressed).finishing_by(frame))
}

// Losing to another way of asking for the same action isn't a miss.
fn loss<Button: Equal + Copy + Owned, Action: Equal + Copy + Owned>(
  command: Command<Button, Action>,
  winner: Action,
) -> Reason<Action>? {
  if winner == command.action { none } else { :lost_to(winner) }
}
