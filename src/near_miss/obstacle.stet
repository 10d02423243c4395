// What kept a correct input from giving its action.
part of near_miss

fn Try.obstacle(self) -> Reason<Action>? {
  // Losing to another way of asking for the same action isn't a miss.
  if @rival() is some(rival) {
    return if rival == @command.action { none } else { :lost_to(rival) }
  }

  if @was_cleared() { return none }
  if @presses.outcome is :performed(action, frame) | :dropped(action, frame) and frame <= @expiry {
    return @loss_of_press(action, frame)
  }

  if @buffer_shortfall() is some(frames) { :buffer_ran_out(frames) } else { :not_permitted }
}

// The action that was chosen over the command while that was ready. It's the one that held the
// command back as its buffer ran out. Failing that, it's the first that came out in its place, or
// else the last that held it back.
fn Try.rival(self) -> Action? {
  last = min(@expiry, @presses.outcome.frame() else @expiry)
  if last == @expiry and @log.awaited_on(last) is some(better) and @was_ready(last) {
    return better
  }

  var held_by: Action? = none
  for frame in @presses.last + @command.delay..last + 1 {
    if not @was_ready(frame) { continue }
    if @log.awaited_on(frame) is some(better) {
      held_by = better
    } else if @log.action_on(frame) is some(winner) {
      return winner
    }
  }

  // Without the clear, a command that was only held back might still have come out.
  if @was_cleared() { none } else { held_by }
}

// What to say when another action took a press on a frame. A finished input had its chance then.
// Any other has until its buffer runs out, and isn't called not permitted before that.
fn Try.loss_of_press(self, winner: Action, frame: Size) -> Reason<Action>? {
  is_finished = @presses.last <= frame and @was_made_by(frame)
  (since, until) = if is_finished { (frame, frame) } else { (@presses.last, @expiry) }
  if @was_permitted(since, until) { return :lost_to(winner) }
  if until < @trail.end { :not_permitted } else { none }
}

// How much longer the buffer had to be, to last until the action was permitted.
fn Try.buffer_shortfall(self) -> Frames? {
  since_expiry = @trail.end - 1 - @expiry
  fewest(
    min(@margin, since_expiry),
    extra => @was_permitted(@expiry + 1, @command.expiry(@presses.first, @trail, extra)),
  )
}

// Whether the game cleared a press before the command's buffer ran out.
fn Try.was_cleared(self) -> Bool { @presses.outcome is :cleared(frame) and frame < @expiry }

// Whether the command was permitted on a frame, and its motion was finished by then.
fn Try.was_ready(self, frame: Int) -> Bool { @was_permitted(frame, frame) and @was_made_by(frame) }

fn Try.was_made_by(self, frame: Int) -> Bool {
  @command.has_motion(@trail, @command.timing(@presses.last).finishing_by(frame))
}
