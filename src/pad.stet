// Resolves opposite directions, which a keyboard, or a stick and a pad, can hold at the same time.
import ./direction { Lean }

// Four direction switches, as they point on the screen.
pub data Pad { left: Bool = false, right: Bool = false, down: Bool = false, up: Bool = false }

internal fn Pad.union(self, other: Pad) -> Pad {
  claim result.left == (@left or other.left) and result.right == (@right or other.right)
  claim result.down == (@down or other.down) and result.up == (@up or other.up)

  Pad {
    left: @left or other.left,
    right: @right or other.right,
    down: @down or other.down,
    up: @up or other.up,
  }
}

// What holding two opposite directions means. With up_wins, left and right cancel. With last_wins
// and first_wins, two that go down on the same frame cancel.
pub type Opposites = cancel | up_wins | last_wins | first_wins

// Two opposite switches. While both are held, it remembers which one was held first.
type Axis = single(Lean) | both(Lean)

fn Axis.after(self, negative: Bool, positive: Bool) -> Axis {
  match (negative, positive) {
    (false, false) => :single(0)
    (true, false) => :single(-1)
    (false, true) => :single(1)
    (true, true) => match self {
      :single(first) | :both(first) => :both(first)
    }
  }
}

fn Axis.lean(self, rule: Opposites, is_vertical: Bool) -> Lean {
  match self {
    :single(lean) => lean
    :both(first) => match rule {
      :cancel => 0
      :up_wins => if is_vertical { 1 } else { 0 }
      :last_wins => -first
      :first_wins => first
    }
  }
}

pub type Resolver {
  pub readonly rule: Opposites,
  horizontal: Axis,
  vertical: Axis,

  // Only claims read this, so it's never stored.
  pub readonly held_for: ProofOnly<HeldFor>,
}
  claim @horizontal.agrees_with(@held_for.left, @held_for.right)
  claim @vertical.agrees_with(@held_for.down, @held_for.up)

pub fn Resolver.new(rule: Opposites) -> Resolver {
  claim result.rule == rule and result.held_for == HeldFor { left: 0, right: 0, down: 0, up: 0 }

  Resolver {
    rule,
    horizontal: :single(0),
    vertical: :single(0),
    held_for: proof_only(HeldFor { left: 0, right: 0, down: 0, up: 0 }),
  }
}

// Takes one frame's switches, and returns how far right and how far up they point.
pub fn Resolver.resolve(edit self, held: Pad) -> (Lean, Lean) {
  claim is_faithful(result.0, held.left, held.right)
  claim is_faithful(result.1, held.down, held.up)
  claim @rule == old @rule and @held_for == (old @held_for).after(held)
  claim @gives(result.0, result.1)

  @held_for = proof_only(@held_for.after(held))
  @horizontal = @horizontal.after(held.left, held.right)
  @vertical = @vertical.after(held.down, held.up)
  (@horizontal.lean(@rule, is_vertical: false), @vertical.lean(@rule, is_vertical: true))
}

// For how many frames in a row each switch has been held.
pub spec data HeldFor { left: Int, right: Int, down: Int, up: Int }

pub spec fn HeldFor.after(self, held: Pad) -> HeldFor {
  HeldFor {
    left: if held.left { @left + 1 } else { 0 },
    right: if held.right { @right + 1 } else { 0 },
    down: if held.down { @down + 1 } else { 0 },
    up: if held.up { @up + 1 } else { 0 },
  }
}

// Whether this is the direction that the rule asks for.
pub spec fn Resolver.gives(self, right: Lean, up: Lean) -> Bool {
  (right < 0) == wins(@rule, @held_for.left, @held_for.right)
    and (right > 0) == wins(@rule, @held_for.right, @held_for.left)
    and (up < 0) == wins(@rule, @held_for.down, @held_for.up)
    and (up > 0)
      == (wins(@rule, @held_for.up, @held_for.down) or (@rule is :up_wins and @held_for.up > 0))
}

spec fn wins(rule: Opposites, frames: Int, opposite_frames: Int) -> Bool {
  frames > 0
    and (opposite_frames == 0
      or (rule is :first_wins and frames > opposite_frames)
      or (rule is :last_wins and frames < opposite_frames))
}

spec fn Axis.agrees_with(self, negative_frames: Int, positive_frames: Int) -> Bool {
  :single(lean) | :both(lean) = self
  negative_frames >= 0
    and positive_frames >= 0
    and (self is :both(_)) == (negative_frames > 0 and positive_frames > 0)
    and (lean < 0) == (negative_frames > positive_frames)
    and (lean > 0) == (positive_frames > negative_frames)
}

// Only a direction that's held is reported, and one that's held without its opposite always is.
pub spec fn is_faithful(lean: Lean, negative: Bool, positive: Bool) -> Bool {
  if lean < 0 { negative } else if lean > 0 { positive } else { negative == positive }
}
